// A plain solver to compare with. It takes determinants, and shares no code with the package.
import big { Integer }

// Bareiss's elimination, in which every division is exact.
pub fn determinant(take rows: List<List<Integer>>) -> Integer {
  var sign = 1, previous = Integer.from_int(1)
  for k in 0..rows.size {
    below = rows[k..].find_where(row => not row[k].is_zero()) else return Integer.from_int(0)
    if below > 0 { sign = -sign }
    rows.swap(k, k + below)
    for i in k + 1..rows.size {
      for j in k + 1..rows.size {
        rows[i][j] = divided(rows[i][j].mul(rows[k][k]).sub(rows[i][k].mul(rows[k][j])), previous)
      }
    }

    previous = rows[k][k]
  }

  previous.mul_int(sign)
}

// Returns the numerators and the positive denominator in lowest terms, by Cramer's rule, or none if
// the matrix is singular.
pub fn cramer(rows: [List<Integer>], right: [Integer]) -> (List<Integer>, Integer)? {
  denominator = determinant(rows)
  if denominator.is_zero() { return none }
  numerators = List.filled_by(rows.size, j => {
    var replaced = copy rows
    for i, edit row in replaced { row[j] = right[i] }
    determinant(replaced)
  })

  common = common_factor(numerators + [denominator]).mul_int(denominator.sign())
  (numerators.map(n => divided(n, common)), divided(denominator, common))
}

// Returns the positions of the vectors that aren't rational combinations of earlier ones.
pub fn independent(vectors: [List<Integer>]) -> List<Size> {
  var positions = List<Size>(), kept = List<List<Integer>>()
  for at, vector in vectors {
    var rest = copy vector
    for earlier in kept {
      lead = earlier.find_where(n => not n.is_zero()) else panic("it wouldn't have been kept")
      rest =
        List.filled_by(rest.size, j => rest[j].mul(earlier[lead]).sub(earlier[j].mul(rest[lead])))
    }

    common = common_factor(rest)
    if common.is_zero() { continue }
    positions.push(at)
    kept.push(rest.map(n => divided(n, common)))
  }

  positions
}

pub fn transposed(rows: [List<Integer>], width: Size) -> List<List<Integer>> {
  List.filled_by(width, j => rows.map(row => row[j]))
}

// Returns the first equation that can't hold together with those before it. Its left side is a
// combination of theirs, but the whole equation isn't.
pub fn first_conflict(rows: [List<Integer>], right: [Integer]) -> Size? {
  lefts = independent(rows)
  independent(List.filled_by(rows.size, i => rows[i] + [right[i]]))
    .first_where(i => not lefts.has(i))
}

// Returns the weights with which a vector cancels the earlier ones that are independent. Its own is
// positive, the others' are zero, and they have no common factor.
pub fn dependence(vectors: [List<Integer>], at: Size) -> List<Integer> {
  (numerators, denominator) = combination(vectors[..at], vectors[at])
  numerators.map(n => n.neg())
    + [denominator]
    + List.filled(vectors.size - at - 1, Integer.from_int(0))
}

// Returns the fractions of the independent vectors that add up to `target`, which there have to be.
pub fn combination(vectors: [List<Integer>], target: [Integer]) -> (List<Integer>, Integer) {
  used = independent(vectors)
  rows = transposed(used.map(at => vectors[at]), target.size)
  needed = independent(rows)
  (numerators, denominator) =
    cramer(needed.map(i => rows[i]), needed.map(i => target[i])) else panic("those are independent")
  expect times(rows, numerators) == target.map(n => n.mul(denominator))

  var all = List.filled(vectors.size, Integer.from_int(0))
  for k, at in used { all[at] = numerators[k] }
  (all, denominator)
}

// Returns true if the vector isn't zero, is in lowest terms, and is sent to zero.
pub fn is_null_vector(rows: [List<Integer>], vector: [Integer]) -> Bool {
  vector.size == rows.size
    and common_factor(vector) == Integer.from_int(1)
    and times(rows, vector).all(n => n.is_zero())
}

pub fn times(rows: [List<Integer>], vector: [Integer]) -> List<Integer> {
  rows.map(row => {
    var sum = Integer.from_int(0)
    for j, entry in row { sum = sum.add(entry.mul(vector[j])) }
    sum
  })
}

pub fn common_factor(numbers: [Integer]) -> Integer {
  var common = big.Nat.zero()
  for n in numbers { common = common.gcd(n.magnitude) }
  common.to_integer()
}

fn divided(n: Integer, divisor: Integer) -> Integer {
  division = n.div_rem_floor(divisor) else panic("the divisor is zero")
  expect division.remainder.is_zero()
  division.quotient
}
