// The plain arithmetic by which the checks judge an answer. It shares no code with the package.
import big { Integer, Nat }
import lifting { Solution }

pub fn dot(row: [Integer], vector: [Integer]) -> Integer {
  require row.size == vector.size

  var sum = Integer.from_int(0)
  for j, entry in row {
    if not vector[j].is_zero() { sum = sum.add(entry.mul(vector[j])) }
  }

  sum
}

pub fn times(rows: [List<Integer>], vector: [Integer]) -> List<Integer> {
  rows.map(row => dot(row, vector))
}

// Returns true if the fractions satisfy every equation, in lowest terms over a positive
// denominator.
pub fn is_solution(rows: [List<Integer>], right: [Integer], found: Solution) -> Bool {
  found.denominator.sign() > 0
    and times(rows, found.numerators) == right.map(entry => entry.mul(found.denominator))
    and have_no_common_factor([found.denominator] + found.numerators)
}

// Returns true if the rows send the vector to zero, and it's in lowest terms, which zero isn't.
pub fn is_null_vector(rows: [List<Integer>], vector: [Integer]) -> Bool {
  times(rows, vector).all(n => n.is_zero()) and have_no_common_factor(vector)
}

fn have_no_common_factor(numbers: [Integer]) -> Bool {
  var common = Nat.zero()
  for n in numbers { common = common.gcd(n.magnitude) }
  common == Nat.from_u64(1)
}
