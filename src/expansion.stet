// Dixon's lifting: expands the unknowns in base p, one digit of each at a time.
//
// The matrix and the right side are written in base p too. So every product is of two digits,
// however large the entries are, and dividing the leftover error by p just moves one place along.
import big { Integer }
import parallel
import ./candidate { Digits }
import ./digits
import ./inverse { invert }
import ./matrix { Matrix }
import ./prime { Digit, Prime, rows_per_task }
import ./radix { lanes }
import ./tile { Place }

// The digits so far of the system's solution. If the matrix is singular modulo the prime, they're
// instead those of a vector that it sends to zero, and that has a 1 in one position.
pub type Expansion {
  pub readonly prime: Prime,
  pub readonly is_null_vector: Bool,
  equations: List<Equation>,
  inverse: List<List<Digit>>,

  tiles: List<List<Place>>,
  pub readonly count: Size = 0,

  // The digits for the next place, which haven't been counted in the errors yet.
  next: List<Digit>,
}

type Equation {
  // For each place, the digit of every coefficient. There's always at least one place.
  planes: List<List<Digit>>,

  // The left side minus the right side, in base p. Its places may hold carries as well as digits.
  error: List<Int> = [],
}

// Inverts a square matrix modulo the prime, and starts an expansion that has no digits yet.
pub fn Expansion.new(matrix: Matrix, right: [Integer], prime: Prime) -> Expansion {
  require matrix.size() == right.size

  var equations = match matrix {
    :words(rows) => parallel.map(rows, row => Equation { planes: word_planes(row, prime) })
    :large(rows) => parallel.map(rows, row => Equation { planes: large_planes(row, prime) })
  }

  inverse = invert(equations.map(equation => equation.planes[0]), prime)
  tiles = List.filled(right.size.ceil_div(lanes), List<Place>())
  if inverse.null_vector is some(next) {
    return Expansion { prime, is_null_vector: true, equations, inverse: inverse.rows, tiles, next }
  }

  for i, edit equation in equations {
    equation.error = digits.from_integer(right[i], prime).map(digit => -Int(digit))
  }

  next = correction(inverse.rows, equations.map(equation => equation.error_at(0, prime)), prime)
  Expansion { prime, is_null_vector: false, equations, inverse: inverse.rows, tiles, next }
}

pub fn Expansion.digits(self) -> Digits {
  Digits { tiles: @tiles, unknowns: @equations.size, count: @count, prime: @prime }
}

// Adds a digit to every unknown. Returns false if some equation can't be met in that place, and
// the expansion is then of no more use. That shows that the prime was unlucky: it made an equation
// look like a combination of the others, which it isn't.
pub fn Expansion.lift(edit self) -> Bool {
  errors = add_to_errors(edit @equations, @count, @next, @prime) else return false
  for edit tile in @tiles { tile.push([F32(0); lanes]) }
  for j, digit in @next { @tiles[j / lanes][@count][j % lanes] = F32(digit) }
  @next = correction(@inverse, errors, @prime)
  @count += 1
  true
}

// Counts the unknowns' digits at `place` in each error. Returns the errors' digits at the place
// after it, or none if this place didn't come to zero in all of them.
fn add_to_errors(
  edit equations: [Equation],
  place: Size,
  unknowns: [Digit],
  prime: Prime,
) -> List<Digit>? {
  var errors = List<Digit?>.filled(equations.size, none)
  first = equations.first() else return []
  batch = rows_per_task(unknowns.size * first.planes.size)
  parallel.each_index(equations.size.ceil_div(batch), task => {
    edit results = errors.chunk_up_to(task, batch)
    for i, edit equation in equations.chunk_up_to(task, batch) {
      equation.add(place, unknowns, prime)
      if equation.error[place] == 0 { results[i] = equation.error_at(place + 1, prime) }
    }
  })

  if errors.has(none) { none } else { errors.filter_map(error => error) }
}

// Returns the digits that cancel these errors, modulo the prime.
fn correction(inverse: [List<Digit>], errors: [Digit], prime: Prime) -> List<Digit> {
  var unknowns = List<Digit>.filled(errors.size, 0)
  unknowns.parallel_chunks(rows_per_task(errors.size), (first, edit chunk) => {
    for i, edit digit in chunk { digit = -prime.dot(0, inverse[first + i], errors).digit }
  })

  unknowns
}

fn Equation.add(edit self, place: Size, unknowns: [Digit], prime: Prime) {
  @error.grow_to(place + @planes.size + 1, 0)
  for k, plane in @planes {
    sum = prime.dot(@error[place + k], plane, unknowns)
    @error[place + k] = sum.digit
    @error[place + k + 1] += sum.carry
  }
}

// Returns the error's digit at a place, if all the places below it are zero.
fn Equation.error_at(self, place: Size, prime: Prime) -> Digit {
  if place < @error.size { prime.reduce(@error[place]) } else { 0 }
}

fn word_planes(row: [Int], prime: Prime) -> List<List<Digit>> {
  var planes = List<List<Digit>>(), rest = copy row
  while planes.is_empty() or rest.any(entry => entry != 0) {
    var plane = List<Digit>.filled(row.size, 0)
    for j, edit entry in rest {
      split = prime.split(entry)
      plane[j] = split.digit
      entry = split.carry
    }

    planes.push(plane)
  }

  planes
}

fn large_planes(row: [Integer], prime: Prime) -> List<List<Digit>> {
  var planes: List<List<Digit>> = [List<Digit>.filled(row.size, 0)]
  for j, entry in row {
    for place, digit in digits.from_integer(entry, prime) {
      if place == planes.size { planes.push(List<Digit>.filled(row.size, 0)) }
      planes[place][j] = digit
    }
  }

  planes
}
