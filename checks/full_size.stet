// Solves systems of real size in the built code, where threads and vector instructions take part.
// Each answer is compared with one that's known, or is checked by plain arithmetic.
// test/full_size.sh builds and runs this.
import big { Integer }
import lifting { Solution }
import random
import ./plain { is_null_vector, is_solution }
import ./wrong { Wrong }
import ../support/inputs { enlarged, integers, random_integers, random_numbers, random_square }

// This is more than any run of products that's added up before a carry, and isn't a multiple of the
// vector width.
const size = 530

fn verify(is_right: Bool, what: Str) {
  if not is_right { fail Wrong { what } }
  Console.print("ok: {what}")
}

fn solves(rows: [List<Int>], right: [Int]) -> Bool {
  lifting.solve(rows, right) is :unique(found)
    and is_solution(enlarged(rows), integers(right), found)
}

fn dense_systems(limit: Int) {
  var rng = random.new(limit)
  var rows = random_square(edit rng, size, limit)
  var right = random_numbers(edit rng, size, limit)
  verify(solves(rows, right), "a dense system with entries up to {limit}")

  // The first two unknowns are equal, so their denominator can't be found jointly.
  rows[9] = List.filled_by(size, j => Int(j == 0) - Int(j == 1))
  right[9] = 0
  verify(solves(rows, right), "the same system, with two equal unknowns")

  rows[100] = List.filled_by(size, j => rows[7][j] - rows[size - 1][j])
  verify(
    lifting.solve(rows, right) is :singular(vector) and is_null_vector(enlarged(rows), vector),
    "the same system, with a row that depends on two others",
  )
}

fn guessed_system() {
  var rng = random.new(1)
  limit = 1 << 61
  var rows = random_square(edit rng, 1000, limit)
  var right = random_numbers(edit rng, 1000, limit)
  answer = lifting.solve(rows, right)
  :unique(solution) = answer else fail Wrong { what: "a system of 1,000 equations" }
  verify(
    lifting.solve_with_guess(rows, right, solution) == answer,
    "a right guess at 1,000 unknowns",
  )

  var nearly = copy solution
  nearly.numerators[999] = nearly.numerators[999].add_int(1)
  verify(lifting.solve_with_guess(rows, right, nearly) == answer, "the same guess, off by one")

  (rows[999], right[999]) = (rows[0], right[0])
  verify(
    lifting.solve_with_guess(rows, right, solution) is :singular(vector)
      and lifting.solve(rows, right) == :singular(vector),
    "the right guess, with an equation repeated",
  )
}

fn binomial(n: Int, k: Int) -> Integer {
  var product = Integer.from_int(1)
  for i in 1..=k {
    product = product.mul_int(n - k + i).div_rem_floor(Integer.from_int(i))?.quotient
      else panic("i isn't zero")
  }

  product
}

// The rows of the inverse of a Hilbert matrix have sums that are known in closed form.
fn hilbert_system(n: Size) {
  var scale = Integer.from_int(1)
  for k in 1..2 * n { scale = scale.mul_int(k) }
  rows = List.filled_by(n, i => List.filled_by(n, j => {
    scale.div_rem_floor(Integer.from_int(i + j + 1))?.quotient else panic("it isn't zero")
  }))

  numerators = List.filled_by(n, i => {
    sign = if (n + i) % 2 == 1 { 1 } else { -1 }
    binomial(n + i, i).mul(binomial(n, i + 1)).mul_int(sign * (i + 1))
  })

  expected = Solution { numerators, denominator: Integer.from_int(1) }
  verify(lifting.solve_big(rows, List.filled(n, scale)) == :unique(expected), "a Hilbert system")
}

// The determinant is the product of the first hundred primes that the package tries.
fn unlucky_system() {
  var primes = List<Int>(), candidate = (1 << 24) - (1 << 13)
  while primes.size < 100 {
    candidate -= 1
    if every divisor in 2..=1 << 12 { candidate % divisor != 0 } { primes.push(candidate) }
  }

  rows = List.filled_by(100, i => List.filled_by(100, j => Int(i <= j) * primes[j]))
  var product = Integer.from_int(1)
  for prime in primes { product = product.mul_int(prime) }
  right = List.filled_by(100, i => 100 - i)
  verify(
    lifting.solve(rows, right) is :unique(found)
      and found.denominator == product
      and every j, prime in primes { found.numerators[j].mul_int(prime) == product },
    "a system with a hundred unlucky primes",
  )
}

// These have enough equations for the denominator to be found jointly.
fn long_entries() {
  var rng = random.new(1)
  var rows = List.filled_by(111, _ => random_integers(edit rng, 110, 256))
  right = rows.pop() else panic("there's one more row")
  verify(solves_big(rows, right), "a dense system with 256-bit entries")

  rows[3][4] = Integer.from_int(7).pow(1000)
  verify(solves_big(rows, right), "the same system, with one far longer entry")
}

fn solves_big(rows: [List<Integer>], right: [Integer]) -> Bool {
  lifting.solve_big(rows, right) is :unique(found) and is_solution(rows, right, found)
}

fn huge_entries() {
  one = Integer.from_int(1)
  huge = Integer.from_int(7).pow(10_000)
  expected = Solution { numerators: [huge, one.neg()], denominator: huge.mul(huge).sub(one) }
  verify(
    lifting.solve_big([[huge, one], [one, huge]], integers([1, 0])) == :unique(expected),
    "entries of 28,000 bits",
  )
}

fn main() {
  dense_systems(1000)
  dense_systems(1 << 61)
  guessed_system()
  hilbert_system(150)
  unlucky_system()
  long_entries()
  huge_entries()
}
