// Times a batch of systems, solved one after another, as a tester of numerical solvers would give
// them. Only the solving is timed. Each line ends with a digest of the answers, so that two builds
// can be compared. With an argument, it runs only the kinds whose titles contain that.
import big { Integer, Nat }
import lifting { Answer }
import random
import ./timing { print_time }
import ../support/inputs { random_integers, random_words }

type System = words(List<List<Int>>, List<Int>) | large(List<List<Integer>>, List<Integer>)

table Kind     | count: Size | size: Size | title: Str {
  narrow       | 10          | 500        | "10-bit entries"
  many         | 2           | 1000       | "10-bit entries, more equations"
  half_word    | 4           | 500        | "32-bit entries"
  word         | 4           | 500        | "64-bit entries"
  wide         | 2           | 200        | "256-bit entries"
  small_answer | 5           | 1000       | "a small answer"
  singular     | 5           | 500        | "singular"
  hilbert      | 2           | 500        | "Hilbert"
  tiny         | 5000        | 8          | "tiny"
}

fn Kind.system(self, edit rng: random.Rng) -> System {
  match self {
    :narrow | :many | :tiny => dense(edit rng, @size, 10)
    :half_word => dense(edit rng, @size, 32)
    :word => dense(edit rng, @size, 64)
    :wide => :large(
      List.filled_by(@size, _ => random_integers(edit rng, @size, 255)),
      random_integers(edit rng, @size, 255),
    )
    :small_answer => with_small_answer(edit rng, @size)
    :singular => with_dependent_row(edit rng, @size)
    :hilbert => hilbert(@size)
  }
}

fn dense(edit rng: random.Rng, size: Size, bits: Int) -> System {
  :words(
    List.filled_by(size, _ => random_words(edit rng, size, bits)),
    random_words(edit rng, size, bits),
  )
}

fn with_small_answer(edit rng: random.Rng, size: Size) -> System {
  rows = List.filled_by(size, _ => random_words(edit rng, size, 10))
  unknowns = random_words(edit rng, size, 8)
  right = rows.map(row => List.filled_by(size, j => row[j] * unknowns[j]).sum())
  :words(rows, right)
}

fn with_dependent_row(edit rng: random.Rng, size: Size) -> System {
  var rows = List.filled_by(size, _ => random_words(edit rng, size, 10))
  var order = List.filled_by(size, i => i)
  rng.shuffle(edit order)
  rows[order[0]] = List.filled_by(size, j => rows[order[1]][j] + rows[order[2]][j])
  :words(rows, random_words(edit rng, size, 10))
}

// Each equation is multiplied by the least common multiple of its denominators.
fn hilbert(size: Size) -> System {
  right = List.filled_by(size, i => {
    var multiple = Nat.from_u64(1)
    for j in 0..size {
      denominator = Nat.from_u64(u64(i + j + 1))
      multiple = multiple.mul(divided(denominator, multiple.gcd(denominator)))
    }

    multiple.to_integer()
  })

  rows = List.filled_by(size, i => List.filled_by(size, j => {
    divided(right[i].magnitude, Nat.from_u64(u64(i + j + 1))).to_integer()
  }))

  :large(rows, right)
}

fn divided(n: Nat, divisor: Nat) -> Nat { n.div_rem(divisor)?.quotient else panic("it isn't zero") }

fn System.solve(self) -> Answer {
  match self {
    :words(rows, right) => lifting.solve(rows, right)
    :large(rows, right) => lifting.solve_big(rows, right)
  }
}

fn mix(edit digest: u64, n: Integer) {
  digest = digest *% 31 +% u64(n.sign() + 1)
  for limb in n.magnitude.limbs {
    digest = (digest ^ limb).rotate_left(5) *% 0x9e37_79b9_7f4a_7c15
  }
}

fn mix_answer(edit digest: u64, answer: Answer) {
  match answer {
    :unique(solution) => {
      for numerator in solution.numerators { mix(edit digest, numerator) }
      mix(edit digest, solution.denominator)
    }
    :singular(vector) => {
      for entry in vector { mix(edit digest, entry) }
    }
  }
}

// Prints and returns how long the systems of one kind took.
fn Kind.time(self) -> Duration {
  var rng = random.new(Int(self)), time = 0s, digest: u64 = 0
  for _ in 0..@count {
    system = @system(edit rng)
    start = Clock.monotonic()
    answer = system.solve()
    time += Clock.monotonic() - start
    mix_answer(edit digest, answer)
  }

  print_time("{@count} of {@size}: {@title}", time, digest.hex(16))
  time
}

fn main() {
  wanted = Env.args().first() else ""
  var total = 0s
  for kind in Kind.all {
    if kind.title.contains(wanted) { total += kind.time() }
  }

  print_time("all", total)
}
