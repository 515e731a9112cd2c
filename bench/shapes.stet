// Times `solve_all` on systems of several shapes, and compares many right sides with separate
// calls.
import lifting { Solutions }
import random

fn random_rows(
  edit rng: random.Rng,
  height: Size,
  width: Size,
  limit: Int = 511,
) -> List<List<Int>> {
  List.filled_by(height, _ => List.filled_by(width, _ => rng.between(-limit, limit)))
}

fn times(rows: [List<Int>], vector: [Int]) -> List<Int> {
  rows.map(row => List.filled_by(row.size, j => row[j] * vector[j]).sum())
}

fn describe(found: Solutions) -> Text {
  solved = found.outcomes.count(outcome => outcome is :solution(_))
  "rank {found.rank}, {solved} of {found.outcomes.size} solved"
}

// Prints the best of three runs.
fn time<E>(title: Str, solve: fn() -> Text fails E) fails E {
  var best = Duration.from_seconds(1 << 30), outcome = ""
  for _ in 0..3 {
    start = Clock.monotonic()
    outcome = solve()
    best = min(best, Clock.monotonic() - start)
  }

  millis = (best.float_seconds() * 1000.0).to_fixed(1)
  Console.print("{title.pad_end(44)}{millis.pad_start(9)} ms   {outcome}")
}

fn time_all(title: Str, rows: [List<Int>], rights: [List<Int>]) {
  time(title, () => describe(lifting.solve_all(rows, rows[0].size, rights)))
}

fn compare(title: Str, rows: [List<Int>], rights: [List<Int>]) {
  time_all(title, rows, rights)
  time("  as separate calls", () => {
    answers = rights.map(right => lifting.solve(rows, right))
    "{answers.count(answer => answer is :unique(_))} of {answers.size} solved"
  })
}

fn main() {
  var rng = random.new(1)
  time_all("500 by 520", random_rows(edit rng, 500, 520), random_rows(edit rng, 1, 500))

  var tall = random_rows(edit rng, 5000, 100)
  var right = times(tall, random_rows(edit rng, 1, 100)[0])
  time_all("5,000 by 100, consistent", tall, [right])
  time_all("5,000 by 100, a random right side", tall, random_rows(edit rng, 1, 5000))
  right[4999] += 1
  time_all("5,000 by 100, only the last equation fails", tall, [right])

  for edit row in tall[..4998] { row[99] = 0 }
  right = times(tall, random_rows(edit rng, 1, 100)[0])
  right[4999] += 1
  time_all("  and only the last two have one unknown", tall, [right])

  // A product of two thin matrices with these entries has entries of about 10 bits.
  (left, other) = (random_rows(edit rng, 300, 150, 7), random_rows(edit rng, 300, 150, 7))
  low_rank = left.map(row => times(other, row))
  time_all("300 by 300, rank 150", low_rank, [low_rank[0], times(low_rank, low_rank[0])])

  square = random_rows(edit rng, 500, 500)
  compare("500 by 500", square, random_rows(edit rng, 1, 500))
  compare("500 by 500, a small answer", square, [square.map(row => row.sum())])

  identity = List.filled_by(200, i => List.filled_by(200, j => Int(i == j)))
  compare("200 by 200, the inverse", random_rows(edit rng, 200, 200), identity)
  for size in [2, 8, 30] {
    rights = random_rows(edit rng, 1000, size)
    compare("{size} by {size}, 1,000 right sides", random_rows(edit rng, size, size), rights)
  }
}
