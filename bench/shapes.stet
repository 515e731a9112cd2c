// Times `solve_all` on systems of several shapes, and compares many right sides with separate
// calls. It ends with repeated equations and short inverses, which take a few minutes.
import lifting { Solutions }
import random
import ./timing { print_best }
import ../support/inputs { beam, diagonal, limit_for, random_rows, weighted_sum }

const runs = 3

// Most entries have 10 bits.
const limit = limit_for(10)

fn times(rows: [List<Int>], vector: [Int]) -> List<Int> {
  rows.map(row => weighted_sum(row, vector))
}

fn describe(found: Solutions) -> Text {
  solved = found.outcomes.count(outcome => outcome is :solution(_))
  "rank {found.rank}, {solved} of {found.outcomes.size} solved"
}

fn time_all(title: Str, rows: [List<Int>], rights: [List<Int>]) {
  print_best(title, runs, () => lifting.solve_all(rows, rows[0].size, rights), describe)
}

fn compare(title: Str, rows: [List<Int>], rights: [List<Int>]) {
  time_all(title, rows, rights)
  print_best(
    "  as separate calls",
    runs,
    () => rights.map(right => lifting.solve(rows, right)),
    answers => {
      "{answers.count(answer => answer is :unique(_))} of {answers.size} solved"
    },
  )
}

// Each system has a random equation too many, and only that one's right entry isn't zero.
fn time_repeats(edit rng: random.Rng, size: Size) {
  rows = random_rows(edit rng, size, size, 1 << 61)
  twice = rows.flat_map(row => List.filled(2, row))
  var sums = List<List<Int>>()
  for i, row in rows {
    sums.extend([row, row.map(entry => 2 * entry)])
    if i > 0 {
      sums.push(List.filled_by(size, j => row[j] + rows[i - 1][j]))
    }
  }

  last = random_rows(edit rng, 1, size, 1 << 61)
  for (title, listed) in [
    ("each once", rows),
    ("each twice", twice),
    ("the first a third time", [rows[0]] + twice),
    ("each three times", rows.flat_map(row => List.filled(3, row))),
    ("doubles and sums", sums),
    ("each 30 times", rows.flat_map(row => List.filled(30, row))),
  ] {
    time_all("{size} equations, {title}", listed + copy last, [List.filled(listed.size, 0) + [1]])
  }
}

fn time_inverses(edit rng: random.Rng) {
  for block in [2, 4, 8, 16, 32, 64] {
    rows = List.filled_by(1000, i => {
      List.filled_by(1000, j => Int(i / block == j / block) * rng.between(-limit, limit))
    })

    time_all("1,000 by 1,000, blocks of {block}", rows, diagonal(1000, 1))
  }

  for size in [1000, 2000] {
    rows = beam(size)
    time_all("a beam of {size}", rows, diagonal(size, 1))
    time_all(
      "  in whole numbers",
      rows,
      diagonal(size, (size + 1) * (size + 2).pow(2) * (size + 3) / 12),
    )
  }
}

fn main() {
  var rng = random.new(1)
  time_all(
    "500 by 520",
    random_rows(edit rng, 500, 520, limit),
    random_rows(edit rng, 1, 500, limit),
  )

  var tall = random_rows(edit rng, 5000, 100, limit)
  var right = times(tall, random_rows(edit rng, 1, 100, limit)[0])
  time_all("5,000 by 100, consistent", tall, [right])
  time_all("5,000 by 100, a random right side", tall, random_rows(edit rng, 1, 5000, limit))
  right[4999] += 1
  time_all("5,000 by 100, only the last equation fails", tall, [right])

  for edit row in tall[..4998] { row[99] = 0 }
  right = times(tall, random_rows(edit rng, 1, 100, limit)[0])
  right[4999] += 1
  time_all("  and only the last two have one unknown", tall, [right])

  // A product of two thin matrices with these entries has entries of about 10 bits.
  (left, other) = (random_rows(edit rng, 300, 150, 7), random_rows(edit rng, 300, 150, 7))
  low_rank = left.map(row => times(other, row))
  time_all("300 by 300, rank 150", low_rank, [low_rank[0], times(low_rank, low_rank[0])])

  square = random_rows(edit rng, 500, 500, limit)
  compare("500 by 500", square, random_rows(edit rng, 1, 500, limit))
  compare("500 by 500, a small answer", square, [square.map(row => row.sum())])

  compare("200 by 200, the inverse", random_rows(edit rng, 200, 200, limit), diagonal(200, 1))
  for size in [2, 8, 30] {
    rights = random_rows(edit rng, 1000, size, limit)
    compare("{size} by {size}, 1,000 right sides", random_rows(edit rng, size, size, limit), rights)
  }

  for size in [500, 1000] { time_repeats(edit rng, size) }
  time_inverses(edit rng)
}
