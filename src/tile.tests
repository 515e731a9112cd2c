import random
import ./samples { TestPrime, random_digits, value_of }

type LongSize = Size where it <= 150

const base = TestPrime.largest.value

// The numbers have different sizes, and some have a run of zeros in the middle.
fn random_tile(edit rng: random.Rng, size: Size) -> List<Lanes> {
  var tile = List.filled(size, [0.0; lanes])
  for k in 0..lanes {
    var digits = random_digits(edit rng, size * k / (lanes - 1), base)
    if k % 3 == 1 { digits[digits.size / 4..digits.size / 2].fill(0.0) }
    for i, digit in digits { tile[i][k] = digit }
  }

  tile
}

fn values(tile: [Lanes]) -> List<Integer> {
  List.filled_by(lanes, k => value_of(tile.map(place => place[k]), base))
}

fn expect_product(tile: [Lanes], digits: [F64], start: [Lanes]) {
  var total = copy start
  total.grow_to(max(start.size, tile.size + digits.size) + 1, [0.0; lanes])
  add_product(edit total, 0, tile, Factor(digits), Radix(base))

  (found, numbers, added) = (values(total), values(tile), values(start))
  for k in 0..lanes {
    expect found[k] == numbers[k].mul(value_of(digits, base)).add(added[k])
  }

  expect total.all(place => place.all(digit => digit.abs() <= F64(base / 2)))
}

test "each lane's product agrees with big arithmetic" (sizes: [LongSize; 3], seed: Int) {
  var rng = random.new(seed)
  tile = random_tile(edit rng, sizes[0])
  expect_product(tile, random_digits(edit rng, sizes[1], base), random_tile(edit rng, sizes[2]))
}

test "a tile of the largest digits is multiplied exactly" {
  top = F64(base / 2)
  expect_product(List.filled(200, [top; lanes]), List.filled(200, each(top, -top)), [])
}

test "part of a product is right from its fourth place" (from: LongSize, seed: Int) {
  var rng = random.new(seed), all = List.filled(from + 6, [0.0; lanes])
  var some_places = List.filled(6, [0.0; lanes])
  tile = random_tile(edit rng, 100)
  factor = Factor(random_digits(edit rng, 60, base))
  add_product(edit all, 0, tile, factor, Radix(base))
  add_product(edit some_places, from, tile, factor, Radix(base))

  // What was left out is less than one unit of the third place.
  (found, expected) = (values(some_places[2..]), values(all[from + 2..]))
  for k in 0..lanes { expect found[k].sub(expected[k]).to_int() is some(-1..=1) }
}

test "each lane is converted to a big integer" (size: LongSize, seed: Int) {
  var rng = random.new(seed)
  tile = random_tile(edit rng, size)
  expect Converter(Radix(base), size).integers(tile, lanes) == values(tile)
}

test "a tile that just fills its parts is converted, and so is one with a place more" {
  size = each(0, 1, 2, 3, 4, 8) * short_size + each(0, 1)
  tile = List.filled(size, [each(1.0, -1.0) * F64(base / 2); lanes])
  expect Converter(Radix(base), size).integers(tile, 3) == values(tile)[..3]
}
