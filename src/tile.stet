// Sixteen long numbers side by side, one in each lane, as a list of their places with the lowest
// first. Every unknown is multiplied by the same factors, so this keeps all the lanes busy.
import big { Integer, Nat }
import ./long
import ./radix { Lanes, Radix, lanes, products_per_carry, whole }

// How many places of a product are added up at once.
const columns = 8

// Numbers are converted to this base, and then packed into words.
const binary_bits = 24
const binary = Radix(1 << binary_bits)

// Up to this many places are converted by Horner's rule.
const short_size = 8

// One place of a tile, as it's stored.
pub type Place = [F32; lanes]

// A long number to multiply tiles by. It has `columns` zeros at each end.
pub type Factor { padded: List<F64> }

pub fn Factor.new(digits: [F64]) -> Factor {
  var padded = List.filled(digits.size + 2 * columns, 0.0)
  padded[columns..][..digits.size].copy_from(digits)
  Factor { padded }
}

// Returns the places in the form that arithmetic is done on.
pub simd fn widened(places: [Place]) -> List<Lanes> {
  var wide = List.filled(places.size, [0.0; lanes])
  for i, place in places {
    for k in 0..lanes { wide[i][k] = F64(place[k]) }
  }

  wide
}

// Adds `tile` times `factor` to `total`, whose places are the product's from `from` on. Nothing is
// carried in from below those, and what's carried out of the top is dropped.
pub fn add_product(edit total: [Lanes], from: Size, tile: [Lanes], factor: Factor, radix: Radix) {
  factor_size = factor.padded.size - 2 * columns
  var carry = [0.0; lanes]
  for at in 0..total.size by columns {
    var sums = [[0.0; lanes]; columns], carries = [[0.0; lanes]; columns]
    column = from + at
    end = min(tile.size, column + columns)
    for start in max(0, column + 1 - factor_size)..end by products_per_carry {
      run = tile[start..min(start + products_per_carry, end)]
      weights = factor.padded[columns + column + 1 - start - run.size..][..run.size + columns - 1]
      add_run(edit sums, edit carries, run, weights, radix)
    }

    add_columns(edit total[at..].first_items(columns), edit carry, sums, carries, radix)
  }
}

// Adds up to `columns` sums to the total, and moves each one's carry into the next.
simd fn add_columns(
  edit total: [Lanes],
  edit carry: Lanes,
  sums: [Lanes; columns],
  carries: [Lanes; columns],
  radix: Radix,
) {
  require total.size <= columns

  var moving = copy carry
  for c, edit place in total {
    for k in 0..lanes {
      parts = radix.split(sums[c][k] + place[k] + moving[k])
      (place[k], moving[k]) = (parts.digit, carries[c][k] + parts.carry)
    }
  }

  carry = moving
}

// Adds a run of places to each column, with the weights in reverse and one further on for each.
// Its caller isn't `simd`, so this isn't inlined, and its sums stay in registers.
simd fn add_run(
  edit digits: [Lanes; columns],
  edit carries: [Lanes; columns],
  run: [Lanes],
  weights: [F64],
  radix: Radix,
) {
  require weights.size == run.size + columns - 1

  var sums = [[0.0; lanes]; columns]
  for i, place in run {
    window = weights[run.size - 1 - i..][..columns]
    for c in 0..columns {
      for k in 0..lanes { sums[c][k] = place[k].mul_add(window[c], sums[c][k]) }
    }
  }

  for c in 0..columns {
    for k in 0..lanes {
      parts = radix.split(sums[c][k] + digits[c][k])
      (digits[c][k], carries[c][k]) = (parts.digit, carries[c][k] + parts.carry)
    }
  }
}

// Turns tiles in some base into big integers.
pub type Converter {
  base: F64,

  // In binary, the base to the power `short_size`, and then the square of each one before.
  powers: List<Factor>,
}

// Returns a converter for tiles of up to `size` places.
pub fn Converter.new(radix: Radix, size: Size) -> Converter {
  var powers = List<Factor>(), power: List<F64> = [radix.base], exponent = 1
  long.normalize(edit power, binary)
  while max(2 * exponent, short_size) < size {
    power = long.product(power, power, binary)
    exponent *= 2
    if exponent >= short_size { powers.push(Factor(power)) }
  }

  Converter { base: radix.base, powers }
}

// Returns the numbers in the first `count` lanes.
pub fn Converter.integers(self, take tile: List<Lanes>, count: Size) -> List<Integer> {
  require count <= lanes
  claim result.size == count

  while tile.last() is some(top) and top.all(digit => digit == 0.0) { tile.pop() }
  for start in 0..tile.size by short_size {
    short_to_binary(edit tile[start..min(start + short_size, tile.size)], @base)
  }

  // Neighbors are joined in rounds. A number has no more places in binary, so that's done in place.
  var high = List<Lanes>(), size = short_size
  for power in @powers {
    if size >= tile.size { break }
    for start in 0..tile.size - size by 2 * size {
      edit pair = tile[start..min(start + 2 * size, tile.size)]
      high.clear()
      high.extend(pair[size..])
      pair[size..].fill([0.0; lanes])
      add_product(edit pair, 0, high, power, binary)
    }

    size *= 2
  }

  pack(tile, count)
}

// Returns the one number that has these digits.
pub fn Converter.integer(self, digits: [F64]) -> Integer {
  @integers(digits.map(digit => [digit; lanes]), 1)[0]
}

simd fn short_to_binary(edit tile: [Lanes], base: F64) {
  for low in reverse 0..tile.size - 1 {
    // The places above `low` are in binary already. They're multiplied, and move down by one.
    var carry = tile[low]
    for at in low..tile.size - 1 {
      var place = [0.0; lanes]
      for k in 0..lanes { place[k] = tile[at + 1][k].mul_add(base, carry[k]) }
      carry = [0.0; lanes]
      binary.carry_out(edit place, edit carry)
      tile[at] = place
    }

    tile[tile.size - 1] = carry
  }
}

// Returns the numbers in the first `count` lanes of a tile that's in binary.
simd fn pack(tile: [Lanes], count: Size) -> List<Integer> {
  require count <= lanes
  claim result.size == count

  // A number's sign is that of its top digit, which outweighs all the others.
  var signs = [1.0; lanes]
  for place in tile {
    for k in 0..lanes {
      signs[k] = if place[k] < 0.0 { -1.0 } else if place[k] > 0.0 { 1.0 } else { signs[k] }
    }
  }

  // Each digit borrows from the next if it's negative, and then goes into one word or two.
  var words = List.filled(tile.size * binary_bits / 64 + 2, [u64(0); lanes]), borrows = [0; lanes]
  for i, place in tile {
    var digits = [u64(0); lanes]
    for k in 0..lanes {
      digit = whole(place[k] * signs[k]) +% borrows[k]
      digits[k] = u64(digit & ((1 << binary_bits) - 1))
      borrows[k] = digit >> binary_bits
    }

    (word, shift) = (i * binary_bits / 64, i * binary_bits % 64)
    for k in 0..lanes { words[word][k] |= digits[k] <<% shift }
    if shift + binary_bits > 64 {
      for k in 0..lanes { words[word + 1][k] = digits[k] >> (64 - shift) }
    }
  }

  List.filled_by(count, k => {
    size = words.find_last_where(word => word[k] != 0).map(top => top + 1) else 0
    magnitude = Nat { limbs: words[..size].map(word => word[k]) }
    Integer.from_sign_and_magnitude(signs[k] < 0.0, magnitude)
  })
}
