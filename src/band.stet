// 32 equations with the inverse folded into them, one in each lane. folded.stet has the algebra.
import ./block { Row, WideRow, width, zero_row }
import ./factors { Factors }
import ./planes {
  Columns, Pair, Pairs, Weights, add_sums, group, halves, has_rows, pair_count, pair_of, plane_base,
  plane_bits, products, second_of,
}
import ./radix { Radix, lanes, whole_digit }
import ./tile { Place }

const plane_radix = Radix(1 << plane_bits)
const zeros: WideRow = [0.0; width]

pub type Band {
  // For each plane of R, the entries in each pair of columns.
  pub readonly planes: List<List<Pairs>>,

  // For each digit of C, the rows that a right side is multiplied by.
  inverses: List<Inverse> = [],
}

// A band's error, in base 2^15 but with places that may be far larger. It's the sum of two numbers,
// and the second is times p.
pub type Leftover = List<[WideRow; 2]>

// Whether each plane has this many pairs of columns.
spec fn Band.has_pairs(self, pairs: Int) -> Bool {
  every plane in @planes { plane.size == pairs }
}

// Whether the band is ready to lift this many unknowns.
pub spec fn Band.suits(self, unknowns: Int) -> Bool {
  pairs = (unknowns + group - 1) / group * (group / 2)
  @has_pairs(pairs)
    and @inverses.size <= 2
    and every inverse in @inverses { inverse[0].size == pairs and inverse[1].size == pairs }
}

// The band's rows of one digit of C, as their low and high halves in each pair of columns.
type Inverse = [List<Pairs>; 2]

spec fn can_multiply(inverse: Inverse, columns: Columns) -> Bool {
  every plane in columns {
    plane.size == inverse[0].size and plane.size == inverse[1].size
  }
}

// One place in base 2^15 of a group of columns.
type GroupPlace = [WideRow; group]

// Works out a band's rows of R and of C. That's Dixon's method too, for rows
// of the inverse: R starts as I, and each round takes off a digit of C times A, and divides by p.
pub fn Band.new(first_row: Size, groups: [Columns], factors: Factors, rounds: Size) -> Band {
  require rounds <= 2, groups.size == factors.rank.ceil_div(group)
  proved require every columns in groups { has_rows(columns, factors.rank) }
  claim result.suits(factors.rank)

  var vectors = List.filled(factors.rank.round_up(width), zero_row)
  var band = Band { planes: [List.filled(pair_count(factors.rank), [Pair(0); width])] }
  for row in first_row..min(first_row + width, factors.rank) {
    vectors[row][row - first_row] = 1.0
    band.planes[0][row / 2][row - first_row] = 1 << (row % 2 * 16)
  }

  radix = factors.prime.radix
  var sums = List<GroupPlace>()
  for round in 0..rounds {
    invariant band.planes.size > 0 and band.suits(factors.rank) and band.inverses.size == round

    factors.multiply_rows(edit vectors)
    inverse = in_halves(vectors[..factors.rank.round_up(group)])
    for g, columns in groups {
      band.load(g, edit sums, columns.size + 1)
      add_product(edit sums, inverse, columns, -1.0)
      divide(edit sums, radix)
      if round + 1 < rounds {
        store_residues(edit vectors[g * group..][..group], sums, radix)
      }

      band.store(g, sums)
    }

    band.inverses.push(inverse)
  }

  while band.planes.last() is some(top) and top.all(vector => vector == [0; width]) {
    band.planes.pop()
  }

  band
}

simd fn in_halves(vectors: [Row]) -> Inverse {
  claim result[0].size == vectors.size / 2 and result[1].size == vectors.size / 2

  var inverse: Inverse = [
    List.filled(vectors.size / 2, [Pair(0); width]),
    List.filled(vectors.size / 2, [Pair(0); width]),
  ]
  for i in 0..vectors.size / 2 {
    var even = [0.0; width], odd = [0.0; width]
    for k in 0..width { even[k] = F64(vectors[2 * i][k]) }
    for k in 0..width { odd[k] = F64(vectors[2 * i + 1][k]) }
    (first, second) = (halves(even), halves(odd))
    for half in 0..2 {
      edit pairs = inverse[half][i]
      for k in 0..width { pairs[k] = pair_of(first[half][k], second[half][k]) }
    }
  }

  inverse
}

// Returns the first error, which is C times the right side.
pub fn Band.first_error(self, right: Columns, unknowns: Size) -> Leftover {
  proved require @suits(unknowns), has_rows(right, unknowns)
  claim result.size > @planes.size

  var error = List.filled(max(right.size, @planes.size) + 1, [zeros; 2])
  for digit, inverse in @inverses {
    var places = List.filled(right.size + 1, [zeros; group])
    add_product(edit places, inverse, right, 1.0)
    for at, place in places { error[at][digit] = place[0] }
  }

  error
}

// Adds `sign` times a digit of C times a group of columns to `sums`.
simd fn add_product(edit sums: [GroupPlace], inverse: Inverse, columns: Columns, sign: F64) {
  require sums.size > columns.size
  proved require can_multiply(inverse, columns)

  for at, weights in columns {
    low = products<group>(inverse[0], weights)
    high = products<group>(inverse[1], weights)
    for c in 0..group {
      add_sums(edit sums[at][c], edit sums[at + 1][c], low[c], high[c], sign)
    }
  }
}

// Sets `sums` to a group of R's columns, with at least `size` places.
simd fn Band.load(self, g: Size, edit sums: List<GroupPlace>, size: Size) {
  proved require every plane in @planes { (g + 1) * (group / 2) <= plane.size }
  claim sums.size >= size

  sums.truncate(@planes.size)
  sums.grow_to(max(@planes.size, size), [zeros; group])
  for at, plane in @planes {
    source = plane[g * group / 2..][..group / 2]
    edit out = sums[at]
    for c in 0..group / 2 {
      var pairs = copy source[c], firsts = [i32(0); width], seconds = [i32(0); width]
      for k in 0..width { seconds[k] = second_of(pairs[k]) }
      for k in 0..width { firsts[k] = second_of(pairs[k] <<% 16) }
      var floats = [[0.0; width]; 2]
      for k in 0..width { floats[0][k] = F64(firsts[k]) }
      for k in 0..width { floats[1][k] = F64(seconds[k]) }
      (out[2 * c], out[2 * c + 1]) = (floats[0], floats[1])
    }
  }
}

// One step of long division in base 2^15. It leaves the quotient's place in `place`.
inline fn divide_place(edit place: WideRow, edit remainder: WideRow, radix: Radix) {
  for k in 0..width {
    parts = radix.split(remainder[k].mul_add(plane_base, place[k]))
    (place[k], remainder[k]) = (parts.carry, parts.digit)
  }
}

// Divides the sums by p. A remainder would mean that C isn't the inverse.
simd fn divide(edit sums: [GroupPlace], radix: Radix) {
  for c in 0..group {
    var remainder = [0.0; width]
    for at in reverse 0..sums.size { divide_place(edit sums[at][c], edit remainder, radix) }
    if not is_zero(remainder) { panic("the inverse is wrong") }
  }
}

inline fn is_zero(numbers: WideRow) -> Bool {
  var others: u32 = 0
  for k in 0..width {
    others |= if numbers[k] != 0.0 { u32(1) << k } else { 0 }
  }

  others == 0
}

// Stores the sums modulo p.
simd fn store_residues(edit vectors: [Row], sums: [GroupPlace], radix: Radix) {
  require vectors.size == group

  for c in 0..group {
    var residue = [0.0; width]
    for at in reverse 0..sums.size {
      for k in 0..width {
        residue[k] = radix.reduce(residue[k].mul_add(plane_base, sums[at][c][k]))
      }
    }

    for k in 0..width { vectors[c][k] = F32(residue[k]) }
  }
}

// Makes the sums a group of R's columns. A plane is added only if one of them needs it.
simd fn Band.store(edit self, g: Size, sums: [GroupPlace]) {
  spec pairs = old @planes[0].size
  proved require @planes.size > 0, @has_pairs(pairs), (g + 1) * (group / 2) <= pairs
  claim @planes.size > 0 and @has_pairs(pairs)

  for pair in 0..group / 2 {
    // A sum has at most 53 bits, so its carries run out within four more places.
    var carries = [[0.0; width]; 2]
    for at in 0..sums.size + 4 {
      if at >= sums.size and is_zero(carries[0]) and is_zero(carries[1]) { break }
      var entries = [[i32(0); width]; 2], used: i32 = 0
      for c in 0..2 {
        var total = copy carries[c]
        if at < sums.size {
          for k in 0..width { total[k] += sums[at][2 * pair + c][k] }
        }

        // The half makes a tie go to -2^14.
        for k in 0..width { carries[c][k] = plane_radix.split(total[k] + 0.5).carry }
        for k in 0..width {
          entries[c][k] = whole_digit(carries[c][k].mul_add(-plane_base, total[k]))
        }
      }

      for k in 0..width { used |= entries[0][k] | entries[1][k] }
      while used != 0 and @planes.size <= at {
        @planes.push(List.filled(@planes[0].size, [Pair(0); width]))
      }

      if at < @planes.size {
        edit out = @planes[at][g * group / 2 + pair]
        for k in 0..width { out[k] = pair_of(entries[0][k], entries[1][k]) }
      }
    }
  }
}

// Counts the last step's digits in the error, and takes the next ones off it. `weights` has the
// halves of every unknown's digits, and the band's new ones are written to `next` in the same way.
// They also go in the band's tiles, from `place` on.
pub simd fn Band.step(
  self,
  edit error: Leftover,
  weights: [Weights],
  edit next: [Weights],
  edit tiles: [List<Place>],
  place: Size,
  radix: Radix,
) {
  require next.size == 4 or next.size == 8
  proved require @can_step(error, weights, next.size / 4),
    every tile in tiles { place + next.size / 4 <= tile.size }
  claim error.size > @planes.size
  claim every t, tile in tiles { tile.size == (old tiles)[t].size }

  if next.size == 4 {
    @take_digits<2>(edit error, weights, edit next, edit tiles, place, radix)
  } else {
    @take_digits<4>(edit error, weights, edit next, edit tiles, place, radix)
  }

  if error.size > @planes.size + 1 and is_zero(error[error.size - 1][0]) { error.pop() }
}

// Whether there are weights for all of the band's columns, with this many digits of each unknown.
pub spec fn Band.can_step(self, error: Leftover, weights: [Weights], stride: Int) -> Bool {
  error.size > @planes.size and every plane in @planes {
    plane.size % 4 == 0 and plane.size * stride <= 4 * weights.size
  }
}

// There are `count` halves of each unknown, which is two for each digit.
inline fn Band.take_digits<count>(
  self,
  edit error: Leftover,
  weights: [Weights],
  edit next: [Weights],
  edit tiles: [List<Place>],
  place: Size,
  radix: Radix,
) {
  require next.size == 2 * count
  proved require @can_step(error, weights, count / 2),
    every tile in tiles { place + count / 2 <= tile.size }
  claim error.size == old error.size
  claim every t, tile in tiles { tile.size == (old tiles)[t].size }

  for at, plane in @planes {
    sums = products<count>(plane, weights[..plane.size / (group / count)])
    for d in 0..count / 2 {
      add_sums(edit error[at][d], edit error[at + 1][d], sums[2 * d], sums[2 * d + 1], 1.0)
    }
  }

  // The error's second part joins the first, once that's been divided by p.
  var digits = [[0.0; width]; 2]
  for at in reverse 0..error.size {
    edit parts = error[at]
    var total = copy parts[0]
    divide_place(edit total, edit digits[0], radix)
    if count == 4 {
      for k in 0..width { total[k] += parts[1][k] }
      divide_place(edit total, edit digits[1], radix)
      parts[1] = [0.0; width]
    }

    parts[0] = total
  }

  var pairs = [[Pair(0); lanes]; count]
  for d in 0..count / 2 {
    for t in 0..width / lanes {
      if edit tiles.get(t) is some(tile) {
        edit out = tile[place + d]
        for k in 0..lanes { out[k] = F32(digits[d][t * lanes + k]) }
      }
    }

    parts = halves(digits[d])
    for half in 0..2 {
      for k in 0..lanes {
        pairs[2 * d + half][k] = pair_of(parts[half][2 * k], parts[half][2 * k + 1])
      }
    }
  }

  for row in 0..2 * count {
    for s in 0..group {
      next[row][s] = pairs[s % count][row * (group / count) + s / count]
    }
  }
}
