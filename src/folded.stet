// Lifting with the inverse folded into the matrix, so that a step takes one product and not two.
//
// Let C be the inverse of A modulo P, which is p or p^2. Then CA = I - PR, for a matrix R whose
// entries are only a few bits longer than A's. So Ax = b becomes x = Cb + PRx. The leftover error
// is kept multiplied by C. Its lowest digit y in base P is then the unknowns' next digit, and the
// next error is (error - y) / P + Ry.
import big { Integer }
import parallel
import ./block { Row, width, zero_row }
import ./factors { Factors }
import ./matrix { Matrix }
import ./planes {
  Columns, Pair, Pairs, Weights, cut_column, cut_matrix, first_of, group, half_base, halves,
  pair_count, pair_of, plane_base, products, second_of,
}
import ./radix { Lanes, Radix, lanes, whole }
import ./tile { Place }

// With fewer pairs of products than this in a step, handing it to other cores costs more than it
// saves.
const shared_step = 4000

// P is p to this power.
pub type Stride = Int where 1 <= it <= 2

pub type Folded {
  radix: Radix,
  stride: Stride,
  bands: List<Band>,

  // The halves of the last step's digits, which haven't been counted in the errors yet.
  weights: List<Weights>,
}

// Sixteen equations, with one in each lane.
type Band {
  // For each plane of R, the entries in each pair of columns.
  planes: List<List<Pairs>>,

  // The error in base 2^15, whose places may be far larger than that.
  error: List<Lanes> = [],
}

// Sixteen rows of one digit of C, as their low and high halves in each pair of columns.
type Inverse = [List<Pairs>; 2]

// Starts to solve the pivots' equations, with `right` as the right side.
pub fn Folded.new(matrix: Matrix, right: [Integer], factors: Factors, stride: Stride) -> Folded {
  rows = factors.order[..factors.rank]
  groups = cut_matrix(matrix, rows)
  right_column = cut_column(right, rows)

  var bands = List.filled(rows.size.ceil_div(lanes), Band { planes: [] })
  bands.parallel_chunks(width / lanes, (first, edit chunk) => {
    fold(edit chunk, first * lanes, groups, right_column, factors, stride)
  })

  weights = List.filled(bands.size * 2 * stride, [Pair(0); group])
  Folded { radix: factors.prime.radix, stride, bands, weights }
}

// Works out the bands of up to 32 rows. That's Dixon's method too, for rows of the inverse: R
// starts as I, and each round takes off a digit of C times A, and divides by p.
fn fold(
  edit bands: [Band],
  first_row: Size,
  groups: [Columns],
  right: Columns,
  factors: Factors,
  stride: Stride,
) {
  var vectors = List.filled(factors.rank.round_up(width), zero_row)
  for edit band in bands {
    band.planes = [List.filled(pair_count(factors.rank), [Pair(0); lanes])]
  }

  for row in first_row..min(first_row + width, factors.rank) {
    vectors[row][row - first_row] = 1.0
    bands[(row - first_row) / lanes].planes[0][row / 2][row % lanes] = 1 << (row % 2 * 16)
  }

  radix = factors.prime.radix
  var sums = List<[Lanes; group]>()
  for round in 0..stride {
    factors.multiply_rows(edit vectors)
    for b, edit band in bands {
      inverse = inverse_rows(vectors[..factors.rank.round_up(group)], b)
      band.add_right(inverse, right, if round == 0 { 1.0 } else { radix.base })
      for g, columns in groups {
        band.subtract_product(edit sums, g, inverse, columns)
        divide(edit sums, radix)
        if round + 1 < stride {
          store_residues(edit vectors[g * group..][..group], b, sums, radix)
        }

        band.store(g, edit sums)
      }
    }
  }

  for edit band in bands {
    while band.planes.last() is some(top) and top.all(pairs => pairs == [0; lanes]) {
      band.planes.pop()
    }

    band.error.grow_to(band.planes.size + 1, [0.0; lanes])
  }
}

simd fn inverse_rows(vectors: [Row], band: Size) -> Inverse {
  require band < width / lanes

  var inverse: Inverse = [
    List.filled(vectors.size / 2, [Pair(0); lanes]),
    List.filled(vectors.size / 2, [Pair(0); lanes]),
  ]
  for i in 0..vectors.size / 2 {
    var even = [0.0; lanes], odd = [0.0; lanes]
    for k in 0..lanes { even[k] = F64(vectors[2 * i][band * lanes + k]) }
    for k in 0..lanes { odd[k] = F64(vectors[2 * i + 1][band * lanes + k]) }
    (first, second) = (halves(even), halves(odd))
    for half in 0..2 {
      edit pairs = inverse[half][i]
      for k in 0..lanes { pairs[k] = pair_of(first[half][k], second[half][k]) }
    }
  }

  inverse
}

// Adds `scale` times a digit of C times the right side to the error.
simd fn Band.add_right(edit self, inverse: Inverse, right: Columns, scale: F64) {
  var places = List.filled(right.size + 1, [[0.0; lanes]; group])
  add_product(edit places, inverse, right, 1.0)

  // Each place is split first, so that it can be scaled exactly.
  @error.grow_to(places.size + 1, [0.0; lanes])
  for at, place in places {
    var low = copy place[0], high = [0.0; lanes]
    plane_radix.carry_out(edit low, edit high)
    for k in 0..lanes { @error[at][k] += low[k] * scale }
    for k in 0..lanes { @error[at + 1][k] += high[k] * scale }
  }
}

const plane_radix = Radix(1 << planes.plane_bits)

// Adds `sign` times a digit of C times eight columns to `sums`, which are in base 2^15.
simd fn add_product(edit sums: [[Lanes; group]], inverse: Inverse, columns: Columns, sign: F64) {
  require sums.size > columns.size

  for at, weights in columns {
    for half, vectors in inverse {
      scale = if half == 0 { sign } else { sign * half_base }
      found = products<group>(vectors, weights)
      for c in 0..group {
        for k in 0..lanes {
          sums[at][c][k] = found.low[c][k].mul_add(scale, sums[at][c][k])
        }

        for k in 0..lanes {
          sums[at + 1][c][k] = found.high[c][k].mul_add(scale, sums[at + 1][c][k])
        }
      }
    }
  }
}

// Sets `sums` to a group of R's columns, minus a digit of C times those of A.
simd fn Band.subtract_product(
  self,
  edit sums: List<[Lanes; group]>,
  g: Size,
  inverse: Inverse,
  columns: Columns,
) {
  sums.clear()
  sums.grow_to(max(@planes.size, columns.size + 1), [[0.0; lanes]; group])
  for at, plane in @planes {
    for c, pairs in plane[g * group / 2..][..group / 2] {
      for k in 0..lanes { sums[at][2 * c][k] = F64(first_of(pairs[k])) }
      for k in 0..lanes { sums[at][2 * c + 1][k] = F64(second_of(pairs[k])) }
    }
  }

  add_product(edit sums, inverse, columns, -1.0)
}

// One step of long division in base 2^15. It leaves the quotient's place in `place`.
inline fn divide_place(edit place: Lanes, edit remainder: Lanes, radix: Radix) {
  for k in 0..lanes {
    parts = radix.split(remainder[k].mul_add(plane_base, place[k]))
    (place[k], remainder[k]) = (parts.carry, parts.digit)
  }
}

// Divides the sums by p. A remainder would mean that C isn't the inverse.
simd fn divide(edit sums: [[Lanes; group]], radix: Radix) {
  var remainders = [[0.0; lanes]; group], left = [0.0; lanes]
  for at in reverse 0..sums.size {
    for c in 0..group { divide_place(edit sums[at][c], edit remainders[c], radix) }
  }

  for c in 0..group {
    for k in 0..lanes { left[k] += remainders[c][k].abs() }
  }

  if not is_zero(left) { panic("the inverse is wrong") }
}

inline fn is_zero(numbers: Lanes) -> Bool {
  var others: u32 = 0
  for k in 0..lanes {
    others |= if numbers[k] != 0.0 { u32(1) << k } else { 0 }
  }

  others == 0
}

// Puts the sums, modulo p, in a band's lanes of the vectors.
simd fn store_residues(edit vectors: [Row], band: Size, sums: [[Lanes; group]], radix: Radix) {
  require vectors.size == group, band < width / lanes

  var residues = [[0.0; lanes]; group]
  for at in reverse 0..sums.size {
    for c in 0..group {
      for k in 0..lanes {
        residues[c][k] = radix.reduce(residues[c][k].mul_add(plane_base, sums[at][c][k]))
      }
    }
  }

  for c in 0..group {
    for k in 0..lanes { vectors[c][band * lanes + k] = F32(residues[c][k]) }
  }
}

// Makes the sums a group of R's columns. A plane is added only if one of them needs it.
simd fn Band.store(edit self, g: Size, edit sums: List<[Lanes; group]>) {
  var carries = [[0.0; lanes]; group], at: Size = 0
  loop {
    var entries = [[i32(0); lanes]; group], used = [0.0; lanes]
    is_top = at == sums.size
    if is_top { sums.push([[0.0; lanes]; group]) }
    for c in 0..group {
      var totals = [0.0; lanes]
      for k in 0..lanes { totals[k] = sums[at][c][k] + carries[c][k] }

      // The half makes a tie go to -2^14.
      for k in 0..lanes { carries[c][k] = plane_radix.split(totals[k] + 0.5).carry }
      for k in 0..lanes { totals[k] = carries[c][k].mul_add(-plane_base, totals[k]) }
      for k in 0..lanes { entries[c][k] = i32.wrap(whole(totals[k])) }
      for k in 0..lanes {
        used[k] += totals[k].abs() + if is_top { carries[c][k].abs() } else { 0.0 }
      }
    }

    if at >= @planes.size and is_zero(used) {
      if is_top { return }
    } else {
      while @planes.size <= at { @planes.push(List.filled(@planes[0].size, [Pair(0); lanes])) }
      edit out = @planes[at][g * group / 2..][..group / 2]
      for c in 0..group / 2 {
        for k in 0..lanes {
          out[c][k] = pair_of(entries[2 * c][k], entries[2 * c + 1][k])
        }
      }
    }

    at += 1
  }
}

// Adds places to each tile of unknowns, until there are `count` or one more. Returns how many.
pub fn Folded.lift(edit self, edit tiles: [List<Place>], start: Size, count: Size) -> Size {
  require tiles.size == @bands.size, start <= count

  end = start + (count - start).round_up(@stride)
  rows = 2 * @stride
  is_shared =
    @bands.sum(band => band.planes.size) * @bands.size * lanes / 2 * @stride >= shared_step
  tiles.parallel_chunks(if is_shared { 1 } else { max(tiles.size, 1) }, (_, edit chunk) => {
    for edit tile in chunk {
      tile.reserve_exact(end - tile.size)
      tile.grow_to(end, [F32(0); lanes])
    }
  })

  var next = copy @weights
  edit bands = @bands[..]
  for place in start..end by @stride {
    (weights, radix, stride) = (@weights[..], @radix, @stride)
    if is_shared {
      parallel.each_index(bands.size, b => {
        bands[b].step(weights, edit next.chunk(b, rows), edit tiles[b][place..][..stride], radix)
      })
    } else {
      for b, edit band in bands {
        band.step(weights, edit next.chunk(b, rows), edit tiles[b][place..][..stride], radix)
      }
    }

    swap(edit @weights, edit next)
  }

  end
}

// Counts the last step's digits in the error, and takes the next ones off it. Those are written to
// `places`, and their halves to `next`.
simd fn Band.step(
  edit self,
  weights: [Weights],
  edit next: [Weights],
  edit places: [Place],
  radix: Radix,
) {
  if places.size == 1 {
    @take_digits<2>(weights, edit next, edit places, radix)
  } else {
    @take_digits<4>(weights, edit next, edit places, radix)
  }

  if @error.size > @planes.size + 1 and is_zero(@error[@error.size - 1]) { @error.pop() }
}

// There are `count` halves of each unknown, which is two for each digit.
inline fn Band.take_digits<count>(
  edit self,
  weights: [Weights],
  edit next: [Weights],
  edit places: [Place],
  radix: Radix,
) {
  require next.size == count, places.size == count / 2

  // For each digit in turn, R times the last step's is added, and then the error is divided by p.
  // All of that goes a place at a time, from the top.
  var digits = [[0.0; lanes]; 2], added = [[0.0; lanes]; 2]
  for at in reverse 0..@error.size {
    var below = [[0.0; lanes]; 2]
    if 0 < at <= @planes.size {
      plane = @planes[at - 1]
      sums = products<count>(plane, weights[..plane.size / (group / count)])
      for d in 0..count / 2 {
        for k in 0..lanes {
          added[d][k] += sums.high[2 * d + 1][k].mul_add(half_base, sums.high[2 * d][k])
          below[d][k] = sums.low[2 * d + 1][k].mul_add(half_base, sums.low[2 * d][k])
        }
      }
    }

    var place = copy @error[at]
    for d in 0..count / 2 {
      for k in 0..lanes { place[k] += added[d][k] }
      divide_place(edit place, edit digits[d], radix)
    }

    @error[at] = place
    added = copy below
  }

  var parts = [[i32(0); lanes]; count]
  for d in 0..count / 2 {
    for k in 0..lanes { places[d][k] = F32(digits[d][k]) }
    [low, high] = halves(digits[d])
    (parts[2 * d], parts[2 * d + 1]) = (low, high)
  }

  for row in 0..count {
    for s in 0..group {
      unknown = 2 * (row * (group / count) + s / count)
      next[row][s] = pair_of(parts[s % count][unknown], parts[s % count][unknown + 1])
    }
  }
}
