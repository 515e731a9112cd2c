// Inverts a matrix modulo a prime, and keeps the inverse as two triangular factors.
//
// That's a third of the work of writing it out, and it's all that a small answer needs. With its
// rows reordered, the matrix is L times U, where those are triangles of blocks and U has identity
// blocks on its diagonal.
import parallel
import ./block {
  Block, Row, find_pivots, rows_at_once, subtract_product, subtract_transposed, widen, width,
  zero_block, zero_row,
}
import ./prime { Prime }
import ./radix { Radix, products_per_carry }

// 32 columns of a matrix. Its rows are padded with zeros to a whole number of blocks.
pub type Strip = List<Row>

pub type Factors {
  pub readonly prime: Prime,

  // The columns before this one are independent modulo the prime, and only they are factored. If
  // it's less than the matrix's size, this column depends on them.
  pub readonly rank: Size,

  // The matrix's rows, starting with those that have the pivots.
  pub readonly order: List<Size>,

  // L is below the diagonal, and U above. On it are the inverses of L's blocks, negated.
  strips: List<Strip>,
} where rank <= order.size and strips.size == rank.ceil_div(width)
  claim every row in @order { row < @order.size }
  claim have_rows(@strips, @order.size)

// Whether each strip has this many rows, and their padding.
pub spec fn have_rows(strips: [Strip], size: Int) -> Bool {
  every strip in strips { strip.size == (size + width - 1) / width * width }
}

// Whether these could be a block's swaps, with `start` as its first row.
spec fn are_swaps(swaps: [Size], start: Int, size: Int) -> Bool {
  swaps.size <= min(width, size - start) and every source in swaps { source < size }
}

pub fn Factors.new(take strips: List<Strip>, size: Size, prime: Prime) -> Factors {
  require strips.size == size.ceil_div(width)
  proved require have_rows(strips, size)
  claim result.order.size == size

  var order: List<Size> = List.filled_by(size, i => i), rank = 0

  // For each strip, the rows that were swapped into its block on the diagonal.
  var swaps = List<List<Size>>.filled(strips.size, [])
  if size > 0 { swaps[0] = invert_corner(edit strips[0], 0, size, prime) }
  for s in 0..strips.size {
    invariant rank == min(s * width, size)
      and swaps.size == strips.size
      and strips.size == size.ceil_div(width)
    invariant have_rows(strips, size) and order.size == size and every row in order { row < size }
    invariant if s < swaps.size { are_swaps(swaps[s], rank, size) }

    for i, source in swaps[s] {
      invariant have_rows(strips, size) and order.size == size and every row in order { row < size }

      order.swap(rank + i, source)
      if source == rank + i { continue }
      for t, edit strip in strips {
        invariant have_rows(strips, size)

        if t != s { strip.swap(rank + i, source) }
      }
    }

    rank += swaps[s].size
    if swaps[s].size < width { break }

    strips.edit_item(s, (_, edit panel, edit rest) => {
      eliminate_all(panel, edit rest, edit swaps[s + 1..], rank, size, prime)
    })
  }

  strips.truncate(rank.ceil_div(width))
  Factors { prime, rank, order, strips }
}

// Takes the panel's multiples off the strips after it, once there are `rank` pivots. The next
// strip's pivots are found while other cores still work on the rest, and its swaps go in
// `swaps[0]`.
fn eliminate_all(
  panel: Strip,
  edit rest: [Strip],
  edit swaps: [List<Size>],
  rank: Size,
  size: Size,
  prime: Prime,
) {
  require width <= rank <= size, rank % width == 0, size.ceil_div(width) * width == panel.size
  require rank + width * rest.size == panel.size, swaps.size == rest.size
  proved require have_rows(rest, size)
  claim have_rows(rest, size) and if swaps.size > 0 { are_swaps(swaps[0], rank, size) }

  parallel.each_index(rest.size, t => {
    invariant have_rows(rest, size) and if t > 0 { are_swaps(swaps[0], rank, size) }

    edit strip = rest[t]
    eliminate(
      edit strip[rank - width..size.round_up(rows_at_once)],
      panel[rank - width..],
      prime.radix,
    )
    if t == 0 { swaps[t] = invert_corner(edit strip, rank, size, prime) }
  })
}

// Brings pivots to the strip's block on the diagonal, which starts at the row `start`, and puts
// that block's negated inverse there. Returns the rows that were swapped with the block's, in turn.
fn invert_corner(edit strip: Strip, start: Size, size: Size, prime: Prime) -> List<Size> {
  require start <= size <= strip.size, start + width <= strip.size
  claim strip.size == old strip.size and are_swaps(result, start, size)

  pivots = find_pivots(strip[start..size], min(width, size - start), prime)
  var swaps: List<Size> = pivots.rows.map(row => start + row)
  for i in 0..swaps.size {
    source = swaps[i]
    strip.swap(start + i, source)
    if source != start + i and swaps[i + 1..].find(start + i) is some(later) {
      swaps[i + 1 + later] = source
    }
  }

  store_negated(edit strip[start..][..width], pivots.inverse)
  swaps
}

simd fn store_negated(edit rows: [Row], block: Block) {
  require rows.size == width

  for i in 0..width {
    for k in 0..width { rows[i][k] = F32(-block[i][k]) }
  }
}

// Makes a strip's first block a block of U, and takes the panel's multiples of it off the rest.
simd fn eliminate(edit strip: [Row], panel: [Row], radix: Radix) {
  require width <= strip.size <= panel.size, strip.size % rows_at_once == 0

  var top = zero_block
  widen(edit top, strip[..width])
  strip[..width].fill(zero_row)
  subtract_product(edit strip[..width], panel[..width], top, width, radix)

  widen(edit top, strip[..width])
  subtract_product(edit strip[width..], panel[width..strip.size], top, width, radix)
}

// Returns `rank` unknowns that satisfy the pivots' equations, modulo the prime. `right` has a digit
// for each row of the matrix.
pub simd fn Factors.solve(self, right: [F64]) -> List<F64> {
  require right.size == @order.size
  claim result.size == @rank

  radix = @prime.radix
  var unknowns = List.filled(@strips.size * width, 0.0)
  for s in 0..@strips.size {
    (start, count) = (s * width, min(width, @rank - s * width))
    var rest = [0.0; width]
    for i in 0..count {
      rest[i] = radix.reduce(
        dot(@strips[..s], start + i, unknowns[..start], radix) - right[@order[start + i]]
      )
    }

    for i in 0..count {
      unknowns[start + i] = dot(@strips[s..s + 1], start + i, rest, radix)
    }
  }

  for s in reverse 1..@strips.size {
    for i in (s - 1) * width..s * width {
      unknowns[i] = radix.reduce(unknowns[i] - dot(@strips[s..], i, unknowns[s * width..], radix))
    }
  }

  unknowns.truncate(@rank)
  unknowns
}

// Returns one row of these strips times the digits, modulo the radix.
inline fn dot(strips: [Strip], row: Size, digits: [F64], radix: Radix) -> F64 {
  require digits.size == strips.size * width
  proved require every strip in strips { row < strip.size }

  var sums = [0.0; width]
  for start in 0..strips.size by products_per_carry {
    for s in start..min(start + products_per_carry, strips.size) {
      strips[s].prefetch(row + 4)
      entries = strips[s][row]
      part = digits[s * width..][..width]
      for k in 0..width { sums[k] = F64(entries[k]).mul_add(part[k], sums[k]) }
    }

    for k in 0..width { sums[k] = radix.reduce(sums[k]) }
  }

  var total = [0.0; 8]
  for k in 0..8 {
    total[k] = (sums[k] + sums[k + 8]) + (sums[k + 16] + sums[k + 24])
  }

  radix.reduce(
    ((total[0] + total[1]) + (total[2] + total[3]))
      + ((total[4] + total[5]) + (total[6] + total[7]))
  )
}

// Multiplies 32 row vectors by the inverse, with one in each lane. They come with an entry for each
// column, and leave with one for each pivot's row. Entries from `rank` on are ignored and cleared.
pub simd fn Factors.multiply_rows(self, edit vectors: [Row]) {
  require vectors.size == @rank.ceil_div(width) * width

  radix = @prime.radix
  end = @rank.round_up(rows_at_once)
  var known = zero_block, factors = zero_block
  first = vectors.find_where(entries => entries != zero_row) else return
  for s in first / width..@strips.size - 1 {
    widen(edit known, vectors[s * width..][..width])
    for t in s + 1..@strips.size {
      widen(edit factors, @strips[t][s * width..][..width])
      subtract_transposed(
        edit vectors[t * width..min(end, t * width + width)],
        factors,
        known,
        width,
        radix,
      )
    }
  }

  for s in reverse 0..@strips.size {
    (start, depth) = (s * width, min(width, @rank - s * width))
    for t in reverse 0..s + 1 {
      // The block on the diagonal comes first, and gives the entries that the others multiply.
      if t + 1 >= s { widen(edit known, vectors[start..][..depth]) }
      if t == s { vectors[start..][..width].fill(zero_row) }
      widen(edit factors, @strips[t][start..][..depth])
      subtract_transposed(
        edit vectors[t * width..min(end, t * width + width)],
        factors,
        known,
        depth,
        radix,
      )
    }
  }
}
