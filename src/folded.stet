// Lifting with the inverse folded into the matrix, so that a step takes one product and not two.
//
// Let C be the inverse of A modulo P, which is p or p^2. Then CA = I - PR, for a matrix R whose
// entries are only a few bits longer than A's. So Ax = b becomes x = Cb + PRx. The leftover error
// is kept multiplied by C. Its lowest digit y in base P is then the unknowns' next digit, and the
// next error is (error - y) / P + Ry.
import big { Integer }
import parallel
import ./band { Band, Leftover }
import ./block { width }
import ./factors { Factors }
import ./matrix { Matrix }
import ./planes { Pair, Weights, cut_column, cut_matrix, group }
import ./radix { Radix, lanes }
import ./tile { Place }

// With fewer vectors of R than this, handing a step to other cores costs more than it saves.
const shared_size = 2500

// P is p to this power.
pub type Stride = Int where 1 <= it <= 2

// R and C for the pivots' equations. They take a while to work out, but serve any right side.
pub type Fold {
  // The matrix's rows, starting with the pivots'.
  pub readonly order: List<Size>,
  pub readonly unknowns: Size,
  radix: Radix,
  stride: Stride,
  bands: List<Band>,
}
  claim @unknowns <= @order.size and every row in @order { row < @order.size }
  claim @bands.size == @unknowns.ceil_div(width) and every band in @bands { band.suits(@unknowns) }

pub fn Fold.new(matrix: Matrix, factors: Factors, stride: Stride) -> Fold {
  proved require matrix.is_square(), matrix.size() == factors.order.size
  claim result.unknowns == factors.rank and result.order.size == matrix.size()

  groups = cut_matrix(matrix, factors.order[..factors.rank])
  bands =
    parallel.filled_by(factors.rank.ceil_div(width), b => Band(b * width, groups, factors, stride))
  Fold { order: factors.order, unknowns: factors.rank, radix: factors.prime.radix, stride, bands }
}

// Two digits in each step take longer to prepare for, so that needs many steps to pay.
pub fn best_stride(unknowns: Size, digits: Size) -> Stride {
  if digits >= 2 * unknowns { 2 } else { 1 }
}

// One right side that's being lifted from a fold.
pub type Folded {
  pub readonly fold: Frozen<Fold>,
  errors: List<Leftover>,

  // The halves of the last step's digits, which haven't been counted in the errors yet.
  weights: List<Weights>,
}
  claim @errors.size == @fold.bands.size
    and @weights.size == @errors.size * rows_per_band(@fold.stride)
  claim every b, band in @fold.bands { @errors[b].size > band.planes.size }

// Starts to solve the pivots' equations, with `right` as the right side.
pub fn Folded.new(take fold: Frozen<Fold>, right: [Integer]) -> Folded {
  proved require fold.order.size == right.size
  claim result.fold.unknowns == fold.unknowns

  column = cut_column(right, fold.order[..fold.unknowns])
  errors =
    parallel.filled_by(fold.bands.size, b => fold.bands[b].first_error(column, fold.unknowns))
  weights = List.filled(errors.size * rows_per_band(fold.stride), [Pair(0); group])
  Folded { fold, errors, weights }
}

// Returns how many rows of weights hold the halves of a band's digits.
fn rows_per_band(stride: Stride) -> Size { width * stride / group }

fn Fold.is_worth_sharing(self) -> Bool {
  var vectors = 0
  for band in @bands {
    for plane in band.planes {
      vectors += plane.size
      if vectors >= shared_size { return true }
    }
  }

  false
}

// Adds places to each tile of unknowns, until there are `count` or one more. Returns how many.
pub fn Folded.lift(edit self, edit tiles: [List<Place>], start: Size, count: Size) -> Size {
  require start <= count < 1 << 56
  proved require tiles.size == @fold.unknowns.ceil_div(lanes)
  proved require every tile in tiles { tile.size == start }
  claim identical(@fold, old @fold) and every tile in tiles { tile.size == result }
  claim count <= result <= count + 1

  end = start + (count - start).round_up(@fold.stride)
  is_shared = @fold.is_worth_sharing()
  grow(edit tiles, end, is_shared)

  var next = copy @weights, place = start
  while place < end {
    invariant next.size == @weights.size
      and identical(@fold, old @fold)
      and (@fold.stride == 1 or (end - place) % 2 == 0)

    @step(edit next, edit tiles, place, is_shared)
    swap(edit @weights, edit next)
    place += @fold.stride
  }

  end
}

// Fills each tile with zeros up to `size` places, on the core that will write them.
fn grow(edit tiles: [List<Place>], size: Size, is_shared: Bool) {
  proved require every tile in tiles { tile.size <= size }
  claim every tile in tiles { tile.size == size }

  tiles.parallel_chunks(
    if is_shared { width / lanes } else { max(tiles.size, 1) },
    (_, edit chunk) => {
      for edit tile in chunk {
        tile.reserve_exact(size - tile.size)
        tile.grow_to(size, [F32(0); lanes])
      }
    },
  )
}

// Has every band take one step, and write its new weights to `next`.
fn Folded.step(
  edit self,
  edit next: [Weights],
  edit tiles: [List<Place>],
  place: Size,
  is_shared: Bool,
) {
  proved require next.size == @weights.size, tiles.size == @fold.unknowns.ceil_div(lanes)
  proved require every tile in tiles { place + @fold.stride <= tile.size }
  claim identical(@fold, old @fold) and @weights.size == old @weights.size
  claim every t, tile in tiles { tile.size == (old tiles)[t].size }

  edit errors = @errors[..]
  (bands, weights) = (@fold.bands[..], @weights[..])
  (radix, rows) = (@fold.radix, rows_per_band(@fold.stride))
  if is_shared {
    parallel.each_index(bands.size, b => {
      invariant every k, band in bands { errors[k].size > band.planes.size }

      bands[b].step(
        edit errors[b],
        weights,
        edit next.chunk(b, rows),
        edit tiles.chunk_up_to(b, width / lanes),
        place,
        radix,
      )
    })
  } else {
    for b in 0..bands.size {
      invariant every k, band in bands { errors[k].size > band.planes.size }

      bands[b].step(
        edit errors[b],
        weights,
        edit next.chunk(b, rows),
        edit tiles.chunk_up_to(b, width / lanes),
        place,
        radix,
      )
    }
  }
}
