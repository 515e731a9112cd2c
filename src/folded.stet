// Lifting with the inverse folded into the matrix, so that a step takes one product and not two.
//
// Let C be the inverse of A modulo P, which is p or p^2. Then CA = I - PR, for a matrix R whose
// entries are only a few bits longer than A's. So Ax = b becomes x = Cb + PRx. The leftover error
// is kept multiplied by C. Its lowest digit y in base P is then the unknowns' next digit, and the
// next error is (error - y) / P + Ry.
import big { Integer }
import parallel
import ./band { Band }
import ./block { width }
import ./factors { Factors }
import ./matrix { Matrix }
import ./planes { Pair, Weights, cut_column, cut_matrix, group }
import ./radix { Radix, lanes }
import ./tile { Place }

// With fewer vectors of R than this, handing a step to other cores costs more than it saves.
const shared_size = 2500

// P is p to this power.
pub type Stride = Int where 1 <= it <= 2

pub type Folded {
  radix: Radix,
  stride: Stride,
  bands: List<Band>,

  // The halves of the last step's digits, which haven't been counted in the errors yet.
  weights: List<Weights>,
}

// Starts to solve the pivots' equations, with `right` as the right side.
pub fn Folded.new(matrix: Matrix, right: [Integer], factors: Factors, stride: Stride) -> Folded {
  rows = factors.order[..factors.rank]
  groups = cut_matrix(matrix, rows)
  right_column = cut_column(right, rows)

  bands = parallel.filled_by(
    rows.size.ceil_div(width),
    b => Band(b * width, groups, right_column, factors, stride),
  )
  weights = List.filled(bands.size * rows_per_band(stride), [Pair(0); group])
  Folded { radix: factors.prime.radix, stride, bands, weights }
}

// Returns how many rows of weights hold the halves of a band's digits.
fn rows_per_band(stride: Stride) -> Size { width * stride / group }

// Adds places to each tile of unknowns, until there are `count` or one more. Returns how many.
pub fn Folded.lift(edit self, edit tiles: [List<Place>], start: Size, count: Size) -> Size {
  require start <= count
  claim count <= result <= count + 1

  end = start + (count - start).round_up(@stride)
  is_shared = @bands.sum(band => band.planes.sum(plane => plane.size)) >= shared_size
  tiles.parallel_chunks(
    if is_shared { width / lanes } else { max(tiles.size, 1) },
    (_, edit chunk) => {
      for edit tile in chunk {
        tile.reserve_exact(end - tile.size)
        tile.grow_to(end, [F32(0); lanes])
      }
    },
  )

  var next = copy @weights
  edit bands = @bands[..]
  (radix, rows) = (@radix, rows_per_band(@stride))
  for place in start..end by @stride {
    weights = @weights[..]
    if is_shared {
      parallel.each_index(bands.size, b => {
        bands[b].step(
          weights,
          edit next.chunk(b, rows),
          edit tiles.chunk_up_to(b, width / lanes),
          place,
          radix,
        )
      })
    } else {
      for b, edit band in bands {
        band.step(
          weights,
          edit next.chunk(b, rows),
          edit tiles.chunk_up_to(b, width / lanes),
          place,
          radix,
        )
      }
    }

    swap(edit @weights, edit next)
  }

  end
}
