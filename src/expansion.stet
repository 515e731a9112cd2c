// Dixon's lifting: expands the unknowns in base p, one digit of each at a time.
//
// The first digits are lifted directly. If more are needed, the inverse is folded into the matrix,
// which takes a while but makes each step far cheaper.
import big { Integer }
import ./bounds { Bounds, digits_for }
import ./candidate { Digits }
import ./direct { Direct }
import ./folded { Fold, Folded, best_stride }
import ./inverse { Inverse }
import ./matrix { Matrix }
import ./prime { Prime, Unlucky }
import ./radix { lanes }
import ./tile { Place }

// The digits so far of the system's solution. If the matrix is singular modulo the prime, they're
// instead those of the weights with which the first `rank` columns cancel the next one.
pub type Expansion {
  pub readonly prime: Prime,
  pub readonly rank: Size,

  // The matrix's rows, starting with the `rank` that have pivots. Only those are sure to be met.
  pub readonly order: List<Size>,

  // The right side that's being solved for.
  pub readonly right: List<Integer>,

  // How many digits each unknown has so far.
  pub readonly count: Size = 0,
  tiles: List<List<Place>>,
  stage: Stage,
}
  claim @right.size == @order.size
  claim @tiles.size == @rank.ceil_div(lanes) and every tile in @tiles { tile.size == @count }
  claim match @stage {
    :direct(stage) => stage.inverse.factors.rank == @rank and stage.inverse.size() == @order.size
    :folded(stage) => stage.fold.unknowns == @rank
  }

// Whether this could be the matrix that's being lifted from.
pub spec fn Expansion.suits(self, matrix: Matrix) -> Bool {
  matrix.size() == @order.size
    and matrix.is_square()
    and if @stage is :direct(stage) { stage.inverse.suits(matrix) }
}

type Stage = direct(Direct) | folded(Folded)

// Inverts a square matrix modulo the prime, and starts an expansion that has no digits yet.
pub fn Expansion.new(matrix: Matrix, right: [Integer], prime: Prime) -> Expansion {
  proved require matrix.size() == right.size, matrix.is_square()
  claim result.suits(matrix)

  inverse = Frozen.of(Inverse(matrix, prime))
  rank = inverse.factors.rank
  target = if rank == right.size {
    copy right
  } else {
    matrix.column(rank).map(entry => entry.neg())
  }

  Expansion.from_inverse(inverse, target)
}

// Starts an expansion from a matrix that's been inverted already.
pub fn Expansion.from_inverse(inverse: Frozen<Inverse>, take right: List<Integer>) -> Expansion {
  proved require right.size == inverse.size()
  claim every matrix: Matrix {
    if inverse.suits(matrix) { result.suits(matrix) }
  }

  start = Direct(inverse, right)
  Expansion {
    prime: inverse.factors.prime,
    rank: inverse.factors.rank,
    order: inverse.factors.order,
    right,
    tiles: List.filled(inverse.factors.rank.ceil_div(lanes), List<Place>()),
    stage: :direct(start),
  }
}

pub fn Expansion.is_singular(self) -> Bool { @rank < @order.size }

// Returns true if the digits so far are known to satisfy every equation, with no error left.
pub fn Expansion.is_exact(self) -> Bool {
  @stage is :direct(stage) and stage.errors.all(error => error.is_zero())
}

pub fn Expansion.digits(self) -> Digits {
  // allow(slow-guard): it looks at one size for every sixteen unknowns.
  Digits { tiles: @tiles, unknowns: @rank, count: @count, prime: @prime }
}

// Returns the count of digits at which it's best to fold, if at most `enough` are needed.
pub fn Expansion.fold_at(self, bounds: Bounds, enough: Size) -> Size {
  :direct(stage) = @stage else return 0

  // An answer that's about as long as the entries counts as small.
  small = digits_for(bounds.row_sum, @prime) + 3

  // A folded step goes through every place of the errors, and pads each to the longest. So direct
  // steps first work off a long right side, until that would cost about as much as the product.
  start = max(small, digits_for(bounds.right, @prime) - small - 2 * @rank)

  // Folding costs as much as a few steps, and one more for every few equations.
  is_nearly_done = enough <= start + 3 + @rank / 16

  // It also makes every entry as long as the longest, and fills a band with equations. Either is a
  // loss if most of that would be padding.
  is_narrow = @rank < lanes and stage.inverse.lengths.longest > @rank
  if is_nearly_done or stage.inverse.lengths.are_uneven() or is_narrow { enough } else { start }
}

// Changes to folded steps, if that hasn't been done yet.
pub fn Expansion.fold(edit self, matrix: Matrix, enough: Size) {
  proved require @suits(matrix)
  claim @suits(matrix) and @count == old @count

  :direct(stage) = @stage else return
  @use_fold(Frozen.of(Fold(matrix, stage.inverse.factors, best_stride(@rank, enough))))
}

// The same, with a fold that was made from the same factors.
pub fn Expansion.use_fold(edit self, take fold: Frozen<Fold>) {
  claim @count == old @count and every matrix: Matrix {
    if (old self).suits(matrix) { @suits(matrix) }
  }

  :direct(stage) = @stage else return
  if fold.unknowns != @rank or fold.order != @order { panic("the fold is another matrix's") }
  @stage = :folded(Folded(fold, stage.errors))
}

// Lifts until there are at least `count` digits, or they're exact. After a failure, the expansion
// is of no more use.
pub fn Expansion.lift(edit self, matrix: Matrix, count: Size) fails Unlucky {
  require count <= 1 << 55
  proved require @suits(matrix)
  claim @suits(matrix)
  claim if succeeds and old @count < count { @count > old @count }

  while @count < count {
    invariant @count >= old @count and @suits(matrix)
    decreases count - @count

    match edit @stage {
      :folded(stage) => @count = stage.lift(edit @tiles, @count, count)
      :direct(stage) => {
        places = stage.lift(matrix)
        for i, place in places {
          // Every tile gets each place.
          invariant every tile in @tiles { tile.size == @count + i }

          push_place(edit @tiles, place)
        }

        @count += places.size
      }
    }

    if @is_exact() { break }
  }
}

fn push_place(edit tiles: [List<Place>], digits: [F64]) {
  require tiles.size == digits.size.ceil_div(lanes)
  claim every t, tile in tiles { tile.size == (old tiles)[t].size + 1 }

  for t, edit tile in tiles {
    var place = [F32(0); lanes]
    for k, digit in digits.chunk_up_to(t, lanes) { place[k] = F32(digit) }
    tile.push(place)
  }
}
