// Finds the small fraction that a residue stands for, by stopping Euclid's algorithm partway.
//
// It works in base p, on the digits as they were lifted. Floats choose the steps, from the leading
// digits alone. A badly chosen step would only cost time, since every step is applied exactly.
import ./long
import ./radix { Radix }

// How many digits are combined at once.
const width = 8

// The steps for longer numbers are found from this many leading digits, and then applied together.
const window_size = 80

// The steps that a window decides have weights of about half as many digits, and at most this many.
const weight_size = window_size / 2 + 4

// Of any two steps, one shrinks a remainder by a third or more. So two remainders lose a digit each
// in fewer steps than this.
const steps_per_digit = 200

// How many digits of that product are added up at once.
const columns = 4 * width

// Returns the denominator of a fraction whose numerator equals it times `residue`, modulo p^count,
// and is less than p^numerator_size. If there's such a fraction in lowest terms, whose two parts
// fit in `numerator_size` digits and in all but one of the rest, that's the one that's found.
pub simd fn denominator(
  residue: [F64],
  count: Size,
  numerator_size: Size,
  radix: Radix,
) -> List<F64> {
  require residue.size <= count

  // Each remainder equals its cofactor times the residue, modulo p^count.
  var remainders = Pair(List.filled(count, 0.0) + [1.0], residue, radix)
  var cofactors = [Pair([], [1.0], radix)]
  for _ in 0..steps_per_digit * (count + 1) {
    if not remainders.later.has_more_than(numerator_size, radix) { break }
    if window_steps(remainders, numerator_size, radix) is some(steps) {
      remainders.apply_long(steps, radix)
      cofactors[0].apply_long(steps, radix)
    } else {
      step(edit remainders, edit cofactors, radix)
    }
  }

  long.magnitude(cofactors[0].later.digits, radix)
}

// Takes some steps, and has the cofactors follow.
simd fn step(edit remainders: Pair, edit cofactors: [Pair], radix: Radix) {
  quotient = remainders.quotient(radix)
  if quotient.shift == 0 and quotient.leading.abs() < 0.75 {
    remainders.swap()
    for edit pair in cofactors { pair.swap() }
  } else {
    steps = choose_steps(quotient, radix)
    remainders.apply(steps, quotient.shift, radix)
    for edit pair in cofactors { pair.apply(steps, quotient.shift, radix) }
  }
}

// Many steps at once: the weights of the earlier term in the next pair, and those of the later.
type LongSteps = [Pair; 2]

// Returns the steps that a window on the leading digits decides, if there are any and it's worth
// it.
simd fn window_steps(remainders: Pair, numerator_size: Size, radix: Radix) -> LongSteps? {
  claim if result is some(steps) { steps.all(pair => pair.size() <= weight_size) }

  from = max(remainders.earlier.size, remainders.later.size) - window_size
  if from < window_size { return none }

  // Below half of the window, what was left out would start to matter.
  floor = max(window_size / 2 + 2, numerator_size - from)
  if remainders.later.size < from + floor + 3 { return none }
  var window = Pair(remainders.earlier.above(from), remainders.later.above(from), radix)
  var steps = [Pair([1.0], [], radix), Pair([], [1.0], radix)]
  for _ in 0..steps_per_digit * window_size {
    if not window.later.has_more_than(floor, radix) { break }
    step(edit window, edit steps, radix)
  }

  for edit pair in steps { pair.tighten(radix) }
  if steps.all(pair => pair.size() <= weight_size) { steps } else { none }
}

// A number whose digits may be as large as 5p, since a carry moves only one place in each step.
// Those from `size` on are zero.
type Loose { digits: List<F64>, size: Size } where size <= digits.size

fn Loose.above(self, from: Size) -> [F64] { @digits[min(from, @size)..@size] }

// Returns the digits with `margin` zeros before them, and with more after them up to `size`.
fn Loose.padded(self, margin: Size, size: Size) -> List<F64> {
  require @size <= size
  claim result.size == margin + size

  var digits = List.filled(margin + size, 0.0)
  digits[margin..][..@size].copy_from(@digits[..@size])
  digits
}

// Moves the top digit down for as long as there's room, so that the leading digits can't cancel.
inline fn Loose.settle(edit self, radix: Radix) {
  while @size > 1 {
    joined = @digits[@size - 1] * radix.base + @digits[@size - 2]
    if joined.abs() > 4.0 * radix.base { return }
    @digits[@size - 2] = joined
    @digits[@size - 1] = 0.0
    @size -= 1
  }
}

// Returns the number divided by p^(size - 4), nearly.
inline fn Loose.leading(self, radix: Radix) -> F64 {
  var value = 0.0
  for below in 1..=4 {
    value = value.mul_add(radix.base, @digits.get(@size - below) else 0.0)
  }

  value
}

// Returns true if the number is at least p^count, or very nearly.
inline fn Loose.has_more_than(self, count: Size, radix: Radix) -> Bool {
  if @size < count or @size > count + 2 { return @size > count }
  @leading(radix).abs() >= radix.base.powi(count + 4 - @size)
}

// The last two terms of a sequence.
type Pair { earlier: Loose, later: Loose }

// About `leading` times p^shift. That leaves less than a digit in `leading`.
data Quotient { leading: F64, shift: Size }

// Several of Euclid's steps at once, as the weights of a pair's terms in the pair that they lead
// to. Each term's two weights add up to at most 0.9p, which keeps loose digits within 5p.
data Steps { earlier: (F64, F64), later: (F64, F64) }

inline fn Pair.new(earlier: [F64], later: [F64], radix: Radix) -> Pair {
  var pair = Pair {
    earlier: Loose { digits: earlier, size: earlier.size },
    later: Loose { digits: later, size: later.size },
  }

  pair.earlier.settle(radix)
  pair.later.settle(radix)
  pair
}

fn Pair.swap(edit self) { swap(edit @earlier, edit @later) }

// Divides the earlier term by the later, which isn't zero.
inline fn Pair.quotient(self, radix: Radix) -> Quotient {
  var leading = @earlier.leading(radix) / @later.leading(radix), shift = @earlier.size - @later.size
  while shift < 0 { (leading, shift) = (leading / radix.base, shift + 1) }

  // Each term's leading part has four digits.
  for _ in 0..4 {
    if leading.abs() <= 0.75 * radix.base { break }
    (leading, shift) = (leading / radix.base, shift + 1)
  }

  while shift > 0 and leading.abs() < 0.75 { (leading, shift) = (leading * radix.base, shift - 1) }
  Quotient { leading, shift }
}

// Lehmer's shortcut: returns as many steps as the quotient of the two terms decides. A quotient of
// several digits takes a step for each, and those leave the terms in the same order.
inline fn choose_steps(quotient: Quotient, radix: Radix) -> Steps {
  if quotient.shift > 0 {
    return Steps { earlier: (1.0, -quotient.leading.round_half_even()), later: (0.0, 1.0) }
  }

  var steps = Steps { earlier: (1.0, 0.0), later: (0.0, 1.0) }, u = quotient.leading, v = 1.0

  // After the first step, the weights at least double each time, and they stay within 24 bits.
  for _ in 0..26 {
    if v == 0.0 { break }
    factor = -(u / v).round_half_even()
    next = (
      factor.mul_add(steps.later.0, steps.earlier.0),
      factor.mul_add(steps.later.1, steps.earlier.1),
    )
    if next.0.abs() + next.1.abs() > 0.9 * radix.base { break }
    steps = Steps { earlier: steps.later, later: next }
    (u, v) = (v, factor.mul_add(v, u))
  }

  steps
}

// Applies the steps, with the later term moved up by `shift` places.
inline fn Pair.apply(edit self, steps: Steps, shift: Size, radix: Radix) {
  size = max(@earlier.size - shift, @later.size) + 1
  count = size.round_up(width)
  @earlier.digits.grow_to(shift + count, 0.0)
  @later.digits.grow_to(count, 0.0)
  combine(edit @earlier.digits[shift..][..count], edit @later.digits[..count], steps, radix)

  (@earlier.size, @later.size) = (shift + size, size)
  @earlier.settle(radix)
  @later.settle(radix)
}

// Brings every digit but the top one to within a few of p / 2.
inline fn Pair.tighten(edit self, radix: Radix) {
  @apply(Steps { earlier: (1.0, 0.0), later: (0.0, 1.0) }, 0, radix)
}

simd fn Pair.apply_long(edit self, steps: LongSteps, radix: Radix) {
  proved require steps.all(pair => pair.size() <= weight_size)

  @tighten(radix)
  depth = max(steps[0].size(), steps[1].size())
  size = (@size() + depth + 2).round_up(columns)
  terms = [@earlier.padded(depth, size), @later.padded(depth, size)]
  var weights = List.filled(depth, [0.0; 4])
  for term, pair in steps {
    for i, digit in pair.earlier.above(0) { weights[i][2 * term] = digit }
    for i, digit in pair.later.above(0) { weights[i][2 * term + 1] = digit }
  }

  @earlier.digits.grow_to(size, 0.0)
  @later.digits.grow_to(size, 0.0)
  convolve(
    edit @earlier.digits[..size],
    edit @later.digits[..size],
    terms[0],
    terms[1],
    weights,
    radix,
  )
  (@earlier.size, @later.size) = (size, size)
  @earlier.settle(radix)
  @later.settle(radix)
}

fn Pair.size(self) -> Size { max(@earlier.size, @later.size) }

// Sets `earlier` and `later` to sums of `first` and `second`, which start with `weights.size`
// zeros. Each place has two weights for `first`, and then two for `second`.
simd fn convolve(
  edit earlier: [F64],
  edit later: [F64],
  first: [F64],
  second: [F64],
  weights: [[F64; 4]],
  radix: Radix,
) {
  // A top digit may be eight times as large as the others. Even so, with this few places, the terms
  // from one number add up to no more than 64 ordinary products, and the sums are exact.
  require weights.size <= weight_size
  require earlier.size % columns == 0, later.size == earlier.size
  require first.size == weights.size + earlier.size, second.size == first.size

  var carries = [[0.0; width]; 4]
  for column in 0..earlier.size by columns {
    var sums = [[0.0; width]; 8]
    for i, weight in weights {
      (a, b) = (
        first[column + weights.size - i..][..columns],
        second[column + weights.size - i..][..columns],
      )
      for s in 0..8 {
        for k in 0..width {
          sums[s][k] = a[s / 2 * width + k].mul_add(weight[s % 2], sums[s][k])
        }

        for k in 0..width {
          sums[s][k] = b[s / 2 * width + k].mul_add(weight[2 + s % 2], sums[s][k])
        }
      }
    }

    for s in 0..8 {
      var digits = copy sums[s]
      radix.carry_along(edit digits, edit carries[s % 2])
      radix.carry_along(edit digits, edit carries[2 + s % 2])
      edit out = if s % 2 == 0 { earlier[column..][..columns] } else { later[column..][..columns] }
      for k in 0..width { out[s / 2 * width + k] = digits[k] }
    }
  }
}

simd fn combine(edit earlier: [F64], edit later: [F64], steps: Steps, radix: Radix) {
  require earlier.size == later.size

  var earlier_carries = [0.0; width], later_carries = [0.0; width], at: Size = 0
  while at + width <= earlier.size {
    var first = [0.0; width], second = [0.0; width]
    for k in 0..width {
      first[k] = earlier[at + k].mul_add(steps.earlier.0, later[at + k] * steps.earlier.1)
      second[k] = earlier[at + k].mul_add(steps.later.0, later[at + k] * steps.later.1)
    }

    radix.carry_along(edit first, edit earlier_carries)
    radix.carry_along(edit second, edit later_carries)
    for k in 0..width { earlier[at + k] = first[k] }
    for k in 0..width { later[at + k] = second[k] }
    at += width
  }
}
