// Finds the small fraction that a residue stands for, by stopping Euclid's algorithm partway.
//
// It works in base p, on the digits as they were lifted. Floats choose the steps, from the leading
// digits alone. A badly chosen step would only cost time, since every step is applied exactly.
import ./long
import ./radix { Radix }

// How many digits are combined at once.
const width = 8

// Returns the denominator of a fraction whose numerator equals it times `residue`, modulo p^count,
// and is less than p^numerator_size. If there's such a fraction in lowest terms, whose two parts
// fit in `numerator_size` digits and in all but one of the rest, that's the one that's found.
pub simd fn denominator(
  residue: [F64],
  count: Size,
  numerator_size: Size,
  radix: Radix,
) -> List<F64> {
  require residue.size <= count

  // Each remainder equals its cofactor times the residue, modulo p^count.
  var remainders = Pair(List.filled(count, 0.0) + [1.0], residue, radix)
  var cofactors = Pair([], [1.0], radix)
  while remainders.later.has_more_than(numerator_size, radix) {
    quotient = remainders.quotient(radix)
    if quotient.shift == 0 and quotient.leading.abs() < 0.75 {
      remainders.swap()
      cofactors.swap()
    } else {
      steps = choose_steps(quotient, radix)
      remainders.apply(steps, quotient.shift, radix)
      cofactors.apply(steps, quotient.shift, radix)
    }
  }

  var found = take cofactors.later.digits
  long.normalize(edit found, radix)
  if (found.last() else 0.0) < 0.0 {
    for edit digit in found { digit = -digit }
  }

  found
}

// A number whose digits may be as large as 5p, since a carry moves only one place in each step.
// Those from `size` on are zero.
type Loose { digits: List<F64>, size: Size }

// Moves the top digit down for as long as there's room, so that the leading digits can't cancel.
inline fn Loose.settle(edit self, radix: Radix) {
  while @size > 1 {
    joined = @digits[@size - 1] * radix.base + @digits[@size - 2]
    if joined.abs() > 4.0 * radix.base { return }
    @digits[@size - 2] = joined
    @digits[@size - 1] = 0.0
    @size -= 1
  }
}

// Returns the number divided by p^(size - 4), nearly.
inline fn Loose.leading(self, radix: Radix) -> F64 {
  var value = 0.0
  for below in 1..=4 {
    value = value.mul_add(radix.base, @digits.get(@size - below) else 0.0)
  }

  value
}

// Returns true if the number is at least p^count, or very nearly.
inline fn Loose.has_more_than(self, count: Size, radix: Radix) -> Bool {
  if @size < count or @size > count + 2 { return @size > count }
  @leading(radix).abs() >= radix.base.powi(count + 4 - @size)
}

// The last two terms of a sequence.
type Pair { earlier: Loose, later: Loose }

// About `leading` times p^shift. That leaves less than a digit in `leading`.
data Quotient { leading: F64, shift: Size }

// Several of Euclid's steps at once, as the weights of a pair's terms in the pair that they lead
// to. Each term's two weights add up to at most 0.9p, which keeps loose digits within 5p.
data Steps { earlier: (F64, F64), later: (F64, F64) }

inline fn Pair.new(earlier: [F64], later: [F64], radix: Radix) -> Pair {
  var pair = Pair {
    earlier: Loose { digits: earlier, size: earlier.size },
    later: Loose { digits: later, size: later.size },
  }

  pair.earlier.settle(radix)
  pair.later.settle(radix)
  pair
}

fn Pair.swap(edit self) { swap(edit @earlier, edit @later) }

// Divides the earlier term by the later, which isn't zero.
inline fn Pair.quotient(self, radix: Radix) -> Quotient {
  var leading = @earlier.leading(radix) / @later.leading(radix), shift = @earlier.size - @later.size
  while shift < 0 or leading.abs() > 0.75 * radix.base {
    (leading, shift) = (leading / radix.base, shift + 1)
  }

  while shift > 0 and leading.abs() < 0.75 { (leading, shift) = (leading * radix.base, shift - 1) }
  Quotient { leading, shift }
}

// Lehmer's shortcut: returns as many steps as the quotient of the two terms decides. A quotient of
// several digits takes a step for each, and those leave the terms in the same order.
inline fn choose_steps(quotient: Quotient, radix: Radix) -> Steps {
  if quotient.shift > 0 {
    return Steps { earlier: (1.0, -quotient.leading.round_half_even()), later: (0.0, 1.0) }
  }

  var steps = Steps { earlier: (1.0, 0.0), later: (0.0, 1.0) }, u = quotient.leading, v = 1.0
  while v != 0.0 {
    factor = -(u / v).round_half_even()
    next = (
      factor.mul_add(steps.later.0, steps.earlier.0),
      factor.mul_add(steps.later.1, steps.earlier.1),
    )
    if next.0.abs() + next.1.abs() > 0.9 * radix.base { break }
    steps = Steps { earlier: steps.later, later: next }
    (u, v) = (v, factor.mul_add(v, u))
  }

  steps
}

// Applies the steps, with the later term moved up by `shift` places.
inline fn Pair.apply(edit self, steps: Steps, shift: Size, radix: Radix) {
  size = max(@earlier.size - shift, @later.size) + 1
  count = size.round_up(width)
  @earlier.digits.grow_to(shift + count, 0.0)
  @later.digits.grow_to(count, 0.0)
  combine(edit @earlier.digits[shift..][..count], edit @later.digits[..count], steps, radix)

  (@earlier.size, @later.size) = (shift + size, size)
  @earlier.settle(radix)
  @later.settle(radix)
}

simd fn combine(edit earlier: [F64], edit later: [F64], steps: Steps, radix: Radix) {
  require earlier.size == later.size

  var earlier_carries = [0.0; width], later_carries = [0.0; width], at: Size = 0
  while at + width <= earlier.size {
    var first = [0.0; width], second = [0.0; width]
    for k in 0..width {
      first[k] = earlier[at + k].mul_add(steps.earlier.0, later[at + k] * steps.earlier.1)
      second[k] = earlier[at + k].mul_add(steps.later.0, later[at + k] * steps.later.1)
    }

    radix.carry_along(edit first, edit earlier_carries)
    radix.carry_along(edit second, edit later_carries)
    for k in 0..width { earlier[at + k] = first[k] }
    for k in 0..width { later[at + k] = second[k] }
    at += width
  }
}
