// Finds the common denominator of two unknowns at once. That takes a quarter fewer digits than
// finding it from one, since the denominator has to suit both.
//
// The triples (t, tx, ty), with the last two modulo p^count, form a lattice. The denominator and
// the numerators are an unusually short vector of it. A basis is reduced as in Euclid's algorithm:
// the remainders tx and ty shrink, and the cofactors t grow. As there, floats choose the steps and
// those are applied exactly.
import ./long
import ./radix { Radix }

// The steps are found from this many leading digits of the remainders.
pub const window_size = 48

// A window's steps have weights of up to this many digits, with one to spare. Only the digits above
// those are free from what was left out of the window.
const depth = 28

// A choice of steps usually adds nearly a digit to the weights. Any that makes progress adds a bit.
const max_choices = 24 * depth

// How many digits are combined at once, and how many in a long product.
const width = 8
const columns = 4 * width

// One coordinate of the three vectors. Each is a list of digits, after `depth` zeros.
type Coordinate = [List<F64>; 3]

spec fn is_padded(numbers: Coordinate) -> Bool {
  every number in numbers { number.size >= depth }
}

// For each new vector, the weights of the three old ones.
type Steps = [[F64; 3]; 3]

// Returns a denominator that makes both numerators less than p^numerator_size, or none. If the
// unknowns have one, it's nearly always found once the rest of the digits are half as many as it
// has, and two more. It isn't if the two unknowns are simply related, as they also are when
// their numerators have under half of the denominator's digits.
pub fn denominator(x: [F64], y: [F64], numerator_size: Size, radix: Radix) -> List<F64>? {
  require x.size == y.size, numerator_size >= window_size

  modulus = List.filled(x.size, 0.0) + [1.0]
  var basis = [
    coordinate([x, modulus, []]),
    coordinate([y, [], modulus]),
    coordinate([[1.0], [], []]),
  ]

  // A window takes many digits off the remainders, so there are far fewer windows than digits.
  for _ in 0..x.size {
    invariant every numbers in basis { is_padded(numbers) }

    // The window has a zero at the top, for the steps to carry into.
    size = max(top(basis[0]), top(basis[1])) + 1
    if size <= numerator_size + 1 { return none }
    (weights, is_last) = window_steps(basis[..2], size, radix)
    basis.parallel_each((c, edit numbers) => {
      new_size = if c < 2 { size } else { top(numbers) + depth + 1 }
      apply(edit numbers, weights, new_size, radix)
    })

    if is_last { break }
  }

  for v in 0..3 {
    if max(size_of(basis[0][v]), size_of(basis[1][v])) <= numerator_size {
      return long.magnitude(basis[2][v][depth..], radix)
    }
  }

  none
}

fn coordinate(numbers: [[F64]; 3]) -> Coordinate {
  zeros = List.filled(depth, 0.0)
  [zeros + numbers[0], zeros + numbers[1], zeros + numbers[2]]
}

// Returns how many digits a number has.
fn size_of(number: [F64]) -> Size {
  require number.size >= depth
  claim result <= number.size

  number[depth..].find_last_where(digit => digit != 0.0).map(at => at + 1) else 0
}

fn top(numbers: Coordinate) -> Size {
  proved require is_padded(numbers)

  max(size_of(numbers[0]), max(size_of(numbers[1]), size_of(numbers[2])))
}

// Returns the steps that the remainders' digits just below `size` decide, for each place of the
// weights. Also returns true if they're the last, since one vector is far shorter than the rest.
simd fn window_steps(remainders: [Coordinate], size: Size, radix: Radix) -> (List<Steps>, Bool) {
  require remainders.size == 2, size >= window_size
  claim result.0.size == depth

  var window = [[[0.0; window_size]; 3]; 2], weights = [[[0.0; columns]; 3]; 3]
  for v in 0..3 {
    weights[v][v][0] = 1.0
    for c in 0..2 {
      number = remainders[c][v]
      digits = number[min(depth + size - window_size, number.size)..].first_items(window_size)
      window[c][v][..digits.size].copy_from(digits)
    }
  }

  // No weight is larger than `growth`.
  var growth = 1.0, is_last = false
  limit = radix.base.powi(depth - 2)
  for _ in 0..max_choices {
    if growth >= limit or is_last { break }
    choice = choose_steps(leading(window[0], radix), leading(window[1], radix), radix)
    for edit numbers in window { combine<window_size>(edit numbers, choice.steps, radix) }
    for edit numbers in weights { combine<columns>(edit numbers, choice.steps, radix) }
    (growth, is_last) = (growth * largest_sum(choice.steps), not choice.makes_progress)
  }

  var places = List.filled(depth, [[0.0; 3]; 3])
  for source in 0..3 {
    for v in 0..3 {
      var carry = 0.0
      for at, edit place in places {
        parts = radix.split(weights[source][v][at] + carry)
        (place[v][source], carry) = (parts.digit, parts.carry)
      }
    }
  }

  (places, is_last)
}

// Returns three numbers of a window, divided by p^depth.
inline fn leading(numbers: [[F64; window_size]; 3], radix: Radix) -> [F64; 3] {
  // Carries out of the window were dropped, so its top digit is only right modulo p.
  var values = [0.0; 3]
  for v in 0..3 { values[v] = radix.reduce(numbers[v][window_size - 1]) }
  for at in reverse depth..window_size - 1 {
    for v in 0..3 { values[v] = values[v].mul_add(radix.base, numbers[v][at]) }
  }

  values
}

// Applies steps modulo p^size. A carry moves only one place, so digits may be as large as 5p.
simd fn combine<size>(edit numbers: [[F64; size]; 3], steps: Steps, radix: Radix) {
  var carries = [[0.0; width]; 3]
  for row in 0..size / width {
    var sums = [[0.0; width]; 3]
    for v in 0..3 {
      for source in 0..3 {
        for k in 0..width {
          sums[v][k] = numbers[source][row * width + k].mul_add(steps[v][source], sums[v][k])
        }
      }
    }

    for v in 0..3 {
      radix.carry_along(edit sums[v], edit carries[v])
      for k in 0..width { numbers[v][row * width + k] = sums[v][k] }
    }
  }
}

// Applies a window's steps to a whole coordinate, whose new numbers have fewer than `size` digits.
fn apply(edit numbers: Coordinate, weights: [Steps], size: Size, radix: Radix) {
  require weights.size == depth
  claim is_padded(numbers)

  length = depth + size.round_up(columns)
  for edit number in numbers {
    number.truncate(length)
    number.grow_to(length, 0.0)
  }

  var first = List.filled(length, 0.0)
  var second = List.filled(length, 0.0)
  var third = List.filled(length, 0.0)
  convolve(edit first, edit second, edit third, numbers, weights, radix)
  numbers = [first, second, third]
}

// The digits that this leaves are very nearly balanced, so three times `depth` products add up
// exactly.
simd fn convolve(
  edit first: [F64],
  edit second: [F64],
  edit third: [F64],
  numbers: Coordinate,
  weights: [Steps],
  radix: Radix,
) {
  require weights.size == depth, first.size % columns == depth
  require second.size == first.size, third.size == first.size
  require numbers.all(number => number.size == first.size)

  var carries = [[0.0; width]; 6]
  for column in depth..first.size by columns {
    var sums = [[0.0; width]; 12]
    for source, number in numbers {
      run = number[column - depth..][..depth + columns]
      for i, steps in weights {
        digits = run[depth - i..][..columns]
        for s in 0..12 {
          for k in 0..width {
            sums[s][k] = digits[s / 3 * width + k].mul_add(steps[s % 3][source], sums[s][k])
          }
        }
      }
    }

    for s in 0..12 {
      var digits = copy sums[s]
      radix.carry_along(edit digits, edit carries[s % 3])
      radix.carry_along(edit digits, edit carries[3 + s % 3])
      edit out = if s % 3 == 0 {
        first[column..][..columns]
      } else if s % 3 == 1 {
        second[column..][..columns]
      } else {
        third[column..][..columns]
      }

      for k in 0..width { out[s / 3 * width + k] = digits[k] }
    }
  }
}

inline fn largest_sum(steps: Steps) -> F64 {
  var largest = 0.0
  for row in steps {
    largest = max(largest, row[0].abs() + row[1].abs() + row[2].abs())
  }

  largest
}

// A vector of the lattice in floats, and the weights that it has in the old vectors.
data Vector { x: F64, y: F64, t: F64, a: F64, b: F64, c: F64 }

inline fn Vector.weights(self) -> [F64; 3] { [@a, @b, @c] }

inline fn Vector.dot(self, other: Vector) -> F64 {
  @x.mul_add(other.x, @y.mul_add(other.y, @t * other.t))
}

inline fn Vector.minus(self, factor: F64, other: Vector) -> Vector {
  Vector {
    x: other.x.mul_add(-factor, @x),
    y: other.y.mul_add(-factor, @y),
    t: other.t.mul_add(-factor, @t),
    a: other.a.mul_add(-factor, @a),
    b: other.b.mul_add(-factor, @b),
    c: other.c.mul_add(-factor, @c),
  }
}

// If the steps don't shrink the two largest remainders, they may still bring out one short vector.
data Choice { steps: Steps, makes_progress: Bool }

const no_choice = Choice {
  steps: [[1.0, 0.0, 0.0], [0.0, 1.0, 0.0], [0.0, 0.0, 1.0]],
  makes_progress: false,
}

// Chooses steps that shrink the remainders `x` and `y`. Each new vector's weights add up to at most
// 0.9p, which keeps loose digits within 5p.
simd fn choose_steps(x: [F64; 3], y: [F64; 3], radix: Radix) -> Choice {
  var largest = 0.0
  for v in 0..3 { largest = max(largest, max(x[v].abs(), y[v].abs())) }
  u = [x[0] / largest, x[1] / largest, x[2] / largest]
  w = [y[0] / largest, y[1] / largest, y[2] / largest]

  // The cofactors aren't needed here. What counts is the one direction in which the remainders
  // cancel, and that's their cross product.
  cross = [u[1] * w[2] - u[2] * w[1], u[2] * w[0] - u[0] * w[2], u[0] * w[1] - u[1] * w[0]]
  length = (cross[0] * cross[0] + cross[1] * cross[1] + cross[2] * cross[2]).sqrt()

  // With remainders that are nearer to parallel, the weights might outgrow a float on the way.
  if not (length > 1e-12) { return no_choice }

  // Scaling the remainders up by 2^32 usually gives weights of 21 bits or so.
  for scale in [4_294_967_296.0, 134_217_728.0, 2_097_152.0, 16_384.0] {
    [a, b, c] = reduced(
      Vector { x: u[0] * scale, y: w[0] * scale, t: cross[0] / length, a: 1.0, b: 0.0, c: 0.0 },
      Vector { x: u[1] * scale, y: w[1] * scale, t: cross[1] / length, a: 0.0, b: 1.0, c: 0.0 },
      Vector { x: u[2] * scale, y: w[2] * scale, t: cross[2] / length, a: 0.0, b: 0.0, c: 1.0 },
    )
    steps = [a.weights(), b.weights(), c.weights()]
    if largest_sum(steps) <= 0.9 * radix.base {
      after = spread([a.x, b.x, c.x], [a.y, b.y, c.y])
      return Choice { steps, makes_progress: after < 0.75 * scale * scale * spread(u, w) }
    }
  }

  no_choice
}

// Returns the product of the sizes of the two largest remainders.
inline fn spread(x: [F64; 3], y: [F64; 3]) -> F64 {
  (a, b, c) = (x[0].abs() + y[0].abs(), x[1].abs() + y[1].abs(), x[2].abs() + y[2].abs())
  max(a * b, max(a * c, b * c))
}

// Returns a basis of short vectors, by the greedy method: each is reduced by the shorter ones.
inline fn reduced(first: Vector, second: Vector, third: Vector) -> [Vector; 3] {
  var a = first, b = second, c = third
  var aa = a.dot(a), bb = b.dot(b), cc = c.dot(c)

  // Each round but the last takes a tenth off a squared length. Those start below 2^66, and no
  // vector's can be much less than 1, so this is enough for all three.
  for _ in 0..1500 {
    if bb < aa { (a, b, aa, bb) = (b, a, bb, aa) }
    b = b.minus((a.dot(b) / aa).round_half_even(), a)
    bb = b.dot(b)
    if bb < 0.9 * aa { continue }

    (ab, ac) = (a.dot(b), a.dot(c))
    of_b = ((b.dot(c) * aa - ab * ac) / (bb * aa - ab * ab)).round_half_even()
    c = c.minus(of_b, b).minus(((ac - of_b * ab) / aa).round_half_even(), a)
    cc = c.dot(c)
    if not (cc < 0.9 * bb) { break }
    (b, c, bb, cc) = (c, b, cc, bb)
  }

  [a, b, c]
}
