// Reconstructs fractions from the digits that have been lifted so far. They're only a candidate for
// the answer until they've passed the exact check.
import big { Integer }
import parallel
import ./bounds { Bounds, DigitCount, digits_for }
import ./fraction
import ./joint
import ./long
import ./prime { Prime }
import ./radix { Radix, lanes }
import ./tile { Converter, Factor, Place, add_product, widened }

// Fractions over a common denominator. Unknown `i` is `numerators[i] / denominator`.
pub data Solution { numerators: List<Integer>, denominator: Integer }

pub data Candidate {
  // If this is right, it's in lowest terms.
  solution: Solution,

  // The numerators were found modulo a power of p, so they satisfy the lifted equations modulo that
  // power. If no equation's error could be that large, every error is zero. The search
  // still checks them, and only uses this to tell that a prime is unlucky.
  is_certain: Bool,
}

// The unknowns' digits, in tiles that all have `count` places.
pub data Digits { tiles: [List<Place>], unknowns: Size, count: Size, prime: Prime }
  where tiles.size == unknowns.ceil_div(lanes) and tiles.all(tile => tile.size == count)

// The most digits that a candidate's numerators and denominator may have.
data Limits { numerator: DigitCount, denominator: DigitCount }

// Returns how many digits are sure to give a certain candidate.
pub fn digits_enough(bounds: Bounds, prime: Prime) -> Size {
  limits = largest(bounds, prime)
  max(limits.numerator + limits.denominator + 1, digits_certain(limits, bounds, prime))
}

fn largest(bounds: Bounds, prime: Prime) -> Limits {
  Limits {
    numerator: digits_for(bounds.numerator, prime),
    denominator: digits_for(bounds.denominator, prime),
  }
}

// Returns how many digits are more than an equation's error could be, for a candidate within
// limits.
fn digits_certain(limits: Limits, bounds: Bounds, prime: Prime) -> Size {
  left = limits.numerator + digits_for(bounds.row_sum, prime)
  max(left, limits.denominator + digits_for(bounds.right, prime))
}

// A joint candidate saves enough lifting to be worth its extra work once a system has this many
// unknowns, and a step takes this many products. Tests lower them.
pub data JointFrom { unknowns: Size = 96, products: Size = 100_000 }

// Returns how many digits `reconstruct_jointly` needs, or none if it isn't worth trying.
pub fn digits_jointly(
  bounds: Bounds,
  unknowns: Size,
  prime: Prime,
  least: JointFrom = JointFrom {},
) -> Size? {
  limits = largest(bounds, prime)
  products = unknowns.saturating_mul(unknowns).saturating_mul(digits_for(bounds.row_sum, prime))
  if unknowns < least.unknowns or products < least.products { return none }
  if limits.denominator < joint.window_size { return none }
  max(limits.numerator + limits.denominator.ceil_div(2) + 2, digits_certain(limits, bounds, prime))
}

// Returns small fractions that have these digits, or none if there seem to be none.
pub fn reconstruct(digits: Digits, bounds: Bounds) -> Candidate? {
  limits = try share_digits(digits.count - 1, largest(bounds, digits.prime))
  complete([1.0], digits, limits, bounds)
}

// The same, from fewer digits, but it may miss an answer.
pub fn reconstruct_jointly(digits: Digits, bounds: Bounds) -> Candidate? {
  limits = largest(bounds, digits.prime)
  spent = limits.numerator + 2
  if digits.unknowns < 2 or limits.numerator < joint.window_size or digits.count < spent {
    return none
  }

  found = try joint.denominator(digits.of(0), digits.of(1), limits.numerator, digits.prime.radix)
  if found.is_empty() or found[0] == 0.0 { return none }

  // A further factor has to be short enough to leave the digits only one fraction to stand for.
  denominator = min(limits.denominator, found.size + digits.count - spent)
  complete(found, digits, Limits { ..limits, denominator }, bounds)
}

fn Digits.of(self, unknown: Size) -> List<F64> {
  require unknown < lanes * @tiles.size
  claim result.size == @count

  @tiles[unknown / lanes].map(place => F64(place[unknown % lanes]))
}

// Finds what's missing from a denominator, and then the numerators.
fn complete(
  take denominator: List<F64>,
  digits: Digits,
  limits: Limits,
  bounds: Bounds,
) -> Candidate? {
  require limits.numerator + 2 <= digits.count

  // Usually the first unknown gives nearly all of the common denominator.
  radix = digits.prime.radix
  var next = 0
  for _ in 0..digits.unknowns {
    unknown = first_fraction(digits, next, Factor(denominator), limits, radix) else break
    denominator = try enlarged(denominator, digits, unknown, limits, radix)
    next = unknown + 1
  }

  // Once the denominator is known, a numerator can be read from about half of the digits. If the
  // candidate is right, no unknown enlarges the denominator twice.
  for _ in 0..=digits.unknowns {
    certain = digits_certain(
      Limits { ..limits, denominator: max(denominator.size, 1) },
      bounds,
      digits.prime,
    )
    count = min(digits.count, max(certain, limits.numerator + 1))
    converter = Converter(radix, max(limits.numerator, denominator.size))
    numerators = scaled(digits, Factor(denominator), count, limits, converter) catch NotWhole(e) {
      denominator = try enlarged(denominator, digits, e.unknown, limits, radix)
      continue
    }

    solution = Solution { numerators, denominator: converter.integer(denominator) }
    return Candidate { solution, is_certain: count >= certain }
  }

  none
}

// Returns the whole numbers that have just these digits.
pub fn whole_numbers(digits: Digits) -> Solution {
  converter = Converter(digits.prime.radix, digits.count)
  numerators = each_tile(
    digits,
    tile => converter.integers(widened(digits.tiles[tile]), digits.lanes_in(tile)),
  )
  Solution { numerators, denominator: Integer.from_int(1) }
}

fn Digits.lanes_in(self, tile: Size) -> Size {
  require tile < @tiles.size

  min(lanes, @unknowns - tile * lanes)
}

// Joins the numbers that each tile gives.
inline fn each_tile<E>(
  digits: Digits,
  numbers: pure fn(Size) -> List<Integer> fails E,
) -> List<Integer> fails E {
  var all = List<Integer>()
  for part in take parallel.filled_by(digits.tiles.size, tile => numbers(tile)) { all.append(part) }
  all
}

// Shares digits evenly, but gives neither side more than it could use.
fn share_digits(available: Int, largest: Limits) -> Limits? {
  claim if result is some(limits) { limits.numerator < available }

  if available < 2 { return none }
  denominator = min(max(available / 2, available - largest.numerator), largest.denominator)
  Limits { numerator: min(available - denominator, largest.numerator), denominator }
}

// Returns the first unknown from `start` on that plainly isn't a small whole number when it's
// multiplied by `factor`. It looks at just two places above the limit, so it may miss one.
fn first_fraction(
  digits: Digits,
  start: Size,
  factor: Factor,
  limits: Limits,
  radix: Radix,
) -> Size? {
  require start <= lanes * digits.tiles.size, limits.numerator + 2 <= digits.count
  claim if result is some(unknown) { unknown < lanes * digits.tiles.size }

  tiles = digits.tiles[start / lanes..]
  found =
    try parallel.find_where(tiles, tile => fraction_in(tile, factor, limits, radix) is not none)
  (start / lanes + found) * lanes + try fraction_in(tiles[found], factor, limits, radix)
}

fn fraction_in(tile: [Place], factor: Factor, limits: Limits, radix: Radix) -> Size? {
  require limits.numerator + 2 <= tile.size
  claim if result is some(lane) { lane < lanes }

  // The carries that are left out change the first place above the limit by one at most.
  from = max(0, limits.numerator - 2)
  var places = List.filled(limits.numerator + 2 - from, [0.0; lanes])
  add_product(edit places, from, widened(tile[..limits.numerator + 2]), factor, radix)
  for k in 0..lanes {
    if places[places.size - 2][k].abs() > 1.0 or places[places.size - 1][k] != 0.0 { return k }
  }

  none
}

// Returns the multiple of the denominator that suits one more unknown, if it's within the limits.
fn enlarged(
  denominator: [F64],
  digits: Digits,
  unknown: Size,
  limits: Limits,
  radix: Radix,
) -> List<F64>? {
  require unknown < lanes * digits.tiles.size

  residue = long.low_product(denominator, digits.of(unknown), digits.count, radix)
  missing = fraction.denominator(residue, digits.count, limits.numerator, radix)

  // A fraction that has an expansion can't have the prime in its denominator.
  if missing.is_empty() or missing[0] == 0.0 or missing == [1.0] { return none }
  if missing.size > limits.denominator { return none }
  product = long.product(denominator, missing, radix)
  if product.size > limits.denominator { none } else { product }
}

data NotWhole { unknown: Size }

// Returns each unknown times `factor`, modulo p^count, or fails if that's beyond the limit.
fn scaled(
  digits: Digits,
  factor: Factor,
  count: Size,
  limits: Limits,
  converter: Converter,
) -> List<Integer> {
  require limits.numerator <= count <= digits.count
  claim if fails NotWhole(e) { e.unknown < lanes * digits.tiles.size }

  each_tile(digits, t => {
    var places = List.filled(count, [0.0; lanes])
    add_product(edit places, 0, widened(digits.tiles[t][..count]), factor, digits.prime.radix)
    for place in places[limits.numerator..] {
      if place.find_where(digit => digit != 0.0) is some(k) {
        fail NotWhole { unknown: t * lanes + k }
      }
    }

    converter.integers(places, digits.lanes_in(t))
  })
}
