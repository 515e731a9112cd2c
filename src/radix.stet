// Whole numbers kept in floats, and their digits in a base of up to 2^24.
//
// One instruction multiplies and adds eight floats, and it's exact as long as the result is below
// 2^53. Digits are balanced around zero, so a product of two takes only 46 bits.

// How many numbers vector code works on side by side.
pub const lanes = 16

pub type Lanes = [F64; lanes]

// How many products of two digits can be added up exactly, with room left for a carry.
pub const products_per_carry = 96

// Floats near this one have no bits for a fraction, so adding it rounds a number.
const rounder = 6_755_399_441_055_744.0

pub type Radix { pub readonly base: F64, reciprocal: F64 }

// The number `carry * base + digit`.
pub data Carried { carry: F64, digit: F64 }

pub fn Radix.new(base: Int) -> Radix { Radix { base: F64(base), reciprocal: 1.0 / F64(base) } }

// Takes the lowest digit off `n`. Below 2^52, that's the digit nearest to zero. Between there and
// 2^53 it may be one further out, but the two parts still add up to `n`.
pub inline fn Radix.split(self, n: F64) -> Carried {
  carry = n.mul_add(@reciprocal, rounder) - rounder
  Carried { carry, digit: carry.mul_add(-@base, n) }
}

// Returns the digit that equals `n` modulo the base.
pub inline fn Radix.reduce(self, n: F64) -> F64 { @split(n).digit }

// Leaves a digit in each lane of `numbers`, and adds what's carried out of it to `carries`.
pub inline fn Radix.carry_out(self, edit numbers: Lanes, edit carries: Lanes) {
  for k in 0..lanes {
    parts = @split(numbers[k])
    numbers[k] = parts.digit
    carries[k] += parts.carry
  }
}

// The lanes of `places` are neighboring places of one number. This moves each one's carry up a
// place. `carries` holds those of the places before, and then these.
pub inline fn Radix.carry_along(self, edit places: [F64; 8], edit carries: [F64; 8]) {
  var own = [0.0; 8], moved = [0.0; 8]
  for k in 0..8 {
    parts = @split(places[k])
    (places[k], own[k]) = (parts.digit, parts.carry)
  }

  for k in 0..8 {
    moved[k] = if k == 0 { carries[7] } else { own[k - 1] }
  }

  for k in 0..8 { places[k] += moved[k] }
  carries = own
}

// The same, for a number's lowest places. What's carried out of them is dropped. A place may be
// larger than 2^53, if a float holds it exactly.
pub inline fn Radix.carry_within(self, edit places: [F64; 8]) {
  var carries = [0.0; 8]
  @carry_along(edit places, edit carries)
}

// Converts a whole number below 2^51, by reading it from the low bits of a float.
pub inline fn whole(n: F64) -> Int { Int.wrap((n + rounder).bits() -% rounder.bits()) }

// The same for a digit, or any whole number that fits in an i32.
pub inline fn whole_digit(n: F64) -> i32 { i32.wrap(whole(n)) }
