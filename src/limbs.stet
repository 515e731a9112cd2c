// Products of the caller's big integers, as they lie in memory, with several digits at once.
//
// Each half of a limb multiplies a vector of digits. So one pass over a matrix serves seven places.
import big { Integer, Nat }
import ./prime { Prime }
import ./radix { Radix, whole_digit }

// How many places a pass serves. The vector's last lane has another job.
pub const run_size = 7

// A number's lowest digits, which may be a little further from zero than balanced ones.
pub type Run = [F64; 8]

// Digits with an offset that keeps them from being negative.
type Unsigned = [u64; 8]

const half_mask: u64 = 0xffff_ffff
const half_base = 4_294_967_296.0

// Written like this, each half of the limb takes one multiplication of 32 bits.
inline fn add_limb(
  edit low_sums: Unsigned,
  edit high_sums: Unsigned,
  limb: u64,
  low: Unsigned,
  high: Unsigned,
) {
  var copies = [limb; 8]
  for k in 0..8 {
    low_sums[k] = low_sums[k] +% u64(u32.wrap(copies[k])) * u64(u32.wrap(low[k]))
  }

  for k in 0..8 {
    high_sums[k] = high_sums[k] +% (copies[k] >> 32) * u64(u32.wrap(high[k]))
  }
}

// Finds the lowest digits of big integers.
pub type Reducer {
  radix: Radix,

  // For each limb, the digits of the weights of its two halves.
  weights: List<[Unsigned; 2]>,
}

// How many limbs' products with their weights can be added up in 63 bits.
const limbs_per_carry = 32

// Returns a reducer for numbers of up to `size` limbs.
pub simd fn Reducer.new(prime: Prime, size: Size) -> Reducer {
  claim result.size() == size

  var weights = List.filled(size, [[u64(0); 8]; 2]), power = [0.0; 8]
  power[0] = 1.0
  for edit pair in weights {
    for edit weight in pair {
      // These offsets add up to p^8.
      for k in 0..8 {
        weight[k] = u64.wrap(whole_digit(power[k]) + prime.value - Int(k > 0))
      }

      for k in 0..8 { power[k] *= half_base }
      for _ in 0..2 { prime.radix.carry_within(edit power) }
    }
  }

  Reducer { radix: prime.radix, weights }
}

// Returns the most limbs that a number may have.
pub fn Reducer.size(self) -> Size { @weights.size }

pub inline fn Reducer.digits(self, n: Integer) -> Run {
  proved require n.magnitude.limbs.size <= @size()

  limbs = n.magnitude.limbs
  var digits = [0.0; 8]
  for start in 0..limbs.size by limbs_per_carry {
    var low = [u64(0); 8], high = [u64(0); 8], upper = [0.0; 8]
    part = limbs[start..min(start + limbs_per_carry, limbs.size)]
    weights = @weights[start..][..part.size]
    for i, limb in part {
      add_limb(edit low, edit high, limb, weights[i][0], weights[i][1])
    }

    // A float can't hold a whole sum, but it can hold either half, and split it exactly.
    for k in 0..8 { low[k] = low[k] +% high[k] }
    for k in 0..8 { upper[k] = F64(Int(low[k] >> 32)) * half_base }
    @radix.carry_within(edit upper)
    for k in 0..8 { digits[k] += upper[k] + F64(Int(low[k] & half_mask)) }
    @radix.carry_within(edit digits)
  }

  sign = if n.negative { -1.0 } else { 1.0 }
  for k in 0..8 { digits[k] *= sign }
  digits
}

// Seven digits of each unknown, to multiply rows by.
pub type Multiplier {
  prime: Prime,

  // For each unknown, its digits and then their negatives. The last lane is 1, so that a product
  // also adds up the entries, and the offset can be taken off again.
  weights: List<[Unsigned; 2]>,
}

const offset = 1 << 23

// How many entries' products with digits can be added up in 64 bits.
const entries_per_carry = 256

// `places` has a balanced digit of every unknown for each place. The rest of the run is zeros.
pub fn Multiplier.new(places: [List<F64>], prime: Prime) -> Multiplier {
  require 0 < places.size <= run_size
  proved require every place in places { place.size == places[0].size }
  claim result.size() == places[0].size

  var zeros = [u64(offset); 8]
  zeros[run_size] = 1
  var weights = List.filled(places[0].size, [zeros; 2])
  for k, place in places {
    for j, digit in place {
      weights[j][0][k] = u64.wrap(offset + Int(whole_digit(digit)))
      weights[j][1][k] = u64.wrap(offset - Int(whole_digit(digit)))
    }
  }

  Multiplier { prime, weights }
}

// Returns the number of unknowns.
pub fn Multiplier.size(self) -> Size { @weights.size }

// Returns the sum of each entry times its unknown's digits.
pub simd fn Multiplier.times(self, row: [Integer]) -> Integer {
  require row.size == @size()

  // For each half of a limb, the sum for each place.
  var sums = List.filled(longest(row), [[u64(0); 8]; 2])
  var totals = List.filled(2 * sums.size + 1, [0; 8])
  for start in 0..row.size by entries_per_carry {
    end = min(start + entries_per_carry, row.size)
    @add_entries(edit sums, row, start, end)
    for i, edit pair in sums {
      for half, edit sum in pair {
        var signed = [0; 8]
        edit out = totals[2 * i + half..][..2]
        for k in 0..8 { signed[k] = Int.wrap(sum[k] -% sum[run_size] *% offset) }

        // It would take a row of 2^38 entries for these to wrap.
        for k in 0..8 { out[0][k] = out[0][k] +% (signed[k] & 0xffff_ffff) }
        for k in 0..8 { out[1][k] = out[1][k] +% (signed[k] >> 32) }
        sum = [0; 8]
      }
    }
  }

  joined(totals, @prime)
}

simd fn Multiplier.add_entries(
  self,
  edit sums: [[Unsigned; 2]],
  row: [Integer],
  start: Size,
  end: Size,
) {
  require start <= end <= row.size, row.size == @size()
  proved require are_within(row, sums.size)

  // Four entries go together for as long as they all have limbs, so each sum is stored less often.
  var at = start
  while at + 4 <= end {
    for e in 12..16 { prefetch(row, at + e) }
    (entries, weights) = (row[at..][..4], @weights[at..][..4])
    (a, b) = (entries[0].magnitude.limbs[..], entries[1].magnitude.limbs[..])
    (c, d) = (entries[2].magnitude.limbs[..], entries[3].magnitude.limbs[..])
    var digits = [[u64(0); 8]; 4]
    for e in 0..4 { digits[e] = weights[e][Int(entries[e].negative)] }

    shared = min(min(a.size, b.size), min(c.size, d.size))
    for i, edit pair in sums[..shared] {
      var low = copy pair[0], high = copy pair[1]
      add_limb(edit low, edit high, a[i], digits[0], digits[0])
      add_limb(edit low, edit high, b[i], digits[1], digits[1])
      add_limb(edit low, edit high, c[i], digits[2], digits[2])
      add_limb(edit low, edit high, d[i], digits[3], digits[3])
      pair = [low, high]
    }

    if a.size + b.size + c.size + d.size > 4 * shared {
      for j in at..at + 4 { @add_entry(edit sums, row, j, shared) }
    }

    at += 4
  }

  for j in at..end { @add_entry(edit sums, row, j, 0) }
}

inline fn Multiplier.add_entry(
  self,
  edit sums: [[Unsigned; 2]],
  row: [Integer],
  j: Size,
  from: Size,
) {
  proved require j < row.size, row.size == @size(), are_within(row, sums.size)

  limbs = row[j].magnitude.limbs
  digits = @weights[j][Int(row[j].negative)]
  for i in from..limbs.size {
    var low = copy sums[i][0], high = copy sums[i][1]
    add_limb(edit low, edit high, limbs[i], digits, digits)
    sums[i] = [low, high]
  }
}

// Starts to load an entry's first limbs, if there's such an entry.
pub inline fn prefetch(row: [Integer], j: Int) {
  if row.get(j) is some(entry) {
    for line in 0..3 { entry.magnitude.limbs.prefetch(8 * line) }
  }
}

// Whether no number has more than `size` limbs.
pub spec fn are_within(numbers: [Integer], size: Int) -> Bool {
  every n in numbers { n.magnitude.limbs.size <= size }
}

// Returns the most limbs that any of the numbers has.
pub inline fn longest(numbers: [Integer]) -> Size {
  claim are_within(numbers, result)

  var size: Size = 0
  for n in numbers { size = max(size, n.magnitude.limbs.size) }
  size
}

// Returns the sum of each `totals[i][k]` times 2^(32i) and p^k.
fn joined(totals: [[Int; 8]], prime: Prime) -> Integer {
  // Horner's rule runs for all the places at once, in two's complement, a half limb at a time.
  var limbs = List.filled(totals.size / 2 + 5, u64(0)), carries = [0; run_size]
  for i in 0..2 * limbs.size {
    var half = 0
    for k in reverse 0..run_size {
      sum = (half * prime.value + carries[k]) +% if i < totals.size { totals[i][k] } else { 0 }
      (half, carries[k]) = (sum & 0xffff_ffff, sum >> 32)
    }

    limbs[i / 2] |= u64(half) << (i % 2 * 32)
  }

  is_negative = limbs[limbs.size - 1] != 0
  if is_negative {
    var carry = true
    for edit limb in limbs {
      limb = ~limb +% u64(Int(carry))
      carry = carry and limb == 0
    }
  }

  while limbs.last() == 0 { limbs.pop() }
  Integer.from_sign_and_magnitude(is_negative, Nat { limbs })
}
