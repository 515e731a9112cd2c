// A sum of big numbers times words, kept in place, so that adding a term allocates nothing.
import big { Integer, Nat, limbs_value, place_value }

// The limbs are digits in base 2^64, with the lowest first. The highest may be zero.
pub type Total { limbs: List<u64> }

pub spec fn Total.value(self) -> Int { limbs_value(@limbs) }

pub fn Total.zero() -> Total {
  claim result.value() == 0

  Total { limbs: [] }
}

pub fn Total.to_nat(self) -> Nat {
  claim result.value() == @value()

  Nat.from_limbs(@limbs)
}

// Adds `factor` times `n`.
pub fn Total.add(edit self, factor: u64, n: Nat) {
  claim @value() == (old self).value() + factor * n.value()

  while @limbs.size < n.limbs.size {
    decreases n.limbs.size - @limbs.size

    proof big.value_after_push(@limbs, 0)
    @limbs.push(0)
  }

  carry = add_product(edit @limbs, factor, n.limbs)
  add_carry(edit @limbs, n.limbs.size, carry)
}

// A sum whose terms may have either sign. Those of each sign are added up apart.
pub type SignedTotal { positive: Total, negative: Total }

pub spec fn SignedTotal.value(self) -> Int { @positive.value() - @negative.value() }

pub fn SignedTotal.zero() -> SignedTotal {
  claim result.value() == 0

  SignedTotal { positive: Total.zero(), negative: Total.zero() }
}

pub fn SignedTotal.is_zero(self) -> Bool {
  claim result == (@value() == 0)

  @positive.to_nat().compare(@negative.to_nat()) == 0
}

pub fn SignedTotal.to_integer(self) -> Integer {
  claim result.value() == @value()

  @positive.to_nat().to_integer().sub(@negative.to_nat().to_integer())
}

// Adds `factor` times `n`.
pub inline fn SignedTotal.add(edit self, factor: Int, n: Integer) {
  claim @value() == (old self).value() + factor * n.value()

  edit total = if (factor < 0) == n.negative { @positive } else { @negative }
  total.add(u64(i128(factor).abs()), n.magnitude)
}

// Adds `factor` times `limbs` to as many limbs of `sum`, and returns the carry out of those.
fn add_product(edit sum: [u64], factor: u64, limbs: [u64]) -> u64 {
  require limbs.size <= sum.size
  claim limbs_value(sum) + place_value(2 * limbs.size) * result
    == limbs_value(old sum) + factor * limbs_value(limbs)

  var carry: u64 = 0
  for i, limb in limbs {
    // Counting the carry that waits at limb `i`, the sum has gained the product of the limbs so
    // far.
    invariant limbs_value(sum) + place_value(2 * i) * carry
      == limbs_value(old sum) + factor * limbs_value(limbs[..i])

    (low, high) = multiply_add(factor, limb, sum[i], carry)
    proof big.prefix_value_step(limbs, i)
    proof big.value_after_store(sum, i, low)
    sum[i] = low
    carry = high
  }

  carry
}

// Adds `amount` to the limb at `start`, and carries as far as it takes.
fn add_carry(edit sum: List<u64>, start: Size, amount: u64) {
  require start <= sum.size
  claim limbs_value(sum) == limbs_value(old sum) + place_value(2 * start) * amount

  var carry = amount
  for i in start..sum.size {
    invariant limbs_value(sum) + place_value(2 * i) * carry
      == limbs_value(old sum) + place_value(2 * start) * amount

    if carry == 0 { return }
    (low, high) = multiply_add(0, 0, sum[i], carry)
    proof big.value_after_store(sum, i, low)
    sum[i] = low
    carry = high
  }

  proof big.value_after_push(sum, carry)
  if carry != 0 { sum.push(carry) }
}

// Returns the low and high words of `a * b + c + d`, which always fits in two.
inline fn multiply_add(a: u64, b: u64, c: u64, d: u64) -> (u64, u64) {
  claim result.0 + 0x1_0000_0000 * big.times_2_32(result.1) == a * b + c + d

  first = (a *% b) +% c
  second = first +% d
  (second, a.mul_high(b) +% u64(Int(first < c)) +% u64(Int(second < d)))
}
