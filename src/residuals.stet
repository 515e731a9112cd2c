// Adds up the exact residuals of 32 equations side by side, from products of digits in 16-bit
// lanes. An equation's residual is its left side minus its right.
import ./layers { Layer, count, digit, digit_bits, value, value_below, weight }

part proofs/residuals

// How many equations are added up at once.
pub const band_size = count / 2

// How many places of the unknowns are multiplied at once.
pub const group = 8

// No sum of `count` products of digits is further from zero than this.
const sum_limit = 1 << 30

// With more sums than this, a place might not fit in an Int.
const max_additions = 1 << 32

type Place = [Int; band_size]
type Sums = [[i32; band_size]; group]

// A number for each equation, in base 2^13, but with places that may be far larger.
pub type Residuals { places: List<Place> = [], additions: Size = 0 }
  claim @additions <= max_additions and are_within(@places, @additions * sum_limit)

// The residual of the equation in lane `r`.
pub spec fn Residuals.value(self, r: Int) -> Int { value_from(@places, 0, r) }

// Equation `r`'s terms in the first `end` pairs of columns. A pair has that equation's entries in
// lanes `2r` and `2r + 1`, and pair `p`'s unknowns are in lanes `2p` and `2p + 1`.
pub spec fn terms(pairs: [List<Layer>], unknowns: [Layer], r: Int, end: Int) -> Int {
  if end <= 0 or end > pairs.size { return 0 }
  terms(pairs, unknowns, r, end - 1)
    + value(pairs[end - 1], 2 * r) * value(unknowns, 2 * end - 2)
    + value(pairs[end - 1], 2 * r + 1) * value(unknowns, 2 * end - 1)
}

pub fn Residuals.new() -> Residuals {
  claim every r in 0..band_size { result.value(r) == 0 }

  Residuals {}
}

// Adds each equation's terms for up to `count` unknowns. Returns false if a place might overflow,
// which takes many minutes of products. The residuals are then of no more use.
pub fn Residuals.add(edit self, pairs: [List<Layer>], unknowns: [Layer]) -> Bool {
  require pairs.size <= band_size
  proved require unknowns.size % group == 0
  claim if result {
    every r in 0..band_size {
      @value(r) == (old self).value(r) + terms(pairs, unknowns, r, pairs.size)
    }
  }

  var depth: Size = 0
  for pair in pairs { depth = max(depth, pair.size) }

  @grow_to(depth + unknowns.size)
  for g in 0..unknowns.size / group {
    // The residuals have gained the entries times the unknowns' digits so far.
    invariant every r in 0..band_size {
      @value(r)
        == (old self).value(r) + terms_below(pairs, depth, unknowns, group * g, r, pairs.size)
    }

    at = group * g
    for place in 0..depth {
      // And this group's digits times the entries' digits so far.
      invariant every r in 0..band_size {
        @value(r)
          == (old self).value(r)
            + terms_below(pairs, depth, unknowns, at, r, pairs.size)
            + terms_below(pairs, place, unknowns, at + group, r, pairs.size)
            - terms_below(pairs, place, unknowns, at, r, pairs.size)
      }

      if @additions >= max_additions { return false }
      @add_group(pairs, place, unknowns, at)
    }
  }

  prove every r in 0..band_size {
    terms_below(pairs, depth, unknowns, unknowns.size, r, pairs.size)
      == terms(pairs, unknowns, r, pairs.size)
  } by {
    all_digits(pairs, depth, unknowns, r, pairs.size)
  }

  true
}

fn Residuals.grow_to(edit self, size: Int) {
  require size >= 0
  claim @places.size >= size
  claim every r in 0..band_size { @value(r) == (old self).value(r) } by {
    padded((old self).places, @places, 0, r)
  }

  @places.grow_to(size, [0; band_size])
}

// Adds the products of one place of the entries with a group of the unknowns' places.
simd fn Residuals.add_group(
  edit self,
  pairs: [List<Layer>],
  place: Size,
  unknowns: [Layer],
  at: Size,
) {
  require pairs.size <= band_size, at + group <= unknowns.size, place + at + group <= @places.size
  require @additions < max_additions
  claim @places.size == old @places.size
  claim every r in 0..band_size {
    @value(r)
      == (old self).value(r)
        + strip(pairs, place, unknowns, at + group, r, pairs.size)
        - strip(pairs, place, unknowns, at, r, pairs.size)
  }

  sums = products(pairs, place, unknowns, at)
  spec before = @places
  add_sums(edit @places[place + at..][..group], sums, proof_only(@additions * sum_limit))
  @additions += 1
  prove every r in 0..band_size {
    value_from(@places, 0, r)
      == value_from(before, 0, r)
        + strip(pairs, place, unknowns, at + group, r, pairs.size)
        - strip(pairs, place, unknowns, at, r, pairs.size)
  } by {
    group_added(before, @places, pairs, place, unknowns, at, r, 0)
  }
}

inline fn products(pairs: [List<Layer>], place: Size, unknowns: [Layer], at: Size) -> Sums {
  require pairs.size <= band_size, at + group <= unknowns.size
  claim every s in 0..group {
    every r in 0..band_size {
      result[s][r] == digit_terms(pairs, place, unknowns, at + s, r, pairs.size)
        and -sum_limit <= result[s][r] <= sum_limit
    }
  }

  var sums = [[i32(0); band_size]; group]
  window = unknowns[at..][..group]
  for p, pair in pairs {
    invariant every s in 0..group {
      every r in 0..band_size {
        sums[s][r] == digit_terms(pairs, place, unknowns, at + s, r, p)
          and -p * (1 << 25) <= sums[s][r] <= p * (1 << 25)
      }
    }

    entries = pair.get(place) else continue
    spec before = sums
    for s in 0..group {
      invariant every t in 0..group {
        every r in 0..band_size {
          sums[t][r] == before[t][r] + if t < s { pair_term(entries, r, window[t], p) } else { 0 }
        }
      }

      add_pair(edit sums[s], entries, window[s], p)
    }
  }

  sums
}

spec fn pair_term(entries: Layer, r: Int, unknowns: Layer, p: Int) -> Int {
  require 0 <= r < band_size, 0 <= p < band_size
  claim -(1 << 25) <= result <= 1 << 25

  entries[2 * r] * unknowns[2 * p] + entries[2 * r + 1] * unknowns[2 * p + 1]
}

// One instruction does this for sixteen lanes.
inline fn add_pair(edit sums: [i32; band_size], entries: Layer, unknowns: Layer, p: Size) {
  require p < band_size
  proved require every r in 0..band_size { -sum_limit <= sums[r] <= sum_limit }
  claim every r in 0..band_size {
    sums[r] == (old sums)[r] + pair_term(entries, r, unknowns, p)
  }

  for r in 0..band_size {
    sums[r] = sums[r] +% (
      i32(entries[2 * r]) * i32(unknowns[2 * p])
        + i32(entries[2 * r + 1]) * i32(unknowns[2 * p + 1])
    )
  }
}

inline fn add_sums(edit places: [Place], sums: Sums, limit: ProofOnly<Int>) {
  require places.size == group
  proved require limit <= max_additions * sum_limit, are_within(places, limit)
  claim every s in 0..group {
    every r in 0..band_size { places[s][r] == (old places)[s][r] + sums[s][r] }
  }

  for s in 0..group {
    var place = copy places[s]
    for r in 0..band_size { place[r] = place[r] +% Int(sums[s][r]) }

    places[s] = place
  }
}

// Returns true if every equation's residual is zero.
pub simd fn Residuals.are_zero(self) -> Bool {
  claim result == every r in 0..band_size { @value(r) == 0 }

  var carries = [0; band_size]
  for at, place in @places {
    invariant every r in 0..band_size { -(1 << 50) <= carries[r] <= 1 << 50 }
    invariant every r in 0..band_size {
      (@value(r) == 0) == (carries[r] + value_from(@places, at, r) == 0)
    }

    var digits = [0; band_size]
    spec before = carries
    for r in 0..band_size {
      invariant every k in 0..r {
        0 <= digits[k] < 8192 and digits[k] + 8192 * carries[k] == before[k] + place[k]
      }

      total = carries[r] +% place[r]
      (digits[r], carries[r]) = (total & 8191, total >> digit_bits)
    }

    if digits != [0; band_size] { return false }
  }

  carries == [0; band_size]
}
