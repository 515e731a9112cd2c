// Why the products of digits add up to the products of the numbers.
part of residuals

spec fn are_within(places: [Place], limit: Int) -> Bool {
  every place in places {
    every r in 0..band_size { -limit <= place[r] <= limit }
  }
}

// What a lane's places from `start` on are worth, if the one at `start` has a weight of 1.
spec fn value_from(places: [Place], start: Int, r: Int) -> Int {
  decreases places.size - start

  if not (0 <= start < places.size and 0 <= r < band_size) { return 0 }
  places[start][r] + 8192 * value_from(places, start + 1, r)
}

// Like `terms`, but for just one digit of each entry, and one of each unknown.
spec fn digit_terms(
  pairs: [List<Layer>],
  place: Int,
  unknowns: [Layer],
  at: Int,
  r: Int,
  end: Int,
) -> Int {
  if end <= 0 or end > pairs.size { return 0 }
  digit_terms(pairs, place, unknowns, at, r, end - 1)
    + digit(pairs[end - 1], place, 2 * r) * digit(unknowns, at, 2 * end - 2)
    + digit(pairs[end - 1], place, 2 * r + 1) * digit(unknowns, at, 2 * end - 1)
}

// Like `terms`, but for the entries' digits below `place`, and the unknowns' below `at`.
spec fn terms_below(
  pairs: [List<Layer>],
  place: Int,
  unknowns: [Layer],
  at: Int,
  r: Int,
  end: Int,
) -> Int {
  claim if place <= 0 or at <= 0 { result == 0 }

  if end <= 0 or end > pairs.size { return 0 }
  terms_below(pairs, place, unknowns, at, r, end - 1)
    + value_below(pairs[end - 1], place, 2 * r) * value_below(unknowns, at, 2 * end - 2)
    + value_below(pairs[end - 1], place, 2 * r + 1) * value_below(unknowns, at, 2 * end - 1)
}

// What one more digit of the entries adds to that.
spec fn strip(
  pairs: [List<Layer>],
  place: Int,
  unknowns: [Layer],
  at: Int,
  r: Int,
  end: Int,
) -> Int {
  terms_below(pairs, place + 1, unknowns, at, r, end)
    - terms_below(pairs, place, unknowns, at, r, end)
}

proof fn one_more_digit(
  pairs: [List<Layer>],
  place: Int,
  unknowns: [Layer],
  at: Int,
  r: Int,
  end: Int,
) {
  require place >= 0, at >= 0, 0 <= end <= pairs.size
  claim strip(pairs, place, unknowns, at + 1, r, end) - strip(pairs, place, unknowns, at, r, end)
    == weight(place + at) * digit_terms(pairs, place, unknowns, at, r, end)

  if end > 0 {
    one_more_digit(pairs, place, unknowns, at, r, end - 1)
    layers.product_step(pairs[end - 1], place, 2 * r, unknowns, at, 2 * end - 2)
    layers.product_step(pairs[end - 1], place, 2 * r + 1, unknowns, at, 2 * end - 1)
  }
}

proof fn all_digits(pairs: [List<Layer>], depth: Int, unknowns: [Layer], r: Int, end: Int) {
  require 0 <= end <= pairs.size, every pair in pairs { pair.size <= depth }
  claim terms_below(pairs, depth, unknowns, unknowns.size, r, end) == terms(pairs, unknowns, r, end)

  if end > 0 {
    all_digits(pairs, depth, unknowns, r, end - 1)

    // Neither of the pair's entries has digits from `depth` on.
    layers.no_more_digits(pairs[end - 1], depth, 2 * r)
    layers.no_more_digits(pairs[end - 1], depth, 2 * r + 1)
  }
}

// Places of zeros at the top change nothing.
proof fn padded(short: [Place], long: [Place], start: Int, r: Int) {
  require start >= 0, 0 <= r < band_size, short.size <= long.size
  require every at in 0..long.size {
    long[at][r] == if at < short.size { short[at][r] } else { 0 }
  }

  decreases long.size - start
  claim value_from(long, start, r) == value_from(short, start, r)

  if start < long.size { padded(short, long, start + 1, r) }
}

// How much the places from `start` on have gained in a lane.
spec fn gain(before: [Place], after: [Place], start: Int, r: Int) -> Int {
  weight(start) * (value_from(after, start, r) - value_from(before, start, r))
}

proof fn group_added(
  before: [Place],
  after: [Place],
  pairs: [List<Layer>],
  place: Int,
  unknowns: [Layer],
  at: Int,
  r: Int,
  start: Int,
) {
  spec first = place + at

  require place >= 0, at >= 0, start >= 0, 0 <= r < band_size
  require before.size == after.size, first + group <= after.size
  require every t in 0..after.size {
    after[t][r]
      == before[t][r]
        + if first <= t < first + group {
          digit_terms(pairs, place, unknowns, t - place, r, pairs.size)
        } else {
          0
        }
  }

  decreases after.size - start

  claim gain(before, after, start, r)
    == strip(pairs, place, unknowns, at + group, r, pairs.size)
      - strip(pairs, place, unknowns, max(at, min(start - place, at + group)), r, pairs.size)

  if start < after.size {
    group_added(before, after, pairs, place, unknowns, at, r, start + 1)
    layers.next_weight(start)

    // The gain from here on is this place's and the later ones'.
    prove gain(before, after, start, r)
      == gain(before, after, start + 1, r) + weight(start) * (after[start][r] - before[start][r])
    if first <= start < first + group {
      one_more_digit(pairs, place, unknowns, start - place, r, pairs.size)
    }
  }
}
