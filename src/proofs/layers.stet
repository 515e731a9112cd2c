// Lemmas about what layers and limbs are worth.
part of layers

pub proof fn next_weight(place: Int) {
  require place >= 0
  claim weight(place + 1) == 8192 * weight(place)
}

pub proof fn value_after_push(layers: [Layer], layer: Layer) {
  claim every k in 0..count {
    value(layers + [layer], k) == value(layers, k) + weight(layers.size) * layer[k]
  }
}

// What a number's limbs below `end` are worth, with its sign.
pub spec fn limbs_below(number: Integer, end: Int) -> Int {
  limbs = number.magnitude.limbs
  magnitude = limbs_value(limbs[..max(0, min(end, limbs.size))])
  if number.negative { -magnitude } else { magnitude }
}

pub proof fn one_more_limb(number: Integer, i: Int, low: Int, high: Int) {
  require i >= 0
  require low + 0x1_0000_0000 * high
    == (if number.negative { -1 } else { 1 }) * Int(number.magnitude.limbs.get(i) else 0)
  claim limbs_below(number, i + 1)
    == limbs_below(number, i) + power(2, 64 * i) * (low + 0x1_0000_0000 * high)

  big.limb_place_value(i)
  if i < number.magnitude.limbs.size { big.prefix_value_step(number.magnitude.limbs, i) }
}

pub proof fn no_more_digits(layers: [Layer], end: Int, k: Int) {
  require end >= layers.size
  claim value_below(layers, end, k) == value(layers, k)

  if end > layers.size { no_more_digits(layers, end - 1, k) }
}

// One more digit of each of two numbers adds the digits' product, beside what each adds alone.
pub proof fn product_step(a: [Layer], i: Int, k: Int, b: [Layer], j: Int, l: Int) {
  require i >= 0, j >= 0
  claim (value_below(a, i + 1, k) - value_below(a, i, k))
      * (value_below(b, j + 1, l) - value_below(b, j, l))
    == weight(i + j) * (digit(a, i, k) * digit(b, j, l))

  big.exponents_add(2, digit_bits * i, digit_bits * j)
}
