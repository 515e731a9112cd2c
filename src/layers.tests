import random
import ./samples { value_of }
import ../support/inputs { random_integer }

fn lane_value(layers: [Layer], k: Size) -> Integer {
  value_of(layers.map(layer => F64(layer[k])), 1 << digit_bits)
}

test "a word's digits add up to it" (word: Int, k: u8) {
  var words = [each(0, -1, Int.min_value(), Int.max_value()); count]
  words[k % 64] = word
  cut = cut_words(words)
  for lane in 0..count {
    expect lane_value(cut, lane) == Integer.from_int(words[lane])
  }
}

test "numbers of mixed lengths have digits that add up to them" (bits: u8, size: u8, seed: Int) {
  var rng = random.new(seed)
  numbers = List.filled_by(size % 65, _ => random_integer(edit rng, rng.between(0, 4 * Int(bits))))
  var lanes = List<read Integer>()
  for number in numbers { lanes.push(number) }
  cut = cut_large(lanes)
  for k in 0..count {
    expect lane_value(cut, k) == (numbers.get(k) else Integer.from_int(0))
  }
}

test "short numbers take no more layers than they need" {
  expect cut_words([0; count]).size == 0
  expect cut_words([each(4095, -4096); count]).size == 1
  expect cut_words([each(4096, -4097); count]).size == 2
  expect cut_words([Int.max_value(); count]).size == 5
}
