// Cuts 64 numbers at once into digits of 13 bits, which the exact check multiplies.
//
// Lifting has its own planes, but those go through floats. This is all in integers, and is proved.
import big { Integer, limbs_value, power }

part proofs/layers

// How many numbers are cut at once.
pub const count = 64

pub const digit_bits = 13

// With digits this small, a sum of `count` products fits in an i32.
pub type Digit = i16 where -4096 <= it <= 4096

// One digit of each number.
pub type Layer = [Digit; count]

pub const zero_layer: Layer = [0; count]

pub type Wide = [Int; count]

// What a digit is worth at this place.
pub spec fn weight(place: Int) -> Int { power(2, digit_bits * place) }

// The digit of number `k` at a place. Beyond the last layer, it's zero.
pub spec fn digit(layers: [Layer], place: Int, k: Int) -> Int {
  if 0 <= place < layers.size and 0 <= k < count { layers[place][k] } else { 0 }
}

// What the digits of number `k` below `end` add up to.
pub spec fn value_below(layers: [Layer], end: Int, k: Int) -> Int {
  if end <= 0 { return 0 }
  value_below(layers, end - 1, k) + weight(end - 1) * digit(layers, end - 1, k)
}

pub spec fn value(layers: [Layer], k: Int) -> Int { value_below(layers, layers.size, k) }

// Returns the words' digits, with the lowest first.
pub simd fn cut_words(words: Wide) -> List<Layer> {
  claim every k in 0..count { value(result, k) == words[k] }

  var cutter = Cutter(1)
  var low = [0; count], high = [0; count]
  for k in 0..count { (low[k], high[k]) = (words[k] & 0xffff_ffff, words[k] >> 32) }
  cutter.add_limb(low, high)
  cutter.finish()
}

// Returns the digits of up to `count` numbers. The other lanes are zero.
pub simd fn cut_large(numbers: [read Integer]) -> List<Layer> {
  require numbers.size <= count
  claim every k in 0..count {
    value(result, k) == if k < numbers.size { numbers[k].value() } else { 0 }
  }

  var signs = [0; count], size: Size = 0
  for k, number in numbers {
    invariant every j in 0..k {
      signs[j] == Int(numbers[j].negative) and numbers[j].magnitude.limbs.size <= size
    }

    signs[k] = Int(number.negative)
    size = max(size, number.magnitude.limbs.size)
  }

  var cutter = Cutter(size)
  for i in 0..size {
    invariant cutter.bits_taken() == 64 * i
    invariant every k in 0..count {
      cutter.value(k) == if k < numbers.size { limbs_below(numbers[k], i) } else { 0 }
    }

    var limbs = [u64(0); count], low = [0; count], high = [0; count]
    for k, number in numbers {
      invariant every j in 0..count {
        limbs[j] == if j < k { numbers[j].magnitude.limbs.get(i) else 0 } else { 0 }
      }

      limbs[k] = number.magnitude.limbs.get(i) else 0
    }

    for k in 0..count {
      low[k] = with_sign(limbs[k] & 0xffff_ffff, signs[k])
      high[k] = with_sign(limbs[k] >> 32, signs[k])
    }

    prove every k in 0..numbers.size {
      limbs_below(numbers[k], i + 1)
        == limbs_below(numbers[k], i) + power(2, 64 * i) * (low[k] + 0x1_0000_0000 * high[k])
    } by {
      one_more_limb(numbers[k], i, low[k], high[k])
    }

    cutter.add_limb(low, high)
  }

  cutter.finish()
}

inline fn with_sign(half: u64, is_negative: Int) -> Int {
  if is_negative == 1 { -Int(half) } else { Int(half) }
}

// Takes numbers a limb at a time, from the lowest, and turns them into layers.
type Cutter {
  layers: List<Layer>,

  // What's above the layers, and how many bits of the numbers that stands for.
  rest: Wide,
  bits: Int where 0 <= it < digit_bits,
}
  claim every k in 0..count { -(1 << @bits) <= @rest[k] <= 1 << @bits }

spec fn Cutter.value(self, k: Int) -> Int { worth(@layers, @rest, k) }

spec fn Cutter.bits_taken(self) -> Int { digit_bits * @layers.size + @bits }

// What a lane of the layers is worth, with `rest` above them.
spec fn worth(layers: [Layer], rest: Wide, k: Int) -> Int {
  if 0 <= k < count { value(layers, k) + weight(layers.size) * rest[k] } else { 0 }
}

spec fn are_halves(halves: Wide) -> Bool {
  every k in 0..count { -0x1_0000_0000 < halves[k] < 0x1_0000_0000 }
}

// Makes room for numbers of this many limbs.
inline fn Cutter.new(limbs: Size) -> Cutter {
  claim result.bits_taken() == 0 and every k in 0..count { result.value(k) == 0 }

  var layers = List<Layer>()
  layers.reserve(5 * limbs)
  Cutter { layers, rest: [0; count], bits: 0 }
}

inline fn Cutter.add_limb(edit self, low: Wide, high: Wide) {
  proved require are_halves(low), are_halves(high)
  spec taken = (old self).bits_taken()
  claim @bits_taken() == taken + 64
  claim every k in 0..count {
    @value(k) == (old self).value(k) + power(2, taken) * (low[k] + 0x1_0000_0000 * high[k])
  }

  proof big.exponents_add(2, taken, 32)
  @add_half(low)
  @add_half(high)
}

inline fn Cutter.add_half(edit self, half: Wide) {
  proved require are_halves(half)
  spec taken = (old self).bits_taken()
  claim @bits_taken() == taken + 32
  claim every k in 0..count { @value(k) == (old self).value(k) + power(2, taken) * half[k] }

  var rest = copy @rest, bits = @bits + 32
  for k in 0..count {
    // The lanes before `k` have been joined.
    invariant every j in 0..count {
      rest[j] == if j < k { joined(@rest[j], half[j], @bits) } else { @rest[j] }
    }

    rest[k] = joined(rest[k], half[k], @bits)
  }

  proof big.exponents_add(2, digit_bits * @layers.size, @bits)
  proof big.power_of_two_is_shift(@bits)
  while bits >= digit_bits {
    // `rest` stays within the bits that it stands for.
    invariant 0 <= bits < 45 and digit_bits * @layers.size + bits == taken + 32
    invariant every k in 0..count { -(1 << bits) <= rest[k] <= 1 << bits }

    // Moving a digit from `rest` to the layers doesn't change what a lane is worth.
    invariant every k in 0..count {
      worth(@layers, rest, k) == (old self).value(k) + power(2, taken) * half[k]
    }

    take_layer(edit @layers, edit rest, bits)
    bits -= digit_bits
  }

  (@rest, @bits) = (rest, bits)
}

// Puts half of a limb above the `bits` that `rest` stands for.
inline fn joined(rest: Int, half: Int, bits: Int) -> Int {
  require 0 <= bits < digit_bits
  proved require -(1 << bits) <= rest <= 1 << bits, -0x1_0000_0000 < half < 0x1_0000_0000
  claim result == rest + half * (1 << bits)
  claim -(1 << (bits + 32)) <= result <= 1 << (bits + 32)

  rest +% (half <<% bits)
}

// Moves the lowest digit of `rest` into a new layer.
inline fn take_layer(edit layers: List<Layer>, edit rest: Wide, bits: Int) {
  proved require digit_bits <= bits < 45,
    every k in 0..count { -(1 << bits) <= rest[k] <= 1 << bits }
  claim layers.size == old layers.size + 1
  claim every k in 0..count {
    -(1 << (bits - digit_bits)) <= rest[k] <= 1 << (bits - digit_bits)
  }

  claim every k in 0..count { worth(layers, rest, k) == worth(old layers, old rest, k) }

  var layer = zero_layer
  for k in 0..count { layer[k] = i16(((rest[k] +% 4096) & 8191) - 4096) }
  for k in 0..count { rest[k] = (rest[k] +% 4096) >> digit_bits }
  proof value_after_push(layers, layer)
  proof next_weight(layers.size)
  layers.push(layer)
}

// Returns the layers, with none at the top that's all zeros.
inline fn Cutter.finish(take self) -> List<Layer> {
  claim every k in 0..count { value(result, k) == (old self).value(k) }

  // The clamp is proved to change nothing. It keeps a guard out of the vector code.
  var top = zero_layer
  for k in 0..count { top[k] = i16(@rest[k].clamp(-4096, 4096)) }
  var layers = take @layers
  proof value_after_push(layers, top)
  layers.push(top)
  while layers.last() is some(last) and last == zero_layer {
    proof value_after_push(layers[..layers.size - 1], last)
    layers.pop()
  }

  layers
}
