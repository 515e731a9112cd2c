import random
import ./model
import ../support/inputs { integers, random_integer }

test "a true equation passes, and one that's off in any limb doesn't" (
  entries: [i32; 8],
  bits: u8,
  seed: Int,
) {
  var rng = random.new(seed)
  row = entries[..7].map(entry => Int(entry)) + [1]
  right = Int(entries[7])
  scale = random_integer(edit rng, bits)
  var vector = List.filled_by(7, _ => random_integer(edit rng, rng.between(0, bits)))
  vector.push(scale.mul_int(right).sub(model.times([integers(row[..7])], vector)[0]))
  expect check(row, vector, scale, right)

  vector[7] = vector[7].add(Integer.from_int(each(1, -1)).shl(each(0, 63, 64, 400)))
  expect not check(row, vector, scale, right)
}

test "an error that's only in the last carry is caught" {
  vector = [Integer.from_int(1).shl(63)]
  expect not check([2], vector, Integer.from_int(1), 0)
}
