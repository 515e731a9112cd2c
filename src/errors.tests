import ./layers { zero_layer }

// Returns a group of places for the unknowns, from their lowest digits.
fn padded_unknowns(take lowest: List<Layer>) -> List<Layer> {
  lowest.grow_to(group, zero_layer)
  lowest
}

test "terms that cancel leave no error, even if that takes a carry" {
  // 2 * 4096 - 1 * 8192, in every lane.
  var entries = zero_layer, low = zero_layer, high = zero_layer
  for r in 0..lanes { (entries[2 * r], entries[2 * r + 1]) = (2, -1) }
  (low[0], high[1]) = (4096, 1)

  var errors = Errors()
  expect errors.add([[entries]], padded_unknowns([low, high])) and errors.are_zero()

  entries[each(0, 1, count - 1)] += 1
  expect errors.add([[entries]], padded_unknowns([low, high])) and not errors.are_zero()
}

test "the largest digits are added up without wrapping" {
  var errors = Errors()
  layer: Layer = [each(4096, -4096); count]
  for _ in 0..4 {
    expect errors.add(List.filled(lanes, [layer]), padded_unknowns([layer]))
  }

  expect errors.places[0] == [1 << 32; lanes] and not errors.are_zero()
}

test "a sum that might overflow is refused" {
  var errors = Errors { additions: max_additions - 1 }
  expect errors.add([[zero_layer]], padded_unknowns([]))
  expect not errors.add([[zero_layer]], padded_unknowns([]))
}
