import ./layers { zero_layer }

// Returns a group of places for the unknowns, from their lowest digits.
fn padded_unknowns(take lowest: List<Layer>) -> List<Layer> {
  lowest.grow_to(group, zero_layer)
  lowest
}

test "terms that cancel leave no residual, even if that takes a carry" {
  // 2 * 4096 - 1 * 8192, in every lane.
  var entries = zero_layer, low = zero_layer, high = zero_layer
  for r in 0..band_size { (entries[2 * r], entries[2 * r + 1]) = (2, -1) }
  (low[0], high[1]) = (4096, 1)

  var residuals = Residuals()
  expect residuals.add([[entries]], padded_unknowns([low, high])) and residuals.are_zero()

  entries[each(0, 1, count - 1)] += 1
  expect residuals.add([[entries]], padded_unknowns([low, high])) and not residuals.are_zero()
}

test "the largest digits are added up without wrapping" {
  var residuals = Residuals()
  layer: Layer = [each(4096, -4096); count]
  for _ in 0..4 {
    expect residuals.add(List.filled(band_size, [layer]), padded_unknowns([layer]))
  }

  expect residuals.places[0] == [1 << 32; band_size] and not residuals.are_zero()
}

test "a sum that might overflow is refused" {
  var residuals = Residuals { additions: max_additions - 1 }
  expect residuals.add([[zero_layer]], padded_unknowns([]))
  expect not residuals.add([[zero_layer]], padded_unknowns([]))
}
