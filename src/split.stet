// A matrix's rows or its columns, split into those that have pivots and the others.

// Both lists of positions are in rising order.
pub type Split {
  pub readonly is_pivot: List<Bool>,
  pub readonly pivots: List<Size>,
  pub readonly others: List<Size>,
}

pub fn Split.new(take is_pivot: List<Bool>) -> Split {
  var pivots = List<Size>(), others = List<Size>()
  for at in 0..is_pivot.size {
    if is_pivot[at] { pivots.push(at) } else { others.push(at) }
  }

  Split { is_pivot, pivots, others }
}

pub fn Split.size(self) -> Size { @is_pivot.size }
