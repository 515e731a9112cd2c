// A matrix's rows or its columns, split into those that have pivots and the others.
import ./linear { are_rising }

pub type Split {
  pub readonly size: Size,
  pub readonly pivots: List<Size>,
  pub readonly others: List<Size>,
}
  claim are_rising(@pivots, @size) and are_rising(@others, @size)
  claim every at in 0..@size { @pivots.has(at) != @others.has(at) }

pub fn Split.new(is_pivot: [Bool]) -> Split {
  claim result.size == is_pivot.size

  var pivots = List<Size>(), others = List<Size>()
  for at in 0..is_pivot.size {
    if is_pivot[at] { pivots.push(at) } else { others.push(at) }
  }

  Split { size: is_pivot.size, pivots, others }
}
