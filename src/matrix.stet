// The caller's matrix, and the exact check that every answer has to pass.
import big { Integer }
import parallel
import ./total { Total }

// A matrix borrows the caller's rows, so that word-sized entries never become big integers.
pub type Matrix = words([List<Int>]) | large([List<Integer>])

// The sum of the first `count` terms of an equation's left side.
pub spec fn word_terms(row: [Int], vector: [Integer], count: Int) -> Int {
  if count <= 0 or count > row.size or count > vector.size { return 0 }
  word_terms(row, vector, count - 1) + row[count - 1] * vector[count - 1].value()
}

// The same as `word_terms`, for a row of big integers.
pub spec fn large_terms(row: [Integer], vector: [Integer], count: Int) -> Int {
  if count <= 0 or count > row.size or count > vector.size { return 0 }
  large_terms(row, vector, count - 1) + row[count - 1].value() * vector[count - 1].value()
}

// Whether the matrix times `vector` is `scale` times `right`, with sizes that match.
pub spec fn Matrix.sends(self, vector: [Integer], scale: Int, right: [Integer]) -> Bool {
  match self {
    :words(rows) => rows.size == right.size and every i, row in rows {
      row.size == vector.size and word_terms(row, vector, row.size) == scale * right[i].value()
    }
    :large(rows) => rows.size == right.size and every i, row in rows {
      row.size == vector.size and large_terms(row, vector, row.size) == scale * right[i].value()
    }
  }
}

// Returns the number of rows.
pub fn Matrix.size(self) -> Size {
  match self {
    :words(rows) => rows.size
    :large(rows) => rows.size
  }
}

// Returns a copy of one row, as big integers.
pub fn Matrix.row(self, i: Size) -> List<Integer> {
  match self {
    :words(rows) => rows[i].map(entry => Integer.from_int(entry))
    :large(rows) => rows[i]
  }
}

// Returns a copy of one column, as big integers.
pub fn Matrix.column(self, j: Size) -> List<Integer> {
  match self {
    :words(rows) => rows.map(row => Integer.from_int(row[j]))
    :large(rows) => rows.map(row => row[j])
  }
}

// Returns true if every row has this many entries.
pub fn Matrix.has_width(self, width: Size) -> Bool {
  match self {
    :words(rows) => rows.all(row => row.size == width)
    :large(rows) => rows.all(row => row.size == width)
  }
}

// Returns true if the matrix times `vector` is exactly `scale` times `right`. It shares no code
// with the search for an answer, so a slip there can't get past it.
pub fn Matrix.check(self, vector: [Integer], scale: Integer, right: [Integer]) -> Bool {
  claim result == @sends(vector, scale.value(), right)

  if @size() != right.size or not @has_width(vector.size) { return false }
  products = match self {
    :words(rows) => parallel.map(rows, row => word_product(row, vector))
    :large(rows) => parallel.map(rows, row => large_product(row, vector))
  }

  for i, product in products {
    invariant every k in 0..i { products[k].value() == scale.value() * right[k].value() }

    if product.compare(scale.mul(right[i])) != 0 { return false }
  }

  true
}

fn word_product(row: [Int], vector: [Integer]) -> Integer {
  require row.size == vector.size
  claim result.value() == word_terms(row, vector, row.size)

  var positive = Total.zero(), negative = Total.zero()
  for j, entry in row {
    // A total has no sign, so the terms of each sign are added up apart.
    invariant positive.value() - negative.value() == word_terms(row, vector, j)

    edit total = if (entry < 0) == vector[j].negative { positive } else { negative }
    total.add(u64(i128(entry).abs()), vector[j].magnitude)
  }

  positive.to_nat().to_integer().sub(negative.to_nat().to_integer())
}

fn large_product(row: [Integer], vector: [Integer]) -> Integer {
  require row.size == vector.size
  claim result.value() == large_terms(row, vector, row.size)

  var sum = Integer.from_int(0)
  for j, entry in row { sum = sum.add(entry.mul(vector[j])) }

  sum
}
