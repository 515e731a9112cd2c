// The caller's matrix, and what it means for a vector to satisfy its equations.
import big { Integer }
import parallel
import ./linear
import ./prime { Prime }

part proofs/matrix

// A matrix borrows the caller's rows, so that word-sized entries never become big integers.
pub type Matrix = words([List<Int>]) | large([List<Integer>])

// The sum of the first `count` terms of an equation's left side.
pub spec fn word_terms(row: [Int], vector: [Integer], count: Int) -> Int {
  if count <= 0 or count > row.size or count > vector.size { return 0 }
  word_terms(row, vector, count - 1) + row[count - 1] * vector[count - 1].value()
}

// The same as `word_terms`, for a row of big integers.
pub spec fn large_terms(row: [Integer], vector: [Integer], count: Int) -> Int {
  if count <= 0 or count > row.size or count > vector.size { return 0 }
  large_terms(row, vector, count - 1) + row[count - 1].value() * vector[count - 1].value()
}

// Whether the matrix times `vector` is `scale` times `right`, with sizes that match.
pub spec fn Matrix.sends(self, vector: [Integer], scale: Int, right: [Integer]) -> Bool {
  match self {
    :words(rows) => rows.size == right.size and every i, row in rows {
      row.size == vector.size and word_terms(row, vector, row.size) == scale * right[i].value()
    }
    :large(rows) => rows.size == right.size and every i, row in rows {
      row.size == vector.size and large_terms(row, vector, row.size) == scale * right[i].value()
    }
  }
}

pub spec fn Matrix.values(self) -> [List<Int>] {
  claim result.size == @size()

  match self {
    :words(rows) => rows
    :large(rows) => rows.map(row => linear.values(row))
  }
}

// Returns the number of rows.
pub fn Matrix.size(self) -> Size {
  match self {
    :words(rows) => rows.size
    :large(rows) => rows.size
  }
}

// Returns a copy of one row, as big integers.
pub fn Matrix.row(self, i: Size) -> List<Integer> {
  require i < @size()
  claim every width: Size {
    if @has_width(width) { result.size == width }
  }

  claim linear.values(result) == @values()[i]

  match self {
    :words(rows) => rows[i].map(entry => Integer.from_int(entry))
    :large(rows) => rows[i]
  }
}

// Returns a copy of one column, as big integers.
pub fn Matrix.column(self, j: Size) -> List<Integer> {
  proved require @has_column(j)
  claim result.size == @size() and every i, entry in result { entry.value() == @values()[i][j] }

  match self {
    :words(rows) => rows.map(row => Integer.from_int(row[j]))
    :large(rows) => rows.map(row => row[j])
  }
}

pub spec fn Matrix.has_column(self, j: Int) -> Bool {
  match self {
    :words(rows) => every row in rows { j < row.size }
    :large(rows) => every row in rows { j < row.size }
  }
}

pub spec fn Matrix.is_square(self) -> Bool { @has_width(@size()) }

// Returns true if every row has this many entries.
pub fn Matrix.has_width(self, width: Size) -> Bool {
  match self {
    :words(rows) => rows.all(row => row.size == width)
    :large(rows) => rows.all(row => row.size == width)
  }
}

pub fn Matrix.first_rows(self, count: Size) -> Matrix {
  require count <= @size()
  claim result.size() == count and every i in 0..count { result.values()[i] == @values()[i] }

  match self {
    :words(rows) => :words(rows[..count])
    :large(rows) => :large(rows[..count])
  }
}

// A matrix that owns its rows.
pub type Grid = words(List<List<Int>>) | large(List<List<Integer>>)

pub fn Grid.matrix(self) -> Matrix {
  match self {
    :words(rows) => :words(rows)
    :large(rows) => :large(rows)
  }
}

// Returns a copy of these rows.
pub fn Matrix.pick_rows(self, positions: [Size]) -> Grid {
  proved require every i in positions { i < @size() }
  claim result.matrix().size() == positions.size
  claim every k, i in positions { result.matrix().values()[k] == @values()[i] }
  claim every width: Size {
    if @has_width(width) { result.matrix().has_width(width) }
  }

  match self {
    :words(rows) => :words(positions.map(i => rows[i]))
    :large(rows) => :large(positions.map(i => rows[i]))
  }
}

// Returns a copy of these columns.
pub fn Matrix.pick_columns(self, positions: [Size]) -> Grid {
  proved require every j in positions { @has_column(j) }
  claim result.matrix().size() == @size() and result.matrix().has_width(positions.size)
  claim linear.are_columns(result.matrix().values(), @values(), positions)

  match self {
    :words(rows) => :words(rows.map(row => positions.map(j => row[j])))
    :large(rows) => :large(rows.map(row => positions.map(j => row[j])))
  }
}

// Returns a copy with the columns as its rows.
pub fn Matrix.transposed(self, width: Size) -> Grid {
  proved require @has_width(width)
  claim result.matrix().size() == width and result.matrix().has_width(@size())
  claim result.matrix().values() == linear.transposed(@values(), width)

  match self {
    :words(rows) => :words(List.filled_by(width, j => rows.map(row => row[j])))
    :large(rows) => :large(List.filled_by(width, j => rows.map(row => row[j])))
  }
}

// A number modulo a prime, of either sign.
pub type Residue = i32 where -(1 << 24) < it < 1 << 24

// Returns the entries modulo the prime.
pub fn Matrix.residues(self, prime: Prime) -> List<List<Residue>> {
  claim result.size == @size() and every i, row in @values() {
    result[i].size == row.size
      and every j, entry in row { (entry - result[i][j]) % prime.value == 0 }
  }

  parallel.filled_by(@size(), i => @row_residues(i, prime))
}

pub fn Matrix.row_residues(self, i: Size, prime: Prime) -> List<Residue> {
  require i < @size()
  claim result.size == @values()[i].size
  claim every j, entry in @values()[i] { (entry - result[j]) % prime.value == 0 }

  match self {
    :words(rows) => rows[i].map(entry => word_residue(entry, prime))
    :large(rows) => {
      divisor = Integer.from_int(prime.value)
      rows[i].map(entry => large_residue(entry, divisor))
    }
  }
}

fn word_residue(n: Int, prime: Prime) -> Residue {
  claim (n - result) % prime.value == 0

  Residue(n % prime.value)
}

fn large_residue(n: Integer, divisor: Integer) -> Residue {
  proved require 0 < divisor.value() < 1 << 24
  claim (n.value() - result) % divisor.value() == 0

  Residue(n.div_rem_floor(divisor)?.remainder.to_int() else panic("it's less than the prime"))
}
