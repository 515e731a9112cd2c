// Numbers and matrices that several modules' tests share.
import big { Integer }
import ./prime { Prime }

pub fn integers(numbers: [Int]) -> List<Integer> { numbers.map(n => Integer.from_int(n)) }

pub fn enlarged(rows: [List<Int>]) -> List<List<Integer>> { rows.map(row => integers(row)) }

// The largest prime is the one that's nearly always used. The small ones are often unlucky.
pub table TestPrime | value: Int {
  three             | 3
  five              | 5
  medium            | 65_521
  largest           | 268_435_399
}

pub fn TestPrime.prime(self) -> Prime { Prime { value: @value } }
