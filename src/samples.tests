// Numbers and matrices that several modules' tests share.
import big { Integer }

pub fn integers(numbers: [Int]) -> List<Integer> { numbers.map(n => Integer.from_int(n)) }

pub fn enlarged(rows: [List<Int>]) -> List<List<Integer>> { rows.map(row => integers(row)) }
