// The model's arithmetic, which is in floats.
import big { Integer }

pub fn sign(x: F64) -> F64 {
  if x > 1e-9 { 1.0 } else if x < -1e-9 { -1.0 } else { 0.0 }
}

pub fn near(a: F64, b: F64) -> Bool { (a - b).abs() <= 1e-9 * (1.0 + b.abs()) }

pub fn to_float(a: Integer, b: Integer) -> F64 { a.divide_to_float(b) else panic("no ratio") }

pub fn places_where(start: Size, end: Size, test: fn(Size) -> Bool) -> List<Size> {
  List.filled_by(end - start, at => Size(start + at)).filter(place => test(place))
}

// A row that's 1 at one place, and 0 at the others.
pub fn only(place: Int, size: Size) -> List<F64> {
  List.filled_by(size, at => if at == place { 1.0 } else { 0.0 })
}

pub fn determinant(rows: [List<F64>]) -> F64 {
  if rows.is_empty() { return 1.0 }
  var sum = 0.0
  for at, entry in rows[0] {
    minor = determinant(rows[1..].map(row => row[..at] + row[at + 1..]))
    sum += if at % 2 == 0 { entry * minor } else { -entry * minor }
  }

  sum
}

pub fn cramer(rows: [List<F64>], right: [F64]) -> List<F64>? {
  if rows[0].size != rows.size or near(determinant(rows), 0.0) { return none }
  List.filled_by(rows.size, column => {
    var changed = copy rows
    for at, edit row in changed { row[column] = right[at] }
    determinant(changed) / determinant(rows)
  })
}

// How many of the rows are independent, by Gram-Schmidt.
pub fn rank(rows: [List<F64>]) -> Int {
  var basis = List<List<F64>>()
  for row in rows {
    var rest = copy row
    for axis in basis {
      along = dot(rest, axis) / dot(axis, axis)
      for at, edit entry in rest { entry -= along * axis[at] }
    }

    if dot(rest, rest) > 1e-9 { basis.push(rest) }
  }

  basis.size
}

fn dot(a: [F64], b: [F64]) -> F64 { List.filled_by(a.size, at => a[at] * b[at]).sum() }
