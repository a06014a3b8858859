fn solved(rows: [List<Int>], unknown_count: Size) -> List<List<Int>> {
  equations = rows.map(row => Equation(List.filled_by(row.size, at => (row[at], Size(at)))))
  solutions(equations, unknown_count)
    .map(values => values.map(value => value.to_int() else panic("the numbers here are small")))
}

expect solved([[2, -3, 0], [0, 4, -6]], 3) == [[9, 6, 4]]
expect solved([[1, 1], [1, -1]], 2).is_empty()
expect solved([[1, -1, 0], [-2, 2, 0]], 3) == [[1, 1, 0], [0, 0, 1]]
expect solved([], 1) == [[1]]

test "terms in one unknown add up" {
  expect Equation([(1, 0), (2, 1), (-1, 0), (3, 1)]) == Equation([(5, 1)])
}

type Factor = Int where -2 <= it <= 2

fn determinant(m: [[Factor; 3]; 3]) -> Int {
  m[0][0] * (m[1][1] * m[2][2] - m[1][2] * m[2][1])
    - m[0][1] * (m[1][0] * m[2][2] - m[1][2] * m[2][0])
    + m[0][2] * (m[1][0] * m[2][1] - m[1][1] * m[2][0])
}

test "three equations in three unknowns have solutions just when the determinant is 0" (
  matrix: [[Factor; 3]; 3],
) {
  found = solved(matrix.map(row => row.map(factor => Int(factor))), 3)
  expect found.is_empty() == (determinant(matrix) != 0)
  for values in found {
    expect values.any(value => value != 0)
    for row in matrix {
      expect row[0] * values[0] + row[1] * values[1] + row[2] * values[2] == 0
    }
  }
}
