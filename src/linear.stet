pub data Solution { values: List<F64>, determinant_sign: F64 }

// Solves a small system of linear equations by Gaussian elimination. Each row holds an equation's
// coefficients and then its right-hand side. Returns none if there's no single answer.
pub fn solve(take rows: List<List<F64>>) -> Solution? {
  n = rows.size
  var sign = 1.0
  for column in 0..n {
    largest = try rows[column..].find_max_by(row => row[column].abs())
    rows.swap(column, column + largest)
    pivot = rows[column][column]
    if not (pivot.abs() > 1e-12) { return none }
    sign *= if largest == 0 { pivot.sign() } else { -pivot.sign() }
    for row in column + 1..n {
      factor = rows[row][column] / pivot
      for k in column..=n { rows[row][k] -= factor * rows[column][k] }
    }
  }

  var answer = List.filled(n, 0.0)
  for row in reverse 0..n {
    var rest = rows[row][n]
    for k in row + 1..n { rest -= rows[row][k] * answer[k] }
    answer[row] = rest / rows[row][row]
  }

  Solution { values: answer, determinant_sign: sign }
}

expect solve([[0.0, 2.0, 6.0], [4.0, 1.0, 7.0]])
  == Solution { values: [1.0, 3.0], determinant_sign: -1.0 }

expect solve([[0.0, -2.0, 6.0], [4.0, 1.0, 1.0]])
  == Solution { values: [1.0, -3.0], determinant_sign: 1.0 }

expect solve([[1.0, 2.0, 3.0], [2.0, 4.0, 7.0]]) is none
