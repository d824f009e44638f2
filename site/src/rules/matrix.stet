// The little linear algebra that the estimate needs. A matrix is a list of rows.

pub type Matrix = List<List<F64>>

pub fn zeros(size: Size) -> Matrix { List.filled(size, List.filled(size, 0.0)) }

pub fn dot(a: [F64], b: [F64]) -> F64 {
  var total = 0.0
  for i, value in a { total += value * b[i] }
  total
}

pub fn times(matrix: Matrix, vector: [F64]) -> List<F64> { matrix.map(row => dot(row, vector)) }

// This is Gauss-Jordan elimination in place. It doesn't look for pivots, so the matrix has to be
// symmetric and positive definite.
pub fn inverse(take matrix: Matrix) -> Matrix {
  for k in 0..matrix.size {
    pivot = matrix[k][k]
    matrix[k][k] = 1.0
    pivot_row = matrix[k].map(value => value / pivot)
    for edit row in matrix {
      factor = replace(edit row[k], 0.0)
      for j, value in pivot_row { row[j] -= factor * value }
    }

    matrix[k] = pivot_row
  }

  matrix
}

test "a matrix times its inverse leaves a vector as it was" {
  matrix: Matrix = [[4.0, 1.0, -2.0], [1.0, 3.0, 0.5], [-2.0, 0.5, 5.0]]
  vector = [1.0, -2.0, 3.0]
  for i, value in times(inverse(matrix), times(matrix, vector)) {
    expect value.is_near(vector[i], 1e-12)
  }
}
