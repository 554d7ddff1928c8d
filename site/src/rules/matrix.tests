expect Matrix.shift(2).times(Matrix.flip()).entries() == [2, -1, 1, 0]
expect Matrix.flip().times(Matrix.shift(2)).entries() == [0, -1, 1, 2]

test "S squared and ST cubed are both minus the identity" {
  turn = Matrix.flip().times(Matrix.shift(1))
  expect Matrix.flip().times(Matrix.flip()).entries() == [-1, 0, 0, -1]
  expect turn.times(turn).times(turn).entries() == [-1, 0, 0, -1]
}

test "an inverse undoes its matrix" (first: i8, second: i8) {
  matrix = Matrix.shift(first).times(Matrix.flip()).times(Matrix.shift(second))
  expect matrix.times(matrix.inverse()) == Matrix.identity()
}
