type Position = Int where 0 <= it < 40

test "a mirrored matrix multiplies like a dense one" (cells: List<(Position, Position, u8)>) {
  xs = List.filled_by(48, at => F32(at % 7))
  var builder = Builder(40, 40), expected = List.filled(48, F32(1)), sums = copy expected
  for (row, column, amount) in cells {
    builder.add(u32(row), u32(column), F32(amount))
    expected[row] += F32(amount) * xs[column]
    expected[column] += F32(amount) * xs[row]
  }

  builder.mirror()
  builder.finish().add_product(xs, edit sums)
  expect sums == expected
}
