import ../apprentice { numbers_in }
import ../rules/dial { Thickness }

// For each point down a slice: how far down it is, where its middle is, and how wide it is there.
fn sections(slice: Slice) -> List<(F64, F64, F64)> {
  points = numbers_in(band(slice, _ => (0.0, 1.0))).chunks(2).list()
  List.filled_by(points.size / 2, i => {
    (left, right) = (points[i], points[points.size - 1 - i])
    (left[1], (left[0] + right[0]) / 2.0, right[0] - left[0])
  })
}

test "thickness changes a slice's width, and not its length or its curl" (
  seed: Int,
  a: Thickness,
  b: Thickness,
) {
  look = Look.by_chance(seed, 0)
  (first, second) = (sections(Slice { thickness: a, look }), sections(Slice { thickness: b, look }))
  expect first.size == second.size and first.size > 2

  // Points are written to a hundredth of a unit.
  for i, (down, middle, width) in first {
    expect down == second[i].0 and (middle - second[i].1).abs() < 0.011
    expect (width - 0.9 * F64(a)).abs() < 0.011
  }
}
