// A longitude and a latitude, in millionths of a degree.
fn at(east: Int, north: Int) -> Point { Point { x: east, y: 27_000 - north } }

test "a point goes to the nearest step, and a half goes away from zero on either side of it" {
  (exact, decimals, expected) = each(
    (3885, 5, 3890),
    (3884, 5, 3880),
    (-3885, 5, -3890),
    (-3884, 5, -3880),
    (27_050, 4, 27_100),
    (3849, 4, 3800),
    (50, 4, 100),
    (-50, 4, -100),
    (-49, 4, 0),
    (-3885, 6, -3885),
  )
  expect nearest(at(exact, 0), decimals) == at(expected, 0)
  expect nearest(at(0, exact), decimals) == at(0, expected)
  expect has_point(at(exact, 0), decimals) == (exact == expected)
  expect has_point(at(0, exact), decimals) == (exact == expected)
}
