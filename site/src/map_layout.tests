import ./rules/example

test "each source is level with the middle of its readers" {
  layout = Layout.of(example.parcel_network().flows)
  expect (layout.columns, layout.rows) == (3, 6)
  expect layout.spots.map(spot => spot.column) == [0, 1, 1, 2, 1, 0, 1, 1, 2, 0, 1]
  expect layout.spots.map(spot => spot.row)
    == [1.0, 0.0, 1.0, 1.0, 2.0, 3.5, 3.0, 4.0, 4.0, 5.0, 5.0]
  expect layout.links.map(link => (link.source.at, link.target.at)).sorted()
    == [(0, 1), (0, 2), (0, 4), (2, 3), (5, 6), (5, 7), (7, 8), (9, 10)]
}
