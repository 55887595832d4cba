fn column_of(center: Point) -> Int {
  ((center.x - margin) / (box_width + column_gap)).to_int_clamped(0, 99)
}

test "a box goes to the right of its longest way in, and a loop doesn't push it along" {
  layout = lay_out(4, [(0, 1), (0, 3), (1, 2), (2, 3), (2, 1)])
  expect layout.centers.map(column_of) == [0, 1, 2, 3]
  expect layout.wires.map(wire => wire.size) == [2, 6, 2, 2, 2]
}

test "a box is level with the middle of those that it leads to" {
  centers = lay_out(4, [(0, 1), (0, 2), (0, 3)]).centers
  expect centers[1].y < centers[2].y < centers[3].y and centers[0].y == centers[2].y
}

test "a mirrored layout has its first box on the right" {
  expect lay_out(2, [(0, 1)], is_mirrored: true).centers.map(column_of) == [1, 0]
}

// How far a point is outside a box, which is negative if it's inside.
fn clearance(point: Point, center: Point) -> F64 {
  max((point.x - center.x).abs() - box_width / 2.0, (point.y - center.y).abs() - box_height / 2.0)
}

test "boxes never overlap, and a wire only touches its own two" (
  parents: [u8; 8],
  extra: List<(u8, u8)>,
  is_mirrored: Bool,
) {
  tree = List.filled_by(8, box => (Int(parents[box]) % (box + 1), box + 1))
  edges = tree + extra.first_items(20).map(((from, to)) => (Int(from) % 9, Int(to) % 9))
  layout = lay_out(9, edges, is_mirrored: is_mirrored)

  for box, center in layout.centers {
    expect box_width / 2.0 < center.x < layout.width - box_width / 2.0
    expect box_height / 2.0 < center.y < layout.height - box_height / 2.0
    expect layout.centers[..box].all(
      other => other.x != center.x or (other.y - center.y).abs() > box_height
    )
  }

  for at, (from, to) in edges {
    wire = layout.wires[at]
    expect clearance(wire[0], layout.centers[from]).abs() < 0.01
    expect clearance(wire[wire.size - 1], layout.centers[to]).abs() < 0.01
    expect wire[1..wire.size - 1].all(
      point => layout.centers.all(center => clearance(point, center) > 1.0)
    )
  }
}
