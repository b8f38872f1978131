import ../tests/lands { Land }
import ./tiles { arrange }

test "a point's tiles are all those that have it, even on a border" (land: Land) {
  laid = arrange(land.tiles(), max_samples)
  for y in -18..=18 {
    for x in -18..=18 {
      point = Point { x, y }
      expect laid.tiles_at(point).sorted()
        == List.filled_by(laid.squares.size, i => i).filter(i => laid.squares[i].has(point))
    }
  }
}

test "no tile is as far out as an Int goes" {
  laid = Layout([Square { x: 0, y: 0, cells: 2 }])
  far = each(Int.min_value(), -(1 << 47), 1 << 32, 1 << 47, Int.max_value())
  expect laid.tiles_at(each(Point { x: far, y: 1 }, Point { x: 1, y: far })).is_empty()
}
