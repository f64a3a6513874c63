fn line(heights: [Int]) -> List<Point> {
  List.filled_by(heights.size, i => Point { distance: i * 1_000, height: heights[i] })
}

expect scale_for(line([180, 872]), 100).heights() == [0, 200, 400, 600, 800, 1_000]
expect scale_for(line([-30, -30]), 100).heights() == [-40, -20, 0, 20, 40, 60]
expect scale_for(line([0, 0, 0, 0, 0, 0, 0, 0]), 100).distances() == [0, 2_000, 4_000, 6_000]

test "every point is inside the chart" (heights: List<i16>) {
  points = line(heights.map(height => Int(height)))
  scale = scale_for(points, 100)
  expect points.all(
    it => 0.0 <= scale.x(it.distance) <= 100.0 and 0.0 <= scale.y(it.height) <= 100.0
  )
}
