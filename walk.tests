test "the jobs' tiles cover each pixel once, whatever the surface's shape" {
  (width, height) =
    each((1, 1), (16, 16), (48, 64), (52, 67), (65, 130), (700, 3), (600, 129), (40, 1700))
  bytes = List.filled(4 * width * height, u8(0))
  surface = Surface(width, height, bytes, bytes, left: -9, top: 5)
  var visits = List.filled(width * height, 0)
  for first in 0..height by rows_per_job(surface) {
    each_tile(surface, first, [], [], (_, _, window, spot, _) => {
      expect window.start == 4 * ((spot.top - 5) * width + spot.left + 9)
      for y in 0..window.height {
        for x in 0..window.width { visits[window.start / 4 + y * width + x] += 1 }
      }
    })
  }

  expect visits.all(count => count == 1)
}
