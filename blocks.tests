test "the blocks that cover a corner are those with a pixel in it" {
  for width in 1..=tile_width {
    for height in 1..=tile_height {
      selection = covering(width, height)
      for index in 0..tile_blocks {
        (x, y) = (index % tile_columns * block_width, index / tile_columns * block_height)
        expect ((selection >> index) & 1 == 1) == (x < width and y < height)
      }
    }
  }
}

test "staged work finishes each selected block once, with its own answers" (selection: u32) {
  var finished = List<(Int, Int)>(), expected = List<(Int, Int)>()
  each_staged(selection, index => 10 * index, n => n + 1, (index, n) => finished.push((index, n)))
  for index in 0..tile_blocks {
    if (selection >> index) & 1 == 1 { expected.push((index, 10 * index + 1)) }
  }

  expect finished == expected
}

test "copying a picture block by block writes each pixel, and in any order" {
  (width, height) = (each(1, 7, 8, 9, 20), each(1, 3, 4, 5, 8))
  stride = 4 * width
  picture = List.filled_by(stride * height, at => u8(at % 251))
  var copied = List.filled(picture.size, u8(255))
  window = Window { start: 0, stride, width, height }
  for index in reverse 0..tile_blocks {
    if (covering(width, height) >> index) & 1 == 0 { continue }
    window.store(edit copied, index, window.load(picture, index))
  }

  expect copied == picture
}
