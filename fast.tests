test "every level of background light has an exact factor" {
  for level, factor in background_factors {
    for paint in 0..256 {
      expect times(i16(paint), factor) == (paint * level + 127) / 255
    }
  }
}
