// Why a look's numbers give the plain version's bands.
part of looks

// Such a lamp's strength is less than half a band.
proof fn below_faintest_is_too_faint(faintest: Int, count: Bands) {
  require 1 <= faintest <= 65_535, faintest * faintest <= (1 << 31) / count
  claim plain.scale(faintest - 1, faintest - 1) <= 32_767 / count

  square = (faintest - 1) * (faintest - 1)
  prove square * count < 1 << 31
  prove (square >> 16) * count < 32_768
}

// The fraction is less than 1 / 2^16 too high, which 255 bands can't turn into a whole 1 / count.
proof fn band_parts_add_up(band: Int, count: Bands) {
  require 0 <= band <= count
  claim band * (65_535 / count) + ((band * band_fraction_for(count)) >> 16) == band * 65_535 / count

  (left, fraction) = (65_535 % count, Int(band_fraction_for(count)))
  prove band * left * 65_536 <= band * fraction * count < (band * left + 1) * 65_536

  // So the fraction adds back just what rounding the size down left out.
  prove (band * fraction) >> 16 == band * left / count
}
