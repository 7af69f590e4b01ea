// Prepares a style for the lanes, and turns a light's strength into bands and colors by it.
part proofs/looks

import ./lanes { Totals, UnsignedRow, scale }
import ./lights { Bands, Color, Style }
import ./plain
import ./proofs/shares { is_too_faint, share }

// A style, as the lanes use it. `half_bands` is twice the number of bands, or 0 for smooth light.
// A band is `band_size` and `band_fraction` / 2^16 above the one before it.
// Unless it's rounded up, a lamp adds nothing where 1 - distance² / radius² is below `faintest`, in
// Q16.
pub type Look {
  pub readonly style: ProofOnly<Style>,
  pub readonly ambient: Color,
  pub readonly shine: u8,
  pub readonly rim: i16,
  pub readonly polish_gain: u16,
  half_bands: u16,
  band_size: u16,
  band_fraction: u16,
  pub readonly faintest: u16,
  pub readonly rounds_up: Bool,
}
  claim @ambient == @style.ambient, @shine == @style.shine
  claim @rim == 16_383 - 16_383 / @style.polish, @polish_gain == 4 * @style.polish
  claim @half_bands == 2 * (@style.bands else 0), @band_size == 65_535 / (@style.bands else 1)
  claim @band_fraction == band_fraction_for(@style.bands else 1)
  claim @faintest > 0 and is_too_faint(plain.scale(@faintest - 1, @faintest - 1), @style.bands)
  claim @rounds_up == (@style.rounds_up and @style.bands is not none)

pub fn Look.new(style: Style) -> Look {
  claim never panics
  claim result.style == style

  bands = style.bands else 0
  proof if style.bands is some(count) {
    below_faintest_is_too_faint(((1 << 31) / count).isqrt(), count)
  }

  Look {
    style: proof_only(style),
    ambient: style.ambient,
    shine: u8(style.shine),
    rim: i16(16_383 - 16_383 / style.polish),
    polish_gain: u16(4 * style.polish),
    half_bands: u16(2 * bands),
    band_size: u16(65_535 / max(bands, 1)),
    band_fraction: band_fraction_for(style.bands else 1),
    faintest: if bands == 0 { 256 } else { u16(((1 << 31) / bands).isqrt()) },
    rounds_up: style.rounds_up and bands > 0,
  }
}

// Passes on the same look, with `rounds_up` as a constant. Each side gets its own copy of `work`,
// so that a style that doesn't round up has no test for it in its loops.
pub inline fn Look.with_rounding_known(self, work: fn(Look)) {
  if @rounds_up {
    work(Look { ..self, rounds_up: true })
  } else {
    work(Look { ..self, rounds_up: false })
  }
}

// What 65,535 / count leaves over, in Q16. Rounding it up makes every band's strength exact.
fn band_fraction_for(count: Bands) -> u16 { u16((65_535 % count * 65_536 + count - 1) / count) }

inline fn Look.banded(self, strength: u16) -> u16 {
  claim never panics
  claim if @half_bands > 0 { result == plain.banded(strength, @style.bands) }

  @strength_of(u16((u32(scale(strength, @half_bands)) + 1) >> 1))
}

pub inline fn Look.rounded_up(self, strength: u16) -> u16 {
  claim never panics
  claim if @style.bands is some(count) { result == plain.rounded_up(strength, count) }

  @strength_of(scale(strength, @half_bands >> 1) +% 1)
}

inline fn Look.strength_of(self, band: u16) -> u16 {
  claim never panics
  claim if @style.bands is some(count) and band <= count { result == band * 65_535 / count }

  proof if @style.bands is some(count) and band <= count { band_parts_add_up(band, count) }
  band *% @band_size +% scale(band, @band_fraction)
}

pub inline fn accumulate(edit totals: Totals, strength: UnsignedRow, power: [u16; 3], look: Look) {
  claim never panics
  claim every channel in 0..3 {
    every k in 0..lanes.count {
      totals[channel][k] == min(
        (old totals)[channel][k] + share(strength[k], look.style.bands, power[channel]),
        65_535,
      )
    }
  }

  var banded = strength
  if look.half_bands > 0 {
    for k in 0..lanes.count { banded[k] = look.banded(strength[k]) }
  }

  prove every channel in 0..3 {
    every k in 0..lanes.count {
      scale(banded[k], power[channel]) == share(strength[k], look.style.bands, power[channel])
    }
  }

  add_colored(edit totals, banded, power)
}

pub inline fn add_colored(edit totals: Totals, strength: UnsignedRow, power: [u16; 3]) {
  claim never panics
  claim every channel in 0..3 {
    every k in 0..lanes.count {
      totals[channel][k]
        == min((old totals)[channel][k] + scale(strength[k], power[channel]), 65_535)
    }
  }

  for channel in 0..3 {
    for k in 0..lanes.count {
      totals[channel][k] = totals[channel][k].saturating_add(scale(strength[k], power[channel]))
    }
  }
}
