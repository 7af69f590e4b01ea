// Why the vector search loses no light, and keeps their order.
part of light_search

spec fn Target.is_near(self, light: Light) -> Bool {
  across = i32.wrap((@x -% light.place().x).abs()) -% @half_width
  down = i32.wrap((@y -% light.place().y).abs()) -% @half_height
  max(across, down) <= light.place().radius
}

// The quick test never rules out a light that the exact one would keep.
proof fn reaching_is_near(area: Area, light: Light) {
  require area.fits_a_surface(), may_reach(light, area)
  claim Target(area).is_near(light)
}

proof fn reaching_are_near(area: Area, lights: [Light]) {
  require area.fits_a_surface()
  claim reaching(area, lights.filter(light => Target(area).is_near(light)))
    == reaching(area, lights)

  if lights.last() is some(last) {
    if may_reach(last, area) { reaching_is_near(area, last) }
    reaching_are_near(area, lights[..lights.size - 1])
  }
}

spec fn are_in(entries: [u32], batch: [Light]) -> Bool {
  every entry in entries { group_size * (entry >> 16) + group_size <= batch.size }
}

// The lights that some entries stand for.
spec fn listed(entries: [u32], batch: [Light]) -> [Light] {
  entry = entries.last() else return []
  listed(entries[..entries.size - 1], batch)
    + picked(batch, group_size * (entry >> 16), entry & 0xffff, group_size)
}

// Of the `count` lights from `first` on, those whose bits are set.
spec fn picked(batch: [Light], first: Int, bits: u64, count: Int) -> [Light] {
  decreases count

  if count <= 0 { return [] }
  earlier = picked(batch, first, bits, count - 1)
  if has_bit(bits, count - 1) and batch.get(first + count - 1) is some(light) {
    earlier + [light]
  } else {
    earlier
  }
}

proof fn picked_skips(batch: [Light], first: Int, bits: u64, from: Int, to: Int) {
  require 0 <= from <= to, every k in from..to { not has_bit(bits, k) }
  decreases to
  claim picked(batch, first, bits, to) == picked(batch, first, bits, from)

  if to > from { picked_skips(batch, first, bits, from, to - 1) }
}

proof fn picked_is_filter(batch: [Light], first: Int, bits: u64, target: Target, count: Int) {
  require 0 <= first, 0 <= count, first + count <= batch.size
  require every k in 0..count { has_bit(bits, k) == target.is_near(batch[first + k]) }
  decreases count
  claim batch[..first + count].filter(light => target.is_near(light))
    == batch[..first].filter(light => target.is_near(light)) + picked(batch, first, bits, count)
  claim if bits == 0 { picked(batch, first, bits, count) == [] }

  if count > 0 { picked_is_filter(batch, first, bits, target, count - 1) }
}
