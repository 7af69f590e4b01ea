// Adds up the highlights on one tile. plain.stet explains the formulas.
part proofs/highlights

import masks
import ./blocks { Index, tile_blocks }
import ./hits { Hits }
import ./lanes { Row, Totals, UnsignedRow, corrected, scale }
import ./lights { Style }
import ./looks { Look, accumulate }
import ./proofs/shares { gloss_strength, share }

// A highlight that one light makes in one block. `mirrored` is the z of each mirrored ray.
pub data Glint { mirrored: Row = [0; lanes.count], arriving: UnsignedRow = [0; lanes.count] }

// Most blocks get no highlight from a light, but a branch on that would often be mispredicted. So
// every block's glint is written to the end of a queue, and the queue only grows if it shows.
pub const queue_size = tile_blocks + 16

pub type Highlights {
  pub totals: [Totals; tile_blocks],
  queue: [Glint; queue_size],

  // For each glint, its block's index and then its red, green and blue, in 16 bits each.
  tags: [u64; queue_size],
  pub readonly count: Size,
}
  claim @count <= queue_size and every at in 0..@count { u16.wrap(@tags[at]) < tile_blocks }

pub spec fn Highlights.backlog(self, index: Index) -> Backlog {
  opaque

  claim result.totals == @totals[index]
  claim if @count == 0 { result.queued.size == 0 }

  Backlog { totals: @totals[index], queued: queued_for(index, @queue, @tags, @count) }
}

// What one lane's total will be once the queue is flushed.
pub spec fn Backlog.level(self, channel: Int, k: Int, style: Style) -> Int {
  opaque

  require 0 <= channel < 3, 0 <= k < lanes.count
  claim 0 <= result <= 65_535
  claim if @queued.size == 0 { result == @totals[channel][k] }

  min(@totals[channel][k] + light_of(@queued, channel, k, style), 65_535)
}

pub spec fn glint_share(mirrored: Int, arriving: u16, power: u16, style: Style) -> Int {
  share(gloss_strength(mirrored, arriving, style.polish), style.bands, power)
}

pub spec fn power_in(tag: u64, channel: Int) -> u16 {
  u16.wrap(if channel == 0 { tag >> 16 } else if channel == 1 { tag >> 32 } else { tag >> 48 })
}

pub spec fn Highlights.is_clear(self) -> Bool {
  @count == 0 and every index in 0..tile_blocks { lanes.is_clear(@totals[index]) }
}

pub inline fn Highlights.new() -> Highlights {
  claim result.is_clear()

  Highlights {
    totals: [[[0; lanes.count]; 3]; tile_blocks],
    queue: [Glint {}; queue_size],
    tags: [0; queue_size],
    count: 0,
  }
}

// A light's highlights at full strength, packed as in a glint's tag, with room left for the index.
pub type Tag = u64 where u16.wrap(it) == 0

pub inline fn tag_for(power: [u16; 3], look: Look) -> Tag {
  claim never panics
  claim every channel in 0..3 {
    power_in(result, channel) == Int(power[channel]) * look.shine / 100
  }

  var tag = u64(0)
  for channel in 0..3 {
    tag |= u64(u32(power[channel]) * u32(look.shine) / 100) <<% (16 * channel + 16)
  }

  tag
}

pub inline fn Highlights.note(edit self, index: Index, tag: Tag, hits: Hits, look: Look) {
  require @count < queue_size
  claim never panics
  claim @count <= old @count + 1
  claim every other in 0..tile_blocks {
    other == index or @backlog(other) == (old self).backlog(other)
  }

  // This holds whether or not the glint is kept, so one that's dropped would have added nothing.
  claim every channel in 0..3, k in 0..lanes.count {
    mirrored_z = corrected(hits.mirrored[k], hits.corrections[k])
    added = glint_share(mirrored_z, hits.arriving[k], power_in(tag, channel), look.style)
    @backlog(index).level(channel, k, look.style)
      == min((old self).backlog(index).level(channel, k, look.style) + added, 65_535)
  }

  spec before = self
  var mirrored: Row = [0; lanes.count]
  for k in 0..lanes.count {
    mirrored[k] = corrected(hits.mirrored[k], hits.corrections[k])
  }

  @queue[@count] = Glint { mirrored, arriving: hits.arriving }
  @tags[@count] = tag | u64(index)
  @count += Int(masks.bitmask_x32(k => mirrored[k] > look.rim) != 0)
  prove if @count == before.count {
    every k in 0..lanes.count { mirrored[k] <= look.rim }
  }

  prove u16.wrap(tag | u64(index)) == index
  prove every channel in 0..3 {
    power_in(tag | u64(index), channel) == power_in(tag, channel)
  }

  prove every i in 0..tile_blocks {
    queued_for(i, @queue, @tags, before.count)
      == queued_for(i, before.queue, before.tags, before.count)
  } by {
    queued_ignores_the_rest(i, @queue, @tags, before.queue, before.tags, before.count)
  }
}

pub inline fn Highlights.has_room_for_a_light(self) -> Bool { @count <= queue_size - tile_blocks }

// Adds the queue to the totals.
pub inline fn Highlights.flush(edit self, look: Look) {
  claim never panics
  claim @count == 0
  claim every index in 0..tile_blocks, channel in 0..3, k in 0..lanes.count {
    @totals[index][channel][k] == (old self).backlog(index).level(channel, k, look.style)
  }

  for at in 0..@count {
    invariant every index in 0..tile_blocks, channel in 0..3, k in 0..lanes.count {
      added = light_of(queued_for(index, @queue, @tags, at), channel, k, look.style)
      @totals[index][channel][k] == min((old @totals)[index][channel][k] + added, 65_535)
    }

    tag = @tags[at]
    add_glint(edit @totals[u16.wrap(tag)], @queue[at], tag, look)
  }

  @count = 0
}

inline fn add_glint(edit totals: Totals, glint: Glint, tag: u64, look: Look) {
  claim never panics
  claim every channel in 0..3, k in 0..lanes.count {
    added = glint_share(glint.mirrored[k], glint.arriving[k], power_in(tag, channel), look.style)
    totals[channel][k] == min((old totals)[channel][k] + added, 65_535)
  }

  var strength: UnsignedRow = [0; lanes.count]
  for k in 0..lanes.count {
    strength[k] = strength_of(glint.mirrored[k], glint.arriving[k], look)
  }

  power = [u16.wrap(tag >> 16), u16.wrap(tag >> 32), u16.wrap(tag >> 48)]
  accumulate(edit totals, strength, power, look)
}

inline fn strength_of(mirrored: i16, arriving: u16, look: Look) -> u16 {
  claim never panics
  claim result == gloss_strength(mirrored, arriving, look.style.polish)

  t = u16.wrap(max(min(mirrored, 16_383), look.rim) -% look.rim) *% look.polish_gain
  scale(scale(t, t), arriving)
}
