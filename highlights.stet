// Adds up the highlights on one tile. plain.stet explains the formulas.
import masks
import ./blocks { Index, tile_blocks }
import ./lanes { Row, Totals, UnsignedRow, corrected, scale }
import ./shading { Hits, Look, accumulate }

// A highlight that one light makes in one block. `mirrored` is the z of each mirrored ray.
data Glint { mirrored: Row = [0; lanes.count], arriving: UnsignedRow = [0; lanes.count] }

// Most blocks get no highlight from a light, but a branch on that would often be mispredicted. So
// every block's glint is written to the end of a queue, and the queue only grows if it shows.
const queue_size = tile_blocks + 16

pub type Highlights {
  pub totals: [Totals; tile_blocks],
  queue: [Glint; queue_size],

  // For each glint, its block's index and then its red, green and blue, in 16 bits each.
  tags: [u64; queue_size],
  count: Size,
}

pub inline fn Highlights.new() -> Highlights {
  Highlights {
    totals: [[[0; lanes.count]; 3]; tile_blocks],
    queue: [Glint {}; queue_size],
    tags: [0; queue_size],
    count: 0,
  }
}

// A light's highlights at full strength, packed as in a glint's tag.
pub inline fn tag_for(power: [u16; 3], look: Look) -> u64 {
  var tag = u64(0)
  for channel in 0..3 {
    tag |= u64(u32(power[channel]) * u32(look.shine) / 100) <<% (16 * channel + 16)
  }

  tag
}

pub inline fn Highlights.note(edit self, index: Index, tag: u64, hits: Hits, look: Look) {
  var mirrored: Row = [0; lanes.count]
  for k in 0..lanes.count {
    mirrored[k] = corrected(hits.mirrored[k], hits.corrections[k])
  }

  @queue[@count] = Glint { mirrored, arriving: hits.arriving }
  @tags[@count] = tag | u64(index)
  @count += Int(masks.bitmask_x32(k => mirrored[k] > look.rim) != 0)
}

pub inline fn Highlights.has_room_for_a_light(self) -> Bool { @count <= queue_size - tile_blocks }

// Adds the queue to the totals.
pub inline fn Highlights.flush(edit self, look: Look) {
  for at in 0..@count {
    (glint, tag) = (@queue[at], @tags[at])
    var strength: UnsignedRow = [0; lanes.count]
    for k in 0..lanes.count {
      t = u16.wrap(max(min(glint.mirrored[k], 16_383), look.rim) -% look.rim) *% look.polish_gain
      strength[k] = scale(scale(t, t), glint.arriving[k])
    }

    power = [u16.wrap(tag >> 16), u16.wrap(tag >> 32), u16.wrap(tag >> 48)]
    accumulate(edit @totals[u16.wrap(tag)], strength, power, look)
  }

  @count = 0
}
