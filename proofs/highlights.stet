// What the queue of glints stands for.
part of highlights

// One block's highlights: those that have been added up, and those that are still in the queue.
pub spec data Backlog { totals: Totals, queued: List<(Glint, u64)> }

spec fn queued_for(index: Int, queue: [Glint], tags: [u64], count: Int) -> List<(Glint, u64)> {
  require count <= queue.size, count <= tags.size
  decreases count

  if count <= 0 { return [] }
  earlier = queued_for(index, queue, tags, count - 1)
  if u16.wrap(tags[count - 1]) == index {
    earlier + [(queue[count - 1], tags[count - 1])]
  } else {
    earlier
  }
}

spec fn light_of(queued: [(Glint, u64)], channel: Int, k: Int, style: Style) -> Int {
  require 0 <= channel < 3, 0 <= k < lanes.count
  claim result >= 0

  (glint, tag) = queued.last() else return 0
  light_of(queued[..queued.size - 1], channel, k, style)
    + glint_share(glint.mirrored[k], glint.arriving[k], power_in(tag, channel), style)
}

proof fn queued_ignores_the_rest(
  index: Int,
  queue: [Glint],
  tags: [u64],
  other_queue: [Glint],
  other_tags: [u64],
  count: Int,
) {
  require count <= queue.size,
    count <= tags.size,
    count <= other_queue.size,
    count <= other_tags.size
  require every at in 0..count { queue[at] == other_queue[at] and tags[at] == other_tags[at] }
  decreases count
  claim queued_for(index, queue, tags, count) == queued_for(index, other_queue, other_tags, count)

  if count > 0 {
    queued_ignores_the_rest(index, queue, tags, other_queue, other_tags, count - 1)
  }
}
