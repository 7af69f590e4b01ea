#!/bin/sh
# Checks which of the package's lines keep a guard in a game's machine code. A build only searches
# briefly for a guard's proof, so an edit anywhere can bring one back, and in a loop that runs for
# each wall, light or block, that slows the frame. `stet check -v` doesn't list a game's.
set -e
if ! command -v objdump > /dev/null || [ "$(uname -sm)" != "Linux x86_64" ]; then
  echo "it needs objdump, on x86-64 Linux" > "$SKIP_FILE"
  exit
fi

work=$(mktemp -d)
trap 'rm -rf "$work"' EXIT

# These are how the lines start. Before you add one, time a game with it as bench/README.md shows.
cat > "$work/allowed" << 'END'
blocks.stet: bytes[start..][..size].copy_from(line[..size])
fast.stet: (colors, in_part) = (surface.colors[start..], within(window, start))
fast.stet: first = start / (4 * surface.width)
highlights.stet: tag = @tags[at]
highlights.stet: add_glint(edit @totals[u16.wrap(tag)], @queue[at], tag, look)
lamps.stet: nearby = stretches[max_offset - Int(first)..][..lanes.count]
lamps.stet: step = 0xffff_ffff / u32(place.radius)
lamps.stet: TileLamp {
light_search.stet: light = batch[group_size * Int(entry >> 16) + masks.first_set_bit(near)]
light_search.stet: Target {
meter.stet: @coverage += other.coverage
meter.stet: @luma += other.luma
meter.stet: u8((total.luma + 500 * total.coverage) / (1000 * total.coverage))
shading.stet: highlights.note(index, tag, lit, look)
shadows.stet: Side(start_x, start_y, -sign * across, -sign * down,
tiles.stet: fn gap(at: Int, first: Int, last: Int) -> Int { max(max(first - at, at - last), 0) }
walk.stet: rows = tile_height * max(32 * startup_pixels / (tile_height * surface.width), 1)
END

# objdump names a line of source, and then lists the instructions that it became.
bench/in_game.sh . "$work/game"
objdump --disassemble --line-numbers "$work/game" |
  awk '/\.stet:[0-9]/ { place = $1 } /stop_for_panic/ { print place }' |
  sed -n 's|.*/games\.lighting/||p' | sort -u |
  while IFS=: read -r file line; do
    echo "$file: $(sed -n "${line}s/^ *//p" "$file")"
  done > "$work/guarded"

test -s "$work/guarded"
if grep -v -F -f "$work/allowed" "$work/guarded"; then
  echo "Those lines have gained a guard in a game's build." >&2
  exit 1
fi
