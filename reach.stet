// Works out which of a block's pixels a light reaches at all. Near a rim or an edge, that takes
// exact sums, since the light that arrives there is too faint for a 16-bit lane.
part proofs/reach

import masks
import ./blocks { Index, column_of, lane_columns, lane_rows, row_of }
import ./lanes
import ./lights { Beam, Light, max_distance, surely_reaches }
import ./spots { Spot }

// Returns a bit for each lane that the light reaches.
pub inline fn lanes_reached(light: Light, spot: Spot, index: Index) -> u32 {
  claim never panics
  claim if spot.is_near(light) {
    every k in 0..lanes.count {
      has_bit32(result, k)
        == surely_reaches(light, spot.left + column_of(index, k), spot.top + row_of(index, k))
    }
  }

  if light.kind is :sun { return 0xffff_ffff }
  place = light.place()
  corner = ToLamp {
    x: i16.wrap(place.x - spot.left - blocks.left_of(index)),
    y: i16.wrap(place.y - spot.top - blocks.top_of(index)),
  }

  prove every k in 0..lanes.count {
    (x, y) = (spot.left + column_of(index, k), spot.top + row_of(index, k))
    if spot.is_near(light) {
      corner.at_lane(k).is_reached(light) == surely_reaches(light, x, y)
    }
  } by {
    (x, y) = (spot.left + column_of(index, k), spot.top + row_of(index, k))
    if spot.is_near(light) { lane_is_exact(corner.at_lane(k), light, x, y) }
  }

  in_circle = masks.bitmask_x32(k => corner.at_lane(k).is_within(place.radius))
  if light.kind is :lamp { return in_circle }
  beam = light.beam()
  in_circle & masks.bitmask_x32(k => corner.at_lane(k).is_inside(beam))
}

// The way from a pixel to a lamp.
data ToLamp { x: i16, y: i16 }

inline fn ToLamp.at_lane(self, k: masks.Lane32) -> ToLamp {
  ToLamp { x: @x -% lane_columns[k], y: @y -% lane_rows[k] }
}

inline fn ToLamp.dot(self, x: i16, y: i16) -> i32 {
  claim if @x.abs() <= 2 * max_distance { result == Int(@x) * x + Int(@y) * y }

  i32(@x) * i32(x) +% i32(@y) * i32(y)
}

inline fn ToLamp.is_within(self, radius: i32) -> Bool { @dot(@x, @y) < radius *% radius }

inline fn ToLamp.is_inside(self, beam: Beam) -> Bool {
  Beam { first, second, .. } = beam
  margin = (@x.abs() +% @y.abs()) >> 1
  min(@dot(i16(first.x), i16(first.y)), @dot(i16(second.x), i16(second.y))) > i32(margin)
}
