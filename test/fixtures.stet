// Pieces of a level that the tests and the benchmarks both build.
import lighting { Wall }

// A normal map whose pixels all face the viewer.
pub fn flat_normals(pixels: Int) -> List<u8> {
  List.filled_by(4 * pixels, at => if at % 4 < 2 { u8(128) } else { u8(255) })
}

// A wall from each corner to the next, which leaves the last corner and the first apart.
pub fn open_path(corners: [(Int, Int)], height: Int = 4096, one_way: Bool = false) -> List<Wall> {
  List.filled_by(corners.size - 1, at => {
    (from, to) = (corners[at], corners[at + 1])
    Wall(from.0, from.1, to.0, to.1, height, one_way)
  })
}

// Like `open_path`, with one more wall that goes back to the first corner.
pub fn closed_loop(corners: [(Int, Int)], height: Int = 4096, one_way: Bool = false) -> List<Wall> {
  open_path(corners + corners[..1], height, one_way)
}
