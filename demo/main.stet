// Carries a torch past a brick wall, where a slime is hiding, and then shows the same wall by
// flashlight, at dawn, as a cartoon, with bands that round up and with shadows. It saves each frame
// in frames/, as a BMP file.
import io
import lighting { Light, Style, Surface, Wall }
import ./art { Art }

const width = 640
const height = 360
const slime_left = 400
const slime_top = 304

fn torch(x: Int) -> Light {
  Light.lamp(x, 220, radius: 330, height: 45, color: [255, 190, 110], intensity: 260)
}

fn main() {
  (wall, slime) = (art.wall(width, height), art.slime(56))
  io.make_folders("frames")

  night = Style { ambient: [36, 44, 72], shine: 15 }
  for step in 0..3 {
    shoot("torch-{step}", wall, slime, [torch(60 + 160 * step)], night)
  }

  flashlight =
    Light.cone(30, 40, 900, aim: 30.0, spread: 40.0, softness: 60, height: 130, intensity: 300)
  alarm = Light.lamp(540, 70, 170, color: [255, 40, 60], intensity: 220)
  shoot("flashlight", wall, slime, [flashlight, alarm], night)

  sun = Light.sun(from: 215.0, elevation: 24.0, color: [255, 214, 170], intensity: 130)
  shoot("dawn", wall, slime, [sun], Style { ambient: [60, 70, 104], shine: 30, polish: 16 })

  magic = Light.lamp(540, 230, 220, height: 90, color: [70, 150, 255], intensity: 130)
  candle = Light.lamp(220, 190, 300, height: 160, color: [255, 200, 120], intensity: 120)
  shoot("cartoon", wall, slime, [candle, magic], Style { ..night, bands: 4 })

  // With the bands rounded up, the lantern fills its circle, and the guard's cone shows all that it
  // covers.
  lantern = Light.lamp(140, 220, 130, color: [255, 200, 120], intensity: 150)
  guard = Light.cone(610, 20, 400, aim: 122.0, spread: 40.0, color: [200, 230, 255], intensity: 150)
  shoot("rounded-up", wall, slime, [lantern, guard], Style { ..night, bands: 4, rounds_up: true })

  // The torch is where it gave the slime away, but now only its edge shows past a pillar.
  var room = Room { backdrop: wall }
  room.add_prop(art.stone(41, 17), 392, 246, tall: 4096)
  room.add_prop(art.crate(37), 250, 150, tall: 18)
  room.add_wall(480, 40, 150)
  room.add_wall(480, 190, 230)
  shoot("shadows", room.backdrop, slime, [torch(380)], night, room.walls)
}

// The package doesn't draw walls, so each thing that casts a shadow is also painted.
data Room { backdrop: Art, walls: List<Wall> = [] }

fn Room.add_prop(edit self, picture: Art, left: Int, top: Int, tall: Int) {
  @backdrop.paste(picture, left, top)
  @walls.extend(outline(left, top, picture.width - 1, picture.height - 1, tall))
}

// A wall has no thickness, so it's painted to both sides of its line, and the far side is in
// shadow.
fn Room.add_wall(edit self, x: Int, top: Int, bottom: Int) {
  @backdrop.paste(art.stone(9, bottom - top + 1), x - 4, top)
  @walls.push(Wall(x, top, x, bottom))
}

// One-way walls that go clockwise around a rectangle, so that its shadow starts behind it.
fn outline(left: Int, top: Int, across: Int, down: Int, tall: Int) -> List<Wall> {
  (right, bottom) = (left + across, top + down)
  [
    Wall(left, top, right, top, tall, one_way: true),
    Wall(right, top, right, bottom, tall, one_way: true),
    Wall(right, bottom, left, bottom, tall, one_way: true),
    Wall(left, bottom, left, top, tall, one_way: true),
  ]
}

// Lights the wall and the slime as two layers, and says whether a guard would spot the slime.
fn shoot(name: Str, wall: Art, slime: Art, lights: [Light], style: Style, walls: [Wall] = []) {
  backdrop = Surface(wall.width, wall.height, wall.colors, wall.normals)
  character = Surface(slime.width, slime.height, slime.colors, slime.normals, slime_left, slime_top)

  var frame = lighting.render(backdrop, lights, style, walls)
  wet = Style { ..style, shine: 80, polish: 12 }
  draw_over(edit frame, character, lighting.render(character, lights, wet, walls))
  io.save("frames/{name}.bmp", bmp(frame))

  level =
    lighting.brightness(character, lights, style, walls) else panic("the slime is transparent")
  Console.print("{name}: the slime is {if level < 100 { "hidden" } else { "seen" }} ({level}/255)")
}

// Blends a lit sprite onto the frame.
fn draw_over(edit frame: [u8], sprite: Surface, lit: [u8]) {
  for y in 0..sprite.height {
    for x in 0..sprite.width {
      pixel = lit[4 * (y * sprite.width + x)..][..4]
      alpha = Int(pixel[3])
      at = 4 * ((sprite.top + y) * width + sprite.left + x)
      for channel in 0..3 {
        blend = alpha * pixel[channel] + (255 - alpha) * frame[at + channel]
        frame[at + channel] = u8(blend / 255)
      }
    }
  }
}

// A BMP file has 54 bytes of headers, and then blue, green, red and a spare byte for each pixel,
// from the bottom row up.
fn bmp(frame: [u8]) -> List<u8> {
  var file = copy "BM".bytes
  planes_and_depth = 1 + (32 << 16)
  for field in [54 + frame.size, 0, 54, 40, width, height, planes_and_depth, 0, 0, 0, 0, 0, 0] {
    file.put_le32(u32(field))
  }

  for y in reverse 0..height {
    for pixel in frame[4 * width * y..][..4 * width].chunks(4) {
      file.extend([pixel[2], pixel[1], pixel[0], 0])
    }
  }

  file
}
