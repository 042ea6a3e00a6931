import random
import ./hall { Hall, Seat }
import ./section { Patch }

data PlainPatch { block: Size, changed: u64, shades: [Shade; lanes] }
data PlainDot { seat: Int, rgb: [Int; 3] }

const unlit_rgb = [0x18, 0x18, 0x20]

fn plain_dots(patches: [PlainPatch]) -> List<PlainDot> {
  var dots = List<PlainDot>()
  for patch in patches {
    for lane, shade in patch.shades {
      if (patch.changed >> lane) & 1 == 0 { continue }
      var rgb = [Int(shade) / 1024 * 8, Int(shade) / 32 % 32 * 8, Int(shade) % 32 * 8]
      for channel, edit light in rgb { light = max(light, unlit_rgb[channel]) }
      dots.push(PlainDot { seat: patch.block * lanes + lane, rgb })
    }
  }

  dots
}

// Draws a dot at a time, with the finest levels that leave at most 254 boxes in use.
fn plain_draw(view: Canvas, dots: [PlainDot]) -> (gif.Palette, List<u8>) {
  for levels in [32, 20, 13, 9, 7, 6] {
    var boxes = Map<List<Int>, List<PlainDot>>(), picture = view.blank_picture()
    var indexes = Map<List<Int>, Int>()
    for dot in dots {
      var index = 1
      if dot.rgb != unlit_rgb {
        box = dot.rgb.map(light => light * levels / 256)
        index = indexes.get_or_insert(box, 2 + boxes.size)
        boxes.get_or_insert(box, []).push(dot)
      }

      for offset in view.dot { picture[view.corners[dot.seat] + offset] = u8.wrap(index) }
    }

    if boxes.size > 254 { continue }
    var colors = [u32(0); 256]
    colors[1] = 0x181820
    for box, members in boxes {
      index = indexes.get(box) else panic("each box has one")
      for channel in 0..3 {
        colors[index] =
          colors[index] * 256 + u32(members.sum(dot => dot.rgb[channel]) / members.size)
      }
    }

    return (colors, picture)
  }

  panic("six levels fit")
}

// Its seats are in a thin strip, so that their dots are small and often overlap.
fn strip_view(depth: F64) -> Canvas {
  var rng = random.new(1)
  seats = List.filled_by(640, index => {
    Seat { name: "s{index}", x: rng.float() * 480.0, y: rng.float() * depth }
  })

  Canvas(Hall { seats, transmitters: [] })
}

fn any_patches(edit rng: random.Rng, shade_bits: u16) -> List<PlainPatch> {
  List.filled_by(10, block => {
    var patch = PlainPatch { block, changed: 0, shades: [0; lanes] }
    for lane, edit shade in patch.shades { shade = u16(rng.below(shade_count)) & shade_bits }
    for lane in 0..lanes { patch.changed |= u64(rng.chance(0.8)) << lane }
    patch
  })
}

fn strips_of(patches: [PlainPatch]) -> List<Strip> {
  patches.chunks(4).map(some_patches => Strip {
    patches: some_patches.map(each => Patch { block: each.block, changed: each.changed }),
    shades: some_patches.map(each => each.shades),
  }) + [Strip {}]
}

test "a frame is drawn as a plain painter would, whatever its dots' size and its count of colors" {
  (depth, dot_size) = each((3.0, 1), (10.0, 4), (24.0, 9), (44.0, 12))
  view = strip_view(depth)
  expect view.dot.size == dot_size
  var rng = random.new(2), picture = view.blank_picture()
  patches = any_patches(edit rng, each(0x1ce7, 0x0067, 0x03ff, 0x7fff))
  palette = draw(view, strips_of(patches), edit picture)
  expect (palette, picture) == plain_draw(view, plain_dots(patches))
}

test "a reel's frames come in order, and all but the show's first are overlays" {
  view = strip_view(3.0)
  var rng = random.new(3), expected = List<u8>()
  frames =
    [1, 0, 1, 1, 1, 1].map(count => if count == 0 { [] } else { any_patches(edit rng, 0x63) })
  first = each(0, 8)
  for number, patches in frames {
    (palette, drawn) = plain_draw(view, plain_dots(patches))
    codes = lzw.codes_of(drawn)
    gif.add_frame(edit expected, view.extent, palette, codes, 4, is_overlay: first + number > 0)
  }

  movie = Film(view)
  var easel = movie.new_easel()
  expect movie.frames(Reel { first, frames: frames.map(patches => strips_of(patches)) }, edit easel)
      .flatten()
    == expected
}
