// Draws the show. Only the seats that have changed are in a frame, which makes the file much
// smaller.
import ./bands { lanes }
import ./bits
import ./canvas { Canvas, Palette, Swatch, first_free_index, unlit_index, unlit_seat }
import ./gif
import ./lzw { Squeezed }
import ./rehearsal { Patch, Reel, Shade, frame_ms, shade_count }

pub type Film {
  view: read Canvas,
  unchanged: List<u8>,  // the frame in which no seat has changed
}

pub fn Film.new(view: Canvas) -> Film {
  var picture = view.blank_picture(), unchanged = List<u8>()
  codes = lzw.compress([Squeezed.lift(edit picture)])[0]
  gif.add_frame(edit unchanged, view.extent, canvas.bare_palette(), codes, frame_ms / 10, true)
  Film { view, unchanged }
}

// Returns a reel's GIF frames.
pub fn Film.frames(self, reel: Reel) -> List<u8> {
  var bytes = List<u8>(), picture = List<u8>(), number = reel.first
  for frames in reel.frames.chunks(lzw.together) {
    var palettes = List<gif.Palette>(), pictures = List<Squeezed>()
    for patches in frames {
      if patches.is_empty() { continue }
      if picture.is_empty() { picture = @view.blank_picture() }
      palettes.push(draw(@view, patches, edit picture))
      pictures.push(Squeezed.lift(edit picture))
    }

    codes = lzw.compress(pictures)
    var drawn = 0
    for patches in frames {
      if patches.is_empty() {
        bytes.extend(@unchanged)
      } else {
        is_overlay = number > 0
        gif.add_frame(
          edit bytes,
          @view.extent,
          palettes[drawn],
          codes[drawn],
          frame_ms / 10,
          is_overlay,
        )
        drawn += 1
      }

      number += 1
    }
  }

  bytes
}

// A band's light never makes its seat darker than an unlit one.
fn lit_seat(shade: Shade) -> u32 {
  var seen = u32(0)
  for channel in 0..3 {
    light = u32((shade >> (5 * channel)) & 31) << 3
    seen |= max(light, (unlit_seat >> (8 * channel)) & 255) << (8 * channel)
  }

  seen
}

// A frame's palette, with the index for each shade that it has had so far, and 0 for the others.
type Inks {
  indexes: [u8; shade_count] = [0; shade_count],
  colors: gif.Palette = canvas.bare_palette(),
  used: Int = first_free_index,
}

// Gives a shade just its own color. Returns none if the palette has no room for that.
fn Inks.add(edit self, shade: Shade) -> u8? {
  color = lit_seat(shade)
  seen = rehearsal.shade_of(u16(color >> 16), u16((color >> 8) & 255), u16(color & 255))
  if color == unlit_seat {
    @indexes[seen] = unlit_index
  } else if @indexes[seen] == 0 {
    @indexes[seen] = try u8.of(@used)
    @colors[@used] = color
    @used += 1
  }

  @indexes[shade] = @indexes[seen]
  @indexes[seen]
}

// Makes a palette that has room for all the patches' shades, by letting the nearest share a color.
fn Inks.share(edit self, patches: [Patch]) {
  var counts = List.filled(shade_count, u32(0)), shades = List<Shade>()
  edit count_of = counts[..shade_count]
  for patch in patches {
    for lane in bits.of(patch.changed) {
      shade = patch.shades[lane]
      if count_of[shade] == 0 { shades.push(shade) }
      count_of[shade] += 1
    }
  }

  swatches = shades.map(shade => Swatch { color: lit_seat(shade), count: count_of[shade] })
  palette = Palette.finest(swatches)
  for at, shade in shades { @indexes[shade] = palette.index_of(swatches[at].color) }
  @colors = palette.colors
}

// Most frames have room for every color, and take one pass.
fn draw(view: Canvas, patches: [Patch], edit picture: [u8]) -> gif.Palette {
  var inks = Inks {}
  if not paint(view, patches, edit inks, edit picture) {
    inks.share(patches)
    if not paint(view, patches, edit inks, edit picture) { panic("every shade has an index") }
  }

  inks.colors
}

// Returns false if it stopped for want of room in the palette.
fn paint(view: Canvas, patches: [Patch], edit inks: Inks, edit picture: [u8]) -> Bool {
  width = Int(view.extent.width)
  match view.dot.size {
    // Small dots are squares, and are the ones that a large hall has.
    1 => each_dot(view, patches, edit inks, (corner, index) => { picture[corner] = index })
    4 => each_dot(view, patches, edit inks, (corner, index) => {
      picture.store_le16(corner + width, u16(index) * 257)
      picture.store_le16(corner, u16(index) * 257)
    })
    9 => each_dot(view, patches, edit inks, (corner, index) => {
      for start in [corner + 2 * width, corner + width, corner] {
        picture[start + 2] = index
        picture.store_le16(start, u16(index) * 257)
      }
    })
    else => each_dot(view, patches, edit inks, (corner, index) => {
      for offset in view.dot { picture[corner + offset] = index }
    })
  }
}

inline fn each_dot(view: Canvas, patches: [Patch], edit inks: Inks, put: fn(Int, u8)) -> Bool {
  for patch in patches {
    corners = view.corners.chunk(patch.block, lanes)
    for lane in bits.of(patch.changed) {
      shade = patch.shades[lane]
      var index = inks.indexes[shade]
      if index == 0 { index = inks.add(shade) else return false }
      put(corners[lane], index)
    }
  }

  true
}
