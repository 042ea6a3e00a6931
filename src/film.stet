// Draws the show. Only the seats that have changed are in a frame, which makes the file much
// smaller.
import ./bands { lanes }
import ./bits
import ./canvas { Canvas, Palette, Swatch, first_free_index, unlit_index, unlit_seat }
import ./gif
import ./lzw { Coder }
import ./rehearsal { Reel }
import ./section { Shade, Strip, shade_count }
import ./timeline { frame_ms }

pub type Film {
  view: read Canvas,
  no_change: List<u8>,  // the codes of a frame in which no seat has changed
}

pub fn Film.new(view: Canvas) -> Film {
  Film { view, no_change: lzw.codes_of(view.blank_picture()) }
}

// The memory that a core draws in, and keeps from one reel to the next.
pub type Easel { picture: List<u8>, coder: Coder }

pub fn Film.new_easel(self) -> Easel { Easel { picture: @view.blank_picture(), coder: Coder() } }

// Returns a reel's GIF frames, a few to each list.
pub fn Film.frames(self, reel: Reel, edit easel: Easel) -> List<List<u8>> {
  var lots = List<List<u8>>(), palettes = List<gif.Palette?>()
  for index, strips in reel.frames {
    if strips.all(strip => strip.patches.is_empty()) {
      palettes.push(none)
    } else {
      palettes.push(draw(@view, strips, edit easel.picture))
      easel.coder.add(edit easel.picture)
    }

    if easel.coder.has_room() and index + 1 < reel.frames.size { continue }
    first = reel.first + index + 1 - palettes.size
    lots.push(easel.coder.finish(codes => @join(first, palettes, codes)))
    palettes.clear()
  }

  lots
}

// Returns the frames from `first` on. Only those in which a seat changed have a palette and codes.
fn Film.join(self, first: Int, palettes: [gif.Palette?], codes: [[u8]]) -> List<u8> {
  var bytes = List<u8>(), drawn = 0
  unchanged_size = (palettes.size - codes.size) * gif.frame_size(@no_change)
  bytes.reserve(unchanged_size + codes.sum(each => gif.frame_size(each)))
  for index, palette in palettes {
    pixels: [u8] = if palette is none { @no_change } else { codes[drawn] }
    drawn += Int(palette is not none)
    colors = palette else canvas.bare_palette()
    gif.add_frame(
      edit bytes,
      @view.extent,
      colors,
      pixels,
      frame_ms / 10,
      is_overlay: first + index > 0,
    )
  }

  bytes
}

// A band's light never makes its seat darker than an unlit one.
fn lit_seat(shade: Shade) -> u32 {
  var seen = u32(0)
  for channel in 0..3 {
    light = u32((shade >> (5 * channel)) & 31) << 3
    seen |= max(light, (unlit_seat >> (8 * channel)) & 255) << (8 * channel)
  }

  seen
}

// A frame's palette, with the index for each shade that it has had so far, and 0 for the others.
type Inks {
  indexes: [u8; shade_count] = [0; shade_count],
  colors: gif.Palette = canvas.bare_palette(),
  used: Int = first_free_index,
}

// Gives a shade just its own color. Returns none if the palette has no room for that.
fn Inks.add(edit self, shade: Shade) -> u8? {
  color = lit_seat(shade)
  seen = section.shade_of(u16(color >> 16), u16((color >> 8) & 255), u16(color & 255))
  if color == unlit_seat {
    @indexes[seen] = unlit_index
  } else if @indexes[seen] == 0 {
    @indexes[seen] = try u8.of(@used)
    @colors[@used] = color
    @used += 1
  }

  @indexes[shade] = @indexes[seen]
  @indexes[seen]
}

// Makes a palette that has room for all the strips' shades, by letting the nearest share a color.
fn Inks.share(edit self, strips: [Strip]) {
  var counts = List.filled(shade_count, u32(0)), shades = List<Shade>()
  edit count_of = counts[..shade_count]
  for strip in strips {
    for at, patch in strip.patches {
      row = strip.shades[at]
      for lane in bits.of(patch.changed) {
        shade = row[lane]
        if count_of[shade] == 0 { shades.push(shade) }
        count_of[shade] += 1
      }
    }
  }

  swatches = shades.map(shade => Swatch { color: lit_seat(shade), count: count_of[shade] })
  palette = Palette.finest(swatches)
  for at, shade in shades { @indexes[shade] = palette.index_of(swatches[at].color) }
  @colors = palette.colors
}

// Most frames have room for every color, and take one pass.
fn draw(view: Canvas, strips: [Strip], edit picture: [u8]) -> gif.Palette {
  var inks = Inks {}
  if not paint(view, strips, edit inks, edit picture) {
    inks.share(strips)
    if not paint(view, strips, edit inks, edit picture) { panic("every shade has an index") }
  }

  inks.colors
}

// Returns false if it stopped for want of room in the palette.
fn paint(view: Canvas, strips: [Strip], edit inks: Inks, edit picture: [u8]) -> Bool {
  width = Int(view.extent.width)
  match view.dot.size {
    // Small dots are squares, and are the ones that a large hall has.
    1 => each_dot(view, strips, edit inks, (corner, index) => { picture[corner] = index })
    4 => each_dot(view, strips, edit inks, (corner, index) => {
      picture.store_le16(corner + width, u16(index) * 257)
      picture.store_le16(corner, u16(index) * 257)
    })
    9 => each_dot(view, strips, edit inks, (corner, index) => {
      for start in [corner + 2 * width, corner + width, corner] {
        picture[start + 2] = index
        picture.store_le16(start, u16(index) * 257)
      }
    })
    else => each_dot(view, strips, edit inks, (corner, index) => {
      for offset in view.dot { picture[corner + offset] = index }
    })
  }
}

inline fn each_dot(view: Canvas, strips: [Strip], edit inks: Inks, put: fn(Int, u8)) -> Bool {
  for strip in strips {
    for at, patch in strip.patches {
      row = strip.shades[at]
      corners = view.corners.chunk(patch.block, lanes)
      for lane in bits.of(patch.changed) {
        shade = row[lane]
        var index = inks.indexes[shade]
        if index == 0 { index = inks.add(shade) else return false }
        put(corners[lane], index)
      }
    }
  }

  true
}
