// Draws a hall from above, with a dot for each seat.
import parallel
import splitmix
import ./gif { Extent }
import ./lzw { Squeezed }
import ./hall { Hall }
import ./rehearsal { Outcome, frame_ms }
import ./survey { Survey }

const background = 0x000000
const unlit_seat = 0x181820
const out_of_reach = 0x2060ff
const wrong_group = 0xff40ff
const untaught = 0xffffff

// A palette's first color is the background.
const unlit_index = 1
const first_free_index = 2

pub type Canvas {
  pub readonly extent: Extent,
  corners: List<u32>,  // for each seat, the pixel at the top left of its dot
  dot: List<u32>,      // a dot's pixels, counted from that corner
}

// The picture grows with the crowd, so that seats stay a few pixels apart.
pub fn Canvas.new(venue: Hall) -> Canvas {
  area = venue.area()
  (count, longest) = (F64(venue.seats.size), max(area.width(), area.height()))
  scale = (4.0 * count.sqrt()).clamp(480.0, 2000.0) / max(longest, 1.0)
  spacing = max((area.width() * area.height() / count).sqrt(), longest / count) * scale
  side = (0.7 * spacing).round().to_int_clamped(1, 24)
  border = 8
  width = pixels(area.width() * scale) + side + 2 * border
  height = pixels(area.height() * scale) + side + 2 * border

  corners = venue.seats.map(seat => {
    (x, y) = (pixels((seat.x - area.left) * scale), pixels((area.top - seat.y) * scale))
    u32((border + y) * width + border + x)
  })

  var dot = List<u32>()
  for y in 0..side {
    for x in 0..side {
      (across, down) = (2 * x + 1 - side, 2 * y + 1 - side)
      if across * across + down * down <= side * side { dot.push(u32(y * width + x)) }
    }
  }

  Canvas { extent: Extent { width: u16(width), height: u16(height) }, corners, dot }
}

fn pixels(length: F64) -> Int { length.round().to_int() else panic("a hall is finite") }

data Image { palette: gif.Palette, pixels: List<u8> }
data Dot { seat: u32, color: u32 }

// Later dots cover earlier ones. Colors are as fine as a palette has room for.
fn Canvas.draw(self, dots: [Dot]) -> Image {
  for levels in [32, 20, 13, 9, 7, 6] {
    palette = Palette.of(dots, levels) else continue
    var drawn = List.filled(Int(@extent.width) * @extent.height, u8(0))
    for each in dots {
      (corner, index) = (@corners[each.seat], palette.index_of(each.color))
      for offset in @dot { drawn[corner + offset] = index }
    }

    return Image { palette: palette.colors, pixels: drawn }
  }

  panic("six levels a channel make only 216 colors")
}

// Cuts each of red, green and blue into levels, and has a color for each of those boxes that's in
// use. That color is the mean of the box's dots.
data Palette { levels: Int, indexes: List<u8>, colors: [u32; 256] }

// Returns none if too many boxes are in use.
fn Palette.of(dots: [Dot], levels: Int) -> Palette? {
  var palette = Palette {
    levels,
    indexes: List.filled(levels.pow(3), 0),
    colors: [background; 256],
  }

  var used = first_free_index, counts = [0; 256], sums = [[0; 3]; 256]
  palette.colors[unlit_index] = unlit_seat
  for each in dots {
    if each.color == unlit_seat { continue }
    edit index = palette.indexes[box_of(each.color, levels)]
    if index == 0 {
      index = try u8.of(used)
      used += 1
    }

    counts[index] += 1
    for channel in 0..3 { sums[index][channel] += (each.color >> (8 * channel)) & 255 }
  }

  for index in first_free_index..used {
    [blue, green, red] = sums[index]
    count = counts[index]
    palette.colors[index] = u32(((red / count) << 16) | ((green / count) << 8) | (blue / count))
  }

  palette
}

fn Palette.index_of(self, color: u32) -> u8 {
  if color == unlit_seat { unlit_index } else { @indexes[box_of(color, @levels)] }
}

fn box_of(color: u32, levels: Int) -> Int {
  var box = 0
  for shift in [16, 8, 0] {
    box = box * levels + ((Int((color >> shift) & 255) * levels) >> 8)
  }

  box
}

fn Canvas.still(self, dots: [Dot]) -> List<u8> {
  var image = @draw(dots), bytes = gif.opening(@extent)
  codes = lzw.compress([Squeezed.lift(edit image.pixels)])
  gif.add_frame(edit bytes, @extent, image.palette, codes[0], 0, is_overlay: false)
  bytes.extend(gif.closing)
  bytes
}

// Returns a GIF in which a group's seats share a color, and those out of reach are blue.
pub fn Canvas.groups_map(self, found: Survey) -> List<u8> {
  var dots = List<Dot>()
  for group in found.groups {
    // These colors have little blue.
    color = (u32.wrap(splitmix.mix(group.number)) & 0xe0e040) + 0x181828
    for seat in group.seats { dots.push(Dot { seat: u32(seat), color }) }
  }

  for seat in found.unreached { dots.push(Dot { seat: u32(seat), color: out_of_reach }) }
  @still(dots)
}

// Returns a GIF of how each band did. Where dots overlap, the worse one is on top.
pub fn Canvas.errors_map(self, outcomes: [Outcome]) -> List<u8> {
  var dots = List.filled_by(outcomes.size, seat => Dot {
    seat: u32(seat),
    color: error_color(outcomes[seat]),
  })

  dots.sort_by(each => (Int(outcomes[each.seat].verdict()), outcomes[each.seat].error))
  @still(dots)
}

fn error_color(outcome: Outcome) -> u32 {
  match outcome.verdict() {
    :in_place => heat(outcome.error)
    :wrong_group => wrong_group
    :untaught => untaught
    :out_of_reach => out_of_reach
  }
}

fn heat(error: F64) -> u32 {
  if error < 0.02 { return 0x104828 }
  if error < 0.05 { return 0x389038 }
  if error < 0.1 { return 0xe8e030 }
  if error < 0.25 { 0xff9020 } else { 0xff2020 }
}

// Returns the GIF frames for some lists of seats' colors. `before` is the list that came before
// them, if any did. Only the seats that have changed are drawn, which makes the file much smaller.
pub fn Canvas.film(self, before: [u32]?, frames: [List<u32>]) -> List<List<u8>> {
  parallel.filled_by(frames.size.ceil_div(lzw.together), batch => {
    first = batch * lzw.together
    var palettes = List<gif.Palette>(), pictures = List<Squeezed>(), bytes = List<u8>()
    for index in first..min(first + lzw.together, frames.size) {
      previous: [u32]? = if index == 0 { before } else { frames[index - 1] }
      var image = @draw(changes(previous, frames[index]))
      palettes.push(image.palette)
      pictures.push(Squeezed.lift(edit image.pixels))
    }

    for index, codes in lzw.compress(pictures) {
      is_overlay = first + index > 0 or before is not none
      gif.add_frame(edit bytes, @extent, palettes[index], codes, frame_ms / 10, is_overlay)
    }

    bytes
  })
}

fn changes(previous: [u32]?, colors: [u32]) -> List<Dot> {
  var dots = List<Dot>()
  for seat, color in colors {
    if previous is some(before) and (before[seat] ^ color) & 0xf8f8f8 == 0 { continue }
    dots.push(Dot { seat: u32(seat), color: lit_seat(color) })
  }

  dots
}

// A band's light never makes its seat darker than an unlit one.
fn lit_seat(color: u32) -> u32 {
  var seen = u32(0)
  for channel in [u32(0xf80000), 0x00f800, 0x0000f8] {
    seen |= max(color & channel, unlit_seat & channel)
  }

  seen
}
