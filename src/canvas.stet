// Draws a hall from above, with a dot for each seat.
import parallel
import splitmix
import ./bands { lanes }
import ./gif { Extent }
import ./lzw
import ./hall { Hall }
import ./section { Outcome }
import ./survey { Survey }

const background = 0x000000
pub const unlit_seat = 0x181820
const out_of_reach = 0x2060ff
const wrong_group = 0xff40ff
const untaught = 0xffffff

// A palette's first color is the background.
pub const unlit_index = 1
pub const first_free_index = 2

pub type Canvas {
  pub readonly extent: Extent,
  // For each seat, the pixel at the top left of its dot. Spare ones fill up the last block.
  pub readonly corners: List<u32>,
  pub readonly dot: List<u32>,  // a dot's pixels, counted from that corner
}

// The picture grows with the crowd, so that seats stay a few pixels apart.
pub fn Canvas.new(venue: Hall) -> Canvas {
  area = venue.area()
  (count, longest) = (F64(venue.seats.size), max(area.width(), area.height()))
  scale = (4.0 * count.sqrt()).clamp(480.0, 2000.0) / max(longest, 1.0)
  spacing = max((area.width() * area.height() / count).sqrt(), longest / count) * scale
  side = (0.7 * spacing).round().to_int_clamped(1, 24)
  border = 8
  width = pixels(area.width() * scale) + side + 2 * border
  height = pixels(area.height() * scale) + side + 2 * border

  var corners = venue.seats.map(seat => {
    (x, y) = (pixels((seat.x - area.left) * scale), pixels((area.top - seat.y) * scale))
    u32((border + y) * width + border + x)
  })

  corners.grow_to(corners.size.round_up(lanes), corners[0])
  var dot = List<u32>()
  for y in 0..side {
    for x in 0..side {
      (across, down) = (2 * x + 1 - side, 2 * y + 1 - side)
      if across * across + down * down <= side * side { dot.push(u32(y * width + x)) }
    }
  }

  Canvas { extent: Extent { width: u16(width), height: u16(height) }, corners, dot }
}

fn pixels(length: F64) -> Int { length.round().to_int() else panic("a hall is finite") }

data Image { palette: gif.Palette, pixels: List<u8> }
data Dot { seat: u32, color: u32 }

pub fn Canvas.blank_picture(self) -> List<u8> {
  List.filled(Int(@extent.width) * @extent.height, u8(0))
}

// Later dots cover earlier ones.
fn Canvas.draw(self, dots: [Dot]) -> Image {
  palette = Palette.finest(dots.map(each => Swatch { color: each.color, count: 1 }))
  var drawn = @blank_picture()
  for each in dots {
    (corner, index) = (@corners[each.seat], palette.index_of(each.color))
    for offset in @dot { drawn[corner + offset] = index }
  }

  Image { palette: palette.colors, pixels: drawn }
}

// A color, and how many dots have it.
pub data Swatch { color: u32, count: u32 }

// Cuts each of red, green and blue into levels, and has a color for each of those boxes that's in
// use. That color is the mean of the box's dots.
pub type Palette { levels: Int, indexes: List<u8>, pub readonly colors: gif.Palette }

pub fn bare_palette() -> gif.Palette {
  var colors = [u32(background); 256]
  colors[unlit_index] = unlit_seat
  colors
}

// Colors are as fine as there's room for.
pub fn Palette.finest(swatches: [Swatch]) -> Palette {
  for levels in [32, 20, 13, 9, 7, 6] { return Palette.of(swatches, levels) else continue }

  panic("six levels a channel make only 216 colors")
}

// Returns none if too many boxes are in use.
fn Palette.of(swatches: [Swatch], levels: Int) -> Palette? {
  var palette = Palette { levels, indexes: List.filled(levels.pow(3), 0), colors: bare_palette() }

  var used = first_free_index, counts = [0; 256], sums = [[0; 3]; 256]
  for each in swatches {
    if each.color == unlit_seat { continue }
    edit index = palette.indexes[box_of(each.color, levels)]
    if index == 0 {
      index = try u8.of(used)
      used += 1
    }

    counts[index] += each.count
    for channel in 0..3 {
      sums[index][channel] += Int((each.color >> (8 * channel)) & 255) * each.count
    }
  }

  for index in first_free_index..used {
    [blue, green, red] = sums[index]
    count = counts[index]
    palette.colors[index] = u32(((red / count) << 16) | ((green / count) << 8) | (blue / count))
  }

  palette
}

pub fn Palette.index_of(self, color: u32) -> u8 {
  if color == unlit_seat { unlit_index } else { @indexes[box_of(color, @levels)] }
}

fn box_of(color: u32, levels: Int) -> Int {
  var box = 0
  for shift in [16, 8, 0] {
    box = box * levels + ((Int((color >> shift) & 255) * levels) >> 8)
  }

  box
}

fn Canvas.still(self, dots: [Dot]) -> List<u8> {
  Image { palette, pixels } = @draw(dots)
  var bytes = gif.opening(@extent)
  gif.add_frame(edit bytes, @extent, palette, lzw.codes_of(pixels), 0, is_overlay: false)
  bytes.extend(gif.closing)
  bytes
}

// Returns a GIF in which a group's seats share a color, and those out of reach are blue.
pub fn Canvas.groups_map(self, found: Survey) -> List<u8> {
  var dots = List<Dot>()
  for group in found.groups {
    // These colors have little blue.
    color = (u32.wrap(splitmix.mix(group.number)) & 0xe0e040) + 0x181828
    for seat in group.seats { dots.push(Dot { seat: u32(seat), color }) }
  }

  for seat in found.unreached { dots.push(Dot { seat: u32(seat), color: out_of_reach }) }
  @still(dots)
}

// Returns a GIF of how each band did. Where dots overlap, the worse one is on top.
pub fn Canvas.errors_map(self, outcomes: [Outcome]) -> List<u8> {
  var dots = List.filled_by(outcomes.size, seat => Dot {
    seat: u32(seat),
    color: error_color(outcomes[seat]),
  })

  // The bits of a float that isn't negative are in the same order as the floats.
  parallel.sort_by_int(edit dots, each => Int(outcomes[each.seat].error.bits()))
  dots.sort_by_int(each => Int(outcomes[each.seat].verdict()))
  @still(dots)
}

fn error_color(outcome: Outcome) -> u32 {
  match outcome.verdict() {
    :in_place => heat(outcome.error)
    :wrong_group => wrong_group
    :untaught => untaught
    :out_of_reach => out_of_reach
  }
}

// Returns a GIF of each seat's blur, which is none if it's out of reach. The worse dot is on top.
pub fn Canvas.blur_map(self, blurs: [F64?]) -> List<u8> {
  var dots = List.filled_by(blurs.size, seat => Dot {
    seat: u32(seat),
    color: if blurs[seat] is some(blur) { heat(blur) } else { out_of_reach },
  })

  parallel.sort_by_int(edit dots, each => Int((blurs[each.seat] else F64.infinity()).bits()))
  @still(dots)
}

fn heat(error: F64) -> u32 {
  if error < 0.02 { return 0x104828 }
  if error < 0.05 { return 0x389038 }
  if error < 0.1 { return 0xe8e030 }
  if error < 0.25 { 0xff9020 } else { 0xff2020 }
}
