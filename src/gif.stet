// Writes GIF files: `opening`, then each `frame`, and then `closing`. Frames don't depend on each
// other, so they can be made on different cores.

pub data Extent { width: u16, height: u16 }

// Each pixel is an index into the palette, whose colors are 0xRRGGBB.
pub data Image { palette: [u32; 256], pixels: List<u8> }

pub const closing: [u8; 1] = [0x3b]

const clear_code = 256
const end_code = 257
const code_limit = 4096
const table_bits = 13

pub fn opening(extent: Extent) -> List<u8> {
  var bytes = copy "GIF89a".bytes
  bytes.put_le16(extent.width)
  bytes.put_le16(extent.height)
  bytes.extend([0x70, 0, 0])  // There's no shared palette.
  bytes.extend([0x21, 0xff, 11])
  bytes.extend("NETSCAPE2.0")
  bytes.extend([3, 1, 0, 0, 0])  // It loops forever.
  bytes
}

// If it's an overlay, the frame before shows through wherever a pixel is 0.
pub fn frame(extent: Extent, image: Image, centiseconds: u16, is_overlay: Bool) -> List<u8> {
  require image.pixels.size == Int(extent.width) * extent.height, not image.pixels.is_empty()

  var bytes: List<u8> = [0x21, 0xf9, 4, if is_overlay { 5 } else { 4 }]
  bytes.put_le16(centiseconds)
  bytes.extend([0, 0, 0x2c, 0, 0, 0, 0])
  bytes.put_le16(extent.width)
  bytes.put_le16(extent.height)
  bytes.push(0x87)  // A palette of 256 follows.
  for color in image.palette { bytes.extend(color.be_bytes()[1..]) }
  bytes.push(8)  // the bits in a pixel
  for block in compress(image.pixels).chunks(255) {
    bytes.push(u8(block.size))
    bytes.extend(block)
  }

  bytes.push(0)
  bytes
}

// Packs codes lowest bit first.
type Codes { bytes: List<u8> = [], pending: u64 = 0, pending_bits: Int = 0 }

// A code is just wide enough for the highest that's been given out, which is below `next_code`.
inline fn Codes.put(edit self, code: u32, next_code: u32) {
  @pending |= u64(code) << @pending_bits
  @pending_bits += min((next_code - 1).bit_width(), 12)
  while @pending_bits >= 8 {
    @bytes.push(u8.wrap(@pending))
    @pending >>= 8
    @pending_bits -= 8
  }
}

// LZW. A string is known by its prefix's code and its last pixel, which make a key of 20 bits. An
// entry of the hash table has the key above the string's own code, so the table fits in the cache.
fn compress(pixels: [u8]) -> List<u8> {
  var codes = Codes {}, known = [u32(0); 1 << table_bits]
  var prefix = u32(pixels[0]), next_code = u32(end_code + 1)
  codes.put(clear_code, next_code)
  for pixel in pixels[1..] {
    key = (prefix <<% 8) | u32(pixel)
    var at = (key *% 0x9e37_79b1) >> (32 - table_bits)
    while known[at] != 0 and known[at] >> 12 != key { at = (at + 1) % (1 << table_bits) }
    if known[at] != 0 {
      prefix = known[at] % code_limit
      continue
    }

    codes.put(prefix, next_code)
    prefix = u32(pixel)
    if next_code < code_limit {
      known[at] = (key << 12) | next_code
      next_code += 1
    } else {
      codes.put(clear_code, next_code)
      known.fill(0)
      next_code = end_code + 1
    }
  }

  // A reader gives out a code for the last string too, before it reads the end.
  codes.put(prefix, next_code)
  codes.put(end_code, next_code + 1)
  if codes.pending_bits > 0 { codes.bytes.push(u8(codes.pending)) }
  take codes.bytes
}
