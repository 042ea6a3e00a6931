// Writes GIF files: `opening`, then `add_frame` for each frame, and then `closing`. Frames don't
// depend on each other, so they can be made on different cores.

pub data Extent { width: u16, height: u16 }

// A pixel is an index into these colors, which are 0xRRGGBB.
pub type Palette = [u32; 256]

pub const closing: [u8; 1] = [0x3b]

pub fn opening(extent: Extent) -> List<u8> {
  var bytes = copy "GIF89a".bytes
  bytes.put_le16(extent.width)
  bytes.put_le16(extent.height)
  bytes.extend([0x70, 0, 0])  // There's no shared palette.
  bytes.extend([0x21, 0xff, 11])
  bytes.extend("NETSCAPE2.0")
  bytes.extend([3, 1, 0, 0, 0])  // It loops forever.
  bytes
}

pub fn frame_size(codes: [u8]) -> Int { 20 + 3 * 256 + codes.size + codes.size.ceil_div(255) }

// Adds a frame whose pixels `lzw` has turned into `codes`. If it's an overlay, the frame before
// shows through wherever a pixel is 0.
pub fn add_frame(
  edit bytes: List<u8>,
  extent: Extent,
  palette: Palette,
  codes: [u8],
  centiseconds: u16,
  is_overlay: Bool,
) {
  bytes.extend([0x21, 0xf9, 4, if is_overlay { 5 } else { 4 }])
  bytes.put_le16(centiseconds)
  bytes.extend([0, 0, 0x2c, 0, 0, 0, 0])
  bytes.put_le16(extent.width)
  bytes.put_le16(extent.height)
  bytes.push(0x87)  // A palette of 256 follows.
  for color in palette { bytes.extend(color.be_bytes()[1..]) }
  bytes.push(8)  // the bits in a pixel
  for block in codes.chunks(255) {
    bytes.push(u8(block.size))
    bytes.extend(block)
  }

  bytes.push(0)
}
