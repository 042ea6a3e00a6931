import random

// A plain LZW reader, as the GIF89a specification describes it.
fn expand(bytes: [u8]) -> List<u8> {
  var pixels = List<u8>(), strings = List<List<u8>>(), previous = List<u8>(), at = 0, width = 9
  loop {
    var code = 0
    for bit in 0..width {
      code += Int((bytes[(at + bit) / 8] >> ((at + bit) % 8)) & 1) << bit
    }

    at += width
    if code == 257 { break }
    if code == 256 {
      strings = List.filled_by(258, pixel => [u8.wrap(pixel)])
      (previous, width) = ([], 9)
      continue
    }

    expect code <= strings.size
    string = if code < strings.size { copy strings[code] } else { previous + [previous[0]] }
    if not previous.is_empty() and strings.size < 4096 { strings.push(previous + [string[0]]) }
    if strings.size == 1 << width and width < 12 { width += 1 }
    pixels.extend(string)
    previous = string
  }

  expect at.ceil_div(8) == bytes.size
  pixels
}

// A plain coder, which takes a pixel at a time.
fn plain_codes(pixels: [u8]) -> List<u8> {
  var bits = List<Int>(), known = Map<(Int, u8), Int>(), prefix = Int(pixels[0])
  add_bits(edit bits, 256, 258)
  for pixel in pixels[1..] {
    if known.get((prefix, pixel)) is some(code) {
      prefix = code
      continue
    }

    next_code = 258 + known.size
    add_bits(edit bits, prefix, next_code)
    if next_code < 4096 {
      known[(prefix, pixel)] = next_code
    } else {
      add_bits(edit bits, 256, next_code)
      known = Map()
    }

    prefix = pixel
  }

  add_bits(edit bits, prefix, 258 + known.size)
  add_bits(edit bits, 257, 259 + known.size)
  var bytes = List.filled(bits.size.ceil_div(8), u8(0))
  for at, bit in bits { bytes[at / 8] |= u8(bit << (at % 8)) }
  bytes
}

fn add_bits(edit bits: List<Int>, code: Int, next_code: Int) {
  for bit in 0..min((next_code - 1).bit_width(), 12) { bits.push((code >> bit) & 1) }
}

// The coder has already had these in the other order, and mustn't be any the worse for it.
fn compressed(pictures: [List<u8>]) -> List<List<u8>> {
  var coder = Coder(), codes = List<List<u8>>()
  for lot in [pictures.reversed(), copy pictures] {
    for pixels in lot {
      var picture = copy pixels
      coder.add(edit picture)
      expect picture.all(pixel => pixel == 0)
    }

    codes = coder.finish(all => all.map(bytes => copy bytes))
  }

  codes
}

// Has runs of a few colors or of many, with short and long stretches of zeros between them.
fn any_picture(edit rng: random.Rng, size: Int) -> List<u8> {
  (colors, longest_gap) = ([2, 9, 256][rng.below(3)], [1, 200, 3000][rng.below(3)])
  var pixels = List<u8>()
  while pixels.size < size {
    pixels.grow_by(rng.below(longest_gap), 0)
    for _ in 0..rng.below(300) { pixels.grow_by(1 + rng.below(3), u8(rng.below(colors))) }
  }

  pixels.truncate(size)
  pixels
}

test "pictures that take turns get a plain coder's codes" (seed: u64) {
  var rng = random.new(seed)
  pictures = List.filled_by(1 + rng.below(4), _ => any_picture(edit rng, 1 + rng.below(3000)))
  expect compressed(pictures) == pictures.map(pixels => plain_codes(pixels))
}

test "so do pictures that fill their dictionaries" {
  var rng = random.new(each(0..3))
  pictures = List.filled_by(4, _ => any_picture(edit rng, 30_000))
  expect compressed(pictures) == pictures.map(pixels => plain_codes(pixels))
}

// This noise fills a dictionary at about its 3,950th pixel.
test "a dictionary may fill up just before, in or just after a stretch of zeros" {
  var rng = random.new(2)
  noise = List.filled_by(3990, _ => u8(1 + rng.below(255)))
  size = 3910 + 12 * each(0..6)
  pictures = List.filled_by(4, k => noise[..size + 3 * k] + List.filled(200, u8(0)) + noise[..k])
  expect compressed(pictures) == pictures.map(pixels => plain_codes(pixels))
}

test "a plain reader gets the pixels back" (first: u8, rest: List<u8>) {
  pixels = [first] + rest
  expect expand(compressed([pixels])[0]) == pixels
}

test "that holds for long runs, and as the table fills and is cleared" {
  var rng = random.new(1)
  for colors in [1, 3, 256] {
    pixels = List.filled_by(40_000, _ => u8(rng.below(colors)))
    expect expand(compressed([pixels])[0]) == pixels
  }
}

test "it holds when the pixels end just as the codes get wider" {
  for size in 252..260 {
    pixels = List.filled_by(size, pixel => u8.wrap(pixel))
    expect expand(compressed([pixels])[0]) == pixels
  }
}
