import random

// A plain LZW reader, as the GIF89a specification describes it.
fn expand(bytes: [u8]) -> List<u8> {
  var pixels = List<u8>(), strings = List<List<u8>>(), previous = List<u8>(), at = 0, width = 9
  loop {
    var code = 0
    for bit in 0..width {
      code += Int((bytes[(at + bit) / 8] >> ((at + bit) % 8)) & 1) << bit
    }

    at += width
    if code == 257 { break }
    if code == 256 {
      strings = List.filled_by(258, pixel => [u8.wrap(pixel)])
      (previous, width) = ([], 9)
      continue
    }

    expect code <= strings.size
    string = if code < strings.size { copy strings[code] } else { previous + [previous[0]] }
    if not previous.is_empty() and strings.size < 4096 { strings.push(previous + [string[0]]) }
    if strings.size == 1 << width and width < 12 { width += 1 }
    pixels.extend(string)
    previous = string
  }

  expect at.ceil_div(8) == bytes.size
  pixels
}

test "a plain reader gets the pixels back" (first: u8, rest: List<u8>) {
  pixels = [first] + rest
  expect expand(compress(pixels)) == pixels
}

test "that holds for long runs, and as the table fills and is cleared" {
  var rng = random.new(1)
  for colors in [1, 3, 256] {
    pixels = List.filled_by(40_000, _ => u8(rng.below(colors)))
    expect expand(compress(pixels)) == pixels
  }
}

test "it holds when the pixels end just as the codes get wider" {
  for size in 252..260 {
    pixels = List.filled_by(size, pixel => u8.wrap(pixel))
    expect expand(compress(pixels)) == pixels
  }
}
