// GIF's compression, for pictures that are mostly zeros. It writes just the codes that a plain
// coder would, which lzw.tests has, and is quicker in three ways:
// - A long stretch of zeros is crossed a whole code at a time.
// - Other pixels take one lookup each, with no branch to guess.
// - Several pictures take turns, so that one's lookup needn't wait for another's.
import cpu/simd512
import ./bits { Bits }

const clear_code = 256
const end_code = 257
const first_code = 258
const code_limit = 4096

// This many pictures take turns, over a window of this many pixels each.
pub const together = 4
const window = 512

// Zeros that are left out of a picture, just before its pixel `at`. The pixel before is a zero too.
data Gap { at: u32, zeros: u32 }

// A picture on its way through the coder. Its first pixel needs no lookup, so there's a step for
// each of the others.
type Track {
  number: Size = 0,  // how many pictures were given before it
  // These leave out the long stretches of zeros, and go on past the last step to fill its window.
  pixels: List<u8> = [],
  steps: Size = 0,
  gaps: List<Gap> = [],
  gaps_crossed: Size = 0,
  next_stop: Int = 0,  // the steps before the next gap, or else the end
  codes: Codes = Codes {},
}

const chunk = 64

inline fn nonzeros_at(pixels: [u8], at: Size) -> u64 {
  require at + chunk <= pixels.size

  var found = u64(0)
  for k in 0..chunk {
    found |= if pixels[at + k] != 0 { u64(1) << k } else { 0 }
  }

  found
}

// Looks at as many chunks as `starts` has room for. Writes down where each one starts that isn't
// all zeros, and returns how many those are.
simd fn find_lit(picture: [u8], first: Size, edit starts: [u32]) -> Size {
  require (first + starts.size) * chunk <= picture.size <= u32.max_value()

  simd512.enable()
  var count: Size = 0
  for index in first..first + starts.size {
    starts[count] = u32(index * chunk)
    count += Int(nonzeros_at(picture, index * chunk) != 0)
  }

  count
}

// How much of a track is filled, and how much of its picture that has taken.
data Lifted {
  size: Size = 0,
  gap_count: Size = 0,
  taken: Size = 0,
  trailing: Int = 0,  // the zeros that end the last chunk
}

// Moves in the chunks at `starts`. Chunks that are side by side are kept whole, and otherwise a gap
// takes all the zeros between them but one. Which it will be is hard to guess, so both take the
// same steps.
simd fn Track.lift_chunks(
  edit self,
  edit picture: [u8],
  starts: [u32],
  before_these: Lifted,
) -> Lifted {
  simd512.enable()
  @pixels.grow_to(before_these.size + starts.size * (chunk + 1), 0)
  @gaps.grow_to(before_these.gap_count + starts.size, Gap { at: 0, zeros: 0 })
  edit pixels = @pixels[..]
  edit gaps = @gaps[..]
  var size = before_these.size, gap_count = before_these.gap_count
  var taken = before_these.taken, trailing = before_these.trailing
  for start in starts {
    found = nonzeros_at(picture, start)
    is_gap = Int(start > taken)
    (before, after) = (trailing & -is_gap, found.trailing_zeros() & -is_gap)
    size -= before
    pixels[size] = 0
    size += is_gap
    gaps[gap_count] = Gap { at: u32(size), zeros: u32(before + (start - taken) + after - is_gap) }
    gap_count += is_gap

    from = picture[start + after..start + after + chunk]
    var row = [u8(0); chunk]
    for k in 0..chunk { row[k] = from[k] }
    edit to = pixels[size..size + chunk]
    for k in 0..chunk { to[k] = row[k] }
    for k in 0..chunk { picture[start + k] = 0 }
    (size, taken, trailing) = (size + chunk - after, start + chunk, found.leading_zeros())
  }

  Lifted { size, gap_count, taken, trailing }
}

// A picture is lifted this many chunks at a time, so that a track is never much too long.
const chunks_per_lift = 256

fn Track.lift(edit self, edit picture: [u8]) {
  // A chunk is read along with some of the next, so the last whole one is left with the rest.
  chunks = max(picture.size / chunk - 1, 0)
  rest = chunks * chunk
  var lifted = Lifted {}, starts = [u32(0); chunks_per_lift]
  for first in 0..chunks by chunks_per_lift {
    count = find_lit(picture, first, edit starts[..min(chunks - first, chunks_per_lift)])
    lifted = @lift_chunks(edit picture, starts[..count], lifted)
  }

  var size = lifted.size
  @pixels.grow_to(size + 1 + picture.size - rest + window, 0)
  @gaps.truncate(lifted.gap_count)
  if rest > lifted.taken {
    @pixels[size] = 0
    size += 1
    @gaps.push(Gap { at: u32(size), zeros: u32(rest - lifted.taken - 1) })
  }

  @pixels[size..size + picture.size - rest].copy_from(picture[rest..])
  @steps = size + picture.size - rest - 1
  picture[rest..].fill(0)
}

// A string is known by its prefix's code and its last pixel, and its place in the table is that
// code plus the start of a row. There's a row for the strings that end in a zero, and one for those
// that end in two of the same pixel. The rest, which are few, have a row for each pixel. Those rows
// overlap, and a string whose place is taken goes in `spill`.
const table_size = 1 << 16  // The end isn't used, but lets any 16 bits be a place.
const repeats_row = code_limit
const spill_bits = 13

type Pixel = u32 where it <= 255

inline fn row_for(pixel: Pixel) -> u32 { 2 * code_limit + (pixel * 20_251) % (1 << 15) }

// An entry is a string's code plus the tag of its last pixel. A single pixel is its own code, so
// its entry would have zeros in its low bits, and an empty entry can stand for it. So whether or
// not a lookup finds a string, the entry that it reads is the string to go on from.
inline fn tag_of(pixel: Pixel) -> u32 { (pixel << 24) - pixel }

// Returns what to add to an entry to make a key, whose low 16 bits are a place in the table. A
// pixel that has its own row is noted above those, for `prefix_of`.
inline fn probe_of(previous: Pixel, pixel: Pixel) -> u32 {
  own_row = row_for(pixel) | (pixel << 16)
  unless_zero = if pixel == previous { repeats_row } else { own_row }
  (if pixel == 0 { 0 } else { unless_zero }) + previous
}

inline fn prefix_of(key: u32) -> u32 { (key -% row_for((key >> 16) & 255)) % code_limit }

// It's past the limit only until the dictionary is flushed.
type NextCode = Int where first_code <= it <= code_limit + 1

// The strings that one picture has had since its last clear code.
type Dictionary {
  table: [u32; table_size] = [0; table_size],
  spill: [u32; 1 << spill_bits] = [0; 1 << spill_bits],  // a prefix, a pixel and then a code
  spilled: [u16; code_limit] = [0; code_limit],          // the places in `spill` that are in use
  spill_count: Int = 0,
  // The key of each code's string. The prefixes in these are the codes to write.
  keys: [u32; code_limit + 2 * window] = [0; code_limit + 2 * window],
  zero_codes: [u16; code_limit] = [0; code_limit],  // for the strings of zeros, by their length
  most_zeros: Int = 1,
  next_code: NextCode = first_code,
  string: u32 = 0,  // the entry for the pixels that no code has been written for
  probes: [u32; window] = [0; window],
  tags: [u32; window] = [0; window],
}

// Gets ready for the pixels of a window, which come after the one before them.
simd fn Dictionary.look_at(edit self, pixels: [u8]) {
  require pixels.size == window + 1

  simd512.enable()
  for at in 0..window {
    (previous, pixel) = (u32(pixels[at]), u32(pixels[at + 1]))
    @probes[at] = probe_of(previous, pixel)
    @tags[at] = tag_of(pixel)
  }
}

// Takes the window's pixel `at`. `string` and `next_code` stand in for the fields, so that they can
// be in registers. Returns the code of the string that ends there, or more than any code if the
// dictionary is full or the place has another pixel's string.
inline fn Dictionary.step(edit self, at: Int, edit string: u32, edit next_code: Int) -> u32 {
  key = string +% @probes[at]
  @keys[next_code] = key
  place = Int(key % table_size)
  string = @table[place]
  tag = @tags[at]
  fresh = tag +% u32.wrap(next_code)
  kept = if string == 0 { fresh } else { string }
  @table[place] = kept
  next_code += Int(string == 0)
  kept -% tag
}

// Takes n dictionaries through their windows from `start`, and returns how far they got. That's
// `end`, unless one of them needs `mend`, which this also says. A `simd fn` is never inlined,
// which leaves all the registers to this loop.
simd fn advance<n>(edit all: [Dictionary], start: Int, end: Int) -> (Int, Bool) {
  require all.size == n, 1 <= n <= together, 0 <= start < end <= window

  var a = all[0].string, b = all[1 % n].string, c = all[2 % n].string, d = all[3 % n].string
  var next_a: Int = all[0].next_code, next_b: Int = all[1 % n].next_code
  var next_c: Int = all[2 % n].next_code, next_d: Int = all[3 % n].next_code
  var at = start, is_amiss = false
  loop {
    // No claim needs these. They show that `keys` has room, so that a step needs no guard.
    invariant 0 <= at < end

    // The first two dictionaries' codes grow by at most one a step.
    invariant 0 <= next_a <= code_limit + 1 + at and 0 <= next_b <= code_limit + 1 + at

    // So do the others'.
    invariant 0 <= next_c <= code_limit + 1 + at and 0 <= next_d <= code_limit + 1 + at

    var codes = all[0].step(at, edit a, edit next_a)
    if n > 1 { codes |= all[1].step(at, edit b, edit next_b) }
    if n > 2 { codes |= all[2].step(at, edit c, edit next_c) }
    if n > 3 { codes |= all[3].step(at, edit d, edit next_d) }
    at += 1
    if codes >= code_limit {
      is_amiss = true
      break
    }

    if at == end { break }
  }

  (all[0].string, all[0].next_code) = (a, next_a)
  if n > 1 { (all[1].string, all[1].next_code) = (b, next_b) }
  if n > 2 { (all[2].string, all[2].next_code) = (c, next_c) }
  if n > 3 { (all[3].string, all[3].next_code) = (d, next_d) }
  (at, is_amiss)
}

// Packs codes lowest bit first.
type Codes { bytes: List<u8> = [], pending: u64 = 0, pending_bits: Int = 0 }

fn Codes.put(edit self, code: u32, width: Int) {
  @pending |= u64(code) << @pending_bits
  @pending_bits += width
  while @pending_bits >= 8 {
    @bytes.push(u8.wrap(@pending))
    @pending >>= 8
    @pending_bits -= 8
  }
}

// Puts the prefix of each key. Eight codes fill whole bytes, so the same few bits are left over.
inline fn Codes.put_prefixes(edit self, keys: [u32], width: Int) {
  require 9 <= width <= 12

  (eights, start, over) = (keys.size / 8, @bytes.size, @pending_bits % 8)
  @bytes.grow_by(eights * width + 8, 0)
  edit out = @bytes[start..]
  var pending = @pending
  for eight in 0..eights {
    some_keys = keys[eight * 8..eight * 8 + 8]
    var codes = [u32(0); 8]
    for k in 0..8 { codes[k] = prefix_of(some_keys[k]) }
    var low = u64(0), high = u64(0)
    for k in 0..4 {
      low |= u64(codes[k]) << (k * width)
      high |= u64(codes[4 + k]) << (k * width)
    }

    first = pending | (low << over)
    second = first >> 32 | (high <<% (over + 4 * width - 32))
    out.store_le32(eight * width, u32.wrap(first))
    out.store_le64(eight * width + 4, second)
    pending = high >> (4 * width - over)
  }

  @bytes.truncate(start + eights * width)
  @pending = pending
  for key in keys[eights * 8..] { @put(prefix_of(key), width) }
}

// A code is just wide enough for the highest that's been given out, which is below `next_code`.
fn width_before(next_code: Int) -> Int { min((next_code - 1).bit_width(), 12) }

// Puts the codes that were found as those below `end` were given out.
simd fn Codes.put_all(edit self, keys: [u32], end: Int) {
  @put_prefixes(keys[first_code..min(end, 513)], 9)
  if end > 513 { @put_prefixes(keys[513..min(end, 1025)], 10) }
  if end > 1025 { @put_prefixes(keys[1025..min(end, 2049)], 11) }
  if end > 2049 { @put_prefixes(keys[2049..end], 12) }
}

// Writes the dictionary's codes, and then a clear code.
fn Dictionary.flush(edit self, edit codes: Codes) {
  codes.put_all(@keys, @next_code)
  codes.put(clear_code, 12)
  @clear()
}

fn Dictionary.clear(edit self) {
  keys = @keys[first_code..@next_code]
  for eight in 0..keys.size / 8 {
    for key in keys.chunk(eight, 8) { @table[key % table_size] = 0 }
  }

  for key in keys.last_items(8) { @table[key % table_size] = 0 }
  for at in @spilled[..@spill_count] { @spill[at] = 0 }
  (@spill_count, @most_zeros, @next_code, @string) = (0, 1, first_code, 0)
}

// Whether the step for the window's pixel `at` went on from another pixel's string.
inline fn Dictionary.has_strayed(self, at: Int) -> Bool {
  (@string != 0) & ((@string -% @tags[at]) >= code_limit)
}

inline fn Dictionary.is_amiss(self, at: Int) -> Bool {
  @has_strayed(at) | (@next_code > code_limit)
}

fn Dictionary.mend(edit self, at: Int, edit codes: Codes) {
  if @has_strayed(at) { @look_in_spill((@tags[at] + 255) >> 24) }
  if @next_code > code_limit { @flush(edit codes) }
}

fn Dictionary.look_in_spill(edit self, pixel: Pixel) {
  name = prefix_of(@keys[@next_code]) << 8 | pixel
  var at = (name *% 0x9e37_79b1) >> (32 - spill_bits)
  while @spill[at] != 0 and @spill[at] >> 12 != name { at = (at + 1) % (1 << spill_bits) }
  if @spill[at] != 0 {
    @string = (@spill[at] % code_limit) + tag_of(pixel)
    return
  }

  @spill[at] = (name << 12) | u32(@next_code % code_limit)
  @spilled[@spill_count] = u16(at)
  @spill_count += 1
  @next_code += 1
  @string = 0
}

// Takes more zeros after a zero. Its tag and its probe are 0, so here a string's code is also its
// entry, and the key of the string that's one longer.
fn Dictionary.cross(edit self, zeros: Int, edit codes: Codes) {
  var left = zeros, string = @string
  while string != 0 {
    if left == 0 {
      @string = string
      return
    }

    longer = @table[string]
    if longer == 0 { @add_zero_after(string, edit codes) }
    (string, left) = (longer, left - 1)
  }

  // `advance` may have added strings of zeros too.
  while @table[@zero_codes[@most_zeros]] != 0 {
    @zero_codes[@most_zeros + 1] = u16(@table[@zero_codes[@most_zeros]])
    @most_zeros += 1
  }

  while left >= @most_zeros {
    left -= @most_zeros
    longest = @zero_codes[@most_zeros]
    @most_zeros += 1
    @zero_codes[@most_zeros] = u16(@next_code)
    @add_zero_after(longest, edit codes)
  }

  @string = @zero_codes[left + 1]
}

inline fn Dictionary.add_zero_after(edit self, code: u32, edit codes: Codes) {
  @keys[@next_code] = code
  @table[code] = u32(@next_code)
  @next_code += 1
  if @next_code > code_limit { @flush(edit codes) }
}

// Crosses any gaps that come after this many steps.
inline fn Track.arrive(edit self, steps: Int, edit dictionary: Dictionary) {
  while @gaps.get(@gaps_crossed) is some(gap) {
    @next_stop = Int(gap.at) - 1
    if @next_stop > steps { return }
    dictionary.cross(gap.zeros, edit @codes)
    @gaps_crossed += 1
  }

  @next_stop = @steps
}

// Tests them all first, since a branch for each would often be guessed wrong.
inline fn those<n>(test: fn(Int) -> Bool) -> Bits {
  var found = u64(0)
  for k in 0..n { found |= u64(test(k)) << k }
  bits.of(found)
}

// Takes n pictures on from `start` steps, until the last of them ends.
fn run<n>(edit tracks: [Track], edit dictionaries: [Dictionary], start: Size) {
  require tracks.size == n, dictionaries.size == n

  end = tracks[n - 1].steps
  for base in start..end by window {
    for k in 0..n {
      dictionaries[k].look_at(tracks[k].pixels[base..base + window + 1])
    }

    for k in 0..n {
      for ahead in 0..window by 64 { tracks[k].pixels.prefetch(base + window + 64 + ahead) }
    }

    var at = 0
    while at < window and base + at < end {
      var stop = base + window
      for k in 0..n { stop = min(stop, tracks[k].next_stop) }
      (reached, is_amiss) = advance<n>(edit dictionaries, at, stop - base)
      at = reached
      if is_amiss {
        for k in those<n>(k => dictionaries[k].is_amiss(at - 1)) {
          dictionaries[k].mend(at - 1, edit tracks[k].codes)
        }
      }

      for k in those<n>(k => tracks[k].next_stop == base + at) {
        tracks[k].arrive(base + at, edit dictionaries[k])
      }
    }
  }
}

fn Track.begin(edit self, edit dictionary: Dictionary) {
  @codes.bytes.clear()
  (@codes.pending, @codes.pending_bits, @gaps_crossed) = (0, 0, 0)
  @codes.put(clear_code, width_before(first_code))
  @arrive(0, edit dictionary)
}

fn Track.end(edit self, edit dictionary: Dictionary) {
  last_code = (dictionary.string + u32(@pixels[@steps])) % code_limit
  @codes.put_all(dictionary.keys, dictionary.next_code)
  @codes.put(last_code, width_before(dictionary.next_code))

  // A reader gives out a code for the last string too, before it reads the end.
  @codes.put(end_code, width_before(dictionary.next_code + 1))
  if @codes.pending_bits > 0 { @codes.bytes.push(u8(@codes.pending)) }
  dictionary.clear()
}

// Holds up to `together` pictures, and keeps its memory from one lot to the next.
pub type Coder { tracks: List<Track> = [], dictionaries: List<Dictionary> = [], held: Size = 0 }

pub fn Coder.new() -> Coder { Coder {} }

pub fn Coder.has_room(self) -> Bool { @held < together }

// Takes a picture, and leaves zeros in its place for the next one.
pub fn Coder.add(edit self, edit picture: [u8]) {
  require @has_room(), not picture.is_empty()

  if @held == @tracks.size { @tracks.push(Track {}) }
  @tracks[@held].number = @held
  @tracks[@held].lift(edit picture)
  @held += 1
}

// Passes on the codes of the pictures that it holds, in order, and lets go of them.
pub fn Coder.finish<R: Owned>(edit self, use: fn([[u8]]) -> R) -> R {
  if @dictionaries.size < @held { @dictionaries = List.filled(@held, Dictionary {}) }
  edit tracks = @tracks[..replace(edit @held, 0)]
  compress(edit tracks, edit @dictionaries)
  use(tracks.map(track => track.codes.bytes[..]))
}

fn compress(edit tracks: [Track], edit dictionaries: [Dictionary]) {
  // The longest come first, so that those which haven't ended are always together.
  tracks.sort_by(track => -track.steps)
  for k, edit track in tracks { track.begin(edit dictionaries[k]) }
  var steps: Size = 0
  for last in reverse 0..tracks.size {
    match last + 1 {
      1 => run<1>(edit tracks[..1], edit dictionaries[..1], steps)
      2 => run<2>(edit tracks[..2], edit dictionaries[..2], steps)
      3 => run<3>(edit tracks[..3], edit dictionaries[..3], steps)
      else => run<4>(edit tracks, edit dictionaries, steps)
    }

    steps = tracks[last].steps
    tracks[last].end(edit dictionaries[last])
  }

  tracks.sort_by(track => track.number)
}

// Returns the codes of one picture.
pub fn codes_of(take picture: List<u8>) -> List<u8> {
  var coder = Coder()
  coder.add(edit picture)
  coder.finish(codes => copy codes[0])
}
