// The packets that transmitters send, and what they mean to a band. Numbers are big-endian.
//
// A lesson, 7 bytes:        0, the group that it's for (2), that group's new number (2), CRC (2)
//
// A command, 12 to 22 bytes:
//   4  1 bit that says it has an address, wave kind (2 bits), slot (2), cue (15), color (12)
//   3  the wait in milliseconds, plus 2^23
//   3  the spans of the rise, the hold and the fall
//   4  only if it has an address: a group, and the mask of its bits that matter
//   4  only for a sweep: its pace for each column, and for each row
//   6  only for a ripple: the column and row of its center, and its pace for each cell
//   2  CRC-16/CCITT-FALSE of all the bytes before it
//
// A command with a beat has 5 more bytes in front of those:
//   1  the size of the whole packet, which is less than any other command's first byte
//   2  the tempo, in hundredths of a beat in each minute
//   2  the number of pulses
//
// A time mark, 9 bytes:
//   1  4, plus the slot
//   2  the cue
//   4  the milliseconds that the cue has run, plus 2^23
//   2  CRC
//
// The first byte gives the size, so a packet that's cut short never passes for a shorter one.
must not panic

import crc
import ./beat { Beat, Count, Tempo }

pub const slot_count = 4
pub const max_cue = (1 << 15) - 1
const wait_bias = 1 << 23
const beat_size = 5
pub const mark_size = 9
const ccitt = crc.HighCrc.of(0x1021, 16)

// A group's number is also its rough position: a row in the high byte, and a column in the low.
// A band starts with this number, which no group has.
pub const untaught: u16 = 0

// A wave's pace is in 64ths of a millisecond for each cell.
pub const pace_per_ms = 64

pub type Slot = Int where 0 <= it < slot_count
pub type CueNumber = u16 where 1 <= it <= max_cue
pub type Color = u16 where it <= 0xfff  // 0xRGB
pub type Wait = Int where -wait_bias <= it < wait_bias
pub type Elapsed = Int where -wait_bias <= it < (1 << 27) - wait_bias

// A length of time with two significant digits, from 0 to 60 seconds, in one byte.
pub type Span = u8 where it <= 240

pub data Envelope { rise: Span, hold: Span, fall: Span }
pub data Address { group: u16, mask: u16 }
pub data Sweep { per_column: i16, per_row: i16 }
pub data Ripple { column: i16, row: i16, per_cell: u16 }
pub type Wave = flat | sweep(Sweep) | ripple(Ripple)

// Tells the bands that have one number to take another.
pub data Lesson { from: u16, to: u16 }

// Tells bands to fade a color in and out. Each starts `wait` milliseconds after the packet ends,
// plus the wave's delay at its own position. With a beat, it does that again for each pulse.
pub data Command {
  address: Address,
  slot: Slot,
  cue: CueNumber,
  color: Color,
  wait: Wait,
  envelope: Envelope,
  wave: Wave,
  beat: Beat? = none,
}

// Tells the bands that hold a beat how far into it the show is, as the packet ends. Each takes off
// the wave's delay at its own position.
pub data Mark { slot: Slot, cue: CueNumber, elapsed: Elapsed }

pub type Packet = lesson(Lesson) | command(Command) | mark(Mark)

pub const everyone = Address { group: 0, mask: 0 }

// A band that hasn't learned where it is takes no part in the show.
pub fn Address.includes(self, group: u16) -> Bool {
  claim result == (group != 0 and group & @mask == @group & @mask)

  (group != untaught) & ((group ^ @group) & @mask == 0)
}

// Returns the narrowest address that includes all these groups.
pub fn Address.around(groups: [u16]) -> Address {
  claim every group in groups { group == untaught or result.includes(group) }

  var in_all = u16.max_value(), in_any = u16(0)
  for at, group in groups {
    invariant every seen in groups[..at] {
      seen == untaught or (in_all & seen == in_all and in_any | seen == in_any)
    }

    in_all &= if group == untaught { u16.max_value() } else { group }
    in_any |= group
  }

  Address { group: in_all, mask: ~(in_all ^ in_any) }
}

// If this is false, no group is included in both.
pub fn Address.meets(self, other: Address) -> Bool {
  claim every group: u16 {
    if @includes(group) and other.includes(group) { result }
  }

  (@group ^ other.group) & @mask & other.mask == 0
}

pub fn span_ms(span: Span) -> u16 {
  code = u16(span)
  if code < 100 { code * 10 } else if code < 190 { (code - 90) * 100 } else { (code - 180) * 1000 }
}

// Returns none if no span is exactly that long.
pub fn span_of(ms: Int) -> Span? {
  claim if result is some(span) { span_ms(span) == ms }
  claim every span: Span {
    if span_ms(span) == ms { result == span }
  }

  if not 0 <= ms <= 60_000 { return none }
  code = if ms < 1000 { ms / 10 } else if ms < 10_000 { ms / 100 + 90 } else { ms / 1000 + 180 }
  span = Span(code)
  if span_ms(span) == ms { span } else { none }
}

pub fn Envelope.ms(self) -> Int { Int(span_ms(@rise)) + span_ms(@hold) + span_ms(@fall) }

// From a band's start until it's dark for good.
pub fn Command.length(self) -> Int { beat.last_offset(@beat) + @envelope.ms() }

// Returns how many milliseconds the wave takes to reach a group. A sweep's may be negative.
pub fn Wave.delay(self, group: u16) -> Int {
  (column, row) = (Int(group & 255), Int(group >> 8))
  match self {
    :flat => 0
    :sweep(sweep) => (column * sweep.per_column + row * sweep.per_row).floor_div(pace_per_ms)
    :ripple(ripple) => {
      (across, up) = (column - ripple.column, row - ripple.row)
      (across * across + up * up).isqrt() * ripple.per_cell / pace_per_ms
    }
  }
}

fn checksum(bytes: [u8]) -> u16 { u16.wrap(ccitt.update_raw(0xffff, bytes)) }

// Returns the size of a packet that starts with this byte, or none if no packet does.
fn size_for(first: u8) -> Int? {
  address_size = if first >= 128 { 4 } else { 0 }
  match first / 32 % 4 {
    0 => match first {
      0 => 7
      4..=7 => mark_size
      17..=27 => Int(first)
      else => none
    }
    1 => 12 + address_size
    2 => 16 + address_size
    else => 18 + address_size
  }
}

// A command's size depends only on its address, its wave and whether it has a beat.
pub spec fn Command.size(self) -> Int {
  wave_size = match @wave {
    :flat => 0
    :sweep(_) => 4
    :ripple(_) => 6
  }

  12 + wave_size + (if @address == everyone { 0 } else { 4 }) + if @beat is none { 0 } else { 5 }
}

pub fn encode(packet: Packet) -> List<u8> {
  claim if packet is :command(command) { result.size == command.size() }
  claim if packet is :mark(_) { result.size == mark_size }
  claim result.size >= 7 and size_for(result[0]) == result.size
  claim decode(result) == packet

  var bytes = List<u8>()
  match packet {
    :lesson(lesson) => {
      bytes.push(0)
      bytes.put_be16(lesson.from)
      bytes.put_be16(lesson.to)
    }
    :command(command) => {
      plain = command_bytes(Command { ..command, beat: none })
      bytes = if command.beat is some(it) { with_beat(plain, it) } else { plain }
    }
    :mark(mark) => {
      bytes.push(u8(4 + mark.slot))
      bytes.put_be16(mark.cue)
      bytes.put_be32(u32(mark.elapsed + wait_bias))
    }
  }

  bytes.put_be16(checksum(bytes))
  bytes
}

fn with_beat(plain: [u8], pulses: Beat) -> List<u8> {
  proved require 10 <= plain.size <= 20
  claim result.size == beat_size + plain.size and result[0] == result.size + 2
  claim result.be16(1) == pulses.tempo and result.be16(3) == pulses.count
  claim result[beat_size..] == plain

  var bytes: List<u8> = [u8(beat_size + plain.size + 2)]
  bytes.put_be16(pulses.tempo)
  bytes.put_be16(pulses.count)
  bytes.extend(plain)
  bytes
}

fn command_bytes(command: Command) -> List<u8> {
  proved require command.beat is none
  claim result.size >= 10 and result[0] >= 32
  claim size_for(result[0]) == result.size + 2
  claim result.size + 2 == command.size()
  claim read_command(result) == command

  has_address = command.address != everyone
  kind = match command.wave {
    :flat => 1
    :sweep(_) => 2
    :ripple(_) => 3
  }

  head = (Int(has_address) * 4 + kind) * 4 + command.slot
  wait = command.wait + wait_bias
  Envelope { rise, hold, fall } = command.envelope

  var bytes = List<u8>()
  bytes.put_be32(u32((head << 27) + (Int(command.cue) << 12) + command.color))
  bytes.put_be16(u16(wait / 256))
  bytes.extend([u8(wait % 256), rise, hold, fall])
  if has_address {
    bytes.put_be16(command.address.group)
    bytes.put_be16(command.address.mask)
  }

  match command.wave {
    :flat => {}
    :sweep(sweep) => {
      bytes.put_be16(u16.wrap(sweep.per_column))
      bytes.put_be16(u16.wrap(sweep.per_row))
    }
    :ripple(ripple) => {
      bytes.put_be16(u16.wrap(ripple.column))
      bytes.put_be16(u16.wrap(ripple.row))
      bytes.put_be16(ripple.per_cell)
    }
  }

  bytes
}

// Returns none unless the bytes are one whole, undamaged packet.
pub fn decode(bytes: [u8]) -> Packet? {
  claim if result is not none { bytes.size >= 7 and size_for(bytes[0]) == bytes.size }

  if size_for(try bytes.first()) != bytes.size { return none }
  body = bytes[..bytes.size - 2]
  if bytes.be16(body.size) != checksum(body) { return none }
  match body[0] {
    0 => :lesson(Lesson { from: try body.be16(1), to: try body.be16(3) })
    4..=7 => :mark(Mark {
      slot: body[0] - 4,
      cue: try CueNumber.of(try body.be16(1)),
      elapsed: try Elapsed.of(Int(try body.be32(3)) - wait_bias),
    })
    17..=27 => :command(try read_with_beat(body))
    else => :command(try read_command(body))
  }
}

fn read_with_beat(body: [u8]) -> Command? {
  first = try body.get(beat_size)
  if first < 32 or size_for(first) != body.size - beat_size + 2 { return none }
  pulses = Beat { tempo: try Tempo.of(try body.be16(1)), count: try Count.of(try body.be16(3)) }
  Command { ..try read_command(body[beat_size..]), beat: pulses }
}

fn read_command(body: [u8]) -> Command? {
  head = try body.be32(0)
  [_, _, _, _, wait_high, wait_middle, wait_low, rise, hold, fall, ..] = body else return none
  has_address = head >> 31 == 1
  at = if has_address { 14 } else { 10 }
  wave: Wave = match (head >> 29) % 4 {
    1 => :flat
    2 => :sweep(Sweep { per_column: try signed(body, at), per_row: try signed(body, at + 2) })
    else => :ripple(Ripple {
      column: try signed(body, at),
      row: try signed(body, at + 2),
      per_cell: try body.be16(at + 4),
    })
  }

  Command {
    address: if has_address {
      Address { group: try body.be16(10), mask: try body.be16(12) }
    } else {
      everyone
    },
    slot: (head >> 27) % 4,
    cue: try CueNumber.of((head >> 12) % (1 << 15)),
    color: u16(head % (1 << 12)),
    wait: (Int(wait_high) * 256 + wait_middle) * 256 + wait_low - wait_bias,
    envelope: Envelope {
      rise: try Span.of(rise),
      hold: try Span.of(hold),
      fall: try Span.of(fall),
    },
    wave,
  }
}

fn signed(bytes: [u8], at: Int) -> i16? { i16.wrap(try bytes.be16(at)) }

// A band that hears only the start of a packet can't take it for any packet.
pub proof fn cut_packet_is_ignored(packet: Packet, heard: Size) {
  claim if heard < encode(packet).size { decode(encode(packet)[..heard]) is none }
}
