import codec

const flash = Command {
  address: everyone,
  slot: 1,
  cue: 5,
  color: 0xf80,
  wait: 1000,
  envelope: Envelope { rise: 10, hold: 100, fall: 190 },
  wave: :flat,
}

// The checksums come from Python's binascii.crc_hqx.
test "the format, worked by hand" {
  expect codec.hex(encode(:lesson(Lesson { from: 0x0102, to: 0x0304 }))) == "00010203041c0f"
  expect codec.hex(encode(:command(flash))) == "28005f808003e80a64be56c1"

  ripple = Command {
    address: Address { group: 0x1200, mask: 0xff00 },
    slot: 3,
    cue: 1,
    color: 0x123,
    wait: -1,
    envelope: Envelope { rise: 0, hold: 1, fall: 0 },
    wave: :ripple(Ripple { column: -2, row: 3, per_cell: 64 }),
  }

  expect codec.hex(encode(:command(ripple))) == "f80011237fffff0001001200ff00fffe000300409894"
}

test "a beat goes in front of its command" {
  pulsing = Command { ..flash, beat: Beat { tempo: 12_800, count: 64 } }
  expect codec.hex(encode(:command(pulsing))) == "113200004028005f808003e80a64bef062"
}

test "a time mark, worked by hand" {
  expect codec.hex(encode(:mark(Mark { slot: 2, cue: 5, elapsed: 1000 }))) == "060005008003e86193"
}

// Their checksums are right. The tempo is too slow, there are no pulses, and the sizes disagree.
test "a beat that's out of range or out of shape is ignored" {
  hex = each(
    "1107cf004028005f808003e80a64be03bc",
    "113200000028005f808003e80a64beb4b7",
    "123200004028005f808003e80a64be006552",
  )

  expect decode(codec.from_hex(hex) else panic("it's hex")) is none
}

test "a packet with a wrong bit or an extra byte is ignored" (packet: Packet, extra: u8) {
  bytes = encode(packet)
  expect decode(bytes + [extra]) is none
  for bit in 0..bytes.size * 8 {
    var damaged = copy bytes
    damaged[bit / 8] ^= u8(1) << (bit % 8)
    expect decode(damaged) is none
  }
}

test "a span has two significant digits" {
  for ms in [0, 10, 990, 1000, 1100, 9900, 10_000, 11_000, 60_000] {
    expect span_of(ms) is some(span) and span_ms(span) == ms
  }

  for ms in [-10, 5, 1010, 10_100, 61_000] { expect span_of(ms) is none }
}

test "an address looks only at its mask's bits, and never includes an untaught band" {
  row = Address { group: 0x0300, mask: 0xff00 }
  expect row.includes(0x0300) and row.includes(0x03ff) and not row.includes(0x0200)
  expect everyone.includes(1) and not everyone.includes(untaught)
}

test "a wave's delay depends on the position in a group's number" {
  expect Wave.flat.delay(0x0403) == 0
  expect Wave.sweep(Sweep { per_column: 640, per_row: -64 }).delay(0x0403) == 26
  expect Wave.sweep(Sweep { per_column: -1, per_row: 0 }).delay(0x0403) == -1
  expect Wave.ripple(Ripple { column: -1, row: 1, per_cell: 128 }).delay(0x0403) == 10
}

test "an address that includes one of some groups meets the one around them" (
  groups: List<u16>,
  mask: u16,
) {
  around = Address.around(groups)
  for group in groups {
    if group != untaught {
      expect around.includes(group) and Address { group, mask }.meets(around)
    }
  }
}
