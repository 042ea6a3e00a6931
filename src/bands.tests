// The quotient is nearest to a wrong answer just before and at each step in the level.
test "a fade's levels are those of whole-number division, for every span" {
  for span in 1..=240 {
    ms = packet.span_ms(packet.Span(span))
    for level in 1..=255 {
      step = (level * Int(ms)).ceil_div(255)
      for part in [step - 1, step] {
        expect brightness(i32(part), ms, 10, 0) == 255 * part / ms
        expect brightness(i32(Int(ms) - part), 0, 0, ms) == 255 * part / ms
      }
    }
  }
}

test "bands wait as long as the packet format says, for any wave" (command: Command, seed: u16) {
  var groups = [u16(0); lanes]
  for lane, edit group in groups { group = seed +% u16(lane) *% 40_503 }
  expect waits_for(command, groups).map(wait => Int(wait))
    == groups.map(group => command.wait + command.wave.delay(group))
}

test "a root is right on each side of every square that a ripple can reach" {
  for root in 1..=46_703 {
    expect whole_root(u32(root * root)) == root and whole_root(u32(root * root - 1)) == root - 1
  }
}

test "a band is never lit outside its slot's spell" (command: Command, now: Time, is_fast: Bool) {
  rate = Rate(if is_fast { exact_rate + 104_857 } else { exact_rate - 104_857 })
  var block = Block.new([rate; lanes])
  block.receive(:lesson(Lesson { from: 0, to: 0x1234 }), 1, now)
  block.receive(:command(Command { ..command, address: packet.everyone }), 1, now)
  (spell, start) = (block.spells[command.slot], block.slots[command.slot].start[0])
  expect spell.start == now or (((spell.start - 1) * rate) >> 20) < start
  expect (spell.end * rate) >> 20 >= start + command.length()
}

// Each lane has its own clock, and the first effect is still playing when the others' comes.
test "a band's light is the same whatever the others in its block hear" (
  first: Command,
  second: Command,
  gap: u16,
) {
  var rates = [Rate(exact_rate); lanes]
  for lane, edit rate in rates { rate = Rate(exact_rate + (lane - 32) * 3000) }
  var alone = Block.new(rates)
  alone.receive(:lesson(Lesson { from: 0, to: 0x0101 }), u64.max_value(), 0)
  envelope = packet.Envelope { rise: 200, hold: 240, fall: 200 }
  own = Command { ..first, address: packet.everyone, cue: 1, wait: 0, envelope, wave: :flat }
  alone.receive(:command(own), u64.max_value(), 10)

  var crowded = copy alone
  (slot, now) = (first.slot, 10 + Int(gap))
  crowded.receive(:command(Command { ..second, address: packet.everyone, slot }), ~u64(1), now)
  crowded.receive(:command(own), u64.max_value(), now)
  for time in now..130_000 by 4999 {
    (a, b) = (alone.shine(time), crowded.shine(time))
    expect (a.red[0], a.green[0], a.blue[0]) == (b.red[0], b.green[0], b.blue[0])
  }
}
