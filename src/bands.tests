// The quotient is nearest to a wrong answer just before and at each step in the level.
test "a fade's levels are those of whole-number division, for every span" {
  for span in 1..=240 {
    ms = packet.span_ms(packet.Span(span))
    for level in 1..=255 {
      step = (level * Int(ms)).ceil_div(255)
      for part in [step - 1, step] {
        expect brightness(i32(part), ms, 10, 0) == 255 * part / ms
        expect brightness(i32(Int(ms) - part), 0, 0, ms) == 255 * part / ms
      }
    }
  }
}
