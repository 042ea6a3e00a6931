import ./packet { Envelope, Span }

// A level is nearest to a wrong answer just before and at each of its steps.
test "a fade's levels are those of whole-number division, for every span" {
  for span in 1..=240 {
    ms = packet.span_ms(Span(span))
    rising = Fade.of(Envelope { rise: Span(span), hold: 1, fall: 0 })
    falling = Fade.of(Envelope { rise: 0, hold: 0, fall: Span(span) })
    expect [-1, Int(ms) + 10].all(
      at => rising.level(Millis(at)) == 0 and falling.level(Millis(at)) == 0
    )
    for level in 1..=255 {
      step = (level * Int(ms)).ceil_div(255)
      for part in [step - 1, step] {
        expect rising.level(Millis(part)) == 255 * part / ms
        expect falling.level(Millis(ms - part)) == 255 * part / ms
      }
    }
  }
}
