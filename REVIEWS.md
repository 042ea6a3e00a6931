# Reviews

## 2027-01-09, at df6cd1b
**No bug found.** Five gaps that README.md or NOTES.md names can hurt a user, and are below. The first matters most, since the ticket for parts may not be met.

### What was tried
- About 3,000 random halls and shows against a model written for this review, with beats, waves, pictures, 300 to 1,000,000 baud, and up to 50% missed and 10% drift. Groups, collisions, every byte of frames.rgb, missed cues, wrong light and blur all agreed, and so did a random part of each. The model takes the waves' paces and the learned groups from the program's files.
- Odd times for `--from` and `--to`. CSV with a BOM, blank lines, extra columns, line breaks in cells and a second header. JSON that's cut short, doubled or has repeated keys, and waves and beats at their limits.
- Results that are links to an input, input from a pipe, a write that fails partway, two runs into one folder, and one core against four.
- 65,535 groups at 300 baud with 50 copies, 32,767 cues, pictures of 4,096 colors, and up to 168 beats at once, where no mark was late while the air was idle.

### For the owner to decide
The small cases have the seats `A,0,0` and `B,10,0`. "One beam" is `T,0,0,0,360,20`, and "a beam each" is `TA,0,0,0,360,1` and `TB,10,0,0,360,1`.

**1. A part reports the whole show's blur, so a good song still hides a bad chorus.** With one beam and `--miss 0 --drift 0`:

    {"cues": [{"at": 0, "color": "#fff", "hold": 60},
              {"at": 60, "color": "#fff", "hold": 1, "sweep": {"toward": 0, "speed": 10}},
              {"at": 63, "color": "#fff", "hold": 1}]}

- `--from 60 --to 62` gives B a blur of 3.2%, which is green. Over those frames it's 100%: B's band is lit in the first second, and its seat asks for the second.
- `--from 62 --to 63` gives B 3.2% too, though it's rightly dark throughout. Neither summary says that its blur isn't the part's.
- It also makes a short part slow. For the sample with `--seats 80000`, take the cue `{"color": "#0af", "rise": 0.05, "fall": 0.3, "ripple": {"x": 0, "y": 0, "speed": 50}}` at 128 bpm. With 30 of them, 240 s apart and of 490 pulses, `--to 10` takes 28 s. With 18, 4,700 s apart and of 10,000 pulses, the one frame of `--to 0.04` takes **5 min 42 s**. Each show compiles in 0.1 s.

The ticket takes "the measures of the light" over just the frames played, where README.md has two such measures, and its list of what stays the whole show's leaves blur out. The ticket that added blur also has it "over the frames that are played". So a part's own blur looks like what was wanted. This isn't counted as a bug only because rule 7 of NOTES.md, which is the owner's too, says that no option changes blur. Should rule 7 make an exception for `--from` and `--to`?

**2. The order of two cues in the file can decide whether a show is refused.** With a beam each, give A four cues with `"at": 0, "hold": 0.98`, and then A and B one each with `"at": 1, "hold": 1`. Each cue's `area` is just its seat. If A's last cue is written before B's, the show is accepted. Swap those two, and it's refused: "none of the 4 slots is free in some of its bands". README.md says that a show which fits may be refused, but NOTES.md says that cues may be written in any order, and the message doesn't suggest another.

**3. A large picture takes a beat off its time, and `compile` doesn't warn.** On the sample's hall, play `{"at": 0, "color": "#fff", "fall": 0.2, "beat": {"bpm": 128, "count": 128}}` and the heart with `"at": 50, "hold": 1`, with `--baud 2400 --miss 0 --from 45 --to 50`. The beat goes 21 s without a mark, and wrong light is 52.7%, against 3.8% without the heart. At the default baud the heart does no harm, but a picture of random colors for 80,000 seats left a gap of 110 s, and 74.9%.

**4. A slow band can lose a whole flash, and its figures hardly show it.** With a beam each and `--miss 0`, play three cues of `{"at": 0, "color": "#00f", "hold": 60}`, then `{"at": 0, "color": "#f00", "hold": 0.1, "sweep": {"toward": 0, "speed": 0.2}}` and `{"at": 50.15, "color": "#0f0", "hold": 0.1}`. B never shows red, though it does without the last cue. It's reported with no missed cue and 0.3% wrong light at most.

**5. A part's show.gif can differ from the whole show's by more than "a few pixels".** For the sample with `--seats 80000`, the frame at 20 s differs in 6,348 of the 325,302 pixels that seats cover, though only in shade. With two stands of 1,000 seats that are 70 m apart, the dots overlap. There, one frame of two sweeps differed plainly in 305 of 27,044 pixels, and the part showed dark bands that the whole show's GIF hid. frames.rgb was exact wherever it was compared. The ticket's "exactly that frame" makes no exception for the GIF.
