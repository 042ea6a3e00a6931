# Reviews

## 2027-01-09, at df6cd1b
**No bug found.** Five gaps that README.md or NOTES.md names can hurt a user, and are below. The first matters most, since the ticket for parts may not be met.

### What was tried
- About 3,000 random halls and shows against a model written for this review, with beats, waves, pictures, 300 to 1,000,000 baud, and up to 50% missed and 10% drift. Groups, collisions, every byte of frames.rgb, missed cues, wrong light and blur all agreed, and so did a random part of each. The model takes the waves' paces and the learned groups from the program's files.
- Odd times for `--from` and `--to`. CSV with a BOM, blank lines, extra columns, line breaks in cells and a second header. JSON that's cut short, doubled or has repeated keys, and waves and beats at their limits.
- Results that are links to an input, input from a pipe, a write that fails partway, two runs into one folder, and one core against four.
- 65,535 groups at 300 baud with 50 copies, 32,767 cues, pictures of 4,096 colors, and up to 168 beats at once, where no mark was late while the air was idle.

### For the owner to decide
The small cases have the seats `A,0,0` and `B,10,0`. "One beam" is `T,0,0,0,360,20`, and "a beam each" is `TA,0,0,0,360,1` and `TB,10,0,0,360,1`.

**1. A part reports the whole show's blur, so a good song still hides a bad chorus.** With one beam and `--miss 0 --drift 0`:

    {"cues": [{"at": 0, "color": "#fff", "hold": 60},
              {"at": 60, "color": "#fff", "hold": 1, "sweep": {"toward": 0, "speed": 10}},
              {"at": 63, "color": "#fff", "hold": 1}]}

- `--from 60 --to 62` gives B a blur of 3.2%, which is green. Over those frames it's 100%: B's band is lit in the first second, and its seat asks for the second.
- `--from 62 --to 63` gives B 3.2% too, though it's rightly dark throughout. Neither summary says that its blur isn't the part's.
- It also makes a short part slow. For the sample with `--seats 80000`, take the cue `{"color": "#0af", "rise": 0.05, "fall": 0.3, "ripple": {"x": 0, "y": 0, "speed": 50}}` at 128 bpm. With 30 of them, 240 s apart and of 490 pulses, `--to 10` takes 28 s. With 18, 4,700 s apart and of 10,000 pulses, the one frame of `--to 0.04` takes **5 min 42 s**. Each show compiles in 0.1 s.

The ticket takes "the measures of the light" over just the frames played, where README.md has two such measures, and its list of what stays the whole show's leaves blur out. The ticket that added blur also has it "over the frames that are played". So a part's own blur looks like what was wanted. This isn't counted as a bug only because rule 7 of NOTES.md, which is the owner's too, says that no option changes blur. Should rule 7 make an exception for `--from` and `--to`?

**2. The order of two cues in the file can decide whether a show is refused.** With a beam each, give A four cues with `"at": 0, "hold": 0.98`, and then A and B one each with `"at": 1, "hold": 1`. Each cue's `area` is just its seat. If A's last cue is written before B's, the show is accepted. Swap those two, and it's refused: "none of the 4 slots is free in some of its bands". README.md says that a show which fits may be refused, but NOTES.md says that cues may be written in any order, and the message doesn't suggest another.

**3. A large picture takes a beat off its time, and `compile` doesn't warn.** On the sample's hall, play `{"at": 0, "color": "#fff", "fall": 0.2, "beat": {"bpm": 128, "count": 128}}` and the heart with `"at": 50, "hold": 1`, with `--baud 2400 --miss 0 --from 45 --to 50`. The beat goes 21 s without a mark, and wrong light is 52.7%, against 3.8% without the heart. At the default baud the heart does no harm, but a picture of random colors for 80,000 seats left a gap of 110 s, and 74.9%.

**4. A slow band can lose a whole flash, and its figures hardly show it.** With a beam each and `--miss 0`, play three cues of `{"at": 0, "color": "#00f", "hold": 60}`, then `{"at": 0, "color": "#f00", "hold": 0.1, "sweep": {"toward": 0, "speed": 0.2}}` and `{"at": 50.15, "color": "#0f0", "hold": 0.1}`. B never shows red, though it does without the last cue. It's reported with no missed cue and 0.3% wrong light at most.

**5. A part's show.gif can differ from the whole show's by more than "a few pixels".** For the sample with `--seats 80000`, the frame at 20 s differs in 6,348 of the 325,302 pixels that seats cover, though only in shade. With two stands of 1,000 seats that are 70 m apart, the dots overlap. There, one frame of two sweeps differed plainly in 305 of 27,044 pixels, and the part showed dark bands that the whole show's GIF hid. frames.rgb was exact wherever it was compared. The ticket's "exactly that frame" makes no exception for the GIF.

## 2027-01-09, a second review, at b534e15
**Two bugs found,** both for seats that lie just on the line between two pixels of a picture, as evenly spaced seats often do. There are also two more gaps for the owner. The five above weren't tried again.

### Bugs
Both are played with `--miss 0 --drift 0 --raw`.

**1. A picture loses whole columns and rows on evenly spaced seats, and is reported as perfect.** The seats are `A,0,0`, `B,0.6,0`, `C,1.2,0`, `D,1.8,0`, `E,2.4,0` and `F,3,0`. Each has a beam of its own, as in `TB,0.6,0,0,360,0.1`.

    {"pictures": {"p": {"colors": {"r": "#f00", "g": "#0f0", "b": "#00f", "y": "#ff0", "w": "#fff"},
                        "rows": ["rgbyw"]}},
     "cues": [{"at": 0, "picture": "p", "hold": 1}]}

- **The right answer** is red, green, blue, yellow, white, white. The picture is stretched over the hall, so each stripe is 0.6 m wide, and the same seats give just that when they're 1 m or 6 m apart. No page says which pixel has a seat on the line, but the other choice shows all five colors too: red, red, green, blue, yellow, white. Rule 5 says that every band shows just what the designer wrote, and that a show is never trimmed.
- **The program gave** red, red, green, yellow, yellow, white. No band is ever blue, and broadcast.csv has no command for `#00f`. It exits with 0, and reports 0.0% wrong light and 0.0% blur.
- **With one pixel for each seat, it ruins the picture.** Take 20 by 20 seats that are 0.6 m apart, from (0, 0) to (11.4, -11.4), with a beam each. Play a 20 by 20 checkerboard over `{"left": 0, "right": 12, "bottom": -12, "top": 0}`. Then 168 of the 400 seats have the wrong color, again with 0.0% for both measures. Scaled to seats 0.5 m or 1 m apart, the checkerboard is exact.
- Whole meters aren't safe either. With 22 seats at x = 0 to 21 and 22 stripes from 0 to 22, the seat at 15 repeats the stripe of the one at 14.

**2. Seats are given 100% blur, though their group stands at the same place in the picture.** There are nine seats, at x = 0, 0.7 and 1.4 and y = 0, 1 and 2. Each column has a beam: `L,0,-1,90,1,10`, `M,0.7,-1,90,1,10` and `R,1.4,-1,90,1,10`.

    {"pictures": {"p": {"colors": {"r": "#f00", "b": "#00f"}, "rows": ["rb"]}},
     "cues": [{"at": 0, "picture": "p", "hold": 1}]}

- **The right answer** is 0% blur for every seat. By NOTES.md, a group takes the color at the middle of its seats, and a seat asks for the color at its own position. The picture changes only with x, which is 0.7 for both, so they're the same color whichever pixel has the line.
- **The program gave** `Blur: 33.3% for the average band in reach, 100.0% at most`. The middle column's bands are red, and each has 100.0 in errors.csv. With one, two or four seats in each column, they're blue and have 0%.

### For the owner to decide
**6. One far seat with a beam of its own spoils the whole hall.** README.md says that crowded groups get spread out, but not that a distant room crowds them. To the sample, add the seat `Annex,500,0` and the transmitter `AT,500,0,0,360,2`.

- Positions go from 0.81 m off on average to 44.69 m, and the blur of the sample's first ripple, played alone, from 5.7% to 68.2%. At 300 m those are 2.23 m and 28.4%. The summary gives these figures, but nothing points to the one seat.
- With the annex at only 200 m, the sample's own show is refused for want of a slot. At 150 m it's accepted.

**7. A run that's stopped leaves large hidden files.** README.md says only that it may leave new results beside old ones. Stopping a five-minute beat for 80,000 seats with `--raw` after two seconds, by Ctrl-C's signal, left 880 MB in `.show.gif.….saving~` and `.frames.rgb.….saving~`. The next `play` into that folder clears the first, but clears the second only if it has `--raw` too.

### What was tried
This went where the first review didn't, and found nothing else.
- 1,075 random halls and shows, some nearly a million meters from 0. The lessons in broadcast.csv, replayed by a decoder of my own, taught each group its number. Checksums, copies, `meters_off`, and the waves' paces against the written speeds and directions were right.
- In those runs, every GIF passed a strict decoder. At each seat's dot, show.gif agreed with frames.rgb as nearly as its palette allows, and the three maps agreed with the tables.
- Seats just on a beam's edges and range, for 68 fans. The shares of 200,000 bands that miss a lesson or a cue, against `--miss` and `--copies`.
- The sample at 21 sizes, from 100 to 10,000,000 seats (17 s), and with its seats shuffled. 62,500 groups, crowded into a corner of the grid (4 s), or with 10,000 cues at one instant (15 s and 2.5 GB). 32,000 overlapping cues whose slots need looking ahead (5 s).
- Odd colors, picture keys and numbers, CSV in other encodings or with stray quotes, odd bytes in the name of `--out`, four signals and a full standard output.
