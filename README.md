# wristbands

Plans and simulates a light show on an audience's infrared wristbands. You supply seats, transmitters and a show. It finds which seats the beams can tell apart, teaches each band a group number, compiles the show into short masked commands, and plays those to a crowd of bands whose clocks drift and who miss packets.

    stet build -o tmp/wristbands
    tmp/wristbands sample --out tmp/arena
    cd tmp/arena
    ../wristbands play seats.csv transmitters.csv show.json --out results

Then open results/show.gif. That's 40,000 bands and a 23-second show, and it takes about a tenth of a second on four cores. Five minutes for 80,000 bands take about a second and a half and 65 MB, and make a GIF of 320 MB.

| Command | Writes, as well as what's above it | |
|-|-|-|
| `survey SEATS TRANSMITTERS` | groups.csv, groups.gif | Each seat's group, and how far off its position is. Seats in one group can't be told apart. Those that no beam reaches are in group `none`, and blue. |
| `compile SEATS TRANSMITTERS SHOW` | broadcast.csv | Each packet's bytes and time, time marks included. `only_from` is blank if all the transmitters send it in step. |
| `play SEATS TRANSMITTERS SHOW` | show.gif, errors.csv, errors.gif, blur.gif | The show at 25 frames a second, and how each band did. `blur_percent` is blank for a seat out of reach. |

`--baud` and `--copies` set the beams' speed and how often each lesson and command is sent. `--miss`, `--drift` and `--seed` set the faults. `--raw` also writes frames.rgb, which has the exact red, green and blue bytes of each seat in turn, frame after frame. `--from` and `--to` play [just a part](#playing-a-part). `wristbands play --help` has the defaults. The exit code is 1 if an input is refused, and 2 for a wrong option or a file that can't be read or written.

A run that's stopped by Ctrl-C, a termination signal or a hangup removes its unfinished files, and ends by that signal. If it's killed outright, or a second Ctrl-C cuts that short, they stay hidden in the folder until the next `survey`, `compile` or `play` that writes there clears them. Finished results, other files and those of a run that's still going are left alone, so a stopped run may leave new results beside old ones.

`play` prints two measures of the light, each as a share of it:
- **Wrong light** is how far a band was from a faultless band of its seat's group, over the frames played. It comes from missed packets and drift.
- **Blur** is how far that faultless band is from what the show asks of the seat's own position, with each color taken at the seat and each wave timed by meters, over the frames played. It comes from coarse groups, and no option changes it but `--from` and `--to`. The sample's is 4.8% on average. With only its first 29 transmitters that rises to 62.7%, though wrong light falls from 1.6% to 0.8%.

In groups.csv, spaces separate the names in `beams`. Within that cell, a name that has a space or a double quote stands in double quotes, with its own doubled, as in `"Stage Left" Wing "12"""`.

On the map of errors, a band is dark green if under 2% of its light was wrong, and then green (under 5%), yellow (10%), orange (25%) or red. It's magenta if it learned the wrong group, white if it learned none, and blue if no beam reaches it. blur.gif has the same five colors for a seat's blur, at the same steps, and the same blue.

## Playing a part
    ../wristbands play seats.csv transmitters.csv show.json --out chorus --from 2 --to 4

The show's frames are 40 ms apart, from 0. This plays those at or after 2 s and before 4 s, and prints `Played: 50 frames, from 2.00 s to 3.96 s`. Each time is 0 to 100,000, with at most three decimals. Without `--from`, the part begins with the show. Without `--to`, or with one past the end, it runs to the show's last frame. A part with no frames is a wrong option, and writes nothing.

- show.gif and frames.rgb have only the part's frames. Every band has just the light that it has there in the whole show, with the same faults and seed, even in an effect that began earlier.
- Wrong light and blur are over just those frames, in the summary, errors.csv, errors.gif and blur.gif. A band that's rightly dark throughout them has no wrong light, and a seat has no blur if it and its faultless band are both dark throughout them.
- The whole show is still compiled, and may be refused. The groups, broadcast.csv, what each band learned and its missed cues are the whole show's.
- show.gif may differ from the whole show's GIF, as [Limits](#limits) says.

Ten seconds of a five-minute beat for 80,000 bands take about a fifteenth as long as all of it, and make a GIF of 35 MB. No time goes on measuring the pulses outside a part, though the bands still get every packet before it, and every command after it.

## The inputs
Lengths are in meters, on a plan with x to the right and y up. Angles are in degrees, with 0 to the right and 90 up. Times are in seconds.

Seats are a CSV file with the columns `name,x,y`. Transmitters have `name,x,y,aim,spread,range`, and each beam is a fan, or a circle if its spread is 360. A show is JSON:

    {
      "pictures": {"arrow": {"colors": {"g": "#0f4"}, "rows": ["..g.", "gggg", "..g."]}},
      "cues": [
        {"at": 0, "color": "#0af", "rise": 0.1, "fall": 0.6, "ripple": {"x": -60, "y": 0, "speed": 50}},
        {"at": 2, "picture": "arrow", "hold": 2, "sweep": {"toward": 0, "speed": 70},
         "area": {"left": -40, "bottom": -30, "right": 40, "top": 30}}
      ]
    }

A cue has a `color` or a `picture`, which is stretched over its `area`, or else over the whole hall. A dot is dark. A group takes the color at the middle of its seats. A seat or a group's middle that's on the line between two pixels, or within a millionth of a meter of it, takes the pixel to the right, or the one below. The area's right and bottom edges are in its last pixels. An area with no width or height, such as a single row of seats, shows the picture's first column or top row.

Each band fades in for `rise`, stays on for `hold` and fades out for `fall`, which go in steps of 0.01 up to 1, 0.1 up to 10 and 1 up to 60. The first band starts `at` that time, and with a `sweep` or a `ripple` the others wait for the wave.

### Beats
Any cue may have a `beat`, and the bands then count its pulses themselves. This is a ripple on each of 64 beats, at 128 a minute:

    {"at": 4, "color": "#0af", "rise": 0.05, "fall": 0.3, "ripple": {"x": 0, "y": 0, "speed": 50},
     "beat": {"bpm": 128, "count": 64}}

- `bpm` is 20 to 600, with at most two decimals, and `count` is a whole number from 1 to 10,000. Both are required.
- A band's first pulse starts when the plain cue would. Pulse k, from 0, starts k × 60,000 / `bpm` ms after that, rounded by itself with a half going up: here 0, 469, 938 and 1406.
- `rise`, `hold` and `fall` together may take 60 / `bpm` seconds at most, and `at` plus the last pulse's offset may be 86,400 s at most.
- The cue sends its usual commands, each five bytes longer, and counts as one cue. It holds one slot in a band until its last pulse ends there, even between pulses.

Clocks drift, so from a beat's `at` until its last band is dark, the transmitters send it a **time mark** at least once a second. A band that holds the cue and hears the mark skips ahead if it's behind. If it's ahead, it keeps the light that it has until the show gets there, so it stays dark if it has finished. Plain cues get no marks.

Marks use only the air that commands leave free, so a beat goes without them while a large picture is being sent. Each beat has its own, which take 4 ms each at the default `--baud`, and if there's no room for all of them, the beats take turns. The summary's commands and bytes leave them out.

If a beat goes more than two seconds without a mark, `compile` and `play` add a line after `Show:`, and still exit with 0:

    Time marks: cues[1] goes 2.408 s without one

A stretch runs from the beat's `at` or a mark's end, to its next mark's end or, if there's none, to when its last faultless band is dark. The line gives the whole show's longest, even for a part. It names the cue by its place in the file, from 0, and the first there wins a tie. A higher `--baud`, fewer `--copies` or a simpler picture leaves more air for marks.

With the default faults, the sample's heart pulses 384 times at 128 with under 1% wrong light on average. A five-minute ripple at that tempo for 80,000 bands plays in about three seconds, and makes a GIF of 1 GB.

## Limits
- **A show that fits may be refused, and the order of its cues in the file can decide it.** The compiler tries only two orders for the packets, and limits its search for slots. Cues that start together are taken in the file's order, so swapping two of them can get a show accepted or refused for want of a slot. The message doesn't suggest that.
- **A slow band can lose a whole flash, and its figures hardly show it.** That happens if a slot is reused sooner after its effect's true end than the band is behind. It falls behind from the packet on, or from a beat's latest mark, by up to 0.25 s in a 50 s wave at the default drift. So it's at risk when its other slots are busy or have only just been used, or when the cue's other bands or a later cue rule them out. It then loses the end of the effect, or all of a short one. That isn't a missed cue, and wrong light is a share of all its light, so a band that lost a 0.1 s flash in a minute of blue had 0.3%. The frames also stop at the show's true end, so they leave out whatever a slow band plays after that.
- **A part's show.gif can differ from the whole show's,** though frames.rgb is exact. The part's first frame draws every seat, and the whole show's draws only those that changed. Where a frame has too many colors for its palette, thousands of pixels can differ in shade, as 2% of the seats' pixels did in one frame for 80,000 seats. Where dots overlap, another seat can be on top, so one GIF may show a dark band that the other hides.
- **One distant group coarsens the whole hall's positions,** since a single 256 by 256 grid has to cover every group. One seat that's 500 m from the sample's middle, with a beam of its own, takes the positions from 0.81 m off on average to 44.69 m, and the first ripple's blur from 5.7% to 68.2%. At 200 m, it gets the sample's show refused for want of a slot. The summary gives the positions and the blur, but nothing points to that seat.

## How it works
- **A group's number is its position,** as a row and a column on a 256 by 256 grid. So each band works out a wave's delay for itself, and a ripple across the whole hall is one packet of 18 bytes. A picture takes a few masks for each patch of color. Groups that are closer together than the cells get spread out, which bends the waves. The survey says how far off they are, and it counts as blur and not as wrong light.
- **Teaching takes one lesson for each group.** A lesson says "if your number is A, it's now B", and goes out on a single beam, so it splits the bands in that beam from those outside it.
- **A band has four slots for effects.** A cue holds one, the same in all its bands, from its first packet to the end of its last fade. It takes the free slot whose last effect in those bands ended longest ago, unless that would leave a later cue with none. A show that needs a fifth is refused, with the four cues that hold the slots in the first such group of groups.csv. A higher `--baud` or fewer `--copies` may make it fit.
- **The show is played eight frames at a time,** and each core plays, draws and compresses its own eight. The hall goes from core to core in sections, so the files are the same on any number of cores. Most of the time goes to GIF's compression.

The packet format is at the top of src/packet.stet, the packed bands are in src/bands.stet, one band as the claims see it in src/band.stet, a beat's arithmetic in src/beat.stet, the marks' turns in src/marks.stet, the cores' turns in src/stage.stet and the compression in src/lzw.stet.

## What's proved
These hold for every hall and show that's accepted. `stet prove --list-claims` has the claims themselves.

**Packets.** Every packet reads back as it was written, one that's cut short is never taken for a packet, and no bytes can crash the decoder.

**Bands.** This is about the packed code that `play` calls, and a packet has no other way to a band.
- Bytes that aren't a packet change no band. Nor does a packet change a band that's outside its beam, misses it or isn't addressed.
- Every other band obeys the packet, unless it's a repeat. It takes a lesson's group number, a command's color, fade, beat and start, or a mark's time.
- A band notes each cue that it takes. From then on, it ignores that cue and all earlier ones for that slot, so a repeat never restarts an effect.
- A band's light depends only on its own clock and effects, whatever the bands beside it have heard. So a repeat, or a packet that it never heard, can't change its light.
- In the teaching, a band gets a number only from a beam that reaches its seat. After it, packets go to just the seats that some beam reaches.

**Beats.** These are about the same packed code.
- Each pulse starts at its own rounded offset, and no more than `count` of them start.
- No packet takes a band back in an effect, and nor does time, at any drift. So it never plays part of a pulse twice, and stays dark once it has finished.
- A band that holds a beat and hears its mark skips to the mark's time, or waits for it.
- A mark changes no plain cue, no other beat and no band that lacks its cue. One that gives the true time doesn't change a band with an exact clock.

The proofs about bands and beats go from the packets that the bands are handed to the light that they give. It's only tested that they're handed just the timetable's packets, once each and in order, less the marks after a part, and that their light gets into the frames. So are a fade's levels, and the dice that decide who misses a packet.

**Parts.** Two times pick just the frames that are at or after the first and before the second. The code that steps through a part asks for no other frame, and unless it's canceled, has more steps until the part is over and every cue has started. The rest is only tested: that `play` hands it the part that `--from` and `--to` ask for, and that each of those frames is played, with the light that it has in the whole show.

**Groups.** Two seats share a group exactly when the same beams reach them. Each seat is in one group, or else among those that no beam reaches, and each group has a number of its own. Writing them to groups.csv and groups.gif is only tested, including the names in `beams`. So is that a group's number stands for a place near its seats.

**Collisions.** In the timetable, two transmitters that reach one seat never send different packets at the same time, and each packet has time for all its bits. Writing the timetable to broadcast.csv is only tested.

**The show.** This is about the bytes in the timetable.
- A cue's masks take in every group that it lights, and no other, each with its own color.
- Each command arrives by the time that its cue starts, and has that cue's number, fade, wave and beat. A cue's commands all have one slot, and every copy gives a group the start that the cue has for it.
- Each time mark goes out from all the transmitters, for a beat that has started, with that cue's slot and the true time. No mark moves a command.
- A slot is never reused while it's playing, up to the end of a beat's last pulse, and the next cue in it has a higher number. That goes by the true time, so a band with a slow clock may still lose light, as Limits says.

None of that says which shows are accepted, and **one that fits may be refused,** as [Limits](#limits) says.

The number of copies is only tested, as are that a beat gets a mark in every second that has room, the summary's line on a beat that goes without one, which cues a refusal names, and that a cue takes the longest idle slot. In a crowded show, the limited search may pass over that slot though it would have done.

**What the claims take as given.** They start from the hall and the cues as they were read, and trust the program's geometry, which is only tested: whether a beam reaches a seat (`Beam.reaches`), where the middle of a group is (`center_of`), a cue's color there (`Cue.color_at`), and when a wave gets to a group (`Wave.delay`). So it isn't proved that a picture or a wave lands on the right seats.

## What's checked as it runs
- A block of bands is never asked for its light at a time before its latest packet, where the proof about light wouldn't hold.
- Outside the packet format, indexes and sums stay in range.

## What's only tested
Besides what's named above:
- With no faults, every band in reach learns its group and shows just what the show asks of it. That's tried on generated halls and shows, the sample, 65,535 groups, 32,767 cues and 10,000 pulses. Nothing is proved about which lessons are chosen.
- With no faults, a beat gives the same frames as its pulses written out. With the default drift, no misses and room in the air, marks keep a band within 10 ms of the show.
- A part's wrong light is what a plain band makes it over those frames, and its missed cues are the whole show's.
- Seats and groups' middles take the pixels that their written positions give them, on and beside the lines, and up to a million meters from 0.
- Blur is what a plain band and a plain reading of the show make it, over the whole show or a part, and is the same with any faults and any air.
- The vector code gives the same colors as a plain band, with drift and with packets cut short. A packet with one wrong bit is ignored.
- The tuned code gives the same answers as plain versions that the tests keep: for the choice of masks, a whole rehearsal with faults and its errors, the drawing of a frame and its compression.
- Reading the inputs and a beat's limits, the waves' directions and speeds, and that a seed gives the same files each time, on one core or several.

test/arena.py checks the full-size sample's groups, collisions, frames and blur with geometry and a band of its own. test/stadium.py pins the bytes of the five-minute show's files. test/beats.py plays long beats at full size, and reads their marks from broadcast.csv. test/parts.py compares parts with the whole show at full size. test/stops.py stops and kills real runs as they write, and checks what's left in the folder.
