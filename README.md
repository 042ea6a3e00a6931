# wristbands

This is a command for people who design light shows for an audience's wristbands. Cheap bands don't know where they are, and can only listen to infrared beams from transmitters around the hall. You supply the seats, the transmitters and a show. The program works out what the transmitters have to send, and plays that to a simulated crowd whose clocks drift and who miss packets. You get a film of the show, and a report on how well each seat did.

## The idea
Seats that exactly the same beams reach can't be told apart, so they form a **group**. The more the beams cross, the smaller the groups are, and the sharper a picture can be.

Before the show, the transmitters send **lessons**, which are packets that teach each band its group's number. That number also gives the group's rough position.

A show is a list of **cues**, such as a blue ripple at four seconds. Each cue goes out as one or more **commands**. A command has a **mask** that picks the groups that it's for, and gives them a color, a fade and perhaps a wave, from which each band works out its own delay.

A band keeps each effect that it's waiting for or playing in a **slot**, and has only four of those. All the packets also have to share the **air**, which is the beams' time. A show that can't be fitted to the slots and the air is refused, with the reason.

## A first run
From the project's folder, these commands build the program, write a sample arena with its show, and play it:

    stet build -o tmp/wristbands
    tmp/wristbands sample --out tmp/arena
    cd tmp/arena
    ../wristbands play seats.csv transmitters.csv show.json --out results

The last one takes a fraction of a second, and prints this:

    Hall: 40,518 seats, 120 transmitters, 5,946 groups
    Can't be told from another seat: 39,582 seats
    Reached by no beam: 12 seats
    Largest group: 37 seats
    Positions are off by 0.81 m on average, and 3.27 m at most
    Teaching: 17,838 packets in 6.18 s
    Show: 13 cues over 23.35 s, as 456 commands, or 28,062 bytes with repeats
    Played: 585 frames
    Bands: 40,353 in place, 134 wrong group, 19 untaught, 12 out of reach
    Missed a cue: 484 bands
    Wrong light: 1.6% for the average band in reach, 100.0% at most
    Blur: 4.8% for the average band in reach, 57.1% at most

Open results/show.gif to watch the show from above, with a dot for each seat.

### Reading the summary
- **The first five lines are about the hall.** Nearly every seat shares its group with a few neighbors, and 12 seats will stay dark because no beam reaches them. On average, a seat is 0.81 m from the position that its group's number stands for.
- **`Teaching` and `Show` say what's sent.** The lessons need about six seconds before the show. Each lesson and command goes out three times, and the counts of packets and bytes include those repeats.
- **`Played`, `Bands` and `Missed a cue` say how the crowd did,** at 25 frames a second, with each band missing one packet in ten. A band is in place if it learned its own group's number. Those that missed every copy of a lesson have a wrong number or none.
- **Wrong light** is how far a band was from a faultless band of its seat's group, as a share of the light in the frames that were played. It comes from missed packets and drift. With each packet sent only once, the sample's would be 20.0% on average.
- **Blur** is how far that faultless band is from what the show asks of the seat's own position, as the same kind of share. It comes from coarse groups, so it's the transmitters that decide it. With only the sample's first 29, blur rises to 62.7%, though wrong light falls to 0.8%.

results/errors.gif and results/blur.gif show where in the hall those last two measures are high. A seat is dark green if its share is under 2%, and then green (under 5%), yellow (10%), orange (25%) or red. It's blue if no beam reaches it. On errors.gif, a band is magenta if it learned the wrong group, and white if it learned none.

## The commands
Each of these three does all that the one above it does, and writes its files to the folder that `--out` names.

| Command | Files | What they hold |
|-|-|-|
| `survey SEATS TRANSMITTERS` | groups.csv, groups.gif | They give each seat's group, and how far off its position is. Seats that no beam reaches are in group `none`, and are blue. |
| `compile SEATS TRANSMITTERS SHOW` | broadcast.csv | It lists every packet's bytes and time. `only_from` is blank if all the transmitters send the packet in step. |
| `play SEATS TRANSMITTERS SHOW` | show.gif, errors.csv, errors.gif, blur.gif | They show the film, and how each band did. `blur_percent` is blank for a seat out of reach. |

In groups.csv, spaces separate the names in `beams`. Within that cell, a name that has a space or a double quote stands in double quotes, with its own doubled, as in `"Stage Left" Wing "12"""`.

`wristbands play --help` lists the options with their defaults.
- `--baud` sets the beams' speed, and `--copies` sets how often each lesson and command is sent.
- `--miss`, `--drift` and `--seed` set the bands' faults.
- `--raw` also writes frames.rgb, which has the exact red, green and blue bytes of each seat in turn, frame after frame.
- `--from` and `--to` play [just a part](#playing-a-part). They're the only options that change blur.

The exit code is 1 if an input is refused, and 2 for a wrong option or a file that can't be read or written.

On four cores, a five-minute show for 80,000 bands takes a few seconds and about 65 MB of memory. Its GIF is 320 MB for a show like the sample's, and 1 GB for a ripple that never stops.

## The inputs
Lengths are in meters, on a plan with x to the right and y up. Angles are in degrees, with 0 to the right and 90 up. Times are in seconds.

Seats are a CSV file with the columns `name,x,y`. Transmitters have `name,x,y,aim,spread,range`, and each beam is a fan, or a circle if its spread is 360. A show is JSON:

    {
      "pictures": {"arrow": {"colors": {"g": "#0f4"}, "rows": ["..g.", "gggg", "..g."]}},
      "cues": [
        {"at": 0, "color": "#0af", "rise": 0.1, "fall": 0.6, "ripple": {"x": -60, "y": 0, "speed": 50}},
        {"at": 2, "picture": "arrow", "hold": 2, "sweep": {"toward": 0, "speed": 70},
         "area": {"left": -40, "bottom": -30, "right": 40, "top": 30}}
      ]
    }

A cue has a `color` or a `picture`, and covers its `area`, or else the whole hall. Each band fades in for `rise`, stays on for `hold` and fades out for `fall`, which go in steps of 0.01 up to 1, 0.1 up to 10 and 1 up to 60. The first band starts `at` that time, and with a `sweep` or a `ripple` the others wait for the wave.

### Pictures
- A picture is stretched over the cue's area, with its first row at the top. A dot is dark.
- A group takes the color at the middle of its seats.
- A seat or a group's middle that's on the line between two pixels, or within a millionth of a meter of it, takes the pixel to the right, or the one below. The area's right and bottom edges are in its last pixels.
- An area with no width shows the picture's first column, and one with no height, such as a single row of seats, shows its top row.

### Beats
Any cue may have a `beat`, and the bands then count its pulses themselves. This is a ripple on each of 64 beats, at 128 a minute:

    {"at": 4, "color": "#0af", "rise": 0.05, "fall": 0.3, "ripple": {"x": 0, "y": 0, "speed": 50},
     "beat": {"bpm": 128, "count": 64}}

- `bpm` is 20 to 600, with at most two decimals, and `count` is a whole number from 1 to 10,000. Both are required.
- A band's first pulse starts when the plain cue would. Pulse k, from 0, starts k × 60,000 / `bpm` ms after that, rounded by itself with a half going up: here 0, 469, 938 and 1406.
- `rise`, `hold` and `fall` together may take 60 / `bpm` seconds at most, and `at` plus the last pulse's offset may be 86,400 s at most.
- The cue sends its usual commands, each five bytes longer, and counts as one cue. It holds one slot in a band until its last pulse ends there, even between pulses.

### Time marks
Clocks drift, so from a beat's `at` until its last band is dark, the transmitters send it a **time mark** at least once a second. A band that holds the cue and hears the mark skips ahead if it's behind. If it's ahead, it keeps the light that it has until the show gets there, so it stays dark if it has finished. Plain cues get no marks. With the default faults, the sample's heart pulses 384 times at 128 a minute with under 1% wrong light on average.

Marks use only the air that commands leave free, so a beat goes without them while a large picture is being sent. Each beat has its own, which take 4 ms each at the default `--baud`, and if there's no room for all of them, the beats take turns. broadcast.csv lists them, but the summary's commands and bytes leave them out.

If a beat goes more than two seconds without a mark, `compile` and `play` add a line after `Show:`, and still exit with 0:

    Time marks: cues[1] goes 2.408 s without one

A stretch runs from the beat's `at` or a mark's end, to its next mark's end or, if there's none, to when its last faultless band is dark. The line gives the whole show's longest, even for a part. It names the cue by its place in the file, from 0, and the first there wins a tie. A higher `--baud`, fewer `--copies` or a simpler picture leaves more air for marks.

## Playing a part
A **part** is the show between two times, which is quicker to try than all of it:

    ../wristbands play seats.csv transmitters.csv show.json --out chorus --from 2 --to 4

The show's frames are 40 ms apart, from 0. This plays those at or after 2 s and before 4 s, and prints `Played: 50 frames, from 2.00 s to 3.96 s`. Each time is 0 to 100,000, with at most three decimals. Without `--from`, the part begins with the show. Without `--to`, or with one past the end, it runs to the show's last frame. A part with no frames is a wrong option, and writes nothing.

- show.gif and frames.rgb have only the part's frames. Every band has just the light that it has there in the whole show, with the same faults and seed, even in an effect that began earlier.
- Wrong light and blur are over just those frames, in the summary, errors.csv, errors.gif and blur.gif. A band that's rightly dark throughout them has no wrong light, and a seat has no blur if it and its faultless band are both dark throughout them.
- The whole show is still compiled, and may be refused. The groups, broadcast.csv, what each band learned and its missed cues are the whole show's.
- show.gif may differ from the whole show's GIF, as [Limits](#limits) says.

Ten seconds of a five-minute beat for 80,000 bands take about a fifteenth as long as all of it, and make a GIF of 35 MB. No time goes on measuring the pulses outside a part, though the bands still get every packet before it, and every command after it.

## Stopping a run
A run that's stopped by Ctrl-C, a termination signal or a hangup removes its unfinished files, and ends by that signal. If it's killed outright, or a second Ctrl-C cuts that short, they stay hidden in the folder until the next `survey`, `compile` or `play` that writes there clears them. Finished results, other files and those of a run that's still going are left alone, so a stopped run may leave new results beside old ones.

## How it works
- **A group's number is its position,** as a row and a column on a 256 by 256 grid. So each band works out a wave's delay for itself, and a ripple across the whole hall is one packet of 18 bytes. A picture takes a few masks for each patch of color. Groups that are closer together than the cells get spread out, which bends the waves. The summary says how far off they are, and that counts as blur and not as wrong light.
- **Teaching takes one lesson for each group.** A lesson says "if your number is A, it's now B", and goes out on a single beam, so it splits the bands in that beam from those outside it.
- **A band has four slots for effects.** A cue holds one, the same in all its bands, from its first packet to the end of its last fade. It takes the free slot whose last effect in those bands ended longest ago, unless that would leave a later cue with none. A show that needs a fifth is refused, with the four cues that hold the slots in the first such group of groups.csv. A higher `--baud` or fewer `--copies` may make it fit.
- **The show is played eight frames at a time,** and each core plays, draws and compresses its own eight. The hall goes from core to core in sections, so the files are the same on any number of cores. Most of the time goes to GIF's compression.

## Limits
- **A show that fits may be refused, and the order of its cues in the file can decide it.** The program tries only two orders for the packets, and limits its search for slots. Cues that start together are taken in the file's order, so swapping two of them can get a show accepted or refused for want of a slot. The message doesn't suggest that.
- **A slow band can lose a whole flash, and its figures hardly show it.** That happens if a slot is reused sooner after its effect's true end than the band is behind. It falls behind from the packet on, or from a beat's latest mark, by up to 0.25 s in a 50 s wave at the default drift. So it's at risk when its other slots are busy or have only just been used, or when the cue's other bands or a later cue rule them out. It then loses the end of the effect, or all of a short one. That isn't a missed cue, and wrong light is a share of all its light, so a band that lost a 0.1 s flash in a minute of blue had 0.3%. The frames also stop at the show's true end, so they leave out whatever a slow band plays after that.
- **A part's show.gif can differ from the whole show's,** though frames.rgb is exact. The part's first frame draws every seat, and the whole show's draws only those that changed. Where a frame has too many colors for its palette, thousands of pixels can differ in shade, as 2% of the seats' pixels did in one frame for 80,000 seats. Where dots overlap, another seat can be on top, so one GIF may show a dark band that the other hides.
- **One distant group coarsens the whole hall's positions,** since a single 256 by 256 grid has to cover every group. One seat that's 500 m from the sample's middle, with a beam of its own, takes the positions from 0.81 m off on average to 44.69 m, and the first ripple's blur from 5.7% to 68.2%. At 200 m, it gets the sample's show refused for want of a slot. The summary gives the positions and the blur, but nothing points to that seat.

## What's proved
Stet's prover shows that these hold for every hall and show that's accepted. `stet prove --list-claims` prints the claims themselves. The **timetable** below is the program's list of packets and their times, from which broadcast.csv is written.

**Groups.** Two seats share a group exactly when the same beams reach them. Each seat is in one group, or else among those that no beam reaches, and each group has a number of its own.

**Packets.** Every packet reads back as it was written, one that's cut short is never taken for a packet, and no bytes can crash the decoder.

**Collisions.** In the timetable, two transmitters that reach one seat never send different packets at the same time, and each packet has time for all its bits.

**The show.** These are about the bytes in the timetable.
- A cue's masks take in every group that it lights, and no other, each with its own color.
- Each command arrives by the time that its cue starts, and has that cue's number, fade, wave and beat. A cue's commands all have one slot, and every copy gives a group the start that the cue has for it.
- Each time mark goes out from all the transmitters, for a beat that has started, with that cue's slot and the true time. No mark moves a command.
- A slot is never reused while it's playing, up to the end of a beat's last pulse, and the next cue in it has a higher number. That goes by the true time, so a band with a slow clock may still lose light, as Limits says.

**Bands.** These are about the code that `play` runs, from the packets that a band is handed to the light that it gives. A packet has no other way to a band.
- Bytes that aren't a packet change no band. Nor does a packet change a band that's outside its beam, misses it or isn't addressed.
- Every other band obeys the packet, unless it's a repeat. It takes a lesson's group number, a command's color, fade, beat and start, or a mark's time.
- A band notes each cue that it takes. From then on, it ignores that cue and all earlier ones for that slot, so a repeat never restarts an effect.
- A band's light depends only on its own clock and effects, whatever the bands beside it have heard. So a repeat, or a packet that it never heard, can't change its light.
- In the teaching, a band gets a number only from a beam that reaches its seat. After it, packets go to just the seats that some beam reaches.

**Beats.** These are about the same code.
- Each pulse starts at its own rounded offset, and no more than `count` of them start.
- No packet takes a band back in an effect, and nor does time, at any drift. So it never plays part of a pulse twice, and stays dark once it has finished.
- A band that holds a beat and hears its mark skips to the mark's time, or waits for it.
- A mark changes no plain cue, no other beat and no band that lacks its cue. One that gives the true time doesn't change a band with an exact clock.

**Parts.** Two times pick just the frames that are at or after the first and before the second. The code that steps through a part asks for no other frame. Unless it's canceled, it keeps moving on until the part is over and every cue has started.

The proofs don't say which shows are accepted, and **one that fits may be refused,** as [Limits](#limits) says. They also start from the hall and the cues as they were read, and take the program's geometry as given. So it isn't proved that a picture or a wave lands on the right seats.

Two more things are checked as the program runs, and stop it if they fail. Bands are never asked for their light at a time before their latest packet, where the proof about light wouldn't hold. Outside the packet format, indexes and sums stay in range.

## What's only tested
Everything else is only tested, and that includes the following.

**Inputs and geometry.**
- The inputs are read rightly, and a beat is held to its limits.
- The geometry that the proofs trust is right: whether a beam reaches a seat (`Beam.reaches`), where the middle of a group is (`center_of`), a cue's color there (`Cue.color_at`), and when a wave gets to a group (`Wave.delay`).
- Seats and groups' middles take the pixels that their written positions give them, on and beside the lines, and up to a million meters from 0. Waves have their written directions and speeds.
- A group's number stands for a place near its seats.

**The broadcast.**
- With no faults, every band in reach learns its group and shows just what the show asks of it. That's tried on generated halls and shows, the sample, 65,535 groups, 32,767 cues and 10,000 pulses. Nothing is proved about which lessons are chosen.
- Each lesson and command is sent as many times as `--copies` asks.
- A cue takes the longest idle slot, though in a crowded show the limited search may pass over that slot when it would have done. A refusal names the right cues.
- A beat gets a mark in every second that has room, and the summary says when one goes without.

**The simulation.**
- The bands are handed just the timetable's packets, once each and in order, less the marks after a part. Their light gets into the frames.
- A fade has the right levels, and bands miss packets as often as `--miss` says. A packet with one wrong bit is ignored.
- With no faults, a beat gives the same frames as its pulses written out. With the default drift, no misses and room in the air, marks keep a band within 10 ms of the show.
- `play` plays every frame that `--from` and `--to` ask for, with the light that it has in the whole show. A part's missed cues are the whole show's.
- Wrong light and blur are what a simple model of a band and of the show makes them, over the whole show or a part. Blur is the same with any faults and any air.
- The fast code gives the same answers as simple versions that the tests keep. They cover the bands' colors, with drift and with packets cut short, the choice of masks, a whole run with faults, the drawing of a frame and its compression.

**The files.**
- The groups, the timetable and the errors are written rightly to the tables and maps, including the names in `beams`.
- A seed gives the same files each time, on one core or several.
- No result replaces an input, and a stopped run leaves only what [Stopping a run](#stopping-a-run) says.

## For programmers
| To change | Look in src/ at |
|-|-|
| The options, the commands' steps or the saving of files | main.stet, saving.stet and reports.stet |
| The inputs and the groups | hall.stet, show.stet, beat.stet and survey.stet |
| The packet format | packet.stet |
| What's sent, and when | compiler.stet, which calls drafting.stet, arrangement.stet, mark_booking.stet and teaching.stet. arrangement.stet lists the attempts to fit a show to the air and the slots. |
| The simulation | rehearsal.stet, timeline.stet, section.stet, crowd.stet and bands.stet, with the cores' turns in stage.stet |
| The pictures | film.stet, canvas.stet, gif.stet and lzw.stet |

Some code is there to check the rest, and has to stay apart from it: the spec functions, src/band.stet, src/plan.stet, the simple models in the tests, and the band and geometry in test/arena.py.

`stet prove --thorough` proves the claims, and `stet test --thorough --scripts` runs all the tests. A module's tests are beside it, and those in src/commands/ run whole commands on a simulated machine. The scripts in test/ run the built program at full size, and each begins by saying what it checks.
