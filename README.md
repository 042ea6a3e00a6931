# wristbands

Plans and simulates a light show on an audience's infrared wristbands. You supply seats, transmitters and a show. It finds which seats the beams can tell apart, teaches each band a group number, compiles the show into short masked commands, and plays those to a crowd of bands whose clocks drift and who miss packets.

    stet build -o tmp/wristbands
    tmp/wristbands sample --out tmp/arena
    cd tmp/arena
    ../wristbands play seats.csv transmitters.csv show.json --out results

Then open results/show.gif. That's 40,000 bands and a 23-second show, and it takes about a tenth of a second on four cores. Five minutes for 80,000 bands take a little over a second and 56 MB, and make a GIF of 320 MB.

| Command | Writes, as well as what's above it | |
|-|-|-|
| `survey SEATS TRANSMITTERS` | groups.csv, groups.gif | Each seat's group, and how far off its position is. Seats in one group can't be told apart. Those that no beam reaches are in group `none`, and blue. |
| `compile SEATS TRANSMITTERS SHOW` | broadcast.csv | Each packet's bytes and time. `only_from` is blank if all the transmitters send it in step. |
| `play SEATS TRANSMITTERS SHOW` | show.gif, errors.csv, errors.gif | The show at 25 frames a second, and how each band did. |

`--baud` and `--copies` set the beams' speed and how often each packet is sent. `--miss`, `--drift` and `--seed` set the faults. `--raw` also writes frames.rgb, which has the exact red, green and blue bytes of each seat in turn, frame after frame. `wristbands play --help` has the defaults. The exit code is 1 if an input is refused, and 2 for a wrong option or a file that can't be read or written.

On the map of errors, a band is dark green if under 2% of its light was wrong, and then green (under 5%), yellow (10%), orange (25%) or red. It's magenta if it learned the wrong group, white if it learned none, and blue if no beam reaches it.

## The inputs
Lengths are in meters, on a plan with x to the right and y up. Angles are in degrees, with 0 to the right and 90 up. Times are in seconds.

Seats are a CSV file with the columns `name,x,y`. Transmitters have `name,x,y,aim,spread,range`, and each beam is a fan, or a circle if its spread is 360. A show is JSON:

    {
      "pictures": {"arrow": {"colors": {"g": "#0f4"}, "rows": ["..g.", "gggg", "..g."]}},
      "cues": [
        {"at": 0, "color": "#0af", "rise": 0.1, "fall": 0.6, "ripple": {"x": -60, "y": 0, "speed": 50}},
        {"at": 2, "picture": "arrow", "hold": 2, "sweep": {"toward": 0, "speed": 70},
         "area": {"left": -40, "bottom": -30, "right": 40, "top": 30}}
      ]
    }

A cue has a `color` or a `picture`, which is stretched over its `area`, or else over the whole hall. A dot is dark. Each band fades in for `rise`, stays on for `hold` and fades out for `fall`, which go in steps of 0.01 up to 1, 0.1 up to 10 and 1 up to 60. The first band starts `at` that time, and with a `sweep` or a `ripple` the others wait for the wave.

## How it works
- **A group's number is its position,** as a row and a column on a 256 by 256 grid. So each band works out a wave's delay for itself, and a ripple across the whole hall is one packet of 18 bytes. A picture takes a few masks for each patch of color.
- **Teaching takes one lesson for each group.** A lesson says "if your number is A, it's now B", and goes out on a single beam, so it splits the bands in that beam from those outside it.
- **A band has four slots for effects.** A cue holds one from its first packet to the end of its fade. A show that needs a fifth is refused, and a higher `--baud` or fewer `--copies` may make it fit.
- **The show is played eight frames at a time,** and each core plays, draws and compresses its own eight. The hall goes from core to core in sections, so the files are the same on any number of cores. Most of the time goes to GIF's compression.

The packet format is at the top of src/packet.stet, the packed bands are in src/bands.stet, the cores' turns in src/stage.stet and the compression in src/lzw.stet.

## What's proved
- Every packet reads back as it was written, one that's cut short is never taken for a packet, and no bytes can crash the decoder. What's passed on for the bands is just what the bytes decode to, so bytes that aren't a packet pass on nothing.
- When a block of bands is given a packet, a band changes only if it heard it and it's addressed to that band. Working out who hears, and which blocks need to be given it, is only tested.
- A band notes each cue that it takes. From then on, it ignores that cue and all earlier ones for that slot, so a repeat never restarts an effect. That the compiler gives repeats the same cue and slot is only tested.
- In the timetable, transmitters that were found to overlap never send different packets at the same time. Finding them, and writing the timetable out, are only tested.

## What's only tested
- Seats share a group exactly when the same beams reach them, and all are reported.
- With no faults, every band in reach learns its group and shows just what the show asks of it. That's tried on generated halls and shows, the sample, 65,535 groups and 32,767 cues.
- The vector code gives the same colors as a plain band, with drift and with packets cut short. A packet with one wrong bit is ignored.
- The tuned code gives the same answers as plain versions that the tests keep: for the survey, the masks, a whole rehearsal with faults, the drawing of a frame and its compression.
- The masks, the waves' directions and speeds, the pictures, and that a seed gives the same files each time.

test/arena.py checks the full-size sample's groups, collisions and frames with geometry and a band of its own. test/stadium.py checks that the five-minute show's files have the same bytes as before the program was tuned. Outside the decoder, indexes and sums are checked as the program runs.
