# Notes

## Rules that must always hold
1. A band changes its instructions only on hearing a complete packet addressed to it.
2. A repeat never restarts an effect, however late it comes. No band plays any part of a pulse twice, or more pulses than `count`, whatever it hears or misses and however its clock drifts.
3. Transmitters that overlap, which means that some seat is in both beams, never send different packets together.
4. Two seats share a group exactly when the same beams reach them, and no two groups have the same `beams` in groups.csv. Every seat that shares a group is reported, and so is every seat that no beam reaches.
5. If no packet is missed and no clock drifts, every band in reach learns its group and shows just what the designer wrote, on time, so a beat gives the same frames as its pulses written out. A show that the bands can't play is refused, and never trimmed.
6. The same files, options and seed give the same frames. A part's frames are exactly those of the whole show, also for effects that began before it. That's the bands' light, as frames.rgb has it, and not show.gif.
7. Blur depends only on the seats, the transmitters, the show and which frames are played.
8. A time mark never moves a command or gets a show refused. It's addressed to the bands that hold its beat, and changes nothing else: no plain cue, no band that missed the cue, no band with an exact clock, and not which bands miss a command.
9. A seat takes the pixel that its written position gives it, whatever the seats' spacing, wherever the hall stands.

## Other rules

### The hall
- Seats and transmitters need names, which can't repeat. Positions are within a million meters of 0, and a hall may have 65,535 groups.
- A seat on a beam's edge is in the beam, and one behind a fan of up to 180 degrees isn't, however narrow it is.
- If two groups want one cell of the grid, the smaller gets the nearest free one. Where that would put some group over four cells away, all the groups make room for each other instead, if that brings the furthest closer.

### The show
- A show may have 32,767 cues, in any order, and each starts within 24 hours. For a beat, that limit is on the last pulse's offset as it's rounded.
- broadcast.csv numbers the cues from 1 in the order that they start, and a message names one by its place in the file, from 0.
- A cue that lights no group is refused, and so is a wave too slow or too far away for a packet's fields.
- A wave's pace is rounded to a 64th of a millisecond for each cell, so it may be a few milliseconds off across the hall. It also goes by whole cells, from the position that a group's number stands for.
- A beat's effect ends in a band when its last pulse does, for the longest idle slot and for the show's length.

### The air and the slots
- Beams that only cross over an aisle may send different packets together.
- Where cues compete for the air, the earlier one is sent next to its start. If the slots can't be shared that way, the whole show is booked again with the cue that has the fewest packets left in that place, and a refusal is about this second try. No packet is moved to give a cue a longer idle slot.
- Cues take their slots in the order of their first packets, and each takes the longest idle one that leaves a way to play the rest. A slot that's never been used in the cue's bands comes first, and the lowest wins a tie.
- Since a cue has one slot in all its bands, some shows with overlapping areas are refused though no band needs a fifth. Where a band does, the refusal names the four holders in the file's order.
- Time marks go out in rounds, with one mark for each beat that's playing, and aren't repeated, whatever `--copies` is. A round begins when a beat does, and otherwise as late as lets it end within a second of the last one's start.

### The bands
- Teaching happens once, before the show. A band that misses every copy of a lesson keeps a wrong number to the end, and one that has learned none plays nothing, even a command for everyone.
- Each band misses each packet independently, with one chance however many beams carry it. Its clock is off by a fixed share, drawn evenly within `--drift`.
- Where effects overlap, a band shows the brightest red, green and blue among them.

### The measures
- Wrong light and blur are each the sum of the differences in red, green and blue over the frames played, as a share of the sum of the larger of each pair. That's 0 if both sides are dark throughout.
- For blur, a seat takes each cue's color at its own x and y, or is dark, and a wave reaches it at the written speed. Of the seats in reach that the cue lights in this way, the first starts at `at`. Each other's wait after that one is rounded once, to the nearest millisecond, and a half goes up. Fades, pulses and overlaps are as for a band.

### Options and files
- `--from` and `--to` go by their value, as a show's times do, so `1.5000` and `15e-1` are both 1.5.
- A show that's refused gets its refusal and exit code 1, even if the part has no frames, as when `--to` is before `--from`.
- Results replace earlier ones of the same name, but never an input. `sample` replaces nothing.
- A run gets five seconds after a signal to remove its unfinished files, and then ends anyway. A signal that was ignored when it started, as under `nohup`, stays ignored.
- Leftovers are cleared before the first result is written, so a run whose hall, show or part is refused clears none. They include `sample`'s. One that can't be removed is passed over in silence.
