# Notes

## Open questions about the spec
- **Which pixel does an area with no width or height have?** All of its lines and both edges are in one place, as when a picture of several rows is stretched over a single row of seats. Here, it has no lines between pixels, and shows the picture's first column or top row.

## Rules that must always hold
1. A band changes its instructions only on hearing a complete packet addressed to it.
2. A repeat never restarts an effect, however late it comes.
3. Overlapping transmitters never send different packets together.
4. Two seats share a group exactly when the same beams reach them. Every such seat is reported, and so is every seat that no beam reaches.
5. If no packet is missed and no clock drifts, every band in reach learns its group and shows just what the designer wrote, on time. A show that the bands can't play is refused, and never trimmed.
6. The same files, options and seed give the same frames.
7. Blur depends only on the seats, the transmitters, the show and which frames are played.
8. No two groups have the same `beams` in groups.csv.
9. No band plays any part of a pulse twice, or more pulses than `count`, whatever it hears or misses and however its clock drifts.
10. With no faults, a beat gives the same frames as its pulses written out one by one.
11. A time mark never moves a command or gets a show refused. It's addressed to the bands that hold its beat, and changes nothing else: no plain cue, no band that missed the cue, and no band with an exact clock.
12. Beats and marks make no difference to the files of a show that has no beat.
13. Each frame of a part is exactly that frame of the whole show with the same faults and seed, also for effects that began before the part. That's the bands' light, as frames.rgb has it, and a part's show.gif may differ slightly.
14. Parts make no difference to the answers and files of a run that has neither `--from` nor `--to`.
15. A seat takes the pixel that its written position gives it, whatever the seats' spacing, wherever the hall stands.
16. The rule for a seat or a group's middle that's on a line between pixels makes no difference to any packet, frame or refusal where none is on one.

## Other rules
- Two transmitters overlap when some seat is in both beams. Beams that only cross over an aisle may send different packets together.
- Cues take their slots in the order of their first packets. Of the slots that are free in all its bands, a cue takes the one whose last effect in those bands ended longest ago. One that's never been used there comes first, and the lowest wins a tie. It takes another only if the show would otherwise be refused, and that goes cue by cue: each takes the longest idle slot that leaves a way to play the rest.
- A beat's effect ends in a band when its last pulse does, for its slot, for the longest idle slot and for the show's length. The limit of 86,400 s is on the last pulse's offset as it's rounded.
- A refusal for want of a free slot names the four cues that hold them, in the file's order, in the first group of groups.csv that has none free.
- Each beat has marks of its own, from its `at` until a faultless band would be dark in all its groups. They go out in rounds, with one mark for each beat that's playing. A round begins when a beat does, and otherwise as late as lets it end within a second of the last one's start. If the air hasn't room for that, the beats take turns in what there is.
- A band that waits for the show in the middle of a pulse keeps the light that it had when it heard the mark, and goes on from there.
- Marks aren't repeated, whatever `--copies` is, and they don't change which bands miss a command.
- Where effects overlap, a band shows the brightest red, green and blue among them.
- A cue has one slot in all its bands, so some shows with overlapping areas are refused though no band needs a fifth slot.
- A seat on a beam's edge is in the beam, and one behind a fan of up to 180 degrees isn't, however narrow it is. Seats and transmitters need names, which can't repeat.
- A band that hasn't learned a group plays nothing, even a command for everyone.
- Teaching happens once, before the show. A band that misses every copy of a lesson keeps a wrong number to the end.
- Each band misses each packet independently, with one chance however many beams carry it. Its clock is off by a fixed share, drawn evenly within `--drift`.
- A group takes the color of a picture at the middle of its seats. If two groups want one cell of the grid, the smaller gets the nearest free one. Where that would put some group over four cells away, all the groups make room for each other instead, if that brings the furthest closer.
- Cues may be written in any order, though for those that start together it can decide whether the show is refused. broadcast.csv numbers them from 1 in the order that they start, and a message names one by its place in the file, from 0.
- Where cues compete for the air, the earlier one is sent next to its start. If the slots can't be shared that way, the whole show is booked again with the cue that has the fewest packets left in that place, and a refusal is about this second try. No packet is moved to give a cue a longer idle slot.
- A cue that lights no group is refused, and so is a wave too slow or too far away for a packet's fields.
- A wave's pace is rounded to a 64th of a millisecond for each cell, so it may be a few milliseconds off across the hall. It also goes by whole cells, from the position that a group's number stands for.
- The packet format allows 65,535 groups and 32,767 cues. A cue starts within 24 hours, and positions are within a million meters of 0.
- A band's wrong light is the sum of its differences from a faultless band of its seat's group, in red, green and blue over the frames played, as a share of the sum of the larger of each pair.
- A seat's blur is worked out in the same way and over the same frames, between that faultless band and what the show asks of the seat's own position. It's 0 if both are dark throughout them, and a seat out of reach has none. Only `play` reports it.
- At its own position, a seat takes each cue's color at its x and y, or is dark. A wave reaches it at the written speed, by meters. Of the seats in reach that the cue lights in this way, the first starts at `at`. Each other's wait after that one is rounded once, to the nearest millisecond, and a half goes up. Fades, pulses and overlaps are as for a band.
- `--from` and `--to` go by their value, as a show's times do, so `1.5000` and `15e-1` are both 1.5.
- A show that's refused gets its refusal and exit code 1, even if the part has no frames, as when `--to` is before `--from`.
- Results replace earlier ones of the same name, but never an input, and other files in the folder are left alone. `sample` replaces nothing.
- A run gets five seconds after a signal to remove its unfinished files, and then ends anyway. A signal that was ignored when it started, as under `nohup`, stays ignored.
- Leftovers are cleared just before groups.csv is written, so a run that's refused clears none. They include `sample`'s, but not another program's. One that can't be removed is passed over in silence.
