# Notes

## Open questions about the spec
- **When do two transmitters overlap?** Here, when some seat is in both beams. Beams that only cross over an aisle may send different packets together, since no band is there.
- **What is an error measured against?** Here, against what a faultless band of that seat's group would show. The blur that comes from seats sharing a group is reported by the survey, and isn't counted again.
- **What does a band show when effects overlap?** Here, the brightest red, green and blue among them, as a lighting desk does.

## Rules that must always hold
1. A band changes its instructions only on hearing a complete packet addressed to it.
2. A repeat never restarts an effect, however late it comes.
3. Overlapping transmitters never send different packets together.
4. Two seats share a group exactly when the same beams reach them. Every such seat is reported, and so is every seat that no beam reaches.
5. If no packet is missed and no clock drifts, every band in reach learns its group and shows just what the designer wrote, on time. A show that the bands can't play is refused, and never trimmed.
6. The same files, options and seed give the same frames.
