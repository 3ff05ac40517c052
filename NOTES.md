# Notes

## Open questions about the spec
- **How large is a count?** The spec doesn't say. Counts are 16 bits, as most detectors give them.
  Deeper counts would need a new version of the format.
- **What shape is the beam?** A ray is only measured again exactly half a turn later if the rays
  are parallel, so that's assumed. A fan-beam scan is restored exactly too, but gains less.
- **Who knows how long a turn is?** The caller says how many views make a turn. Only the center of
  rotation is estimated.
- **How good does the estimate have to be?** The spec only says that a wrong one mustn't lose counts.
  It's taken to be an aid to packing, and not a measurement. It can be far off in an uneven
  beam or with three dead detectors side by side, as README.md shows. To mend that, the caller would
  have to give a view of the empty beam.
- **May the opposite view's prediction lean on the last view?** One of its three guesses is the last
  view plus the change that the opposite view had, which suits detectors that differ in gain. So a
  region can count as using the opposite view when the last view did the work. With a center that's
  off the row, 5% of regions did. Leaving that guess out would need a new version of the format.

## Rules that must always hold
1. I get every count back exactly, whether the center was right, wrong or never found.
2. However long my scan is, packing or unpacking it keeps only about half a turn in memory.
3. The opposite view is used only in regions where it has recently predicted better than the
   neighboring views.
4. A scan of less than half a turn, even one with no views, packs and unpacks like any other.
5. A file that's damaged or cut short is refused. It never gives me wrong counts, or crashes my
   program.
6. A scan that I pack today unpacks the same on any machine, and with any later release.

## Other rules
- "Recently" is a running total of a region's absolute errors, in which each view counts for three
  quarters as much as the next. A tie goes to the neighboring views. The first view isn't scored,
  and a last region that's short of 32 detectors is filled out with its last count.
- The opposite view is first scored one view after half a turn, and can be used from the view after
  that. It's never used if a turn has fewer than four views.
- If a turn has an odd number of views, the opposite view is the mean of the two nearest that angle.
- The center is estimated again at least every 64 views, so it follows a drift. It's kept to a 256th
  of a detector.
- Views that have no clear shadow, such as those of air, neither give an estimate nor change one.
  Until there is one, views are mirrored about the middle of the row.
- The estimate ignores a spike of one or two detectors if it's bright, or if it's dark from both
  sides. So a thin wire that's right on the axis is taken for a bad detector.
- Motion is followed up to 32 detectors for each view. Faster motion only costs space.
- Output comes in blocks of up to 65,536 counts, so a view isn't in the output until its block is
  full or the scan is finished.
- A decoder returns the views before the first damaged block, and nothing after it. Bytes after the
  end of a scan count as damage.
- A geometry or a center outside its type's range is the caller's mistake, and panics. Check one that
  comes from outside with `Detectors.of`, `ViewsPerTurn.of` or `Position.of`.
- The byte offset in a `Damaged` stops counting at 64 PiB.
