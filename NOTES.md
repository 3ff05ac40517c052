# Notes

## Rules that must always hold
1. I get every count back exactly, whether the center was right, wrong or never found. A scan of less
   than half a turn, even one with no views, packs and unpacks like any other.
2. However long my scan is, with sections or without, packing it, unpacking it, reading a range and
   rescuing it each keep only about half a turn in memory at their peak.
3. The opposite view is used only in regions where it has recently predicted better than the
   neighboring views.
4. Ordinary unpacking refuses a file that's damaged or cut short, or that has a section which is
   lost, repeated, moved or from another scan. Only a range or a rescue may accept one. No such file
   gives me wrong counts, or crashes my program.
5. A scan that I pack today unpacks the same on any machine, and with any later release.
6. A view from a range or a rescue is exactly the one that I packed under that number. They needn't
   recognize a section from another scan of the same geometry and section length. But whenever the
   file is replaced, a range never gives me a view of a scan with another geometry, section length or
   memo than the one that I asked about.
7. In a rescue, damage costs me only the sections that it touches. The memo is part of the first.
8. A memo that I get back is exactly the one that I gave. One that's damaged or lost is never taken
   for an empty one.
9. A rescue never passes over an intact section without letting me know where the first one starts,
   and a new rescue from that byte gives its first view. The limit is that a section within a block
   whose views were given isn't reported, since an undamaged scan whose counts spell another has
   passed over nothing. So after damage, counts that spell such a block can hide a real section.

Rules 6, 7 and 8 have one limit in a rescue: after damage, counts that spell a packed scan or section
can be taken for one.

## Other rules
Prediction:
- Rays are taken to be parallel. A fan-beam scan is restored exactly too, but gains less.
- The opposite prediction may lean on the last view, so a region can count as using the opposite view
  when the last view did the work.
- "Recently" is a running total of a region's absolute errors, in which each view counts for three
  quarters as much as the next. A tie goes to the neighboring views. A section's first view isn't
  scored, and a last region that's short of 32 detectors is filled out with its last count.
- The opposite view is first scored one view after a section's first half turn, and can be used from
  the view after that. It's never used if a turn has fewer than four views.
- If a turn has an odd number of views, the opposite view is the mean of the two nearest that angle.

The center:
- It's kept to a 256th of a detector. The estimate follows a drift, and a new section leaves it as it
  was. Until there is an estimate, views are mirrored about the middle of the row.
- The estimate ignores a spike of one or two detectors if it's bright, or if it's dark from both
  sides. So a thin wire that's right on the axis is taken for a bad detector.

Files and ranges:
- Output comes in blocks of up to 65,536 counts, so a view isn't in the output until its block is
  full, its section is complete or the scan is finished.
- A range needs the file's start, memo and end, and every byte to be at the offset where it was
  packed. If a file with sections doesn't finish with an intact label, it's said to be cut short.
- Asking about a file fails as damaged if its end was packed with another memo than its start has.
- An empty range that starts beyond the end is refused.
- The byte offset in a `Damaged`, or of a section that was passed over, stops counting at 64 PiB.
  Ranges and rescues number views and bytes with a `Size`, which ends there too.

Rescues:
- A section's first view is intact if its header or label and its whole first block are, and that
  block can be decoded.
- If a damaged section is followed by a whole copy of itself, a rescue takes from the copy the views
  that it hasn't given yet. The copy still counts as passed over if its first view was a repeat.
- A rescue says that an intact memo wasn't found if the first block is damaged.
- If my memo is itself a packed scan, a rescue never takes that scan's views for mine.
- A rescue reads on past the end of a scan. It reports the first end that fits the views it gave.

A caller's mistakes:
- Check a geometry, a center or a section length that comes from outside with `Detectors.of`,
  `ViewsPerTurn.of`, `Position.of` or `SectionLength.of`.
