# Notes

## Open questions about the spec
- **Is a section passed over if it lies within a block whose views were given?** It isn't reported,
  since an undamaged scan whose counts spell another must have passed over nothing. So after damage,
  counts that spell a block which reaches over a real section can hide it, despite rule 12.

## Rules that must always hold
1. I get every count back exactly, whether the center was right, wrong or never found.
2. However long my scan is, with sections or without, packing it, unpacking it, reading a range and
   rescuing it each keep only about half a turn in memory at their peak.
3. The opposite view is used only in regions where it has recently predicted better than the
   neighboring views.
4. A scan of less than half a turn, even one with no views, packs and unpacks like any other.
5. Ordinary unpacking refuses a file that's damaged or cut short, or that has a section which is
   lost, repeated, moved or from another scan. Only a range or a rescue may accept one. No such file
   gives me wrong counts, or crashes my program.
6. A scan that I pack today unpacks the same on any machine, and with any later release.
7. A view from a range or a rescue is exactly the one that I packed under that number. They needn't
   recognize a section from another scan of the same geometry and section length.
8. In a rescue, damage costs me only the sections that it touches. The memo is part of the first.
9. A memo that I get back is exactly the one that I gave. One that's damaged or lost is never taken
   for an empty one.
10. Without a memo, or with an empty one, the packed bytes are as they were before there were memos,
    except where the estimate of the center differs.
11. A range never gives me a view of a scan with another geometry, section length or memo than the
    one that I asked about, whenever the file is replaced.
12. A rescue never passes over an intact section without letting me know where the first one starts,
    and a new rescue from that byte gives its first view.

Rules 7, 8 and 9 have one limit in a rescue: after damage, counts that spell a packed scan or section
can be taken for one.

## Other rules
- Counts are 16 bits, and the caller says how many views make a turn.
- Rays are taken to be parallel. A fan-beam scan is restored exactly too, but gains less.
- The center is an aid to packing, and not a measurement. It's good enough within README.md's limits.
- The opposite prediction may lean on the last view, so a region can count as using the opposite view
  when the last view did the work.
- "Recently" is a running total of a region's absolute errors, in which each view counts for three
  quarters as much as the next. A tie goes to the neighboring views. A section's first view isn't
  scored, and a last region that's short of 32 detectors is filled out with its last count.
- The opposite view is first scored one view after a section's first half turn, and can be used from
  the view after that. It's never used if a turn has fewer than four views.
- If a turn has an odd number of views, the opposite view is the mean of the two nearest that angle.
- The center is estimated again at least every 64 views, so it follows a drift. Views in a section's
  first half turn don't count, and leave it as it was. It's kept to a 256th of a detector.
- Views that have no clear shadow, such as those of air, even overexposed, or nearly dark ones, neither
  give an estimate nor change one. README.md says what noise can still pass for a shadow. Until there
  is an estimate, views are mirrored about the middle of the row.
- The estimate ignores a spike of one or two detectors if it's bright, or if it's dark from both
  sides. So a thin wire that's right on the axis is taken for a bad detector.
- Motion is followed up to 32 detectors for each view. Faster motion only costs space.
- Output comes in blocks of up to 65,536 counts, so a view isn't in the output until its block is
  full, its section is complete or the scan is finished.
- A decoder returns the views before the first damaged block, and nothing after it. Bytes after the
  end of a scan count as damage.
- A range may fail as damaged even if its own views are intact. It needs the file's start, memo and
  end, and every byte to be at the offset where it was packed. If a file with sections doesn't finish
  with an intact label, it's said to be cut short.
- Asking about a file fails as damaged if its end was packed with another memo than its start has.
- An empty range that starts beyond the end is refused.
- If a damaged section is followed by a whole copy of itself, a rescue takes from the copy the views
  that it hasn't given yet. The copy still counts as passed over if its first view was a repeat.
- A section's first view is intact if its header or label and its whole first block are, and that
  block can be decoded.
- A rescue gives the memo that was packed with its first view. It says that an intact memo wasn't
  found if the first block is damaged.
- A memo may itself be a packed scan. A rescue never takes that scan's views or memo for mine.
- A rescue reads on past the end of a scan. It reports the first end that fits the views it gave.
- A geometry, a center or a section length outside its type's range is the caller's mistake, and
  panics. Check one that comes from outside with `Detectors.of`, `ViewsPerTurn.of`, `Position.of` or
  `SectionLength.of`.
- The byte offset in a `Damaged`, or of a section that was passed over, stops counting at 64 PiB.
  Ranges and rescues number views and bytes with a `Size`, which ends there too.
