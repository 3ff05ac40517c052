# Reviews

## 2027-01-09, of 86ff5a9
One bug was found. Everything was tried through callers that aren't committed. S is the scan with 3
detectors, 8 views in a turn and 25 views, whose view v is v, 100 + v, 200 + v. It's packed in
sections of 10, with the memo "120 kV".

### Bug: a range gives wrong counts, with no error, if the file was replaced after `open`
**Input.** Save S, and call `ScanFile.open` with a function that reads the file by its path. Save
another scan under that path. It has 3 detectors, **12** views in a turn, 100 views, sections of 10 and
no memo, and every count of its view v is 5000 + 10 × (v mod 4). Then read `scan.range(0, 10, …)`.

**The right answer** is to fail with `Damaged`, as `scan.range(12, 2, …)` does on the same two files.
Rule 7 in NOTES.md says that a view from a range is exactly the one that was packed under that
number. It only excuses another scan of the same geometry and section length.

**What it did.** It gave ten views and no error. The last four were never in either scan:

| View | 0 to 5 | 6 | 7 | 8 | 9 |
|-|-|-|-|-|-|
| First count in S | 0 to 5 | 6 | 7 | 8 | 9 |
| In the new scan | 5000, 5010, … | 5020 | 5030 | 5000 | 5010 |
| From the range | The new scan's | **5033** | **5042** | **4978** | **5011** |

Such made-up counts came out for 286 of 576 pairs of small scans, of 1 to 32 detectors. With the
demo's object at 512 detectors, 720 views in a turn replaced by 360, `range(0, 100, …)` gave the new
scan's 100 views with no error, while `scan` still had the old geometry and memo. That happened with
sections of 100, and without sections. A new scan with another section length wasn't refused either.

### For the owner to decide
README.md or NOTES.md allows each of these, but they could hurt a user.
1. **A rescue can join two scans without a warning, even if their memos differ.** Write S over the
   start of an older scan of 60 views, with the same geometry and section length and the memo
   "140 kV", and leave the old tail. A rescue gives "120 kV", S's 25 views, 25 to 39 missing, the old
   scan's views 40 to 59 and a length of 60. Put that scan's first section in place of S's, and it
   gives "140 kV" with S's views 10 to 24, and nothing missing. Asking about either file fails.
2. **One misplaced section costs intact ones.** Move S's last section to the front, and a rescue
   reports views 0 to 19 as missing and the memo as not found, though all their bytes are there. Put
   one section of another geometry before a whole S, and it gives that section and nothing of S.
3. **An intact memo can't be read if the first block is damaged.** S cut to 60 bytes still has its
   whole memo and that memo's checksum, but no way of reading gives it.
4. **One wrong bit in the memo costs views.** No range can be read, and a rescue loses views 0 to 9.
   Without sections it loses the whole scan.

### Also tried, with nothing found
- 5,576 drawn scans, each intact and damaged in five drawn ways, through `decode`, a rescue, `open` and
  a range whose function fails now and then. They had 1 to 65,535 detectors, turns and sections of 1
  to 4,294,967,295 views, and blank, saturated or random counts, or counts that spell a packed scan.
  The memos included 65,535 bytes of 0xc0, zeros, a packed scan and one that's shifted by 64. The
  damage was flips, cuts, zeros, repeated bytes, and broken or whole copies of sections.
- Times for each way of reading, with and without the longest memo, with sections of 1 and 1,000 and
  with none, from 1 to 65,535 detectors. All were under a second, for up to 92 MB of counts.
- Known centers from 60 to 450 of 512 detectors, in odd and even turns. All were found within 0.2.
- README.md's five examples, in a new project that added the package. All of them run.

## 2027-01-09, a second review, of 71d6913
Three more bugs were found, and the one above is still there. Everything was tried through callers
that aren't committed. `Scanner` is the one in demo/phantom.stet.

### Bug: one wrong bit makes a rescue give a scan and a memo that were hidden in the counts
The counts have to be chosen for this, so a scanner won't give them by chance. But the file is the
encoder's own, and nobody forges any of its bytes.

**Input.** Pack an inner scan with 3 detectors, 8 views in a turn, the one view 1, 2, 3, no sections
and the memo "inner". Write out seven 0 bits and then its bytes, lowest bit first, and pad that with
zeros to 128 numbers of 12 bits, each with its lowest bit first. An even number n makes the count
n / 2, and an odd one 65,536 - (n + 1) / 2. Those are view 0 of an outer scan with 128 detectors,
8 views in a turn and 25 views, whose other counts are all 900. Pack it in sections of 10, with the
memo "120 kV". Flip the lowest bit of byte 6, which is in the header, and rescue the file.

**The right answer** is that the memo wasn't found, 0 to 9 are missing, views 10 to 24 and a length
of 25, as with other counts in view 0. Rules 7, 8 and 9 in NOTES.md say so. They only excuse another
scan of the same geometry and section length.

**What it did.** It gave 3 detectors, the memo "inner", view 0 as the inner scan's, nothing missing
and a length of 1. The two intact sections were lost, with no sign of damage. Without the flip, the
rescue is right.

### Bug: overexposed air gives a center, and replaces a right one
**Input.** `object` is a `Scanner` with 512 detectors, 720 views in a turn, a center of 259.3 and a
`brightness` of 66,200, so that most rays through air saturate. `air` is the same with a `scale` of 0.
Add each of these to an `Encoder`, and read `center()` after every view.

| Views | The right answer | What it gave |
|-|-|-|
| `air.scan(720)` | None throughout | **75.5** at view 361, then others, and **295.0** at the end |
| `object.scan(720) + air.scan(1440)` | 259.3 from view 361 on | 259.3, then **291.0** at view 1,447, and **181.0** at the end |

NOTES.md says that views of air "neither give an estimate nor change one". The beam is even and no
detector is bad, so this is within README.md's limits. It also happened at 66,000 and 66,400 photons,
and with 2,048 detectors at 66,200 and 66,400, but not at 65,800 or 67,000. Dark views gave a center
too, with a mean of 0.1 photons that count 20 each. Every count still came back, and no file was
larger by more than 0.2% than with the true center.

### Bug: a blank scan unpacks to four times as much as README.md warns
**Input.** 40,000 views of zeros, with 2,048 detectors, 1,800 views in a turn and no sections.

**The right answer.** README.md's advice on untrusted files says that "a blank scan unpacks to 500
times its size". Someone who limits a file's size by that figure expects 39 MB of counts from this one.

**What it did.** The file has 78,195 bytes and unpacks to 164 MB, which is 2,095 times its size. With
8,192 detectors it's 2,203 times. It's the figure that's wrong, and not the counts.

### For the owner to decide
1. **Thin rods put the center far off on a wide row.** README.md only warns of a wire that's about a
   detector wide. Take 2,048 detectors, 720 views in a turn, two turns, 50,000 photons and a center
   of 1,027.3. With 300 scattered rods, each 6 detectors wide, the estimate was up to 17.6 off, and
   over 2 off for 585 of the 1,079 views that had one. The file was 6.4% larger than with the true
   center. Ten rods that are 10 wide were up to 13 off, and 15 evenly spaced pins up to 51. With a
   center of 1,023.5 or 1,025.0, the same rods were within 0.1.
2. **Fine features aren't followed at nearly the 32 detectors a view that NOTES.md gives.** Without
   noise, rods that are 8 detectors wide and 97 apart took 0.04 bits a count when they slid by 4 for
   each view, and 6.78 by 8, even after 500 views. Sliding by 40, which is beyond the limit, took 7.69.
   Rods that are 40 wide were followed up to 32.
3. **With sections, memory can peak at a whole turn.** One caller packed ten turns of a constant view,
   with 2,048 detectors and 7,200 views in a turn, where half a turn is 14.7 MB. The process peaked at
   17.9 MB without sections, and 30.5 MB in sections of a turn. A range and a rescue did the same.
   Forty turns took no more. Two other callers saw no such rise, one of them on the same views.

### Also tried, with nothing found
- 400 drawn scans, through `decode`, a range and a rescue, in five builds: plain, `--dev`,
  `--no-avx512`, JavaScript and Wasm. Every count came back, and the packed bytes had the same CRC-32.
- The releases from before sections and from before memos, built from the history. They write the same
  bytes as today's in 12 shapes. The second refuses a file with a memo, and rescues its later sections.
- Centers of cylinders, a tube, an opaque object, a grid of pins, a rod that leaves the row, and
  objects wider than the row, at 512 and 2,048 detectors. All were within 2 detectors, and most within
  0.2. An object in an overexposed beam was found too.
- Peak memory of each way of reading, from 64 to 65,535 detectors and up to a million views in a turn.
- The benchmark at the ends of its options. Its bits for each count are README.md's 9.34 and 2.02.
