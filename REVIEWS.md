# Reviews

## 2027-01-09, of 86ff5a9
One bug was found. Everything was tried through callers that aren't committed. S is the scan with 3
detectors, 8 views in a turn and 25 views, whose view v is v, 100 + v, 200 + v. It's packed in
sections of 10, with the memo "120 kV".

### Bug: a range gives wrong counts, with no error, if the file was replaced after `open`
**Input.** Save S, and call `ScanFile.open` with a function that reads the file by its path. Save
another scan under that path. It has 3 detectors, **12** views in a turn, 100 views, sections of 10 and
no memo, and every count of its view v is 5000 + 10 × (v mod 4). Then read `scan.range(0, 10, …)`.

**The right answer** is to fail with `Damaged`, as `scan.range(12, 2, …)` does on the same two files.
Rule 7 in NOTES.md says that a view from a range is exactly the one that was packed under that
number. It only excuses another scan of the same geometry and section length.

**What it did.** It gave ten views and no error. The last four were never in either scan:

| View | 0 to 5 | 6 | 7 | 8 | 9 |
|-|-|-|-|-|-|
| First count in S | 0 to 5 | 6 | 7 | 8 | 9 |
| In the new scan | 5000, 5010, … | 5020 | 5030 | 5000 | 5010 |
| From the range | The new scan's | **5033** | **5042** | **4978** | **5011** |

Such made-up counts came out for 286 of 576 pairs of small scans, of 1 to 32 detectors. With the
demo's object at 512 detectors, 720 views in a turn replaced by 360, `range(0, 100, …)` gave the new
scan's 100 views with no error, while `scan` still had the old geometry and memo. That happened with
sections of 100, and without sections. A new scan with another section length wasn't refused either.

### For the owner to decide
README.md or NOTES.md allows each of these, but they could hurt a user.
1. **A rescue can join two scans without a warning, even if their memos differ.** Write S over the
   start of an older scan of 60 views, with the same geometry and section length and the memo
   "140 kV", and leave the old tail. A rescue gives "120 kV", S's 25 views, 25 to 39 missing, the old
   scan's views 40 to 59 and a length of 60. Put that scan's first section in place of S's, and it
   gives "140 kV" with S's views 10 to 24, and nothing missing. Asking about either file fails.
2. **One misplaced section costs intact ones.** Move S's last section to the front, and a rescue
   reports views 0 to 19 as missing and the memo as not found, though all their bytes are there. Put
   one section of another geometry before a whole S, and it gives that section and nothing of S.
3. **An intact memo can't be read if the first block is damaged.** S cut to 60 bytes still has its
   whole memo and that memo's checksum, but no way of reading gives it.
4. **One wrong bit in the memo costs views.** No range can be read, and a rescue loses views 0 to 9.
   Without sections it loses the whole scan.

### Also tried, with nothing found
- 5,576 drawn scans, each intact and damaged in five drawn ways, through `decode`, a rescue, `open` and
  a range whose function fails now and then. They had 1 to 65,535 detectors, turns and sections of 1
  to 4,294,967,295 views, and blank, saturated or random counts, or counts that spell a packed scan.
  The memos included 65,535 bytes of 0xc0, zeros, a packed scan and one that's shifted by 64. The
  damage was flips, cuts, zeros, repeated bytes, and broken or whole copies of sections.
- Times for each way of reading, with and without the longest memo, with sections of 1 and 1,000 and
  with none, from 1 to 65,535 detectors. All were under a second, for up to 92 MB of counts.
- Known centers from 60 to 450 of 512 detectors, in odd and even turns. All were found within 0.2.
- README.md's five examples, in a new project that added the package. All of them run.
