# Reviews

## 2027-01-08: after searching and reports were added (955e51c)
I typed into the built program on a terminal, and changed no code.

- **Answers.** For 30,000 policies with random damage, the whole report, and seven searches with their reports, matched a separate reader written from the notes. I also tried nested repeats, several 01s, a type after its overlay, one name used twice, 31-digit amounts, short records and an empty file.
- **Report names.** Odd and 256-byte names, a folder, a pipe, and hard and symbolic links to the inputs. Also inputs and the current folder moved, replaced or removed while in use.
- **Large and interrupted writes.** Two million policies opened in 0.7 s, 40,000 problems were written in 0.07 s, and eight million in 3.6 s. Ctrl-C, SIGTERM, a hangup and a file size limit each left a whole report or none.
- **Not tried.** A file or a folder that the user may not write, since I ran as root.

### Bugs, worst first
**1. A report can leave out that the file is cut short.** It happens when the file ends in bytes that an unknown type or a bad count leaves unread.
- Input: `head -c 1084 examples/policies.dat > short.dat`, opened with examples/policy.cpy, and then `w` and `bad.txt`. Record 9 has the unknown type M, and only 60 of its 128 bytes.
- Right answer: record 9 also has a `cut off` line, at record offset 60 and file offset 1084. The report has to have every problem (rule 8), and NOTES.md gives even a record that's cut off in FILLER or unused room a line. Record 7, cut at the same place, gets one.
- What it did: it said "2 problems were written", and record 9's only line is `9|POLICY-TYPE|unknown type|8|1032|X'D4'`. Whoever gets the report corrects the type, and never learns that the end of the file is missing. The open record's title says "only 60 of 128 bytes", but no row says `cut off`, and nor does the list.
- Likewise with `head -c 3940`: record 31 has 100 bytes, and its only line is `bad count`.

**2. A report replaces the data if that was renamed after it was opened.** It's unlikely, since she has to type the data's name, but the data is lost.
- Input: open a copy of policies.dat. In another shell, `mv policies.dat night.bad`, as when a failed batch's file is set aside. Then `w` and `night.bad`.
- Right answer: the name is refused. Rule 6 says that a report can't replace the data "under any name".
- What it did: it said "7 problems were written to night.bad.", and the 5,042 bytes of data were replaced by the 369-byte report.
- Likewise if the data was opened by a link, `today.dat`, that has since been pointed at another file: `w` and `policies.dat` replaces the file that's on the screen.

### For the owner to decide
These look deliberate or are already noted, but could hurt a user.
- **Should it warn when the data has changed on disk?** I cut the file to three sound records while it was open. `w` still wrote seven problems, with offsets that the file no longer has.
- **Should a binary field beyond its picture be flagged?** Spaces in MODEL-YEAR, a `9(4) COMP`, are shown as 16448. The record counts as valid, so the filter and the report leave it out. So does `HELLO!` in an edited `ZZ9.99`.
- **Should a type field be found by each of its names?** With two 01s, selected by H-TYPE and D-TYPE in the same byte, an unknown type is blamed on H-TYPE alone. `D-TYPE INVALID` says "No record was found."
- **Does the target for writing hold for wide records too?** 40,000 problems took 1.3 s in records of 1,000 fields, and 10.6 s in records of 8,000, against 0.7 s to open two million policies. The screen waits meanwhile, and neither Esc nor Ctrl-C stops a write.
