# Reviews
Bugs 1 to 4 below have since been fixed, and a field that's named by an unfinished clause is refused. The owner settled bug 5 and the other questions as they stand, and README.md gives them as limits.

## 2027-01-08: after searching and reports were added (955e51c)
I typed into the built program on a terminal, and changed no code.

- **Answers.** For 30,000 policies with random damage, the whole report, and seven searches with their reports, matched a separate reader written from the notes. I also tried nested repeats, several 01s, a type after its overlay, one name used twice, 31-digit amounts, short records and an empty file.
- **Report names.** Odd and 256-byte names, a folder, a pipe, and hard and symbolic links to the inputs. Also inputs and the current folder moved, replaced or removed while in use.
- **Large and interrupted writes.** Two million policies opened in 0.7 s, 40,000 problems were written in 0.07 s, and eight million in 3.6 s. Ctrl-C, SIGTERM, a hangup and a file size limit each left a whole report or none.
- **Not tried.** A file or a folder that the user may not write, since I ran as root.

### Bugs, worst first
**1. A report can leave out that the file is cut short.** It happens when the file ends in bytes that an unknown type or a bad count leaves unread.
- Input: `head -c 1084 examples/policies.dat > short.dat`, opened with examples/policy.cpy, and then `w` and `bad.txt`. Record 9 has the unknown type M, and only 60 of its 128 bytes.
- Right answer: record 9 also has a `cut off` line, at record offset 60 and file offset 1084. The report has to have every problem (rule 8), and NOTES.md gives even a record that's cut off in FILLER or unused room a line. Record 7, cut at the same place, gets one.
- What it did: it said "2 problems were written", and record 9's only line is `9|POLICY-TYPE|unknown type|8|1032|X'D4'`. Whoever gets the report corrects the type, and never learns that the end of the file is missing. The open record's title says "only 60 of 128 bytes", but no row says `cut off`, and nor does the list.
- Likewise with `head -c 3940`: record 31 has 100 bytes, and its only line is `bad count`.

**2. A report replaces the data if that was renamed after it was opened.** It's unlikely, since she has to type the data's name, but the data is lost.
- Input: open a copy of policies.dat. In another shell, `mv policies.dat night.bad`, as when a failed batch's file is set aside. Then `w` and `night.bad`.
- Right answer: the name is refused. Rule 6 says that a report can't replace the data "under any name".
- What it did: it said "7 problems were written to night.bad.", and the 5,042 bytes of data were replaced by the 369-byte report.
- Likewise if the data was opened by a link, `today.dat`, that has since been pointed at another file: `w` and `policies.dat` replaces the file that's on the screen.

### For the owner to decide
These look deliberate or are already noted, but could hurt a user.
- **Should it warn when the data has changed on disk?** I cut the file to three sound records while it was open. `w` still wrote seven problems, with offsets that the file no longer has.
- **Should a binary field beyond its picture be flagged?** Spaces in MODEL-YEAR, a `9(4) COMP`, are shown as 16448. The record counts as valid, so the filter and the report leave it out. So does `HELLO!` in an edited `ZZ9.99`.
- **Should a type field be found by each of its names?** With two 01s, selected by H-TYPE and D-TYPE in the same byte, an unknown type is blamed on H-TYPE alone. `D-TYPE INVALID` says "No record was found."
- **Does the target for writing hold for wide records too?** 40,000 problems took 1.3 s in records of 1,000 fields, and 10.6 s in records of 8,000, against 0.7 s to open two million policies. The screen waits meanwhile, and neither Esc nor Ctrl-C stops a write.

## 2027-01-08: again, where that review didn't look (f8fc313)
I read the copybook parser and the screen's code, typed into the built program on a terminal, and changed no code. The code is as it was for the review above, so its two bugs are still open.

- **Layouts and tables.** Tabs, reserved words as names, a name in two groups, deep nesting, and a type field that the file ends before. Tables for seven other code pages, including Hebrew, Greek and Thai, each showed its text and found it by a search.
- **Keys and the terminal.** 200 sessions of 500 random keys, searches, reports and resizes, on five layouts with damaged and short records, gave no panic and changed no data. They didn't check what was drawn. By hand I tried typing ahead, Ctrl-Z, screens down to 1 by 1, and no color.
- **Files.** A 5 GB file opened in 6 s, and its offsets past 4 GB were right on the screen and in a report. I also tried data from a pipe, control codes in a file's name, and that a replaced report keeps its mode.
- **Still not tried.** A file or a folder that the user may not write, since I ran as root.

### Bugs, worst first
**3. A word after a tab can be dropped from a layout, so sound fields are reported as damaged.**
- Input: in examples/policy.cpy, end MODEL-YEAR's line at `PIC 9(4)`, and below it add a line of two tabs and `COMP VALUE ZERO.` Open examples/policies.dat, and then `w`.
- Right answer: 7 invalid records and 7 problems, as with 16 spaces in place of the tabs, which looks the same in an editor. Or else the line is refused, as it is with one tab. NOTES.md refuses other cards that could be meant two ways.
- What it did: it read MODEL-YEAR as four zoned digits, with no warning, and moved DEDUCTIBLE by two bytes. It said "18 invalid" and wrote 33 problems, of which 26 are false, such as `1|DEDUCTIBLE|bad digit|75|75|X'000C4040'`. That sends someone to correct sound bytes.
- Outside an overlay it changes the record length too. With such a line, three sound records of `9(4) COMP` and `X(2)` became two invalid records of 6 bytes.

**4. An overlay can be chosen by the wrong one of two fields with the same name, and a damaged record then passes as valid.** It's rare, since one of the two has to be redefined.
- Input: the record X'F1F24040', with this layout.

      01 R.
         05 HDR.
            10 KIND PIC X.
         05 ITEM.
      *@ALWAYS
            10 KIND PIC X.
            10 KIND-N REDEFINES KIND PIC 9.
            10 B PIC X(2).
      *@WHEN KIND = '1'
            10 NOTE REDEFINES B PIC X(2).
      *@WHEN KIND = '2'
            10 PAID REDEFINES B PIC S999 COMP-3.

- Right answer: the layout is refused with "more than one field is named KIND", as it is without KIND-N and its `*@ALWAYS`. Both fields are read in every record, and SPEC.md rules out guessing. Going by ITEM's own KIND would also be fair, and would flag PAID's bad sign.
- What it did: it went by HDR's KIND, read NOTE, and said "0 invalid". The open record shows `KIND "2"`, and on the next row `by KIND "1"`.

**5. Moving in the list can take minutes when records have many thousands of fields.**
- Input: `01 R.` and `05 A PIC X OCCURS 32760.`, with 2,000 records of X'C1', on a screen of 200 by 60. Press ↓ 100 times.
- Right answer: a few seconds at most. The whole file opened in 3.6 s, and `]` went through 50 open records in 0.5 s.
- What it did: it took 115 s to reach record 101.
- With 8,000 amounts of `S9(7) COMP-3`, it took 13.5 s, or 4.2 s at 80 by 24. After ↓ was held for 3 s on the larger screen, Ctrl-C took 10 s to end the program. With 1,000 amounts it kept up.

### For the owner to decide
- **Should a field that's named by a reserved word be refused?** `05 USAGE PIC S999 COMP-3.` is silently read as FILLER, and so is a field named SIGN. Its damage isn't flagged: with X'4040' there, `w` says "There's no problem to write." A compiler would refuse those names, but a layout that's typed by hand could have them.
- **Should the selected field's whole name always be shown?** At 80 columns and five levels deep, POLICY-COVERAGE-PREMIUM-GROSS(2) is cut to `POLICY-COVERAGE-…`, and the path above the bytes is cut before it gets there. A problem's reason gives the name, but nothing on that screen gives the occurrence.
- **Should a character table's lines be able to end in CR or NEL, as a layout's can?** If such a table's first line is an entry with a comment, the rest is silently dropped, and all 40 policies are invalid. If it's just a comment, the table is refused.
