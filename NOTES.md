# Notes

## Open questions
- **Is a card refused for an early tab even if its text begins after the sixth character,** as with seven tabs? It is, since that text's column can't be told either. The ticket could also mean just text that's itself within the first six characters.
- **Should a whole clause that can't apply to its field be refused,** such as SIGN on a signed COMP-3, or BLANK WHEN ZERO on text? It's accepted, since it changes no size or value, and the ticket's refusals don't include it. So a field that's named TRAILING or JUST can still be FILLER.

## Rules that always hold
1. A record is read through the overlay that its type field selects. If the type is unknown, I'm told so, and no overlay is tried.
2. An amount is shown exactly: every digit, its sign, and the point where the layout puts it.
3. A damaged field is never shown as a value. I see its raw bytes, and the exact offset of the first bad one.
4. A bad record never hides or shifts the next one. Every byte of the file is in a record that I can open.
5. The filter shows every invalid record, and no other. While a search is in force, that's among the records found.
6. My files are never changed: a report can't replace the layout, the data or the character table, under whatever name they have now.
7. A search finds every record whose fields, as I see them on opening it, pass its tests, and no other.
8. A report has every problem of the listed records, once each, and no other.
9. A report's offsets and bytes are the ones that I see on opening the record.
10. No word of a layout's code is dropped or guessed at without my being told.
11. A short record always has a `cut off` problem.

## Other rules
- A layout is a COBOL copybook, in which a comment such as `*@WHEN FIELD = 'A'` says which overlay a type selects. One whose overlays have no such rule is refused.
- The character table is EBCDIC code page 037, unless `--table` names another.
- The layout's size is the record length. Padding, line endings or length words between records need a FILLER.
- A text byte is invalid if the table has no printable character for it. A text field that's all 0x00 or all 0xFF is valid, and is shown as LOW-VALUES or HIGH-VALUES. A packed or zoned field of those, or of spaces, is invalid, except that a zoned field of just spaces is 0 if it's BLANK WHEN ZERO.
- The signs A, C, E and F are plus, and B and D are minus. A minus in an unsigned packed field is invalid, and so is anything but a digit in an unsigned zoned field.
- A signed amount always shows + or -, even for a stored minus zero. An unsigned one shows neither.
- From 50 columns up, an invalid record's line always has a ✗, and an open problem shows its offending byte and both offsets whole, given 12 rows besides a search's. What a record was found by is cut to leave room for its ✗. Below 77 columns, a line of bytes has 8 and not 16.
- An amount that the screen has no room for ends in an ellipsis.
- A packed field with an even number of digits is invalid unless its first half-byte is 0.
- Zoned digits are read through the character table. A sign that shares a digit's byte is read from its high half, as in EBCDIC, so a `12L` that was converted to ASCII is flagged.
- Any bytes are valid in a binary field. It's shown in full, even beyond its picture's digits.
- An edited picture, such as `ZZ9.99`, is text, and isn't checked against its picture. VALUE clauses and levels 66 and 88 are ignored.
- FILLER, the room that a short overlay leaves, and occurrences beyond the count may hold anything.
- A text type is compared exactly, apart from trailing spaces, and a numeric one by its value. An overlay with no rule, beside ones that have rules, is never read.
- An entry is refused if a clause is unfinished, as when a field is named USAGE, SIGN or BLANK, or if it has its own SIGN clause and no S in its picture. One that begins with a whole clause is FILLER. A group's SIGN clause passes over its unsigned fields.
- EJECT and SKIP1 to SKIP3 are ignored between entries, or on a line of their own. Elsewhere they're ordinary words.
- A layout's lines may end in LF, CR LF, CR or NEL.
- A layout is on cards unless a level number begins in columns 1 to 7. Columns 73 to 80 are taken for labels if some card has one after its entry's period. Otherwise a line that reaches them is refused, since it may be free format.
- On cards, a comment may begin before column 7. But if the line could be code from column 7 on, it's refused, since the * may be a change mark.
- On cards, a line with a tab among its first six characters is refused, unless it's a comment or has nothing after the tab. There, a comment is a line that begins with *, or has * or / first after its tabs.
- On cards, a rule may run past column 72, but a label in columns 73 to 80 isn't part of it. If it can't be told which is there, the layout is refused.
- An overlay may have several rules, but one rule can't be continued on the next card. A rule is refused if it repeats a type, or if more than one field in reach has the name that it gives.
- A field under `*@ALWAYS` is in reach of a rule or a DEPENDING ON like any other. One that's never read isn't, and nor is one in another repeat or in an overlay that another type selects.
- A damaged or out-of-range DEPENDING ON count makes the record invalid, and no occurrence is read. Without `TO`, the least count is 0.
- Only FILLER may follow a DEPENDING ON in its record or overlay, and it can't be in a repeated group unless it's in an overlay there. Other layouts are refused, since compilers disagree on their offsets.
- Bytes left over at the end of the file are one short, invalid record. Its outline stops where its bytes do, and a field that's cut off is reported as that, whatever its other bytes hold. If that field is a type or a count, what it controls isn't read.
- If the file ends in an overlay or a repeat that wasn't read, a row below its heading is cut off, with the same name and bytes. There's no such row if the heading's type or count is itself cut off.
- The filter goes off or stays off, and says why, if no record is invalid, or none that the search found. Going to a valid record by its number or an offset turns it off.
- A test in a search passes if any field of its name does, in a selected overlay and an occurrence within the count. Each test is judged separately.
- A search sees a type field that only an overlay's heading shows, so `KIND = 'B'` finds a record that shows `by KIND "B"`.
- A damaged or cut-off field passes no comparison, not even `<>`. An unknown type or a bad count still has its value. A field that comes after the one that's cut off isn't shown, so it isn't INVALID, unless it's a type or a count that's blamed.
- Where text and numbers share a name, a comparison looks only at those of its own kind. LOW-VALUES and HIGH-VALUES are compared with text fields alone, and HAS finds nothing in them, not even `''`.
- A search's number has its sign in front, and no commas. `.5` and `5.` are numbers.
- A search is refused for an unknown name, a group, FILLER, or a test that suits no field of that name. An overlay's heading counts as a group, and a field that's never read as unknown.
- A search that's refused or finds nothing changes nothing, and its text stays to be mended. One of just spaces is empty, and ends the search in force.
- A new search always runs on the whole file, and leaves the filter on if it finds an invalid record. `]`, `[`, `n` and `p` keep to the records found. `g` or `o` to any other ends the search, and says so.
- A found record's Contents begins with the first field that passed each test, once each, as in `SHARE(2,1) 0.625`, and then has its other problems or its usual values. A valid one opens at the field that passed the first test.
- A report's lines go by record, and then in the open record's order, whatever is folded. A type or a count that's blamed in several places has one line, where it's first blamed. Each occurrence of one is a field of its own, and one that's both an unknown type and a bad count has a line for each.
- A report has all of a field's bytes, however long it is, and `X''` if the file has none. A record that's cut off in FILLER or unused room has a line under that name.
- A report's name is used as it's typed, spaces included. One that's blank, has a slash or can't be written is refused and stays to be mended, and any file of that name is left as it was.
- A file that has taken the name of the layout, the data or the table, as when an editor has saved the layout again, isn't replaced by a report either. A copy is another file, and so is one that was moved to another disk.
- A report isn't written through a symbolic link, so a link's name is refused.
- If the list has no invalid record, `w` says so and asks nothing.
- The exit code is 0 after `q`, 130 after Ctrl-C, 1 if a file or the terminal can't be used, and 2 for a wrong command line.
