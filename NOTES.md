# Notes

## Rules that always hold
1. A record is read through the overlay that its type field selects. If the type is unknown, I'm told so, and no overlay is tried.
2. An amount is shown exactly: every digit, its sign, and the point where the layout puts it.
3. A damaged field is never shown as a value. I see its raw bytes, and the exact offset of the first bad one.
4. A bad record never hides or shifts the next one. Every byte of the file is in a record that I can open.
5. The filter shows every invalid record, and no other. While a search is in force, that's among the records found.
6. My files are never changed: a report can't replace the layout, the data or the character table, under whatever name they have now.
7. A search finds every record whose fields, as I see them on opening it, pass its tests, and no other.
8. A report has every problem of the listed records, once each, and no other.
9. A report's offsets and bytes are the ones that I see on opening the record.
10. No word of a layout's code is dropped or guessed at without my being told.
11. A short record always has a `cut off` problem.

## Other rules

### Layouts
- A layout's lines may end in LF, CR LF, CR or NEL.
- A layout is on cards unless a level number begins in columns 1 to 7. A card that could be meant in two ways is refused:
  - A comment may begin before column 7, but not if the line could be code from column 7 on, since the * may be a change mark.
  - Any code after a tab in the first six characters is refused, however far along it begins, as with seven tabs. Such a line is a comment if it begins with *, or has * or / first after its tabs.
  - Columns 73 to 80 are labels if some card has one after its entry's period. Otherwise code that reaches them is refused, since it may be free format. A rule may run past column 72, but a label isn't part of it, and it's refused if it can't be told which is there.
- VALUE clauses and levels 66 and 88 are ignored. So are EJECT and SKIP1 to SKIP3, between entries or on a line of their own. Elsewhere those are ordinary words.
- A whole clause that can't apply to its field is accepted, such as SIGN on a signed COMP-3, or BLANK WHEN ZERO on text. A group's SIGN clause passes over its unsigned fields.
- An entry that begins with a whole clause is FILLER, so a field that's named TRAILING or JUST can be FILLER.
- Padding, line endings or length words between records need a FILLER.
- Overlays with no rule among them are refused. An overlay with no rule, beside ones that have rules, is never read.
- An overlay may have several rules, but one rule can't be continued on the next card, or repeat a type.
- A rule or a DEPENDING ON has to name just one field in reach. A field under `*@ALWAYS` is in reach. One that's never read isn't, and nor is one in another repeat or in an overlay that another type selects.
- Without `TO`, the least count of a DEPENDING ON is 0. Only FILLER may follow one in its record or overlay, and it can't be in a repeated group unless it's in an overlay there. Other layouts are refused, since compilers disagree on their offsets.

### Records
- A text field that's all 0x00 or all 0xFF is shown as LOW-VALUES or HIGH-VALUES. A packed or zoned field of those, or of spaces, is invalid, except that a zoned field of just spaces is 0 if it's BLANK WHEN ZERO.
- The signs A, C, E and F are plus, and B and D are minus. A minus in an unsigned packed field is invalid, and so is anything but a digit in an unsigned zoned field.
- A packed field with an even number of digits is invalid unless its first half-byte is 0.
- Zoned digits are read through the character table. A sign that shares a digit's byte is read from its high half, as in EBCDIC, so a `12L` that was converted to ASCII is flagged.
- FILLER, the room that a short overlay leaves, and occurrences beyond the count may hold anything.
- Bytes left over at the end of the file are one short record, whose outline stops where its bytes do. What the file ends in is cut off, whatever its other bytes hold, even if it's FILLER or unused room. If that's a type or a count, what it controls isn't read. If it's an overlay or a repeat that wasn't read, a row below its heading is cut off, with the same name and bytes, unless the heading's type or count is itself cut off.

### The screen
- A signed amount always shows + or -, even for a stored minus zero. An unsigned one shows neither. An amount that the screen has no room for ends in an ellipsis.
- From 50 columns up, an invalid record's line always has a ✗, and an open problem shows its offending byte and both offsets whole, given 12 rows besides a search's. What a record was found by is cut to leave room for its ✗. Below 77 columns, a line of bytes has 8 and not 16.
- The filter goes off or stays off, and says why, if no record is invalid, or none that the search found. Going to a valid record by its number or an offset turns it off.
- The exit code is 0 after `q`, 130 after Ctrl-C, 1 if a file or the terminal can't be used, and 2 for a wrong command line.

### Searches
- A search sees a type field that only an overlay's heading shows, so `KIND = 'B'` finds a record that shows `by KIND "B"`.
- An unknown type or a bad count still has its value. A field that comes after the one that's cut off isn't shown, so it isn't INVALID, unless it's a type or a count that's blamed.
- Where text and numbers share a name, a comparison looks only at those of its own kind. LOW-VALUES and HIGH-VALUES are compared with text fields alone, and HAS finds nothing in them, not even `''`.
- A search's number has its sign in front, and no commas. `.5` and `5.` are numbers. A search of just spaces is empty.
- A search is refused for an unknown name, a group, FILLER, or a test that suits no field of that name. An overlay's heading counts as a group, and a field that's never read as unknown. If it's refused or finds nothing, its text stays to be mended.
- A new search always runs on the whole file, and leaves the filter on if it finds an invalid record. The screen says so when `g` or `o` ends a search.
- A found record's Contents begins with the first field that passed each test, once each, and then has its other problems or its usual values. A valid one opens at the field that passed the first test.

### Reports
- A report's lines go by record, and then in the open record's order, whatever is folded. A type or a count that's blamed in several places has its line where it's first blamed. Each occurrence of one is a field of its own, and one that's both an unknown type and a bad count has a line for each.
- A report has all of a field's bytes, however long it is, and `X''` if the file has none.
- A report's name is used as it's typed, spaces included. It's refused if it's blank, has a slash, is a symbolic link's or can't be written. So is the name that the layout, the data or the table was opened by, even if another file has taken it, as when an editor has saved the layout again. A name that's refused stays to be mended, and any file of that name is left as it was.
