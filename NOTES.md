# Notes

## Open questions
- **What does a layout look like?** SPEC.md doesn't say. It's taken to be a COBOL copybook. A copybook can't say which overlay a type selects, so a comment of the form `*@WHEN FIELD = 'A'` does. A layout whose overlays have no such rule is refused, since reading it would be a guess.
- **Who supplies the character table?** Either side may. EBCDIC code page 037 comes with the program, and `--table` names another.

## Rules that always hold
1. A record is read through the overlay that its type field selects. If the type is unknown, I'm told so, and no overlay is tried.
2. An amount is shown exactly: every digit, its sign, and the point where the layout puts it.
3. A damaged field is never shown as a value. I see its raw bytes, and the exact offset of the first bad one.
4. A bad record never hides or shifts the next one. Every byte of the file is in a record that I can open.
5. The filter shows every invalid record, and no other.
6. My files are never changed.
