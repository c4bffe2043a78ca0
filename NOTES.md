# Notes

## Open questions
None.

## Rules that must always hold
1. However I shuffle a list, it sorts the same, with no name lost or added.
2. The new order never goes in a circle, and two different names never tie.
3. Item 2 comes before item 10: numbers go by value, however long they are, however many zeros pad them, and whether or not either has a space between the word and its number. A word ends in a letter.
4. Apart from numbers, signs and separators, characters rank as they did in the old code.
5. Making the reported moves turns my saved list into the new order.
6. No other way of getting there touches fewer items.
7. Every differing pair and every circle that's reported is real, and none is missed.
8. A folder's files stay together: between two names that start with `trip/`, every name starts with `trip/` or with something that reads like it. The same goes for any folder.
9. Making the steps one at a time, as worded, turns my saved list into the new order, touching as few items as possible. The undo steps bring back exactly my saved list.
10. `replay` never loses, adds or alters a name, and never makes a step that doesn't fit.
11. With `--decimal`, measurements go by their exact value, however many digits stand on either side of the point, and whether or not a zero stands before it.
12. With `--decimal`, the moves and the steps lead to the very list that `sort --decimal` prints, touching as few items as possible.
13. `--decimal` changes only the new order, and never the old code's verdicts or the form of any output.
14. Putting the same folder before every name in a list never changes its order, with or without `--decimal`.

## Other rules
- `-` or `+` is a sign only when a digit or a measurement follows it, and it starts the name or follows a space, a tab, a comma, `/`, `_`, `(`, `[` or `=`. So `temp -5`, `t/-5` and `x,-5` are negative, and `file-5` and `2027-01-06` aren't.
- The separators are the space, the tab, `-`, `_`, `.` and `/`. Each `/` ends its run of them, and what follows it reads exactly as the start of a name does.
- A comma is never part of a number, so `1,000` is before `999`. Without `--decimal`, nor is a point, so `1.9` is before `1.10`, and `1.5` is before `1.25`.
- With `--decimal`, only a point with a digit directly on each side joins runs of digits. Exactly two joined runs are a measurement, whatever stands around them. So `v1.5`, `.1.5`, `1.5.` and `1.2.3..1.5` all hold 1.5, and `1,000.5` holds 1 and 0.5.
- With `--decimal`, a point and one run of digits are a measurement too, if they start where a sign may stand, or right after a sign there. So `t -.5` reads like `t -0.5`, while `t.5` and `t-.5` hold 5.
- Only 0 to 9 are digits. So the full-width `１０` is before `２`, as in the old code.
- Moves start from the list as it's saved, and all the items come out before any goes back.
- `steps` moves the very items that `moves` names, in the same order, even among repeated names. Each goes directly below the one that ends up directly above it, or to the top.
- With `--blocks`, a step takes along the following steps' items, for as long as each stands directly below the last one taken, just before the step, and ends up directly below it too.
- `--undo` gives the same steps, last first, numbered from 1, with `from` and `to` swapped. Each ends by saying where it puts its item back.
- A plan is one `list` line, then steps numbered from 1, and then totals, which may be left off. Its lines are read as a list's are. `replay` refuses the first line that's out of form, is out of place or doesn't fit, and prints nothing.
- A plan's spaces and numbers are written as `steps` writes them. So an empty line, `step 01` and `and the next 0` are out of form. So is a line with a zero byte, which is only reported if the lines above it fit.
- The name on a plan's `list` line can be any text in quotes, with the escapes that reports use. A step's names have to be escaped exactly as `steps` would, so `"\x61"` doesn't fit `a`.
- A step from a line to the same line fits, and counts in the totals.
- A circle is three names of which the old code says A < B, B < C and C < A. A pair that it ties, or contradicts itself on, is reported as a pair and is in no circle. So `010`, `02` and `10` give `circles: 0`.
- A name is any bytes but zero, and needn't be UTF-8. A zero byte is refused with its line number, since the C code would stop there.
- An empty line is an item, and so is each repeat of a name. Pairs and circles count a repeated name once, and never mix two lists.
- Pairs and circles are listed by the new order, so shuffling a list doesn't change them.
- Byte-order marks at the start of any line, and CRs at its end, are dropped on reading. `sort` ends its lines with LF.
- A lone CR doesn't end a line.
- What follows the last LF is an item unless it's empty once marks and CRs are dropped.
- Reports put names in quotes, and escape quotes, backslashes, invalid bytes, control and invisible characters, and every blank but the space. In a name that isn't in Unicode's composed form (NFC), they also escape the accents and whatever else NFC could change. `sort` prints names as they are.
- Letters that only look alike, such as the Latin `a` and the Cyrillic `а`, aren't escaped.
- If any list can't be read, nothing is reported. `-` can be given only once. A pipe that's named twice in another way, as in `- /dev/stdin`, is an empty list the second time.
- No file is ever changed.
