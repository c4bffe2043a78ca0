# Notes

## Open questions
None.

## Rules that must always hold
1. However I shuffle a list, it sorts the same, with no name lost or added.
2. The new order never goes in a circle, and two different names never tie.
3. Item 2 comes before item 10: numbers go by their exact value, however long they are, however many zeros pad them, and whether or not either has a space between the word and its number. A word ends in a letter. With `--decimal`, measurements go by their exact value too, however many digits stand on either side of the point, and whether or not a zero stands before it.
4. Apart from numbers, signs and separators, characters rank as they do in the old code.
5. A folder's files stay together: between two names that start with a folder such as `trip/`, every name starts with that folder or with one that reads like it. Putting the same folder before every name in a list never changes its order, with or without `--decimal`.
6. Every differing pair and every circle that's reported is real, and none is missed.
7. Making the reported moves, or making the steps one at a time as worded, turns my saved list into the very list that `sort` prints with the same choice of `--decimal`. No other way of getting there touches fewer items. The undo steps bring back exactly my saved list.
8. `replay` never loses, adds or alters a name, and never makes a step that doesn't fit.

## Other rules
### Lists
- A name is any bytes but zero, and needn't be UTF-8. A zero byte is refused with its line number, since the C code would stop there.
- An empty line is an item, and so is each repeat of a name.
- Only an LF ends a line, so a lone CR doesn't. Byte-order marks at the start of any line, and CRs at its end, are dropped on reading, and what follows the last LF is a line unless that leaves it empty. `sort` ends its lines with LF.
- If any list can't be read, nothing is reported. `-` can be given only once. A pipe that's named twice in another way, as in `- /dev/stdin`, is an empty list the second time.

### Reports
- Pairs and circles count a repeated name once, and never mix two lists. They're listed by the new order, so shuffling a list doesn't change them.
- Reports put names in quotes, and escape quotes, backslashes, invalid bytes, control and invisible characters, and every blank but the space. In a name that isn't in Unicode's composed form (NFC), they also escape the accents and whatever else NFC could change.

### Plans
- Each step puts its item directly below the one that ends up directly above it, or at the top. Among repeated names, it takes the very item that `moves` names.
- With `--blocks`, a step takes along the following steps' items, for as long as each stands directly below the last one taken, just before the step, and ends up directly below it too.
- `--undo` gives the same steps, last first, numbered from 1, with `from` and `to` swapped. Each ends by saying where it puts its item back.
- A plan's lines are read as a list's are, and its spaces and numbers are written as `steps` writes them. So an empty line, `step 01` and `and the next 0` are out of form. So is a line with a zero byte, which is only reported if the lines above it fit.
- The name on a plan's `list` line can be any text in quotes, with the escapes that reports use. A step's names have to be escaped exactly as `steps` would, so `"\x61"` doesn't fit `a`.
- A step from a line to the same line fits, and counts in the totals.
