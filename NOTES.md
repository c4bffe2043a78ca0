# Notes

## Open questions
SPEC.md leaves these open. Each says what the program does today.

- **Should `item2` go before `item 10`?** It goes after, since a separator ranks below a digit. Likewise ` 10` is before `2`, and `photo 2.jpg` is before `photo.jpg`. The old code had all three the other way round. Ignoring separators before a number would restore them.
- **Should the moves work one at a time?** They don't: all the items come out before any goes back, and only README.md says so. For the list 3, 2, 1, one of the moves is from line 2 to line 2. Line numbers that follow the list as it changes would suit someone who drags items, but wouldn't match the saved file.
- **Which old list do the moves start from?** The list as it's saved in its file. The old comparison has circles, so sorting by it has no one answer.
- **When is `-` a minus?** Only when a digit follows it, and it starts the name or follows a space, a tab, `_`, `(`, `[` or `=`. So `temp -5` is negative, and `file-5` and `2027-01-06` aren't. The same goes for `+`.
- **What is a separator?** A space, a tab, `-`, `_`, `.` or `/`. A point or a comma is never part of a number, so `1.9` is before `1.10`, as in a version, and `1,000` is before `999`. Measurements come out wrong: `1.5` is before `1.25`, `-1.2` is before `-1.5`, and `0.2` is before `-0.5`.
- **Do other scripts' digits count?** Only 0 to 9 are digits, and only `-` is a minus. So the full-width `１０` is before `２`, as in the old code.
- **What counts as a circle?** Three names of which the old code says A < B, B < C and C < A. A pair that it ties, or whose verdict changes when the two are swapped, is reported among the pairs and is in no circle. So `010`, `02` and `10` give `circles: 0`, though the old code has `010` < `02` < `10` and ties `10` with `010`. So do `0`, `2147483648` and `3000000000`, though it puts each before the next and the last before `0`, because it also puts `2147483648` before `0`. Such triples could be listed as well.
- **Should a lone CR end a line?** It doesn't, so a list with the line endings of old Macs is read as one name, and needs no moves. It could be split there, or refused.
- **Should letters that look alike be escaped?** They aren't, so that names in any script can be read. A name with a Latin `a` and one with a Cyrillic `а` can look the same in a report.

## Rules that must always hold
1. However I shuffle a list, it sorts the same, with no name lost or added.
2. The new order never goes in a circle, and two different names never tie.
3. Item 2 comes before item 10: numbers go by value, however long they are and however many zeros pad them.
4. Apart from numbers, signs and separators, characters rank as they did in the old code.
5. Making the reported moves turns my saved list into the new order.
6. No other way of getting there touches fewer items.
7. Every differing pair and every circle that's reported is real, and none is missed.

## Other rules
- A name is any bytes but zero, and needn't be UTF-8. A zero byte is refused with its line number, since the C code would stop there.
- An empty line is an item, and so is each repeat of a name. Pairs and circles count a repeated name once, and never mix two lists.
- Pairs and circles are listed by the new order, so shuffling a list doesn't change them.
- Byte-order marks at the start of any line, and CRs at its end, are dropped on reading. `sort` ends its lines with LF.
- What follows the last LF is an item unless it's empty once marks and CRs are dropped.
- Reports put names in quotes, and escape quotes, backslashes, invalid bytes, control and invisible characters, and every blank but the space. In a name that isn't in Unicode's composed form (NFC), they also escape the accents and whatever else NFC could change. `sort` prints names as they are.
- If any list can't be read, nothing is reported. `-` can be given only once. A pipe that's named twice in another way, as in `- /dev/stdin`, is an empty list the second time.
- No file is ever changed.
