# Notes

## Open questions
Each says what the program does today.

- **Should a space be read before a number whose word doesn't end in a letter?** It's read only after a letter, so `C# 10` is before `C#2`, and `(a) 10` is before `(a)2`. The old code has both the other way round.
- **Should an extension that starts with a digit put a file before its copies?** It doesn't, since it can't be told from the number in `photo.3.jpg`. So `backup 2.7z` is before `backup.7z`. The old code has them the other way round.

## Rules that must always hold
1. However I shuffle a list, it sorts the same, with no name lost or added.
2. The new order never goes in a circle, and two different names never tie.
3. Item 2 comes before item 10: numbers go by value, however long they are, however many zeros pad them, and whether or not either has a space between the word and its number.
4. Apart from numbers, signs and separators, characters rank as they did in the old code.
5. Making the reported moves turns my saved list into the new order.
6. No other way of getting there touches fewer items.
7. Every differing pair and every circle that's reported is real, and none is missed.
8. A folder's files stay together: between two names that start with `trip/`, every name starts with `trip/` or with something that reads like it. The same goes for any folder.

## Other rules
- `-` or `+` is a sign only when a digit follows it, and it starts the name or follows a space, a tab, `_`, `(`, `[` or `=`. So `temp -5` is negative, and `file-5` and `2027-01-06` aren't.
- The separators are the space, the tab, `-`, `_`, `.` and `/`.
- A point or a comma is never part of a number. So `1.9` is before `1.10`, `1.5` is before `1.25`, and `1,000` is before `999`.
- Only 0 to 9 are digits. So the full-width `１０` is before `２`, as in the old code.
- Moves start from the list as it's saved, and all the items come out before any goes back.
- A circle is three names of which the old code says A < B, B < C and C < A. A pair that it ties, or contradicts itself on, is reported as a pair and is in no circle. So `010`, `02` and `10` give `circles: 0`.
- A name is any bytes but zero, and needn't be UTF-8. A zero byte is refused with its line number, since the C code would stop there.
- An empty line is an item, and so is each repeat of a name. Pairs and circles count a repeated name once, and never mix two lists.
- Pairs and circles are listed by the new order, so shuffling a list doesn't change them.
- Byte-order marks at the start of any line, and CRs at its end, are dropped on reading. `sort` ends its lines with LF.
- A lone CR doesn't end a line.
- What follows the last LF is an item unless it's empty once marks and CRs are dropped.
- Reports put names in quotes, and escape quotes, backslashes, invalid bytes, control and invisible characters, and every blank but the space. In a name that isn't in Unicode's composed form (NFC), they also escape the accents and whatever else NFC could change. `sort` prints names as they are.
- Letters that only look alike, such as the Latin `a` and the Cyrillic `а`, aren't escaped.
- If any list can't be read, nothing is reported. `-` can be given only once. A pipe that's named twice in another way, as in `- /dev/stdin`, is an empty list the second time.
- No file is ever changed.
