# twoten

Sorts item 2 before item 10, and shows what changes when that order replaces an older, faulty
comparison in C (legacy/namecmp.c). Build it with `stet build`, which needs a C compiler. That
writes tmp/main, and the folder main.foreign, which has to stay beside it.

    $ printf 'scan 010\nscan 02\nscan 5\n' > tmp/scans
    $ tmp/main report tmp/scans
    list "tmp/scans"
      "scan 02" < "scan 010", but the old code reverses them
      pairs that differ: 1 of 3
      the old code has "scan 02" < "scan 5" < "scan 010" < "scan 02"
      circles: 1
      move "scan 010" from line 1 to line 3
      items to move: 1 of 3
    $ tmp/main sort tmp/scans
    scan 02
    scan 5
    scan 010

| Command | Prints |
|-|-|
| `pairs FILE...` | the pairs of names on which the old and the new order differ |
| `circles FILE...` | the triples that the old code orders in a circle |
| `moves FILE...` | the fewest items to move to get from the saved order to the new one |
| `report FILE...` | all three |
| `sort FILE` | the list in the new order |

A file is one list, with a name on each line, and `-` is standard input. To make the moves, take
out all the items that they name, and then put each back at its new line, from the top down.

A long list can have millions of pairs and circles. `--show N` lists just the first N of each, and
still counts them all. Finding them asks the C code about every pair, which takes a few seconds for
10,000 names. `sort` and `moves` take about two seconds for a million.

It exits with 0 whatever it finds, with 2 for bad arguments or input, and with 3 if output was lost.

## The two orders

Both rank characters by the C code's `name_rank`: control characters and the space, then
punctuation, digits, letters in either case, and last the bytes outside ASCII.

| | Old | New |
|-|-|-|
| Long numbers | wrap at 32 bits | go by value |
| Leading zeros | two padded numbers go by text, and any others by value | don't change the value |
| Signs | any `-` before a digit is a minus, so `file-10` < `file-2` | `-` or `+` before a digit is a sign only at the start, or after a space, a tab, `_`, `(`, `[` or `=` |
| Separators | spaces are skipped | a run of spaces, tabs, `-`, `_`, `.` and `/` ranks as one space |
| Ties | `Item 2` ties with `item 02` | are settled by the names' bytes |

## What's proved

These hold for all names, whatever ranking the C code gives.

- The new order has no circles, and two different names never tie.
- Sorting loses and adds no name, and gives the same list however the input was shuffled.
- Of two names that are identical up to a run of digits, the one with the lower value there goes
  first, however long the runs are and whatever follows. That includes two negative numbers.
- The moves turn the saved list into the new order, and no other way touches fewer items.

## What's only tested

- The rest of the new order, against a slow model: numbers with different signs, equal values with
  different padding, separators, and characters ranking as they did in the old code.
- That the pairs and circles are real and complete, against trying every pair and triple.
- The C code, and its faults. It runs in a sandbox, and the number of its answers is checked on
  every call.
- Reading the lists, and printing the results, including the moves' line numbers.
