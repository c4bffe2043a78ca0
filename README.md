# twoten

Sorts item 2 before item 10, and shows what changes when that order replaces an older, faulty
comparison in C (legacy/namecmp.c). Build it with `stet build`, which needs a C compiler. That
writes tmp/main, and the folder main.foreign, which has to stay beside it.

    $ printf 'scan 010\nscan 02\nscan 5\n' > tmp/scans
    $ tmp/main report tmp/scans
    list "tmp/scans"
      "scan 02" < "scan 010", but the old code reverses them
      pairs that differ: 1 of 3
      the old code has "scan 02" < "scan 5" < "scan 010" < "scan 02"
      circles: 1
      move "scan 010" from line 1 to line 3
      items to move: 1 of 3
    $ tmp/main sort tmp/scans
    scan 02
    scan 5
    scan 010

| Command | Prints |
|-|-|
| `pairs FILE...` | the pairs of names on which the old and the new order differ |
| `circles FILE...` | the triples that the old code orders in a circle |
| `moves FILE...` | the fewest items to move to get from the saved order to the new one |
| `report FILE...` | all three |
| `steps FILE... [--blocks] [--undo]` | those moves as a plan of steps to make one at a time |
| `replay PLAN FILE` | the list once a plan's steps have been made |
| `sort FILE` | the list in the new order |

Every command but `replay` also takes `--decimal`, for lists of [measurements](#measurements).

A file is one list, with a name on each line, and `-` is standard input. To make the moves, take
out all the items that they name, and then put each back at its new line, from the top down.
Making them one at a time doesn't work, so use `steps` for that. A move from line 2 to line 2 is
needed too, since other items have to pass that one.

A long list can have millions of pairs and circles. `--show N` lists just the first N of each, and
still counts them all. `pairs` and `circles` each ask the C code about every pair, so twice the
names take at least four times as long, and `report` takes as long as both. For 10,000 short names,
each takes about ten seconds. If the names share a start of 80 bytes, as paths can, each takes
over a minute. `sort` and `moves` take two or three seconds for a million, and `steps` and
`replay` take five to eight. Replaying a million steps that each drag a large block takes about 15.

It exits with 0 whatever it finds, with 2 for bad arguments or input, with 3 if output was lost, and
with 141 if its output pipe was closed, as by `| head`.

## One step at a time

    $ printf 'track 10\ntrack 2\ntrack 3\ntrack 1\n' > tmp/mix
    $ tmp/main steps tmp/mix | tee tmp/plan
    list "tmp/mix"
      step 1: move "track 1" from line 4 to line 1, at the top
      step 2: move "track 10" from line 2 to line 4, after "track 3"
      steps: 2, items to move: 2 of 4
    $ head -n 2 tmp/plan | tmp/main replay - tmp/mix
    track 1
    track 10
    track 2
    track 3

`steps` moves the items that `moves` names, in the same order. `from` is the item's line just before
the step, `to` is its line just after, and `after` names the item that's then directly above it.

- `--blocks` moves neighbors together where they stay neighbors. Three items read
  `move "a" and the next 2 from line …`, with the first one's lines.
- `--undo` takes the same saved list, and prints the way back to it from the new order. So its plan
  is replayed on the sorted list.

`replay` takes a plan for one list: its `list` line, whose name isn't compared with FILE, then steps
numbered from 1, and then the totals. The plan can be cut short after any line, and its steps may go
anywhere. Either PLAN or FILE may be `-`. A step fits if its items are within the list before and
after it, and its names and its ending are exactly what `steps` would print. If a line is out of
form, is out of place or doesn't fit, `replay` prints no list, says what's wrong with the first such
line, and exits with 2.

`replay` checks only the list's length and the names that the steps mention, so its result needn't
be sorted. An undo plan is for the list that `sort` prints with the same choice of `--decimal`.

## The two orders

Both rank characters by the C code's `name_rank`: control characters and the space, then
punctuation, digits, letters in either case, and last the bytes outside ASCII.

| | Old | New |
|-|-|-|
| Long numbers | wrap at 32 bits | go by value |
| Leading zeros | two padded numbers go by text, and any others by value | don't change the value |
| Signs | any `-` before a digit is a minus, so `file-10` < `file-2` | `-` or `+` before a digit is a sign only at the start, or after a space, a tab, a comma, `/`, `_`, `(`, `[` or `=` |
| Separators | spaces are skipped | a run of spaces, tabs, `-`, `_`, `.` and `/` counts once, ends at any `/`, and ranks as a space beside any other character |
| Ties | `Item 2` ties with `item 02` | are settled by the names' bytes |

The new order reads a name with three more rules. A letter here is A to Z in either case, or any
byte outside ASCII.

1. A number right after a letter reads as if a space stood before it. So `item2` reads like
   `item 2`, and goes before `item 10`, `item a` and `item(a)`. Nothing is added after a number, so
   `12 Main St` is before `12B Main St`.
2. Spaces and tabs at the start of a name don't count. Other separators there do. What follows a `/`
   reads exactly as the start of a name does, so `trip/.hidden` is before `trip/2.jpg`, and `t/-2`
   holds a negative number. `a / b` reads like `a/b`, and `a//b` doesn't.
3. Runs of separators come in three kinds, and runs of one kind read alike, so `vol 2` is before
   `vol. 10`. From the lowest:
   - A run that ends in a `/`. So `trip/notes` is before `trip.txt` and `trip extras/map`.
   - A run that ends in a point and has a letter right after it. So `photo.jpg` is before
     `photo 2.jpg`.
   - Any other run, and the space that's read before a number.

The first and third rules each have a limit. A word ends in a letter, so no space is read in `C#2` or
`(a)2`, and they go after `C# 10` and `(a) 10`. An extension starts with a letter, so `backup.7z`
goes after `backup 2.7z`.

Signs and characters have limits too. `Song -03` holds a negative number, and `t:-3` doesn't. A
typeset minus is no sign, and a no-break space is no separator. Only A to Z read alike in either
case.

Names that read alike to the end go by all of their own bytes, and every name is printed as it was.

Putting the same folder before every name in a list never changes its order. A folder's files stay
together, with one limit: folders whose names read alike, such as `Trip` and `trip`, can still
mingle. So can `day2` and `day 02`, `_build` and `-build`, or `./` and `../`.

## Measurements

    $ printf '1 mm\n0.5 mm\n1.25 mm\n0.125 mm\n' | tmp/main sort --decimal -
    0.125 mm
    0.5 mm
    1 mm
    1.25 mm

By default a point divides two numbers, which suits sections: `1.9` is before `1.10`. `--decimal`
changes the new order, and nothing else. `steps --undo --decimal` leads back from that order.

1. Digits, one point and more digits are one number, with any sign that it would have otherwise. It
   goes by its exact value among decimals and whole numbers: `-1.5`, `-1`, `-0.5`, `0`, `0.125`, `1`.
2. Zeros at its end don't count. `1.50` reads like `1.5`, `2.0` like `2`, and `-0.0` like `0`.
3. The point needs a digit directly after it. So `5.` and `scan 2.jpg` read as usual, and
   `scan 2.5.jpg` holds 2.5. A comma is never part of a number.
4. The zero before the point may be left out if the measurement starts where a sign may stand, and
   it may have a sign there. So `.25` reads like `0.25`, `t -.5` like `t -0.5`, and `t/.5` like
   `t/0.5`. But `t.5` and `t-.5` hold 5, and `.1.5`, whose digits are joined to more, holds 1.5.
5. Three or more runs of digits joined by single points, as in `1.9.2` or `2027.01.06`, still go
   piece by piece. The first piece counts as a whole number, so `1.9.2` is before `1.10.1`, and both
   are after `0.75` and `1.0`, and before `1.05` and `2.5`.

The option has limits. A name can't say whether `backup 2.7z` or `section 1.10` holds a
measurement, and with `--decimal`, both do. So `section 1.10` then goes before `section 1.9`, and
`app 1.3.1` before `app 1.2`. `nozzle 0.4.3mf` reads as a version. `0,5`, `1/2` and `1e-3` aren't
measurements.

## What's proved

These hold for all names, with or without `--decimal`, in any run that finishes. They're about the
answers that are worked out from a list's names. Reading the files and the command line is only
tested. So is the code that asks for those answers and prints them, in every command but `sort`.

Names "read alike" if [the rules above](#the-two-orders) see no difference between them, as with
`Disc 01` and `disc_1`. src/order/rules.stet states those rules for the proofs.

- **The order.** It has no circles, and two different names never tie. Sorting loses and adds no
  name, and gives the same list however the names were shuffled. `sort` prints exactly that list.
- **Numbers.** Of two names that read alike up to a number, the one with the lower value there goes
  first, however long the numbers are, whatever their signs and padding, and whatever follows. So
  `disc 01 track 2` is before `disc 1 track 10`, and `t -3` is before `t 2`. A space between a
  letter and a digit doesn't matter, so `item2` is before `item 10`. A space before a sign does:
  `t -3` is negative, and `t-3` isn't.
- **Measurements.** With `--decimal`, measurements go by their exact value too, however many digits
  stand on either side of the point. Where a sign may stand, or right after one, leaving out the
  zero before the point doesn't change that value. Two numbers read alike exactly when their values
  are equal. Names that hold no measurement, such as `1.9.2`, keep their order among themselves.
  Every command reads all its lists as the option says, so the moves and the steps are for the very
  order that `sort` prints.
- **Folders.** What follows a `/` reads exactly as the start of a name does, and putting the same
  folder before two names never changes their order. Between two names that start with `trip/`,
  every name starts with `trip/` or with a folder that reads like it, such as `Trip/`. The same goes
  for any folder. With `--decimal`, `v1.1/` reads like `v1.10/`, so those two can mingle.
- **Other characters.** Where two names first read differently, the lower rank goes first, or the
  lower kind of separator run. A name that ends there goes before one that goes on. Names that read
  alike to the end go by their bytes.
- **Pairs and circles.** The C code is asked about every two different names of a list, and
  shuffling the list doesn't change what's asked. By its answers, each pair and circle that's found
  is real, and is found once. None is missed, or with `--show N`, none of the first N. The count of
  differing pairs is exact. So is the count of circles, though past `--show N` that's only tested.
  Two names that the C code ties, or contradicts itself on, are never in a circle together. So
  `circles: 0` doesn't mean that the old code orders a list consistently.
- **Moves.** They turn the saved list into the new order, and no other way touches fewer items.
- **Steps.** Made one at a time, with or without `--blocks`, they stay within the list and turn the
  saved list into the new order, and no other way touches fewer items. The undo steps bring back
  exactly the saved list. Given the list as it stands, a step names the right item, and the right
  one to put it after.
- **Replay.** It loses, adds and alters no name. If it accepts a plan, every line is in its place,
  every step is within the list and names the right items, any totals are right, and the result is
  what those steps make of the list.
- **Quoting.** A name can be read back from its quoted text, so no two names share one.

## What's only tested

- The C code: the rank of each of the 256 bytes, and the comparison and its faults, against a model
  in Stet. That includes src/legacy.c, which hands it the names. The proofs take its answers as
  they come.
- That the new order takes its ranks from the C code, so that capitals read like small letters.
- That no other character shares the rank of `0` or of the space. What's proved of folders and of
  other characters relies on that.
- That the rest of a name reads the same when a measurement's zero is left out.
- The count of circles beyond `--show N`, which comes from the bit set library's own counts.
- Reading the lists: that no item is lost or added, and that a line gives the same name wherever it
  is in the file.
- The report's code that joins the proved parts and words what they find, including the moves' line
  numbers and the number of all pairs. Each command's whole output is compared with slow models that
  call no C.
- That `steps` takes the very items that `moves` names, where each lands on the way, how far a block
  reaches, and that the undo steps are the same ones, last first. So is the loop that prints a plan,
  with its line numbers and totals. The whole output is compared with a slow model.
- Reading a plan's text. That `replay` accepts every plan that fits, refuses a name that's escaped
  another way, names the first bad line, and prints the list that it worked out.
- That the tree which holds a list during its steps stays balanced, which keeps them fast.
- Which characters get escaped, so that no name hides an invisible character or an accent that's
  written another way. Those that Unicode calls printable but that are drawn blank are listed by
  hand. Letters that just look alike, such as the Latin and the Cyrillic a, aren't escaped, and can
  make two names look the same.

## What's checked as it runs

- The number of the C code's answers, on every call. It runs in a sandbox.
- That a name has no zero byte.
- That the program only reads the files that it's given, and changes none (package.stet).
