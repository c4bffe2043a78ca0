# twoten

People expect item 2 to sort before item 10. An older comparison in C (legacy/namecmp.c) tries to do
that, but has faults, so lists that were saved in its order can be wrong. twoten sorts names in a
new order that mends those faults. It shows what would change in a saved list, and finds the fewest
items that have to move. It only reads your files, and never changes one.

## Bringing a list into the new order

Build the program with `stet build`, which needs a C compiler. That writes tmp/main, and the folder
tmp/main.foreign, which has to stay beside it.

A saved list is a file with a name on each line. First see what would change in it:

    $ printf 'scan 010\nscan 02\nscan 5\n' > tmp/scans
    $ tmp/main report tmp/scans
    list "tmp/scans"
      "scan 02" < "scan 010", but the old code reverses them
      pairs that differ: 1 of 3
      the old code has "scan 02" < "scan 5" < "scan 010" < "scan 02"
      circles: 1
      move "scan 010" from line 1 to line 3
      items to move: 1 of 3

The report has three parts.

- The **pairs** are those on which the old and the new order differ. That includes two names that
  the old code ties, or contradicts itself on.
- A **circle** is three names of which the old code says A < B, B < C and C < A, so that no list of
  them could satisfy it.
- The **moves** are the fewest that lead from the saved list to the new order. To make them, take
  out all the items that they name, and then put each back at its new line, from the top down.
  Making them one at a time doesn't work, so use [`steps`](#one-step-at-a-time) for that. A move
  from line 2 to line 2 is needed too, since other items have to pass that one.

Then have `sort` print the list in the new order. Send it to another file, since the shell would
empty the saved one before it was read.

    $ tmp/main sort tmp/scans > tmp/scans.new
    $ cat tmp/scans.new
    scan 02
    scan 5
    scan 010

## Commands

| Command | What it prints |
|-|-|
| `pairs FILE...` | the pairs of names on which the old and the new order differ |
| `circles FILE...` | the triples that the old code orders in a circle |
| `moves FILE...` | the fewest items to move to get from the saved order to the new one |
| `report FILE...` | the pairs, the circles and the moves |
| `steps FILE... [--blocks] [--undo]` | the moves as a plan of steps to make one at a time |
| `replay PLAN FILE` | the list once a plan's steps have been made |
| `sort FILE` | the list in the new order |

Each file is one list, and `-` is standard input. A long list can have millions of pairs and
circles, so `pairs`, `circles` and `report` take `--show N`, which lists just the first N of each
and still counts them all.

Every command but `replay` takes `--decimal`, which is for lists of measurements. It changes the new
order, and nothing else.

    $ printf '1 mm\n0.5 mm\n1.25 mm\n0.125 mm\n' | tmp/main sort --decimal -
    0.125 mm
    0.5 mm
    1 mm
    1.25 mm

The program exits with 0 whatever it finds, with 2 for bad arguments or input, with 3 if output was
lost, and with 141 if its output pipe was closed, as by `| head`. The C code runs in a process of
its own, and if that process is killed, the program stops with exit code 101.

## One step at a time

If you have to drag the items by hand, as in a playlist, `steps` prints a plan to follow. `replay`
makes a plan's steps on a list, here to show the list after the first of them.

    $ printf 'track 10\ntrack 2\ntrack 3\ntrack 1\n' > tmp/mix
    $ tmp/main steps tmp/mix | tee tmp/plan
    list "tmp/mix"
      step 1: move "track 1" from line 4 to line 1, at the top
      step 2: move "track 10" from line 2 to line 4, after "track 3"
      steps: 2, items to move: 2 of 4
    $ head -n 2 tmp/plan | tmp/main replay - tmp/mix
    track 1
    track 10
    track 2
    track 3

`steps` moves the items that `moves` names, in the same order. `from` is the item's line just before
the step, `to` is its line just after, and `after` names the item that's then directly above it.

- `--blocks` moves neighbors together where they stay neighbors. Three items read
  `move "a" and the next 2 from line …`, with the first one's lines.
- `--undo` takes the same saved list, and prints the way back to it from the new order. So its plan
  is replayed on the list that `sort` prints, with the same choice of `--decimal`.

`replay` takes a plan for one list: its `list` line, whose name isn't compared with FILE, then steps
numbered from 1, and then the totals. The plan can be cut short after any line, and its steps may go
anywhere. Either PLAN or FILE may be `-`. A step fits if its items are within the list before and
after it, and its names and its ending are exactly what `steps` would print. If a line is out of
form, is out of place or doesn't fit, `replay` prints no list, says what's wrong with the first such
line, and exits with 2.

## The old order

The old code wraps long numbers at 32 bits. It compares two numbers by their text if both have
leading zeros, and otherwise by their value. It takes any `-` before a digit for a minus, so it puts
`file-10` before `file-2`. It skips spaces, and it ties names such as `Item 2` and `item 02`.

## The new order

A name is read from left to right as numbers, runs of separators and other characters. Two names go
by the first place where they read differently, and a name that ends there goes first. In these
rules, a digit is 0 to 9, and a letter is A to Z in either case, or any byte outside ASCII.

1. **Characters** rank as the C code's `name_rank` has them. Control characters and the space come
   first, then punctuation, digits, A to Z in either case, and last the bytes outside ASCII.
2. **A number** is a run of digits. It goes by its value, however long it is and however many zeros
   pad it. A comma is never part of a number, so `1,000` is before `999`. Without `--decimal`, nor
   is a point, which suits sections: `1.9` is before `1.10`.
3. **A sign** is a `-` or `+` directly before a number. It may stand only at the start of a name, or
   after a space, a tab, a comma, `/`, `_`, `(`, `[` or `=`. So `temp -5` and `x,-5` hold negative
   numbers, and `file-5` and `2027-01-06` don't.
4. **A number right after a letter** reads as if a space stood before it. So `item2` reads like
   `item 2`, and goes before `item 10`, `item a` and `item(a)`. Nothing is added after a number, so
   `12 Main St` is before `12B Main St`.
5. **The separators** are the space, the tab, `-`, `_`, `.` and `/`, unless they belong to a number.
   A run of them counts once, ends at any `/`, and ranks as a space beside any other character. Runs
   come in three kinds, and those of one kind read alike, so `vol 2` is before `vol. 10`.
   - The lowest is a run that ends in a `/`. So `trip/notes` is before `trip.txt` and
     `trip extras/map`.
   - Next is a run that ends in a point and has a letter right after it. So `photo.jpg` is before
     `photo 2.jpg`.
   - Last is any other run, and the space that's read before a number.
6. **At the start of a name,** spaces and tabs don't count, but other separators do. What follows a
   `/` reads exactly as the start of a name does, so `trip/.hidden` is before `trip/2.jpg`, and
   `t/-2` holds a negative number. `a / b` reads like `a/b`, and `a//b` doesn't. So a folder's files
   stay together, and putting the same folder before every name never changes a list's order.
7. **With `--decimal`, a measurement** is one number too. It goes by its exact value among the
   others, as in `-1.5`, `-1`, `-0.5`, `0`, `0.125`, `1`.
   - A measurement is two runs of digits that one point joins, whatever stands around them. So
     `v1.5`, `.1.5` and `scan 1.5.jpg` all hold 1.5, while `5.` and `scan 2.jpg` read as usual.
   - Zeros at its end don't count. `1.50` reads like `1.5`, `2.0` like `2`, and `-0.0` like `0`.
   - The zero before its point may be left out where a sign may stand, or right after a sign. So
     `.25` reads like `0.25`, `t -.5` like `t -0.5`, and `t/.5` like `t/0.5`. But `t.5` and `t-.5`
     hold 5.
   - Three or more runs of digits that single points join, as in `1.9.2` or `2027.01.06`, still go
     piece by piece. The first piece counts as a whole number, so `1.9.2` is before `1.10.1`, and
     both are after `0.75` and `1.0`, and before `1.05` and `2.5`.
8. **Names that read alike** to the end, as `Disc 01` and `disc_1` do, go by all of their own bytes.
   `sort` prints every name as it was.

## Limits

- **Words.** A word ends in a letter, so no space is read in `C#2` or `(a)2`, and they go after
  `C# 10` and `(a) 10`.
- **Extensions.** An extension starts with a letter, so `backup.7z` goes after `backup 2.7z`.
- **Signs.** `Song -03` holds a negative number, and `t:-3` doesn't.
- **Characters outside ASCII.** Only A to Z read alike in either case. A typeset minus is no sign, a
  no-break space is no separator, and the full-width `１０` is no number, so it goes before `２`.
- **Folders.** Those whose names read alike can mingle, such as `Trip` and `trip`, `day2` and
  `day 02`, `_build` and `-build`, or `./` and `../`. With `--decimal`, so can `v1.1` and `v1.10`.
- **Measurements.** A name can't say whether `backup 2.7z` or `section 1.10` holds a measurement,
  and with `--decimal`, both do. So `section 1.10` then goes before `section 1.9`, and `app 1.3.1`
  before `app 1.2`. `nozzle 0.4.3mf` reads as a version. `0,5`, `1/2` and `1e-3` aren't
  measurements.
- **Circles.** Two names that the old code ties, or contradicts itself on, are never in a circle
  together. So `010`, `02` and `10` give `circles: 0`, though it doesn't order them consistently.
- **Replays.** `replay` checks only the list's length and the names that the steps mention, so its
  result needn't be sorted.
- **Letters that look alike.** Reports escape invisible characters, but not letters such as the
  Latin and the Cyrillic a, which can make two names look the same.
- **Time.** `pairs` and `circles` each ask the C code about every pair, so twice the names take at
  least four times as long, and `report` takes as long as both. For 10,000 short names, each takes
  about ten seconds. If the names share a start of 80 bytes, as paths can, each takes over a minute.
  `sort` and `moves` take two or three seconds for a million names, and `steps` and `replay` take
  three to eight. Replaying a million steps that each drag a large block takes about 15.

[NOTES.md](NOTES.md) has the finer rules for lists, reports and plans.

## What's proved

These hold for all names, with or without `--decimal`, in any run that finishes. They're about the
answers that are worked out from a list's names. Reading the files and the command line is only
tested. So is the code that asks for those answers and prints them, in every command but `sort`.

Names "read alike" if [the rules above](#the-new-order) see no difference between them.
src/order/rules.stet states those rules for the proofs, and src/order/laws.stet has what follows
from them.

- **The order.** It has no circles, and two different names never tie. Sorting loses and adds no
  name, and gives the same list however the names were shuffled. `sort` prints exactly that list.
- **Numbers.** Of two names that read alike up to a number, the one with the lower value there goes
  first, however long the numbers are, whatever their signs and padding, and whatever follows. So
  `disc 01 track 2` is before `disc 1 track 10`, and `t -3` is before `t 2`. A space between a
  letter and a digit doesn't matter, so `item2` is before `item 10`. A space before a sign does:
  `t -3` is negative, and `t-3` isn't.
- **Measurements.** With `--decimal`, measurements go by their exact value too, however many digits
  stand on either side of the point. Where a sign may stand, or right after one, leaving out the
  zero before the point doesn't change that value. Two numbers read alike exactly when their values
  are equal. Names that hold no measurement, such as `1.9.2`, keep their order among themselves.
  Every command that takes the option reads all its lists as it says, so the moves and the steps
  are for the very order that `sort` prints.
- **Folders.** What follows a `/` reads exactly as the start of a name does, and putting the same
  folder before two names never changes their order. Between two names that start with `trip/`,
  every name starts with `trip/` or with a folder that reads like it, such as `Trip/`. The same goes
  for any folder.
- **Other characters.** Where two names first read differently, the lower rank goes first, or the
  lower kind of separator run. A name that ends there goes before one that goes on. Names that read
  alike to the end go by their bytes.
- **Pairs and circles.** The C code is asked about every two different names of a list, and
  shuffling the list doesn't change what's asked. By its answers, each pair and circle that's found
  is real, and is found once. None is missed, or with `--show N`, none of the first N. The count of
  differing pairs is exact. So is the count of circles, though past `--show N` that's only tested.
- **Moves.** They turn the saved list into the new order, and no other way touches fewer items.
- **Steps.** Made one at a time, with or without `--blocks`, they stay within the list and turn the
  saved list into the new order, and no other way touches fewer items. The undo steps bring back
  exactly the saved list. Given the list as it stands, a step names the right item, and the right
  one to put it after.
- **Replay.** It loses, adds and alters no name. If it accepts a plan, every line is in its place,
  every step is within the list and names the right items, any totals are right, and the result is
  what those steps make of the list.
- **Quoting.** A name can be read back from its quoted text, so no two names share one.

## What's only tested

- **The C code.** The proofs take its answers as they come. Tests compare its rank for each of the
  256 bytes, and its comparison with all its faults, against a model in Stet. They cover
  src/legacy.c too, which hands it the names.
- **The ranks.** Tests show that the new order takes its ranks from the C code, so that capitals
  read like small letters. They also show that no other character shares the rank of `0` or of the
  space, which the proofs about folders and other characters rely on.
- **A measurement without its zero.** Its value is proved, but it's only tested that the rest of the
  name reads the same.
- **Circles beyond `--show N`.** Their count comes from the bit set library's own counts, and is
  only tested.
- **Reading a list.** Tests show that no item is lost or added, and that a line gives the same name
  wherever it is in the file.
- **A report's words.** Each command's whole output is compared with slow models that call no C.
  That covers the code that joins the proved parts, the moves' line numbers and the number of all
  pairs.
- **A plan's details.** The whole output of `steps` is compared with a slow model. That covers
  whether it takes the very items that `moves` names, where each lands on the way, how far a block
  reaches, and whether the undo steps are the same ones, last first. It also covers the loop that
  prints a plan, with its line numbers and totals.
- **Reading a plan.** Tests show that `replay` accepts every plan that fits, refuses a name that's
  escaped another way, names the first bad line, and prints the list that it worked out.
- **The speed of steps.** Tests show that the tree which holds a list during its steps stays
  balanced.
- **Which characters get escaped.** Tests show that no name hides an invisible character, or an
  accent that's written another way. The characters that Unicode calls printable but that are drawn
  blank are listed by hand.

## What's checked as it runs

The C code runs in a sandbox, and the number of its answers is checked on every call. Every name is
checked for a zero byte. The limits in package.stet let the program read only the files that it's
given, and change none.
