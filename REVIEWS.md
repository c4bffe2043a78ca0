# Reviews

## 2027-01-06, at 6969dc2 (after `--decimal`)

No bug found.

### What was tried
All of it ran on the built program.

- The 24 given cases.
- A separate model with exact fractions, with and without `--decimal`. `sort` matched it on 500,000
  names, among them every name of up to six characters from `0 1 5 . - a /` and the space.
- 1,500 drawn lists with repeats, quotes, invalid bytes and names that look like a plan's words. The
  pairs, circles, moves and all four kinds of plan were right, as was the count of circles beyond
  `--show N`. `replay` followed each plan, and rightly judged 6,000 that were cut or altered.
- Links, folders, empty and missing files, UTF-16, CRLF, marks, a slow pipe, closed and full output,
  odd arguments, the program's own output as input, and a list replaced between `steps` and `replay`.
- A million names that were reversed, interleaved, equal in value, or written with separate accents:
  `sort`, `moves`, `steps` and `replay` each took under 7 s. `report` took 26 s on 10,000 names of
  about 21 bytes. It also coped with names of 50 MB, 400,000 accents on a letter, and 20,000 lists.

### For the owner to decide
Each of these follows a rule in README.md or NOTES.md, but could spoil a list with no warning. Names
are in the order that `sort` prints, and the first six are with `--decimal`.

1. Versions of two and of three pieces come apart: `app 1.2.1`, `app 1.3.1`, `app 1.2`, `app 1.3`.
   This is the open question in NOTES.md. A version is also after `1.0` only for some endings:
   `app 1.9.2 setup`, `app 1.0 setup`. Without the option, both lists come out right.
2. An extension that starts with a digit turns a measurement into a version: `nozzle 0.4.3mf`,
   `nozzle 0.25.3mf`. So does `.7z`. README.md gives only the opposite case, `backup 2.7z`.
3. Sizes with no zero before the point aren't measurements: `.5 mm`, `.25 mm`, `0.125 mm`.
4. A comma splits a number: `0,5`, `0,25`, `1,000.5`, `999`.
5. A minus after `/` or `:` isn't a sign, so a folder of readings gives `t/0.25`, `t/-0.5`, `t/1`,
   `t/-1.5`. Nor is the typeset minus: `3`, `−1`, `−5`.
6. More folders read alike, and so mingle: `v1.1/a`, `v1.10/b`, `v1.1/c`. So do `v2` and `v2.0`.
7. A no-break space counts as a letter, so `item 2` pasted with one goes after `item 10`.
8. `cat list | twoten moves - /dev/stdin` says `0 of 0` for the second list, and exits with 0.

The limits that the owner has already settled behave as written: `C#2`, `backup.7z`, `Trip` and
`trip`, lone CRs, letters that look alike, and `circles: 0` for `010`, `02` and `10`.

## 2027-01-07, at 01c9458 (where the review above didn't look)

No bug found.

### What was tried
All of it ran on the built program.

- The build from before `--decimal` (3ef0a02), beside this one without the option. `sort`, `moves` and
  `steps` on 500,000 drawn names, and `report` on 300 drawn lists, gave the same bytes.
- Pairs and circles against legacy/namecmp.c called directly, on 60 lists of 63 to 257 names near the
  32-bit wrap. Those sizes cross the bit sets' words. All four million circles matched, and so did
  the counts with `--show N` at 0, 1, half the total, and within one of the total.
- Every code point but zero and LF: in a plain name, after `e`, and in a name that isn't in NFC.
  `steps` and `replay` took those lists there and back, and every quoted name read back. No control
  character, format character or odd blank was left unescaped, by Unicode 14's tables.
- Plans with numbers around powers of two up to 2^128 in every field. Each was refused at its line.
- The C code's process, killed or paused during a report, and the program, signaled or paused. A
  pause changed no answer, and nothing was left running. Killing the C code's process gives a panic
  with exit code 101, which README.md doesn't list.
- The program through a link, renamed, without main.foreign, with no environment, and 64 at once.
  Named pipes, `<(…)`, a socket, a terminal, nonblocking pipes, a deleted working folder, and files
  named like options or with an LF in their names.
- Ten million shuffled names: `sort` took 19 s, `steps` 76 s and `replay` 54 s, in under 4 GB. With
  20,000 names that the old code reverses, `pairs` and `circles` each took about 35 s. A letter with
  900,000 accents out of their standard order took under a second.

### For the owner to decide
The eight gaps above are still open. These follow the written rules too, but could spoil a list with
no warning. Names are in the order that `sort` prints.

1. Inside a folder, a subfolder's leading `_`, `.` or `-` doesn't count, so different folders mingle:
   `p/_build/a`, `p/build/b`, `p/_build/c`. Without the `p/`, they stay apart. `moves` spoils the list
   that the old code had right. The same goes for `p/.config/` and `p/config/`, and for `./` and `../`.
2. `replay` checks only the names that the steps mention, and the length. So it can accept an old plan
   that no longer sorts the list. The plan for `track 2`, `track 1`, `track 3`, `track 4` still fits
   once `track 3` has become `track 9`, and gives `track 1`, `track 2`, `track 9`, `track 4`.
3. A plan doesn't say whether it was made with `--decimal`. For `0.25`, `0.5`, `1`, `b`, `a`, the plan
   from `steps --undo --decimal` also fits what plain `sort` prints, and there it gives `0.5`, `0.25`,
   `1`, `b`, `a`, which isn't the saved list.
4. Sizes in fractions of an inch aren't measurements, even with `--decimal`: `1/2 in`, `1/4 in`,
   `1 1/2 in`, `1 in`, `3/8 in`. Nor are those with an exponent: `1 mm`, `1e-3 mm`, `1.25 mm`.
5. Only A to Z read alike in either case, so ten can go before two: `Глава 10`, `глава 2`. Likewise
   `Été 10`, `été 1`.
6. A dash with a space only before it is a minus, so such tracks go backward: `Song -03`, `Song -02`,
   `Song -01`. After a comma it isn't one: `x,-1`, `x,-5`, `x,0`.
