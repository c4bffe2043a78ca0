# Reviews

## 2027-01-06, at 6969dc2 (after `--decimal`)

No bug found.

### What was tried
All of it ran on the built program.

- The 24 given cases.
- A separate model with exact fractions, with and without `--decimal`. `sort` matched it on 500,000
  names, among them every name of up to six characters from `0 1 5 . - a /` and the space.
- 1,500 drawn lists with repeats, quotes, invalid bytes and names that look like a plan's words. The
  pairs, circles, moves and all four kinds of plan were right, as was the count of circles beyond
  `--show N`. `replay` followed each plan, and rightly judged 6,000 that were cut or altered.
- Links, folders, empty and missing files, UTF-16, CRLF, marks, a slow pipe, closed and full output,
  odd arguments, the program's own output as input, and a list replaced between `steps` and `replay`.
- A million names that were reversed, interleaved, equal in value, or written with separate accents:
  `sort`, `moves`, `steps` and `replay` each took under 7 s. `report` took 26 s on 10,000 names of
  about 21 bytes. It also coped with names of 50 MB, 400,000 accents on a letter, and 20,000 lists.

### For the owner to decide
Each of these follows a rule in README.md or NOTES.md, but could spoil a list with no warning. Names
are in the order that `sort` prints, and the first six are with `--decimal`.

1. Versions of two and of three pieces come apart: `app 1.2.1`, `app 1.3.1`, `app 1.2`, `app 1.3`.
   This is the open question in NOTES.md. A version is also after `1.0` only for some endings:
   `app 1.9.2 setup`, `app 1.0 setup`. Without the option, both lists come out right.
2. An extension that starts with a digit turns a measurement into a version: `nozzle 0.4.3mf`,
   `nozzle 0.25.3mf`. So does `.7z`. README.md gives only the opposite case, `backup 2.7z`.
3. Sizes with no zero before the point aren't measurements: `.5 mm`, `.25 mm`, `0.125 mm`.
4. A comma splits a number: `0,5`, `0,25`, `1,000.5`, `999`.
5. A minus after `/` or `:` isn't a sign, so a folder of readings gives `t/0.25`, `t/-0.5`, `t/1`,
   `t/-1.5`. Nor is the typeset minus: `3`, `−1`, `−5`.
6. More folders read alike, and so mingle: `v1.1/a`, `v1.10/b`, `v1.1/c`. So do `v2` and `v2.0`.
7. A no-break space counts as a letter, so `item 2` pasted with one goes after `item 10`.
8. `cat list | twoten moves - /dev/stdin` says `0 of 0` for the second list, and exits with 0.

The limits that the owner has already settled behave as written: `C#2`, `backup.7z`, `Trip` and
`trip`, lone CRs, letters that look alike, and `circles: 0` for `010`, `02` and `10`.
