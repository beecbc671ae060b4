# rangecheck

Checks a choral score against your singers' comfortable ranges, and lists by measure the required
notes that too few available singers can cover.

    stet build -o tmp/rangecheck
    tmp/rangecheck examples/evening-hymn.score examples/choir.csv --min-voices 2

```text
Evening Hymn
Each note needs 2 voices.
  Soprano: 4 of 5 available
  Alto: 2 of 2 available
  Tenor: 2 of 2 available
  Bass: 3 of 3 available

Required notes that lack voices:
  Measure 2  beat 1  T  G4 (written G5)  1 of 2  1 in range
             beat 3  S  A5               1 of 2  1 in range; unavailable: Dee

Optional notes that lack voices:
  Measure 3  beat 1  B  C2  1 of 2  1 in range

FAIL: too few voices for 2 required notes in 1 measure.
```

`--min-voices` is 1 unless you set it, `--assign` also suggests who sings each note, and
`--guests FILE` adds another choir's singers. The exit code is 0 if the piece passes, 1 if it fails,
and 2 if it couldn't be checked.

A note is covered if it has enough voices at every moment that it sounds. If the checker finds no
way to keep the same singers on a required note throughout, the report adds a caution, which doesn't
fail the piece.

An optional note gets only singers whom the required notes of any section can't use at that moment
to come nearer the minimum, even if those notes are short anyway.

## The roster

A CSV file in UTF-8, with these columns in any order. Other columns are ignored.

```csv
name,section,lowest,highest,available
Ann,Soprano,C4,B5,yes
Ian,Tenor,Bb2,F4,no
```

C4 is middle C. Give a range as it sounds; both ends are included. Each name may appear only once.
A singer counts only toward the parts of her own section, and of those that she helps.

Rosters have no comments. To leave a singer out, delete her row or mark her unavailable. A row below
the header is refused if its first cell, apart from spaces, begins with `//` or `#`, whatever that
column is. So a column with values such as `#1` can't come first.

Ditto marks aren't read, so write each value out. In any column, a `"` that opens a cell is refused
if the separator or the line's end comes next, apart from spaces. So a quoted cell can't begin with
either of those.

## Helping other sections

The roster may have one more column, `helps`. A cell is blank, or names the other sections that
she'll sing with, joined by `+`. So a section with `+` in its name can't be helped.

```csv
name,section,lowest,highest,available,helps
Ann,Soprano 1,C4,B5,yes,Soprano
Fay,Alto,F3,D5,yes,Tenor + Soprano
Hal,Tenor,C3,G4,yes,
```

She may help even while her own section sings, and someone else may fill in for her there. But her
own section comes first:

1. Required notes get the counts that they'd have with no help.
2. Help raises the short ones, and lowers no count, not even a short note's to cover another.
3. Optional notes are counted last, and may have helpers too.

The heading says how many can help each section, and points out a name under `helps` that has no
notes or singers. Each required note whose count rose in step 2 is listed, even if it's still short:

```text
Required notes that need help:
  Measure 1  beat 2  T  G4 (written G5)  1 alone, 2 with help

PASS: every required note has enough voices, 1 of them with help.
```

`--assign` shows a helper with her own section, as in `Fay (Alto)`. It never names one while a
singer of the note's own section could take it and is free, or where it fills all the overlapping
notes to the minimum, optional ones included, when every `helps` cell is blank.

## Guests from other choirs

    tmp/rangecheck piece.score choir.csv --guests youth.csv --guests chapel.csv

Each `--guests` names a roster of the usual form, with its own header, order of columns and
separator, with or without `helps`. An available guest counts just as one of your singers does, in
her section and in those that she helps, and has no special mark in the report. The heading has a
line for each guest roster, in the order given:

```text
Each note needs 2 voices.
Guests from youth.csv: 2 of 3 available.
Guests from chapel.csv: 1 of 2 available.
```

Matching names in different rosters are taken for one person, so two people need different names.
Her row is the one where she's available, or else her first: your roster's, then the guests' in the
order given. Her other rows are checked for faults and counted in their own file's `Guests from`
line, and play no other part in the report.

A name may be available in only one of the rosters, so mark her available in just one file.

A roster that breaks that rule, can't be read or has any other fault exits with 2, and no report.
Only the first fault is shown: the score's, then your roster's, then the guests' in the order given.

## The score

```text
title A Short Example
part S: Soprano, treble    // a name for the part, its section in the roster, and its clef
part T: Tenor, treble8vb

measure 1
S: C5 r:1/2 F#5:1/2 [G5~ D5 B5?]:2
T: E5:2 clef=bass B3:2

measure 2
S: [G5 E5]:4
```

| Write | For |
|-|-|
| `C5`, `F#5`, `Bb3`, `F##4`, `Bbb3` | A note of one beat, as it's written on the staff. There are no key signatures, so spell out every sharp and flat. |
| `r` | A rest. A part that's left out of a measure rests too. |
| `C5:2`, `C5:1.5`, `r:1/3` | A length in beats. A beat divides by any number up to 16, and by 32 or 64. |
| `[G5 E5 C5]:2` | A divisi. Each of its notes needs the minimum. |
| `C2?`, `[C3 C2?]:4` | An optional note. |
| `C5:2~`, `[G5 E5]:2~`, `[G5~ E5]:2` | A tie to the same pitch in the part's next note or divisi. |
| `clef=bass` | A change of clef, which lasts until the next one. |
| `// …` | A comment. It can't come right after a digit, where it may be a mistyped fraction. |

`//` isn't a pause mark, so leave those out. On a part's line, a `//` is refused if it's followed by
nothing but music, with at least one note, rest or divisi, up to the next `//` or the line's end. So
`S: C5 // C6` is refused, but `S: C5 // C6 in the first edition` has a comment, and a whole line can
be commented out. Music that has a word or a typing mistake in it is taken for a comment too, and
isn't checked.

The clefs `treble`, `bass` and `c_clef` sound as written. `treble8vb` (the tenors' usual clef) and
`bass8vb` sound an octave lower, and `treble8va` and `bass8va` an octave higher.

Each part takes one line in a measure, and those lines have to add up to the same number of beats.
Measures may differ in length, and their numbers have to rise but may skip. For a divisi whose lines
have their own rhythms, use ties, or declare several parts with the same section.

## What's proved, and what's tested

### Reading the files

Proved, for every score that's accepted:

- The checker gets exactly the notes that are written outside comments and the title, each with its
  part, its section's name, its pitch, its clef, whether it's optional, its measure, its start and
  its end. Tied notes are joined, and no notehead is lost in the joining. src/rules/ states the
  notation for these proofs.
- A length is never rounded.

Also proved:

- A pitch is read as it's spelled, and has the height that it has on a keyboard.
- The choir that's checked has exactly one row for each name in the rosters that were accepted: the
  one where she's available, or else her first.
- No name appears twice in an accepted roster. But one person whose name is spelled in two ways
  counts as two singers.

Only tested:

- Valid files are accepted, alone and together. Faulty ones are refused, including a score where a
  slip would turn music into a comment or the title.
- Each row of a roster becomes the right singer, with her range and the sections that she helps.
- Which names of singers or sections match.
- The message for the first fault.

### Counting voices

Proved, for every score and choir:

- A singer can count toward a note exactly when she's available, she's in its section or helps it,
  and its pitch after the clef's transposition is in her range.
- A piece passes exactly when, at every moment, some division of the whole choir, helpers included,
  gives each required note the minimum. Optional notes have no say in that. The division may change
  during a held note, so a pass doesn't prove that the same singers can hold it.
- A piece that passes with your own singers never gets a FAIL with guests.
- Help never lowers a required note's count. Its count "alone" is the one that it gets from the same
  singers if nobody helps.
- At every moment, the notes can all have the voices that are counted for them, with no singer on
  two notes.
- At every moment, the optional notes can have their counts while the required notes have as many
  voices between them as any division would give them, up to the minimum on each.
- The notes that are picked for the report are exactly those whose count is below the minimum, once
  each and in order. Those that need help are exactly the required notes whose count is above their
  count alone.
- A short required note's count could only rise at the expense of another required note, so
  dropping every optional note wouldn't help it.
- A note with enough singers in range is short only if covering it would do one of the following. An
  earlier note is one that starts before it, or starts with it and is written first.
  - For a required note, take a voice from an earlier required note that's covered, or bring another
    below its count alone. For the counts alone, only the first reason applies.
  - For an optional note, take a voice from an earlier optional note that's covered, or take a
    singer whom the required notes could use at some moment.

Only tested: how the leftover singers are shared among short notes.

### The report and the exit code

Proved, for every run that exits with a verdict:

- The files and the minimum that are checked are those on the command line.
- The printed report has a table of the short required notes, one of the short optional notes and
  one of the notes that need help, wherever there are any. Each note has one row, under its own
  measure, with its part and the pitch that sounds. This proof stops at the table's cells, and a
  library lines them up.
- The last line says PASS and the exit code is 0 if the piece passes, with the number of notes that
  need help if there are any. Otherwise the last line says FAIL with the number of short required
  notes, and the exit code is 1.

A file that can't be read or is refused gives exit code 2. That's proved, except for a guest roster
that's refused for a fault of its own. It's only tested that such a roster stops the run, and isn't
just left out.

Only tested: the rest of the report's text, including the heading, the beats, the counts and reasons
in each row and the number of measures in the last line.

### Cautions and suggested singers

Proved: when singers are chosen, no required note is left below its count while a singer of its
section could take it and is free for its whole length.

Only tested: how those choices are printed, and all else about them, including that they can be
sung and the rules for optional notes and helpers. They come from a limited search, so a section
with few singers to spare can now and then get a needless caution, or a helper where the search
missed a way to do without.

### How it's tested

Besides fixed examples, the tests draw pieces and choirs at random, with several sections, clefs and
measures, ties, helpers and unavailable singers. They write those out as files, run the command on
them, and compare its tables, last line and exit code with a separate, plain checker. They also
check that the suggestions can be sung, with nobody on two notes at once in any sections, that they
put nobody on an optional note whom the required notes could use, and that no helper or gap has a
free singer's place. Drawn guests have to give the same report as one roster with each person's row
retyped, apart from their lines in the heading. Tight passages, drawn around a known answer, are
checked for needless cautions and helpers.

The proofs don't rule out a crash. Indexes and sums that aren't proved safe are checked as the
program runs, and a failed check exits with 101 and no verdict.
