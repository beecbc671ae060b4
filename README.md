# rangecheck

rangecheck tells a choir director whether her singers can manage a piece, before she orders it. You
give it a score, typed as plain text, and a roster of your singers with their comfortable ranges. It
lists, by measure, the notes that too few available singers can cover.

## Check a first piece

You need Stet, the language that rangecheck is written in. In this folder, build the command, and
then check the example hymn against the example choir, with two voices wanted on every note:

```sh
stet build -o tmp/rangecheck
tmp/rangecheck examples/evening-hymn.score examples/choir.csv --min-voices 2
```

```text
Evening Hymn
Each note needs 2 voices.
  Soprano: 4 of 5 available
  Alto: 2 of 2 available
  Tenor: 2 of 2 available
  Bass: 3 of 3 available

Required notes that lack voices:
  Measure 2  beat 1  T  G4 (written G5)  1 of 2  1 in range
             beat 3  S  A5               1 of 2  1 in range; unavailable: Dee

Optional notes that lack voices:
  Measure 3  beat 1  B  C2  1 of 2  1 in range

FAIL: too few voices for 2 required notes in 1 measure.
```

The hymn fails because of two notes in measure 2. Only one tenor reaches the G4, which is written an
octave higher than it sounds. Only one soprano reaches the A5, though Dee could if she were
available. The basses' low C2 is short too, but it's marked optional, so it can't fail the piece.

To check a piece of your own, copy those two files and change them, as the next two sections
explain. The command takes the score first and then the roster, and has three options:

- `--min-voices N`, or `-m N`, sets how many voices each note needs. It's 1 unless you set it.
- `--assign` also suggests who sings each note.
- `--guests FILE` adds the singers of another choir.

The exit code is 0 if the piece passes, 1 if it fails, and 2 if it couldn't be checked.

## Write the score

A score names its parts, and then gives each part a line in each measure.

```text
title A Short Example
part S: Soprano, treble    // a name for the part, its section in the roster, and its clef
part T: Tenor, treble8vb

measure 1
S: C5 r:1/2 F#5:1/2 [G5~ D5 B5?]:2
T: E5:2 clef=bass B3:2

measure 2
S: [G5 E5]:4
```

| Write | For |
|-|-|
| `C5`, `F#5`, `Bb3`, `F##4`, `Bbb3` | A note of one beat, as it's written on the staff. There are no key signatures, so spell out every sharp and flat. |
| `r` | A rest. A part that's left out of a measure rests too. |
| `C5:2`, `C5:1.5`, `r:1/3` | A length in beats. A beat divides by any number up to 16, and by 32 or 64. |
| `[G5 E5 C5]:2` | A divisi. Each of its notes needs the minimum. |
| `C2?`, `[C3 C2?]:4` | An optional note. |
| `C5:2~`, `[G5 E5]:2~`, `[G5~ E5]:2` | A tie to the same pitch in the part's next note or divisi. |
| `clef=bass` | A change of clef, which lasts until the next one. |
| `// …` | A comment. It can't come right after a digit, where it may be a mistyped fraction. |

The clefs `treble`, `bass` and `c_clef` sound as written. `treble8vb` (the tenors' usual clef) and
`bass8vb` sound an octave lower, and `treble8va` and `bass8va` an octave higher.

Each part takes one line in a measure, and those lines have to add up to the same number of beats.
Measures may differ in length, and their numbers have to rise but may skip. For a divisi whose lines
have their own rhythms, use ties, or declare several parts with the same section.

## Write the roster

A roster is a CSV file in UTF-8, such as a spreadsheet can save. It has these five columns, in any
order, and any others but `helps` are ignored.

```csv
name,section,lowest,highest,available
Ann,Soprano,C4,B5,yes
Ian,Tenor,Bb2,F4,no
```

C4 is middle C. Give a range as it sounds; both ends are included. Each name may appear only once. A
singer counts only toward the parts of her own section, and of those that she helps. To leave her
out, delete her row or mark her unavailable.

## Read the report

A note is covered if it has enough voices at every moment that it sounds, and is short if it
doesn't. Nobody counts toward two notes at once. The piece passes if there's some way to divide your
singers that covers all the required notes.

That may mean that singers trade places during a held note, even across sections. If the checker
finds no way to keep the same singers on a covered required note throughout, the report adds a
caution, which doesn't fail the piece.

An optional note gets only singers whom the required notes of any section can't use at that moment
to come nearer the minimum, even if those notes are short anyway.

## Three limits to know

- Two parts of a section in unison each need their own singers. If your first and second sopranos
  both have C4 and you want four voices on each note, that takes eight sopranos. With six the piece
  fails, though all six would be singing that pitch.
- Two stray quotes in a roster can make one quoted cell that swallows the rows between, with no
  message. For example, if one row ends with `"solo` and a later one with `5'6"`, the singers after
  the first row are lost, through the later one. The heading's counts show it, so compare them with
  the size of your sections.
- Checking is slow for a large choir if a note is held through a whole long piece. With hundreds of
  singers and hundreds of measures, it can take minutes.

## Let singers help other sections

The roster may have one more column, `helps`. A cell is blank, or names the other sections that
she'll sing with, joined by `+`. So a section with `+` in its name can't be helped.

```csv
name,section,lowest,highest,available,helps
Ann,Soprano 1,C4,B5,yes,Soprano
Fay,Alto,F3,D5,yes,Tenor + Soprano
Hal,Tenor,C3,G4,yes,
```

She may help even while her own section sings, and someone else may fill in for her there. But her
own section comes first, because the voices are counted in three steps:

1. Required notes get the counts that they'd have "alone", which means with no help.
2. Help raises the short ones, and lowers no count, not even a short note's to cover another.
3. Optional notes are counted last, and may have helpers too.

The heading says how many can help each section, and points out a name under `helps` that has no
notes or singers. Each required note whose count rose in step 2 is listed, even if it's still short:

```text
Required notes that need help:
  Measure 1  beat 2  T  G4 (written G5)  1 alone, 2 with help

PASS: every required note has enough voices, 1 of them with help.
```

`--assign` shows a helper with her own section, as in `Fay (Alto)`. It never names one while a
singer of the note's own section could take it and is free, or where it fills all the overlapping
notes to the minimum, optional ones included, when every `helps` cell is blank.

## Add guests from other choirs

With files of your own, the command looks like this:

```text
tmp/rangecheck piece.score choir.csv --guests youth.csv --guests chapel.csv
```

Each `--guests` names a roster of the usual form, with its own header, order of columns and
separator, with or without `helps`. An available guest counts just as one of your singers does, in
her section and in those that she helps, and has no special mark in the report. The heading has a
line for each guest roster, in the order given:

```text
Each note needs 2 voices.
Guests from youth.csv: 2 of 3 available.
Guests from chapel.csv: 1 of 2 available.
```

Matching names in different rosters are taken for one person, so two people need different names.
Her row is the one where she's available, or else her first: your roster's, then the guests' in the
order given. Her other rows are checked for faults and counted in their own file's `Guests from`
line, and play no other part in the report.

A name may be available in only one of the rosters, so mark her available in just one file.

## The fine print

If a file can't be read or has any fault, such as a name that's available in two rosters, the
command exits with 2 and prints no report. Only the first fault is shown: the score's, then your
roster's, then the guests' in the order given.

In a score, `//` isn't a pause mark, so leave those out. On a part's line, a `//` is refused if it's
followed by nothing but music, with at least one note, rest or divisi, up to the next `//` or the
line's end. So `S: C5 // C6` is refused, but `S: C5 // C6 in the first edition` has a comment, and a
whole line can be commented out. Music that has a word or a typing mistake in it is taken for a
comment too, and isn't checked.

Rosters have no comments. A row below the header is refused if its first cell, apart from spaces,
begins with `//` or `#`, whatever that column is. So a column with values such as `#1` can't come
first.

Ditto marks aren't read in a roster, so write each value out. In any column, a `"` that opens a cell
is refused if the separator or the line's end comes next, apart from spaces. So a quoted cell can't
begin with either of those.

NOTES.md has the remaining details, such as which of two notes is listed when they compete for the
same singers.

## What's proved, and what's only tested

"Proved" means that Stet has checked, as one checks a theorem, that the program keeps a promise for
every possible score and choir. "Only tested" means that it has been tried on many examples, so a
rare case could still go wrong.

In short, the PASS or FAIL and the lists of short notes are proved, for the singers as they were
read. Reading each singer's row and matching names are only tested, and so is nearly everything
about the cautions and suggestions.

### Reading your files

These things are proved whenever your files are accepted:

- The notes that are checked are exactly those that you wrote, outside comments and the title. Each
  has the right part, section, pitch, clef and measure, starts and ends at the right time, and is
  optional only if you marked it so. Tied notes are joined, and none is lost in the joining.
- A length is never rounded.
- A pitch is read as it's spelled, and is as high as it is on a keyboard.
- No name appears twice in one roster. But one person whose name is spelled in two ways counts as
  two singers.
- Every name in your rosters is in the choir just once, with the row where she's available, or else
  her first.

These are only tested:

- Good files are accepted, singly and together. Faulty ones are refused, including a score where a
  slip would turn music into a comment or the title.
- Each row of a roster becomes the right singer, with her range and the sections that she helps.
- Names of singers or sections match when they should.
- The message describes the first fault.

### Counting voices

These things are proved for every score and choir:

- A singer can count toward a note exactly when she's available, she's in its section or helps it,
  and the pitch that sounds is in her range.
- The verdict is right both ways. If your singers, with any helpers and guests, can be divided at
  every moment so that each required note has the minimum, the piece passes. If they can't, it
  fails. Optional notes have no say in that. The division may change during a held note, so a pass
  doesn't prove that the same singers can hold it.
- A piece that passes with your own singers never gets a FAIL because you've added guests.
- Help never lowers a required note's count. Its count "alone" is the one that it gets from the same
  singers if nobody helps.
- The counts can really be sung. At every moment, all the notes can have the voices that are counted
  for them, with no singer on two notes.
- Optional notes cost the required ones nothing. At every moment they can have their counts, while
  the required notes still get as many voices in all as the choir could give them, up to the minimum
  on each.
- A short required note could only gain a voice by taking one from another required note, so
  dropping every optional note wouldn't help it.
- A note with enough singers in range is short only if covering it would cost another note. Here an
  earlier note is one that starts before it, or starts with it and is written first.
  - Covering a required note would take a voice from an earlier required note that's covered, or
    bring another below its count alone. For the counts alone, only the first reason applies.
  - Covering an optional note would take a voice from an earlier optional note that's covered, or
    take a singer whom the required notes could use at some moment.

How the leftover singers are shared among short notes is only tested.

### The report and the exit code

These things are proved for every run that ends with a PASS or a FAIL:

- The files and the minimum that are checked are those that you gave.
- The report's tables list exactly the short required notes, the short optional notes, and the
  required notes whose counts help has raised. In a table, each note has one row, in order and under
  its own measure, with its part and the pitch that sounds. Lining up the columns is left to a
  library, and isn't part of this proof.
- If the piece passes, the exit code is 0 and the last line says PASS, with the number of notes that
  need help if there are any. Otherwise the exit code is 1, and the last line says FAIL with the
  number of short required notes.

It's also proved that a file that can't be read or is refused gives exit code 2, with one exception.
If a guest roster has a fault of its own, it's only tested that the run stops, and doesn't go on
without those guests.

The rest of the report's text is only tested. That includes the heading, the beats, the counts and
reasons in each row, and the number of measures in the last line.

### Cautions and suggested singers

One thing is proved: when singers are chosen, no required note is left below its count while a
singer of its section could take it and is free for its whole length.

All else about them is only tested, including how they're printed, that they can be sung, and the
rules for optional notes and helpers. They come from a limited search, so a section with few singers
to spare can now and then get a needless caution, or a helper where the search missed a way to do
without.

### How it's tested

Besides fixed examples, the tests draw pieces and choirs at random, with several sections, clefs and
measures, ties, helpers and unavailable singers. They write those out as files, run the command on
them, and compare its tables, last line and exit code with a separate, plain checker. They also
check that the suggestions can be sung, with nobody on two notes at once in any sections, that they
put nobody on an optional note whom the required notes could use, and that no helper or gap has a
free singer's place. Drawn guests have to give the same report as one roster with each person's row
retyped, apart from their lines in the heading. Tight passages, drawn around a known answer, are
checked for needless cautions and helpers.

The proofs don't rule out a crash. The program checks its own arithmetic as it runs, and if a check
fails, it exits with 101 and gives no verdict.

## For the next programmer

`stet prove` checks the proofs, and `stet test --scripts` runs the tests. Start reading at `run` in
src/main.stet, which reads the files, counts the voices and prints the report. The counting is in
src/coverage.stet, and the steps that suggest singers are in src/assignments.stet. A module's tests
are beside it.

Some code restates the rules on purpose, so that it can judge the rest: the `spec` functions,
src/rules/, src/model.tests, src/checker.tests and the `model_` functions in src/coverage.tests.
Keep it independent of the code that it checks.
