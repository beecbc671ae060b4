# Notes

## Open questions
None.

## Rules that must always hold
1. A singer's range is compared with the pitch that sounds, not the one that's written.
2. A singer counts toward a note only if she's available, in its section and comfortable on it.
3. No singer counts toward two notes at the same moment.
4. If any division of my singers covers all the required notes, the piece passes.
5. An optional note never fails a piece. At no moment does it have a singer whom the required notes
   could use to come nearer the minimum, in the counts or in the suggestions.
6. Every required note that lacks the minimum is listed, under its measure.

## Other rules
- Singers may trade places during a held note, so a note is covered if it has enough voices at every
  moment that it sounds. A required note gets a caution wherever no way was found to keep the same
  singers on it. An optional note gets none, though `--assign` shows it as left open.
- A caution never fails a piece, and may now and then be needless.
- A singer counts only in her own section: an alto never helps the tenors, even while the altos
  rest.
- When notes compete for singers, the one that starts first is covered, and then the one that's
  written first. A note that can't have the minimum gets only the singers who are left over, so it
  never spoils one that can. Leftover singers go to such notes in the same order.
- A note's count is the voices that it has for its whole length.
- At each moment, the required notes then sounding can have some greatest number of voices between
  them, counting up to the minimum on each, whether they're short or not. Optional notes may have
  only singers whose loss doesn't lower that number.
- After "shared with", a row names the overlapping notes of its own kind, required or optional, that
  have a voice and that one of its singers could sing. An optional note's row also names every such
  required note, even one whose count is 0.
- Tied notes are one note, which is listed under the measure where it starts. Both ends of a tie are
  optional, or neither is.
- Two parts of a section in unison are two notes, and each needs its own singers. One divisi can't
  have the same pitch twice.
- Singers' and sections' names ignore case, extra spaces and invisible characters, and take ‘, ’ and
  ʼ (U+2018, U+2019 and U+02BC) for a plain apostrophe. Parts' names and pitches don't. Names are
  printed as they were typed.
- Music after `//` is refused only on a line of music, and not on one that declares a part. Every
  `//` on the line counts, and so does `///`.
- A part's name can't begin with the word `title`.
- A section that has notes but no singers fails on its required notes, and isn't an input error. The
  report points out any section that has notes but no singers, or singers but no notes.
- A roster's cells may be separated by commas, semicolons, tabs or bars. Each of the five columns
  appears once, and each row that isn't blank has as many cells as the header.
- A ditto mark is refused in the header too, and whatever kind of space follows it. It's reported
  before any other fault in the roster.
- Availability is for the whole piece: yes, y or true, or else no, n or false. A blank is refused.
- Lines end with LF or CR LF in both files. Any other line break in the middle of a score's line is
  refused, and so is a bare CR in the roster, unless it's in a quoted cell.
- A score with no notes, or a roster with no singers, is refused.
- Suggestions name no more singers than the minimum. In a passage of overlapping notes, they go to
  covered required notes, then short ones, then optional ones. If one of those groups can't be
  filled with singers who stay on their notes, the later ones are left open. So are the optional
  notes, if no way is found to keep back the singers whom the required notes could use.
