// Works out how many voices each note of a piece can have.
part proofs/coverage, proofs/guests, proofs/sparing

import ./division {
  Division, divide, fill_most, is_chord_of, is_division, is_fullest, lack, shortfall, voices_on,
}
import ./score { Note, Score }
import ./singers { Choir, Singer }

pub type Minimum = Int where it >= 1

// `voices` has a count for each note of the piece, and `alone` has what each required note gets
// with no help. The rest list the indexes of the notes whose counts are below the minimum, and of
// the required notes whose counts help has raised.
pub data Coverage {
  minimum: Minimum,
  voices: List<Size>,
  alone: List<Size>,
  short_required: List<Size>,
  short_optional: List<Size>,
  helped: List<Size>,
}

pub fn Coverage.passes(self) -> Bool { @short_required.is_empty() }

// Whether a division gives the minimum to every required note that sounds at `tick`.
spec fn covers(division: Division, piece: Score, choir: Choir, minimum: Int, tick: Size) -> Bool {
  is_division(division, choir.singers, piece.notes) and every index, note in piece.notes {
    if note.sounds_at(tick) and not note.is_optional { voices_on(division, index) >= minimum }
  }
}

pub spec fn can_cover(piece: Score, choir: Choir, minimum: Int) -> Bool {
  every tick: Size { can_cover_at(piece, choir, minimum, tick) }
}

spec fn can_cover_at(piece: Score, choir: Choir, minimum: Int, tick: Size) -> Bool {
  any division: Division { covers(division, piece, choir, minimum, tick) }
}

// Whether a division gives every note that sounds at `tick` its count in `voices`.
spec fn supplies(
  division: Division,
  piece: Score,
  choir: Choir,
  voices: [Size],
  tick: Size,
) -> Bool {
  voices.size == piece.notes.size
    and is_division(division, choir.singers, piece.notes)
    and every index, note in piece.notes {
      if note.sounds_at(tick) { voices_on(division, index) >= voices[index] }
    }
}

spec fn can_supply(piece: Score, choir: Choir, voices: [Size]) -> Bool {
  voices.size == piece.notes.size and every tick: Size { can_supply_at(piece, choir, voices, tick) }
}

spec fn can_supply_at(piece: Score, choir: Choir, voices: [Size], tick: Size) -> Bool {
  any division: Division { supplies(division, piece, choir, voices, tick) }
}

// Whether a division gives the optional notes that sound at `tick` their counts, and still gives
// the required ones as many voices between them as any division does, up to the minimum on each.
spec fn spares(
  division: Division,
  piece: Score,
  choir: Choir,
  voices: [Size],
  minimum: Int,
  tick: Size,
) -> Bool {
  is_division(division, choir.singers, piece.notes)
    and feeds_optional(division, piece, voices, tick)
    and every other: Division {
      if is_division(other, choir.singers, piece.notes) {
        required_voices(other, piece, minimum, tick)
          <= required_voices(division, piece, minimum, tick)
      }
    }
}

spec fn feeds_optional(division: Division, piece: Score, voices: [Size], tick: Size) -> Bool {
  voices.size == piece.notes.size and every index, note in piece.notes {
    if note.sounds_at(tick) and note.is_optional { voices_on(division, index) >= voices[index] }
  }
}

spec fn required_voices(division: Division, piece: Score, minimum: Int, tick: Size) -> Int {
  range_list(0, piece.notes.size).sum(index => required_on(index, division, piece, minimum, tick))
}

spec fn required_on(index: Int, division: Division, piece: Score, minimum: Int, tick: Size) -> Int {
  note = piece.notes.get(index) else return 0
  if note.sounds_at(tick) and not note.is_optional {
    min(voices_on(division, index), minimum)
  } else {
    0
  }
}

spec fn can_spare(piece: Score, choir: Choir, voices: [Size], minimum: Int) -> Bool {
  every tick: Size { can_spare_at(piece, choir, voices, minimum, tick) }
}

spec fn can_spare_at(piece: Score, choir: Choir, voices: [Size], minimum: Int, tick: Size) -> Bool {
  any division: Division { spares(division, piece, choir, voices, minimum, tick) }
}

// Whether the note at `index` may have its count. An optional one may only have spare singers.
spec fn allows(piece: Score, choir: Choir, voices: [Size], index: Int, minimum: Int) -> Bool {
  piece.notes.get(index) is some(note)
    and can_supply(piece, choir, voices)
    and (not note.is_optional or can_spare(piece, choir, voices, minimum))
}

// Whether `other` takes no voice from a required note, whatever it does to the optional ones.
spec fn keeps_required(other: [Size], voices: [Size], piece: Score) -> Bool {
  other.size == piece.notes.size
    and voices.size == piece.notes.size
    and every index, note in piece.notes { note.is_optional or other[index] >= voices[index] }
}

// Whether a note has a better right to singers than the one at `index`. A required note comes
// before an optional one, and otherwise it has to be both covered and earlier in the score.
spec fn outranks(rival: Int, index: Int, piece: Score, voices: [Size], minimum: Int) -> Bool {
  if not (0 <= rival < piece.notes.size == voices.size and 0 <= index < voices.size) {
    return false
  }

  if piece.notes[rival].is_optional == piece.notes[index].is_optional {
    rival < index and voices[rival] >= minimum
  } else {
    piece.notes[index].is_optional
  }
}

// Whether a note could only be allowed the minimum by taking a voice from one that outranks it, or
// by lowering one of the counts that are `kept` from an earlier step.
spec fn is_outranked(
  index: Int,
  piece: Score,
  choir: Choir,
  voices: [Size],
  kept: [Size],
  minimum: Int,
) -> Bool {
  0 <= index < voices.size == piece.notes.size
    and kept.size == voices.size
    and every other: List<Size> {
      if allows(piece, choir, other, index, minimum) and other[index] >= minimum {
        any rival in 0..voices.size {
          other[rival] < kept[rival]
            or (outranks(rival, index, piece, voices, minimum) and other[rival] < voices[rival])
        }
      }
    }
}

spec fn is_rising(indexes: [Size], piece: Score) -> Bool {
  every later, index in indexes {
    index < piece.notes.size and every earlier in 0..later { indexes[earlier] < index }
  }
}

// Help never lowers a required note's count, and `alone` is what the note gets if nobody helps.
pub proof fn help_lowers_no_count(piece: Score, choir: Choir, minimum: Minimum) {
  claim if assess(piece, choir, minimum) returns counts
      and assess(piece, choir.without_help(), minimum) returns unhelped {
    every index, note in piece.notes {
      note.is_optional or unhelped.voices[index] == counts.alone[index] <= counts.voices[index]
    }
  }
}

pub fn assess(piece: Score, choir: Choir, minimum: Minimum) -> Coverage {
  claim result.passes() == can_cover(piece, choir, minimum)

  // No singer counts toward two notes at the same moment.
  claim result.minimum == minimum and can_supply(piece, choir, result.voices)

  // At no moment does an optional note have a singer whom the required notes could use.
  claim can_spare(piece, choir, result.voices, minimum)

  claim every index, note in piece.notes {
    result.short_required.has(index) == (result.voices[index] < minimum and not note.is_optional)
      and result.short_optional.has(index) == (result.voices[index] < minimum and note.is_optional)
  }

  claim result.alone.size == piece.notes.size and every index, note in piece.notes {
    result.helped.has(index)
      == (result.voices[index] > result.alone[index] and not note.is_optional)
  }

  // No note is listed twice, and each list is in the order of the piece.
  claim is_rising(result.short_required, piece) and is_rising(result.short_optional, piece)
  claim is_rising(result.helped, piece)

  // A short required note could only gain a voice from another required note. So no optional note
  // has a voice that it needs.
  claim every index in result.short_required {
    every other: List<Size> {
      if can_supply(piece, choir, other) and keeps_required(other, result.voices, piece) {
        other[index] == result.voices[index]
      }
    }
  }

  // Of two notes that compete, it's the later one that's listed, unless it had its voices alone.
  claim every index, count in result.voices {
    count == minimum or is_outranked(index, piece, choir, result.voices, result.alone, minimum)
  }

  // Help never lowers a required note's count.
  claim result.alone == count_required(piece, choir.without_help(), minimum)
  claim keeps_required(result.voices, result.alone, piece)
  claim choir.has_helpers or keeps_required(result.alone, result.voices, piece)

  alone = count_required(piece, choir.without_help(), minimum)

  // Help only adds ways to divide the choir, so the counts can go on from these.
  proof help_keeps_supply(piece, choir.without_help(), choir, alone)
  proof silence_is_spared(piece, choir, alone, minimum)
  var voices = copy alone
  if choir.has_helpers {
    share_out(edit voices, piece, choir, minimum, is_optional: false)
  }

  spec required = voices
  proof verdict_is_exact(piece, choir, minimum, required)
  share_out(edit voices, piece, choir, minimum, is_optional: true)
  prove every other: List<Size> {
    if keeps_required(other, voices, piece) { is_at_least(other, required) }
  }

  Coverage {
    minimum,
    short_required: short_notes(piece, voices, minimum, is_optional: false),
    short_optional: short_notes(piece, voices, minimum, is_optional: true),
    helped: helped_notes(piece, voices, alone),
    voices,
    alone,
  }
}

// Gives the required notes their counts from nothing, and leaves the optional ones at 0.
fn count_required(piece: Score, choir: Choir, minimum: Minimum) -> List<Size> {
  spec silence = List.filled(piece.notes.size, Size(0))
  claim can_supply(piece, choir, result) and result.all(count => count <= minimum)
  claim every index, note in piece.notes {
    if note.is_optional {
      result[index] == 0
    } else {
      is_settled(piece, choir, result, index, minimum)
        and (result[index] == minimum
          or is_outranked(index, piece, choir, result, silence, minimum))
    }
  }

  var voices = List.filled(piece.notes.size, Size(0))
  proof silence_is_spared(piece, choir, voices, minimum)
  share_out(edit voices, piece, choir, minimum, is_optional: false)
  voices
}

fn short_notes(piece: Score, voices: [Size], minimum: Minimum, is_optional: Bool) -> List<Size> {
  proved require voices.size == piece.notes.size
  claim is_rising(result, piece)
  claim every index in result {
    index < voices.size
      and voices[index] < minimum
      and piece.notes[index].is_optional == is_optional
  }

  claim every index, note in piece.notes {
    if voices[index] < minimum and note.is_optional == is_optional { result.has(index) }
  }

  var short = List<Size>()
  for index, note in piece.notes {
    if voices[index] < minimum and note.is_optional == is_optional { short.push(index) }
  }

  short
}

fn helped_notes(piece: Score, voices: [Size], alone: [Size]) -> List<Size> {
  proved require voices.size == alone.size == piece.notes.size
  claim is_rising(result, piece)
  claim every index, note in piece.notes {
    result.has(index) == (voices[index] > alone[index] and not note.is_optional)
  }

  var helped = List<Size>()
  for index, note in piece.notes {
    if voices[index] > alone[index] and not note.is_optional { helped.push(index) }
  }

  helped
}

// Raises the counts of the required notes or of the optional ones, and lowers none.
fn share_out(
  edit voices: List<Size>,
  piece: Score,
  choir: Choir,
  minimum: Minimum,
  is_optional: Bool,
) {
  proved require is_fair(piece, choir, voices, minimum) and voices.all(count => count <= minimum)
  claim is_fair(piece, choir, voices, minimum) and voices.all(count => count <= minimum)
  claim is_at_least(voices, old voices)
  claim every index, note in piece.notes {
    if note.is_optional == is_optional {
      is_settled(piece, choir, voices, index, minimum)
        and (voices[index] == minimum
          or is_outranked(index, piece, choir, voices, old voices, minimum))
    } else {
      voices[index] == (old voices)[index]
    }
  }

  cover_in_order(edit voices, piece, choir, minimum, is_optional)
  spec covered = voices
  for index, note in piece.notes {
    invariant is_at_least(voices, covered)

    // Counts only rise, so a note that is at its limit stays there.
    invariant every at in 0..index {
      if piece.notes[at].is_optional == is_optional {
        is_settled(piece, choir, voices, at, minimum)
      }
    }

    if note.is_optional == is_optional { top_up(edit voices, piece, choir, index, minimum) }
  }
}

// At first a note gets the minimum or stays as it is, so that one which can't be covered doesn't
// take singers from one which can.
fn cover_in_order(
  edit voices: List<Size>,
  piece: Score,
  choir: Choir,
  minimum: Minimum,
  is_optional: Bool,
) {
  proved require is_fair(piece, choir, voices, minimum) and voices.all(count => count <= minimum)
  claim is_fair(piece, choir, voices, minimum) and voices.all(count => count <= minimum)
  claim every index, note in piece.notes {
    if note.is_optional == is_optional {
      voices[index] == minimum
        or (voices[index] == (old voices)[index]
          and is_outranked(index, piece, choir, voices, old voices, minimum))
    } else {
      voices[index] == (old voices)[index]
    }
  }

  if minimum > choir.singers.size { return }

  for index, note in piece.notes {
    invariant every at, each in piece.notes {
      if at >= index or each.is_optional != is_optional {
        voices[at] == (old voices)[at]
      } else {
        voices[at] == minimum
          or (voices[at] == (old voices)[at]
            and is_outranked(at, piece, choir, voices, old voices, minimum))
      }
    }

    if note.is_optional != is_optional or voices[index] == minimum { continue }
    if not try_raise(edit voices, piece, choir, index, minimum, count: minimum) {
      proof limit_is_outranked(index, piece, choir, voices, old voices, minimum)
    }
  }
}

// Gives a note as many voices as the other notes can spare, which it finds by bisection.
fn top_up(edit voices: List<Size>, piece: Score, choir: Choir, index: Size, minimum: Minimum) {
  proved require is_fair(piece, choir, voices, minimum) and index < voices.size
  claim is_fair(piece, choir, voices, minimum) and is_at_least(voices, old voices)
  claim every at in 0..voices.size { at == index or voices[at] == (old voices)[at] }
  claim voices[index] <= max(minimum, (old voices)[index])
  claim is_settled(piece, choir, voices, index, minimum)

  var most = min(minimum, choir.singers.size)
  proof choir_is_a_limit(piece, choir, voices, index, minimum)
  while voices[index] < most {
    invariant most == minimum or is_limit(piece, choir, old voices, index, minimum, most)

    count = (voices[index] + most + 1) / 2
    if not try_raise(edit voices, piece, choir, index, minimum, count) {
      proof refusal_is_a_limit(
        piece,
        choir,
        old voices,
        voices.with_item_at(index, count),
        index,
        minimum,
      )
      most = count - 1
    }
  }
}

// Gives a note `count` voices, unless that would take one from another note, or give an optional
// note a singer whom the required ones could use.
fn try_raise(
  edit voices: List<Size>,
  piece: Score,
  choir: Choir,
  index: Size,
  minimum: Minimum,
  count: Size,
) -> Bool {
  proved require is_fair(piece, choir, voices, minimum) and index < voices.size
  claim result == allows(piece, choir, (old voices).with_item_at(index, count), index, minimum)
  claim voices == if result { (old voices).with_item_at(index, count) } else { old voices }
  claim is_fair(piece, choir, voices, minimum)

  note = piece.notes[index]
  before = replace(edit voices[index], count)
  proof only_its_span_matters(piece, choir, old voices, voices, index)
  proof only_optional_spans_matter(piece, choir, old voices, voices, index, minimum)
  if can_supply_during(piece, choir, voices, index)
      and (not note.is_optional or can_spare_during(piece, choir, voices, minimum, note)) {
    return true
  }

  voices[index] = before
  false
}

// A chord only gets harder when a note starts, so those are the only moments to try.
fn can_supply_during(piece: Score, choir: Choir, voices: [Size], index: Size) -> Bool {
  proved require voices.size == piece.notes.size and index < voices.size
  claim if result {
    supplies_entries(piece, choir, voices, index)
  } else {
    not can_supply(piece, choir, voices)
  }

  note = piece.notes[index]
  neighbors = piece.overlapping(note)
  var tried: Size? = none
  for done, other in neighbors {
    invariant if tried is some(latest) { can_supply_at(piece, choir, voices, latest) }
    invariant every at in 0..done {
      can_supply_at(piece, choir, voices, max(note.start, piece.notes[neighbors[at]].start))
    }

    tick = max(note.start, piece.notes[other].start)
    if tried != tick and not has_division_at(piece, choir, voices, tick) { return false }
    tried = tick
  }

  true
}

fn has_division_at(piece: Score, choir: Choir, voices: [Size], tick: Size) -> Bool {
  proved require voices.size == piece.notes.size
  claim result == can_supply_at(piece, choir, voices, tick)

  divide(choir, piece.notes, piece.chord_at(tick), voices) is not none
}

fn can_spare_during(
  piece: Score,
  choir: Choir,
  voices: [Size],
  minimum: Minimum,
  note: Note,
) -> Bool {
  proved require can_supply(piece, choir, voices)
  claim result
    == every tick in note.start..note.end { can_spare_at(piece, choir, voices, minimum, tick) }

  // Required notes that are covered have no use for more singers, which saves most of the work.
  if piece.overlapping(note)
      .all(other => piece.notes[other].is_optional or voices[other] >= minimum) {
    proof covered_notes_are_spared(piece, choir, voices, minimum, note)
    return true
  }

  var tick = note.start
  while tick < note.end {
    if not has_spare_singers_at(piece, choir, voices, minimum, tick) { return false }
    next = piece.next_change(tick, note.end)
    proof same_chord_is_spared(piece, choir, voices, minimum, tick, next)
    tick = next
  }

  true
}

// The optional notes' singers are spare if adding those notes leaves no more seats empty.
fn has_spare_singers_at(
  piece: Score,
  choir: Choir,
  voices: [Size],
  minimum: Minimum,
  tick: Size,
) -> Bool {
  proved require voices.size == piece.notes.size
  claim result == can_spare_at(piece, choir, voices, minimum, tick)

  chord = piece.chord_at(tick)
  most: Size = min(minimum, choir.singers.size)
  required = chord.map(index => if piece.notes[index].is_optional { Size(0) } else { most })
  both = chord.map(index => if piece.notes[index].is_optional { voices[index] } else { most })
  without_optional = fill_most(choir, piece.notes, chord, required)
  with_optional = fill_most(choir, piece.notes, chord, both)
  proof shortfalls_decide(
    piece, choir, voices, minimum, tick, chord, required, both, without_optional.division,
    with_optional.division,
  )
  with_optional.missing.sum() == without_optional.missing.sum()
}
