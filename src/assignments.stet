// Suggests who sings each note, such that everyone stays on a note until it ends.
//
// `suggest` has the steps in order. Its two searches can miss an answer, so they never decide
// whether a piece passes.
import ./coverage { Coverage, Minimum }
import ./division { able_singers, could_sing_either, divide }
import ./goal { Goal, Priority }
import ./help_search
import ./idle
import ./score { Score }
import ./section_search
import ./singers { Choir }

// Returns the indexes of each note's singers, who are at most as many as its voices. Notes of a
// lower priority than `down_to` get nobody.
pub fn suggest(
  piece: Score,
  choir: Choir,
  counts: Coverage,
  down_to: Priority = :optional,
) -> List<List<Size>> {
  require counts.voices.size == piece.notes.size

  // No required note is left open while a singer of its section is free to take it.
  claim every index, note in piece.notes {
    if not note.is_optional and (down_to != :covered or counts.voices[index] >= counts.minimum) {
      idle.wastes_nobody(result, index, piece, choir, counts.voices)
    }
  }

  goal = Goal { piece, choir, voices: counts.voices, minimum: counts.minimum }
  unhelped = choir.without_help()
  var assigned = piece.notes.map(_ => List<Size>())
  var separate = List<List<Size>>(), linked = List<List<Size>>()
  for passage in passages_of(piece) {
    is_linked = choir.has_helpers and choir.is_linked(piece.notes[passage[0]].section)
    if is_linked { linked.push(passage) } else { separate.push(passage) }
  }

  // 1. A section that neither gives nor gets help needs only the section search.
  section_search.assign(edit assigned, separate, Goal { ..goal, choir: unhelped }, down_to)

  // 2. The others start from the notes that they cover alone, so that help only adds to those.
  alone = Goal { ..goal, choir: unhelped, voices: counts.alone }
  assign_without_help(edit assigned, linked, alone, :covered)
  found_alone = assigned.map(singers => singers.size)

  // 3. The search with helpers does the rest of their notes.
  help_search.complete(edit assigned, linked, goal, counts.alone, down_to)

  // 4. That search only moves a few singers, so it may borrow one for the sake of an optional note
  // where the section could have regrouped. That only shows with `--assign`, which does every note.
  if down_to == :optional {
    undo_needless_help(edit assigned, notes_of(linked), found_alone, goal, unhelped)
  }

  // 5. Either search may have left a note open while someone is free for it.
  idle.fill_gaps(edit assigned, goal.by_priority(piece.indexes(), down_to), goal)
  assigned
}

// Splits each section's notes wherever none is being held, since its singers can regroup there.
fn passages_of(piece: Score) -> List<List<Size>> {
  var found = List<List<Size>>()
  for _, indexes in piece.indexes().group_by(index => piece.notes[index].section.key) {
    var held_until = 0
    for index in indexes {
      if piece.notes[index].start >= held_until { found.push([]) }
      found[found.size - 1].push(index)
      held_until = max(held_until, piece.notes[index].end)
    }
  }

  found
}

fn notes_of(passages: [List<Size>]) -> List<Size> { passages.flat_map(passage => passage).sorted() }

// Steps 1 and 5 of `suggest`, which are all that it does for a choir in which nobody helps.
fn assign_without_help(
  edit assigned: List<List<Size>>,
  passages: [List<Size>],
  goal: Goal,
  down_to: Priority,
) {
  section_search.assign(edit assigned, passages, goal, down_to)
  idle.fill_gaps(edit assigned, goal.by_priority(notes_of(passages), down_to), goal)
}

// Wherever one of `notes` has a helper, this takes the suggestions that there'd be if nobody
// helped, so long as those fill every note. `found_alone` has each note's voices before any help.
fn undo_needless_help(
  edit assigned: List<List<Size>>,
  notes: [Size],
  found_alone: [Int],
  goal: Goal,
  unhelped: Choir,
) {
  piece = goal.piece
  var seen = Set<Size>()
  for first in notes {
    if seen.has(first) { continue }
    section = piece.notes[first].section
    if assigned[first].all(singer => goal.choir.singers[singer].is_in(section)) { continue }
    indexes = entangled_with(first, piece, goal.choir)
    seen.extend(indexes)

    // A search that fails is slow, so there's none if a note is known to fall short.
    required = indexes.filter(index => not piece.notes[index].is_optional)
    if required.any(index => found_alone[index] < goal.minimum) { continue }
    stretch = Score(none, indexes.map(index => piece.notes[index]))
    own = fill_completely(stretch, unhelped, goal.minimum) else continue
    for position, index in indexes { assigned[index] = own[position] }
  }
}

// Returns the suggestions for a choir in which nobody helps, if they give every note the minimum.
fn fill_completely(piece: Score, unhelped: Choir, minimum: Minimum) -> List<List<Size>>? {
  if minimum > unhelped.singers.size { return none }
  voices = piece.notes.map(_ => Size(minimum))
  for note in piece.notes {
    if divide(unhelped, piece.notes, piece.chord_at(note.start), voices) is none { return none }
  }

  goal = Goal { piece, choir: unhelped, voices, minimum }
  var assigned = piece.notes.map(_ => List<Size>())
  assign_without_help(edit assigned, passages_of(piece), goal, :optional)
  if assigned.all(singers => singers.size == minimum) { assigned } else { none }
}

// Returns a note, those that overlap it and share its section or a singer, theirs, and so on, in
// order. Who sings these makes no difference to any other note.
fn entangled_with(first: Size, piece: Score, choir: Choir) -> List<Size> {
  var found = Set.of([first]), unvisited: List<Size> = [first]
  while unvisited.pop() is some(index) {
    note = piece.notes[index]
    able = able_singers(choir, note)
    for other in piece.overlapping(note) {
      if found.has(other) { continue }
      rival = piece.notes[other]
      if rival.section.key == note.section.key or could_sing_either(choir, able, rival) {
        found.add(other)
        unvisited.push(other)
      }
    }
  }

  found.keys().sorted()
}
