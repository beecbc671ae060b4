// Suggests who sings each note, such that everyone stays on a note until it ends.
//
// Where notes overlap unevenly that's a hard scheduling problem, and this search can miss an
// answer. So it never decides whether a piece passes.
import random
import ./coverage { Coverage, Minimum }
import ./division { able_singers, can_sing, divide, fill_most }
import ./goal { Goal, Priority }
import ./helping
import ./idle
import ./score { Note, Score }
import ./singers { Choir }

// A passage with no answer costs this many rounds. More would miss fewer answers.
const max_rounds = 1100

// While urgency grows by ones, the singer who has the least to give up is always the first to move,
// even if that never helps. After this many rounds it grows faster, so that others get a turn.
const patient_rounds = 1000

// Returns the indexes of each note's singers, who are at most as many as its voices. Notes of a
// lower priority than `down_to` get nobody.
pub fn suggest(
  piece: Score,
  choir: Choir,
  counts: Coverage,
  down_to: Priority = :optional,
) -> List<List<Size>> {
  require counts.voices.size == piece.notes.size

  // No required note is left open while a singer of its section is free to take it.
  claim every index, note in piece.notes {
    if not note.is_optional and (down_to != :covered or counts.voices[index] >= counts.minimum) {
      idle.wastes_nobody(result, index, piece, choir, counts.voices)
    }
  }

  goal = Goal { piece, choir, voices: counts.voices, minimum: counts.minimum }
  var assigned = piece.notes.map(_ => List<Size>()), linked = List<List<Size>>()
  unhelped = choir.without_help()
  for passage in passages(piece) {
    // A section that gives or gets help starts from the notes that it covers alone.
    is_linked = choir.has_helpers and choir.is_linked(piece.notes[passage[0]].section)
    own = Goal {
      ..goal,
      choir: unhelped,
      voices: if is_linked { counts.alone } else { counts.voices },
    }

    last: Priority = if is_linked { :covered } else { down_to }
    for path in choose_paths(passage, own, last) {
      for position in path.sung { assigned[passage[position]].push(path.singer) }
    }

    if is_linked { linked.push(passage) }
  }

  if not linked.is_empty() {
    // At this point the covered notes get just what they would if nobody helped.
    covered_alone = piece.indexes().filter(index => counts.alone[index] == counts.minimum)
    idle.fill_gaps(edit assigned, covered_alone, goal)
    found_alone = assigned.map(singers => singers.size)
    helping.complete(edit assigned, linked, goal, counts.alone, down_to)
    if down_to == :optional {
      undo_needless_help(edit assigned, found_alone, piece, choir, counts)
    }
  }

  idle.fill_gaps(edit assigned, goal.by_priority(piece.indexes(), down_to), goal)
  assigned
}

// Splits each section's notes wherever none is being held, since its singers can regroup there.
fn passages(piece: Score) -> List<List<Size>> {
  var found = List<List<Size>>()
  for _, indexes in piece.indexes().group_by(index => piece.notes[index].section.key) {
    var held_until = 0
    for index in indexes {
      if piece.notes[index].start >= held_until { found.push([]) }
      found[found.size - 1].push(index)
      held_until = max(held_until, piece.notes[index].end)
    }
  }

  found
}

// The search in ./helping only moves a few singers, so it may borrow one for the sake of an
// optional note where the section could have regrouped. Wherever it has named a helper, this takes
// the suggestions that there'd be if nobody helped, so long as those fill every note.
fn undo_needless_help(
  edit assigned: List<List<Size>>,
  found_alone: [Int],
  piece: Score,
  choir: Choir,
  counts: Coverage,
) {
  unhelped = choir.without_help()
  var seen = Set<Size>()
  for first, note in piece.notes {
    if seen.has(first) { continue }
    if assigned[first].all(singer => choir.singers[singer].is_in(note.section)) { continue }
    indexes = entangled_with(first, piece, choir)
    seen.extend(indexes)

    // A search that fails is slow, so there's none if a note is known to fall short.
    required = indexes.filter(index => not piece.notes[index].is_optional)
    if required.any(index => found_alone[index] < counts.minimum) { continue }
    stretch = Score(none, indexes.map(index => piece.notes[index]))
    own = fill_completely(stretch, unhelped, counts.minimum) else continue
    for position, index in indexes { assigned[index] = own[position] }
  }
}

// Returns the suggestions for a choir in which nobody helps, if they give every note the minimum.
fn fill_completely(piece: Score, unhelped: Choir, minimum: Minimum) -> List<List<Size>>? {
  if minimum > unhelped.singers.size { return none }
  voices = piece.notes.map(_ => Size(minimum))
  for note in piece.notes {
    if divide(unhelped, piece.notes, piece.chord_at(note.start), voices) is none { return none }
  }

  alone = piece.notes.map(note => Size(if note.is_optional { 0 } else { minimum }))
  counts = Coverage { minimum, voices, alone, short_required: [], short_optional: [], helped: [] }
  assigned = suggest(piece, unhelped, counts)
  if assigned.all(singers => singers.size == minimum) { assigned } else { none }
}

// Returns a note, those that overlap it and share its section or a singer, theirs, and so on, in
// order. Who sings these makes no difference to any other note.
fn entangled_with(first: Size, piece: Score, choir: Choir) -> List<Size> {
  var found = Set.of([first]), unvisited: List<Size> = [first]
  while unvisited.pop() is some(index) {
    note = piece.notes[index]
    able = able_singers(choir, note)
    for other in piece.overlapping(note) {
      if found.has(other) { continue }
      rival = piece.notes[other]
      if rival.section.key == note.section.key
          or able.any(singer => can_sing(choir.singers[singer], rival)) {
        found.add(other)
        unvisited.push(other)
      }
    }
  }

  found.keys().sorted()
}

// One singer's way through a passage. Notes go by their positions in the passage from here on.
type Path {
  singer: Size,
  can_sing: List<Bool>,
  sung: List<Size> = [],
  kept_for: List<Size> = [],  // her demands in the reserves
}

type Demand {
  next: Size,  // the first note that starts once this one has ended
  lacking: Size = 0,
  urgency: Int = 1,
}

// A stretch in which the required notes could use more voices than their counts. It has a demand
// for each of them, as in their fullest division. Anyone who isn't on one of the `optional` notes
// can meet those, so once they're met, the optional notes have only singers who can be spared.
type Reserve { seats: List<Seat>, optional: List<Size> }
type Seat { note: Size, demand: Size }

// There's a demand for each note, and after those come the reserves'.
type Search { paths: List<Path>, demands: List<Demand>, reserves: List<Reserve> = [] }

// Notes get singers only once all those of a higher priority have theirs.
fn choose_paths(passage: [Size], goal: Goal, down_to: Priority) -> List<Path> {
  notes = passage.map(index => goal.piece.notes[index])
  voices = passage.map(index => goal.voices[index])
  var search = Search(goal.choir, notes), settled = List<Size>()
  for level in Priority.all {
    var added = List<Size>()
    for position, index in passage {
      if goal.priority(index) != level { continue }
      search.demands[position].lacking = voices[position]
      added.push(position)
    }

    if level == :reserved {
      added = search.add_reserves(goal.choir, Score(none, notes), voices, goal.minimum)
    }

    search = improved(search, settled)
    if search.lacking() > 0 or level == down_to { break }
    settled += added
  }

  search.paths
}

fn Search.new(choir: Choir, notes: [Note]) -> Search {
  var paths = List<Path>()
  for index, singer in choir.singers {
    if notes.any(note => can_sing(singer, note)) {
      paths.push(Path { singer: index, can_sing: notes.map(note => can_sing(singer, note)) })
    }
  }

  demands = notes.map(note => Demand { next: notes.partition_point(each => each.start < note.end) })
  Search { paths, demands }
}

// Returns the demands that it adds.
fn Search.add_reserves(
  edit self,
  choir: Choir,
  passage: Score,
  voices: [Size],
  minimum: Int,
) -> List<Size> {
  var added = List<Size>(), tick = passage.notes[0].start
  end = passage.notes.map(note => note.end).max() else panic("a passage has notes")
  while tick < end {
    chord = passage.chord_at(tick)
    tick = passage.next_change(tick, end)
    optional = chord.filter(note => passage.notes[note].is_optional and voices[note] > 0)
    if optional.is_empty() { continue }

    required = chord.filter(note => not passage.notes[note].is_optional)
    most: Size = min(minimum, choir.singers.size)
    missing = fill_most(choir, passage.notes, required, required.map(_ => most)).missing
    if missing.sum(count => most - count) == required.sum(note => voices[note]) { continue }

    var seats = List<Seat>()
    for at, note in required {
      seats.push(Seat { note, demand: @demands.size })
      added.push(@demands.size)
      @demands.push(Demand { next: @demands[note].next, lacking: most - missing[at] })
    }

    @reserves.push(Reserve { seats, optional })
  }

  added
}

fn Search.lacking(self) -> Int { @demands.sum(demand => demand.lacking) }

// In each round, every singer takes the most urgent path that the others leave her. A note that's
// still lacking grows more urgent, until it draws someone away from one that others can fill.
// Returns the best state that it saw in which the `settled` notes lack nobody.
fn improved(take search: Search, settled: [Size]) -> Search {
  var best = copy search, rng = random.new(1)
  for round in 0..max_rounds {
    if best.lacking() == 0 { break }
    for edit path in search.paths { path.choose_again(edit search.demands, search.reserves) }
    keeps_settled = settled.all(position => search.demands[position].lacking == 0)
    if keeps_settled and search.lacking() < best.lacking() { best = search }
    for edit demand in search.demands {
      if demand.lacking > 0 { demand.urgency += 1 + max(round - patient_rounds, 0) }
    }

    // In a fixed order, the same few singers can chase each other forever.
    rng.shuffle(edit search.paths)
  }

  best
}

// Takes the notes of the greatest total worth that don't overlap (weighted interval scheduling),
// and a seat in each reserve where those leave her off the optional notes.
fn Path.choose_again(edit self, edit demands: List<Demand>, reserves: [Reserve]) {
  for position in @sung { demands[position].lacking += 1 }
  for position in @kept_for { demands[position].lacking += 1 }
  @sung.clear()
  @kept_for.clear()

  // A note is worth its urgency, less that of the seats which she'd give up for it. Most passages
  // have no reserves, so that list is only made if there's a seat.
  notes = @can_sing.size
  var forgone = List<Int>()
  choices = reserves.map(reserve => @most_urgent(reserve, demands))
  for index, choice in choices {
    seat = choice else continue
    forgone.grow_to(notes, 0)
    for note in reserves[index].optional { forgone[note] += demands[seat].urgency }
  }

  var best_from = List.filled(notes + 1, 0)
  for position, demand in reverse demands[..notes] {
    best_from[position] = best_from[position + 1]
    if @can_sing[position] and demand.lacking > 0 {
      worth = demand.urgency - (forgone.get(position) else 0)
      best_from[position] = max(best_from[position], worth + best_from[demand.next])
    }
  }

  var at = 0
  while at < notes {
    if best_from[at] == best_from[at + 1] {
      at += 1
    } else {
      @sung.push(at)
      demands[at].lacking -= 1
      at = demands[at].next
    }
  }

  for index, choice in choices {
    seat = choice else continue
    if reserves[index].optional.any(note => @sings(note)) { continue }
    @kept_for.push(seat)
    demands[seat].lacking -= 1
  }
}

// Returns the most urgent of a reserve's demands that she could help to meet.
fn Path.most_urgent(self, reserve: Reserve, demands: [Demand]) -> Size? {
  var best: Size? = none
  for seat in reserve.seats {
    if demands[seat.demand].lacking == 0 or not @can_sing[seat.note] { continue }
    if best is some(other) and demands[other].urgency >= demands[seat.demand].urgency { continue }
    best = seat.demand
  }

  best
}

fn Path.sings(self, note: Size) -> Bool {
  @sung.get(@sung.partition_point(each => each < note)) == note
}
