// Finds singers for a passage of one section, such that everyone stays on a note until it ends.
//
// Where notes overlap unevenly that's a hard scheduling problem. This search lets every singer
// choose her notes again and again, and can miss an answer.
import random
import ./division { can_sing }
import ./goal { Goal, Priority }
import ./reserves { reserve_for }
import ./score { Note, Score }
import ./singers { Choir }

// A passage with no answer costs this many rounds. More would miss fewer answers.
const max_rounds = 1100

// While urgency grows by ones, the singer who has the least to give up is always the first to move,
// even if that never helps. After this many rounds it grows faster, so that others get a turn.
const patient_rounds = 1000

// One singer's way through a passage. Notes go by their positions in the passage from here on.
type Path {
  singer: Size,
  can_sing: List<Bool>,
  sung: List<Size> = [],
  kept_for: List<Size> = [],  // her demands in the reserves
}

type Demand {
  next: Size,  // the first note that starts once this one has ended
  lacking: Size = 0,
  urgency: Int = 1,
}

// A reserve has a demand for each of its required notes, as in their fullest division. Anyone who
// isn't on one of the `optional` notes can meet those, so once they're met, the optional notes have
// only singers who can be spared.
type ReservedSeats { seats: List<Seat>, optional: List<Size> }
type Seat { note: Size, demand: Size }

// There's a demand for each note, and after those come the reserves'.
type Search { paths: List<Path>, demands: List<Demand>, reserves: List<ReservedSeats> = [] }

// Gives singers to the notes of `passages`, which have none so far. Nobody in the choir may help,
// since each passage is searched as if its singers had nothing else to do.
pub fn assign(
  edit assigned: List<List<Size>>,
  passages: [List<Size>],
  goal: Goal,
  down_to: Priority,
) {
  for passage in passages {
    for path in choose_paths(passage, goal, down_to) {
      for position in path.sung { assigned[passage[position]].push(path.singer) }
    }
  }
}

// Notes get singers only once all those of a higher priority have theirs.
fn choose_paths(passage: [Size], goal: Goal, down_to: Priority) -> List<Path> {
  notes = passage.map(index => goal.piece.notes[index])
  voices = passage.map(index => goal.voices[index])
  var search = Search(goal.choir, notes), settled = List<Size>()
  for level in Priority.all {
    var added = List<Size>()
    for position, index in passage {
      if goal.priority(index) != level { continue }
      search.demands[position].lacking = voices[position]
      added.push(position)
    }

    if level == :reserved {
      excerpt = Score(none, notes)
      added = search.add_reserves(Goal { ..goal, piece: excerpt, voices })
    }

    search = improved(search, settled)
    if search.lacking() > 0 or level == down_to { break }
    settled += added
  }

  search.paths
}

fn Search.new(choir: Choir, notes: [Note]) -> Search {
  var paths = List<Path>()
  for index, singer in choir.singers {
    if notes.any(note => can_sing(singer, note)) {
      paths.push(Path { singer: index, can_sing: notes.map(note => can_sing(singer, note)) })
    }
  }

  demands = notes.map(note => Demand { next: notes.partition_point(each => each.start < note.end) })
  Search { paths, demands }
}

// Returns the demands that it adds.
fn Search.add_reserves(edit self, passage: Goal) -> List<Size> {
  var added = List<Size>()
  for chord in passage.piece.chords() {
    reserve = reserve_for(chord, passage, note => passage.voices[note]) else continue
    var seats = List<Seat>()
    for at, note in reserve.required {
      seats.push(Seat { note, demand: @demands.size })
      added.push(@demands.size)
      @demands.push(Demand { next: @demands[note].next, lacking: reserve.fullest.voices[at] })
    }

    @reserves.push(ReservedSeats { seats, optional: reserve.optional })
  }

  added
}

fn Search.lacking(self) -> Int { @demands.sum(demand => demand.lacking) }

// In each round, every singer takes the most urgent path that the others leave her. A note that's
// still lacking grows more urgent, until it draws someone away from one that others can fill.
// Returns the best state that it saw in which the `settled` notes lack nobody.
fn improved(take search: Search, settled: [Size]) -> Search {
  var best = copy search, rng = random.new(1)
  for round in 0..max_rounds {
    if best.lacking() == 0 { break }
    for edit path in search.paths { path.choose_again(edit search.demands, search.reserves) }
    keeps_settled = settled.all(position => search.demands[position].lacking == 0)
    if keeps_settled and search.lacking() < best.lacking() { best = search }
    for edit demand in search.demands {
      if demand.lacking > 0 { demand.urgency += 1 + max(round - patient_rounds, 0) }
    }

    // In a fixed order, the same few singers can chase each other forever.
    rng.shuffle(edit search.paths)
  }

  best
}

// Takes the notes of the greatest total worth that don't overlap (weighted interval scheduling),
// and a seat in each reserve where those leave her off the optional notes.
fn Path.choose_again(edit self, edit demands: List<Demand>, reserves: [ReservedSeats]) {
  for position in @sung { demands[position].lacking += 1 }
  for position in @kept_for { demands[position].lacking += 1 }
  @sung.clear()
  @kept_for.clear()

  // A note is worth its urgency, less that of the seats which she'd give up for it. Most passages
  // have no reserves, so that list is only made if there's a seat.
  notes = @can_sing.size
  var forgone = List<Int>()
  choices = reserves.map(reserve => @most_urgent(reserve, demands))
  for index, choice in choices {
    seat = choice else continue
    forgone.grow_to(notes, 0)
    for note in reserves[index].optional { forgone[note] += demands[seat].urgency }
  }

  var best_from = List.filled(notes + 1, 0)
  for position, demand in reverse demands[..notes] {
    best_from[position] = best_from[position + 1]
    if @can_sing[position] and demand.lacking > 0 {
      worth = demand.urgency - (forgone.get(position) else 0)
      best_from[position] = max(best_from[position], worth + best_from[demand.next])
    }
  }

  var at = 0
  while at < notes {
    if best_from[at] == best_from[at + 1] {
      at += 1
    } else {
      @sung.push(at)
      demands[at].lacking -= 1
      at = demands[at].next
    }
  }

  for index, choice in choices {
    seat = choice else continue
    if reserves[index].optional.any(note => @sings(note)) { continue }
    @kept_for.push(seat)
    demands[seat].lacking -= 1
  }
}

// Returns the most urgent of a reserve's demands that she could help to meet.
fn Path.most_urgent(self, reserve: ReservedSeats, demands: [Demand]) -> Size? {
  var best: Size? = none
  for seat in reserve.seats {
    if demands[seat.demand].lacking == 0 or not @can_sing[seat.note] { continue }
    if best is some(other) and demands[other].urgency >= demands[seat.demand].urgency { continue }
    best = seat.demand
  }

  best
}

fn Path.sings(self, note: Size) -> Bool {
  @sung.get(@sung.partition_point(each => each < note)) == note
}
