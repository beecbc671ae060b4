// Suggests singers for the sections that give or get help.
//
// Between them, such sections may hold one note or another from the first measure to the last. So
// this search never starts a passage afresh, as the one in ./section_search does. It adds a voice
// at a time by moving a few singers nearby, and a hard spot costs the rest of the piece nothing.
import random
import ./division { able_singers, could_sing_either }
import ./goal { Goal, Priority }
import ./reserves { reserve_for }
import ./score { Note, Score }
import ./singers { Choir }

// The search for one more voice gives up after taking this many singers from their posts.
const max_upsets = 200

// The singer who has the least to give up may only go back and forth between two posts. So once a
// post is more urgent than this, others get a chance at it.
const patient_urgency = 8

// A post is a note, or a note's seats in a reserve. Nobody is on a post and one of its rivals.
type Post {
  able: List<Size>,  // the singers who can take it, in the order that they're asked
  rivals: List<Size>,
  is_on: List<Bool>,  // for each singer
  voices: Size = 0,
  urgency: Int = 1,
}

// There's a post for each note of the piece, and after those come the reserves'.
type Plan { piece: read Score, choir: read Choir, posts: List<Post>, rng: random.Rng }

// Who may be put on a note while a place is made for someone. A reserve may always have anyone.
type Reach = nobody | own_section | helpers_too

type Move { singer: Size, post: Size }

// Completes the suggestions for `passages`, whose notes have singers of their own sections so far.
// `alone` has the required notes' counts with no help.
pub fn complete(
  edit assigned: List<List<Size>>,
  passages: [List<Size>],
  goal: Goal,
  alone: [Size],
  down_to: Priority,
) {
  if passages.is_empty() { return }
  var plan = Plan(goal.piece, goal.choir, assigned), left_open = Set<Size>()
  linked = Set.of(passages.flat_map(passage => passage))
  for level in Priority.all {
    if level == :reserved { plan.add_reserves(linked, goal) }
    held_up = Set.of(
      passages
        .filter(passage => passage.any(note => left_open.has(note)))
        .flat_map(passage => passage)
    )
    group = linked.keys().filter(note => goal.priority(note) == level).sorted()
    notes =
      group.filter(note => not held_up.has(note) and not plan.competes_with_any(note, left_open))

    // No helper is asked until the sections have done what they can.
    for note in notes {
      own = if level == :optional { goal.voices[note] } else { alone[note] }
      plan.fill(note, own, :own_section)
    }

    for note in notes {
      plan.fill(note, goal.voices[note], :helpers_too)
      if level == :covered { plan.pass_gap_to_held_notes(note, goal.minimum) }
    }

    if level is :covered | :short { left_open.extend(plan.close_gaps(group, goal.voices)) }
    if level == down_to { break }
  }

  plan.relieve_helpers()
  for note in linked { assigned[note] = plan.singers_on(note) }
}

fn Plan.new(piece: Score, choir: Choir, assigned: [List<Size>]) -> Plan {
  var plan = Plan { piece, choir, posts: [], rng: random.new(1) }
  for index, note in piece.notes {
    plan.add_post(index, rivals: piece.overlapping(note).filter(other => other != index))
    for singer in assigned[index] { plan.toggle(Move { singer, post: index }) }
  }

  plan
}

// Those who could help elsewhere are asked after the rest of the section, and its helpers last.
fn Plan.add_post(edit self, note: Size, take rivals: List<Size>) {
  var able = able_singers(@choir, @piece.notes[note])
  able.sort_by_int(
    singer => Int(@choir.singers[singer].is_helper()) + Int(@is_helper_on(singer, note))
  )
  @posts.push(Post { able, rivals, is_on: List.filled(@choir.singers.size, false) })
}

// Whether she'd be singing outside her own section.
fn Plan.is_helper_on(self, singer: Size, note: Size) -> Bool {
  not @choir.singers[singer].is_in(@piece.notes[note].section)
}

fn Plan.is_reserve(self, post: Size) -> Bool { post >= @piece.notes.size }

fn Plan.singers_on(self, post: Size) -> List<Size> {
  @posts[post].able.filter(singer => @posts[post].is_on[singer])
}

// Returns the posts that a singer would have to leave to take this one.
fn Plan.clashes(self, singer: Size, post: Size) -> List<Size> {
  @posts[post].rivals.filter(rival => @posts[rival].is_on[singer])
}

fn Plan.competes_with_any(self, note: Size, others: Set<Size>) -> Bool {
  @posts[note].rivals.any(
    rival => others.has(rival) and could_sing_either(@choir, @posts[note].able, @piece.notes[rival])
  )
}

// Puts a singer on a post or takes her off it, so a second call undoes the first.
fn Plan.toggle(edit self, move: Move) {
  edit post = @posts[move.post]
  post.is_on[move.singer] = not post.is_on[move.singer]
  post.voices += if post.is_on[move.singer] { 1 } else { -1 }
}

// Each required note of a reserve gets a post, with the singers that it could use. Its rivals are
// the optional notes, which so get only singers who can be spared.
fn Plan.add_reserves(edit self, linked: Set<Size>, goal: Goal) {
  for chord in goal.piece.chords() {
    linked_notes = chord.filter(note => linked.has(note))
    reserve = reserve_for(linked_notes, goal, note => @posts[note].voices) else continue
    seats = List.filled_by(reserve.required.size, at => Size(@posts.size + at))
    for note in reserve.optional { @posts[note].rivals += seats }
    for at, note in reserve.required {
      @add_post(note, rivals: reserve.optional + seats.filter(post => post != seats[at]))
      for singer in reserve.fullest.singers_on(note) { @toggle(Move { singer, post: seats[at] }) }
    }
  }
}

fn Plan.fill(edit self, note: Size, wanted: Size, reach: Reach) {
  while @posts[note].voices < wanted {
    singer = @least_needed(note, reach) else return
    if not @try_place(singer, note, reach) { return }
  }
}

// Puts a singer on a note, then someone on each post that she has left, and so on. A post grows
// more urgent each time that it's given someone, so the search moves on to those that others can
// fill. Nothing changes if it fails.
fn Plan.try_place(edit self, singer: Size, note: Size, reach: Reach) -> Bool {
  var moves = List<Move>(), upsets = 0
  var lacking = @place(singer, note, edit moves)
  while lacking.last() is some(post) and upsets < max_upsets {
    substitute = @least_needed(post, reach) else break
    lacking.pop()
    left = @place(substitute, post, edit moves)
    upsets += Int(not left.is_empty())
    lacking += left
  }

  for move in moves {
    @posts[move.post].urgency = 1
    if not lacking.is_empty() { @toggle(move) }
  }

  lacking.is_empty()
}

// Returns the posts that she has to leave for this one.
fn Plan.place(edit self, singer: Size, post: Size, edit moves: List<Move>) -> List<Size> {
  left = @clashes(singer, post)
  for changed in left + [post] {
    move = Move { singer, post: changed }
    @toggle(move)
    moves.push(move)
  }

  @posts[post].urgency += 1
  left
}

// Returns the first singer who's free for a post, or else one whose posts are the least urgent.
fn Plan.least_needed(edit self, post: Size, reach: Reach) -> Size? {
  var best = List<Size>(), least = Int.max_value()
  for singer in @posts[post].able {
    if not @may_ask(singer, post, reach) { continue }
    var cost =
      @posts[post].rivals.sum(rival => Int(@posts[rival].is_on[singer]) * @posts[rival].urgency)
    if cost == 0 { return singer }
    if @posts[post].urgency > patient_urgency { cost += @rng.below(@posts[post].urgency) }
    if cost < least { best.clear() }
    least = min(least, cost)
    if cost == least { best.push(singer) }
  }

  // In a fixed order, the same few singers can chase each other forever.
  @rng.choice(best)
}

fn Plan.may_ask(self, singer: Size, post: Size, reach: Reach) -> Bool {
  if @posts[post].is_on[singer] { return false }
  @is_reserve(post) or match reach {
    :nobody => false
    :own_section => not @is_helper_on(singer, post)
    :helpers_too => true
  }
}

// If a helper can't come because she's holding a longer note, that's the one where singers have to
// trade places. So it gets the gap, and the caution.
fn Plan.pass_gap_to_held_notes(edit self, note: Size, wanted: Size) {
  for singer in copy @posts[note].able {
    if @posts[note].voices == wanted { return }
    if not @is_helper_on(singer, note) { continue }
    [held] = @clashes(singer, note) else continue
    if length(@piece.notes[held]) <= length(@piece.notes[note]) { continue }
    @toggle(Move { singer, post: held })
    @toggle(Move { singer, post: note })
  }
}

fn length(note: Note) -> Int { note.end - note.start }

// Gives open required notes to the free singers of their sections, including helpers who can be
// relieved. Returns the notes that are still open.
fn Plan.close_gaps(edit self, notes: [Size], voices: [Size]) -> List<Size> {
  for note in notes { @add_free_singers(note, voices[note]) }
  open = notes.filter(note => @posts[note].voices < voices[note])
  if open.is_empty() { return [] }

  // Relief comes second, since it could take the very singers who are free for these notes.
  @relieve_helpers()
  for note in open { @add_free_singers(note, voices[note]) }
  open.filter(note => @posts[note].voices < voices[note])
}

// They're taken in the choir's order, as in ./idle.
fn Plan.add_free_singers(edit self, note: Size, wanted: Size) {
  room = wanted - @posts[note].voices
  if room <= 0 { return }
  for singer in @free_for(note).sorted().first_items(room) { @toggle(Move { singer, post: note }) }
}

// Returns the singers of a note's section who could take it, and have no note while it lasts.
fn Plan.free_for(self, note: Size) -> List<Size> {
  @posts[note].able.filter(
    singer => @may_ask(singer, note, :own_section)
      and @posts[note].rivals.all(rival => @is_reserve(rival) or not @posts[rival].is_on[singer])
  )
}

// Replaces helpers with free singers of the notes' own sections. A helper who's relieved may in
// turn be free to relieve one in her own.
fn Plan.relieve_helpers(edit self) {
  loop {
    var has_changed = false
    for note in @piece.indexes() {
      for helper in @singers_on(note).filter(singer => @is_helper_on(singer, note)) {
        if @try_relieve(helper, note) { has_changed = true }
      }
    }

    if not has_changed { return }
  }
}

fn Plan.try_relieve(edit self, helper: Size, note: Size) -> Bool {
  free = @free_for(note)
  @toggle(Move { singer: helper, post: note })
  for singer in free {
    if @try_place(singer, note, :nobody) { return true }
  }

  @toggle(Move { singer: helper, post: note })
  false
}
