// Brings the singers of several rosters together.
import ./mistakes { mistake }
import ./roster { Roster, are_different_people, listed_twice_advice }
import ./singers { Choir, Singer, name_key }

pub type Ensemble {
  pub readonly rosters: List<Roster>,  // in the order that they were added
  available_in: Map<Text, Text>,       // each available singer's file, by her name's key
}
  claim is_nobody_available_twice(rows_of(@rosters))
  claim every singer in rows_of(@rosters) {
    if singer.is_available { @available_in.has(name_key(singer.name)) }
  }
  claim every key, _ in @available_in {
    any singer in rows_of(@rosters) { singer.is_available and name_key(singer.name) == key }
  }

// One person may have a row in each roster.
pub spec fn rows_of(rosters: [Roster]) -> [Singer] { rosters.flat_map(roster => roster.singers) }

spec fn is_nobody_available_twice(singers: [Singer]) -> Bool {
  every later in 0..singers.size, earlier in 0..later {
    not is_repeat(singers[earlier], singers[later])
  }
}

spec fn is_repeat(one: Singer, other: Singer) -> Bool {
  one.is_available and other.is_available and name_key(one.name) == name_key(other.name)
}

pub fn Ensemble.new() -> Ensemble { Ensemble { rosters: [], available_in: Map() } }

// Refuses someone who's available twice, since she would count toward two notes at once.
pub fn Ensemble.add(edit self, take roster: Roster) {
  claim succeeds == is_nobody_available_twice(rows_of(old @rosters) + roster.singers)
  claim if succeeds { @rosters == old @rosters + [roster] }

  repeats = roster.singers.filter(
    singer => singer.is_available and @available_in.has(name_key(singer.name))
  )

  // Of several, the message names the one with the lowest top note, and then the first.
  if repeats.min_by(singer => singer.highest.height()) is some(singer) {
    fail mistake(
      "{singer.name} is listed twice, here and in {@available_in[name_key(singer.name)]}; "
        + "{listed_twice_advice}; if it's one person, mark her available in just one file"
    )
  }

  for singer in roster.singers {
    if singer.is_available { @available_in[name_key(singer.name)] = roster.file_name }
  }

  @rosters.push(roster)
}

// A person's row is the one where she's available, or else her first.
spec fn is_her_row(rows: [Singer], at: Int) -> Bool {
  row = rows.get(at) else return false
  row.is_available or every position, other in rows {
    if name_key(other.name) == name_key(row.name) { not other.is_available and position >= at }
  }
}

// Whether `people` has each person's row once, and nothing else.
pub spec fn are_people_of(people: [Singer], rows: [Singer]) -> Bool {
  are_different_people(people)
    and (every at, row in rows { not is_her_row(rows, at) or people.has(row) })
    and every person in people {
      any at, row in rows { row == person and is_her_row(rows, at) }
    }
}

pub fn Ensemble.choir(self) -> Choir {
  claim are_people_of(result.singers, rows_of(@rosters))
  claim every roster in @rosters, singer in roster.singers {
    not singer.is_available or result.singers.has(singer)
  }

  rows = @rosters.flat_map(roster => roster.singers)
  var people = List<Singer>(), absent = Set<Text>()
  for done, row in rows {
    invariant are_different_people(people)
    invariant every at in 0..done { not is_her_row(rows, at) or people.has(rows[at]) }
    invariant every person in people {
      any at in 0..done { rows[at] == person and is_her_row(rows, at) }
    }

    invariant every at in 0..done { rows[at].is_available or absent.has(name_key(rows[at].name)) }
    invariant every name in absent {
      any at in 0..done { name_key(rows[at].name) == name }
    }

    // An unavailable row counts only if it's her first, and no other roster has her available.
    if not row.is_available {
      key = name_key(row.name)
      is_first = absent.add(key)
      if @available_in.has(key) or not is_first { continue }
    }

    people.push(row)
  }

  Choir(people)
}
