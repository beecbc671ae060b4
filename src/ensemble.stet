// Brings the singers of several rosters together.
import ./mistakes { mistake }
import ./roster { are_different_people }
import ./singers { Choir, Singer, name_key }

pub data Roster { file_name: Text, singers: List<Singer> }

pub type Ensemble {
  pub readonly rows: List<Singer>,  // one person may have a row in each roster
  available_in: Map<Text, Text>,    // the file that lists each available singer, by her name's key
}
  claim is_nobody_available_twice(@rows)
  claim every singer in @rows {
    if singer.is_available { @available_in.has(name_key(singer.name)) }
  }
  claim every key, _ in @available_in {
    any singer in @rows { singer.is_available and name_key(singer.name) == key }
  }

spec fn is_nobody_available_twice(singers: [Singer]) -> Bool {
  every later in 0..singers.size, earlier in 0..later {
    not is_repeat(singers[earlier], singers[later])
  }
}

spec fn is_repeat(one: Singer, other: Singer) -> Bool {
  one.is_available and other.is_available and name_key(one.name) == name_key(other.name)
}

pub fn Ensemble.new() -> Ensemble { Ensemble { rows: [], available_in: Map() } }

// Refuses someone who's available twice, since she would count toward two notes at once.
pub fn Ensemble.add(edit self, roster: Roster) {
  claim succeeds == is_nobody_available_twice(old @rows + roster.singers)
  claim if succeeds { @rows == old @rows + roster.singers }

  for singer in roster.singers {
    if singer.is_available {
      key = name_key(singer.name)
      if @available_in.get(key) is some(other_file) {
        fail mistake(
          "{singer.name} is listed twice, here and in {other_file}; "
            + "if these are two people, give them different names; "
            + "if it's one person, mark her available in just one file"
        )
      }

      @available_in[key] = roster.file_name
    }

    @rows.push(singer)
  }
}

// A person's row is the one where she's available, or else her first.
spec fn is_her_row(rows: [Singer], at: Int) -> Bool {
  row = rows.get(at) else return false
  row.is_available or every position, other in rows {
    if name_key(other.name) == name_key(row.name) { not other.is_available and position >= at }
  }
}

// Whether `people` has each person's row once, and nothing else.
pub spec fn are_people_of(people: [Singer], rows: [Singer]) -> Bool {
  are_different_people(people)
    and (every at, row in rows { not is_her_row(rows, at) or people.has(row) })
    and every person in people {
      any at, row in rows { row == person and is_her_row(rows, at) }
    }
}

pub fn Ensemble.choir(self) -> Choir {
  claim are_people_of(result.singers, @rows)

  var people = List<Singer>(), names = Set<Text>()
  for done, row in @rows {
    invariant are_different_people(people)
    invariant every at in 0..done { not is_her_row(@rows, at) or people.has(@rows[at]) }
    invariant every person in people {
      any at in 0..done { @rows[at] == person and is_her_row(@rows, at) }
    }

    invariant every at in 0..done { names.has(name_key(@rows[at].name)) }
    invariant every name in names {
      any at in 0..done { name_key(@rows[at].name) == name }
    }

    key = name_key(row.name)
    is_first = names.add(key)
    if row.is_available or (is_first and not @available_in.has(key)) { people.push(row) }
  }

  Choir(people)
}
