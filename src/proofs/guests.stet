// Why a choir that gains singers can still cover all that it could.
part of coverage

// Only the available singers matter, since an unavailable row may give way to a guest roster's.
spec fn is_among(few: [Singer], many: [Singer]) -> Bool {
  every singer in few {
    not singer.is_available or few.count_of(singer) <= many.count_of(singer)
  }
}

pub proof fn guests_spoil_nothing(piece: Score, hosts: [Singer], whole: Choir, minimum: Int) {
  require is_among(hosts, whole.singers)
  claim every own: Choir {
    if is_permutation(own.singers, hosts) and can_cover(piece, own, minimum) {
      can_cover(piece, whole, minimum)
    }
  } by {
    more_singers_spoil_nothing(piece, own, whole, minimum)
  }
}

proof fn more_singers_spoil_nothing(piece: Score, own: Choir, whole: Choir, minimum: Int) {
  require is_among(own.singers, whole.singers)
  claim if can_cover(piece, own, minimum) { can_cover(piece, whole, minimum) }

  if not can_cover(piece, own, minimum) { return }
  prove every tick: Size { can_cover_at(piece, whole, minimum, tick) } by {
    prove every division: Division {
      if covers(division, piece, own, minimum, tick) { can_cover_at(piece, whole, minimum, tick) }
    } by {
      widening_keeps_voices(division, own.singers, whole.singers, piece.notes)

      // The same division will do, with the guests resting.
      prove covers(widened(division, own.singers, whole.singers), piece, whole, minimum, tick)
    }
  }
}

// Turns a division of `few` into one of `many`. Each singer keeps her note, and the newcomers rest.
spec fn widened(division: [Size?], few: [Singer], many: [Singer]) -> [Size?] {
  claim result.size == many.size

  singer = many.last() else return []
  others = many[..many.size - 1]
  if few.find(singer) is some(at) and at < division.size {
    widened(division.without(at), few.without(at), others) + [division[at]]
  } else {
    widened(division, few, others) + [none]
  }
}

proof fn widening_keeps_voices(division: [Size?], few: [Singer], many: [Singer], notes: [Note]) {
  require is_among(few, many) and is_division(division, few, notes)
  claim is_division(widened(division, few, many), many, notes)
  claim every note in 0..notes.size {
    voices_on(widened(division, few, many), note) == voices_on(division, note)
  }

  singer = many.last() else return
  others = many[..many.size - 1]
  if few.find(singer) is some(at) {
    widening_keeps_voices(division.without(at), few.without(at), others, notes)
  } else {
    widening_keeps_voices(division, few, others, notes)
  }
}
