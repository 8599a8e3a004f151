// Runs of frames in which something is so.

pub data Spell { first: Int, last: Int }

pub fn Spell.has(self, frame: Int) -> Bool { @first <= frame <= @last }

// All of its frames are flagged, and it can't be made longer at either end.
pub spec fn is_whole_run(flags: [Bool], spell: Spell) -> Bool {
  0 <= spell.first <= spell.last < flags.size
    and every frame in spell.first..=spell.last { flags[frame] }
    and (spell.first == 0 or not flags[spell.first - 1])
    and (spell.last == flags.size - 1 or not flags[spell.last + 1])
}

// The runs of flagged frames, in order.
pub fn find(flags: [Bool]) -> List<Spell> {
  claim every spell in result { is_whole_run(flags, spell) }
  claim every frame in 0..flags.size {
    if flags[frame] { result.count(spell => spell.has(frame)) == 1 }
  }

  var found = List<Spell>(), first = 0
  for at, is_flagged in flags {
    // A run is open from `first`, and the frames before that are accounted for.
    invariant 0 <= first <= at and (first == at or (at < flags.size and flags[at]))
    invariant every frame in first..at { flags[frame] }
    invariant every frame in 0..flags.size {
      found.count(spell => spell.has(frame)) == if frame < first and flags[frame] { 1 } else { 0 }
    }

    if is_flagged and flags.get(at + 1) == true { continue }
    if is_flagged { found.push(Spell { first, last: at }) }
    first = at + 1
  }

  found
}

// It begins and ends below `limit`, and stays below `release`. No later value is below `limit`
// until one has reached `release`.
pub spec fn is_whole_dip(values: [F64], limit: F64, release: F64, spell: Spell) -> Bool {
  0 <= spell.first <= spell.last < values.size
    and values[spell.first] < limit
    and values[spell.last] < limit
    and every frame in spell.first..=spell.last { values[frame] < limit or values[frame] < release }
    and every later in spell.last + 1..values.size {
      if values[later] < limit {
        any frame in spell.last + 1..later { not (values[frame] < release) }
      }
    }
}

// The runs of values below `limit`, in order. Two runs count as one unless a value between them
// reaches `release`.
pub fn find_below(values: [F64], limit: F64, release: F64) -> List<Spell> {
  claim every spell in result { is_whole_dip(values, limit, release, spell) }
  claim every frame in 0..values.size {
    if values[frame] < limit { result.count(spell => spell.has(frame)) == 1 }
  }

  var found = List<Spell>(), open: Spell? = none
  for at, value in values {
    invariant if open is some(spell) {
      0 <= spell.first <= spell.last < at
        and values[spell.first] < limit
        and values[spell.last] < limit
        and every frame in spell.first..at { values[frame] < limit or values[frame] < release }
        and every frame in spell.last + 1..at { not (values[frame] < limit) }
    }

    // The frames before the open run are accounted for.
    invariant every frame in 0..values.size {
      if frame >= (open?.first else at) {
        found.count(spell => spell.has(frame)) == 0
      } else if values[frame] < limit {
        found.count(spell => spell.has(frame)) == 1
      }
    }

    if value < limit {
      open = Spell { first: open?.first else at, last: at }
    } else if not (value < release) and open is some(spell) {
      found.push(spell)
      open = none
    }
  }

  if open is some(spell) { found.push(spell) }
  found
}

expect find([]).is_empty()

expect find([true, true, false, false, true])
  == [Spell { first: 0, last: 1 }, Spell { first: 4, last: 4 }]

expect find_below([5.5, 4.0, 5.5, 4.0, 5.5, 6.0, 5.0, 4.0, 5.5], 5.0, 6.0)
  == [Spell { first: 1, last: 3 }, Spell { first: 7, last: 7 }]
