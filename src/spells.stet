// Unbroken runs of frames in which something is so.

pub data Spell { first: Int, last: Int }

pub fn Spell.has(self, frame: Int) -> Bool { @first <= frame <= @last }

// All of its frames are flagged, and it can't be made longer at either end.
pub spec fn is_whole_run(flags: [Bool], spell: Spell) -> Bool {
  0 <= spell.first <= spell.last < flags.size
    and every frame in spell.first..=spell.last { flags[frame] }
    and (spell.first == 0 or not flags[spell.first - 1])
    and (spell.last == flags.size - 1 or not flags[spell.last + 1])
}

// The runs of flagged frames, in order.
pub fn find(flags: [Bool]) -> List<Spell> {
  claim every spell in result { is_whole_run(flags, spell) }
  claim every frame in 0..flags.size {
    if flags[frame] { result.count(spell => spell.has(frame)) == 1 }
  }

  var found = List<Spell>(), first = 0
  for at, is_flagged in flags {
    // A run is open from `first`, and the frames before that are accounted for.
    invariant 0 <= first <= at and (first == at or (at < flags.size and flags[at]))
    invariant every frame in first..at { flags[frame] }
    invariant every frame in 0..flags.size {
      found.count(spell => spell.has(frame)) == if frame < first and flags[frame] { 1 } else { 0 }
    }

    if is_flagged and flags.get(at + 1) == true { continue }
    if is_flagged { found.push(Spell { first, last: at }) }
    first = at + 1
  }

  found
}

expect find([]).is_empty()

expect find([true, true, false, false, true])
  == [Spell { first: 0, last: 1 }, Spell { first: 4, last: 4 }]
