// What the anchored boats do in one of a scenario's nights.
import parallel
import ./approaches { Approach }
import ./motion
import ./night { Night }
import ./scenario { Scenario, WhatIfs }
import ./tackle
import ./track { Track }
import ./what_if { WhatIf }

// Hulls with less than `close_m` of water between them are close.
pub data Logbook { night: Night, fleet: List<Track>, close_m: F64, approaches: List<Approach> }

pub fn Logbook.new(scenario: Scenario, index: Int) -> Logbook {
  // It's the instructor's night, with the instructor's limit.
  claim identical(result.night, scenario.night(index))
  claim identical(result.close_m, scenario.close_m)

  // Every boat is simulated all night from her own anchor. She stays within her chain's reach, and
  // her anchor stays where it is until it's pulled at its hold.
  claim result.fleet.size == scenario.boats.size
  claim every i, track in result.fleet {
    given = scenario.boats[i]
    identical(track.boat, given.boat.value.anchored_at(result.night, given.anchor.position()))
      and track.boat.chain_m <= given.boat.value.chain_m
      and tackle.is_anchored(result.night, track, given.anchor.position())
  }

  claim every i, track in result.fleet {
    given = scenario.boats[i]
    identical(track, motion.simulate(result.night, given.boat.value, given.anchor.position()))
  }

  // The log is about that same fleet, and uses the instructor's limit.
  claim approaches.is_exact_log(result.approaches, result.fleet, scenario.close_m)
  claim identical(result.approaches, approaches.log(result.fleet, scenario.close_m))

  night = scenario.night(index)
  fleet = parallel.map(scenario.boats, anchored => {
    motion.simulate(night, anchored.boat.value, anchored.anchor.position())
  })

  log = approaches.log(fleet, scenario.close_m)
  Logbook { night, fleet, close_m: scenario.close_m, approaches: log }
}

// The close approaches that one of the fleet is part of.
pub fn Logbook.approaches_of(self, boat: Int) -> List<Approach> {
  @approaches.filter(entry => entry.one == boat or entry.other == boat)
}

// These are the same night, whatever other what-ifs each scenario has.
pub spec fn is_same_night(one: [WhatIf], index: Int, other: [WhatIf], moved: Int) -> Bool {
  if index == 0 or moved == 0 { return index == moved }

  0 < index <= one.size and 0 < moved <= other.size and identical(one[index - 1], other[moved - 1])
}

// Adding a what-if never changes another night's log.
pub proof fn ignores_other_nights(scenario: Scenario, index: Int, more: WhatIfs, moved: Int) {
  require is_same_night(scenario.what_ifs, index, more, moved)

  spec doubted = Scenario { ..scenario, what_ifs: more }

  require Logbook(scenario, index) returns _, Logbook(doubted, moved) returns _

  claim identical(Logbook(scenario, index), Logbook(doubted, moved))
}
