// How the nights of a scenario with what-ifs add up to one outcome.
import random
import ./report
import ./samples {
  anchorage, anchored, any_what_if, at, doubtful_scenario, level, place, scoped_scenario, trying,
  yacht,
}
import ./what_if { WhatIf }

test "a refusal is from the first night that has one, though a later night's is sooner" {
  what_ifs: List<WhatIf> = [
    WhatIf { name: "neaps", tide_change_m: 1.0 },
    WhatIf { name: "low", tide_change_m: -0.75 },
    WhatIf { name: "dry", tide_change_m: -5.0 },
  ]
  given = anchorage(
    level(2.0),
    [at("22:00", wind: (15.0, 0.0), tide: 0.5), at("22:01", wind: (15.0, 0.0))],
    newcomer: trying(yacht("Eider"), [place(200.0, 200.0)]),
    what_ifs: what_ifs,
  )

  // In frame 15, she has exactly her draft.
  expect report.write(Outcome(given)).contains("aground in frame 16, at 22:00:32 (low)\n")
}

test "a what-if that's added anywhere never clears a spot, adds room or changes another log" (
  seed: u64,
) {
  var rng = random.new(seed)
  fewer = if each(false, true) { scoped_scenario(seed) } else { doubtful_scenario(seed) }
  var more = copy fewer
  added = rng.below(fewer.what_ifs.size + 1)
  more.what_ifs.insert(added, any_what_if("new", edit rng))

  shown = rng.below(fewer.what_ifs.size + 1)
  (before, after) =
    (Outcome(fewer, shown), Outcome(more, if shown > added { shown + 1 } else { shown }))
  expect after.title == before.title and after.logbook == before.logbook
  expect after.summaries.filter(summary => summary.name != "new") == before.summaries

  (some(earlier), some(later)) = (before.search, after.search) else return
  expect later.forecast_spot == earlier.forecast_spot
  for i, trial in later.trials {
    if trial.verdict is :clear(left) {
      expect earlier.trials[i].verdict is :clear(room) and left <= room
    }
  }
}

test "a newcomer who takes the suggested spot is in no trouble in any night" {
  seed = u64(each(0..100))
  given = if each(false, true) { scoped_scenario(seed) } else { doubtful_scenario(seed) }
  search = Outcome(given).search else return
  spot = (search.suggestion else return).poses[0].anchor.point()
  boats = given.boats + [anchored(search.boat, place(spot.x, spot.y))]
  for summary in Outcome(Scenario { ..given, boats, newcomer: none }).summaries {
    expect summary.troubles[given.boats.size].is_empty()
    expect not summary.troubles.any(troubles => troubles.has(:close_to(given.boats.size)))
  }
}
