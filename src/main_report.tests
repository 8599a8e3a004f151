// The report's sections, and every line of it beside the model's.
import server/scenarios { run_command }
import ./main { two_boats, two_boats_briefly, with_scenario }
import ./model_report
import ./outcome { Outcome }
import ./report
import ./samples { any_scenario, at, doubtful_scenario, scoped_scenario, trying, yacht }
import ./scenario { Scenario }

test "the report tells of dragging, drifting and grounding" with scenarios {
  var given = two_boats()
  given.boats[0].boat.value.chain_m = 2.0
  given.boats[1].boat.value.draft_m = 9.0
  with_scenario(given, () => {
    printed = run_command("night.json").stdout.words().list().join(" ")
    expect printed.contains("Meringue drags ") and printed.contains("Meringue off the chart ")
    expect printed.contains("Meringue anchor off the bottom 0-7200 22:00:00-02:00:00")
    expect printed.contains("Petrel aground 0-7200 22:00:00-02:00:00")
  })
}

test "with no spots listed, a grid is tried and its roomiest five are printed" with scenarios {
  var given = two_boats_briefly()
  if edit given.newcomer is some(newcomer) { newcomer.spots = [] }
  with_scenario(given, () => {
    printed = run_command("night.json").stdout
    expect printed.contains("of 300 tried") and printed.count("clear, with") == 5
  })
}

test "no spot is suggested when none is clear" with scenarios {
  var given = two_boats()
  if edit given.newcomer is some(newcomer) { newcomer.boat.value.draft_m = 9.0 }
  with_scenario(given, () => {
    expect run_command("night.json").stdout
      .ends_with("aground in frame 0, at 22:00:00\nNo spot can be suggested.\n")
  })
}

// A report's lines, without the blank ones or the padding of their columns.
fn unpadded(printed: Str) -> List<Text> {
  printed.lines().map(line => line.words().list().join(" ")).filter(line => line != "")
}

fn expect_model_report(given: Scenario, shown: Int = 0) {
  options: Text = if shown == 0 { "" } else { "--night {given.what_ifs[shown - 1].name}" }
  with_scenario(given, () => {
    expect unpadded(run_command("night.json {options}").stdout) == model_report.lines(given, shown)
  })
}

// Each kind of drawn scenario adds something to the one before.
type Kind = plain | with_what_ifs | with_scopes

fn Kind.scenario(self, seed: u64) -> Scenario {
  match self {
    :plain => any_scenario(seed)
    :with_what_ifs => doubtful_scenario(seed)
    :with_scopes => scoped_scenario(seed)
  }
}

test "every line of the report is what a plain reading of the night gives" (seed: u64, shown: u8)
    with scenarios {
  given = each(Kind.all).scenario(seed)
  expect_model_report(given, Int(shown) % (1 + given.what_ifs.size))
}

// A quick run draws only a few seeds, so these are always tried.
const steady_seeds = 30

test "the report is right for scenarios that have every kind of line" with scenarios {
  seed = each(0..steady_seeds)
  given = each(Kind.all).scenario(u64(seed))
  expect_model_report(given, seed % (1 + given.what_ifs.size))
}

// Words that some line has. Any after a * are the end of that line.
fn Kind.wanted_words(self) -> List<Str> {
  match self {
    :plain => [
      "touching",
      "Auk drags",
      "Auk aground",
      "Auk anchor off the bottom",
      "Auk off the chart",
      "north aground",
      "north close to Brant",
      "north drags",
      "north swings off",
      "(2 clear",
      "No spot",
    ]
    :with_what_ifs => [
      "Auk close to Brant forecast, odd",
      "drags odd",
      "aground odd",
      "off the chart odd",
      "odd, Odder, oddest",
      "(forecast)",
      "(odd)",
      "(Odder)",
      "Suggested spot",
      "alone: none",
    ]
    :with_scopes => [
      "Suggested spot*m north",
      "Suggested spot*m of chain",
      "On the forecast alone*m north",
      "On the forecast alone*m of chain",
      "On the forecast alone*: none",
    ]
  }
}

test "those scenarios do have every kind of line" {
  kind = each(Kind.all)
  reports =
    List.filled_by(steady_seeds, seed => unpadded(report.write(Outcome(kind.scenario(u64(seed))))))
  for wanted in kind.wanted_words() {
    (words, end) = wanted.cut('*')
    expect reports.any(
      lines => lines.any(line => line.contains(words) and line.ends_with(end else ""))
    )
  }

  // One has floated off, and grounded again.
  if kind is :plain {
    expect reports.any(
      lines => ["Auk", "Brant", "Coot"].any(
        name => lines.count(line => line.starts_with("{name} aground")) > 1
      )
    )
  }
}

test "the five spots that are printed of a grid are its roomiest" with scenarios {
  given = any_scenario(1)
  newcomer = trying(yacht())
  brief = Scenario { ..given, weather: [given.weather[0], at("23:58:20")], newcomer }
  expect model_report.lines(brief).count(line => line.contains("clear, with")) == 5
  expect_model_report(brief)
}
