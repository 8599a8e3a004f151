// The night in words.
import unicode { Align }
import ./approaches
import ./boat { kilograms }
import ./logbook { Logbook }
import ./night { Night, frame_length }
import ./outcome { Outcome }
import ./position { Position, meters }
import ./search { Search, Trial, ranked }
import ./spells { Spell }
import ./track { Track }
import ./troubles { Trouble, aground_spells, dragging_spells, off_chart_spells, possible_troubles }

// Of a grid's spots, only the roomiest few are printed.
const roomiest_listed = 5

type Row = List<Text>

pub fn write(outcome: Outcome) -> Text {
  var sections: List<Text> = [
    heading(outcome),
    boats(outcome.logbook),
    close_approaches(outcome.logbook),
    dragging_and_grounding(outcome.logbook),
  ]
  if outcome.has_what_ifs() { sections.push(troubles_in_any_night(outcome)) }
  if outcome.search is some(search) { sections.push(newcomer(outcome, search)) }
  sections.join("\n")
}

fn heading(outcome: Outcome) -> Text {
  night = outcome.logbook.night
  last = night.frames.size - 1
  """
    {outcome.title}
    {night.clock(0)} to {night.clock(last)}, in frames 0 to {last}, {frame_length} apart

    """
}

// A table whose first `words` columns are words, and the rest numbers.
fn section(title: Str, header: Row, words: Int, rows: [Row]) -> Text {
  if rows.is_empty() { return "{title}: none\n" }

  alignments = List.filled_by(header.size, i => if i < words { Align.left } else { Align.right })
  var all_rows: List<Row> = [header]
  all_rows.extend(rows)
  lines = unicode.format_table(all_rows, alignments).lines().map(line => "  {line}\n")
  "{title}:\n{lines.join("")}"
}

// Rounds down, so that a gap just under the limit isn't shown as the limit itself.
pub fn gap_text(gap: F64) -> Text {
  if gap == 0.0 { "touching" } else { "{((gap * 10.0).floor() / 10.0).to_fixed(1)} m" }
}

// The slightest grounding still reads as one, and not as "-0.00 m".
fn clearance_text(clearance: F64) -> Text {
  shown = if clearance < 0.0 { min(clearance, -0.01) } else { clearance }
  "{shown.to_fixed(2)} m"
}

fn spell_cells(night: Night, spell: Spell) -> Row {
  ["{spell.first}-{spell.last}", "{night.clock(spell.first)}-{night.clock(spell.last)}"]
}

fn boats(logbook: Logbook) -> Text {
  header: Row = ["boat", "chain", "farthest out", "most pull", "hold", "least under keel"]
  section("Boats", header, 1, logbook.fleet.map(track => boat_row(logbook.night, track)))
}

fn boat_row(night: Night, track: Track) -> Row {
  (_, span) = night.range(frame => track.poses[frame].span())
  (_, pull) = night.range(frame => track.poses[frame].pull)
  [
    track.boat.name,
    "{track.boat.chain_m.to_fixed(1)} m",
    "{span.to_fixed(1)} m",
    "{kilograms(pull).to_fixed(0)} kg",
    "{track.boat.hold_kg.to_fixed(0)} kg",
    clearance_text(track.least_clearance(night)),
  ]
}

fn close_approaches(logbook: Logbook) -> Text {
  rows = logbook.approaches.map(entry => {
    one = logbook.fleet[entry.one]
    other = logbook.fleet[entry.other]
    var row: Row = [one.boat.name, other.boat.name]
    row += spell_cells(logbook.night, entry.frames)
    row.push(gap_text(approaches.least_gap(one, other, entry.frames)))
    row
  })

  title = "Close approaches (hulls under {logbook.close_m} m apart)"
  section(title, ["boat", "neighbor", "frames", "time", "closest"], 2, rows)
}

fn dragging_and_grounding(logbook: Logbook) -> Text {
  var rows = List<Row>()
  for boat, track in logbook.fleet {
    for (what, spell) in trouble_lines(logbook, boat) {
      start: Row = [track.boat.name, what]
      rows.push(start + spell_cells(logbook.night, spell))
    }
  }

  section("Dragging and grounding", ["boat", "what", "frames", "time"], 2, rows)
}

fn trouble_lines(logbook: Logbook, boat: Int) -> List<(Text, Spell)> {
  poses = logbook.fleet[boat].poses
  var found = List<(Text, Spell)>()

  // An anchor often slips and catches many times over, which makes one line and not hundreds.
  if overall(dragging_spells(logbook, boat)) is some(spell) {
    var moved = 0.0
    for frame in 1..poses.size {
      moved += (poses[frame].anchor.point() - poses[frame - 1].anchor.point()).length()
    }

    found.push(("drags {moved.to_fixed(1)} m", spell))
  }

  if overall(logbook.night.when(frame => poses[frame].grip is :lifted)) is some(spell) {
    found.push(("anchor off the bottom", spell))
  }

  if overall(off_chart_spells(logbook, boat)) is some(spell) {
    found.push(("off the chart", spell))
  }

  for spell in aground_spells(logbook, boat) { found.push(("aground", spell)) }

  found.sort_by(((_, spell)) => spell.first)
  found
}

fn overall(spells: [Spell]) -> Spell? {
  Spell { first: (try spells.first()).first, last: (try spells.last()).last }
}

fn troubles_in_any_night(outcome: Outcome) -> Text {
  var rows = List<Row>()
  for boat, track in outcome.logbook.fleet {
    for trouble in possible_troubles(boat, outcome.logbook.fleet.size) {
      var nights = List<Str>()
      for summary in outcome.summaries {
        if summary.troubles[boat].has(trouble) { nights.push(summary.name) }
      }

      if nights.is_empty() { continue }
      rows.push([track.boat.name, trouble_text(outcome.logbook, trouble), nights.join(", ")])
    }
  }

  section("Trouble in any night", ["boat", "what", "nights"], 3, rows)
}

fn trouble_text(logbook: Logbook, trouble: Trouble) -> Text {
  match trouble {
    :aground => "aground"
    :close_to(neighbor) => "close to {logbook.fleet[neighbor].boat.name}"
    :drags => "drags"
    :off_chart => "off the chart"
  }
}

pub fn place_text(place: Position) -> Text {
  "{meters(place.east)} m east, {meters(place.north)} m north"
}

fn newcomer(outcome: Outcome, search: Search) -> Text {
  clear = ranked(search.trials)
  listed = if search.has_listed_spots {
    search.trials[..]
  } else {
    clear.first_items(roomiest_listed)
  }

  rows = listed.map(trial => spot_row(outcome, trial))
  var tally = "{clear.size} clear of {search.trials.size} tried"
  var advice: Text = match search.suggestion {
    some(track) => "Suggested spot: {berth_text(outcome, search, track.poses[0].anchor)}\n"
    none => "No spot can be suggested.\n"
  }

  if outcome.has_what_ifs() {
    tally.add(", in {outcome.summaries.size} nights")
    alone = search.forecast_spot.map(spot => berth_text(outcome, search, spot))
    advice.add("On the forecast alone: {alone else "none"}\n")
  }

  section("Spots for {search.boat.name} ({tally})", ["spot", "verdict"], 2, rows) + advice
}

// A spot for the newcomer, and the chain to let out there if that depends on the spot.
fn berth_text(outcome: Outcome, search: Search, spot: Position) -> Text {
  if search.boat.scope is none { return place_text(spot) }

  length = search.boat.anchored_at(outcome.logbook.night, spot).chain_m
  "{place_text(spot)}, on {length.to_fixed(1)} m of chain"
}

fn spot_row(outcome: Outcome, trial: Trial) -> Row {
  [place_text(trial.anchor), verdict_text(outcome, trial)]
}

pub fn verdict_text(outcome: Outcome, trial: Trial) -> Text {
  match trial.verdict {
    :clear(room) if room.is_finite() => "clear, with {gap_text(room)} to the nearest boat"
    :clear(_) => "clear"
    :refused(frame, trouble) => {
      what: Text = if trouble is :off_chart {
        "swings off the chart"
      } else {
        trouble_text(outcome.logbook, trouble)
      }

      refusal = "{what} in frame {frame}, at {outcome.logbook.night.clock(frame)}"
      if outcome.has_what_ifs() {
        "{refusal} ({outcome.summaries[trial.night].name})"
      } else {
        refusal
      }
    }
  }
}
