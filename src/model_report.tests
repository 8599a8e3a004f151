// The report as NOTES.md describes it, without its blank lines or the padding of its columns. Only
// the weather, the boats' motion and the grid's spots come from the program. The rest is measured
// by the model.
import ./model
import ./motion { simulate }
import ./night { Night }
import ./position { Position, Vector }
import ./scenario { Scenario }
import ./spots
import ./track { Track }

// The first and the last frame of each unbroken run in which something is so.
fn runs(night: Night, is_so: fn(Int) -> Bool) -> List<(Int, Int)> {
  var found = List<(Int, Int)>()
  for frame in 0..night.frames.size {
    if not is_so(frame) { continue }
    if found.last()?.1 == frame - 1 {
      found[found.size - 1].1 = frame
    } else {
      found.push((frame, frame))
    }
  }

  found
}

fn least(first: Int, last: Int, value_at: fn(Int) -> F64) -> F64 {
  List.filled_by(last - first + 1, i => value_at(first + i)).min() else panic("no frames")
}

fn clock(night: Night, frame: Int) -> Text {
  second = Int(night.start.ms_since_midnight()) / 1000 + 2 * frame
  [second / 3600 % 24, second / 60 % 60, second % 60].map(n => n.zero_pad(2)).join(":")
}

fn frames_text(night: Night, first: Int, last: Int) -> Text {
  "{first}-{last} {clock(night, first)}-{clock(night, last)}"
}

fn gap_text(gap: F64) -> Text {
  tenths = (gap * 10.0).to_int_clamped()
  if gap == 0.0 { "touching" } else { "{tenths / 10}.{tenths % 10} m" }
}

fn section(title: Str, header: Str, rows: [Text]) -> List<Text> {
  if rows.is_empty() { return ["{title}: none"] }

  var found: List<Text> = ["{title}:", header]
  found.extend(rows)
  found
}

fn in_order(rows: [(Int, Text)]) -> List<Text> { rows.sorted_by(row => row.0).map(row => row.1) }

fn under_keel(night: Night, track: Track, frame: Int) -> F64 {
  model.clearance(night, track.boat, track.poses[frame], frame)
}

fn is_off_chart(night: Night, track: Track, frame: Int) -> Bool {
  rows = night.seabed.depths_m
  corner = Vector { x: F64(rows[0].size - 1), y: F64(rows.size - 1) } * night.seabed.spacing_m
  pose = track.poses[frame]
  [pose.bow.point(), pose.bow.point() - pose.heading * track.boat.length_m].any(
    end => end.x < 0.0 or end.y < 0.0 or end.x > corner.x or end.y > corner.y
  )
}

fn boat_line(night: Night, track: Track) -> Text {
  (boat, poses, last) = (track.boat, track.poses, night.frames.size - 1)
  out = -least(0, last, frame => -(poses[frame].bow.point() - poses[frame].anchor.point()).length())
  pull = -least(0, last, frame => -poses[frame].pull / 9.81)
  keel = least(0, last, frame => under_keel(night, track, frame))
  forces = "{pull.to_fixed(0)} kg {boat.hold_kg.to_fixed(0)} kg"
  under = keel.to_fixed(2).replace("-0.00", "-0.01")
  "{boat.name} {boat.chain_m.to_fixed(1)} m {out.to_fixed(1)} m {forces} {under} m"
}

fn approach_lines(night: Night, fleet: [Track], limit: F64) -> List<Text> {
  var rows = List<(Int, Text)>()
  for i, other in fleet {
    for one in fleet[..i] {
      for (from, to) in runs(night, frame => model.gap(one, other, frame) < limit + 0.05) {
        close = List
          .filled_by(to - from + 1, step => from + step)
          .filter(frame => model.gap(one, other, frame) < limit)
        if close.is_empty() { continue }
        (first, last) = (close[0], close[close.size - 1])
        closest = gap_text(least(first, last, frame => model.gap(one, other, frame)))
        rows.push(
          (first, "{one.boat.name} {other.boat.name} {frames_text(night, first, last)} {closest}")
        )
      }
    }
  }

  in_order(rows)
}

fn trouble_lines(night: Night, track: Track) -> List<Text> {
  poses = track.poses
  var moved = 0.0
  for frame in 1..poses.size {
    moved += (poses[frame].anchor.point() - poses[frame - 1].anchor.point()).length()
  }

  once_each: List<(Text, List<(Int, Int)>)> = [
    ("drags {moved.to_fixed(1)} m", runs(night, frame => poses[frame].grip is :dragging | :lifted)),
    ("anchor off the bottom", runs(night, frame => poses[frame].grip is :lifted)),
    ("off the chart", runs(night, frame => is_off_chart(night, track, frame))),
  ]
  var rows = List<(Int, Text)>()
  for (what, found) in once_each {
    if found.is_empty() { continue }
    (first, last) = (found[0].0, found[found.size - 1].1)
    rows.push((first, "{track.boat.name} {what} {frames_text(night, first, last)}"))
  }

  for (first, last) in runs(night, frame => under_keel(night, track, frame) < 0.0) {
    rows.push((first, "{track.boat.name} aground {frames_text(night, first, last)}"))
  }

  in_order(rows)
}

// One night, and how the boats move in it.
data Run { name: Text, night: Night, fleet: List<Track> }

fn run(given: Scenario, name: Str, night: Night) -> Run {
  fleet = given.boats.map(anchored => {
    anchor = position(anchored.anchor.east, anchored.anchor.north)
    simulate(night, model.with_fixed_chain(given, anchored.boat.value, anchor), anchor)
  })

  Run { name, night, fleet }
}

// A line that begins with these words, if something is ever so in any of the nights.
fn nights_line(words: Str, nights: [Run], is_so: fn(Run, Int) -> Bool) -> List<Text> {
  found = nights.filter(one => not runs(one.night, frame => is_so(one, frame)).is_empty())
  if found.is_empty() { [] } else { ["{words} {found.map(one => one.name).join(", ")}"] }
}

fn any_night_lines(nights: [Run], limit: F64) -> List<Text> {
  names = nights[0].fleet.map(track => track.boat.name)
  var found = List<Text>()
  for i, name in names {
    for j in i + 1..names.size {
      found += nights_line("{name} close to {names[j]}", nights, (one, frame) => {
        model.gap(one.fleet[i], one.fleet[j], frame) < limit
      })
    }

    found += nights_line("{name} drags", nights, (one, frame) => {
      one.fleet[i].poses[frame].grip is :dragging | :lifted
    })

    found += nights_line("{name} aground", nights, (one, frame) => {
      under_keel(one.night, one.fleet[i], frame) < 0.0
    })

    found += nights_line("{name} off the chart", nights, (one, frame) => {
      is_off_chart(one.night, one.fleet[i], frame)
    })
  }

  found
}

// `room` is none if the spot is refused.
data Tried { place: Text, chain_m: F64, verdict: Text, room: F64? = none }

fn try_spot(night: Night, fleet: [Track], limit: F64, track: Track) -> Tried {
  anchor = track.poses[0].anchor
  place = "{F64(anchor.east) / 1000.0} m east, {F64(anchor.north) / 1000.0} m north"
  chain_m = track.boat.chain_m
  var room = F64.infinity()
  for frame, pose in track.poses {
    var reasons = List<Text>()
    if under_keel(night, track, frame) < 0.0 { reasons.push("aground") }
    for neighbor in fleet {
      gap = model.gap(neighbor, track, frame)
      if gap < limit { reasons.push("close to {neighbor.boat.name}") }
      room = min(room, gap)
    }

    if pose.grip is :dragging | :lifted { reasons.push("drags") }
    if is_off_chart(night, track, frame) { reasons.push("swings off the chart") }
    if reasons.first() is some(reason) {
      return Tried {
        place,
        chain_m,
        verdict: "{reason} in frame {frame}, at {clock(night, frame)}",
      }
    }
  }

  Tried { place, chain_m, verdict: "clear, with {gap_text(room)} to the nearest boat", room }
}

// `tries` has one for each night.
fn combined(tries: [Tried], nights: [Run]) -> Tried {
  if tries.find_where(tried => tried.room is none) is some(i) {
    suffix: Text = if nights.size > 1 { " ({nights[i].name})" } else { "" }
    return Tried { ..tries[i], verdict: tries[i].verdict + suffix }
  }

  tries.sorted_by(tried => tried.room else 0.0)[0]
}

fn roomiest_first(tried: [Tried]) -> List<Tried> {
  tried.filter(spot => spot.room is not none).sorted_by(spot => -(spot.room else 0.0))
}

fn advice(spot: Tried, has_scope: Bool) -> Text {
  if has_scope { "{spot.place}, on {spot.chain_m.to_fixed(1)} m of chain" } else { spot.place }
}

fn position(east: F64, north: F64) -> Position {
  Position {
    east: (east * 1000.0).round().to_int_clamped(),
    north: (north * 1000.0).round().to_int_clamped(),
  }
}

// The scenario has to have at least one boat.
pub fn lines(given: Scenario, showing: Int = 0) -> List<Text> {
  var nights: List<Run> = [run(given, "forecast", Night(given.seabed, given.weather))]
  for what_if in given.what_ifs {
    changed = what_if.night(given.seabed, given.weather) catch _ { panic("it's out of range") }
    nights.push(run(given, what_if.name, changed))
  }

  (night, fleet) = (nights[showing].night, nights[showing].fleet)
  last = night.frames.size - 1
  var found: List<Text> = [
    if showing == 0 { given.title } else { "{given.title} ({nights[showing].name})" },
    "{clock(night, 0)} to {clock(night, last)}, in frames 0 to {last}, 2s apart",
  ]
  found += section(
    "Boats",
    "boat chain farthest out most pull hold least under keel",
    fleet.map(track => boat_line(night, track)),
  )
  found += section(
    "Close approaches (hulls under {given.close_m} m apart)",
    "boat neighbor frames time closest",
    approach_lines(night, fleet, given.close_m),
  )
  found += section(
    "Dragging and grounding",
    "boat what frames time",
    fleet.flat_map(track => trouble_lines(night, track)),
  )

  if nights.size > 1 {
    found += section(
      "Trouble in any night",
      "boat what nights",
      any_night_lines(nights, given.close_m),
    )
  }

  newcomer = given.newcomer else return found
  listed = newcomer.spots.map(spot => position(spot.east, spot.north))
  tries = (if listed.is_empty() { spots.grid(given.seabed) } else { listed }).map(spot => {
    boat = model.with_fixed_chain(given, newcomer.boat.value, spot)
    nights.map(
      one => try_spot(one.night, one.fleet, given.close_m, simulate(one.night, boat, spot))
    )
  })

  tried = tries.map(spot => combined(spot, nights))
  clear = roomiest_first(tried)
  count: Text = if nights.size > 1 { ", in {nights.size} nights" } else { "" }
  shown = if listed.is_empty() { clear.first_items(5) } else { tried[..] }
  found += section(
    "Spots for {newcomer.boat.value.name} ({clear.size} clear of {tried.size} tried{count})",
    "spot verdict",
    shown.map(spot => "{spot.place} {spot.verdict}"),
  )
  has_scope = newcomer.boat.value.scope is not none
  found.push(
    if clear.first() is some(best) {
      "Suggested spot: {advice(best, has_scope)}"
    } else {
      "No spot can be suggested."
    }
  )
  if nights.size > 1 {
    alone = roomiest_first(tries.map(spot => spot[0])).map(spot => advice(spot, has_scope))
    found.push("On the forecast alone: {alone.first() else "none"}")
  }

  found
}
