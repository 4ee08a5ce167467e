// Writes the outcome for the engineer.
import ./existing { Verdict }
import ./feed_paths
import ./grid { Cell }
import ./hot_spot
import ./planner { Answer, NoPlan }
import ./riser { Riser }
import ./spans { Span }
import ./supply { Supply, Zone }
import ./trial { Trial }

// Says whether the text is an entry for each of the trial's risers, in order, and nothing else.
spec fn lists_risers(lines: [u8], trial: Trial) -> Bool {
  any listing: Listing {
    has_entries(listing.entries, trial.risers) and lines == listing.entries.join("")
  }
}

spec data Listing { entries: List<Text> }

spec fn has_entries(entries: [Text], risers: [Riser]) -> Bool {
  entries.size == risers.size
    and every index, riser in risers { is_entry_for(entries[index], riser) }
}

// Says whether the entry begins with the riser's seat and size.
spec fn is_entry_for(entry: [u8], riser: Riser) -> Bool {
  opaque
  (seat, size) = (riser.seat, riser.size)
  entry.starts_with(
    "  on cell [{seat.x}, {seat.y}, {seat.z}]: "
      + "{size.diameter_mm} mm wide and {size.height_mm} mm high, "
  )
}

pub fn text(answer: Answer) -> Text {
  claim result.starts_with("Plan:") == (answer.outcome is :planned(_))
  claim if answer.outcome is :planned(trial) {
    heading = "Plan: every cell is fed, by {trial.risers.size.with_noun("riser")}.\n"
      + verdict_line(answer.verdict)
    ending = yield_line(trial)
    result.starts_with(heading)
      and result.ends_with(ending)
      and lists_risers(result.bytes[heading.size..result.size - ending.size], trial)
  }

  claim if answer.outcome is :stuck(no_plan) {
    result.starts_with("No plan: every allowed layout was tried") == no_plan.has_swept
  }

  claim if answer.outcome is :stuck(no_plan) {
    result.starts_with(no_plan_line(no_plan) + verdict_line(answer.verdict))
  }

  claim if answer.outcome is :stuck(no_plan) and no_plan.findings.best.supply is some(supply) {
    result.ends_with(list_shortfalls(supply))
  }

  match answer.outcome {
    :planned(trial) => {
      "Plan: every cell is fed, by {count_risers(trial)}.\n{verdict_line(answer.verdict)}"
        + "{list_risers(trial)}{yield_line(trial)}"
    }
    :stuck(no_plan) => no_plan_text(no_plan, answer.verdict)
  }
}

// These lines come last in any report.
pub fn warnings(spans: [Span]) -> Text {
  claim result.is_empty() == spans.is_empty()

  if spans.is_empty() { return "" }
  lines = spans.map(span => {
    "Warning: the {span.length_mm()} mm from {span.axis.name} = {span.from_mm} to {span.to_mm} "
      + "is meshed as {span.meshed_mm} mm.\n"
  })

  lines.join("") + "Check this answer with a smaller cell_mm.\n"
}

fn verdict_line(verdict: Verdict?) -> Text {
  claim result.is_empty() == (verdict is none)
  claim (result == "The existing risers are kept.\n") == (verdict == :kept)
  claim (result == "The existing risers miss the margin.\n") == (verdict == :missed_margin)

  known = verdict else return ""
  match known {
    :kept => "The existing risers are kept.\n"
    :missed_margin => "The existing risers miss the margin.\n"
    :unfed(count) => "The existing risers leave {count.with_noun("cell")} unfed.\n"
  }
}

fn no_plan_line(no_plan: NoPlan) -> Text {
  runs = no_plan.simulation_count.with_noun("simulation", "simulations")
  if no_plan.has_swept {
    "No plan: every allowed layout was tried, in {runs}.\n"
  } else {
    "No plan found in {runs}. A higher --sweep would try every layout.\n"
  }
}

fn no_plan_text(no_plan: NoPlan, verdict: Verdict?) -> Text {
  claim result.starts_with(
    if no_plan.has_swept { "No plan: every allowed layout was tried" } else { "No plan found" }
  )

  claim result.starts_with(no_plan_line(no_plan) + verdict_line(verdict))

  // A hot spot has only cells that are cut off, and is out of reach just if no trial fed it.
  claim before list_spots(heading, spots, _) {
    every spot in spots {
      spot.is_among(no_plan.findings.best.cut_off)
        and (heading == "Hot spots that no allowed riser reached:")
          == not no_plan.findings.has_fed(spot.cells)
    }
  }

  // No cell that's cut off is left out of the hot spots.
  claim every cell in no_plan.findings.best.cut_off {
    any list_spots(_, spots, _) returned _ {
      any spot in spots { spot.cells.has(cell) }
    }
  }

  best = no_plan.findings.best
  var lines = no_plan_line(no_plan) + verdict_line(verdict)
  if not no_plan.has_candidates { lines.add("No riser fits on an allowed cell.\n") }
  if no_plan.missed_top_mm is some(top_mm) {
    lines.add("Risers that don't reach the top of the part, at {top_mm} mm, were left out.\n")
  }

  lines.add("The best layout has {count_risers(best)}.\n{list_risers(best)}")

  spots = hot_spot.hot_spots(best.cut_off, best.times)
  unreached = spots.filter(spot => not no_plan.findings.has_reached(spot))
  reached = spots.filter(spot => no_plan.findings.has_reached(spot))
  lines.add(list_spots("Hot spots that no allowed riser reached:", unreached, best))
  lines.add(list_spots("Hot spots that were fed only by giving up other cells:", reached, best))
  if best.supply is some(supply) { lines.add(list_shortfalls(supply)) }
  lines
}

fn list_shortfalls(supply: Supply) -> Text {
  claim result.starts_with("Too far") == not supply.too_far.is_empty()
  claim if supply.farthest() is some(link) {
    result.starts_with(
      "Too far from a riser: {supply.too_far.size.with_noun("cell")}. "
        + "The farthest is cell [{link.cell.x}, {link.cell.y}, {link.cell.z}], at {link.distance_mm} mm.\n"
    )
  }

  var lines = ""
  if supply.farthest() is some(link) {
    lines.add("Too far from a riser: {supply.too_far.size.with_noun("cell")}. ")
    lines.add("The farthest is {link.cell.label()}, at {link.distance_mm} mm.\n")
  }

  short = supply.short_count()
  if short > 0 { lines.add("Short of metal: {short.with_noun("cell")}.\n") }
  lines
}

fn yield_line(trial: Trial) -> Text {
  if trial.supply is some(supply) { "Yield: {supply.yield_percent}%.\n" } else { "" }
}

fn list_spots(heading: Str, spots: [hot_spot.HotSpot], trial: Trial) -> Text {
  if spots.is_empty() { return "" }
  var lines = "{heading}\n"
  for spot in spots {
    lines.add("  {spot.peak.label()} freezes at {seconds(trial.times.at(spot.peak))}, ")
    lines.add("with {spot.cells.size.with_noun("cell", "cells")} cut off\n")
  }

  lines
}

fn count_risers(trial: Trial) -> Text { trial.risers.size.with_noun("riser", "risers") }

fn list_risers(trial: Trial) -> Text {
  claim lists_risers(result, trial)

  entries = List.filled_by(trial.risers.size, index => riser_entry(trial, index))
  entries.join("")
}

fn riser_entry(trial: Trial, index: Size) -> Text {
  claim is_entry_for(result, trial.risers[index])

  (riser, time) = (trial.risers[index], trial.times.risers[index])

  // A path's times never decrease, so nothing that a riser feeds freezes after its neck.
  neck_time = riser.neck.map(cell => trial.times.at(cell)).max() else panic("a neck has its seat")
  var lines = "  on {riser.seat.label()}: {riser.size.diameter_mm} mm wide and "
  lines.add("{riser.size.height_mm} mm high, freezes at {seconds(time)}, ")
  lines.add("{seconds(time - neck_time)} after the last cell it feeds\n")
  lines.add("    neck: {neck_rows(riser)}\n")
  if trial.supply is some(supply) { lines.add(zone_line(supply.zones[index])) }
  lines
}

fn zone_line(zone: Zone) -> Text {
  reach_mm = zone.links.map(link => link.distance_mm).max() else panic("a zone has its neck")
  "    zone: {zone.links.size.with_noun("cell")}, up to {reach_mm} mm away, "
    + "with metal for {zone.capacity.with_noun("cell")}\n"
}

// Lists the neck as runs of cells along x, as in "[2-4, 1] [3, 2]".
fn neck_rows(riser: Riser) -> Text {
  var runs = List<Text>()
  for first in riser.neck {
    if riser.neck.has(Cell { ..first, x: first.x - 1 }) { continue }
    var last_x = first.x
    while riser.neck.has(Cell { ..first, x: last_x + 1 }) { last_x += 1 }
    runs.push(
      if last_x == first.x { "[{first.x}, {first.y}]" } else { "[{first.x}-{last_x}, {first.y}]" }
    )
  }

  runs.join(" ")
}

fn seconds(time: F64) -> Text { "{time.to_fixed(1)} s" }
