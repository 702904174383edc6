// Puts a review into words and tables.

import unicode
import ./cells { Density }
import ./clock { Tick }
import ./faults { Fault }
import ./plan { Group, Plan }
import ./release { Release }
import ./review { Review }
import ./schedule { Obstacle, Unplaced }

pub fn full(plan: Plan, review: Review) -> Text {
  claim review.is_acceptable or result.ends_with("\nNOT ACCEPTABLE\n")

  sections: List<Text> = [
    release_times(plan, review),
    unplaced_groups(plan, review),
    peak_densities(plan, review),
    unshaded_waiting(plan, review),
    findings(plan, review),
  ]

  sections.filter(section => not section.is_empty()).join("\n") + "\n{verdict(review)}\n"
}

// One row for each named schedule. Each figure is the worst of its runs.
pub fn comparison(plan: Plan, reviews: [(Text, Review)]) -> Text {
  var rows: List<List<Text>> = [
    ["Schedule", "Unplaced", "Peak density", "Spread", "Unshaded wait", "All out", "Verdict"],
  ]

  for (name, review) in reviews { rows.push(comparison_row(plan, name, review)) }
  runs = reviews[0].1.runs.map(run => run_title(plan, run.closed)).join(", ")
  "Each figure is the worst of: {runs}. The density limit is {density(plan.density_limit)} per m².\n"
    + unicode.format_table(rows, [:left, :right, :left, :right, :right])
}

fn comparison_row(plan: Plan, name: Str, review: Review) -> List<Text> {
  var peak = 0, densest = "", spread = 0, wait = 0, end = 0, is_everyone_out = true
  for run in review.runs {
    for place, here in faults.place_peaks(plan, run.crowd) {
      if here.density > peak {
        peak = here.density
        densest = " ({plan.places[place].name})"
      }
    }

    for party in run.crowd.parties {
      spread = max(spread, party.spread(run.crowd.tick))
      if party.last_out is some(tick) { end = max(end, tick) } else { is_everyone_out = false }
    }

    wait = max(wait, run.crowd.unshaded_wait())
  }

  [
    name,
    "{review.schedule.unplaced_count()}",
    density(peak) + densest,
    minutes(spread),
    person_minutes(wait),
    time_or_never(if is_everyone_out { end } else { none }),
    verdict(review),
  ]
}

fn verdict(review: Review) -> Str {
  if review.is_acceptable { "ACCEPTABLE" } else { "NOT ACCEPTABLE" }
}

fn release_times(plan: Plan, review: Review) -> Text {
  has_pace = review.schedule.has_pace()
  var columns: List<(Text, unicode.Align)> = [
    ("Group", :left),
    ("People", :right),
    ("Window", :left),
    ("Release", :left),
  ]
  if has_pace { columns.push(("Pace", :right)) }
  columns += [
    ("Delay", :right),
    ("Route", :left),
    ("All out", :left),
    ("Spread", :right),
    ("Unshaded wait", :right),
  ]

  var rows: List<List<Text>> = [columns.map(((title, _)) => title)]
  for at, group in plan.groups {
    var row: List<Text> = [group.name, group.size.with_commas(), window(group)]
    if review.schedule.slots[at] is :released(release) {
      party = review.runs[0].crowd.parties[at]
      row.push(clock.format(release.minute))
      if has_pace { row.push(pace_of(release)) }

      row += [
        "{release.minute - group.earliest} min",
        plan.routes[party.route else panic("with every exit open, a group has a route")].name,
        time_or_never(party.last_out),
        minutes(party.spread(review.runs[0].crowd.tick)),
        "{minutes(party.average_unshaded_wait())} each",
      ]
    } else {
      row.push("unplaced")
    }

    rows.push(row)
  }

  "Release times, with all exits open\n"
    + unicode.format_table(rows, columns.map(((_, align)) => align))
}

fn unplaced_groups(plan: Plan, review: Review) -> Text {
  if review.schedule.unplaced_count() == 0 { return "" }
  var text = "Unplaced groups (left out of the figures, so keep them out of the waiting areas)\n"
  for at, group in plan.groups {
    if review.schedule.slots[at] is :unplaced(reason) {
      text.add("{group.name}: {why_unplaced(plan, group, reason)}.\n")
    }
  }

  text
}

fn why_unplaced(plan: Plan, group: Group, reason: Unplaced) -> Text {
  match reason {
    :untried => panic("the planner goes on until it has tried every group")
    :no_time_given => "the schedule gives it no time"
    :outside_window(minute) => "{clock.format(minute)} is outside its window, {window(group)}"
    :during_prayer(minute, prayer) => "{clock.format(minute)} is during {plan.prayers[prayer].name}"
    :window_in_prayer => "its whole window is during prayer"
    :no_safe_time(first, slowest) => {
      var text =
        "no time in its window works. With a release at {clock.format(first.release.minute)}"
          + describe_obstacle(plan, first)
      if slowest is some(paced) {
        text += ". At {pace_of(paced.release)}" + describe_obstacle(plan, paced)
      }

      text
    }
  }
}

// Ends a sentence that has said which release was tried.
fn describe_obstacle(plan: Plan, obstacle: Obstacle) -> Text {
  closure = if obstacle.closed is some(exit) { " and {plan.exits[exit]} closed" } else { "" }
  "{closure}, {describe(plan, obstacle.fault)}"
}

fn peak_densities(plan: Plan, review: Review) -> Text {
  var rows: List<List<Text>> = [header(plan, review, "Place")]
  columns = review.runs.map(run => faults.place_peaks(plan, run.crowd))
  for at, place in plan.places {
    var row: List<Text> = [place.name]
    for peaks in columns { row.push(peak_cell(plan, peaks[at])) }
    rows.push(row)
  }

  "Peak density, in people per m² (limit {density(plan.density_limit)})\n"
    + unicode.format_table(rows, [])
}

// The top row of a table that has a column for each run.
fn header(plan: Plan, review: Review, first: Str) -> List<Text> {
  var row: List<Text> = [first]
  for run in review.runs { row.push(run_title(plan, run.closed)) }
  row
}

fn run_title(plan: Plan, closed: Size?) -> Text {
  if closed is some(exit) { "{plan.exits[exit]} closed" } else { "All exits open" }
}

fn peak_cell(plan: Plan, peak: faults.PlacePeak) -> Text {
  if peak.density == 0 { return "empty" }
  mark = if peak.density > plan.density_limit { " OVER" } else { "" }
  "{density(peak.density)} at {clock.format_tick(peak.tick)}{mark}"
}

fn unshaded_waiting(plan: Plan, review: Review) -> Text {
  var total: List<Text> = ["Everyone, added up"], worst: List<Text> = ["Worst group's average"]
  for run in review.runs {
    total.push(person_minutes(run.crowd.unshaded_wait()))
    longest = run.crowd.parties.map(party => party.average_unshaded_wait()).max()
    worst.push(minutes(longest else panic("a plan has groups")))
  }

  "Waiting without shade\n" + unicode.format_table([header(plan, review, ""), total, worst], [])
}

fn findings(plan: Plan, review: Review) -> Text {
  total = plan.groups.sum(group => group.size)
  var text = ""
  for run in review.runs {
    out = run.crowd.parties.sum(party => party.out)
    text.add("{run_title(plan, run.closed)}: {out.with_commas()} of {people(total)} out.\n")
    for fault in run.faults { text.add("  {describe(plan, fault)}.\n") }
  }

  if review.runs.size == 1 {
    text.add("Not retested with an exit closed, as there's only one.\n")
  }

  text
}

fn describe(plan: Plan, fault: Fault) -> Text {
  match fault {
    :crowded(place, peak) =>
      "{plan.places[place].name} is over the limit, with {density(peak.density)} per m² at "
        + clock.format_tick(peak.tick)
    :held_back(group) => "{plan.groups[group].name} can't set off on time, as the way is full"
    :still_leaving(group) =>
      "{plan.groups[group].name} is still leaving its waiting area when its window closes"
    :cut_by_prayer(group) =>
      "{plan.groups[group].name} is cut in two by a prayer in its waiting area"
    :spread_out(group) => "{plan.groups[group].name} is more spread out than the plan allows"
    :stranded(group) => "{plan.groups[group].name} has no route to an open exit"
    :gridlocked(group, left) => "{plan.groups[group].name} has {people(left)} stuck in gridlock"
  }
}

fn window(group: Group) -> Text {
  "{clock.format(group.earliest)}-{clock.format(group.latest)}"
}

fn pace_of(release: Release) -> Text {
  if release.pace is some(pace) { "{pace.with_commas()}/min" } else { "free" }
}

fn time_or_never(tick: Tick?) -> Text { tick.map(at => clock.format_tick(at)) else "never" }

// Both of these round up, so that a wait is never shown as none.
fn minutes(ticks: Int) -> Text {
  tenths = (ticks * 10).ceil_div(clock.ticks_per_minute)
  "{tenths / 10}.{tenths % 10} min"
}

fn person_minutes(ticks: Int) -> Text {
  "{ticks.ceil_div(clock.ticks_per_minute).with_commas()} person-min"
}

fn density(value: Density) -> Text { "{value / 100}.{(value % 100).zero_pad(2)}" }

fn people(count: Int) -> Text { count.with_noun("person", "people") }
