// Writes a plan as a work sheet for the crew.
import unicode
import ./job { Direction, Job, Money, Shape }
import ./plan { Plan }
import ./search { Outcome }
import ./setup { Pull }
import ./sheet { Sheet }

pub fn text(job: Job, plan: Plan) -> Text {
  ways = "Each way\n"
    + "  {span(job, whole(job, :forward))}: {verdict(job, plan.forward)}\n"
    + "  {span(job, whole(job, :backward))}: {verdict(job, plan.backward)}\n"
  sheet = plan.sheet else return "No setup passes. Don't pull this cable.\n\n{ways}"

  forward = List.filled_by(sheet.pulls.size, at => at)
  order = if sheet.direction is :forward { forward } else { forward.reversed() }
  var parts: List<Text> = [headline(job, sheet), equipment(job, order.map(at => sheet.pulls[at]))]
  for done, at in order { parts.push(readings(job, sheet, at, done + 1)) }
  parts.push(most_stressed_bend(job, sheet))
  parts.push(ways)
  parts.join("\n")
}

fn whole(job: Job, direction: Direction) -> Pull {
  Pull { start: 0, end: job.route.size(), direction }
}

fn name(job: Job, joint: Int) -> Str { job.route.name(joint).utf8() else panic("a name is UTF-8") }

fn span(job: Job, pull: Pull) -> Text {
  "{name(job, pull.feed_joint())} to {name(job, pull.winch_joint())}"
}

// Returns the length of the sections `start..end`.
fn length(job: Job, start: Int, end: Int) -> Text {
  var total = 0.0
  for section in start..end { total += job.route.shape(section).length() }
  "{total.to_fixed(1)} {job.units.length}"
}

fn force(job: Job, tension: F64) -> Text { "{tension.to_fixed(1)} {job.units.force}" }

fn percent(part: F64, limit: F64) -> Text { "{(100.0 * part / limit).to_fixed(1)}%" }

fn price_tag(boxes: Int, cost: Money) -> Text {
  "{boxes.with_noun("box", "boxes")}, cost {cost.text().with_commas()}"
}

fn describe(job: Job, section: Int) -> Text {
  stretch = section / 2
  :bend(bend) =
    job.route.shape(section) else return "the run on line {job.route.line(stretch, :run)}"
  line = job.route.line(stretch, :bend)
  "the {bend.angle.text().without_trailing_zeros()}° bend on line {line}"
}

fn indented(table: Str) -> Text { table.lines().map(line => "  {line}\n").join("") }

fn headline(job: Job, sheet: Sheet) -> Text {
  route = whole(job, sheet.direction)
  "Feed the cable in at {name(job, route.feed_joint())}, "
    + "and pull it toward {name(job, route.winch_joint())}.\n"
    + "{length(job, 0, route.sections())}, {sheet.pulls.size.with_noun("pull", "pulls")}, "
    + "{price_tag(sheet.pulls.size - 1, sheet.cost())}\n"
}

fn equipment(job: Job, pulls: [Pull]) -> Text {
  var rows = List<List<Text>>()
  for pull in pulls {
    kit = pull.kit(job) catch _ { panic("the sheet has checked access") }
    for item in [kit.feed, kit.winch] {
      rows.push([item.equipment.name, name(job, item.joint), item.price.text().with_commas()])
    }
  }

  "Equipment\n" + indented(unicode.format_table(rows, [:left, :left, :right]))
}

fn readings(job: Job, sheet: Sheet, at: Size, number: Int) -> Text {
  pull = sheet.pulls[at]
  all = List.filled_by(job.frictions.size, friction => sheet.reading(at, friction))
  var rows: List<List<Text>> = [["friction", "at feed", "winch reading", "highest", "of limit"]]
  for friction, reading in all {
    rows.push([
      "{job.frictions[friction]}",
      force(job, reading.feed),
      force(job, reading.winch),
      force(job, reading.highest),
      percent(reading.highest, job.cable.max_tension),
    ])
  }

  var out = "Pull {number}: {span(job, pull)}, {length(job, 2 * pull.start, 2 * pull.end)}\n"
  out.add(indented(unicode.format_table(rows, [:left, :right, :right, :right, :right])))

  braking = all.map(reading => reading.feed).max() else panic("a job has a friction")
  if braking > job.cable.back_tension {
    feed = name(job, pull.feed_joint())
    out.add("  The cable can run away. Holding it at {feed} may take {force(job, braking)}.\n")
    out.add("  Brake no harder than it needs, since every bend multiplies that too.\n")
  }

  out
}

fn most_stressed_bend(job: Job, sheet: Sheet) -> Text {
  crush = sheet.most_stressed_bend() else return "Most stressed bend\n  none: there are no bends\n"
  route = whole(job, sheet.direction)
  approach = match sheet.direction {
    :forward => length(job, 0, 2 * crush.stretch)
    :backward => length(job, 2 * crush.stretch + 1, route.sections())
  }

  "Most stressed bend\n"
    + "  {describe(job, 2 * crush.stretch)}, "
    + "{approach} from {name(job, route.feed_joint())}\n"
    + "  {force(job, crush.sidewall)}/{job.units.length} at friction {crush.friction}, "
    + "{percent(crush.sidewall, job.cable.max_sidewall)} of the crushing limit\n"
}

fn verdict(job: Job, outcome: Outcome) -> Text {
  match outcome {
    :passes(_, rank) => price_tag(rank.boxes, rank.cost)
    :no_access(lack) => "the {lack.equipment.name} can't stand at {name(job, lack.joint)}"
    :stuck(section) => "no allowed boxes get the cable through {describe(job, section)}"
  }
}
