// Writes a plan as a work sheet for the crew. A long sheet comes in pages, which can be written in
// any order and on any core.
import parallel
import unicode
import ./figures { add_fixed, put_price }
import ./job { Direction, Job, Money }
import ./plan { Plan }
import ./route { long_route }
import ./search { Outcome }
import ./setup { Item, Kit, Pull, equips }
import ./sheet { Sheet }
import ./table { Tables }

// About this many bytes make a page, which then stays in the cache until it has been printed.
const page_size = 1 << 17

// Each page holds some of the pulls, which are counted in the order that the crew does them.
pub type Page =
  | whole  // The sheet is short, or no setup passes.
  | equipment(start: Size, end: Size)
  | readings(start: Size, end: Size)
  | ending

// What all of a sheet's pages have to agree on.
pub type Layout {
  pub readonly pages: List<Page>,
  opening: Text = "",
  ending: Text = "",
  name_width: Size = 0,
  price_width: Size = 0,
  frictions: List<Text> = [],
}

pub fn Layout.new(job: Job, plan: Plan, bytes_a_page: Size = page_size) -> Layout {
  sheet = plan.sheet else return Layout { pages: [:whole] }
  count = sheet.pulls.size
  (widths, (headline, bend)) = if job.route.size() < long_route {
    (equipment_widths(job, sheet), (headline(job, sheet), most_stressed_bend(job, sheet)))
  } else {
    parallel.both_complete(
      () => equipment_widths(job, sheet),
      () => parallel.both_complete(
        () => headline(job, sheet),
        () => most_stressed_bend(job, sheet),
      ),
    )
  }

  ending = "\n{bend}\n{ways(job, plan)}"
  var pages: List<Page> = [:whole]
  (equipment_bytes, readings_bytes) =
    (2 * (12 + widths.0 + widths.1), 55 * (job.frictions.size + 2))
  if count * (equipment_bytes + readings_bytes) > bytes_a_page {
    pages = spans(count, bytes_a_page / equipment_bytes)
        .map(((start, end)) => Page.equipment(start, end))
      + spans(count, bytes_a_page / readings_bytes).map(((start, end)) => Page.readings(start, end))
      + [Page.ending]
  }

  Layout {
    pages,
    opening: "{headline}\n{cable_block(job)}",
    ending,
    name_width: widths.0,
    price_width: widths.1,
    frictions: List.filled_by(job.frictions.size, at => "{job.supplied_friction(at)}"),
  }
}

fn spans(count: Size, size: Size) -> List<(Size, Size)> {
  step = max(size, 1)
  List.filled_by(count.ceil_div(step), at => (at * step, min((at + 1) * step, count)))
}

pub fn Layout.write(self, edit out: List<u8>, job: Job, plan: Plan, page: Page) {
  sheet = plan.sheet
    else return out.append(concat(["No setup passes. Don't pull this cable.\n\n", ways(job, plan)]))
  match page {
    :whole => for part in [
      Page.equipment(0, sheet.pulls.size),
      :readings(0, sheet.pulls.size),
      :ending,
    ] {
      @write(edit out, job, plan, part)
    }
    :equipment(start, end) => {
      out.reserve_exact(page_size + page_size / 4)
      if start == 0 { out.extend("{@opening}Equipment\n") }
      for done in start..end {
        kit = kit_of(job, sheet.pulls[position(sheet, done)])
        @add_item(edit out, job, kit.feed)
        @add_item(edit out, job, kit.winch)
      }
    }
    :readings(start, end) => {
      out.reserve_exact(page_size + page_size / 4)
      var tables = Tables(@frictions)
      for done in start..end {
        if done + 4 < end { sheet.readings(position(sheet, done + 4)).prefetch() }
        add_pull(edit out, edit tables, job, sheet, done)
      }
    }
    :ending => out.extend(@ending)
  }
}

// Returns where the sheet has the pull that the crew does after `done` others.
fn position(sheet: Sheet, done: Size) -> Size {
  if sheet.direction is :forward { done } else { sheet.pulls.size - 1 - done }
}

inline fn kit_of(job: Job, pull: Pull) -> Kit {
  claim equips(job, pull, result)

  pull.kit(job) catch _ { panic("the sheet has checked access") }
}

// Returns a name as a table shows it, without marks of direction, and its width in a terminal.
fn foreign_cell(name: [u8]) -> (Text, Size) {
  cell = name.utf8_lossy().replace("\u{200e}", "").replace("\u{200f}", "").replace("\u{61c}", "")
  width = unicode.display_width(cell)
  (cell, width)
}

// Returns the widths of the names and of the prices.
fn equipment_widths(job: Job, sheet: Sheet) -> (Size, Size) {
  var name_width: Size = 0, dearest: Money = 0
  for at, pull in sheet.pulls {
    kit = kit_of(job, pull)
    dearest = max(dearest, max(kit.feed.price, kit.winch.price))
    for joint in if at == 0 { [pull.start, pull.end] } else { [pull.end, pull.end] } {
      place = job.route.name(joint)

      // No name is wider than it has bytes.
      if place.size <= name_width { continue }
      name_width =
        max(name_width, if place.is_ascii() { place.size } else { foreign_cell(place).1 })
    }
  }

  (name_width, dearest.text().with_commas().size)
}

inline fn Layout.add_item(self, edit out: List<u8>, job: Job, item: Item) {
  out.extend(match item.equipment {
    :reel => "  reel   "
    :winch => "  winch  "
    :box => "  box    "
  })

  place = job.route.name(item.joint)
  var width: Size = place.size
  if place.is_ascii() {
    out.extend(place)
  } else {
    (cell, cell_width) = foreign_cell(place)
    out.extend(cell)
    width = cell_width
  }

  out.grow_by(@name_width - width + 2 + @price_width, ' ')
  end = out.size
  put_price(edit out, end, item.price)
  out.push('\n')
}

fn add_pull(edit out: List<u8>, edit tables: Tables, job: Job, sheet: Sheet, done: Size) {
  readings = sheet.readings(position(sheet, done))
  pull = readings.haul.pull
  out.extend("\nPull ")
  out.extend_number(done + 1, 10)
  out.extend(": ")
  out.extend(job.route.name(pull.feed_joint()))
  out.extend(" to ")
  out.extend(job.route.name(pull.winch_joint()))
  out.extend(", ")
  add_fixed(edit out, job.route.length(2 * pull.start, 2 * pull.end))
  out.push(' ')
  out.extend(job.units.length)
  out.push('\n')

  tables.add(edit out, job, readings)
  if readings.haul.is_braked() {
    out.extend("  The cable can run away. Hold it back at ")
    out.extend(job.route.name(pull.feed_joint()))
    out.extend(" with ")
    add_fixed(edit out, readings.haul.brake)
    out.push(' ')
    out.extend(job.units.force)
    out.extend(" throughout.\n  Brake no harder, since every bend multiplies that too.\n")
  }
}

fn ways(job: Job, plan: Plan) -> Text {
  "Each way\n"
    + "  {span(job, Pull.whole(job, :forward))}: {verdict(job, plan.forward)}\n"
    + "  {span(job, Pull.whole(job, :backward))}: {verdict(job, plan.backward)}\n"
}

fn name(job: Job, joint: Int) -> Str { job.route.name(joint).utf8() else panic("a name is UTF-8") }

fn span(job: Job, pull: Pull) -> Text {
  "{name(job, pull.feed_joint())} to {name(job, pull.winch_joint())}"
}

// Returns the length of the sections `start..end`.
fn length(job: Job, start: Int, end: Int) -> Text {
  "{job.route.length(start, end).to_fixed(1)} {job.units.length}"
}

fn force(job: Job, tension: F64) -> Text { "{tension.to_fixed(1)} {job.units.force}" }

fn percent(part: F64, limit: F64) -> Text { "{(100.0 * part / limit).to_fixed(1)}%" }

fn price_tag(boxes: Int, cost: Money) -> Text {
  "{boxes.with_noun("box", "boxes")}, cost {cost.text().with_commas()}"
}

fn describe(job: Job, section: Int) -> Text {
  stretch = section / 2
  :bend(bend) =
    job.route.shape(section) else return "the run on line {job.route.line(stretch, :run)}"
  line = job.route.line(stretch, :bend)
  "the {bend.angle.text().without_trailing_zeros()}° bend on line {line}"
}

fn headline(job: Job, sheet: Sheet) -> Text {
  whole = Pull.whole(job, sheet.direction)
  "Feed the cable in at {name(job, whole.feed_joint())}, "
    + "and pull it toward {name(job, whole.winch_joint())}.\n"
    + "{length(job, 0, whole.sections())}, {sheet.pulls.size.with_noun("pull", "pulls")}, "
    + "{price_tag(sheet.pulls.size - 1, sheet.cost)}\n"
}

// This is empty unless the job has `conductors`.
fn cable_block(job: Job) -> Text {
  wires = job.conductors?.wires else return ""
  ground = if wires.ground is none { "" } else { " and a ground" }
  "Cable\n"
    + "  {wires.lay.conductors.with_noun("conductor", "conductors")}{ground}, {wires.lay.name}\n"
    + "  ratio {wires.ratio()}, fill {wires.fill()}%, "
    + "weight correction {wires.correction().to_fixed(3)}\n"
    + "  tension limit {force(job, job.cable.max_tension)}\n\n"
}

fn most_stressed_bend(job: Job, sheet: Sheet) -> Text {
  crush = sheet.most_stressed_bend() else return "Most stressed bend\n  none: there are no bends\n"
  whole = Pull.whole(job, sheet.direction)
  approach = match sheet.direction {
    :forward => length(job, 0, 2 * crush.stretch)
    :backward => length(job, 2 * crush.stretch + 1, whole.sections())
  }

  // The crush is the whole bundle's, as are the friction and the limit that go with it.
  share = if job.conductors is some(entered) { entered.wires.crushing_share() } else { 1.0 }
  at = job.frictions.find_where(friction => friction == crush.friction)
    else panic("the sheet has only the job's frictions")
  "Most stressed bend\n"
    + "  {describe(job, 2 * crush.stretch)}, "
    + "{approach} from {name(job, whole.feed_joint())}\n"
    + "  {force(job, share * crush.sidewall)}/{job.units.length} "
    + "at friction {job.supplied_friction(at)}, "
    + "{percent(crush.sidewall, job.cable.max_sidewall)} of the crushing limit\n"
}

fn verdict(job: Job, outcome: Outcome) -> Text {
  match outcome {
    :passes(_, rank) => price_tag(rank.boxes, rank.cost)
    :no_access(lack) => "the {lack.equipment.name} can't stand at {name(job, lack.joint)}"
    :stuck(section) => "no allowed boxes get the cable through {describe(job, section)}"
    :too_full(wires) =>
      "the conduit is {wires.fill()}% full, and {wires.allowed_fill()}% is allowed"
    :can_jam(wires, section) => {
      "at ratio {wires.ratio()}, the conductors can jam in {describe(job, section)}"
    }
  }
}
