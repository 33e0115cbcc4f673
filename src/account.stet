// The supervisor's running account: where the time has gone, and what's holding things up.
import unicode
import /share/field { Place, meters }
import ./harvest { Duty, Harvest }
import ./reach { is_too_far }
import ./robot { Robot }
import ./task { Task }
import ./timesheet { Activity, activity }

pub fn account(harvest: Harvest) -> Text {
  var text = "The account so far:\n{time_table(harvest)}"
  left = harvest.crop.rows.filter(crop => not crop.unpicked.is_empty())
  text.add("Left to pick: {meters(left.sum(crop => crop.length_left()))}")
  text.add(" in {left.size.with_noun("row", "rows")}.\n")
  for robot in harvest.robots() {
    if robot.is_stuck { text.add("{sticking(robot)}\n") }
    if robot.contact is :silent { text.add("{silence(robot)}\n") }
  }

  for dock in harvest.field.closed_docks.sorted() {
    if harvest.field.has_dock(dock) { text.add("{closure(dock)}\n") }
  }

  // A command that was typed in this round may have opened another, or had the robot taken away.
  for index, robot in harvest.robots() {
    dock = harvest.duties[index].dead_dock else continue
    if harvest.field.is_last_open(dock) and robot.place() == :dock(dock) {
      text.add("Dock {dock}, the last that's open, is still doing nothing for {robot.name}.\n")
    }
  }

  for crop in left {
    if is_too_far(crop, harvest.robots()) {
      text.add("What's left of row {crop.row.number} is too far for any robot's battery.\n")
    }
  }

  text
}

fn time_table(harvest: Harvest) -> Text {
  var header: List<Text> = ["robot"], totals: List<Text> = ["all"]
  for heading in Activity.all {
    var total = 0s
    for duty in harvest.duties { total += duty.timesheet.spent(heading) }
    header.push(copy heading.name)
    totals.push(clock_time(total))
  }

  header.append(["picked", "battery", "tray", "mWh/m", "now"])
  totals.push(meters(harvest.duties.sum(duty => duty.picked)))

  var rows: List<List<Text>> = [header]
  for index, robot in harvest.robots() { rows.push(cells(robot, harvest.duties[index])) }
  rows.push(totals)

  // The first and last columns hold words, and those between them hold numbers.
  numbers = List.filled(header.size - 2, unicode.Align.right)
  unicode.format_table(rows, [unicode.Align.left] + numbers + [unicode.Align.left])
}

fn cells(robot: Robot, duty: Duty) -> List<Text> {
  var row: List<Text> = [robot.name]
  for heading in Activity.all { row.push(clock_time(duty.timesheet.spent(heading))) }
  row.push(meters(duty.picked))
  row.push(robot.reading.map(r => "{r.charge * 100 / r.capacity}%") else "-")
  row.push(robot.reading.map(r => "{r.tray}%") else "-")
  row.push("{robot.driving.rate}/{robot.picking.rate}")
  row.push(status(robot))
  row
}

fn status(robot: Robot) -> Text {
  if robot.contact is :removed { return "off the field" }
  place = robot.place() else return "not heard yet"
  if robot.contact is :silent { return "silent, {place.describe()}" }
  "{activity(robot).name}, {place.describe()}"
}

type Area = row(Int) | dock(Int) | everywhere

fn Area.describe(self) -> Text {
  match self {
    :row(number) => "row {number}"
    :dock(number) => "dock {number}"
    :everywhere => "every row and dock"
  }
}

// What a robot keeps others out of. `sent_to` is none if that's where it stands.
data Blocked { stands_in: Area?, sent_to: Area? }

fn blocked_by(place: Place, task: Task) -> Blocked {
  stands_in: Area? = match place {
    :row(row, _) => :row(row.number)
    :dock(dock) => :dock(dock)
    :yard | :headland(_) => none
  }

  sent_to: Area? = match task {
    :pick(job) => :row(job.row.number)
    :leave_row(row, _) => :row(row.number)
    :dock(dock) => :dock(dock)
    :unknown => :everywhere
    :idle | :go_to_yard => none
  }

  Blocked { stands_in, sent_to: if sent_to == stands_in { none } else { sent_to } }
}

// Says where to look for a silent robot, and what it's keeping others out of.
pub fn silence(robot: Robot) -> Text {
  place = robot.place()
    else return "{robot.name} has never answered. It blocks every row and dock until it's found."

  Blocked { stands_in, sent_to } = blocked_by(place, robot.task)
  last_seen = "{robot.name} is silent, and was last heard from {place.describe()}."
  if sent_to == :everywhere {
    return "{last_seen} It may be anywhere, and blocks every row and dock until it's found."
  }

  rows_first = [stands_in, sent_to].filter_map(area => area).sorted_by(area => area is :dock(_))
  if rows_first.is_empty() { return last_seen }
  names = rows_first.map(area => area.describe())
  "{last_seen} It blocks {names.join(" and ")} until it's found."
}

// Says where a stuck robot is, and what it's keeping others out of.
pub fn sticking(robot: Robot) -> Text {
  place = robot.known().place
  Blocked { stands_in, sent_to } = blocked_by(place, robot.task)
  var blocked = List<Text>()
  if stands_in is some(area) { blocked.push("{area.describe()} until it's freed") }
  if sent_to is some(area) { blocked.push("{area.describe()} until it confirms the stop") }
  if blocked.is_empty() { blocked.push("no row or dock") }
  "{robot.name} is stuck at {place.describe()}. It blocks {blocked.join(", and ")}."
}

pub fn closure(dock: Int) -> Text { "Dock {dock} is closed, until you type `open dock {dock}`." }

fn clock_time(time: Duration) -> Text {
  seconds = time.seconds()
  "{seconds / 3600}:{(seconds / 60 % 60).zero_pad(2)}:{(seconds % 60).zero_pad(2)}"
}
