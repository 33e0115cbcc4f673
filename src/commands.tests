import /share/wire { Order }
import ./planner
import ./report { Report }
import ./samples { harvest_with, long_round, moving, round, row_1, stopped, to_dock }

test "only a silent robot can be marked as found" {
  var harvest = harvest_with([:row(row_1, 500)])
  expect obey(edit harvest, "found ada") == "ada isn't silent, so nothing has changed."
  harvest.record([none], 10s, 10s)
  expect obey(edit harvest, "found eve") == "No robot has that name."
  expect obey(edit harvest, "found") == help and harvest.robots()[0].uses_row(1)
  expect obey(edit harvest, " found  ada ").starts_with("ada is off the field")
  expect not harvest.robots()[0].uses_row(1)
}

test "finish brings a picker home, and leaves the rest of its row" {
  var harvest = harvest_with([:yard])
  _ = planner.plan(edit harvest, quick_unload: false)
  _ = obey(edit harvest, "finish")
  steps: List<(Report, Order)> = [
    (moving(2, :row(row_1, 500)), :stop),
    (stopped(3, :row(row_1, 500)), :leave_row),
    (stopped(4, :headland(1000)), :go_to_yard),
    (stopped(5, :yard), :stop),
  ]
  for (report, order) in steps {
    expect not planner.is_over(harvest)
    expect round(edit harvest, [report]).orders == [order]
  }

  expect planner.is_over(harvest) and harvest.crop.rows[0].length_left() == 9500
}

test "a robot on its way to a dock that's closed queues again, and a silent one keeps its dock" {
  var harvest = harvest_with([:dock(1), :yard], docks: 2)
  expect long_round(edit harvest, [none, stopped(1, :yard, 40_000)]).orders == [:stop, to_dock(2)]
  expect obey(edit harvest, "close dock 2") == "Dock 2 is closed, until you type `open dock 2`."
  expect long_round(edit harvest, [none, moving(2, :headland(50), 40_000)]).orders == [:stop, :stop]
  expect long_round(edit harvest, [none, stopped(3, each(:headland(20), :dock(2)), 40_000)]).orders
    == [:stop, :go_to_yard]

  waiting: [Report?] = [none, stopped(4, :yard, 40_000)]
  for line in ["", "close dock 1", "open dock 1"] {
    _ = obey(edit harvest, line)
    expect long_round(edit harvest, waiting).orders == [:stop, :stop]
  }

  expect obey(edit harvest, "open dock 2") == "Dock 2 is open again."
  expect long_round(edit harvest, waiting).orders == [:stop, to_dock(2)]
}

test "a command that names nothing, or asks for what's already so, says why it changes nothing" {
  var harvest = harvest_with([:dock(1), :yard], docks: 2)
  for line in ["close dock 1", "finish"] { _ = obey(edit harvest, line) }
  before = copy harvest
  (line, reply) = each(
    ("close dock 0", "No dock has that number."),
    ("close dock 3", "No dock has that number."),
    ("close dock x", "No dock has that number."),
    ("open dock 99999999999999999999", "No dock has that number."),
    ("close dock 1", "Dock 1 is already closed, so nothing has changed."),
    ("open dock 2", "Dock 2 is already open, so nothing has changed."),
    ("freed bo", "bo isn't stuck, so nothing has changed."),
    ("freed nobody", "No robot has that name."),
    ("finish", "All the robots are being called home already, so nothing has changed."),
  )
  expect obey(edit harvest, line) == reply and harvest == before
}

test "the occupant of a closed dock goes to the yard, rested or not, though there's work" {
  var harvest = harvest_with([:dock(1)])
  _ = obey(edit harvest, "close dock 1")
  expect round(edit harvest, [stopped(1, :dock(1), each(40_000, 100_000))]).orders == [:go_to_yard]
}

test "the account lists the closed docks that FIELD has" {
  var harvest = harvest_with([:yard], docks: 3)
  for dock in [3, 2, 1] { _ = obey(edit harvest, "close dock {dock}") }
  harvest.field.docks = 2
  expect obey(edit harvest, "account").lines().last_items(2) == [
    "Dock 1 is closed, until you type `open dock 1`.",
    "Dock 2 is closed, until you type `open dock 2`.",
  ]
  expect harvest.field.open_dock_count() == 0
}

test "found only applies to a stuck robot once it's silent, and then ends its being stuck" {
  var harvest = harvest_with([:row(row_1, 500)])
  harvest.fleet.mark_stuck(0)
  before = copy harvest
  expect obey(edit harvest, "found ada").ends_with("nothing has changed.") and harvest == before
  _ = long_round(edit harvest, [none])
  expect obey(edit harvest, "found ada").starts_with("ada is off the field")
  expect round(edit harvest, [stopped(2, :yard)]).orders is [some(:pick(_))]
}

test "freed doesn't end a silence" {
  var harvest = harvest_with([:row(row_1, 500), :yard], rows: [row_1])
  harvest.fleet.mark_stuck(0)
  _ = long_round(edit harvest, [none, stopped(1, :yard)])
  expect obey(edit harvest, "freed ada")
    .starts_with("ada is no longer stuck, but it's still silent.")
  expect long_round(edit harvest, [none, stopped(1, :yard)]).orders == [:stop, :stop]
  expect harvest.robots()[0].contact is :silent and not harvest.robots()[0].is_stuck
}

test "a stuck robot keeps a closed dock, and still does when it's freed and the dock is opened" {
  var harvest = harvest_with([:dock(1), :yard], rows: [])
  harvest.fleet.mark_stuck(0)
  answers: [Report?] = [stopped(2, :dock(1), 40_000), stopped(1, :yard, 40_000)]
  for line in ["close dock 1", "open dock 1", "freed ada"] {
    _ = obey(edit harvest, line)
    expect round(edit harvest, answers).orders == [:stop, :stop]
  }
}

type Number = Int where 0 <= it <= 5

test "the count of open docks is right, whatever is typed and whatever FIELD then has" (
  lines: List<(Bool, Number)>,
  docks: Number,
) {
  var harvest = harvest_with([:yard], docks: 4)
  var is_closed = [false; 6]
  for (closes, dock) in lines {
    _ = obey(edit harvest, if closes { "close dock {dock}" } else { "open dock {dock}" })
    if dock <= 4 { is_closed[dock] = closes }
  }

  harvest.field.docks = docks
  expect harvest.field.open_dock_count() == is_closed[1..docks + 1].count(closed => not closed)
}
