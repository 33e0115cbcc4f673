import /share/field { Row }
import ./planner
import ./samples { add_unheard, harvest_with, moving, row_1, stopped }

test "the account shows each robot's time, and what's holding things up" {
  distant = Row { number: 2, mouth: 500_000, length: 5000 }
  var harvest = harvest_with([:yard], rows: [row_1, distant])
  _ = planner.plan(edit harvest, quick_unload: false)
  add_unheard(edit harvest, "bo")
  harvest.record([moving(2, :row(row_1, 100)), stopped(0, :dock(1), 50_000)], 5s, 10s)
  harvest.record([moving(2, :row(row_1, 100)), stopped(1, :dock(1), 50_000)], 0s, 10s)
  harvest.record([moving(2, :row(row_1, 2550), 97_550, tray: 30), none], 3700s, 10s)
  harvest.record([moving(2, :row(row_1, 2550), 97_550, tray: 30), none], 60s, 10s)

  expect account(harvest) == """
    The account so far:
    robot  picking  waiting  driving   docked    stuck   absent  picked  battery  tray   mWh/m  now
    ada    1:02:40  0:00:05  0:00:00  0:00:00  0:00:00  0:00:00  25.5 m      97%   30%  10/100  picking, row 1 at 25.5 m
    bo     0:00:00  0:00:00  0:00:00  1:01:40  0:00:00  0:01:05   0.0 m      50%    0%  10/100  silent, dock 1
    all    1:02:40  0:00:05  0:00:00  1:01:40  0:00:00  0:01:05  25.5 m
    Left to pick: 124.5 m in 2 rows.
    bo is silent, and was last heard from dock 1. It blocks dock 1 until it's found.
    What's left of row 2 is too far for any robot's battery.

    """
}

test "a robot that falls silent on its way blocks the row that it was sent to" {
  var harvest = harvest_with([:headland(300)])
  _ = planner.plan(edit harvest, quick_unload: false)
  harvest.record([none], 10s, 10s)
  expect silence(harvest.robots()[0])
    == "ada is silent, and was last heard from the headland at 3.0 m. It blocks row 1 until it's found."
}

test "a silent robot is said to block the row that it stands in, or the dock that it was sent to" {
  var harvest = harvest_with([:row(row_1, 500), :yard, :yard])
  expect harvest.fleet.try_assign(1, :dock(1))
  harvest.record([none, none, none], 10s, 10s)
  expect harvest.robots().map(robot => silence(robot)) == [
    "ada is silent, and was last heard from row 1 at 5.0 m. It blocks row 1 until it's found.",
    "bo is silent, and was last heard from the yard. It blocks dock 1 until it's found.",
    "cy is silent, and was last heard from the yard.",
  ]
}

test "the last line of the table adds up all the robots' times" {
  var harvest = harvest_with([:yard, :yard])
  harvest.record([stopped(1, :yard), stopped(1, :yard)], 40s, 1m)
  totals = account(harvest).lines()[4].words().list().join(" ")
  expect totals == "all 0:00:00 0:01:20 0:00:00 0:00:00 0:00:00 0:00:00 0.0 m"
}

test "a robot that falls silent on an unknown order is said to block every row and dock" {
  var harvest = harvest_with([:yard])
  harvest.record([moving(7, :yard)], 1s, 10s)
  harvest.record([none], 10s, 10s)
  expect silence(harvest.robots()[0])
    == "ada is silent, and was last heard from the yard. It may be anywhere, and blocks every row and dock until it's found."
}

test "a stuck robot is listed, and its time counts as stuck unless it's silent" {
  var harvest = harvest_with([:row(row_1, 950)])
  harvest.fleet.mark_stuck(0)
  harvest.record([stopped(2, :row(row_1, 950))], 90s, 10s)
  harvest.record([none], 10s, 10s)
  harvest.record([none], 7s, 10s)
  expect account(harvest) == """
    The account so far:
    robot  picking  waiting  driving   docked    stuck   absent  picked  battery  tray   mWh/m  now
    ada    0:00:00  0:00:00  0:00:00  0:00:00  0:01:40  0:00:07   0.0 m     100%    0%  10/100  silent, row 1 at 9.5 m
    all    0:00:00  0:00:00  0:00:00  0:00:00  0:01:40  0:00:07   0.0 m
    Left to pick: 200.0 m in 2 rows.
    ada is stuck at row 1 at 9.5 m. It blocks row 1 until it's freed.
    ada is silent, and was last heard from row 1 at 9.5 m. It blocks row 1 until it's found.

    """
}

test "a stuck robot is said to block where it stands, and where it was sent until it has stopped" {
  var harvest = harvest_with([:dock(1), :row(row_1, 0), :yard, :yard], docks: 2)
  expect harvest.fleet.try_assign(2, :dock(2))
  _ = planner.plan(edit harvest, quick_unload: false)
  harvest.fleet.hear(3, stopped(harvest.robots()[3].number, :yard))
  for index in 0..4 { harvest.fleet.mark_stuck(index) }
  expect harvest.robots().map(robot => sticking(robot)) == [
    "ada is stuck at dock 1. It blocks dock 1 until it's freed, and row 2 until it confirms the stop.",
    "bo is stuck at row 1 at 0.0 m. It blocks row 1 until it's freed.",
    "cy is stuck at the yard. It blocks dock 2 until it confirms the stop.",
    "di is stuck at the yard. It blocks no row or dock.",
  ]
}
