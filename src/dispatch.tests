import ./samples {
  all_of_row_1, full, harvest_with, moving, quick_round, round, row_1, row_2, stopped, stretch,
  to_dock,
}
import ./task { Task }

fn job(row: Row, from: Centimeters, to: Centimeters, reached: Centimeters = 0) -> Task {
  :pick(Job { row, stretch: stretch(from, to), reached, stood: reached })
}

fn tasks_given(edit harvest: Harvest) -> List<Task> {
  hand_out_jobs(edit harvest, quick_unload: false)
  harvest.robots().map(robot => robot.task)
}

// Ada has been recalled for a full tray, and is on her way to the dock under order number 2.
fn come_to_unload(quick_unload: Bool) -> Harvest {
  var harvest = harvest_with([:yard])
  expect round(edit harvest, [stopped(1, :yard, 75_000, tray: 100)], quick_unload).orders
    == [to_dock(1)]
  expect harvest.duties[0].recall == :full_tray
  harvest
}

// ---- Who gets which row ----

test "each robot gets a row of its own" {
  var harvest = harvest_with([:yard, :dock(1)])
  expect tasks_given(edit harvest) == [job(row_1, 0, 10_000), job(row_2, 0, 10_000)]
}

test "an unfinished row goes first, and to the best charged robot" {
  var harvest = harvest_with([:yard, :yard])
  harvest.fleet.hear(0, stopped(1, :yard, full * 6 / 10))
  harvest.crop.rows[1].mark_picked(stretch(0, 7000))
  expect tasks_given(edit harvest) == [job(row_1, 0, 10_000), job(row_2, 7000, 10_000)]
}

test "a robot in a row carries on for as far as its charge allows" {
  var harvest = harvest_with([:yard])
  harvest.crop.rows[0].mark_picked(stretch(0, 3000))
  harvest.fleet.hear(0, stopped(1, :row(row_1, 3000), 12_000))
  expect tasks_given(edit harvest) == [job(row_1, 3000, 4272, reached: 3000)]
}

// ---- Sharing a row ----

test "a robot picks behind another, unless that one is silent, recalled or done" {
  var harvest = harvest_with([:yard, :yard], rows: [row_1])
  expect harvest.fleet.try_assign(0, job(row_1, 5000, 10_000))
  harvest.fleet.hear(0, moving(2, :row(row_1, 4000)))

  trouble = each("none", "silent", "recalled", "done")
  if trouble == "silent" { harvest.fleet.miss(0, 10s, 10s) }
  if trouble == "recalled" { harvest.duties[0].recall = :full_tray }
  if trouble == "done" { harvest.fleet.hear(0, stopped(2, :row(row_1, 10_000))) }
  expect tasks_given(edit harvest)[1] == if trouble == "none" { job(row_1, 0, 3799) } else { :idle }
}

test "with more robots than rows, the first leaves the near half for the next" {
  var harvest = harvest_with([:yard, :yard], rows: [row_1])
  expect tasks_given(edit harvest) == [job(row_1, 5000, 10_000), :idle]
  harvest.record([moving(2, :row(row_1, 5500)), stopped(1, :yard)], 1s, 10s)
  expect tasks_given(edit harvest)[1] == job(row_1, 0, 5000)
}

test "a job behind another robot is cut to the fleet's gap" {
  var harvest = harvest_with([:yard, :yard], rows: [row_1])
  gap = each(50, 500)
  harvest.fleet.resume(gap, full / 10)
  harvest.record([stopped(2, :row(row_1, 5000)), stopped(2, :yard)], 1s, 10s)
  expect harvest.fleet.try_assign(0, job(row_1, 5000, 10_000, reached: 5000))
  expect tasks_given(edit harvest)[1] == job(row_1, 0, 4999 - gap)
}

// ---- When a robot may set out ----

test "a tired robot isn't sent out, and nor is one that's still charging" {
  var harvest = harvest_with([:yard])
  harvest.fleet.hear(
    0,
    each(
      stopped(1, :yard, full / 2 - 1),
      stopped(1, :headland(500), tray: 51),
      stopped(1, :dock(1), full * 8 / 10),
    ),
  )
  expect tasks_given(edit harvest) == [:idle]
}

test "without quick unloading, an unloaded robot gets no job until it's at 90%" {
  var harvest = come_to_unload(quick_unload: false)
  expect round(edit harvest, [stopped(2, :dock(1), each(75_000, 89_999))]).orders == [:stop]
  expect round(edit harvest, [stopped(2, :dock(1), 90_000)]).orders == [all_of_row_1]
}

test "with quick unloading, a robot at 75% gets a job as soon as its tray is empty" {
  var harvest = come_to_unload(quick_unload: true)
  expect quick_round(edit harvest, [stopped(2, :dock(1), 75_000, tray: 1)]).orders == [:stop]
  expect quick_round(edit harvest, [stopped(2, :dock(1), 75_000)]).orders == [all_of_row_1]
}

test "with quick unloading, a docked robot gets a job at 60%, whatever it came home for" {
  var harvest = harvest_with([:dock(1)])
  harvest.duties[0].recall = each(none, :low_battery, :full_tray, :early)
  expect quick_round(edit harvest, [stopped(1, :dock(1), 59_999)]).orders == [:stop]
  expect quick_round(edit harvest, [stopped(1, :dock(1), 60_000)]).orders == [all_of_row_1]
}

test "60% of a battery isn't rounded down" {
  var harvest = harvest_with([:dock(1)])
  expect quick_round(edit harvest, [stopped(1, :dock(1), 60_000, capacity: 100_001)]).orders
    == [:stop]
}
