import ./samples { full, harvest_with, moving, row_1, row_2, stopped, stretch }
import ./task { Task }

fn job(row: Row, from: Centimeters, to: Centimeters, reached: Centimeters = 0) -> Task {
  :pick(Job { row, stretch: stretch(from, to), reached, stood: reached })
}

fn tasks_given(edit harvest: Harvest) -> List<Task> {
  hand_out_jobs(edit harvest, quick_unload: false)
  harvest.robots().map(robot => robot.task)
}

test "each robot gets a row of its own" {
  var harvest = harvest_with([:yard, :dock(1)])
  expect tasks_given(edit harvest) == [job(row_1, 0, 10_000), job(row_2, 0, 10_000)]
}

test "an unfinished row goes first, and to the best charged robot" {
  var harvest = harvest_with([:yard, :yard])
  harvest.fleet.hear(0, stopped(1, :yard, full * 6 / 10))
  harvest.crop.rows[1].mark_picked(stretch(0, 7000))
  expect tasks_given(edit harvest) == [job(row_1, 0, 10_000), job(row_2, 7000, 10_000)]
}

test "a tired robot isn't sent out, and nor is one that's still charging" {
  var harvest = harvest_with([:yard])
  harvest.fleet.hear(
    0,
    each(
      stopped(1, :yard, full / 2 - 1),
      stopped(1, :headland(500), tray: 51),
      stopped(1, :dock(1), full * 8 / 10),
    ),
  )
  expect tasks_given(edit harvest) == [:idle]
}

test "a robot in a row carries on for as far as its charge allows" {
  var harvest = harvest_with([:yard])
  harvest.crop.rows[0].mark_picked(stretch(0, 3000))
  harvest.fleet.hear(0, stopped(1, :row(row_1, 3000), 12_000))
  expect tasks_given(edit harvest) == [job(row_1, 3000, 4272, reached: 3000)]
}

test "a robot picks behind another, unless that one is silent, recalled or done" {
  var harvest = harvest_with([:yard, :yard], rows: [row_1])
  expect harvest.fleet.try_assign(0, job(row_1, 5000, 10_000))
  harvest.fleet.hear(0, moving(2, :row(row_1, 4000)))

  trouble = each("none", "silent", "recalled", "done")
  if trouble == "silent" { harvest.fleet.miss(0, 10s, 10s) }
  if trouble == "recalled" { harvest.duties[0].recall = :full_tray }
  if trouble == "done" { harvest.fleet.hear(0, stopped(2, :row(row_1, 10_000))) }
  expect tasks_given(edit harvest)[1] == if trouble == "none" { job(row_1, 0, 3799) } else { :idle }
}

test "with more robots than rows, the first leaves the near half for the next" {
  var harvest = harvest_with([:yard, :yard], rows: [row_1])
  expect tasks_given(edit harvest) == [job(row_1, 5000, 10_000), :idle]
  harvest.record([moving(2, :row(row_1, 5500)), stopped(1, :yard)], 1s, 10s)
  expect tasks_given(edit harvest)[1] == job(row_1, 0, 5000)
}

test "a job behind another robot is cut to the fleet's gap" {
  var harvest = harvest_with([:yard, :yard], rows: [row_1])
  gap = each(50, 500)
  harvest.fleet.resume(gap, full / 10)
  harvest.record([stopped(2, :row(row_1, 5000)), stopped(2, :yard)], 1s, 10s)
  expect harvest.fleet.try_assign(0, job(row_1, 5000, 10_000, reached: 5000))
  expect tasks_given(edit harvest)[1] == job(row_1, 0, 4999 - gap)
}
