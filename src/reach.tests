import /share/field { Row }
import ./report { Report }
import ./samples { add_unheard, full, harvest_with, long_round, round, row_1, stopped, stretch }
import ./task { Job, Task }

// A sample robot needs 94,567 mWh to be sent here.
const far_row = Row { number: 2, mouth: 380_000, length: 100 }
const far_job = Task.pick(Job { row: far_row, stretch: stretch(0, 100), reached: 0 })

test "a robot keeps its dock until it can reach the far work, though another waits" {
  var harvest = harvest_with([:dock(1), :yard], rows: [far_row])
  waiter = stopped(1, :yard, each(20_000, 91_000))
  expect round(edit harvest, [stopped(1, :dock(1), 94_566), waiter]).tasks == [:idle, :idle]
  expect round(edit harvest, [stopped(1, :dock(1), 94_567), waiter]).tasks == [far_job, :idle]
}

test "a robot that's charging on still gives way to one in danger" {
  var harvest = harvest_with([:dock(1), :yard], rows: [far_row])
  answers: [Report?] = [stopped(1, :dock(1), 92_000), stopped(1, :yard, 4999)]
  expect round(edit harvest, answers).tasks == [:go_to_yard, :idle]
}

test "a rested robot that could never reach the far work makes way for one that could" {
  var harvest = harvest_with([:dock(1), :yard], rows: [far_row])
  small = stopped(1, :dock(1), 46_000, capacity: 50_000)
  expect round(edit harvest, [small, stopped(1, :yard, 92_000)]).tasks == [:go_to_yard, :idle]
}

test "nobody charges on once the picking is called off" {
  var harvest = harvest_with([:yard], rows: [far_row])
  harvest.is_finishing = true
  expect round(edit harvest, [stopped(1, :yard, 92_000)]).tasks == [:idle]
}

test "nobody charges on while nearer work is left, unless a silent robot blocks that" {
  var harvest = harvest_with([:row(row_1, 0), :yard], rows: [row_1, far_row])
  waiter = stopped(1, :yard, 92_000)
  expect round(edit harvest, [stopped(1, :row(row_1, 0)), waiter]).tasks[1] == :idle
  expect long_round(edit harvest, [none, waiter]).tasks[1] == :dock(1)
}

test "far work isn't left for a silent robot with a larger battery" {
  var harvest = harvest_with([:yard, :yard], rows: [far_row])
  harvest.fleet.hear(0, stopped(1, :yard, capacity: 2 * full))
  expect long_round(edit harvest, [none, stopped(1, :yard, 92_000)]).tasks == [:idle, :dock(1)]
}

test "nothing is too far while a robot with an unknown battery is on the field" {
  var harvest = harvest_with([:yard], rows: [Row { ..far_row, mouth: 500_000 }])
  add_unheard(edit harvest)
  _ = long_round(edit harvest, [stopped(1, :yard), none])
  expect not is_too_far(harvest.crop.rows[0], harvest.robots())
  expect harvest.fleet.remove(1) and is_too_far(harvest.crop.rows[0], harvest.robots())
}

test "neither a stuck robot's row nor its larger battery holds up charging on" {
  var harvest = harvest_with([:row(row_1, 0), :yard], rows: [row_1, far_row])
  harvest.fleet.mark_stuck(0)
  stuck = stopped(2, :row(row_1, 0), capacity: each(full, 2 * full))
  expect round(edit harvest, [stuck, stopped(1, :yard, 92_000)]).tasks == [:idle, :dock(1)]
}
