import ./harvest { Duty }
import ./robot { Task }
import ./samples { full, harvest_with, moving, new_robot, stopped }

fn tasks_given(edit harvest: Harvest) -> List<Task> {
  share_out(edit harvest)
  harvest.robots().map(robot => robot.task)
}

test "the emptiest batteries get the docks" {
  var harvest = harvest_with([:yard, :yard, :yard, :yard], docks: 2)
  for index, percent in [40, 30, 20] {
    harvest.fleet.hear(index, stopped(1, :yard, percent * 1000))
  }

  expect tasks_given(edit harvest) == [:idle, :dock(2), :dock(1), :idle]
}

test "one rested robot makes way for each that waits, which docks once it's gone" {
  var harvest = harvest_with([:dock(1), :dock(2), :yard], docks: 2)
  expect tasks_given(edit harvest) == [:idle, :idle, :idle]

  harvest.fleet.hear(2, stopped(1, :yard, tray: 1))
  expect tasks_given(edit harvest) == [:go_to_yard, :idle, :idle]
  harvest.fleet.hear(0, moving(2, :dock(1)))
  expect tasks_given(edit harvest) == [:go_to_yard, :idle, :idle]
  harvest.fleet.hear(0, stopped(2, :yard))
  expect tasks_given(edit harvest) == [:idle, :idle, :dock(1)]
}

test "a robot that's still charging keeps its dock" {
  var harvest = harvest_with([:dock(1), :yard])
  harvest.fleet.hear(0, stopped(1, :dock(1), full * 8 / 10))
  harvest.fleet.hear(1, stopped(1, :yard, full / 10))
  expect tasks_given(edit harvest) == [:idle, :idle]
}

test "nobody waits on a silent robot that was leaving its dock" {
  var harvest = harvest_with([:dock(1), :dock(2), :yard], docks: 2)
  harvest.fleet.hear(2, stopped(1, :yard, tray: 1))
  share_out(edit harvest)
  harvest.fleet.miss(0, 10s, 10s)
  expect tasks_given(edit harvest) == [:go_to_yard, :go_to_yard, :idle]
}

test "a huge number of docks isn't searched one by one while a robot blocks them all" {
  var harvest = harvest_with([:yard], docks: 1_000_000_000_000)
  harvest.fleet.hear(0, stopped(1, :yard, tray: 60))
  harvest.fleet.add(new_robot("unheard"))
  harvest.duties.push(Duty {})
  expect tasks_given(edit harvest) == [:idle, :idle]
}
