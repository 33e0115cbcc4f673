import /share/field { MilliwattHours, Percent, Place }
import ./report { Report }
import ./samples {
  add_unheard, all_of_row_1, at, full, harvest_with, large, moving, out_of_reach, quick_round,
  round, row_1, stopped, to_dock,
}
import ./task { Task }

fn tasks_given(edit harvest: Harvest) -> List<Task> {
  _ = share_out(edit harvest, quick_unload: false)
  harvest.robots().map(robot => robot.task)
}

// The robots are at rest in these places with these charges, and the reserve is 10,000.
fn charged(robots: [(Place, MilliwattHours)], docks: Int) -> Harvest {
  var harvest = harvest_with(robots.map(robot => robot.0), docks: docks)
  for index, (place, charge) in robots { harvest.fleet.hear(index, stopped(1, place, charge)) }
  harvest
}

// ---- Giving a dock, and keeping it ----

test "a huge number of docks isn't searched one by one while a robot blocks them all" {
  var harvest = harvest_with([:yard], docks: 1_000_000_000_000)
  harvest.fleet.hear(0, stopped(1, :yard, tray: 60))
  add_unheard(edit harvest)
  expect tasks_given(edit harvest) == [:idle, :idle]
}

test "a robot that's still charging keeps its dock" {
  var harvest = harvest_with([:dock(1), :yard])
  harvest.fleet.hear(0, stopped(1, :dock(1), full * 8 / 10))
  harvest.fleet.hear(1, stopped(1, :yard, full / 10))
  expect tasks_given(edit harvest) == [:idle, :idle]
}

test "a well-charged robot with no job charges on, and counts as docked until it's at 90%" {
  var harvest = harvest_with([:dock(1), at(3000)], rows: [row_1])
  harvest.record([stopped(1, :dock(1), 70_000), none], 2s, 2s)
  for charge in [70_000, 89_999, 90_000, 90_100, 90_200] {
    expect quick_round(edit harvest, [stopped(1, :dock(1), charge), none]).orders == [:stop, :stop]
  }

  expect harvest.duties[0].timesheet.spent(:docked) == 3s
}

test "a well-charged robot with no job queues, and keeps its dock until it's rested or fruit waits" {
  var harvest = harvest_with([:yard, :yard], rows: [])
  expect quick_round(edit harvest, [stopped(1, :yard, 70_000), none]).orders == [to_dock(1), :stop]
  expect quick_round(edit harvest, [stopped(2, :dock(1), 89_999), stopped(1, :yard, 80_000)]).orders
    == [:stop, :stop]
  (charge, tray) = each((90_000, 0), (89_999, 100))
  answers: [Report?] = [stopped(2, :dock(1), charge), stopped(1, :yard, 80_000, tray)]
  expect quick_round(edit harvest, answers).orders == [:go_to_yard, :stop]
}

test "a robot that waits to unload gets the dock once the one at 60% has left it for a job" {
  var harvest = harvest_with([:dock(1), :yard])
  bo = stopped(1, :yard, 80_000, tray: 100)
  for charge in [40_000, 59_999] {
    expect quick_round(edit harvest, [stopped(1, :dock(1), charge), bo]).orders == [:stop, :stop]
  }

  expect quick_round(edit harvest, [stopped(1, :dock(1), 60_000), bo]).orders
    == [all_of_row_1, :stop]
  expect quick_round(edit harvest, [moving(2, :dock(1), 60_000), bo]).orders == [none, :stop]
  expect quick_round(edit harvest, [moving(2, :headland(50), 59_990), bo]).orders
    == [none, to_dock(1)]
}

// ---- How the three reasons to leave differ ----

test "who leaves depends on whether the one that waits needs charge, has fruit or is in danger" {
  (charge, tray, leaver) = each((40_000, 0, 0), (40_000, 10, 1), (4999, 0, 2))
  var harvest = harvest_with([:dock(1), :dock(2), :dock(3), :yard], rows: [out_of_reach], docks: 3)
  answers: [Report?] = [
    stopped(1, :dock(1), 91_000),
    stopped(1, :dock(2), 95_000),
    stopped(1, :dock(3), 400_000, capacity: large),
    stopped(1, :yard, charge, tray),
  ]
  var expected = List.filled(4, Task.idle)
  expected[leaver] = :go_to_yard
  expect quick_round(edit harvest, answers).tasks == expected
}

test "if a robot misses a poll as it leaves, another rested one leaves, but no other gives way" {
  (charges, second): ([MilliwattHours; 3], Task) =
    each(([95_000, 95_000, 40_000], :go_to_yard), ([30_000, 20_000, 4999], :idle))
  var harvest = harvest_with([:dock(1), :dock(2), :yard], rows: [out_of_reach], docks: 2)
  (bo, cy) = (stopped(1, :dock(2), charges[1]), stopped(1, :yard, charges[2]))
  for ada in [stopped(1, :dock(1), charges[0]), moving(2, :dock(1), charges[0])] {
    expect round(edit harvest, [ada, bo, cy]).tasks == [:go_to_yard, :idle, :idle]
  }

  expect round(edit harvest, [none, bo, cy]).tasks == [:go_to_yard, second, :idle]
}

test "a dock that's gone doesn't count as being vacated" {
  var harvest = harvest_with([:dock(2), :dock(1), :yard], rows: [])
  (docked, waiting) = each((full, 38_000), (38_000, 4999))
  answers: [Report?] = [
    stopped(1, :dock(2)),
    stopped(1, :dock(1), docked),
    stopped(1, :yard, waiting),
  ]
  expect round(edit harvest, answers).orders == [:go_to_yard, :go_to_yard, :stop]
}

// ---- Giving way to a robot in danger ----

test "the best charged robot alone gives way to one with less than half the reserve" {
  var harvest = harvest_with([:dock(1), :dock(2), :yard], docks: 2)
  harvest.fleet.resume(200, 30_000)
  harvest.duties[1].recall = :low_battery
  ada = stopped(2, :dock(1), 100_000, capacity: large)
  bo = stopped(2, :dock(2), 200_000, capacity: large)
  expect round(edit harvest, [ada, bo, stopped(2, :yard, 15_000, capacity: large)]).orders
    == [:stop, :stop, :stop]

  cy = stopped(2, :yard, 14_999, capacity: large)
  expect round(edit harvest, [ada, bo, cy]).orders == [:stop, :go_to_yard, :stop]
  leaving = Report { ..bo, number: 3, is_stopped: false }
  for _ in 0..20 {
    expect round(edit harvest, [ada, leaving, cy]).orders == [:stop, none, :stop]
    expect round(edit harvest, [ada, none, cy]).orders == [:stop, none, :stop]
  }

  expect round(edit harvest, [ada, stopped(3, :yard, 200_000, capacity: large), cy]).orders
    == [:stop, :stop, to_dock(2)]
  expect harvest.duties[1].recall == :low_battery
}

test "a robot gives way once it holds the reserve, and keeps its dock until it's known to be gone" {
  var harvest = harvest_with([:dock(1), :yard])
  harvest.fleet.resume(200, 30_000)
  waiter = stopped(2, :yard, 10_000, capacity: large)
  expect round(edit harvest, [stopped(2, :dock(1), 29_999, capacity: large), waiter]).orders
    == [:stop, :stop]
  expect round(edit harvest, [stopped(2, :dock(1), 30_000, capacity: large), waiter]).orders
    == [:go_to_yard, :stop]
  for _ in 0..20 {
    expect round(edit harvest, [none, waiter]).orders == [:stop, :stop]
  }

  expect harvest.fleet.remove(0)
  expect round(edit harvest, [none, waiter]).orders == [:stop, to_dock(1)]
}

test "of two docked robots with the same charge, the first gives way" {
  var harvest = charged([(:dock(2), 20_000), (:dock(1), 20_000), (:yard, 4999)], docks: 2)
  expect tasks_given(edit harvest) == [:go_to_yard, :idle, :idle]
}

test "of two rested robots, only the better charged gives way" {
  var harvest = charged([(:dock(1), 91_000), (:dock(2), 92_000), (:yard, 4999)], docks: 2)
  expect tasks_given(edit harvest) == [:idle, :go_to_yard, :idle]
}

test "one robot gives way for each in danger that no free dock will serve" {
  free = each(0..=2)
  var harvest =
    charged([(:dock(1), 20_000), (:dock(2), 30_000), (:yard, 4000), (:yard, 3000)], docks: 2 + free)
  given_way = share_out(edit harvest, quick_unload: false).map(pair => (pair.leaver, pair.waiter))
  expected: List<List<(Size, Size)>> = [[(1, 3), (0, 2)], [(1, 2)], []]
  expect given_way == expected[free]
}

test "a robot that isn't answering neither gives way, nor is in danger" {
  var harvest =
    charged([(:dock(1), 20_000), (:dock(2), 30_000), (:yard, 4000), (:yard, 3000)], docks: 2)
  for index in [1, 3] { harvest.fleet.miss(index, 1s, 10s) }
  expect tasks_given(edit harvest) == [:go_to_yard, :idle, :idle, :idle]
}

test "if the robot that gave way falls silent in its dock, the next gives way" {
  var harvest = charged([(:dock(1), 20_000), (:dock(2), 30_000), (:yard, 4999)], docks: 2)
  expect tasks_given(edit harvest) == [:idle, :go_to_yard, :idle]
  harvest.fleet.miss(1, 9s, 10s)
  expect tasks_given(edit harvest) == [:idle, :go_to_yard, :idle]
  harvest.fleet.miss(1, 1s, 10s)
  expect tasks_given(edit harvest) == [:go_to_yard, :go_to_yard, :idle]
}

test "one robot in danger doesn't empty every dock while an unheard robot blocks them" {
  var harvest = charged([(:dock(1), 20_000), (:dock(2), 30_000), (:yard, 4999)], docks: 2)
  add_unheard(edit harvest)
  expect tasks_given(edit harvest) == [:idle, :go_to_yard, :idle, :idle]
  harvest.fleet.hear(1, stopped(2, :yard, 30_000))
  expect tasks_given(edit harvest) == [:idle, :idle, :idle, :idle]
}

test "a closed dock isn't coming for a robot in danger, so another gives way" {
  var harvest = charged([(:dock(2), 20_000), (:yard, 4999)], docks: 2)
  harvest.field.closed_docks.push(1)
  expect tasks_given(edit harvest) == [:go_to_yard, :idle]
}

test "a stuck robot doesn't give way, and its dock isn't being vacated" {
  var harvest = charged([(:dock(1), 20_000), (:dock(2), 30_000), (:yard, 4999)], docks: 2)
  expect tasks_given(edit harvest) == [:idle, :go_to_yard, :idle]
  harvest.fleet.mark_stuck(1)
  if each(false, true) { harvest.fleet.hear(1, stopped(3, :dock(2), 30_000)) }
  expect share_out(edit harvest, quick_unload: false) == [GivingWay { leaver: 0, waiter: 2 }]
}

test "a stuck robot in the yard gets no dock, isn't recalled, and nobody gives way for it" {
  var harvest = harvest_with([:yard, :dock(1)], docks: each(1, 2))
  harvest.fleet.mark_stuck(0)
  answers: [Report?] = [stopped(2, :yard, 4000, tray: 100), stopped(1, :dock(1), 40_000)]
  expect round(edit harvest, answers).orders == [:stop, :stop] and harvest.duties[0].recall is none
}

test "an unloader that gives way doesn't take its dock back, and nobody else is put out" {
  var harvest = charged([(:dock(1), 80_000), (:dock(2), 30_000), (:yard, 4999)], docks: 2)
  harvest.fleet.hear(0, stopped(1, :dock(1), 80_000, tray: 90))
  expect share_out(edit harvest, quick_unload: true) == [GivingWay { leaver: 0, waiter: 2 }]
  harvest.fleet.hear(0, stopped(2, :yard, 80_000, tray: 90))
  expect share_out(edit harvest, quick_unload: true) == []
  expect harvest.robots().map(robot => robot.task) == [:idle, :idle, :dock(1)]
}

test "with quick unloading, the same robots give way, and the same in danger are served" {
  states: [(MilliwattHours, Percent)] = [
    (4999, 0),
    (30_000, 0),
    (70_000, 0),
    (70_000, 96),
    (full, 0),
  ]
  places: [Place] = [:dock(1), each(:dock(2), :yard), :yard, :yard]
  var plain = harvest_with(places, docks: each(2, 3))
  for index, place in places {
    (charge, tray) = each(states)
    plain.fleet.hear(index, stopped(1, place, charge, tray))
  }

  var quick = copy plain
  expect share_out(edit quick, quick_unload: true) == share_out(edit plain, quick_unload: false)
  is_fruit_waiting =
    plain.robots().any(robot => robot.known().place is :yard and robot.known().tray > 0)
  for index, robot in plain.robots() {
    now = robot.known()
    may_leave_for_fruit = is_fruit_waiting and now.tray == 0 and now.charge >= 60_000
    if now.place is :dock(_) and not may_leave_for_fruit or now.charge < 5000 {
      expect quick.robots()[index].task == robot.task
    }
  }
}

// ---- Leaving for fruit ----

test "a well-charged robot with no job leaves its dock for one that waits with fruit" {
  var harvest = harvest_with([:dock(1), :yard], rows: [out_of_reach])
  bo = stopped(1, :yard, 55_000, tray: 96)
  expect quick_round(edit harvest, [stopped(1, :dock(1), 60_000), bo]).orders
    == [:go_to_yard, :stop]
  expect quick_round(edit harvest, [moving(2, :dock(1), 60_000), bo]).orders == [none, :stop]
  expect quick_round(edit harvest, [stopped(2, :yard, 60_000), bo]).orders == [:stop, to_dock(1)]
}

test "it stays below 60%, if the other's tray is empty, or without the option" {
  (charge, tray, quick_unload) = each((59_999, 96, true), (60_000, 0, true), (60_000, 96, false))
  var harvest = harvest_with([:dock(1), :yard], rows: [out_of_reach])
  answers: [Report?] = [stopped(1, :dock(1), charge), stopped(1, :yard, 55_000, tray)]
  expect round(edit harvest, answers, quick_unload).orders == [:stop, :stop]
}

test "only the best charged leaves for one that waits with fruit, though it misses a poll" {
  var harvest = harvest_with([:dock(1), :yard, :dock(2)], rows: [out_of_reach], docks: 2)
  (ada, bo) = (stopped(1, :dock(1), 60_000), stopped(1, :yard, 55_000, tray: 96))
  expect quick_round(edit harvest, [ada, bo, stopped(1, :dock(2), 70_000)]).orders
    == [:stop, :stop, :go_to_yard]
  for cy in [some(moving(2, :dock(2), 70_000)), none] {
    expect quick_round(edit harvest, [ada, bo, cy]).orders == [:stop, :stop, none]
  }
}

test "whoever is docked, one that can go leaves for each with fruit, the best charged first" {
  states: [(MilliwattHours, Percent)] = [
    (59_999, 0),
    (60_000, 0),
    (70_000, 0),
    (90_000, 0),
    (95_000, 0),
    (full, 1),
  ]
  docked = [each(states), each(states)]
  (with_fruit, free_docks) = (each(1, 2), each(0, 1))
  var harvest = harvest_with([:dock(1), :dock(2), :yard, :yard], docks: 2 + free_docks)
  for index, (charge, tray) in docked {
    harvest.fleet.hear(index, stopped(1, :dock(index + 1), charge, tray))
  }

  for index in 2..2 + with_fruit {
    harvest.fleet.hear(index, stopped(1, :yard, each(30_000, 80_000), tray: 1))
  }

  // A second round changes nothing.
  for _ in 0..2 { _ = share_out(edit harvest, quick_unload: true) }

  can_go = docked.map(((charge, tray)) => tray == 0 and charge >= 60_000)
  for index, other in [1, 0] {
    is_second = can_go[other] and (docked[other].0, index) > (docked[index].0, other)
    is_needed = with_fruit - free_docks > if is_second { 1 } else { 0 }
    expect (harvest.robots()[index].task is :go_to_yard) == (can_go[index] and is_needed)
  }
}

test "a rested robot leaves for fruit before a larger one with more charge" {
  var harvest = charged([(:dock(1), full), (:dock(2), 90_000), (:yard, full)], docks: 2)
  harvest.fleet.hear(0, stopped(1, :dock(1), 400_000, capacity: large))
  harvest.fleet.hear(2, stopped(1, :yard, tray: 1))
  _ = share_out(edit harvest, quick_unload: true)
  expect harvest.robots().map(robot => robot.task) == [:idle, :go_to_yard, :idle]
}

test "a robot doesn't leave for fruit if that would put it in danger" {
  var harvest = harvest_with([:dock(1), :yard])
  harvest.fleet.hear(0, stopped(1, :dock(1), 4999, capacity: 8000))
  harvest.fleet.hear(1, stopped(1, :yard, tray: 1))
  _ = share_out(edit harvest, quick_unload: true)
  expect harvest.robots()[0].task is :idle
}

test "nobody leaves for fruit while a dock is free, though an unheard robot blocks it" {
  var harvest = charged([(:dock(1), 70_000), (:yard, full)], docks: 2)
  harvest.fleet.hear(1, stopped(1, :yard, tray: 1))
  add_unheard(edit harvest)
  _ = share_out(edit harvest, quick_unload: true)
  expect harvest.robots().all(robot => robot.task is :idle)
}

// ---- Leaving once rested ----

test "one rested robot makes way for each that waits, which docks once it's gone" {
  var harvest = harvest_with([:dock(1), :dock(2), :yard], docks: 2)
  expect tasks_given(edit harvest) == [:idle, :idle, :idle]

  harvest.fleet.hear(2, stopped(1, :yard, tray: 1))
  expect tasks_given(edit harvest) == [:go_to_yard, :idle, :idle]
  harvest.fleet.hear(0, moving(2, :dock(1)))
  expect tasks_given(edit harvest) == [:go_to_yard, :idle, :idle]
  harvest.fleet.hear(0, stopped(2, :yard))
  expect tasks_given(edit harvest) == [:idle, :idle, :dock(1)]
}

test "nobody waits on a silent robot that was leaving its dock" {
  var harvest = harvest_with([:dock(1), :dock(2), :yard], docks: 2)
  harvest.fleet.hear(2, stopped(1, :yard, tray: 1))
  _ = share_out(edit harvest, quick_unload: false)
  harvest.fleet.miss(0, 10s, 10s)
  expect tasks_given(edit harvest) == [:go_to_yard, :go_to_yard, :idle]
}

test "nobody waits on a stuck robot that was leaving its dock" {
  var harvest = charged([(:dock(1), full), (:dock(2), full), (:yard, 40_000)], docks: 2)
  _ = share_out(edit harvest, quick_unload: false)
  harvest.fleet.mark_stuck(0)
  expect tasks_given(edit harvest) == [:go_to_yard, :go_to_yard, :idle]
}
