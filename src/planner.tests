import /share/field { Centimeters, Field, MilliwattHours, Percent, Place, Row }
import ./energy { Gauge, Rate }
import ./fleet { Fleet }
import ./report { Reading, Report }
import ./samples {
  at, full, harvest_with, large, moving, out_of_reach, pick, quick_round, round, row_1, stopped,
  stretch, to_dock,
}

test "a run isn't over until each robot is home, unloaded, half charged and not silent" {
  var harvest = harvest_with([:yard], rows: [])
  harvest.record([stopped(1, :yard, full / 2)], 1s, 2s)
  expect is_over(harvest)
  harvest.record([none], 1s, 2s)
  expect is_over(harvest)

  answer: Report? = each(
    stopped(1, :yard, full / 2 - 1),
    stopped(1, :yard, tray: 1),
    stopped(1, :headland(1)),
    moving(1, :yard),
    none,
  )
  harvest.record([answer], 1s, 2s)
  expect not is_over(harvest)
}

type Docks = Int where it >= 1
type Capacity = MilliwattHours where it > 0
type Spot = in_yard | in_dock(Docks) | on_headland(Centimeters) | in_row(Percent)

// An answer from any field. `lead` is how far its number is ahead of the keeper's.
data Sighting {
  lead: Lead,
  is_stopped: Bool,
  spot: Spot,
  capacity: Capacity,
  battery: Percent,
  tray: Percent,
}

type Lead = Int where -1 <= it <= 1

fn Sighting.report(self, robot: Robot, row: Row) -> Report {
  place: Place = match @spot {
    :in_yard => :yard
    :in_dock(dock) => :dock(dock)
    :on_headland(along) => :headland(along)
    :in_row(percent) => :row(row, row.length * percent / 100)
  }

  charge = @capacity * @battery / 100
  reading = Reading { place, charge, capacity: @capacity, tray: @tray }
  Report { number: max(robot.number + @lead, 0), is_stopped: @is_stopped, reading }
}

test "a round is planned in time and within the field, whatever FIELD and the robots say" (
  docks: Docks,
  mouth: Centimeters,
  length: Centimeters,
  gap: Centimeters,
  reserve: MilliwattHours,
  guess: Rate,
  rounds: List<[Sighting?; 3]>,
) {
  var fleet = Fleet.new(gap)
  for name in ["ada", "bo", "cy"] {
    fleet.add(Robot.new(name, reserve, Gauge.new(guess), Gauge.new(guess)))
  }

  row = Row { number: 1, mouth, length }
  var harvest = Harvest.new(Field { rows: [row], docks }, fleet)
  for seen in rounds {
    answers = List.filled_by(3, i => seen[i].map(it => it.report(harvest.robots()[i], row)))
    for order in round(edit harvest, answers).orders {
      if order is some(:dock(sent)) { expect 1 <= sent.dock <= docks }
      if order is some(:pick(sent)) { expect sent.row == 1 and sent.to_cm <= length }
    }
  }
}

test "the best charged robot alone gives way to one with less than half the reserve" {
  var harvest = harvest_with([:dock(1), :dock(2), :yard], docks: 2)
  harvest.fleet.resume(200, 30_000)
  harvest.duties[1].recall = :low_battery
  ada = stopped(2, :dock(1), 100_000, capacity: large)
  bo = stopped(2, :dock(2), 200_000, capacity: large)
  expect round(edit harvest, [ada, bo, stopped(2, :yard, 15_000, capacity: large)]).orders
    == [:stop, :stop, :stop]

  cy = stopped(2, :yard, 14_999, capacity: large)
  expect round(edit harvest, [ada, bo, cy]).orders == [:stop, :go_to_yard, :stop]
  leaving = Report { ..bo, number: 3, is_stopped: false }
  for _ in 0..20 {
    expect round(edit harvest, [ada, leaving, cy]).orders == [:stop, none, :stop]
    expect round(edit harvest, [ada, none, cy]).orders == [:stop, none, :stop]
  }

  expect round(edit harvest, [ada, stopped(3, :yard, 200_000, capacity: large), cy]).orders
    == [:stop, :stop, to_dock(2)]
  expect harvest.duties[1].recall == :low_battery
}

test "a robot gives way once it holds the reserve, and keeps its dock until it's known to be gone" {
  var harvest = harvest_with([:dock(1), :yard])
  harvest.fleet.resume(200, 30_000)
  waiter = stopped(2, :yard, 10_000, capacity: large)
  expect round(edit harvest, [stopped(2, :dock(1), 29_999, capacity: large), waiter]).orders
    == [:stop, :stop]
  expect round(edit harvest, [stopped(2, :dock(1), 30_000, capacity: large), waiter]).orders
    == [:go_to_yard, :stop]
  for _ in 0..20 {
    expect round(edit harvest, [none, waiter]).orders == [:stop, :stop]
  }

  expect harvest.fleet.remove(0)
  expect round(edit harvest, [none, waiter]).orders == [:stop, to_dock(1)]
}

test "a dock that's gone doesn't count as being vacated" {
  var harvest = harvest_with([:dock(2), :dock(1), :yard], rows: [])
  (docked, waiting) = each((full, 38_000), (38_000, 4999))
  answers: [Report?] = [
    stopped(1, :dock(2)),
    stopped(1, :dock(1), docked),
    stopped(1, :yard, waiting),
  ]
  expect round(edit harvest, answers).orders == [:go_to_yard, :go_to_yard, :stop]
}

test "the row or dock that a stuck robot hadn't reached is free once it confirms the stop" {
  tray = each(0, 60)
  var harvest = harvest_with([:yard, :yard], rows: [Row { ..row_1, length: 500 }])
  bo = stopped(1, :yard, tray: tray)
  [order, _] =
    round(edit harvest, [stopped(1, :yard, tray: tray), bo]).orders else panic("two robots")
  harvest.fleet.mark_stuck(0)
  expect round(edit harvest, [moving(3, :headland(300)), bo]).orders == [:stop, :stop]
  expect round(edit harvest, [stopped(3, :headland(300)), bo]).orders == [:stop, order]
  expect order == if tray == 0 { pick(1, stretch(0, 500)) } else { to_dock(1) }
}

test "a stuck robot in the yard gets no dock, isn't recalled, and nobody gives way for it" {
  var harvest = harvest_with([:yard, :dock(1)], docks: each(1, 2))
  harvest.fleet.mark_stuck(0)
  answers: [Report?] = [stopped(2, :yard, 4000, tray: 100), stopped(1, :dock(1), 40_000)]
  expect round(edit harvest, answers).orders == [:stop, :stop] and harvest.duties[0].recall is none
}

test "a stuck robot holds up the end of a run, even at home" {
  var harvest = harvest_with([:yard], rows: [])
  harvest.fleet.mark_stuck(0)
  _ = round(edit harvest, [stopped(2, :yard)])
  expect not is_over(harvest)
  expect harvest.fleet.free(0) and is_over(harvest)
}

const all_of_row_1 = pick(1, stretch(0, 10_000))

// Ada has been recalled for a full tray, and is on her way to the dock under order number 2.
fn come_to_unload(quick_unload: Bool) -> Harvest {
  var harvest = harvest_with([:yard])
  expect round(edit harvest, [stopped(1, :yard, 75_000, tray: 100)], quick_unload).orders
    == [to_dock(1)]
  expect harvest.duties[0].recall == :full_tray
  harvest
}

test "with quick unloading, a robot at 75% gets a job as soon as its tray is empty" {
  var harvest = come_to_unload(quick_unload: true)
  expect quick_round(edit harvest, [stopped(2, :dock(1), 75_000, tray: 1)]).orders == [:stop]
  expect quick_round(edit harvest, [stopped(2, :dock(1), 75_000)]).orders == [all_of_row_1]
}

test "without quick unloading, an unloaded robot gets no job until it's at 90%" {
  var harvest = come_to_unload(quick_unload: false)
  expect round(edit harvest, [stopped(2, :dock(1), each(75_000, 89_999))]).orders == [:stop]
  expect round(edit harvest, [stopped(2, :dock(1), 90_000)]).orders == [all_of_row_1]
}

test "with quick unloading, a docked robot gets a job at 60%, whatever it came home for" {
  var harvest = harvest_with([:dock(1)])
  harvest.duties[0].recall = each(none, :low_battery, :full_tray, :early)
  expect quick_round(edit harvest, [stopped(1, :dock(1), 59_999)]).orders == [:stop]
  expect quick_round(edit harvest, [stopped(1, :dock(1), 60_000)]).orders == [all_of_row_1]
}

test "60% of a battery isn't rounded down" {
  var harvest = harvest_with([:dock(1)])
  expect quick_round(edit harvest, [stopped(1, :dock(1), 60_000, capacity: 100_001)]).orders
    == [:stop]
}

test "a robot that waits to unload gets the dock once the one at 60% has left it for a job" {
  var harvest = harvest_with([:dock(1), :yard])
  bo = stopped(1, :yard, 80_000, tray: 100)
  for charge in [40_000, 59_999] {
    expect quick_round(edit harvest, [stopped(1, :dock(1), charge), bo]).orders == [:stop, :stop]
  }

  expect quick_round(edit harvest, [stopped(1, :dock(1), 60_000), bo]).orders
    == [all_of_row_1, :stop]
  expect quick_round(edit harvest, [moving(2, :dock(1), 60_000), bo]).orders == [none, :stop]
  expect quick_round(edit harvest, [moving(2, :headland(50), 59_990), bo]).orders
    == [none, to_dock(1)]
}

test "a well-charged robot with no job charges on, and counts as docked until it's at 90%" {
  var harvest = harvest_with([:dock(1), at(3000)], rows: [row_1])
  harvest.record([stopped(1, :dock(1), 70_000), none], 2s, 2s)
  for charge in [70_000, 89_999, 90_000, 90_100, 90_200] {
    expect quick_round(edit harvest, [stopped(1, :dock(1), charge), none]).orders == [:stop, :stop]
  }

  expect harvest.duties[0].timesheet.spent(:docked) == 3s
}

test "a well-charged robot with no job queues, and keeps its dock until it's rested or fruit waits" {
  var harvest = harvest_with([:yard, :yard], rows: [])
  expect quick_round(edit harvest, [stopped(1, :yard, 70_000), none]).orders == [to_dock(1), :stop]
  expect quick_round(edit harvest, [stopped(2, :dock(1), 89_999), stopped(1, :yard, 80_000)]).orders
    == [:stop, :stop]
  (charge, tray) = each((90_000, 0), (89_999, 100))
  answers: [Report?] = [stopped(2, :dock(1), charge), stopped(1, :yard, 80_000, tray)]
  expect quick_round(edit harvest, answers).orders == [:go_to_yard, :stop]
}

test "a well-charged robot with no job leaves its dock for one that waits with fruit" {
  var harvest = harvest_with([:dock(1), :yard], rows: [out_of_reach])
  bo = stopped(1, :yard, 55_000, tray: 96)
  expect quick_round(edit harvest, [stopped(1, :dock(1), 60_000), bo]).orders
    == [:go_to_yard, :stop]
  expect quick_round(edit harvest, [moving(2, :dock(1), 60_000), bo]).orders == [none, :stop]
  expect quick_round(edit harvest, [stopped(2, :yard, 60_000), bo]).orders == [:stop, to_dock(1)]
}

test "it stays below 60%, if the other's tray is empty, or without the option" {
  (charge, tray, quick_unload) = each((59_999, 96, true), (60_000, 0, true), (60_000, 96, false))
  var harvest = harvest_with([:dock(1), :yard], rows: [out_of_reach])
  answers: [Report?] = [stopped(1, :dock(1), charge), stopped(1, :yard, 55_000, tray)]
  expect round(edit harvest, answers, quick_unload).orders == [:stop, :stop]
}

test "only the best charged leaves for one that waits with fruit, though it misses a poll" {
  var harvest = harvest_with([:dock(1), :yard, :dock(2)], rows: [out_of_reach], docks: 2)
  (ada, bo) = (stopped(1, :dock(1), 60_000), stopped(1, :yard, 55_000, tray: 96))
  expect quick_round(edit harvest, [ada, bo, stopped(1, :dock(2), 70_000)]).orders
    == [:stop, :stop, :go_to_yard]
  for cy in [some(moving(2, :dock(2), 70_000)), none] {
    expect quick_round(edit harvest, [ada, bo, cy]).orders == [:stop, :stop, none]
  }
}

test "a dock that's given up for fruit goes to fruit, unless there's danger or the option is gone" {
  (charge, quick_unload, served) = each((30_000, true, 1), (4999, true, 2), (30_000, false, 2))
  var harvest = harvest_with([:dock(1), :yard, :yard], rows: [out_of_reach])
  bo = stopped(1, :yard, 55_000, tray: 96)
  expect quick_round(edit harvest, [
    stopped(1, :dock(1), 60_000),
    bo,
    stopped(1, :yard, 30_000),
  ]).orders == [:go_to_yard, :stop, :stop]
  answers: [Report?] = [stopped(2, :yard, 60_000), bo, stopped(1, :yard, charge)]
  expect round(edit harvest, answers, quick_unload).orders[served] == to_dock(1)
}

test "a low robot that waits too puts no second robot out, and is next once the fruit is served" {
  var harvest = harvest_with([:dock(1), :dock(2), :yard, :yard], rows: [out_of_reach], docks: 2)
  (ada, cy) = (stopped(1, :dock(1), 60_000), stopped(1, :yard, 55_000, tray: 96))
  di = stopped(1, :yard, 30_000)
  _ = quick_round(edit harvest, [ada, stopped(1, :dock(2), 70_000), cy, di])
  expect quick_round(edit harvest, [ada, moving(2, :dock(2), 70_000), cy, di]).orders
    == [:stop, none, :stop, :stop]
  expect quick_round(edit harvest, [ada, stopped(2, :yard, 70_000), cy, di]).orders
    == [:stop, :stop, to_dock(2), :stop]

  harvest.field.docks = 3
  bo = stopped(2, :yard, 55_000, tray: 10)
  expect quick_round(edit harvest, [ada, bo, stopped(2, :dock(2), 55_000, tray: 96), di]).orders[3]
    == to_dock(3)
}
