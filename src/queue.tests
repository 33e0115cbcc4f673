import /share/field { MilliwattHours, Percent, Place }
import ./commands { obey }
import ./docks { share_out }
import ./report { Reading, Report }
import ./samples {
  full, harvest_with, large, moving, out_of_reach, quick_round, round, stopped, to_dock,
}

// The robots wait in the yard with these charges and trays, until the only dock is opened. Returns
// their names in the order in which they're given it.
fn order_served(waiting: [(MilliwattHours, Percent)], quick_unload: Bool) -> Text {
  order_of(waiting.map(((charge, tray)) => stopped(1, :yard, charge, tray)), quick_unload)
}

fn order_of(waiting: [Report], quick_unload: Bool) -> Text {
  var harvest = harvest_with(waiting.map(_ => Place.yard))
  for index, report in waiting { harvest.fleet.hear(index, report) }

  _ = obey(edit harvest, "close dock 1")
  _ = share_out(edit harvest, quick_unload)
  expect harvest.robots().all(robot => robot.task is :idle)

  _ = obey(edit harvest, "open dock 1")
  var names = List<Text>()
  loop {
    _ = share_out(edit harvest, quick_unload)
    index = harvest.robots().find_where(robot => robot.task == :dock(1)) else return names.join(" ")
    names.push(harvest.robots()[index].name)
    harvest.fleet.hear(index, stopped(2, :headland(100)))
  }
}

// ---- The emptiest first, and those that only top up last ----

test "the emptiest batteries get the docks" {
  var harvest = harvest_with([:yard, :yard, :yard, :yard], docks: 2)
  for index, percent in [40, 30, 20] {
    harvest.fleet.hear(index, stopped(1, :yard, percent * 1000))
  }

  _ = share_out(edit harvest, quick_unload: false)
  expect harvest.robots().map(robot => robot.task) == [:idle, :dock(2), :dock(1), :idle]
}

test "a small robot that only tops up queues behind a large one with fruit or less than half" {
  (ada, tray, bo, served) = each(
    (150_000, 100, 89_900, 0),
    (249_999, 0, 89_900, 0),
    (250_000, 0, 89_900, 1),
    (280_000, 5, 50_000, 0),
    (280_000, 5, 49_999, 1),
  )
  var harvest = harvest_with([:yard, :yard], rows: [])
  harvest.fleet.hear(0, stopped(1, :yard, ada, tray, capacity: large))
  harvest.fleet.hear(1, stopped(1, :yard, bo))
  _ = share_out(edit harvest, quick_unload: each(false, true))
  expect harvest.robots()[served].task == :dock(1)
}

// ---- Robots that only unload ----

test "with quick unloading, a robot with fruit and 60% goes ahead of an emptier one" {
  expect order_served([(30_000, 0), (60_000, each(1, 96))], quick_unload: true) == "bo ada"
  expect order_served([(30_000, 0), (59_999, 96)], quick_unload: true) == "ada bo"
  expect order_served([(30_000, 0), (60_000, 0)], quick_unload: true) == "ada bo"
  expect order_served([(30_000, 0), (60_000, 96)], quick_unload: false) == "ada bo"
}

test "of the well charged, the fullest tray goes first, and then the first in FIELD" {
  waiting: [(MilliwattHours, Percent)] = [(30_000, 100), (70_000, 60), (85_000, 96), (65_000, 96)]
  expect order_served(waiting, quick_unload: true) == "cy di bo ada"
  expect order_served(waiting, quick_unload: false) == "ada di bo cy"
}

test "those that an unloader passes keep their order" {
  waiting: [(MilliwattHours, Percent)] = [(50_000, 100), (20_000, 0), (20_000, 70), (full, 60)]
  expect order_served(waiting, quick_unload: true) == "di bo cy ada"
}

test "an unloader doesn't pass a robot in danger" {
  expect order_served([(80_000, 100), (4999, 0), (5000, 0)], quick_unload: true) == "bo ada cy"
}

// ---- A dock that was given up for fruit ----

test "a dock that's given up for fruit goes to fruit, unless there's danger or the option is gone" {
  (charge, quick_unload, served) = each((30_000, true, 1), (4999, true, 2), (30_000, false, 2))
  var harvest = harvest_with([:dock(1), :yard, :yard], rows: [out_of_reach])
  bo = stopped(1, :yard, 55_000, tray: 96)
  expect quick_round(edit harvest, [
    stopped(1, :dock(1), 60_000),
    bo,
    stopped(1, :yard, 30_000),
  ]).orders == [:go_to_yard, :stop, :stop]
  answers: [Report?] = [stopped(2, :yard, 60_000), bo, stopped(1, :yard, charge)]
  expect round(edit harvest, answers, quick_unload).orders[served] == to_dock(1)
}

test "a low robot that waits too puts no second robot out, and is next once the fruit is served" {
  var harvest = harvest_with([:dock(1), :dock(2), :yard, :yard], rows: [out_of_reach], docks: 2)
  (ada, cy) = (stopped(1, :dock(1), 60_000), stopped(1, :yard, 55_000, tray: 96))
  di = stopped(1, :yard, 30_000)
  _ = quick_round(edit harvest, [ada, stopped(1, :dock(2), 70_000), cy, di])
  expect quick_round(edit harvest, [ada, moving(2, :dock(2), 70_000), cy, di]).orders
    == [:stop, none, :stop, :stop]
  expect quick_round(edit harvest, [ada, stopped(2, :yard, 70_000), cy, di]).orders
    == [:stop, :stop, to_dock(2), :stop]

  harvest.field.docks = 3
  bo = stopped(2, :yard, 55_000, tray: 10)
  expect quick_round(edit harvest, [ada, bo, stopped(2, :dock(2), 55_000, tray: 96), di]).orders[3]
    == to_dock(3)
}

// ---- The whole order, against a plain model ----

table Battery | mwh: MilliwattHours {
  tiny        | 8000  // It can be in danger with over half its charge.
  usual       | 100_000
  large       | 500_000
}

type Unrested = Int where 0 <= it < 90
type Load = Int where 0 <= it <= 2

// Should `one` have the dock before `other`? This is none if only FIELD's order tells them apart.
fn goes_first(one: Reading, other: Reading, quick_unload: Bool) -> Bool? {
  if (one.charge < 5000) != (other.charge < 5000) { return one.charge < 5000 }

  can_wait = [one, other].map(it => it.tray == 0 and it.charge >= it.capacity / 2)
  if can_wait[0] != can_wait[1] { return can_wait[1] }

  unloads =
    [one, other].map(it => quick_unload and it.tray > 0 and it.charge >= it.capacity * 3 / 5)
  if unloads[0] != unloads[1] { return unloads[0] }
  if unloads[0] {
    return if one.tray == other.tray { none } else { one.tray > other.tray }
  }

  if one.charge == other.charge { none } else { one.charge < other.charge }
}

test "whatever the batteries, nobody is served ahead of a robot with a better right" (
  robots: [(Battery, Unrested, Load); 4],
  quick_unload: Bool,
) {
  waiting = robots.map(((battery, percent, load)) => {
    stopped(1, :yard, battery.mwh * percent / 100, tray: 50 * load, capacity: battery.mwh)
  })

  order = order_of(waiting, quick_unload)
  turns =
    ["ada", "bo", "cy", "di"].map(name => order.bytes.find_bytes(name) else panic("it's served"))
  for later in 0..4 {
    for earlier in 0..later {
      expect (turns[earlier] < turns[later])
        == (goes_first(waiting[earlier].reading, waiting[later].reading, quick_unload) else true)
    }
  }
}
