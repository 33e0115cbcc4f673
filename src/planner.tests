import /share/field { Centimeters, Field, MilliwattHours, Percent, Place, Row }
import /share/wire { Order }
import ./account { account }
import ./energy { Gauge, Rate }
import ./fleet { Fleet }
import ./report { Reading, Report }
import ./samples {
  at, full, harvest_with, large, moving, out_of_reach, pick, quick_round, round, row_1, row_2,
  stopped, stretch, to_dock,
}
import ./task { Job }

// Ada is picking the far half of row 1 and Bo is behind her, both under order number 2.
fn shared_row() -> Harvest {
  var harvest = harvest_with([at(5000), at(0)], rows: [row_1])
  for index, part in [stretch(5000, 10_000), stretch(0, 4000)] {
    job = Job { row: row_1, stretch: part, reached: part.from, stood: part.from }
    _ = harvest.fleet.try_assign(index, :pick(job))
  }

  _ = round(edit harvest, [moving(2, at(6000)), moving(2, at(1000))])
  harvest
}

test "a robot with a full tray is called back, and a rested one takes over its row" {
  var harvest = harvest_with([:yard], rows: [row_1])
  expect round(edit harvest, [stopped(1, :yard)]).orders == [pick(1, stretch(0, 10_000))]
  expect round(edit harvest, [moving(2, at(3000), tray: 94)]).orders == [none]
  expect round(edit harvest, [moving(2, at(3100), tray: 95)]).orders == [:stop]
  expect round(edit harvest, [stopped(3, at(3105), tray: 95)]).orders == [:leave_row]
  expect round(edit harvest, [stopped(4, :headland(1000), tray: 95)]).orders == [:go_to_yard]
  expect harvest.duties[0].recall == :full_tray
  expect round(edit harvest, [stopped(5, :yard)]).orders == [pick(1, stretch(3105, 10_000))]
}

test "a robot that uses more than was expected gets a shorter job, and is then called back" {
  var harvest = harvest_with([:yard], rows: [row_1])
  _ = round(edit harvest, [stopped(1, :yard)])
  expect round(edit harvest, [moving(2, at(3000), 12_000)]).orders == [:stop]
  expect round(edit harvest, [stopped(3, at(3000), 12_000)]).orders
    == [pick(1, stretch(3000, 4272))]
  expect round(edit harvest, [stopped(4, at(4272), 10_600)]).orders == [:leave_row]
  expect harvest.duties[0].recall == :low_battery
}

test "of two half spent robots with one dock, only the more spent comes in early" {
  var harvest = harvest_with([:yard, :yard])
  _ = round(edit harvest, [stopped(1, :yard), stopped(1, :yard)])
  ada = moving(2, at(3000), tray: 50)
  expect round(edit harvest, [ada, moving(2, :row(row_2, 3000), tray: 49)]).orders == [none, none]
  expect round(edit harvest, [ada, moving(2, :row(row_2, 3000), tray: 60)]).orders == [none, :stop]
  expect harvest.duties.map(duty => duty.recall) == [none, :early]
}

test "the way out is cleared for a recalled robot" {
  var harvest = shared_row()
  ada = stopped(2, at(6000), tray: 100)
  expect round(edit harvest, [ada, moving(2, at(1000))]).orders == [:stop, :stop]
  expect round(edit harvest, [ada, stopped(3, at(1000))]).orders == [:stop, :leave_row]
  expect round(edit harvest, [ada, moving(4, at(0))]).orders == [:stop, none]
  expect round(edit harvest, [ada, stopped(4, :headland(1000))]).orders == [:leave_row, :go_to_yard]
}

test "a recall doesn't disturb the robot ahead" {
  var harvest = shared_row()
  answers: [Report?] = [moving(2, at(6000)), stopped(2, at(1000), tray: 100)]
  expect round(edit harvest, answers).orders == [none, :leave_row]
}

test "a robot behind a silent one comes out, so that it can be fetched" {
  var harvest = shared_row()
  expect round(edit harvest, [none, moving(2, at(1000))]).orders == [none, none]
  expect round(edit harvest, [none, moving(2, at(1000))]).orders == [:stop, :stop]
  expect round(edit harvest, [none, stopped(3, at(1000))]).orders == [:stop, :leave_row]
}

test "a robot beyond a silent one saves its charge until that one is found" {
  var harvest = shared_row()
  for _ in 0..2 { _ = round(edit harvest, [moving(2, at(6000)), none]) }
  expect round(edit harvest, [stopped(3, at(6000)), none]).orders == [:stop, :stop]
  expect harvest.fleet.remove(1)
  expect round(edit harvest, [stopped(3, at(6000)), none]).orders[0]
    == pick(1, stretch(6000, 10_000))
}

test "a robot that turns up in another's way stops them both" {
  var harvest = harvest_with([:yard, :yard])
  _ = round(edit harvest, [stopped(1, :yard), stopped(1, :yard)])
  expect round(edit harvest, [moving(2, at(100)), moving(2, at(5000))]).orders == [:stop, :stop]
}

test "a robot is stopped if another turns up in the dock that it's heading for" {
  var harvest = harvest_with([:yard, :yard], rows: [])
  expect round(edit harvest, [stopped(1, :yard, tray: 9), stopped(1, :yard)]).orders[0]
    is some(:dock(_))
  expect round(edit harvest, [moving(2, :yard, tray: 9), stopped(1, :dock(1))]).orders[0] == :stop
}

test "a picker is stopped if another turns up within the gap past the end of its job" {
  var harvest = shared_row()
  expect round(edit harvest, [stopped(2, at(4201)), moving(2, at(1000))]).orders[1] is none
  expect round(edit harvest, [stopped(3, at(each(4001, 4200))), moving(2, at(1000))]).orders[1]
    == :stop
}

test "a robot that's leaving isn't stopped for one that's just beyond it" {
  var harvest = harvest_with([at(3000), at(3100)], rows: [row_1])
  harvest.is_finishing = true
  expect round(edit harvest, [stopped(1, at(3000)), stopped(1, at(3100))]).orders
    == [:leave_row, :stop]
  expect round(edit harvest, [moving(2, at(2990)), stopped(1, at(3100))]).orders == [none, :stop]
}

test "a picker is stopped when one that was sent in behind it falls silent on the way" {
  var harvest = harvest_with([at(5000), :yard], rows: [row_1])
  harvest.crop.rows[0].mark_picked(stretch(4000, 5000))
  expect round(edit harvest, [stopped(1, at(5000)), stopped(1, :yard)]).orders
    == [pick(1, stretch(5000, 10_000)), pick(1, stretch(0, 4000))]
  expect round(edit harvest, [moving(2, at(5010)), none]).orders[0] is none
  expect round(edit harvest, [moving(2, at(5020)), none]).orders[0] == :stop
}

test "nobody comes in early for a dock that a silent robot holds" {
  var harvest = harvest_with([:yard, :yard, :dock(1)])
  for _ in 0..2 {
    harvest.record([stopped(1, :yard), stopped(1, :yard), none], 1s, 2s)
  }

  _ = plan(edit harvest, quick_unload: false)
  answers: [Report?] = [moving(2, at(3000), tray: 50), moving(2, :row(row_2, 3000), tray: 60), none]
  expect round(edit harvest, answers).orders == [none, none, :stop]
}

test "a run isn't over until each robot is home, unloaded, half charged and not silent" {
  var harvest = harvest_with([:yard], rows: [])
  harvest.record([stopped(1, :yard, full / 2)], 1s, 2s)
  expect is_over(harvest)
  harvest.record([none], 1s, 2s)
  expect is_over(harvest)

  answer: Report? = each(
    stopped(1, :yard, full / 2 - 1),
    stopped(1, :yard, tray: 1),
    stopped(1, :headland(1)),
    moving(1, :yard),
    none,
  )
  harvest.record([answer], 1s, 2s)
  expect not is_over(harvest)
}

type Docks = Int where it >= 1
type Capacity = MilliwattHours where it > 0
type Spot = in_yard | in_dock(Docks) | on_headland(Centimeters) | in_row(Percent)

// An answer from any field. `lead` is how far its number is ahead of the keeper's.
data Sighting {
  lead: Lead,
  is_stopped: Bool,
  spot: Spot,
  capacity: Capacity,
  battery: Percent,
  tray: Percent,
}

type Lead = Int where -1 <= it <= 1

fn Sighting.report(self, robot: Robot, row: Row) -> Report {
  place: Place = match @spot {
    :in_yard => :yard
    :in_dock(dock) => :dock(dock)
    :on_headland(along) => :headland(along)
    :in_row(percent) => :row(row, row.length * percent / 100)
  }

  charge = @capacity * @battery / 100
  reading = Reading { place, charge, capacity: @capacity, tray: @tray }
  Report { number: max(robot.number + @lead, 0), is_stopped: @is_stopped, reading }
}

test "a round is planned in time and within the field, whatever FIELD and the robots say" (
  docks: Docks,
  mouth: Centimeters,
  length: Centimeters,
  gap: Centimeters,
  reserve: MilliwattHours,
  guess: Rate,
  rounds: List<[Sighting?; 3]>,
) {
  var fleet = Fleet.new(gap)
  for name in ["ada", "bo", "cy"] {
    fleet.add(Robot.new(name, reserve, Gauge.new(guess), Gauge.new(guess)))
  }

  row = Row { number: 1, mouth, length }
  var harvest = Harvest.new(Field { rows: [row], docks }, fleet)
  for seen in rounds {
    answers = List.filled_by(3, i => seen[i].map(it => it.report(harvest.robots()[i], row)))
    for order in round(edit harvest, answers).orders {
      if order is some(:dock(sent)) { expect 1 <= sent.dock <= docks }
      if order is some(:pick(sent)) { expect sent.row == 1 and sent.to_cm <= length }
    }
  }
}

test "the best charged robot alone gives way to one with less than half the reserve" {
  var harvest = harvest_with([:dock(1), :dock(2), :yard], docks: 2)
  harvest.fleet.resume(200, 30_000)
  harvest.duties[1].recall = :low_battery
  ada = stopped(2, :dock(1), 100_000, capacity: large)
  bo = stopped(2, :dock(2), 200_000, capacity: large)
  expect round(edit harvest, [ada, bo, stopped(2, :yard, 15_000, capacity: large)]).orders
    == [:stop, :stop, :stop]

  cy = stopped(2, :yard, 14_999, capacity: large)
  expect round(edit harvest, [ada, bo, cy]).orders == [:stop, :go_to_yard, :stop]
  leaving = Report { ..bo, number: 3, is_stopped: false }
  for _ in 0..20 {
    expect round(edit harvest, [ada, leaving, cy]).orders == [:stop, none, :stop]
    expect round(edit harvest, [ada, none, cy]).orders == [:stop, none, :stop]
  }

  expect round(edit harvest, [ada, stopped(3, :yard, 200_000, capacity: large), cy]).orders
    == [:stop, :stop, to_dock(2)]
  expect harvest.duties[1].recall == :low_battery
}

test "a robot gives way once it holds the reserve, and keeps its dock until it's known to be gone" {
  var harvest = harvest_with([:dock(1), :yard])
  harvest.fleet.resume(200, 30_000)
  waiter = stopped(2, :yard, 10_000, capacity: large)
  expect round(edit harvest, [stopped(2, :dock(1), 29_999, capacity: large), waiter]).orders
    == [:stop, :stop]
  expect round(edit harvest, [stopped(2, :dock(1), 30_000, capacity: large), waiter]).orders
    == [:go_to_yard, :stop]
  for _ in 0..20 {
    expect round(edit harvest, [none, waiter]).orders == [:stop, :stop]
  }

  expect harvest.fleet.remove(0)
  expect round(edit harvest, [none, waiter]).orders == [:stop, to_dock(1)]
}

const short_row = Row { number: 1, mouth: 1000, length: 4000 }

// A lone robot is picking from the mouth of the short row to here, under order number 2.
fn picking_to(end: Centimeters) -> Harvest {
  var harvest = harvest_with([:yard], rows: [short_row])
  job = Job { row: short_row, stretch: stretch(0, end), reached: 0 }
  expect harvest.fleet.try_assign(0, :pick(job))
  harvest
}

test "a picker that stops up to a meter past its job carries on without leaving the row" {
  var harvest = picking_to(500)
  depth = each(503, 600, 601)
  expect round(edit harvest, [stopped(2, :row(short_row, depth))]).orders
    == [if depth == 601 { :leave_row } else { pick(1, stretch(500, 4000)) }]
}

test "nothing is crossed off for a robot that reboots while it's backing up" {
  var harvest = picking_to(500)
  _ = round(edit harvest, [stopped(2, :row(short_row, 600))])
  for depth in [600, 550] {
    expect round(edit harvest, [moving(3, :row(short_row, depth))]).orders == [none]
  }

  expect round(edit harvest, [stopped(4, :row(short_row, 550))]).orders == [:stop]
  expect round(edit harvest, [stopped(5, :row(short_row, 550))]).orders
    == [pick(1, stretch(500, 4000))]
  expect harvest.crop.rows[0].length_left() == 3500
}

test "a job that backs up is crossed off once the robot is over 10 cm deeper than it stood" {
  var harvest = picking_to(500)
  _ = round(edit harvest, [stopped(2, :row(short_row, 600))])
  for depth in [600, 500, 610] { _ = round(edit harvest, [moving(3, :row(short_row, depth))]) }
  expect harvest.crop.rows[0].length_left() == 3500
  _ = round(edit harvest, [moving(3, :row(short_row, 611))])
  expect harvest.crop.rows[0].length_left() == 3389
}

test "the meter that's picked after backing up isn't learned as driving" {
  var harvest = picking_to(500)
  _ = round(edit harvest, [stopped(2, :row(short_row, 600))])
  _ = round(edit harvest, [moving(3, :row(short_row, 500))])
  _ = round(edit harvest, [moving(3, :row(short_row, 600), full - 10_000)])
  expect harvest.robots()[0].driving.rate == 10
}

test "a robot backs up before it goes on to the next stretch, unless another is too close behind" {
  (behind, expected) = each((2799, stretch(3000, 3110)), (2800, stretch(3120, 10_000)))
  var harvest = harvest_with([at(3100), at(behind)], rows: [row_1])
  for picked in [stretch(0, 3000), stretch(3110, 3120)] { harvest.crop.rows[0].mark_picked(picked) }
  expect round(edit harvest, [stopped(1, at(3100)), stopped(1, at(behind))]).orders[0]
    == pick(1, expected)
}

test "a robot that's backing up is stopped if another turns up within the gap behind it" {
  var harvest = harvest_with([at(3100), :yard], rows: [row_1])
  harvest.crop.rows[0].mark_picked(stretch(0, 3000))
  _ = round(edit harvest, [stopped(1, at(3100)), stopped(1, :yard)])
  expect round(edit harvest, [moving(2, at(3090)), stopped(1, at(2799))]).orders[0] is none
  expect round(edit harvest, [moving(2, at(3080)), stopped(2, at(2800))]).orders[0] == :stop
}

test "a robot in a dock that's gone is sent to the yard, rested or not, though there's work" {
  var harvest = harvest_with([:dock(2)])
  expect round(edit harvest, [stopped(1, :dock(2), each(38_000, full))]).orders == [:go_to_yard]
}

test "a dock that's gone doesn't count as being vacated" {
  var harvest = harvest_with([:dock(2), :dock(1), :yard], rows: [])
  (docked, waiting) = each((full, 38_000), (38_000, 4999))
  answers: [Report?] = [
    stopped(1, :dock(2)),
    stopped(1, :dock(1), docked),
    stopped(1, :yard, waiting),
  ]
  expect round(edit harvest, answers).orders == [:go_to_yard, :go_to_yard, :stop]
}

test "a silent robot in a dock that's gone doesn't hold up an early recall" {
  var harvest = harvest_with([:yard, :yard, :dock(2)])
  harvest.record([stopped(1, :yard), stopped(1, :yard), none], 2s, 2s)
  _ = plan(edit harvest, quick_unload: false)
  answers: [Report?] = [moving(2, at(3000), tray: 50), moving(2, :row(row_2, 3000), tray: 60), none]
  expect round(edit harvest, answers).orders == [none, :stop, :stop]
}

test "early recalls go by the docks that are open" {
  (closed, expected) = each((0, 0), (1, 1), (2, 0))
  var harvest = harvest_with([:yard, :yard], docks: 2)
  for dock in 1..=closed { harvest.field.closed_docks.push(dock) }
  _ = round(edit harvest, [stopped(1, :yard), stopped(1, :yard)])
  _ = round(edit harvest, [moving(2, at(3000), tray: 50), moving(2, :row(row_2, 3000), tray: 60)])
  expect harvest.duties.count(duty => duty.recall == :early) == expected
}

test "a robot behind a stuck one comes out, and one beyond it stands still" {
  var harvest = shared_row()
  (stuck, expected): (Size, List<Order?>) = each((0, [:stop, :leave_row]), (1, [:stop, :stop]))
  harvest.fleet.mark_stuck(stuck)
  expect round(edit harvest, [moving(2, at(6000)), moving(2, at(1000))]).orders == [:stop, :stop]
  expect round(edit harvest, [stopped(3, at(6000)), stopped(3, at(1000))]).orders == expected
}

test "the row or dock that a stuck robot hadn't reached is free once it confirms the stop" {
  tray = each(0, 60)
  var harvest = harvest_with([:yard, :yard], rows: [Row { ..row_1, length: 500 }])
  bo = stopped(1, :yard, tray: tray)
  [order, _] =
    round(edit harvest, [stopped(1, :yard, tray: tray), bo]).orders else panic("two robots")
  harvest.fleet.mark_stuck(0)
  expect round(edit harvest, [moving(3, :headland(300)), bo]).orders == [:stop, :stop]
  expect round(edit harvest, [stopped(3, :headland(300)), bo]).orders == [:stop, order]
  expect order == if tray == 0 { pick(1, stretch(0, 500)) } else { to_dock(1) }
}

test "a stuck robot in the yard gets no dock, isn't recalled, and nobody gives way for it" {
  var harvest = harvest_with([:yard, :dock(1)], docks: each(1, 2))
  harvest.fleet.mark_stuck(0)
  answers: [Report?] = [stopped(2, :yard, 4000, tray: 100), stopped(1, :dock(1), 40_000)]
  expect round(edit harvest, answers).orders == [:stop, :stop] and harvest.duties[0].recall is none
}

test "a stuck robot holds up the end of a run, even at home" {
  var harvest = harvest_with([:yard], rows: [])
  harvest.fleet.mark_stuck(0)
  _ = round(edit harvest, [stopped(2, :yard)])
  expect not is_over(harvest)
  expect harvest.fleet.free(0) and is_over(harvest)
}

test "early recalls count a stuck robot's dock as taken, but don't save one for it" {
  (place, expected): (Place, Int) = each((:dock(1), 0), (:yard, 1))
  var harvest = harvest_with([:yard, :yard, place])
  harvest.fleet.mark_stuck(2)
  cy = stopped(2, place, if place is :yard { 40_000 } else { full })
  _ = round(edit harvest, [stopped(1, :yard), stopped(1, :yard), cy])
  _ = round(edit harvest, [
    moving(2, at(3000), tray: 50),
    moving(2, :row(row_2, 3000), tray: 60),
    cy,
  ])
  expect harvest.duties.count(duty => duty.recall == :early) == expected
}

const all_of_row_1 = pick(1, stretch(0, 10_000))

// Ada has been recalled for a full tray, and is on her way to the dock under order number 2.
fn come_to_unload(quick_unload: Bool) -> Harvest {
  var harvest = harvest_with([:yard])
  expect round(edit harvest, [stopped(1, :yard, 75_000, tray: 100)], quick_unload).orders
    == [to_dock(1)]
  expect harvest.duties[0].recall == :full_tray
  harvest
}

test "with quick unloading, a robot at 75% gets a job as soon as its tray is empty" {
  var harvest = come_to_unload(quick_unload: true)
  expect quick_round(edit harvest, [stopped(2, :dock(1), 75_000, tray: 1)]).orders == [:stop]
  expect quick_round(edit harvest, [stopped(2, :dock(1), 75_000)]).orders == [all_of_row_1]
}

test "without quick unloading, an unloaded robot gets no job until it's at 90%" {
  var harvest = come_to_unload(quick_unload: false)
  expect round(edit harvest, [stopped(2, :dock(1), each(75_000, 89_999))]).orders == [:stop]
  expect round(edit harvest, [stopped(2, :dock(1), 90_000)]).orders == [all_of_row_1]
}

test "with quick unloading, a docked robot gets a job at 60%, whatever it came home for" {
  var harvest = harvest_with([:dock(1)])
  harvest.duties[0].recall = each(none, :low_battery, :full_tray, :early)
  expect quick_round(edit harvest, [stopped(1, :dock(1), 59_999)]).orders == [:stop]
  expect quick_round(edit harvest, [stopped(1, :dock(1), 60_000)]).orders == [all_of_row_1]
}

test "60% of a battery isn't rounded down" {
  var harvest = harvest_with([:dock(1)])
  expect quick_round(edit harvest, [stopped(1, :dock(1), 60_000, capacity: 100_001)]).orders
    == [:stop]
}

test "a recall ends at 60% only with quick unloading, and in the yard or an open dock" {
  quick_unload = each(false, true)
  place: Place = each(:yard, :dock(1), :dock(2), :dock(3), :headland(1), at(0))
  var harvest = harvest_with([place], docks: 2)
  harvest.field.closed_docks.push(2)
  harvest.duties[0].recall = :early
  orders = round(edit harvest, [stopped(1, place, 60_000)], quick_unload).orders
  is_ended = quick_unload and place is :yard | :dock(1)
  expect (harvest.duties[0].recall is none) == is_ended and (orders == [all_of_row_1]) == is_ended
}

test "a robot that waits to unload gets the dock once the one at 60% has left it for a job" {
  var harvest = harvest_with([:dock(1), :yard])
  bo = stopped(1, :yard, 80_000, tray: 100)
  for charge in [40_000, 59_999] {
    expect quick_round(edit harvest, [stopped(1, :dock(1), charge), bo]).orders == [:stop, :stop]
  }

  expect quick_round(edit harvest, [stopped(1, :dock(1), 60_000), bo]).orders
    == [all_of_row_1, :stop]
  expect quick_round(edit harvest, [moving(2, :dock(1), 60_000), bo]).orders == [none, :stop]
  expect quick_round(edit harvest, [moving(2, :headland(50), 59_990), bo]).orders
    == [none, to_dock(1)]
}

test "a well-charged robot with no job charges on, and counts as docked until it's at 90%" {
  var harvest = harvest_with([:dock(1), at(3000)], rows: [row_1])
  harvest.record([stopped(1, :dock(1), 70_000), none], 2s, 2s)
  for charge in [70_000, 89_999, 90_000, 90_100, 90_200] {
    expect quick_round(edit harvest, [stopped(1, :dock(1), charge), none]).orders == [:stop, :stop]
  }

  expect harvest.duties[0].timesheet.spent(:docked) == 3s
}

test "a well-charged robot with no job queues, and keeps its dock until it's rested or fruit waits" {
  var harvest = harvest_with([:yard, :yard], rows: [])
  expect quick_round(edit harvest, [stopped(1, :yard, 70_000), none]).orders == [to_dock(1), :stop]
  expect quick_round(edit harvest, [stopped(2, :dock(1), 89_999), stopped(1, :yard, 80_000)]).orders
    == [:stop, :stop]
  (charge, tray) = each((90_000, 0), (89_999, 100))
  answers: [Report?] = [stopped(2, :dock(1), charge), stopped(1, :yard, 80_000, tray)]
  expect quick_round(edit harvest, answers).orders == [:go_to_yard, :stop]
}

test "robots that set out at 60% aren't called in early for what they picked on earlier trips" {
  var harvest = harvest_with([:dock(1), :yard])
  for edit duty in harvest.duties { duty.picked_this_trip = 70_000 }
  _ = quick_round(edit harvest, [stopped(1, :dock(1), 60_000), stopped(1, :yard, 60_000)])
  answers: [Report?] = [moving(2, at(10), 59_800), moving(2, :row(row_2, 10), 59_800)]
  expect quick_round(edit harvest, answers).orders == [none, none]
}

const row_of_80_m = Row { number: 1, mouth: 1000, length: 8000 }
const row_of_20_m = Row { number: 1, mouth: 1000, length: 2000 }

// Ada has picked the row to 500 cm and stands at this depth. The rest is order number 3.
fn on_second_job(row: Row, depth: Centimeters) -> Harvest {
  var harvest = harvest_with([:yard], rows: [row])
  expect harvest.fleet.try_assign(0, :pick(Job { row, stretch: stretch(0, 500), reached: 0 }))
  expect round(edit harvest, [stopped(2, :row(row, depth))]).orders
    == [pick(1, stretch(500, row.length))]
  harvest
}

test "what one wrong answer crossed off is put back by the next" {
  var harvest = on_second_job(row_of_80_m, 500)
  for depth in [1500, each(4520, 8000), 1540] {
    expect round(edit harvest, [moving(3, :row(row_of_80_m, depth))]).orders == [none]
  }

  expect harvest.duties[0].picked == 1540 and account(harvest).contains("Left to pick: 64.6 m")
  expect round(edit harvest, [stopped(3, :row(row_of_80_m, 2400), tray: 100)]).orders
    == [:leave_row]
  expect round(edit harvest, [stopped(4, :yard)]).orders == [pick(1, stretch(2400, 8000))]
}

test "a wrong answer just before a restart is put right by the one that confirms the stop" {
  var harvest = on_second_job(row_of_80_m, 500)
  for depth in [1500, each(4520, 8000)] {
    _ = round(edit harvest, [moving(3, :row(row_of_80_m, depth))])
  }

  harvest.fleet.resume(200, full / 10)
  expect round(edit harvest, [stopped(4, :row(row_of_80_m, 1540))]).orders
    == [pick(1, stretch(1540, 8000))]
}

test "a robot that never got its job may slip 10 cm without any of it being crossed off" {
  (depth, from) = each((591, 500), (600, 500), (601, 601))
  var harvest = on_second_job(row_of_20_m, 590)
  expect round(edit harvest, [none]).orders == [:stop]
  expect round(edit harvest, [stopped(4, :row(row_of_20_m, depth))]).orders
    == [pick(1, stretch(from, 2000))]
  expect harvest.crop.rows[0].length_left() == 2000 - from
}

test "after a wrong answer from its end, a job is still cut short if it stops being affordable" {
  var harvest = on_second_job(row_of_80_m, 500)
  _ = round(edit harvest, [moving(3, :row(row_of_80_m, 8000))])
  expect round(edit harvest, [moving(3, :row(row_of_80_m, 1540), 15_000)]).orders == [:stop]
}

test "after a wrong answer from far ahead, a picker is still stopped for a robot in its way" {
  var harvest = harvest_with([:yard, :yard], rows: [Row { ..row_1, length: 1900 }])
  _ = round(edit harvest, [stopped(1, :yard), stopped(1, :yard, 40_000)])
  _ = round(edit harvest, [moving(2, at(1800)), none])
  ada = moving(2, each(at(100), :headland(900)))
  expect round(edit harvest, [ada, stopped(3, at(1000))]).orders[0] == :stop
}

test "a well-charged robot with no job leaves its dock for one that waits with fruit" {
  var harvest = harvest_with([:dock(1), :yard], rows: [out_of_reach])
  bo = stopped(1, :yard, 55_000, tray: 96)
  expect quick_round(edit harvest, [stopped(1, :dock(1), 60_000), bo]).orders
    == [:go_to_yard, :stop]
  expect quick_round(edit harvest, [moving(2, :dock(1), 60_000), bo]).orders == [none, :stop]
  expect quick_round(edit harvest, [stopped(2, :yard, 60_000), bo]).orders == [:stop, to_dock(1)]
}

test "it stays below 60%, if the other's tray is empty, or without the option" {
  (charge, tray, quick_unload) = each((59_999, 96, true), (60_000, 0, true), (60_000, 96, false))
  var harvest = harvest_with([:dock(1), :yard], rows: [out_of_reach])
  answers: [Report?] = [stopped(1, :dock(1), charge), stopped(1, :yard, 55_000, tray)]
  expect round(edit harvest, answers, quick_unload).orders == [:stop, :stop]
}

test "only the best charged leaves for one that waits with fruit, though it misses a poll" {
  var harvest = harvest_with([:dock(1), :yard, :dock(2)], rows: [out_of_reach], docks: 2)
  (ada, bo) = (stopped(1, :dock(1), 60_000), stopped(1, :yard, 55_000, tray: 96))
  expect quick_round(edit harvest, [ada, bo, stopped(1, :dock(2), 70_000)]).orders
    == [:stop, :stop, :go_to_yard]
  for cy in [some(moving(2, :dock(2), 70_000)), none] {
    expect quick_round(edit harvest, [ada, bo, cy]).orders == [:stop, :stop, none]
  }
}

test "a dock that's given up for fruit goes to fruit, unless there's danger or the option is gone" {
  (charge, quick_unload, served) = each((30_000, true, 1), (4999, true, 2), (30_000, false, 2))
  var harvest = harvest_with([:dock(1), :yard, :yard], rows: [out_of_reach])
  bo = stopped(1, :yard, 55_000, tray: 96)
  expect quick_round(edit harvest, [
    stopped(1, :dock(1), 60_000),
    bo,
    stopped(1, :yard, 30_000),
  ]).orders == [:go_to_yard, :stop, :stop]
  answers: [Report?] = [stopped(2, :yard, 60_000), bo, stopped(1, :yard, charge)]
  expect round(edit harvest, answers, quick_unload).orders[served] == to_dock(1)
}

test "a low robot that waits too puts no second robot out, and is next once the fruit is served" {
  var harvest = harvest_with([:dock(1), :dock(2), :yard, :yard], rows: [out_of_reach], docks: 2)
  (ada, cy) = (stopped(1, :dock(1), 60_000), stopped(1, :yard, 55_000, tray: 96))
  di = stopped(1, :yard, 30_000)
  _ = quick_round(edit harvest, [ada, stopped(1, :dock(2), 70_000), cy, di])
  expect quick_round(edit harvest, [ada, moving(2, :dock(2), 70_000), cy, di]).orders
    == [:stop, none, :stop, :stop]
  expect quick_round(edit harvest, [ada, stopped(2, :yard, 70_000), cy, di]).orders
    == [:stop, :stop, to_dock(2), :stop]

  harvest.field.docks = 3
  bo = stopped(2, :yard, 55_000, tray: 10)
  expect quick_round(edit harvest, [ada, bo, stopped(2, :dock(2), 55_000, tray: 96), di]).orders[3]
    == to_dock(3)
}
