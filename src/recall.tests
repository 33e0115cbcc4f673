import /share/field { Place, Row }
import /share/wire { Order }
import ./planner { plan }
import ./report { Report }
import ./samples {
  all_of_row_1, at, full, harvest_with, moving, on_second_job, pick, quick_round, round, row_1,
  row_2, row_of_80_m, stopped, stretch,
}

// Ada is picking the far half of row 1 and Bo is behind her, both under order number 2.
fn shared_row() -> Harvest {
  var harvest = harvest_with([at(5000), at(0)], rows: [row_1])
  for index, part in [stretch(5000, 10_000), stretch(0, 4000)] {
    job = Job { row: row_1, stretch: part, reached: part.from, stood: part.from }
    _ = harvest.fleet.try_assign(index, :pick(job))
  }

  _ = round(edit harvest, [moving(2, at(6000)), moving(2, at(1000))])
  harvest
}

// ---- When a robot is called back ----

test "a robot with a full tray is called back, and a rested one takes over its row" {
  var harvest = harvest_with([:yard], rows: [row_1])
  expect round(edit harvest, [stopped(1, :yard)]).orders == [pick(1, stretch(0, 10_000))]
  expect round(edit harvest, [moving(2, at(3000), tray: 94)]).orders == [none]
  expect round(edit harvest, [moving(2, at(3100), tray: 95)]).orders == [:stop]
  expect round(edit harvest, [stopped(3, at(3105), tray: 95)]).orders == [:leave_row]
  expect round(edit harvest, [stopped(4, :headland(1000), tray: 95)]).orders == [:go_to_yard]
  expect harvest.duties[0].recall == :full_tray
  expect round(edit harvest, [stopped(5, :yard)]).orders == [pick(1, stretch(3105, 10_000))]
}

test "a robot that uses more than was expected gets a shorter job, and is then called back" {
  var harvest = harvest_with([:yard], rows: [row_1])
  _ = round(edit harvest, [stopped(1, :yard)])
  expect round(edit harvest, [moving(2, at(3000), 12_000)]).orders == [:stop]
  expect round(edit harvest, [stopped(3, at(3000), 12_000)]).orders
    == [pick(1, stretch(3000, 4272))]
  expect round(edit harvest, [stopped(4, at(4272), 10_600)]).orders == [:leave_row]
  expect harvest.duties[0].recall == :low_battery
}

test "after a wrong answer from its end, a job is still cut short if it stops being affordable" {
  var harvest = on_second_job(row_of_80_m, 500)
  _ = round(edit harvest, [moving(3, :row(row_of_80_m, 8000))])
  expect round(edit harvest, [moving(3, :row(row_of_80_m, 1540), 15_000)]).orders == [:stop]
}

test "a robot in a dock that's gone is sent to the yard, rested or not, though there's work" {
  var harvest = harvest_with([:dock(2)])
  expect round(edit harvest, [stopped(1, :dock(2), each(38_000, full))]).orders == [:go_to_yard]
}

test "a recall ends at 60% only with quick unloading, and in the yard or an open dock" {
  quick_unload = each(false, true)
  place: Place = each(:yard, :dock(1), :dock(2), :dock(3), :headland(1), at(0))
  var harvest = harvest_with([place], docks: 2)
  harvest.field.closed_docks.push(2)
  harvest.duties[0].recall = :early
  orders = round(edit harvest, [stopped(1, place, 60_000)], quick_unload).orders
  is_ended = quick_unload and place is :yard | :dock(1)
  expect (harvest.duties[0].recall is none) == is_ended
  expect (orders == [all_of_row_1]) == is_ended
}

// ---- Early recalls ----

test "of two half spent robots with one dock, only the more spent comes in early" {
  var harvest = harvest_with([:yard, :yard])
  _ = round(edit harvest, [stopped(1, :yard), stopped(1, :yard)])
  ada = moving(2, at(3000), tray: 50)
  expect round(edit harvest, [ada, moving(2, :row(row_2, 3000), tray: 49)]).orders == [none, none]
  expect round(edit harvest, [ada, moving(2, :row(row_2, 3000), tray: 60)]).orders == [none, :stop]
  expect harvest.duties.map(duty => duty.recall) == [none, :early]
}

test "early recalls go by the docks that are open" {
  (closed, expected) = each((0, 0), (1, 1), (2, 0))
  var harvest = harvest_with([:yard, :yard], docks: 2)
  for dock in 1..=closed { harvest.field.closed_docks.push(dock) }
  _ = round(edit harvest, [stopped(1, :yard), stopped(1, :yard)])
  _ = round(edit harvest, [moving(2, at(3000), tray: 50), moving(2, :row(row_2, 3000), tray: 60)])
  expect harvest.duties.count(duty => duty.recall == :early) == expected
}

test "nobody comes in early for a dock that a silent robot holds" {
  var harvest = harvest_with([:yard, :yard, :dock(1)])
  for _ in 0..2 {
    harvest.record([stopped(1, :yard), stopped(1, :yard), none], 1s, 2s)
  }

  _ = plan(edit harvest, quick_unload: false)
  answers: [Report?] = [moving(2, at(3000), tray: 50), moving(2, :row(row_2, 3000), tray: 60), none]
  expect round(edit harvest, answers).orders == [none, none, :stop]
}

test "early recalls count a stuck robot's dock as taken, but don't save one for it" {
  (place, expected): (Place, Int) = each((:dock(1), 0), (:yard, 1))
  var harvest = harvest_with([:yard, :yard, place])
  harvest.fleet.mark_stuck(2)
  cy = stopped(2, place, if place is :yard { 40_000 } else { full })
  _ = round(edit harvest, [stopped(1, :yard), stopped(1, :yard), cy])
  _ = round(edit harvest, [
    moving(2, at(3000), tray: 50),
    moving(2, :row(row_2, 3000), tray: 60),
    cy,
  ])
  expect harvest.duties.count(duty => duty.recall == :early) == expected
}

test "a silent robot in a dock that's gone doesn't hold up an early recall" {
  var harvest = harvest_with([:yard, :yard, :dock(2)])
  harvest.record([stopped(1, :yard), stopped(1, :yard), none], 2s, 2s)
  _ = plan(edit harvest, quick_unload: false)
  answers: [Report?] = [moving(2, at(3000), tray: 50), moving(2, :row(row_2, 3000), tray: 60), none]
  expect round(edit harvest, answers).orders == [none, :stop, :stop]
}

test "robots that set out at 60% aren't called in early for what they picked on earlier trips" {
  var harvest = harvest_with([:dock(1), :yard])
  for edit duty in harvest.duties { duty.picked_this_trip = 70_000 }
  _ = quick_round(edit harvest, [stopped(1, :dock(1), 60_000), stopped(1, :yard, 60_000)])
  answers: [Report?] = [moving(2, at(10), 59_800), moving(2, :row(row_2, 10), 59_800)]
  expect quick_round(edit harvest, answers).orders == [none, none]
}

// ---- Clearing the way for a recalled, silent or stuck robot ----

test "the way out is cleared for a recalled robot" {
  var harvest = shared_row()
  ada = stopped(2, at(6000), tray: 100)
  expect round(edit harvest, [ada, moving(2, at(1000))]).orders == [:stop, :stop]
  expect round(edit harvest, [ada, stopped(3, at(1000))]).orders == [:stop, :leave_row]
  expect round(edit harvest, [ada, moving(4, at(0))]).orders == [:stop, none]
  expect round(edit harvest, [ada, stopped(4, :headland(1000))]).orders == [:leave_row, :go_to_yard]
}

test "a recall doesn't disturb the robot ahead" {
  var harvest = shared_row()
  answers: [Report?] = [moving(2, at(6000)), stopped(2, at(1000), tray: 100)]
  expect round(edit harvest, answers).orders == [none, :leave_row]
}

test "a robot behind a silent one comes out, so that it can be fetched" {
  var harvest = shared_row()
  expect round(edit harvest, [none, moving(2, at(1000))]).orders == [none, none]
  expect round(edit harvest, [none, moving(2, at(1000))]).orders == [:stop, :stop]
  expect round(edit harvest, [none, stopped(3, at(1000))]).orders == [:stop, :leave_row]
}

test "a robot beyond a silent one saves its charge until that one is found" {
  var harvest = shared_row()
  for _ in 0..2 { _ = round(edit harvest, [moving(2, at(6000)), none]) }
  expect round(edit harvest, [stopped(3, at(6000)), none]).orders == [:stop, :stop]
  expect harvest.fleet.remove(1)
  expect round(edit harvest, [stopped(3, at(6000)), none]).orders[0]
    == pick(1, stretch(6000, 10_000))
}

test "a picker is stopped when one that was sent in behind it falls silent on the way" {
  var harvest = harvest_with([at(5000), :yard], rows: [row_1])
  harvest.crop.rows[0].mark_picked(stretch(4000, 5000))
  expect round(edit harvest, [stopped(1, at(5000)), stopped(1, :yard)]).orders
    == [pick(1, stretch(5000, 10_000)), pick(1, stretch(0, 4000))]
  expect round(edit harvest, [moving(2, at(5010)), none]).orders[0] is none
  expect round(edit harvest, [moving(2, at(5020)), none]).orders[0] == :stop
}

test "a robot behind a stuck one comes out, and one beyond it stands still" {
  var harvest = shared_row()
  (stuck, expected): (Size, List<Order?>) = each((0, [:stop, :leave_row]), (1, [:stop, :stop]))
  harvest.fleet.mark_stuck(stuck)
  expect round(edit harvest, [moving(2, at(6000)), moving(2, at(1000))]).orders == [:stop, :stop]
  expect round(edit harvest, [stopped(3, at(6000)), stopped(3, at(1000))]).orders == expected
}

// ---- Stopping for a robot that's in the way ----

test "a robot that turns up in another's way stops them both" {
  var harvest = harvest_with([:yard, :yard])
  _ = round(edit harvest, [stopped(1, :yard), stopped(1, :yard)])
  expect round(edit harvest, [moving(2, at(100)), moving(2, at(5000))]).orders == [:stop, :stop]
}

test "a robot is stopped if another turns up in the dock that it's heading for" {
  var harvest = harvest_with([:yard, :yard], rows: [])
  expect round(edit harvest, [stopped(1, :yard, tray: 9), stopped(1, :yard)]).orders[0]
    is some(:dock(_))
  expect round(edit harvest, [moving(2, :yard, tray: 9), stopped(1, :dock(1))]).orders[0] == :stop
}

test "a picker is stopped if another turns up within the gap past the end of its job" {
  var harvest = shared_row()
  expect round(edit harvest, [stopped(2, at(4201)), moving(2, at(1000))]).orders[1] is none
  expect round(edit harvest, [stopped(3, at(each(4001, 4200))), moving(2, at(1000))]).orders[1]
    == :stop
}

test "a robot that's backing up is stopped if another turns up within the gap behind it" {
  var harvest = harvest_with([at(3100), :yard], rows: [row_1])
  harvest.crop.rows[0].mark_picked(stretch(0, 3000))
  _ = round(edit harvest, [stopped(1, at(3100)), stopped(1, :yard)])
  expect round(edit harvest, [moving(2, at(3090)), stopped(1, at(2799))]).orders[0] is none
  expect round(edit harvest, [moving(2, at(3080)), stopped(2, at(2800))]).orders[0] == :stop
}

test "after a wrong answer from far ahead, a picker is still stopped for a robot in its way" {
  var harvest = harvest_with([:yard, :yard], rows: [Row { ..row_1, length: 1900 }])
  _ = round(edit harvest, [stopped(1, :yard), stopped(1, :yard, 40_000)])
  _ = round(edit harvest, [moving(2, at(1800)), none])
  ada = moving(2, each(at(100), :headland(900)))
  expect round(edit harvest, [ada, stopped(3, at(1000))]).orders[0] == :stop
}

test "a robot that's leaving isn't stopped for one that's just beyond it" {
  var harvest = harvest_with([at(3000), at(3100)], rows: [row_1])
  harvest.is_finishing = true
  expect round(edit harvest, [stopped(1, at(3000)), stopped(1, at(3100))]).orders
    == [:leave_row, :stop]
  expect round(edit harvest, [moving(2, at(2990)), stopped(1, at(3100))]).orders == [none, :stop]
}
