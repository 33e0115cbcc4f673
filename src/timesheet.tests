import ./samples { full, moving, new_robot, row_1, stopped, stretch }
import ./task { Job }

test "a robot's activity follows its reports" {
  var ada = new_robot("ada")
  expect activity(ada) is :absent
  ada.hear(stopped(0, :dock(1), full, tray: 5))
  expect activity(ada) is :docked
  ada.hear(stopped(1, :dock(1), full * 89 / 100))
  expect activity(ada) is :docked
  ada.hear(stopped(1, :dock(1), full * 90 / 100))
  expect activity(ada) is :waiting

  ada.assign(:pick(Job { row: row_1, stretch: stretch(5000, 9000), reached: 0 }))
  ada.hear(moving(2, :row(row_1, 4000)))
  expect activity(ada) is :driving
  ada.hear(moving(2, :row(row_1, 5001)))
  expect activity(ada) is :picking
  ada.miss(1s, 10s)
  expect activity(ada) is :picking
  ada.miss(10s, 10s)
  expect activity(ada) is :absent
}

test "time goes under one heading, and into the total" (entries: List<(Activity, u16)>) {
  var sheet = Timesheet.new()
  for (heading, ms) in entries { sheet.add(heading, 1ms * Int(ms)) }

  expect sheet.total().ms() == entries.sum(entry => Int(entry.1))
  for heading in Activity.all {
    expect sheet.spent(heading).ms() == entries.filter(e => e.0 == heading).sum(e => Int(e.1))
  }
}
