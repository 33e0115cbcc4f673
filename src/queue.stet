// The order in which the robots that wait in the yard are given docks.
import ./crop { RowCrop }
import ./harvest { Harvest }
import ./levels { is_running_out, is_unloaded_and_half_charged, is_well_charged }
import ./reach { needs_dock }
import ./robot { Robot }

// Returns the positions in the fleet of the robots that wait, with the first to be served first.
pub fn queue(harvest: Harvest, far_rows: [RowCrop], quick_unload: Bool) -> List<Size> {
  robots = harvest.robots()
  var waiting = List<Size>()
  for index, robot in robots {
    if is_ready_in_yard(robot) and needs_dock(robot, far_rows) { waiting.push(index) }
  }

  is_fruit_first = waiting.any(index => harvest.duties[index].is_owed_dock)
  waiting.sorted_by(index => Rank.of(robots[index], is_fruit_first, quick_unload))
}

// The lowest rank is served first. The fields count from top to bottom, false is lower than true,
// and ties go to the first in FIELD.
data Rank {
  // Those in danger have to be first, since docks.stet counts the next docks as theirs.
  is_out_of_danger: Bool,
  only_tops_up: Bool,
  // A dock that was given up for fruit goes to fruit.
  yields_to_fruit: Bool,
  // With --quick-unload, a well-charged robot with fruit will be out again soon.
  stays_to_charge: Bool,
  // Of those that stay, the emptiest battery goes first, since waiting drains it further. Of the
  // others, the fullest tray does.
  charge_or_tray_room: Int,
}

Rank is Ordered

fn Rank.of(robot: Robot, is_fruit_first: Bool, quick_unload: Bool) -> Rank {
  now = robot.known()
  only_unloads = quick_unload and now.tray > 0 and is_well_charged(now)
  Rank {
    is_out_of_danger: not is_in_danger(robot),
    only_tops_up: is_unloaded_and_half_charged(now),
    yields_to_fruit: is_fruit_first and now.tray == 0,
    stays_to_charge: not only_unloads,
    charge_or_tray_room: if only_unloads { 100 - now.tray } else { now.charge },
  }
}

fn is_ready_in_yard(robot: Robot) -> Bool { robot.is_ready() and robot.known().place is :yard }

pub fn is_in_danger(robot: Robot) -> Bool {
  is_ready_in_yard(robot) and is_running_out(robot.known(), robot.reserve)
}

// A dock is only owed to a robot until it's sent somewhere, or has no fruit.
pub fn review_docks_owed(edit harvest: Harvest, quick_unload: Bool) {
  for index, robot in harvest.fleet.robots {
    still_waits = quick_unload and robot.task is :idle and robot.reading?.tray != 0
    if not still_waits { harvest.duties[index].is_owed_dock = false }
  }
}
