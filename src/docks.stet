// Shares the docks among the robots that are waiting in the yard.
import ./fleet { forgets_nothing }
import ./harvest { Harvest, stays_in_field }
import ./robot { Robot }
import ./timesheet { is_rested }

// The emptiest battery goes first, since waiting drains it further. A rested robot stays on charge
// until another needs its dock.
pub fn share_out(edit harvest: Harvest) {
  claim forgets_nothing(old harvest.fleet, harvest.fleet)
  claim stays_in_field(old harvest, harvest.fleet)
  claim leaves_none_in_danger(harvest.fleet.robots, harvest.field.docks)

  var queue = List<Size>()
  for index, robot in harvest.robots() {
    if robot.is_ready() and robot.known().place is :yard and not is_rested(robot.known()) {
      queue.push(index)
    }
  }

  var unserved = 0
  for index in queue.sorted_by(index => harvest.robots()[index].known().charge) {
    if not send_to_free_dock(edit harvest, index) { unserved += 1 }
  }

  unserved -= harvest.robots().count(robot => is_leaving_dock(robot))
  for index in 0..harvest.robots().size {
    if unserved > 0 and is_done_docking(harvest.robots()[index]) {
      if harvest.fleet.try_assign(index, :go_to_yard) { unserved -= 1 }
    }
  }
}

// There's a dock coming for each robot that waits in the yard with less than half the reserve, or
// else no docked robot holds the reserve and could be told to give way.
pub spec fn leaves_none_in_danger(robots: [Robot], docks: Int) -> Bool {
  coming = range_list(1, docks + 1).count(dock => is_coming(robots, dock))
  robots.count(robot => is_in_danger(robot)) <= coming or every robot in robots {
    if robot.is_ready() and robot.reading is some(now) and now.place is :dock(dock) {
      now.charge < robot.reserve or not (1 <= dock <= docks)
    }
  }
}

// The dock is free, or whoever is in it has been sent away and hasn't fallen silent.
spec fn is_coming(robots: [Robot], dock: Int) -> Bool {
  every robot in robots {
    not (robot.task is :dock(given) and given == dock)
      and if robot.reading?.place is some(:dock(there)) and there == dock {
        robot.task is :pick(_) | :go_to_yard and robot.contact is not :silent
      }
  }
}

fn is_in_danger(robot: Robot) -> Bool {
  robot.is_ready()
    and robot.reading is some(now)
    and now.place is :yard
    and now.charge * 2 < robot.reserve
    and not is_rested(now)
}

// If the fleet refuses one free dock it would refuse them all, and FIELD may give any number.
fn send_to_free_dock(edit harvest: Harvest, index: Size) -> Bool {
  for dock in 1..=harvest.field.docks {
    if harvest.robots().any(robot => robot.uses_dock(dock)) { continue }
    return harvest.fleet.try_assign(index, :dock(dock))
  }

  false
}

fn is_leaving_dock(robot: Robot) -> Bool {
  robot.contact is :answering
    and robot.place() is some(:dock(_))
    and robot.task is :pick(_) | :go_to_yard
}

fn is_done_docking(robot: Robot) -> Bool {
  robot.is_ready() and robot.known().place is :dock(_) and is_rested(robot.known())
}
