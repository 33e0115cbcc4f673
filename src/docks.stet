// Shares the docks among the robots that are waiting in the yard.
import ./fleet { forgets_nothing }
import ./harvest { Harvest, stays_in_field }
import ./robot { Robot }
import ./timesheet { is_rested }

// The emptiest battery goes first, since waiting drains it further. A rested robot stays on charge
// until another needs its dock.
pub fn share_out(edit harvest: Harvest) {
  claim forgets_nothing(old harvest.fleet, harvest.fleet)
  claim stays_in_field(old harvest, harvest.fleet)

  var queue = List<Size>()
  for index, robot in harvest.robots() {
    if robot.is_ready() and robot.known().place is :yard and not is_rested(robot.known()) {
      queue.push(index)
    }
  }

  var unserved = 0
  for index in queue.sorted_by(index => harvest.robots()[index].known().charge) {
    if not send_to_free_dock(edit harvest, index) { unserved += 1 }
  }

  unserved -= harvest.robots().count(robot => is_leaving_dock(robot))
  for index in 0..harvest.robots().size {
    if unserved > 0 and is_done_docking(harvest.robots()[index]) {
      if harvest.fleet.try_assign(index, :go_to_yard) { unserved -= 1 }
    }
  }
}

// If the fleet refuses one free dock it would refuse them all, and FIELD may give any number.
fn send_to_free_dock(edit harvest: Harvest, index: Size) -> Bool {
  for dock in 1..=harvest.field.docks {
    if harvest.robots().any(robot => robot.uses_dock(dock)) { continue }
    return harvest.fleet.try_assign(index, :dock(dock))
  }

  false
}

fn is_leaving_dock(robot: Robot) -> Bool {
  robot.contact is :answering
    and robot.place() is some(:dock(_))
    and robot.task is :pick(_) | :go_to_yard
}

fn is_done_docking(robot: Robot) -> Bool {
  robot.is_ready() and robot.known().place is :dock(_) and is_rested(robot.known())
}
