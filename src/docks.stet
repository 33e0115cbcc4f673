// Shares the docks among the robots that are waiting in the yard.
import /share/field { Field }
import ./crop { RowCrop }
import ./fleet { forgets_nothing }
import ./harvest {
  Harvest, keeps_books, leaves_none_in_old_docks, sends_none_out_too_soon,
  sends_none_to_closed_docks, stays_in_field,
}
import ./levels { can_set_out, is_rested, is_running_out }
import ./queue { is_in_danger, queue, review_docks_owed }
import ./reach { far_work, needs_dock }
import ./robot { Robot }

// The robot at `leaver` in the fleet gives up its dock, because the one at `waiter` is in danger.
pub data GivingWay { leaver: Size, waiter: Size }

// A robot that has charged enough stays until another needs its dock.
pub fn share_out(edit harvest: Harvest, quick_unload: Bool = false) -> List<GivingWay> {
  claim forgets_nothing(old harvest.fleet, harvest.fleet)
  claim stays_in_field(old harvest, harvest.fleet)
  claim if sends_none_to_closed_docks(old harvest) { sends_none_to_closed_docks(harvest) }
  claim if sends_none_out_too_soon(old harvest, quick_unload) {
    sends_none_out_too_soon(harvest, quick_unload)
  }

  claim if leaves_none_in_old_docks(old harvest) { leaves_none_in_old_docks(harvest) }
  claim leaves_none_in_danger(harvest.fleet.robots, harvest.field)

  review_docks_owed(edit harvest, quick_unload)
  far_rows = far_work(harvest)
  var waiting = List<Size>()
  for index in queue(harvest, far_rows, quick_unload) {
    if not send_to_free_dock(edit harvest, index) { waiting.push(index) }
  }

  given_way = give_way(edit harvest)
  if quick_unload { make_way_for_fruit(edit harvest, waiting, far_rows) }
  var unserved =
    waiting.size - harvest.robots().count(robot => is_leaving_dock(robot, harvest.field))
  for index in 0..harvest.robots().size {
    invariant forgets_nothing(old harvest.fleet, harvest.fleet)

    if unserved > 0 and is_done_docking(harvest.robots()[index], far_rows) {
      spec before = harvest.fleet.robots
      if harvest.fleet.try_assign(index, :go_to_yard) {
        proof leaving_endangers_none(before, harvest.fleet.robots, harvest.field, index)
        unserved -= 1
      }
    }
  }

  given_way
}

// For each robot in the queue that has fruit and no dock coming, a well-charged one that has been
// unloaded goes to the yard. It would have been given a job by now, if there were one.
fn make_way_for_fruit(edit harvest: Harvest, waiting: [Size], far_rows: [RowCrop]) {
  claim keeps_books(old harvest, harvest) and harvest.is_finishing == old harvest.is_finishing
  claim harvest.field == old harvest.field
  claim only_sends_unloaded_to_yard((old harvest).fleet.robots, harvest.fleet.robots)
  claim if leaves_none_in_danger((old harvest).fleet.robots, harvest.field) {
    leaves_none_in_danger(harvest.fleet.robots, harvest.field)
  }

  served = count_coming(harvest.robots(), harvest.field, at_most: waiting.size)
  for waiter in waiting[served..] {
    invariant only_sends_unloaded_to_yard((old harvest).fleet.robots, harvest.fleet.robots)

    if harvest.robots()[waiter].known().tray == 0 { continue }
    leaver = best_to_make_way(harvest) else return
    if needs_dock(harvest.robots()[leaver], far_rows) { harvest.duties[waiter].is_owed_dock = true }
    spec before = harvest.fleet.robots
    if not harvest.fleet.try_assign(leaver, :go_to_yard) {
      panic("nothing blocks the way to the yard")
    }

    proof leaving_endangers_none(before, harvest.fleet.robots, harvest.field, leaver)
  }
}

// It's at rest in a dock, with an empty tray and 60%.
spec fn may_make_way(robot: Robot) -> Bool {
  robot.is_ready()
    and robot.reading is some(now)
    and now.place is :dock(_)
    and now.tray == 0
    and 5 * now.charge >= 3 * now.capacity
}

spec fn only_sends_unloaded_to_yard(before: [Robot], after: [Robot]) -> Bool {
  after.size == before.size and every i, was in before {
    now = after[i]
    now == was
      or may_make_way(was)
        and now.task is :go_to_yard
        and now.phase is :to_send
        and now.reading == was.reading
        and now.is_in_service()
  }
}

// One that would be in danger in the yard stays, since it would only take its dock back.
fn best_to_make_way(harvest: Harvest) -> Size? {
  claim if result is some(index) {
    harvest.fleet.robots.get(index) is some(robot) and may_make_way(robot)
  }

  var able = List<Size>()
  for index, robot in harvest.robots() {
    if robot.is_ready()
        and harvest.field.is_working_dock(robot.known().place)
        and can_set_out(robot.known(), quick_unload: true)
        and not is_running_out(robot.known(), robot.reserve) {
      able.push(index)
    }
  }

  able.max_by(index => {
    now = harvest.robots()[index].known()
    (is_rested(now), now.charge)
  })
}

// There's a dock coming for each robot that waits in the yard with less than half the reserve, or
// else no docked robot holds the reserve and could be told to give way.
pub spec fn leaves_none_in_danger(robots: [Robot], field: Field) -> Bool {
  number_in_danger(robots) <= docks_coming(robots, field, field.docks)
    or none_can_give_way(robots, field)
}

spec fn number_in_danger(robots: [Robot]) -> Int {
  robots.count(robot => {
    robot.contact is :answering
      and not robot.is_stuck
      and robot.phase is :at_rest
      and robot.reading is some(now)
      and now.place is :yard
      and 2 * now.charge < robot.reserve
      and (now.tray > 0 or now.charge < now.capacity * 90 / 100)
  })
}

spec fn none_can_give_way(robots: [Robot], field: Field) -> Bool {
  every robot in robots {
    if robot.is_ready() and robot.reading is some(now) and now.place is :dock(dock) {
      now.charge < robot.reserve or not field.is_open(dock)
    }
  }
}

// This counts the docks up to number `last`.
spec fn docks_coming(robots: [Robot], field: Field, last: Int) -> Int {
  range_list(1, last + 1)
    .count(dock => not field.closed_docks.has(dock) and is_coming(robots, dock))
}

// The dock is free, or whoever is in it has been sent away and is neither silent nor stuck.
spec fn is_coming(robots: [Robot], dock: Int) -> Bool {
  every robot in robots {
    not (robot.task is :dock(given) and given == dock)
      and if robot.reading?.place is some(:dock(there)) and there == dock {
        robot.task is :pick(_) | :go_to_yard and robot.contact is not :silent and not robot.is_stuck
      }
  }
}

// Sending a robot to the yard adds none to those in danger, and takes no dock from them.
proof fn leaving_endangers_none(before: [Robot], after: [Robot], field: Field, leaver: Size) {
  require leaver < before.size, after.size == before.size
  require every i in 0..before.size {
    if i != leaver { after[i] == before[i] }
  }

  require after[leaver].task is :go_to_yard, after[leaver].is_in_service()
  claim if leaves_none_in_danger(before, field) { leaves_none_in_danger(after, field) }

  prove number_in_danger(after) <= number_in_danger(before)
  prove every dock: Int {
    if is_coming(before, dock) { is_coming(after, dock) }
  }
}

// For each robot in danger that has no dock coming, the best charged docked robot goes to the yard.
fn give_way(edit harvest: Harvest) -> List<GivingWay> {
  claim forgets_nothing(old harvest.fleet, harvest.fleet)
  claim leaves_none_in_danger(harvest.fleet.robots, harvest.field)

  var given_way = List<GivingWay>()
  loop {
    waiter = first_unserved_in_danger(harvest.robots(), harvest.field) else return given_way
    leaver = best_to_give_way(harvest) else return given_way
    if not harvest.fleet.try_assign(leaver, :go_to_yard) {
      panic("nothing blocks the way to the yard")
    }

    given_way.push(GivingWay { leaver, waiter })
  }
}

// The docks that are coming will go to the emptiest, so this is the emptiest of the rest.
fn first_unserved_in_danger(robots: [Robot], field: Field) -> Size? {
  claim (result is none) == (number_in_danger(robots) <= docks_coming(robots, field, field.docks))

  in_danger = emptiest_first(robots, is_in_danger)
  in_danger.get(count_coming(robots, field, at_most: in_danger.size))
}

// Counts the docks that are free or being vacated. A free one counts even while an unlocated robot
// blocks it, and so does one whose robot misses a poll as it leaves. Otherwise one robot that waits
// would empty every dock.
fn count_coming(robots: [Robot], field: Field, at_most: Size) -> Size {
  claim result == min(at_most, docks_coming(robots, field, field.docks))

  var coming = 0
  for dock in 1..=field.docks {
    if coming == at_most { break }
    if field.is_open(dock) and not robots.any(robot => keeps_dock(robot, dock)) { coming += 1 }
  }

  coming
}

fn keeps_dock(robot: Robot, dock: Int) -> Bool {
  robot.uses_dock(dock) and (robot.task is not :pick(_) | :go_to_yard or robot.needs_help())
}

fn best_to_give_way(harvest: Harvest) -> Size? {
  claim if result is none { none_can_give_way(harvest.fleet.robots, harvest.field) }

  // Giving way doesn't put the one that leaves in danger.
  claim if result is some(index) {
    harvest.fleet.robots.get(index) is some(robot)
      and robot.reading is some(now)
      and now.charge >= robot.reserve
  }

  var able = List<Size>()
  for index, robot in harvest.robots() {
    if robot.is_ready()
        and harvest.field.is_working_dock(robot.known().place)
        and robot.known().charge >= robot.reserve {
      able.push(index)
    }
  }

  able.max_by(index => harvest.robots()[index].known().charge)
}

// Returns the positions of the robots that pass the test, which have to have answered a poll.
fn emptiest_first(robots: [Robot], is_chosen: fn(Robot) -> Bool) -> List<Size> {
  claim result.size == robots.count(is_chosen)

  var chosen = List<Size>()
  for index, robot in robots {
    if is_chosen(robot) { chosen.push(index) }
  }

  chosen.sorted_by(index => robots[index].known().charge)
}

// If the fleet refuses one free dock it would refuse them all, and FIELD may give any number.
fn send_to_free_dock(edit harvest: Harvest, index: Size) -> Bool {
  for dock in 1..=harvest.field.docks {
    if not harvest.field.is_open(dock) { continue }
    if harvest.robots().any(robot => robot.uses_dock(dock)) { continue }
    return harvest.fleet.try_assign(index, :dock(dock))
  }

  false
}

fn is_leaving_dock(robot: Robot, field: Field) -> Bool {
  robot.is_in_service()
    and field.is_working_dock(robot.known().place)
    and robot.task is :pick(_) | :go_to_yard
}

fn is_done_docking(robot: Robot, far_rows: [RowCrop]) -> Bool {
  robot.is_ready() and robot.known().place is :dock(_) and not needs_dock(robot, far_rows)
}
