// Shares the docks among the robots that are waiting in the yard, and puts others out for them.
import /share/field { Field }
import ./crop { RowCrop }
import ./fleet { forgets_nothing }
import ./harvest {
  Harvest, keeps_books, rests_only_in_open_docks, sends_none_out_too_soon,
  sends_none_to_closed_docks, stays_in_field,
}
import ./levels { can_set_out, is_rested, is_running_out }
import ./queue { is_in_danger, queue, review_docks_owed }
import ./reach { far_work, needs_dock }
import ./report { Reading }
import ./robot { Robot }

// The robot at `leaver` in the fleet gives up its dock, because the one at `waiter` is in danger.
pub data GivingWay { leaver: Size, waiter: Size }

// The free docks go to the front of the queue. For those that are left waiting, there are three
// reasons to put a robot out of its dock. They differ in who may leave, who goes first, and how
// many have to.
pub fn share_out(edit harvest: Harvest, quick_unload: Bool) -> List<GivingWay> {
  claim forgets_nothing(old harvest.fleet, harvest.fleet)
  claim stays_in_field(old harvest, harvest.fleet)
  claim if sends_none_to_closed_docks(old harvest) { sends_none_to_closed_docks(harvest) }
  claim if sends_none_out_too_soon(old harvest, quick_unload) {
    sends_none_out_too_soon(harvest, quick_unload)
  }

  claim if rests_only_in_open_docks(old harvest) { rests_only_in_open_docks(harvest) }
  claim leaves_none_in_danger(harvest.fleet.robots, harvest.field)

  review_docks_owed(edit harvest, quick_unload)
  far_rows = far_work(harvest)
  var waiting = List<Size>()
  for index in queue(harvest, far_rows, quick_unload) {
    if not send_to_free_dock(edit harvest, index) { waiting.push(index) }
  }

  given_way = put_out_for_danger(edit harvest)
  if quick_unload { put_out_for_fruit(edit harvest, waiting, far_rows) }
  put_out_rested(edit harvest, waiting, far_rows)
  given_way
}

// If the fleet refuses one free dock it would refuse them all, and FIELD may give any number.
fn send_to_free_dock(edit harvest: Harvest, index: Size) -> Bool {
  for dock in 1..=harvest.field.docks {
    if not harvest.field.is_open(dock) { continue }
    if harvest.robots().any(robot => robot.uses_dock(dock)) { continue }
    return harvest.fleet.try_assign(index, :dock(dock))
  }

  false
}

// A robot that holds the reserve gives way, for each in danger that has no dock coming. The best
// charged goes first.
fn put_out_for_danger(edit harvest: Harvest) -> List<GivingWay> {
  claim forgets_nothing(old harvest.fleet, harvest.fleet)
  claim leaves_none_in_danger(harvest.fleet.robots, harvest.field)
  claim only_puts_out_with_reserve((old harvest).fleet.robots, harvest.fleet.robots)

  able = docked(harvest, robot => robot.known().charge >= robot.reserve)
  leavers = by_reading(harvest.robots(), able, now => -now.charge)
  prove every i in leavers {
    i < harvest.fleet.robots.size and holds_reserve(harvest.fleet.robots[i])
  }

  var given_way = List<GivingWay>()
  for turn, leaver in leavers {
    invariant only_puts_out_with_reserve((old harvest).fleet.robots, harvest.fleet.robots)
    invariant every i, robot in harvest.fleet.robots {
      if can_give_way(robot, harvest.field) { leavers[turn..].has(i) }
    }

    waiter = first_unserved_in_danger(harvest.robots(), harvest.field) else break
    put_out(edit harvest, leaver)
    given_way.push(GivingWay { leaver, waiter })
  }

  given_way
}

// A robot that could set out leaves, for each in the queue that has fruit and no dock coming. It
// would have been given a job by now, if there were one. The rested go first, and then the best
// charged.
fn put_out_for_fruit(edit harvest: Harvest, waiting: [Size], far_rows: [RowCrop]) {
  claim keeps_books(old harvest, harvest) and harvest.is_finishing == old harvest.is_finishing
  claim harvest.field == old harvest.field
  claim only_puts_out_unloaded((old harvest).fleet.robots, harvest.fleet.robots)
  claim if leaves_none_in_danger((old harvest).fleet.robots, harvest.field) {
    leaves_none_in_danger(harvest.fleet.robots, harvest.field)
  }

  served = count_coming(harvest.robots(), harvest.field, at_most: waiting.size)
  unserved = waiting[served..].filter(index => harvest.robots()[index].known().tray > 0)
  able = docked(harvest, can_leave_for_fruit)
  leavers = by_reading(harvest.robots(), able, now => (not is_rested(now), -now.charge))
  prove every i in leavers {
    i < harvest.fleet.robots.size and is_unloaded_in_dock(harvest.fleet.robots[i])
  }

  for turn, leaver in leavers.first_items(unserved.size) {
    invariant only_puts_out_unloaded((old harvest).fleet.robots, harvest.fleet.robots)

    is_leaving_early = needs_dock(harvest.robots()[leaver], far_rows)
    if is_leaving_early { harvest.duties[unserved[turn]].is_owed_dock = true }
    put_out(edit harvest, leaver)
  }
}

// One that would be in danger in the yard stays, since it would only take its dock back.
fn can_leave_for_fruit(robot: Robot) -> Bool {
  now = robot.known()
  can_set_out(now, quick_unload: true) and not is_running_out(now, robot.reserve)
}

// A robot that no longer needs its dock leaves, for each in the queue that nobody is heard leaving
// for. The first in FIELD goes first.
fn put_out_rested(edit harvest: Harvest, waiting: [Size], far_rows: [RowCrop]) {
  claim only_puts_out((old harvest).fleet.robots, harvest.fleet.robots)
  claim if leaves_none_in_danger((old harvest).fleet.robots, harvest.field) {
    leaves_none_in_danger(harvest.fleet.robots, harvest.field)
  }

  unserved = waiting.size - harvest.robots().count(robot => is_heard_leaving(robot, harvest.field))
  if unserved <= 0 { return }
  leavers = docked(harvest, robot => not needs_dock(robot, far_rows))
  for leaver in leavers.first_items(unserved) { put_out(edit harvest, leaver) }
}

fn put_out(edit harvest: Harvest, leaver: Size) {
  claim leaver < harvest.fleet.robots.size
    and harvest.fleet.robots.size == (old harvest).fleet.robots.size
  claim every i, was in (old harvest).fleet.robots {
    now = harvest.fleet.robots[i]
    if i == leaver { is_put_out(was, now) } else { now == was }
  }

  claim if leaves_none_in_danger((old harvest).fleet.robots, harvest.field) {
    leaves_none_in_danger(harvest.fleet.robots, harvest.field)
  }

  spec before = harvest.fleet.robots
  if not harvest.fleet.try_assign(leaver, :go_to_yard) {
    panic("nothing blocks the way to the yard")
  }

  proof leaving_endangers_none(before, harvest.fleet.robots, harvest.field, leaver)
}

// Returns the positions of the robots that pass the test, of those that are ready in open docks.
fn docked(harvest: Harvest, may_leave: fn(Robot) -> Bool) -> List<Size> {
  positions_of(harvest.robots(), robot => {
    robot.is_ready() and harvest.field.is_in_open_dock(robot.known().place) and may_leave(robot)
  })
}

fn positions_of(robots: [Robot], is_chosen: fn(Robot) -> Bool) -> List<Size> {
  claim result.size == robots.count(is_chosen)

  var chosen = List<Size>()
  for index, robot in robots {
    if is_chosen(robot) { chosen.push(index) }
  }

  chosen
}

// Sorts positions in the fleet by their robots' latest readings. Ties keep their order.
fn by_reading<K: Ordered>(robots: [Robot], positions: [Size], key: fn(Reading) -> K) -> List<Size> {
  positions.sorted_by(index => key(robots[index].known()))
}

// The docks that are coming are counted as the emptiest robots', so this is the emptiest of the
// rest.
fn first_unserved_in_danger(robots: [Robot], field: Field) -> Size? {
  claim (result is none) == (number_in_danger(robots) <= docks_coming(robots, field, field.docks))

  in_danger = by_reading(robots, positions_of(robots, is_in_danger), now => now.charge)
  in_danger.get(count_coming(robots, field, at_most: in_danger.size))
}

// Counts the docks that are free, or whose robots are expected to leave. A free one counts even
// while an unlocated robot blocks it, or one robot that waits would empty every dock.
fn count_coming(robots: [Robot], field: Field, at_most: Size) -> Size {
  claim result == min(at_most, docks_coming(robots, field, field.docks))

  var coming = 0
  for dock in 1..=field.docks {
    if coming == at_most { break }
    if not field.is_open(dock) { continue }
    if robots.all(robot => not robot.uses_dock(dock) or is_expected_to_leave(robot)) { coming += 1 }
  }

  coming
}

// There are two tests of whether a dock is being vacated, which differ when its robot misses a
// poll. This one still holds then. It's for danger and for fruit, where the next to be put out
// would lose a dock that it may still need.
fn is_expected_to_leave(robot: Robot) -> Bool { is_sent_away(robot) and not robot.needs_help() }

// This one doesn't hold after a missed poll. It's for putting out the rested, who lose nothing.
fn is_heard_leaving(robot: Robot, field: Field) -> Bool {
  is_sent_away(robot) and robot.is_in_service() and field.is_in_open_dock(robot.known().place)
}

fn is_sent_away(robot: Robot) -> Bool { robot.task is :pick(_) | :go_to_yard }

// ---- The terms of the claims ----

// There's a dock coming for each robot that waits in the yard with less than half the reserve, or
// else no docked robot holds the reserve and could be told to give way.
pub spec fn leaves_none_in_danger(robots: [Robot], field: Field) -> Bool {
  number_in_danger(robots) <= docks_coming(robots, field, field.docks)
    or none_can_give_way(robots, field)
}

spec fn number_in_danger(robots: [Robot]) -> Int {
  robots.count(robot => {
    robot.contact is :answering
      and not robot.is_stuck
      and robot.phase is :at_rest
      and robot.reading is some(now)
      and now.place is :yard
      and 2 * now.charge < robot.reserve
      and (now.tray > 0 or now.charge < now.capacity * 90 / 100)
  })
}

spec fn none_can_give_way(robots: [Robot], field: Field) -> Bool {
  every robot in robots { not can_give_way(robot, field) }
}

spec fn can_give_way(robot: Robot, field: Field) -> Bool {
  robot.is_ready()
    and robot.reading?.place is some(:dock(dock))
    and field.is_open(dock)
    and holds_reserve(robot)
}

// This counts the docks up to number `last`.
spec fn docks_coming(robots: [Robot], field: Field, last: Int) -> Int {
  range_list(1, last + 1)
    .count(dock => not field.closed_docks.has(dock) and is_coming(robots, dock))
}

// The dock is free, or whoever is in it has been sent away and is neither silent nor stuck.
spec fn is_coming(robots: [Robot], dock: Int) -> Bool {
  every robot in robots {
    not (robot.task is :dock(given) and given == dock)
      and if robot.reading?.place is some(:dock(there)) and there == dock {
        robot.task is :pick(_) | :go_to_yard and robot.contact is not :silent and not robot.is_stuck
      }
  }
}

// The robot was ready for an order, and has been given one for the yard.
spec fn is_put_out(was: Robot, now: Robot) -> Bool {
  was.is_ready()
    and now.task is :go_to_yard
    and now.phase is :to_send
    and now.reading == was.reading
    and now.is_in_service()
}

spec fn only_puts_out(before: [Robot], after: [Robot]) -> Bool {
  after.size == before.size
    and every i, was in before { after[i] == was or is_put_out(was, after[i]) }
}

spec fn only_puts_out_unloaded(before: [Robot], after: [Robot]) -> Bool {
  only_puts_out(before, after)
    and every i, was in before { after[i] == was or is_unloaded_in_dock(was) }
}

// Giving way doesn't put the one that leaves in danger.
spec fn only_puts_out_with_reserve(before: [Robot], after: [Robot]) -> Bool {
  only_puts_out(before, after) and every i, was in before { after[i] == was or holds_reserve(was) }
}

spec fn holds_reserve(robot: Robot) -> Bool {
  robot.reading is some(now) and now.charge >= robot.reserve
}

// It's at rest in a dock, with an empty tray and 60%.
spec fn is_unloaded_in_dock(robot: Robot) -> Bool {
  robot.is_ready()
    and robot.reading is some(now)
    and now.place is :dock(_)
    and now.tray == 0
    and 5 * now.charge >= 3 * now.capacity
}

// Sending a robot to the yard adds none to those in danger, and takes no dock from them.
proof fn leaving_endangers_none(before: [Robot], after: [Robot], field: Field, leaver: Size) {
  require leaver < before.size, after.size == before.size
  require every i in 0..before.size {
    if i != leaver { after[i] == before[i] }
  }

  require after[leaver].task is :go_to_yard, after[leaver].is_in_service()
  claim if leaves_none_in_danger(before, field) { leaves_none_in_danger(after, field) }

  prove number_in_danger(after) <= number_in_danger(before)
  prove every dock: Int {
    if is_coming(before, dock) { is_coming(after, dock) }
  }
}
