// Notices a robot that answers but gets nowhere. The clocks aren't saved, so a restart resets them.
import /share/field { Place }
import ./fleet { only_sticks }
import ./harvest { Harvest, keeps_books }
import ./robot { Robot }

// A robot has to get farther than this from a spot to count as moving.
const max_wander = 10

// `clocks` has one entry for each of the fleet's robots, in the same order.
pub type Watch { limit: Duration, clocks: List<Clocks> }

// `spots` has each place that the robot has reported from and stayed near ever since, the oldest
// first. With only one, a robot that rocks to either side of another would seem to be moving.
data Clocks { spots: List<Spot> = [] }

// `time` is how long the robot has been on orders to move since it first reported from here.
data Spot { place: Place, time: Duration }

pub fn Watch.new(robots: Size, limit: Duration) -> Watch {
  Watch { limit, clocks: List.filled(robots, Clocks {}) }
}

// Runs the clocks over a round that has just been recorded, and acts on those that have run out.
// `before` has the robots as they were when they were polled.
pub fn Watch.review(edit self, edit harvest: Harvest, before: [Robot], elapsed: Duration) {
  claim keeps_books(old harvest, harvest) and harvest.is_finishing == old harvest.is_finishing
  claim only_sticks((old harvest).fleet.robots, harvest.fleet.robots)

  // Only an answer sets off an alarm.
  claim every i, was in (old harvest).fleet.robots {
    if was.contact is not :answering { harvest.fleet.robots[i] == was }
  }

  for index, was in before {
    if @clocks[index].time_standing(was, harvest.robots()[index], elapsed) is some(time)
        and time >= @limit {
      harvest.fleet.mark_stuck(index)
      @clocks[index] = Clocks {}
    }
  }
}

// Returns how long the robot has been on orders to move without leaving some spot, or none if this
// round can't tell.
fn Clocks.time_standing(edit self, was: Robot, now: Robot, elapsed: Duration) -> Duration? {
  if now.contact is :silent | :removed { @spots.clear() }
  if was.has_order_to_move() {
    for edit spot in @spots { spot.time += elapsed }
  }

  if not now.is_in_service() { return none }
  place = now.known().place
  @spots.retain(spot => is_near(spot.place, place))
  if not @spots.any(spot => spot.place == place) { @spots.push(Spot { place, time: 0s }) }

  // A robot reports as soon as it has taken an order, before it can have moved.
  has_just_set_off = was.phase is :to_send and now.phase is :under_way
  if has_just_set_off { none } else { @spots[0].time }
}

fn is_near(spot: Place, place: Place) -> Bool {
  match (spot, place) {
    (:headland(one), :headland(other)) => (one - other).abs() <= max_wander
    (:row(row, one), :row(there, other)) => row == there and (one - other).abs() <= max_wander
    else => spot == place
  }
}
