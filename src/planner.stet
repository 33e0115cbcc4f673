// Decides what every robot does next, after a round of polls has been recorded.
import ./dispatch
import ./docks { GivingWay }
import ./fleet { forgets_nothing }
import ./harvest {
  Harvest, has_no_new_orders, keeps_books, rests_only_in_open_docks, sends_none_out_too_soon,
  sends_none_to_closed_docks, stays_in_field,
}
import ./levels { is_unloaded_and_half_charged }
import ./recall
import ./robot { Robot }

// Each step only sees the robots that the earlier ones left without a task. Returns who gave up a
// dock and for whom, which the new state doesn't show.
pub fn plan(edit harvest: Harvest, quick_unload: Bool) -> List<GivingWay> {
  claim keeps_books(old harvest, harvest) and harvest.is_finishing == old harvest.is_finishing
  claim harvest.field == old harvest.field
  claim forgets_nothing(old harvest.fleet, harvest.fleet)
  claim stays_in_field(old harvest, harvest.fleet)
  claim docks.leaves_none_in_danger(harvest.fleet.robots, harvest.field)
  claim rests_only_in_open_docks(harvest)
  claim if has_no_new_orders(old harvest) { sends_none_to_closed_docks(harvest) }
  claim if has_no_new_orders(old harvest) { sends_none_out_too_soon(harvest, quick_unload) }

  recall.review_recalls(edit harvest, quick_unload)
  recall.stagger(edit harvest)
  recall.interrupt(edit harvest)
  if not harvest.is_finishing { dispatch.hand_out_jobs(edit harvest, quick_unload) }
  recall.bring_back(edit harvest)
  docks.share_out(edit harvest, quick_unload)
}

// The picking is done or called off, and every robot that's still on the field is safely home and
// unloaded.
pub fn is_over(harvest: Harvest) -> Bool {
  claim if result and not harvest.is_finishing {
    every crop in harvest.crop.rows { crop.unpicked.size == 0 }
  }

  claim if result {
    every robot in harvest.fleet.robots {
      robot.contact is :removed
        or robot.phase is :at_rest
          and not robot.is_stuck
          and robot.reading?.place is some(:yard | :dock(_))
    }
  }

  (harvest.is_finishing or harvest.crop.is_picked())
    and harvest.robots().all(robot => is_put_away(robot))
}

// This asks less than being rested. A robot that waits in the yard slowly drains, so with few docks
// there might never be a time when they're all rested at once. Nor might they ever all answer in
// one round, and a robot that has confirmed a stop stays where it is.
fn is_put_away(robot: Robot) -> Bool {
  if robot.contact is :removed { return true }
  if robot.phase is not :at_rest or robot.is_stuck { return false }
  reading = robot.known()
  reading.place.is_home() and is_unloaded_and_half_charged(reading)
}
