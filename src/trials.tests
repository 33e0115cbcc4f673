// Whole harvests against simulated robots. rig.tests plays them, and checks every round.
import /share/field { Stretch }
import /share/wire { InRow, OnHeadland, Pick }
import ./practice/world { Build }
import ./rig {
  Few, Loss, Mishaps, Overshoot, Pause, Slot, Trial, Waver, distant_row, new_harvest, one_row,
  play_through, reserve, slow_chargers,
}
import ./watch { Watch }

// The generated inputs are drawn from these ranges.
type Dozens = Int where 1 <= it <= 8
type LowCharge = Int where 30 <= it <= 100
type Length = Int where 1 <= it <= 10_000
type Minutes = Int where 0 <= it <= 20
type Victim = Int where 0 <= it < 4
type Meters = Int where 1 <= it <= 300
type BatteryWh = Int where 25 <= it <= 500
type PickCost = Int where 100 <= it <= 3000
type Pair = Int where 1 <= it <= 2
type Spin = Int where 11 <= it <= 31
type LargeBatteryWh = Int where 100 <= it <= 500
type DriveCost = Int where 20 <= it <= 400
type Charge = Int where 5 <= it <= 100
type LowFleet = List<LowCharge> where 1 <= it.size <= 6
type Jams = List<(Pause, Pause, Spin)> where it.size <= 3
type Charges = List<Charge> where 1 <= it.size <= 3

// A rested robot can begin a row about 1,800 m away, and a full one about 2,000 m.
type FarMouth = Int where 170_000 <= it <= 210_000

// ---- A harvest is finished, whatever goes wrong ----

test "a field is picked, and the account of picking time is within 5% of the truth" {
  var trial = Trial.new([Build {}; 4], rows: 10, length: 8000, docks: 1)
  trial.play_to_end()
  true_seconds = 10 * 8000 / 5
  expect (trial.fleet_seconds(:picking) - true_seconds).abs() * 20 < true_seconds
}

test "whatever goes wrong, there's no accident and the field gets picked" (
  last_robot: Slot,
  rows: Few,
  docks: Few,
  loss: Loss,
  mishaps: Mishaps,
  seed: u16,
  overshoot: Overshoot,
  quick_unload: Bool,
) {
  set_time_limit(120s)
  play_through(last_robot + 1, rows, docks, loss, mishaps, seed, overshoot, quick_unload)
}

test "a fleet of any size ends its run, however many docks it has and polls it loses" (
  dozens: Dozens,
  robots_per_dock: Dozens,
  loss: Loss,
  seed: u16,
) {
  set_time_limit(120s)
  robots = 12 * dozens
  builds = List.filled(robots, Build { capacity_mwh: 25_000 })
  var trial = Trial.new(builds, rows: robots, length: 300, docks: robots / robots_per_dock, seed)
  trial.loss_percent = loss
  trial.play_to_end()
}

test "a large fleet's run ends soon after it's home, though a tenth of the polls are lost" {
  var trial = Trial.new([Build {}; 100], rows: 100, length: 300, docks: 10)
  trial.loss_percent = 10
  trial.play(1200)
  expect trial.world.unpicked_cm() == 0
  expect trial.world.machines.all(machine => machine.position is :yard | :dock(_))
  expect trial.world.machines.all(machine => machine.load_cm == 0)

  trial.play_to_end()
  expect trial.seconds < 1500
}

test "pickers that share rows and now and then report a wrong depth leave no fruit" (
  robots: Few,
  rows: Pair,
  wrong_percent: Few,
  loss: Loss,
  seed: u16,
) {
  set_time_limit(120s)
  var trial =
    Trial.new(List.filled(robots, Build { tray_cm: 1500 }), rows, length: 5000, docks: 1, seed)
  trial.wrong_percent = wrong_percent
  trial.loss_percent = loss
  trial.play_to_end()
  expect trial.harvest.duties.sum(duty => duty.picked) == rows * 5000
}

// ---- Late and forgotten orders ----

// This failed while the protocol let a robot forget its order number.
test "an old order that arrives just after a reboot is ignored" {
  mishaps: Mishaps = [
    (256, :keeper_restarts(5)),
    (212, :is_carried_off(1, 4)),
    (264, :reboots(0)),
    (152, :reboots(2)),
  ]
  play_through(robots: 5, rows: 3, docks: 1, loss: 26, mishaps, seed: 65_535)
}

// This failed before a robot had to add 1 to its number when it's switched on.
test "an order from before a robot was carried off is ignored when it's switched on again" {
  mishaps: Mishaps = [(12, :is_carried_off(0, 8)), (4, :keeper_restarts(17))]
  play_through(robots: 5, rows: 1, docks: 1, loss: 30, mishaps, seed: 1)
}

test "a robot that goes quiet on an order from before a new STATE folder isn't run into" {
  var trial = Trial.new([Build {}; 2], rows: 1, length: 1500, docks: 1)
  trial.play(12)
  expect trial.world.machines.map(machine => machine.order is :pick(_)) == [true, false]

  trial.start_afresh()
  trial.play_round()
  trial.suffer(:goes_quiet(0, 300))
  trial.play_to_end()
}

test "an order that arrives late from before a new STATE folder isn't taken for a new one" {
  var trial = Trial.new([Build {}; 2], rows: 1, length: 1500, docks: 1)
  trial.world.machines[0].charge = 95_000 * 100
  while not trial.harvest.robots()[1].is_on_job() { trial.play_round() }
  held_up = trial.harvest.robots()[1].poll()

  // This time the other robot is the better charged, and gets the job.
  trial.start_afresh()
  trial.world.machines[1].charge = 91_000 * 100
  while not trial.harvest.robots()[0].is_on_job() { trial.play_round() }
  _ = trial.world.answer(held_up)
  trial.world.machines[1].is_muted = true
  trial.play(300)
}

test "a late order that's taken just after a robot's first answer does no harm" {
  mishaps: Mishaps = [(4, :keeper_restarts(0)), (8, :keeper_starts_afresh)]
  play_through(robots: 3, rows: 2, docks: 1, loss: 29, mishaps, seed: 7)
}

// ---- Sharing rows, and backing up ----

test "two robots in one row pick it in less than two thirds of the time" {
  var pair = Trial.new([Build {}; 2], rows: 1, length: 10_000, docks: 2)
  var single = Trial.new([Build {}], rows: 1, length: 10_000, docks: 2)
  pair.play_to_end()
  single.play_to_end()
  expect pair.seconds * 3 < single.seconds * 2
}

// They collided while only a robot on the job's own stretch counted as being in the way.
test "a robot that's switched on just past the end of another's job isn't run into" {
  var trial = Trial.new([Build {}; 2], rows: 1, length: 10_000, docks: 2)
  trial.world.machines[1].is_switched_off = true
  trial.play(40)
  expect trial.harvest.fleet.remove(1)
  trial.play(60)

  :pick(job) = trial.world.machines[0].order else panic("the first robot has its trial job")
  trial.world.machines[1].position = :row(InRow { row: 1, cm: job.to_cm + 10 })
  trial.world.machines[1].is_switched_off = false

  // With nothing to pick ahead of it, it stays where it is.
  trial.harvest.crop.rows[0].mark_picked(Stretch { from: job.to_cm, to: 10_000 })
  trial.play(300)
}

test "five robots that roll on 3 cm after each job take less than 2% longer" {
  var exact = Trial.new([Build {}; 5], rows: 3, length: 10_000, docks: 2)
  var rolling = Trial.new([Build { overshoot_cm: 3 }; 5], rows: 3, length: 10_000, docks: 2)
  exact.play_to_end()
  rolling.play_to_end()
  expect rolling.seconds * 100 < exact.seconds * 102
}

test "a robot with charge and room to spare never leaves its row with fruit ahead of it" (
  length: Length,
  overshoot_cm: Overshoot,
  loss: Loss,
  seed: u16,
) {
  build = Build { capacity_mwh: 200_000, overshoot_cm }
  var trial = Trial.new([build], rows: 1, length, docks: 1, seed)
  trial.loss_percent = loss
  while trial.world.machines[0].position is not :row(_) { trial.play_round() }
  while trial.world.machines[0].position is :row(_) { trial.play_round() }
  expect trial.harvest.duties[0].recall is none
  expect trial.world.unpicked_cm() <= overshoot_cm
  trial.play_to_end()
}

// ---- Learning the rates in time ----

test "a thirsty robot's rates are learned before they can strand it" {
  thirsty = Build { drive_mwh_per_m: 100, pick_mwh_per_m: 1600 }
  var trial = Trial.new([thirsty, Build {}], rows: 3, length: 12_000, docks: 1)
  trial.play_to_end()

  // What a robot uses just to stay on counts too, which is 2 a meter driving and 20 picking.
  robots = trial.harvest.robots()
  expect 100 <= robots[0].driving.rate <= 110 and 1600 <= robots[0].picking.rate <= 1700
  expect 20 <= robots[1].driving.rate <= 25 and 400 <= robots[1].picking.rate <= 440
}

test "a thirsty robot that loses contact on its first job doesn't pick itself flat" {
  mishaps: Mishaps = [
    (20, :goes_quiet(0, 8)),
    (0, :keeper_restarts(8)),
    (28, :goes_quiet(1, 300)),
    (12, :keeper_restarts(300)),
  ]
  play_through(robots: 2, rows: 2, docks: 1, loss: 0, mishaps, seed: 0)
}

test "a robot that uses more than was guessed never runs flat, however its readings waver" (
  waver: Waver?,
  drive_cost: DriveCost,
  pick_cost: PickCost,
  mouth_m: Meters,
  loss: Loss,
  seed: u16,
) {
  set_time_limit(120s)
  build = Build { drive_mwh_per_m: drive_cost, pick_mwh_per_m: drive_cost + pick_cost }
  var trial = one_row([build], mouth_m * 100, 30_000, seed)
  trial.poll_seconds = 2
  trial.waver = waver
  trial.loss_percent = loss
  trial.play(3 * 3600)
}

// This ran flat while a job that was sized with caution was checked without it.
test "a thirsty robot gets home, though its first job made its picking seem cheap" {
  build = Build { drive_mwh_per_m: 150, pick_mwh_per_m: 1022 }
  var trial = one_row([build], mouth: 10_100, length: 30_000)
  trial.poll_seconds = 2
  trial.waver = :sags_when_moving
  trial.play(3 * 3600)
}

test "with exact readings, one short job is enough for a robot to be given the rest of its row" {
  var trial = one_row([Build {}], mouth: 1000, length: 8000)
  trial.play(180)
  expect trial.world.machines[0].order == :pick(Pick { row: 1, from_cm: 500, to_cm: 8000 })
}

// ---- A job isn't called off for nothing ----

test "two robots share a row of 300 m, and neither is turned back on its way in" {
  var trial = one_row([Build {}; 2], mouth: 1000, length: 30_000)
  trial.harvest = new_harvest(trial.world, pick_guess: 500)
  var is_to_be_lost = each(false, true)
  trial.play_until_over(6h, (edit it) => {
    it.play_round_without_turning_back()
    if is_to_be_lost
        and it.harvest.duties[0].recall is not none
        and it.world.machines[0].position is :headland(_) {
      is_to_be_lost = false
      expect it.world.carry_off("r0")
      for _ in 0..30 { it.play_round_without_turning_back() }
      it.typed.push("found r0")
    }
  })

  expect not is_to_be_lost
}

test "a robot that uses no more than its rates say is never turned back for lack of charge" (
  robots: Pair,
  mouth_m: Meters,
  picked_m: Meters,
  left_m: Meters,
  battery_wh: BatteryWh,
  pick_cost: PickCost,
  overshoot_cm: Overshoot,
) {
  set_time_limit(120s)
  build = Build {
    capacity_mwh: battery_wh * 1000,
    pick_mwh_per_m: pick_cost,
    standby_mwh: 0,
    overshoot_cm,
  }

  var trial = one_row(List.filled(robots, build), mouth_m * 100, (picked_m + left_m) * 100)
  trial.poll_seconds = 4
  trial.harvest = new_harvest(trial.world, pick_guess: pick_cost)
  trial.harvest.crop.rows[0].mark_picked(Stretch { from: 0, to: picked_m * 100 })
  while trial.seconds < 2 * 3600 { trial.play_round_without_turning_back() }
  expect trial.harvest.duties.any(duty => duty.picked > 0) or trial.says_too_far()
}

// ---- Wavering readings and rocking don't ground a robot ----

test "a robot whose battery readings waver by 1% picks an easy row, even if it's thirsty" {
  build = each(Build {}, Build { drive_mwh_per_m: 60, pick_mwh_per_m: 1200 })
  var trial = one_row([build], mouth: 10_000, length: 8000, seed: each(0..10))
  trial.waver = :at_random
  trial.play_to_end_within_reach()
}

test "a robot that rocks 2 cm in the mud for five minutes picks its row once it's freed" {
  mwh = each(11, 31)
  var trial = one_row([Build {}], mouth: 30_000, length: 2000)
  trial.watch = Watch.new(1, 5m)
  while trial.world.machines[0].position != :headland(OnHeadland { cm: 500 }) { trial.play_round() }
  for second in 0..305 {
    trial.rock_to(:headland(OnHeadland { cm: 500 + 2 * (second % 2) }), mwh)
  }

  expect trial.harvest.robots()[0].is_stuck
  trial.play_to_end_within_reach()
}

test "no wavering or rocking within the limits grounds a sound robot, or triples its driving rate" (
  waver: Waver?,
  jams: Jams,
  mouth_m: Meters,
  battery_wh: LargeBatteryWh,
  loss: Loss,
  seed: u16,
) {
  set_time_limit(120s)
  var trial = one_row([Build { capacity_mwh: battery_wh * 1000 }], mouth_m * 100, 4000, seed)
  trial.watch = Watch.new(1, 4m)
  trial.waver = waver
  trial.loss_percent = loss
  for (pause, seconds, mwh) in jams {
    trial.play(pause)
    trial.rock(seconds, mwh)
    expect trial.harvest.robots()[0].driving.rate < 3 * 22
  }

  trial.play_to_end_within_reach()
  expect trial.harvest.robots()[0].driving.rate < 3 * 22
}

// ---- Far rows ----

test "a row that's too far for the battery is left, and nobody is stranded trying" {
  var trial = Trial.new([Build { drive_mwh_per_m: 400 }], rows: 1, length: 20_000, docks: 1)
  trial.play(12 * 3600)
  expect 9000 < trial.world.unpicked_cm() < 11_000 and trial.world.machines[0].position is :dock(_)
}

test "a robot at 92% charges on for a row that needs 95%, which is never called too far" {
  var trial = distant_row(188_000, [92])
  trial.play_until_over(3h, (edit it) => {
    it.play_round()
    expect not it.says_too_far()
  })
}

test "a row that a full robot can't reach is called too far, and nobody is sent anywhere" {
  var trial = distant_row(250_000, [92])
  for _ in 0..100 {
    trial.play_round()
    expect trial.says_too_far() and trial.harvest.robots()[0].poll().order == :stop
  }
}

test "a row is begun if full robots would begin it, and is otherwise called too far" (
  mouth: FarMouth,
  charges_wh: Charges,
  quick_unload: Bool,
) {
  var with_full = distant_row(mouth, [100])
  is_in_reach = with_full.begins_picking()

  var trial = distant_row(mouth, charges_wh)
  trial.quick_unload = quick_unload
  trial.play_round()
  expect trial.says_too_far() != is_in_reach
  expect trial.begins_picking() == is_in_reach
}

// ---- Too few docks ----

test "staggering the recalls cuts waiting by a third, and finishes sooner" {
  var staggered = Trial.new([Build {}; 6], rows: 24, length: 10_000, docks: 2)
  var plain = Trial { ..staggered, is_staggered: false }
  staggered.play_to_end()
  plain.play_to_end()
  expect staggered.fleet_seconds(:waiting) * 3 < plain.fleet_seconds(:waiting) * 2
  expect staggered.seconds < plain.seconds
}

test "six robots at 12% share two docks, and none runs flat" {
  var trial = slow_chargers([60; 6], rows: 12, docks: 2)
  trial.play_to_end()
}

test "nobody runs flat while the docks can keep up, however low the fleet starts" (
  charges_wh: LowFleet,
  docks: Few,
  loss: Loss,
) {
  set_time_limit(120s)
  var trial = slow_chargers(charges_wh, rows: 1, docks)
  trial.loss_percent = loss
  trial.play(6 * 3600)
}

test "six idle robots at 89% don't keep a large one with a full tray from the dock" {
  small = Build { standby_mwh: 3, charge_mwh: 30 }
  large = Build { ..small, capacity_mwh: 500_000 }
  var trial = one_row([large] + List.filled(6, small), mouth: 100_000_000, length: 100)
  trial.quick_unload = each(false, true)
  for edit machine in trial.world.machines { machine.charge = 89_000 * 100 }
  trial.world.machines[0].charge = 150_000 * 100
  trial.world.machines[0].load_cm = large.tray_cm
  trial.play(60)
  expect trial.world.machines[0].load_cm == 0
}

// ---- Quick unloading ----

test "with quick unloading, a heavy crop is picked sooner, and with less than half the waiting" {
  build = Build { tray_cm: 2500, charge_mwh: 30 }
  var plain = Trial.new([build; 8], rows: 24, length: 2500, docks: 2)
  var quick = Trial { ..plain, quick_unload: true }
  while not plain.harvest.crop.is_picked() { plain.play_round() }
  while not quick.harvest.crop.is_picked() { quick.play_round() }
  expect quick.fleet_seconds(:waiting) * 2 < plain.fleet_seconds(:waiting)
  expect quick.seconds < plain.seconds
  quick.play_to_end()
}

test "with quick unloading, a heavy day's last tray is emptied no later than it is without" {
  build = Build { tray_cm: 2500, charge_mwh: 30 }
  var plain = Trial.new([build; 8], rows: 24, length: 2500, docks: 2)
  var quick = Trial { ..plain, quick_unload: true }
  expect quick.wait_after_last_pick() <= plain.wait_after_last_pick()
}

test "a low robot doesn't run flat behind an endless line of robots that only unload" {
  build = Build { capacity_mwh: 500_000, tray_cm: 200, standby_mwh: 5 }
  var trial = Trial.new([build; 8], rows: 12, length: 1900, docks: 1)
  trial.quick_unload = true
  trial.play(300)

  // It turns up with enough to wait for half an hour.
  trial.suffer(:is_carried_off(0, 0))
  trial.world.machines[0].charge = 9000 * 100
  trial.play(600)
  expect trial.world.machines[0].charge == 6000 * 100

  // It's in danger 200 seconds later, and then has the dock within a few polls.
  trial.play(240)
  expect trial.world.machines[0].position is :dock(_)
  trial.play(1800)
  expect trial.world.machines[0].charge > reserve * 100
}

// ---- Stuck robots, and docks that die or are taken away ----

test "a robot that jams at any time is noticed, if it's ever told to move" (
  victim: Victim,
  pause: Pause,
  loss: Loss,
  seed: u16,
) {
  var trial = Trial.new([Build { tray_cm: 700 }; 4], rows: 4, length: 3000, docks: 2, seed)
  trial.loss_percent = loss
  trial.play(pause)
  trial.suffer(:jams(victim))
  var seconds_on_orders = 0
  for _ in 0..300 {
    trial.play_round()
    robot = trial.harvest.robots()[victim]
    if robot.contact is :silent { seconds_on_orders = 0 }
    if robot.phase is :under_way and robot.contact is :answering {
      seconds_on_orders += trial.poll_seconds
    }

    expect seconds_on_orders <= 60 + 2 * trial.poll_seconds
  }

  trial.play_to_end()
}

test "a field is picked without help, whenever one of its docks dies" (
  dock: Few,
  minutes: Minutes,
  loss: Loss,
  seed: u16,
  quick_unload: Bool,
) {
  var trial = Trial.new([Build { tray_cm: 700 }; 4], rows: 4, length: 3000, docks: 3, seed)
  trial.quick_unload = quick_unload
  trial.loss_percent = loss
  trial.play(minutes * 60)
  trial.suffer(:dock_breaks(dock))
  trial.play_until_over(3h, (edit it) => it.play_round())
}

test "a run ends in the docks that FIELD has, whenever their number changes" (
  before: Few,
  after: Few,
  minutes: Minutes,
  loss: Loss,
) {
  var trial = Trial.new([Build { tray_cm: 700 }; 4], rows: 4, length: 1500, docks: before)
  trial.loss_percent = loss
  trial.play(minutes * 60)
  trial.suffer(:docks_change(after))
  trial.play_to_end()
}
