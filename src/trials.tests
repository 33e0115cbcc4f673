// Whole harvests, in which the planner drives the simulated robots. The world judges by what
// physically happens, so these don't depend on the keeper's own idea of what's safe.
import random
import /share/field { Field, Row, Stretch }
import /share/wire { InRow, OnHeadland, Pick, Poll, Position }
import ./account { account }
import ./commands { obey }
import ./dispatch
import ./docks { share_out }
import ./energy { Gauge, Rate }
import ./fleet { Fleet }
import ./harvest { Harvest }
import ./planner
import ./practice/world { Build, Machine, World }
import ./reach { is_too_far }
import ./recall
import ./robot { Report, Robot }
import ./timesheet { Activity }
import ./watch { Watch }

const reserve = 10_000
const stuck_after = 60s

// How the battery readings are out, by up to 1% of the capacity either way.
type Waver = at_random | by_turns | sags_when_moving | drifts | in_steps

type Trial {
  world: World,
  harvest: Harvest,
  watch: Watch,
  rng: random.Rng,
  poll_seconds: Int = 4,
  loss_percent: Int = 0,  // of polls that are lost, held up or unanswered
  late_polls: List<Poll> = [],
  typed: List<Text> = [],  // by the supervisor, since the last round
  seconds: Int = 0,
  is_staggered: Bool = true,
  quick_unload: Bool = false,
  waver: Waver? = none,
  wrong_percent: Int = 0,  // of the answers from a moving picker that name a wrong depth
  // Only these may set off an alarm.
  ever_jammed: Set<Text> = Set(),
  ever_broken: Set<Int> = Set(),
}

fn Trial.new(
  builds: [Build],
  rows: Int,
  length: Int,
  docks: Int,
  seed: Int = 0,
  first_mouth: Int = 1000,
) -> Trial {
  field = Field {
    rows: List.filled_by(rows, i => Row { number: i + 1, mouth: first_mouth + 150 * i, length }),
    docks,
  }

  machines = List.filled_by(builds.size, i => Machine.new("r{i}", builds[i]))
  world = World.new(field, machines)
  watch = Watch.new(builds.size, stuck_after)
  Trial { harvest: new_harvest(world), world, watch, rng: random.new(u64(seed)) }
}

// The keeper's first guesses are right only for the default build.
fn new_harvest(world: World, pick_guess: Rate = 400) -> Harvest {
  var fleet = Fleet.new(gap: 200)
  for machine in world.machines {
    fleet.add(
      Robot.new(machine.name, reserve, driving: Gauge.new(20), picking: Gauge.new(pick_guess))
    )
  }

  Harvest.new(world.field, fleet)
}

// The keeper is killed, and started with a new STATE folder.
fn Trial.start_afresh(edit self) {
  @harvest = new_harvest(@world)
  @watch = Watch.new(@world.machines.size, stuck_after)
  @seconds = 0
}

fn Trial.restart(edit self) {
  @harvest.fleet.resume(200, reserve)
  @watch = Watch.new(@world.machines.size, stuck_after)
}

fn Trial.deliver(edit self, poll: Poll) -> Report? {
  if @rng.below(100) < @loss_percent {
    match @rng.below(3) {
      0 => {}
      1 => @late_polls.push(poll)
      else => { _ = @world.answer(poll) }
    }

    return none
  }

  var sent = try @world.answer(poll)
  if @waver is some(waver) {
    error = @misreading(waver, sent)
    sent.battery_mwh = (sent.battery_mwh + error).clamp(0, sent.capacity_mwh)
  }

  is_picking =
    @world.machine(poll.robot) is some(machine) and machine.order is :pick(_) and machine.has_begun
  if @wrong_percent > 0
      and is_picking
      and edit sent.place is :row(at)
      and @rng.below(100) < @wrong_percent {
    at.cm = @rng.below(@world.field.rows[at.row - 1].length + 1)
  }

  Report.from_wire(sent, @harvest.field)
}

fn Trial.misreading(edit self, waver: Waver, sent: wire.Report) -> Int {
  most = sent.capacity_mwh / 100
  match waver {
    :at_random => @rng.below(2 * most + 1) - most
    :by_turns => if @seconds / @poll_seconds % 2 == 0 { most } else { -most }
    :sags_when_moving => if sent.stopped or sent.place is :yard { most } else { -most }
    :drifts => most * ((@seconds % 400 - 200).abs() - 100) / 100
    :in_steps => most - sent.battery_mwh % (2 * most)
  }
}

fn Trial.play_round(edit self) {
  if not @late_polls.is_empty() and @rng.below(4) == 0 {
    _ = @world.answer(@late_polls.remove(@rng.below(@late_polls.size)))
  }

  var answers = List<Report?>()
  before = copy @harvest.robots()
  for robot in before {
    poll = robot.poll()
    @expect_harmless(robot, poll)
    answers.push(@deliver(poll))
  }

  @harvest.record(answers, 1s * @poll_seconds, silent_after: 30s)
  for line in replace(edit @typed, []) { _ = obey(edit @harvest, line) }
  @review(before)
  if @is_staggered {
    _ = planner.plan(edit @harvest, @quick_unload)
  } else {
    plan_without_stagger(edit @harvest)
  }

  for _ in 0..@poll_seconds { @world.pass_second() }
  @seconds += @poll_seconds
  expect @world.accidents.keys() == []
}

// A poll with no order lets the robot go on with the one that it has.
fn Trial.expect_harmless(self, robot: Robot, poll: Poll) {
  if poll.order == :stop { return }
  expect not robot.is_stuck
  if robot.task is :dock(dock) { expect not @harvest.field.closed_docks.has(dock) }
  if robot.task is :pick(job) {
    expect not @harvest.robots().any(other => {
      other.is_stuck and other.depth_in(job.row.number) is not none
    })
  }

  if poll.order is some(:pick(_)) and robot.reading is some(now) and now.place is :dock(_) {
    expect now.tray == 0 and now.charge * 100 / now.capacity >= if @quick_unload { 60 } else { 90 }
  }
}

// Runs the clocks, and expects no false alarm.
fn Trial.review(edit self, before: [Robot]) {
  failures = @watch.review(edit @harvest, before, 1s * @poll_seconds)
  expect failures.all(failure => @ever_broken.has(failure.dock))
  for index, robot in @harvest.robots() {
    if robot.is_stuck and not before[index].is_stuck {
      expect @ever_jammed.has(robot.name) or failures.any(failure => failure.robot == index)
    }
  }
}

// The supervisor mends everything, and tells the keeper.
fn Trial.help(edit self) {
  @world.broken_docks = Set()
  for edit machine in @world.machines { machine.is_jammed = false }
  for index in 0..@harvest.robots().size {
    if @harvest.robots()[index].is_stuck { @typed.push("freed r{index}") }
  }

  for dock in @harvest.field.closed_docks { @typed.push("open dock {dock}") }
}

fn plan_without_stagger(edit harvest: Harvest) {
  recall.review_recalls(edit harvest)
  recall.interrupt(edit harvest)
  dispatch.hand_out_jobs(edit harvest)
  recall.bring_back(edit harvest)
  _ = share_out(edit harvest)
}

fn Trial.play(edit self, seconds: Int) {
  for _ in 0..seconds / @poll_seconds { @play_round() }
}

// Calls `play_one` for each round of the harvest, which has to end in time with every row picked.
fn Trial.play_until_over(edit self, limit: Duration, play_one: fn(edit Trial)) {
  while not planner.is_over(@harvest) {
    play_one(edit self)
    expect @seconds < limit.seconds()
  }

  expect @world.unpicked_cm() == 0
}

// Once there's nothing more for the keeper to do, it has five minutes to end the run.
fn Trial.play_to_end(edit self) {
  var last_busy = @seconds
  @play_until_over(24h, (edit it) => {
    it.help()
    it.play_round()
    is_done = it.world.machines.all(is_put_away) and it.harvest.crop.is_picked()
    if not is_done { last_busy = it.seconds }
    expect it.seconds - last_busy < 300
  })

  expect @world.machines.all(machine => machine.position is :yard | :dock(_))
  for machine in @world.machines {
    if machine.position is :dock(at) { expect at.dock <= @world.field.docks }
  }

  expect @harvest.duties.all(duty => duty.timesheet.total() == 1s * @seconds)
}

// It's home, with less than 1% in its tray and at least half its charge.
fn is_put_away(machine: Machine) -> Bool {
  machine.position is :yard | :dock(_)
    and machine.load_cm * 100 < machine.build.tray_cm
    and machine.charge >= machine.build.capacity_mwh * 50
}

fn Trial.fleet_seconds(self, activity: Activity) -> Int {
  @harvest.duties.sum(duty => duty.timesheet.spent(activity).seconds())
}

test "a field is picked, and the account of picking time is within 5% of the truth" {
  var trial = Trial.new([Build {}; 4], rows: 10, length: 8000, docks: 1)
  trial.play_to_end()
  true_seconds = 10 * 8000 / 5
  expect (trial.fleet_seconds(:picking) - true_seconds).abs() * 20 < true_seconds
}

test "a thirsty robot's rates are learned before they can strand it" {
  thirsty = Build { drive_mwh_per_m: 100, pick_mwh_per_m: 1600 }
  var trial = Trial.new([thirsty, Build {}], rows: 3, length: 12_000, docks: 1)
  trial.play_to_end()

  // What a robot uses just to stay on counts too, which is 2 a meter driving and 20 picking.
  robots = trial.harvest.robots()
  expect 100 <= robots[0].driving.rate <= 110 and 1600 <= robots[0].picking.rate <= 1700
  expect 20 <= robots[1].driving.rate <= 25 and 400 <= robots[1].picking.rate <= 440
}

test "a row that's too far for the battery is left, and nobody is stranded trying" {
  var trial = Trial.new([Build { drive_mwh_per_m: 400 }], rows: 1, length: 20_000, docks: 1)
  trial.play(12 * 3600)
  expect 9000 < trial.world.unpicked_cm() < 11_000 and trial.world.machines[0].position is :dock(_)
}

test "staggering the recalls cuts waiting by a third, and finishes sooner" {
  var staggered = Trial.new([Build {}; 6], rows: 24, length: 10_000, docks: 2)
  var plain = Trial { ..staggered, is_staggered: false }
  staggered.play_to_end()
  plain.play_to_end()
  expect staggered.fleet_seconds(:waiting) * 3 < plain.fleet_seconds(:waiting) * 2
  expect staggered.seconds < plain.seconds
}

test "two robots in one row pick it in less than two thirds of the time" {
  var pair = Trial.new([Build {}; 2], rows: 1, length: 10_000, docks: 2)
  var single = Trial.new([Build {}], rows: 1, length: 10_000, docks: 2)
  pair.play_to_end()
  single.play_to_end()
  expect pair.seconds * 3 < single.seconds * 2
}

type Slot = Int where 0 <= it < 5
type Few = Int where 1 <= it <= 3
type Loss = Int where 0 <= it <= 30
type Pause = Int where 0 <= it <= 300
type Overshoot = Int where 0 <= it <= 100

type Mishap =
  | goes_quiet(Slot, Pause)  // for that many seconds
  | is_carried_off(Slot, Pause)
  | reboots(Slot)
  | keeper_restarts(Pause)
  | keeper_starts_afresh
  | docks_change(Few)  // between two runs, as is the next
  | quick_unload_changes
  | jams(Slot)  // until help comes, as for the next two
  | dock_breaks(Few)
  | dock_is_closed(Few)
  | help_comes

type Mishaps = List<(Pause, Mishap)> where it.size <= 6

fn Trial.suffer(edit self, mishap: Mishap) {
  count = @world.machines.size
  match mishap {
    :goes_quiet(slot, seconds) => {
      @world.machines[slot % count].is_muted = true
      @play(seconds)
      @world.machines[slot % count].is_muted = false
    }
    :is_carried_off(slot, seconds) => {
      @world.machines[slot % count].is_muted = true
      @play(40)
      expect @world.carry_off("r{slot % count}")
      _ = @harvest.fleet.remove(slot % count)  // It may not have come back from the last time.
      expect @harvest.robots()[slot % count].contact is :removed
      @play(seconds)
      @world.machines[slot % count].is_muted = false
      @world.machines[slot % count].is_switched_off = false
    }
    :reboots(slot) => @world.machines[slot % count].reboot()
    :keeper_restarts(seconds) => {
      for _ in 0..seconds { @world.pass_second() }
      @restart()
    }
    :keeper_starts_afresh => @start_afresh()
    :jams(slot) => {
      expect @world.set_jammed("r{slot % count}", true)
      @ever_jammed.add("r{slot % count}")
    }
    :dock_breaks(dock) => if @world.set_broken(dock, true) { @ever_broken.add(dock) }
    :dock_is_closed(dock) => @typed.push("close dock {dock}")
    :help_comes => @help()
    :quick_unload_changes => {
      @quick_unload = not @quick_unload
      @restart()
    }
    :docks_change(docks) => {
      @world.field.docks = docks
      @harvest.field.docks = docks
      @restart()
    }
  }
}

fn play_through(
  robots: Int,
  rows: Int,
  docks: Int,
  loss: Loss,
  mishaps: Mishaps,
  seed: Int,
  overshoot: Overshoot = 0,
  quick_unload: Bool = false,
) {
  builds = [
    Build { tray_cm: 1500 },
    Build { pick_mwh_per_m: 3000, drive_mwh_per_m: 60 },
    Build { capacity_mwh: 25_000 },
    Build {},
    Build { pick_mwh_per_m: 100, tray_cm: 700 },
  ]
  var trial = Trial.new(builds[..robots], rows, length: 5000, docks, seed)
  trial.loss_percent = loss
  trial.quick_unload = quick_unload
  for edit machine in trial.world.machines { machine.build.overshoot_cm = overshoot }
  for (pause, mishap) in mishaps {
    trial.play(pause)
    trial.suffer(mishap)
  }

  trial.play_to_end()
}

test "whatever goes wrong, there's no accident and the field gets picked" (
  last_robot: Slot,
  rows: Few,
  docks: Few,
  loss: Loss,
  mishaps: Mishaps,
  seed: u16,
  overshoot: Overshoot,
  quick_unload: Bool,
) {
  set_time_limit(120s)
  play_through(last_robot + 1, rows, docks, loss, mishaps, seed, overshoot, quick_unload)
}

type Dozens = Int where 1 <= it <= 8

test "a fleet of any size ends its run, however many docks it has and polls it loses" (
  dozens: Dozens,
  robots_per_dock: Dozens,
  loss: Loss,
  seed: u16,
) {
  set_time_limit(120s)
  robots = 12 * dozens
  builds = List.filled(robots, Build { capacity_mwh: 25_000 })
  var trial = Trial.new(builds, rows: robots, length: 300, docks: robots / robots_per_dock, seed)
  trial.loss_percent = loss
  trial.play_to_end()
}

// This failed while the protocol let a robot forget its order number.
test "an old order that arrives just after a reboot is ignored" {
  mishaps: Mishaps = [
    (256, :keeper_restarts(5)),
    (212, :is_carried_off(1, 4)),
    (264, :reboots(0)),
    (152, :reboots(2)),
  ]
  play_through(robots: 5, rows: 3, docks: 1, loss: 26, mishaps, seed: 65_535)
}

test "a thirsty robot that loses contact on its first job doesn't pick itself flat" {
  mishaps: Mishaps = [
    (20, :goes_quiet(0, 8)),
    (0, :keeper_restarts(8)),
    (28, :goes_quiet(1, 300)),
    (12, :keeper_restarts(300)),
  ]
  play_through(robots: 2, rows: 2, docks: 1, loss: 0, mishaps, seed: 0)
}

// This failed before a robot had to add 1 to its number when it's switched on.
test "an order from before a robot was carried off is ignored when it's switched on again" {
  mishaps: Mishaps = [(12, :is_carried_off(0, 8)), (4, :keeper_restarts(17))]
  play_through(robots: 5, rows: 1, docks: 1, loss: 30, mishaps, seed: 1)
}

// They collided while only a robot on the job's own stretch counted as being in the way.
test "a robot that's switched on just past the end of another's job isn't run into" {
  var trial = Trial.new([Build {}; 2], rows: 1, length: 10_000, docks: 2)
  trial.world.machines[1].is_switched_off = true
  trial.play(40)
  expect trial.harvest.fleet.remove(1)
  trial.play(60)

  :pick(job) = trial.world.machines[0].order else panic("the first robot has its trial job")
  trial.world.machines[1].position = :row(InRow { row: 1, cm: job.to_cm + 10 })
  trial.world.machines[1].is_switched_off = false

  // With nothing to pick ahead of it, it stays where it is.
  trial.harvest.crop.rows[0].mark_picked(Stretch { from: job.to_cm, to: 10_000 })
  trial.play(300)
}

test "a robot that goes quiet on an order from before a new STATE folder isn't run into" {
  var trial = Trial.new([Build {}; 2], rows: 1, length: 1500, docks: 1)
  trial.play(12)
  expect trial.world.machines.map(machine => machine.order is :pick(_)) == [true, false]

  trial.start_afresh()
  trial.play_round()
  trial.suffer(:goes_quiet(0, 300))
  trial.play_to_end()
}

test "a large fleet's run ends soon after it's home, though a tenth of the polls are lost" {
  var trial = Trial.new([Build {}; 100], rows: 100, length: 300, docks: 10)
  trial.loss_percent = 10
  trial.play(1200)
  expect trial.world.unpicked_cm() == 0
  expect trial.world.machines.all(machine => machine.position is :yard | :dock(_))
  expect trial.world.machines.all(machine => machine.load_cm == 0)

  trial.play_to_end()
  expect trial.seconds < 1500
}

test "an order that arrives late from before a new STATE folder isn't taken for a new one" {
  var trial = Trial.new([Build {}; 2], rows: 1, length: 1500, docks: 1)
  trial.world.machines[0].charge = 95_000 * 100
  while not trial.harvest.robots()[1].is_on_job() { trial.play_round() }
  held_up = trial.harvest.robots()[1].poll()

  // This time the other robot is the better charged, and gets the job.
  trial.start_afresh()
  trial.world.machines[1].charge = 91_000 * 100
  while not trial.harvest.robots()[0].is_on_job() { trial.play_round() }
  _ = trial.world.answer(held_up)
  trial.world.machines[1].is_muted = true
  trial.play(300)
}

test "a late order that's taken just after a robot's first answer does no harm" {
  mishaps: Mishaps = [(4, :keeper_restarts(0)), (8, :keeper_starts_afresh)]
  play_through(robots: 3, rows: 2, docks: 1, loss: 29, mishaps, seed: 7)
}

// The robots start in the yard with this much of 500 Wh, and the reserve is 30 Wh. One dock makes
// up for what ten of them use while they wait.
fn slow_chargers(charges_wh: [Int], rows: Int, docks: Int) -> Trial {
  build = Build { capacity_mwh: 500_000, standby_mwh: 5, charge_mwh: 50 }
  var trial = Trial.new(List.filled(charges_wh.size, build), rows, length: 10_000, docks)
  trial.harvest.fleet.resume(200, 30_000)
  for index, wh in charges_wh { trial.world.machines[index].charge = wh * 1000 * 100 }
  trial
}

test "six robots at 12% share two docks, and none runs flat" {
  var trial = slow_chargers([60; 6], rows: 12, docks: 2)
  trial.play_to_end()
}

type LowCharge = Int where 30 <= it <= 100
type LowFleet = List<LowCharge> where 1 <= it.size <= 6

test "nobody runs flat while the docks can keep up, however low the fleet starts" (
  charges_wh: LowFleet,
  docks: Few,
  loss: Loss,
) {
  set_time_limit(120s)
  var trial = slow_chargers(charges_wh, rows: 1, docks)
  trial.loss_percent = loss
  trial.play(6 * 3600)
}

test "five robots that roll on 3 cm after each job take less than 2% longer" {
  var exact = Trial.new([Build {}; 5], rows: 3, length: 10_000, docks: 2)
  var rolling = Trial.new([Build { overshoot_cm: 3 }; 5], rows: 3, length: 10_000, docks: 2)
  exact.play_to_end()
  rolling.play_to_end()
  expect rolling.seconds * 100 < exact.seconds * 102
}

type Length = Int where 1 <= it <= 10_000

test "a robot with charge and room to spare never leaves its row with fruit ahead of it" (
  length: Length,
  overshoot_cm: Overshoot,
  loss: Loss,
  seed: u16,
) {
  build = Build { capacity_mwh: 200_000, overshoot_cm }
  var trial = Trial.new([build], rows: 1, length, docks: 1, seed)
  trial.loss_percent = loss
  while trial.world.machines[0].position is not :row(_) { trial.play_round() }
  while trial.world.machines[0].position is :row(_) { trial.play_round() }
  expect trial.harvest.duties[0].recall is none
  expect trial.world.unpicked_cm() <= overshoot_cm
  trial.play_to_end()
}

type Minutes = Int where 0 <= it <= 20

test "a run ends in the docks that FIELD has, whenever their number changes" (
  before: Few,
  after: Few,
  minutes: Minutes,
  loss: Loss,
) {
  var trial = Trial.new([Build { tray_cm: 700 }; 4], rows: 4, length: 1500, docks: before)
  trial.loss_percent = loss
  trial.play(minutes * 60)
  trial.suffer(:docks_change(after))
  trial.play_to_end()
}

// There's one dock, and one row of a meter. The robots are in the yard with this much of 100 Wh.
fn distant_row(mouth: Int, charges_wh: [Int]) -> Trial {
  builds = List.filled(charges_wh.size, Build {})
  var trial = Trial.new(builds, rows: 1, length: 100, docks: 1, first_mouth: mouth)
  for index, wh in charges_wh { trial.world.machines[index].charge = wh * 1000 * 100 }
  trial
}

fn Trial.says_too_far(self) -> Bool { account(@harvest).contains("too far") }

test "a robot at 92% charges on for a row that needs 95%, which is never called too far" {
  var trial = distant_row(188_000, [92])
  trial.play_until_over(3h, (edit it) => {
    it.play_round()
    expect not it.says_too_far()
  })
}

test "a row that a full robot can't reach is called too far, and nobody is sent anywhere" {
  var trial = distant_row(250_000, [92])
  for _ in 0..100 {
    trial.play_round()
    expect trial.says_too_far() and trial.harvest.robots()[0].poll().order == :stop
  }
}

// Plays until a robot has a job, for longer than it takes to charge three from empty.
fn Trial.begins_picking(edit self) -> Bool {
  while @seconds < 3600 {
    @play_round()
    if @harvest.robots().any(robot => robot.is_on_job()) { return true }
  }

  false
}

// A rested robot can begin a row about 1,800 m away, and a full one about 2,000 m.
type FarMouth = Int where 170_000 <= it <= 210_000
type Charge = Int where 5 <= it <= 100
type Charges = List<Charge> where 1 <= it.size <= 3

test "a row is begun if full robots would begin it, and is otherwise called too far" (
  mouth: FarMouth,
  charges_wh: Charges,
  quick_unload: Bool,
) {
  var with_full = distant_row(mouth, [100])
  is_in_reach = with_full.begins_picking()

  var trial = distant_row(mouth, charges_wh)
  trial.quick_unload = quick_unload
  trial.play_round()
  expect trial.says_too_far() != is_in_reach
  expect trial.begins_picking() == is_in_reach
}

type Victim = Int where 0 <= it < 4

test "a robot that jams at any time is noticed, if it's ever told to move" (
  victim: Victim,
  pause: Pause,
  loss: Loss,
  seed: u16,
) {
  var trial = Trial.new([Build { tray_cm: 700 }; 4], rows: 4, length: 3000, docks: 2, seed)
  trial.loss_percent = loss
  trial.play(pause)
  trial.suffer(:jams(victim))
  var seconds_on_orders = 0
  for _ in 0..300 {
    trial.play_round()
    robot = trial.harvest.robots()[victim]
    if robot.contact is :silent { seconds_on_orders = 0 }
    if robot.phase is :under_way and robot.contact is :answering {
      seconds_on_orders += trial.poll_seconds
    }

    expect seconds_on_orders <= 60 + 2 * trial.poll_seconds
  }

  trial.play_to_end()
}

test "a field is picked without help, whenever one of its docks dies" (
  dock: Few,
  minutes: Minutes,
  loss: Loss,
  seed: u16,
  quick_unload: Bool,
) {
  var trial = Trial.new([Build { tray_cm: 700 }; 4], rows: 4, length: 3000, docks: 3, seed)
  trial.quick_unload = quick_unload
  trial.loss_percent = loss
  trial.play(minutes * 60)
  trial.suffer(:dock_breaks(dock))
  trial.play_until_over(3h, (edit it) => it.play_round())
}

test "with quick unloading, a heavy crop is picked sooner, and with less than half the waiting" {
  build = Build { tray_cm: 2500, charge_mwh: 30 }
  var plain = Trial.new([build; 8], rows: 24, length: 2500, docks: 2)
  var quick = Trial { ..plain, quick_unload: true }
  while not plain.harvest.crop.is_picked() { plain.play_round() }
  while not quick.harvest.crop.is_picked() { quick.play_round() }
  expect quick.fleet_seconds(:waiting) * 2 < plain.fleet_seconds(:waiting)
  expect quick.seconds < plain.seconds
  quick.play_to_end()
}

test "a low robot doesn't run flat behind an endless line of robots that only unload" {
  build = Build { capacity_mwh: 500_000, tray_cm: 200, standby_mwh: 5 }
  var trial = Trial.new([build; 8], rows: 12, length: 1900, docks: 1)
  trial.quick_unload = true
  trial.play(300)

  // It turns up with enough to wait for half an hour.
  trial.suffer(:is_carried_off(0, 0))
  trial.world.machines[0].charge = 9000 * 100
  trial.play(600)
  expect trial.world.machines[0].charge == 6000 * 100

  // It's in danger 200 seconds later, and then has the dock within a few polls.
  trial.play(240)
  expect trial.world.machines[0].position is :dock(_)
  trial.play(1800)
  expect trial.world.machines[0].charge > reserve * 100
}

// There's one row and one dock, and polls are a second apart.
fn one_row(builds: [Build], mouth: Int, length: Int, seed: Int = 0) -> Trial {
  Trial {
    ..Trial.new(builds, rows: 1, length, docks: 1, seed, first_mouth: mouth),
    poll_seconds: 1,
  }
}

// Plays a round, in which a job may only be called off to clear the way for another robot, or once
// it's begun, for a full tray or an early recall.
fn Trial.play_round_without_turning_back(edit self) {
  before = copy @harvest.robots()
  @play_round()
  for index, robot in @harvest.robots() {
    if not before[index].is_on_job() or robot.phase is not :stopping { continue }
    if robot.contact is not :answering { continue }
    is_due = @world.machines[index].has_begun
      and @harvest.duties[index].recall is some(:full_tray | :early)
    is_in_the_way = any other in 0..before.size {
      other != index and @harvest.duties[other].recall is not none and before[other].uses_row(1)
    }

    expect is_due or is_in_the_way
  }
}

test "two robots share a row of 300 m, and neither is turned back on its way in" {
  var trial = one_row([Build {}; 2], mouth: 1000, length: 30_000)
  trial.harvest = new_harvest(trial.world, pick_guess: 500)
  var is_to_be_lost = each(false, true)
  trial.play_until_over(6h, (edit it) => {
    it.play_round_without_turning_back()
    if is_to_be_lost
        and it.harvest.duties[0].recall is not none
        and it.world.machines[0].position is :headland(_) {
      is_to_be_lost = false
      expect it.world.carry_off("r0")
      for _ in 0..30 { it.play_round_without_turning_back() }
      it.typed.push("found r0")
    }
  })

  expect not is_to_be_lost
}

type Meters = Int where 1 <= it <= 300
type BatteryWh = Int where 25 <= it <= 500
type PickCost = Int where 100 <= it <= 3000
type Pair = Int where 1 <= it <= 2

test "a robot that uses no more than its rates say is never turned back for lack of charge" (
  robots: Pair,
  mouth_m: Meters,
  picked_m: Meters,
  left_m: Meters,
  battery_wh: BatteryWh,
  pick_cost: PickCost,
  overshoot_cm: Overshoot,
) {
  set_time_limit(120s)
  build = Build {
    capacity_mwh: battery_wh * 1000,
    pick_mwh_per_m: pick_cost,
    standby_mwh: 0,
    overshoot_cm,
  }

  var trial = one_row(List.filled(robots, build), mouth_m * 100, (picked_m + left_m) * 100)
  trial.poll_seconds = 4
  trial.harvest = new_harvest(trial.world, pick_guess: pick_cost)
  trial.harvest.crop.rows[0].mark_picked(Stretch { from: 0, to: picked_m * 100 })
  while trial.seconds < 2 * 3600 { trial.play_round_without_turning_back() }
  expect trial.harvest.duties.any(duty => duty.picked > 0) or trial.says_too_far()
}

fn Trial.play_to_end_within_reach(edit self) {
  @play_until_over(12h, (edit it) => {
    it.help()
    it.play_round()
    expect not is_too_far(it.harvest.crop.rows[0], it.harvest.robots())
  })
}

test "a robot whose battery readings waver by 1% picks an easy row, even if it's thirsty" {
  build = each(Build {}, Build { drive_mwh_per_m: 60, pick_mwh_per_m: 1200 })
  var trial = one_row([build], mouth: 10_000, length: 8000, seed: each(0..10))
  trial.waver = :at_random
  trial.play_to_end_within_reach()
}

// Plays a round, with the first robot in the mud here. It uses this much a second while it has an
// order to move.
fn Trial.rock_to(edit self, position: Position, mwh: Int) {
  expect @world.set_jammed("r0", true)
  @ever_jammed.add("r0")
  edit machine = @world.machines[0]
  if machine.order is not :stop {
    machine.position = position
    machine.charge -= (mwh - machine.build.standby_mwh) * 100 * @poll_seconds
  }

  @play_round()
}

test "a robot that rocks 2 cm in the mud for five minutes picks its row once it's freed" {
  mwh = each(11, 31)
  var trial = one_row([Build {}], mouth: 30_000, length: 2000)
  trial.watch = Watch.new(1, 5m)
  while trial.world.machines[0].position != :headland(OnHeadland { cm: 500 }) { trial.play_round() }
  for second in 0..305 {
    trial.rock_to(:headland(OnHeadland { cm: 500 + 2 * (second % 2) }), mwh)
  }

  expect trial.harvest.robots()[0].is_stuck
  trial.play_to_end_within_reach()
}

type Spin = Int where 11 <= it <= 31
type Jams = List<(Pause, Pause, Spin)> where it.size <= 3
type LargeBatteryWh = Int where 100 <= it <= 500

// The first robot rocks within 10 cm of one spot, and then gets free or is helped out.
fn Trial.rock(edit self, seconds: Int, mwh: Int) {
  spot = @world.machines[0].position
  for _ in 0..seconds / @poll_seconds {
    shift = @rng.below(21)
    position: Position = match spot {
      :headland(at) => :headland(OnHeadland { cm: max(at.cm + 10 - shift, 0) })
      :row(at) => :row(InRow { ..at, cm: max(at.cm - shift, 0) })  // never past unpicked fruit
      :yard | :dock(_) => spot
    }

    @rock_to(position, mwh)
  }

  @help()
}

test "no wavering or rocking within the limits grounds a sound robot, or triples its driving rate" (
  waver: Waver?,
  jams: Jams,
  mouth_m: Meters,
  battery_wh: LargeBatteryWh,
  loss: Loss,
  seed: u16,
) {
  set_time_limit(120s)
  var trial = one_row([Build { capacity_mwh: battery_wh * 1000 }], mouth_m * 100, 4000, seed)
  trial.watch = Watch.new(1, 4m)
  trial.waver = waver
  trial.loss_percent = loss
  for (pause, seconds, mwh) in jams {
    trial.play(pause)
    trial.rock(seconds, mwh)
    expect trial.harvest.robots()[0].driving.rate < 3 * 22
  }

  trial.play_to_end_within_reach()
  expect trial.harvest.robots()[0].driving.rate < 3 * 22
}

type DriveCost = Int where 20 <= it <= 400

test "a robot that uses more than was guessed never runs flat, however its readings waver" (
  waver: Waver?,
  drive_cost: DriveCost,
  pick_cost: PickCost,
  mouth_m: Meters,
  loss: Loss,
  seed: u16,
) {
  set_time_limit(120s)
  build = Build { drive_mwh_per_m: drive_cost, pick_mwh_per_m: drive_cost + pick_cost }
  var trial = one_row([build], mouth_m * 100, 30_000, seed)
  trial.poll_seconds = 2
  trial.waver = waver
  trial.loss_percent = loss
  trial.play(3 * 3600)
}

test "with exact readings, one short job is enough for a robot to be given the rest of its row" {
  var trial = one_row([Build {}], mouth: 1000, length: 8000)
  trial.play(180)
  expect trial.world.machines[0].order == :pick(Pick { row: 1, from_cm: 500, to_cm: 8000 })
}

// This ran flat while a job that was sized with caution was checked without it.
test "a thirsty robot gets home, though its first job made its picking seem cheap" {
  build = Build { drive_mwh_per_m: 150, pick_mwh_per_m: 1022 }
  var trial = one_row([build], mouth: 10_100, length: 30_000)
  trial.poll_seconds = 2
  trial.waver = :sags_when_moving
  trial.play(3 * 3600)
}

test "six idle robots at 89% don't keep a large one with a full tray from the dock" {
  small = Build { standby_mwh: 3, charge_mwh: 30 }
  large = Build { ..small, capacity_mwh: 500_000 }
  var trial = one_row([large] + List.filled(6, small), mouth: 100_000_000, length: 100)
  trial.quick_unload = each(false, true)
  for edit machine in trial.world.machines { machine.charge = 89_000 * 100 }
  trial.world.machines[0].charge = 150_000 * 100
  trial.world.machines[0].load_cm = large.tray_cm
  trial.play(60)
  expect trial.world.machines[0].load_cm == 0
}

test "with quick unloading, a heavy day's last tray is emptied no later than it is without" {
  build = Build { tray_cm: 2500, charge_mwh: 30 }
  var plain = Trial.new([build; 8], rows: 24, length: 2500, docks: 2)
  var quick = Trial { ..plain, quick_unload: true }
  expect quick.wait_after_last_pick() <= plain.wait_after_last_pick()
}

// Plays until every tray is empty, and returns how many seconds that took after the picking.
fn Trial.wait_after_last_pick(edit self) -> Int {
  while not @harvest.crop.is_picked() { @play_round() }
  last_pick = @seconds
  while @world.machines.any(machine => machine.load_cm > 0) { @play_round() }
  @seconds - last_pick
}

test "pickers that share rows and now and then report a wrong depth leave no fruit" (
  robots: Few,
  rows: Pair,
  wrong_percent: Few,
  loss: Loss,
  seed: u16,
) {
  set_time_limit(120s)
  var trial =
    Trial.new(List.filled(robots, Build { tray_cm: 1500 }), rows, length: 5000, docks: 1, seed)
  trial.wrong_percent = wrong_percent
  trial.loss_percent = loss
  trial.play_to_end()
  expect trial.harvest.duties.sum(duty => duty.picked) == rows * 5000
}
