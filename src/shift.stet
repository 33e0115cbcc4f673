// One run of the keeper: rounds of polling and planning, until the harvest is over.
import settings
import tasks
import zone
import ./account { account }
import ./commands
import ./desk
import ./fleet { keeps_settings }
import ./harvest {
  Harvest, has_no_new_orders, is_accounted_for, sends_none_out_too_soon, sends_none_to_closed_docks,
}
import ./logbook { Logbook }
import ./news
import ./planner
import ./radio
import ./robot { Robot }
import ./watch { Watch }

// How long the robots have to confirm that they've stopped, when the keeper ends.
const halt_time = 5s

pub data Pace {
  poll: Duration,
  silent_after: Duration,
  stuck_after: Duration,
  account_every: Duration,
}

// `addresses` has one entry for each robot, in the fleet's order.
pub data Setup { addresses: List<settings.Peer>, pace: Pace, zone: zone.Zone, quick_unload: Bool }

type Shift {
  setup: Setup,
  logbook: read Logbook,
  harvest: Harvest,
  watch: Watch,
  last_round: MonotonicTime,
  last_account: MonotonicTime,
}
  claim every method { keeps_settings((old @harvest).fleet, @harvest.fleet) }
  // The timesheets and `last_round` move together, so no time is lost or counted twice. The two
  // exceptions play many rounds, by calling the other methods.
  claim every method except [keep, halt] {
    if (old @harvest).duties.size >= (old @harvest).fleet.robots.size {
      is_accounted_for(old @harvest, @harvest, @last_round - old @last_round)
    }
  }

// However the run ends, by a cancel or by a failure, the robots are told to stop.
pub fn run(take setup: Setup, logbook: Logbook, take harvest: Harvest) {
  proved require has_no_new_orders(harvest)

  // An order is saved before it's sent, so the next run knows of it whenever this one dies.
  claim before Shift.poll(polling, _) { is_on_record(polling.harvest) }

  now = Clock.monotonic()
  watch = Watch.new(harvest.robots().size, setup.pace.stuck_after)
  var shift = Shift { setup, logbook, harvest, watch, last_round: now, last_account: now }
  shift.keep() catch e {
    if not tasks.is_canceled() {
      tasks.uncanceled(forever, () => shift.halt())
      fail e
    }
  }

  tasks.uncanceled(forever, () => {
    shift.halt()
    logbook.save(shift.harvest)
    shift.say_account()
  })
}

spec fn is_on_record(harvest: Harvest) -> Bool {
  has_no_new_orders(harvest) or last Logbook.save(_, saved) returned _ and saved == harvest
}

fn Shift.keep(edit self) {
  proved require has_no_new_orders(@harvest)

  @say(commands.help)
  var began = Clock.monotonic()
  loop {
    invariant is_on_record(@harvest)

    // If the keeper itself was held up, its plans rest on reports that are too old.
    if Clock.monotonic() - began >= @setup.pace.silent_after { @stop_all() }

    began = Clock.monotonic()
    next_round = began + @setup.pace.poll
    @play_round()
    if planner.is_over(@harvest) { return @say("The robots are home.") }
    if @last_round - @last_account >= @setup.pace.account_every { @say_account() }
    if tasks.sleep(max(next_round - Clock.monotonic(), 0s)) is not :woke { return }
  }
}

// Stops every robot where it is, and allows them a few polls to confirm that. There's a poll even
// if they're all at rest, since it brings the account up to the end of the run.
fn Shift.halt(edit self) {
  @stop_all()
  deadline = Clock.monotonic() + halt_time
  loop {
    next_poll = Clock.monotonic() + min(@setup.pace.poll, halt_time)
    _ = @poll(timeout: min(@setup.pace.poll, halt_time))
    if not @harvest.robots().any(robot => may_be_moving(robot)) { return }
    _ = tasks.sleep(max(next_poll - Clock.monotonic(), 0s))
    if Clock.monotonic() >= deadline { break }
  }

  for robot in @harvest.robots() {
    if may_be_moving(robot) {
      Log.line("keeper: {robot.name} hasn't confirmed that it has stopped")
    }
  }
}

fn may_be_moving(robot: Robot) -> Bool {
  robot.phase is not :at_rest and robot.contact is not :removed
}

fn Shift.stop_all(edit self) {
  claim every robot in @harvest.fleet.robots { robot.phase is :stopping | :at_rest }

  for index in 0..@harvest.robots().size {
    if @harvest.robots()[index].phase is not :at_rest { @harvest.fleet.stop(index) }
  }
}

fn Shift.play_round(edit self) {
  // Whatever was typed or has failed, the orders that are saved and sent are for open docks.
  claim before Logbook.save(_, saved) { sends_none_to_closed_docks(saved) }
  claim before Logbook.save(_, saved) { sends_none_out_too_soon(saved, (old @setup).quick_unload) }

  before = copy @harvest
  previous_round = @last_round
  answers = @poll(timeout: @setup.pace.poll)
  if tasks.is_canceled() { return }
  var replies = List<Text>()
  for line in desk.take_lines() { replies.push(commands.obey(edit @harvest, line)) }

  // The alarms come after the commands, which can't have been meant for them. If the keeper itself
  // was held up, the answers may be from before that, so the clocks don't take all of the time.
  elapsed = min(@last_round - previous_round, @setup.pace.silent_after)
  failures = @watch.review(edit @harvest, before.robots(), elapsed)
  given_way = planner.plan(edit @harvest, @setup.quick_unload)

  // A row or a dock has to be on record as taken before a robot is sent there, or anyone is told.
  @logbook.save(@harvest)

  for line in replies + news.between(before, @harvest, answers, failures, given_way) { @say(line) }
}

// Sends each robot its order, and records its answer.
fn Shift.poll(edit self, timeout: Duration) -> List<radio.Answer> {
  claim last Clock.monotonic returned now and @last_round == now
  claim has_no_new_orders(@harvest)
  claim before radio.poll_all(_, sent, _, _) {
    sent.size == (old @harvest).fleet.robots.size
      and every i, robot in (old @harvest).fleet.robots { sent[i] == robot.poll() }
  }

  polls = @harvest.robots().map(robot => robot.poll())
  answers = radio.poll_all(@setup.addresses, polls, @harvest.field, timeout)
  now = Clock.monotonic()
  reports = answers.map(answer => answer.report())
  @harvest.record(reports, now - @last_round, @setup.pace.silent_after)
  @last_round = now
  answers
}

fn Shift.say_account(edit self) {
  @say(account(@harvest))
  @last_account = @last_round
}

fn Shift.say(self, message: Str) {
  now = @setup.zone.to_local(Clock.now()).time
  stamp = [now.hour, now.minute, now.second].map(part => part.zero_pad(2)).join(":")
  desk.say("{stamp} {message}\n")
}
