// One run of the keeper: rounds of polling and planning, until the harvest is over.
import io
import settings
import tasks
import zone
import ./account { account }
import ./harvest { Harvest }
import ./news
import ./planner
import ./radio

pub data Pace { poll: Duration, silent_after: Duration, account_every: Duration }

// `addresses` has one entry for each robot, in the fleet's order.
pub data Setup { addresses: List<settings.Peer>, pace: Pace, zone: zone.Zone }

type Shift {
  setup: Setup,
  harvest: Harvest,
  last_round: MonotonicTime,
  last_account: MonotonicTime,
}

pub fn run(take setup: Setup, take harvest: Harvest) {
  now = Clock.monotonic()
  var shift = Shift { setup, harvest, last_round: now, last_account: now }
  shift.keep()
  shift.say_account()
}

fn Shift.keep(edit self) {
  loop {
    next_round = Clock.monotonic() + @setup.pace.poll
    @play_round()
    if planner.is_over(@harvest) { return @say("The robots are home.") }
    if @last_round - @last_account >= @setup.pace.account_every { @say_account() }
    if tasks.sleep(max(next_round - Clock.monotonic(), 0s)) is not :woke { return }
  }
}

fn Shift.play_round(edit self) {
  before = copy @harvest
  answers = @poll()
  planner.plan(edit @harvest)

  for line in news.between(before, @harvest) { @say(line) }
  for index, robot in @harvest.robots() {
    has_fallen_silent = robot.contact is :silent and before.robots()[index].contact is not :silent
    if has_fallen_silent and answers[index] is :unheard(why) {
      @say("The last poll of {robot.name} failed: {why}")
    }
  }
}

// Sends each robot its order, and records its answer.
fn Shift.poll(edit self) -> List<radio.Answer> {
  polls = @harvest.robots().map(robot => robot.poll())
  answers = radio.poll_all(@setup.addresses, polls, @harvest.field, @setup.pace.poll)
  now = Clock.monotonic()
  reports = answers.map(answer => answer.report())
  @harvest.record(reports, now - @last_round, @setup.pace.silent_after)
  @last_round = now
  answers
}

fn Shift.say_account(edit self) {
  @say("The account so far:\n{account(@harvest)}")
  @last_account = @last_round
}

fn Shift.say(self, message: Str) {
  now = @setup.zone.to_local(Clock.now()).time
  stamp = [now.hour, now.minute, now.second].map(part => part.zero_pad(2)).join(":")
  io.write_stdout("{stamp} {message}\n")
}
