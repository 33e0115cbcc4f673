// These tests run the real main on a simulated machine, against simulated robots on its network.
import bytes
import codec
import json
import net
import server/scenarios {
  CommandResult, HostProcess, becomes_true, main_host, power_loss, read_file, read_file_bytes,
  run_command, set_disk_fault, start_command, wait, write_file,
}
import streams
import tasks
import /share/field { Field, Row, Stretch }
import /share/wire { Dock, InRow, Poll }
import ./practice/gateway { Farm }
import ./practice/world { Build, Machine, World }
import ./samples { harvest_with }
import ./timesheet { Activity }

// The rows are 150 cm apart, and the robots start full in the yard.
data Layout {
  names: List<Text>,
  lengths: List<Int>,
  docks: Int,
  first_mouth: Int = 500,
  build: Build = Build {},
  tick: Duration = 1s,     // how long a second of the robots' time takes
  hangs_up: Bool = false,  // The robots never move, and a muted one closes each connection.
}

// These robots run five times as fast as real ones, to keep the tests short.
const brisk = Layout {
  names: ["ada", "bo"],
  lengths: [600, 600],
  docks: 1,
  first_mouth: 200,
  build: Build { tray_cm: 400 },
  tick: 200ms,
}

// The only row is too far for anyone, and each robot keeps the charge that it's given.
fn no_work(take names: List<Text>, docks: Int) -> Layout {
  build = Build { standby_mwh: 0, charge_mwh: 0 }
  Layout { names, lengths: [100], docks, first_mouth: 10_000_000, build }
}

fn Layout.rows(self) -> List<Row> {
  List.filled_by(@lengths.size, i => Row {
    number: i + 1,
    mouth: @first_mouth + 150 * i,
    length: @lengths[i],
  })
}

// Returns the text of FIELD.
fn Layout.file(self) -> Text {
  rows = @rows().map(row => "\{\"mouth_cm\": {row.mouth}, \"length_cm\": {row.length}}").join(",")
  robots = @names.map(name => "\{\"name\": \"{name}\", \"address\": \"127.0.0.1:7400\"}").join(",")
  """
    \{"docks": {@docks}, "reserve_wh": 10, "rows": [{rows}], "robots": [{robots}]}
    """
}

// `with_field` lays this out.
with Farm = World.new(Field { rows: [], docks: 0 }, [])

fn with_field(layout: Layout, scene: fn()) {
  Farm.field = Field { rows: layout.rows(), docks: layout.docks }
  Farm.picked = layout.lengths.map(length => List.filled(length, false))
  Farm.machines = layout.names.map(name => Machine.new(name, layout.build))
  scenarios.run(
    main,
    autostart: false,
    files: [("field.json", layout.file())],
    beside: () => run_robots(layout),
    scene,
  )
}

fn run_robots(layout: Layout) {
  listener = net.listen("127.0.0.1", net.Port(7400)) catch e { panic("can't listen: {e}") }
  if not layout.hangs_up { return gateway.serve(listener, layout.tick) }
  tasks.workers(() => listener.next_client(), client => answer_or_hang_up(client) catch _ {})
}

fn answer_or_hang_up(client: net.Conn) {
  var lines = streams.LineReader.new_fail_fast(wire.max_line_bytes)
  if client.next_line(edit lines) and Farm.answer(json.decode<Poll>(lines.line())) is some(report) {
    client.add("{json.encode(report)}\n")
  }
}

fn put_in_dock(index: Size, dock: Int, mwh: Int = 40_000, tray_percent: Int = 0) {
  Farm.machines[index].position = :dock(Dock { dock })
  Farm.machines[index].charge = mwh * 100
  Farm.machines[index].load_cm = 150 * tray_percent
}

// Starts the keeper, and returns when both robots are picking.
fn start_picking() -> HostProcess {
  keeper = start_command("field.json state")
  wait(6s)
  expect ["ada", "bo"].all(name => Farm.machine(name)?.order is some(:pick(_)))
  keeper
}

fn start_keeper(more: Str = "") -> HostProcess {
  start_command("field.json state --stuck-after 60s --account-every 24h {more}")
}

fn wait_to_hear(keeper: HostProcess, text: Str, limit: Duration) {
  expect becomes_true(limit, () => keeper.stdout().contains(text))
}

// Returns all that the keeper says in the second after the line is typed.
fn ask(keeper: HostProcess, line: Str) -> Text {
  said = keeper.stdout().size
  keeper.type_text("{line}\n")
  wait(1s)
  copy keeper.stdout()[said..]
}

fn from_base64(text: Str) -> List<u8> {
  codec.from_base64(text.replace("\n", "")) else panic("it's base64")
}

fn saved_harvest() -> Harvest {
  bytes.try_decode<Harvest>(read_file_bytes("state/harvest") else [])
    else panic("the keeper has saved its harvest")
}

fn saved_totals() -> List<Duration> { saved_harvest().duties.map(duty => duty.timesheet.total()) }

fn seconds_of_ada(heading: Activity) -> Int {
  (saved_harvest().duties[0].timesheet.spent(heading) + 500ms).seconds()
}

fn finish_harvest() {
  expect run_command("field.json state").exit_code == 0
  expect Farm.unpicked_cm() == 0 and Farm.list_accidents() == []
}

fn expect_clean_end(keeper: HostProcess) {
  expect keeper.wait_for_exit(1h) == 0
  expect Farm.unpicked_cm() == 0 and Farm.list_accidents() == []
}

// ---- FIELD and the options ----

test "a mistake in the field's file is refused, with its reason" with scenarios {
  (good, bad, reason) = each(
    (`"docks": 1`, `"docks": 0`, "docks"),
    (`"reserve_wh"`, `"reserve"`, "reserve"),
    (`"length_cm": 600`, `"length_cm": 0`, "length_cm"),
    (`"bo"`, `"ada"`, "two robots have the same name"),
    (`"bo"`, `"b o"`, "has to be one word"),
    (":7400", "", "the address of ada has to be HOST:PORT"),
  )
  with_field(brisk, () => {
    write_file("field.json", brisk.file().replace(good, bad))
    run = run_command("field.json state")
    expect run.exit_code == 2 and run.stdout == "" and run.stderr.contains(reason)
  })
}

test "wrong options are refused" with scenarios {
  with_field(brisk, () => {
    expect run_command(
      each("", "field.json state --poll 0s", "field.json state --poll 6s")
    ).exit_code == 2
    refused = run_command("field.json state --stuck-after 0s")
    expect refused.exit_code == 2 and refused.stderr.contains("--stuck-after")
    expect run_command("x state") == CommandResult {
      exit_code: 2,
      stderr: "keeper: \"x\" can't be read: no such file or folder\n",
    }
  })
}

test "--silent-after says when a robot is reported as silent" with scenarios {
  with_field(brisk, () => {
    _ = Farm.set_muted("bo", true)
    limit = each(4s, 20s)
    keeper = start_command("field.json state --silent-after {limit}")
    wait(limit - 1s)
    expect not keeper.stdout().contains("bo has never answered")
    wait(3s)
    expect keeper.stdout().contains("bo has never answered")
  })
}

test "the limit is five minutes unless it's given" with scenarios {
  with_field(Layout { names: ["ada"], lengths: [300], docks: 1 }, () => {
    _ = Farm.set_jammed("ada", true)
    keeper = start_command("field.json state")
    wait_to_hear(keeper, "ada picks row 1", 2s)
    wait(5m - 1s)
    expect not keeper.stdout().contains("is stuck")
    wait_to_hear(keeper, "ada is stuck at the yard.", 2s)
  })
}

test "--quick-unload holds only for the run that it's given to" with scenarios {
  (option, percent) = each(("", 90), ("--quick-unload", 80))
  with_field(Layout { names: ["ada"], lengths: [300], docks: 1 }, () => {
    put_in_dock(0, dock: 1, mwh: 75_000, tray_percent: 100)
    first = start_keeper("--quick-unload")
    wait(5s)
    first.signal(:kill)

    // The dock gives 5% in the time that it takes to unload.
    keeper = start_keeper(option)
    wait_to_hear(keeper, "ada picks row 1", 3m)
    expect Farm.machines[0].load_cm == 0
    expect (Farm.machines[0].charge / 100 - percent * 1000).abs() < 300
    expect_clean_end(keeper)
  })
}

// ---- How a run ends ----

test "the field is picked, and the keeper ends with the robots home" with scenarios {
  with_field(brisk, () => {
    run = run_command("field.json state --account-every 30s")
    expect run.exit_code == 0 and run.stderr == ""
    expect run.stdout.contains("ada is recalled, because a dock is free now")
    expect run.stdout.contains("bo is recalled, because its tray is full.")
    expect run.stdout.contains("The robots are home.")
    expect run.stdout.count("The account so far:") >= 3
    expect run.stdout.ends_with("Left to pick: 0.0 m in 0 rows.\n\n")
    expect Farm.unpicked_cm() == 0 and Farm.list_accidents() == []
  })
}

test "finish ends the run with the robots home, and the next run picks the rest" with scenarios {
  with_field(brisk, () => {
    keeper = start_picking()
    keeper.type_text("finish\n")
    expect keeper.wait_for_exit(1m) == 0 and Farm.unpicked_cm() > 0
    expect ["ada", "bo"].all(name => Farm.machine(name)?.position is some(:yard | :dock(_)))
    finish_harvest()
  })
}

test "Ctrl-C stops the robots, and the next run carries on" with scenarios {
  with_field(brisk, () => {
    keeper = start_picking()
    keeper.signal(:int)
    expect keeper.wait_for_exit(2s) == 130 and keeper.stderr() == ""
    expect keeper.stdout().contains("The account so far:")
    expect ["ada", "bo"].all(name => Farm.machine(name)?.order == :stop)
    finish_harvest()
  })
}

test "a robot that doesn't confirm the last stop is named" with scenarios {
  with_field(brisk, () => {
    keeper = start_picking()
    _ = Farm.set_muted("bo", true)
    keeper.signal(:term)
    expect keeper.wait_for_exit(10s) == 143
    expect keeper.stderr() == "keeper: bo hasn't confirmed that it has stopped\n"
  })
}

test "the robots are stopped if the supervisor's output is closed" with scenarios {
  with_field(brisk, () => {
    keeper = start_picking()
    keeper.close_output()
    expect keeper.wait_for_exit(1m) == 1
    expect ["ada", "bo"].all(name => Farm.machine(name)?.order == :stop)
  })
}

test "a keeper that can't save stops the robots and says why" with scenarios {
  with_field(brisk, () => {
    keeper = start_picking()
    set_disk_fault(:full)
    expect keeper.wait_for_exit(5s) == 1 and keeper.stderr().contains("state/harvest")
    expect ["ada", "bo"].all(name => Farm.machine(name)?.order == :stop)
    set_disk_fault(:ok)
    finish_harvest()
  })
}

// ---- Kills, power cuts and freezes ----

test "a job is on the disk before the robot hears of it" with scenarios {
  with_field(brisk, () => {
    _ = start_command("field.json state")
    wait(1500ms)
    power_loss()
    saved = bytes.try_decode<Harvest>(read_file_bytes("state/harvest") else [])
    expect saved is some(harvest) and harvest.robots().all(robot => robot.task is :pick(_))
    expect ["ada", "bo"].all(name => Farm.machine(name)?.order == :stop)
  })
}

test "whatever fails in the keeper's machine, the next run finishes safely" with scenarios {
  set_time_limit(120s)
  with_field(brisk, () => {
    simulate(() => {
      keeper = start_command("field.json state")
      wait(4s)
      keeper.signal(:kill)
    })

    finish_harvest()
  })
}

test "a keeper that was frozen doesn't send the orders that it had planned" with scenarios {
  with_field(brisk, () => {
    keeper = start_command("field.json state")
    wait(1500ms)
    main_host().pause(20s)
    expect becomes_true(30s, () => Farm.machine("ada")?.number != 2)
    expect keeper.stdout().contains("ada picks row 1") and Farm.machine("ada")?.order == :stop
    expect keeper.wait_for_exit(3m) == 0
  })
}

test "time for which the keeper was frozen doesn't close a dock" with scenarios {
  with_field(Layout { names: ["ada"], lengths: [300], docks: 2 }, () => {
    put_in_dock(0, dock: 1)
    _ = Farm.set_broken(1, true)
    keeper = start_keeper()
    wait(5s)
    main_host().pause(5m)
    wait(5m + 20s)
    expect not keeper.stdout().contains("doing nothing")
    wait_to_hear(keeper, "doing nothing", 40s)
  })
}

// ---- What a STATE folder carries from one run to the next ----

test "a second keeper can't use the same folder" with scenarios {
  with_field(brisk, () => {
    _ = start_picking()
    second = run_command("field.json state")
    expect second.exit_code == 1 and second.stderr.contains("another keeper is using")
  })
}

test "a saved harvest that's damaged or is another field's is left alone" with scenarios {
  with_field(brisk, () => {
    start_picking().signal(:kill)
    (was, now) = each(("350", "400"), (`"bo"`, `"cy"`))
    write_file("field.json", brisk.file().replace(was, now))
    expect run_command("field.json state").stderr.contains("was kept for other rows or robots")

    write_file("state/harvest", "x")
    expect run_command("field.json state").stderr.contains("is damaged")
    expect read_file("state/harvest") == "x"
  })
}

test "a picked field is only picked again for a new harvest" with scenarios {
  with_field(brisk, () => {
    start_picking().signal(:kill)
    expect run_command("field.json state --new-harvest").stderr.contains("may still be picking")
    finish_harvest()
    expect not run_command("field.json state").stdout.contains("picks row")
    expect run_command("field.json state --new-harvest").stdout.contains("Row 2 is picked.")
  })
}

test "the account holds all of each run's time, and none from between runs" with scenarios {
  with_field(brisk, () => {
    // With the larger reserve no robot can afford a job, so they're all at rest.
    write_file(
      "field.json",
      brisk.file().replace(`"reserve_wh": 10`, each(`"reserve_wh": 10`, `"reserve_wh": 100`)),
    )
    for runs in 1..=2 {
      keeper = start_command("field.json state --poll 5s --account-every 5s")
      wait(14s)
      keeper.signal(:int)
      expect keeper.wait_for_exit(2s) == 130
      expect saved_totals().map(total => (total + 500ms).round_down(1s)) == [14s * runs, 14s * runs]
      wait(30s)
    }
  })
}

test "a reserve that's raised between runs holds from the start of the next" with scenarios {
  with_field(brisk, () => {
    start_picking().signal(:kill)
    write_file("field.json", brisk.file().replace(`"reserve_wh": 10`, `"reserve_wh": 100`))
    keeper = start_command("field.json state")
    wait(1m)
    expect keeper.stdout().contains("ada is recalled, because its battery is low.")
    expect not keeper.stdout().contains("picks row")
  })
}

test "FIELD's first guesses only count in a new STATE folder" with scenarios {
  (state, rates) = each(("state", "20/400"), ("state --new-harvest", "20/400"), ("new", "30/600"))
  layout = no_work(["ada"], docks: 1)
  with_field(layout, () => {
    first = start_keeper()
    wait(3s)
    first.signal(:kill)

    guesses = `"drive_mwh_per_m": 30, "pick_mwh_per_m": 600, "docks"`
    write_file("field.json", layout.file().replace(`"docks"`, guesses))
    keeper = start_command("field.json {state}")
    wait(3s)
    expect ask(keeper, "account").contains(rates)
  })
}

test "a robot in a dock that's taken out of FIELD moves to one that's left" with scenarios {
  with_field(brisk, () => {
    put_in_dock(1, dock: 2, mwh: 38_000)
    write_file("field.json", brisk.file().replace(`"docks": 1`, `"docks": 2`))
    first = start_command("field.json state")
    wait(3s)
    first.signal(:kill)

    write_file("field.json", brisk.file())
    keeper = start_command("field.json state")
    expect becomes_true(10s, () => Farm.machine("bo")?.position == :yard)
    expect keeper.wait_for_exit(10m) == 0
    expect keeper.stdout().contains("bo goes to dock 1.")
    expect not keeper.stdout().contains("silent") and not keeper.stdout().contains("goes to dock 2")
    expect Farm.unpicked_cm() == 0 and Farm.list_accidents() == []
  })
}

// The release before stuck robots saved this, and was killed. Both robots had jobs, and bo was
// silent.
const old_harvest = """
  heUFR08kf3SGD9iCSwevmQGiA3ZrxbX59QEZWAIYyAIZWAIZXgGiBPgmCYONgzHnGJaB3bPqBSbPWwD8jR4Auo8eAAAAAAAw
  AgAAGJbgCoHds+oFsJAeAPyNHgC6jx4AAAAAAKZAPQAK4ACBr5miAnVZwIODdmvFtfn1ARlYAhjIoQJhCrgVGVgCGJaDdmvF
  tfn1AhlYAhleAaECYQq4FRlYAgqC2GkMixjIogqHAt8w1TViPHZrxXkkfGy3eOgg+gBDYWRhhMgE5DLROgj1GC0UGMgAGRAn
  A4SRpa3Iu+Mq+hqghgEBGvGDAcJ1WYN2a8W1+fUBGVgCGMgYlsG5F4QADTJDdVm0j4JhCrgVGfQBAACDdmvFtfn1ARlYAhjI
  GJaEyATkMtE6CPUZDQIZkAEYfQDAhn7AVKIaJs9bQmJvhMgE5DLROgj1GEQUGPoAGRAnBISRpa3Iu+Mq+hqghgEAGvuFAcJ1
  WYN2a8W1+fUCGVgCGV4BCsG5F4QADTJDdVm0j4JhCrgVGfQBAACDdmvFtfn1AhlYAhleAQqEyATkMtE6CPUAGZABAADAo1vA
  9ls=
  """

test "a STATE folder from before stuck robots opens, with each time under its old heading"
    with scenarios {
  saved = from_base64(old_harvest)
  harvest = bytes.try_decode<Harvest>(saved) else panic("an old harvest can be read")
  seconds = Activity.all.map(heading => harvest.duties[1].timesheet.spent(heading).seconds())
  expect seconds == [2, 2, 2, 0, 0, 4]  // as that release printed them
  with_field(brisk, () => {
    write_file("state/harvest", saved)
    run = run_command("field.json state")
    expect run.exit_code == 0 and run.stdout.contains("ada picks row 1, from 1.5 m")
  })
}

// An earlier release saved this, at the point where the next test kills its first run.
const harvest_with_dock_owed = """
  heUFR08kf3SGD9iDSwebf6+ZAUChA3ZrxbX59QEYZBqAlpijB04m+CbVVgmDjYMLuDHnAAAAggAA3bMC6gYAAAAAAAAAAAdH
  DwB3jh4AAAAAALsDAAAA4OABAACCAADdswLqBgAAAAB+1S0AAAAAAAAAAAAAAAAAuwMAAADgwJLRAAAAggAA3bMC6gYAAAAA
  ftUtAAAAAAAAAAAAAAAAALsDAAAA4OAAga+ZoQJ1WcCDg3ZrxbX59QEYZBqAlpihAmEKuBUYZACC2GkMixjIowuHAt8w1TVi
  PII/dmvFeSR8bLd46CD6AENhZGGGyATaI+Qy0TqPTwj1AOAUAAAAGRAnAAOEkaWtyLvjKvoaoIYBABlg6sFxGgHAzeCGyATa
  I+Qy0TqPTwj1AOAZkAEAAADAhn7AVKIAQmJvhsgE2iPkMtE6j08I9QDgFAAAABkQJwAChJGlrci74yr6GqCGARhgGdjWwGLG
  wJIMhsgE2iPkMtE6j08I9QDgGZABAAAAwOv5wFSiAEJjeYbIBNoj5DLROo9PCPUA4BQAAAAZECcAAoSRpa3Iu+Mq+hqghgEA
  GTB1wGLGwJIMhsgE2iPkMtE6j08I9QDgGZABAAAAwOv5wFSi
  """

test "a dock that was given up for fruit goes to that fruit after a kill" with scenarios {
  with_field(no_work(["ada", "bo", "cy"], docks: 1), () => {
    put_in_dock(0, dock: 1, mwh: 60_000)
    Farm.machines[1].charge = 55_000 * 100
    Farm.machines[1].load_cm = 150 * 96
    Farm.machines[2].charge = 30_000 * 100
    _ = Farm.set_jammed("ada", true)
    first = start_keeper("--quick-unload")
    wait(5s)
    expect Farm.machine("ada")?.order == :go_to_yard
    first.signal(:kill)

    _ = Farm.set_jammed("ada", false)
    expect becomes_true(5s, () => Farm.machine("ada")?.position == :yard)
    if each(false, true) {
      write_file("state/harvest", from_base64(harvest_with_dock_owed))
    }

    keeper = start_keeper("--quick-unload")
    wait_to_hear(keeper, "bo goes to dock 1.", 5s)
    expect keeper.stdout().count("goes to dock") == 1
  })
}

// ---- Silent robots ----

test "the supervisor is told once what a robot that hangs up blocks, and why its poll failed"
    with scenarios {
  layout = Layout { names: ["ada"], lengths: [2000], docks: 1, first_mouth: 1000, hangs_up: true }
  with_field(layout, () => {
    put_in_dock(0, dock: 1, mwh: 100_000)
    keeper = start_keeper()
    wait(5s)
    expect Farm.machine("ada")?.order is some(:pick(_))
    _ = Farm.set_muted("ada", true)
    wait(1m)
    expect keeper.stdout().lines()[1..].map(line => line["09:00:00 ".size..]) == [
      "ada picks row 1, from 0.0 m to 5.0 m.",
      "ada is silent, and was last heard from dock 1. It blocks row 1 and dock 1 until it's found.",
      "The last poll of ada failed: it hung up",
    ]
  })
}

test "once a silent robot is found, another finishes its row" with scenarios {
  with_field(brisk, () => {
    keeper = start_picking()
    _ = Farm.set_muted("bo", true)
    wait(2m)
    expect keeper.stdout().contains("The last poll of bo failed: ")
    expect not keeper.stdout().contains("ada picks row 2")

    _ = Farm.carry_off("bo")
    keeper.type_text("found bo\n")
    expect keeper.wait_for_exit(2m) == 0 and keeper.stdout().contains("ada picks row 2")
    expect Farm.unpicked_cm() == 0 and Farm.list_accidents() == []
  })
}

test "a silent robot still blocks its row after a power cut" with scenarios {
  with_field(brisk, () => {
    _ = start_picking()
    _ = Farm.set_muted("bo", true)
    power_loss()

    keeper = start_command("field.json state")
    wait(2m)
    expect keeper.stdout().contains("It blocks row 2 until it's found.")
    expect keeper.stdout().contains("Row 1 is picked.")
    expect not keeper.stdout().contains("picks row 2")

    _ = Farm.set_muted("bo", false)
    expect keeper.wait_for_exit(2m) == 0
    expect Farm.unpicked_cm() == 0 and Farm.list_accidents() == []
  })
}

test "nothing moves until a robot that has never answered is found" with scenarios {
  with_field(brisk, () => {
    _ = Farm.set_muted("bo", true)
    keeper = start_command("field.json state")
    wait(20s)
    keeper.type_text("account\n")
    wait(2s)
    expect keeper.stdout().count("bo has never answered. It blocks every row and dock") == 2
    expect Farm.machine("ada")?.position == :yard

    keeper.type_text("found bo\n")
    expect keeper.wait_for_exit(5m) == 0 and Farm.unpicked_cm() == 0
  })
}

// ---- Stuck robots ----

test "a stuck robot's row is cleared, and is finished once it's freed" with scenarios {
  with_field(Layout { names: ["ada", "bo", "cy"], lengths: [6000, 600], docks: 1 }, () => {
    // Each robot stands at the start of a stretch, with the 3 m behind it picked.
    var harvest = harvest_with([:yard, :yard, :yard], rows: Farm.field.rows)
    for index, cm in [2000, 5000, 200] {
      Farm.machines[index].position = :row(InRow { row: 1, cm })
      picked = Stretch { from: max(cm - 300, 0), to: cm }
      harvest.crop.rows[0].mark_picked(picked)
      for at in picked.from..picked.to { Farm.picked[0][at] = true }
    }

    write_file("state/harvest", bytes.encode(harvest))
    _ = Farm.set_jammed("ada", true)
    keeper = start_keeper()
    wait_to_hear(keeper, "ada is stuck at row 1 at 20.0 m. It blocks row 1", 65s)
    (picking, jobs) = (seconds_of_ada(:picking), keeper.stdout().count("picks row 1"))
    wait(3s)
    bo = Farm.machine("bo")?.position
    expect ask(keeper, "found ada").contains("nothing has changed")
    wait(96s)
    expect seconds_of_ada(:stuck) == 100 and seconds_of_ada(:picking) == picking
    expect keeper.stdout().contains("cy picks row 2")
      and keeper.stdout().count("picks row 1") == jobs
    expect Farm.machine("bo")?.position == bo and bo is some(:row(_))

    _ = Farm.set_jammed("ada", false)
    _ = ask(keeper, "freed ada")
    expect_clean_end(keeper)
    expect keeper.stdout().count("is stuck") == 1
  })
}

test "a robot stays stuck through a kill and being carried home, until it's freed" with scenarios {
  with_field(Layout { names: ["ada", "bo"], lengths: [1500], docks: 1 }, () => {
    first = start_keeper()
    wait(30s)
    _ = Farm.set_jammed("ada", true)
    wait_to_hear(first, "ada is stuck at row 1", 65s)
    wait(2s)
    first.signal(:kill)

    _ = Farm.set_jammed("ada", false)
    keeper = start_keeper(each("", "--new-harvest"))
    wait(30s)
    expect ask(keeper, "account").contains("ada is stuck at row 1")
    expect not keeper.stdout().contains("picks row")
    Farm.machines[0].position = :yard
    Farm.machines[0].charge = 4000 * 100
    number = Farm.machine("ada")?.number
    wait_to_hear(keeper, "bo picks row 1", 2s)
    wait(2m)
    _ = ask(keeper, "finish")
    wait(5m)
    expect Farm.machine("ada")?.number == number and Farm.machine("ada")?.order == :stop
    expect Farm.machine("bo")?.position == :dock(Dock { dock: 1 })
    expect not keeper.stdout().contains("gives way") and not keeper.stdout().contains("are home")

    _ = ask(keeper, "freed ada")
    expect keeper.wait_for_exit(1h) == 0 and keeper.stdout().contains("ada goes to dock 1.")
    expect Farm.list_accidents() == []
  })
}

test "a robot that sticks on the headland loses its job, and can fall silent and be found"
    with scenarios {
  with_field(Layout { names: ["ada", "bo"], lengths: [500], docks: 1 }, () => {
    keeper = start_keeper()
    wait(5s)
    _ = Farm.set_jammed("ada", true)
    wait_to_hear(keeper, "ada is stuck at the headland", 65s)
    expect not keeper.stdout().contains("bo picks")
    wait_to_hear(keeper, "bo picks row 1, from 0.0 m to 5.0 m.", 2s)

    _ = Farm.carry_off("ada")
    wait_to_hear(keeper, "ada is silent", 12s)
    wait(500ms)  // so as to read the account between two saves
    (stuck, absent) = (seconds_of_ada(:stuck), seconds_of_ada(:absent))
    wait(20s)
    expect seconds_of_ada(:stuck) == stuck and seconds_of_ada(:absent) == absent + 20

    _ = ask(keeper, "found ada")
    if each(false, true) {
      Farm.machines[0].is_switched_off = false
      wait_to_hear(keeper, "ada is answering again, from the yard.", 3s)
      expect not ask(keeper, "account").contains("is stuck")
    }

    expect_clean_end(keeper)
  })
}

// ---- Dead and closed docks ----

test "a dead dock is closed, and stays closed in the next harvest until it's opened"
    with scenarios {
  with_field(Layout { names: ["ada"], lengths: [300, 300], docks: 2 }, () => {
    put_in_dock(0, dock: 1, tray_percent: 50)
    _ = Farm.set_broken(1, true)
    first = start_keeper()
    wait(59s)
    expect not first.stdout().contains("doing nothing")
    wait_to_hear(first, "Dock 1 is doing nothing for ada. Dock 1 is closed", 2s)
    expect_clean_end(first)
    expect first.stdout().count("doing nothing") == 1 and not first.stdout().contains("to dock 1")

    _ = Farm.set_broken(1, false)
    keeper = start_keeper("--new-harvest")
    wait(5s)
    expect ask(keeper, "account").contains("Dock 1 is closed")
    is_opened = each(false, true)
    if is_opened { _ = ask(keeper, "open dock 1") }
    expect_clean_end(keeper)
    expect keeper.stdout().contains("ada goes to dock 1.") == is_opened
  })
}

test "in a power cut the last dock stays open, and serves both robots afterward" with scenarios {
  with_field(Layout { names: ["ada", "bo"], lengths: [300], docks: 2 }, () => {
    for dock in 1..=2 {
      put_in_dock(dock - 1, dock)
      _ = Farm.set_broken(dock, true)
    }

    keeper = start_keeper()
    wait(10m)
    expect keeper.stdout().count("Dock 1 is doing nothing for ada. Dock 1 is closed") == 1
    expect keeper.stdout().count("Dock 2 is doing nothing for bo. It's the last") == 1
    expect Farm.machines.map(machine => machine.position) == [:yard, :dock(Dock { dock: 2 })]
    expect ask(keeper, "account").contains("still doing nothing for bo")

    for dock in 1..=2 { _ = Farm.set_broken(dock, false) }
    wait(10s)
    expect not ask(keeper, "account").contains("doing nothing")
    expect_clean_end(keeper)
    expect keeper.stdout().contains("ada goes to dock 2.")
  })
}

test "a robot that won't charge closes one dock, and is stuck in the next" with scenarios {
  with_field(Layout { names: ["ada", "bo"], lengths: [3000], docks: 3 }, () => {
    put_in_dock(0, dock: 1)
    Farm.machines[0].build.charge_mwh = 0
    Farm.machines[1].build.tray_cm = 800
    keeper = start_keeper()
    wait_to_hear(keeper, "Dock 1 is doing nothing for ada.", 62s)
    wait(60s)
    expect not keeper.stdout().contains("is stuck")
    wait_to_hear(keeper, "ada is stuck at dock 2.", 5s)
    wait_to_hear(keeper, "bo goes to dock 3.", 5m)
    expect saved_harvest().field.closed_docks == [1]
  })
}

test "a closed dock is unknown while it's out of FIELD, and still closed when it's put back"
    with scenarios {
  with_field(no_work(["ada"], docks: 2), () => {
    first = start_keeper()
    wait(3s)
    expect ask(first, "close dock 2").contains("Dock 2 is closed")
    first.signal(:kill)

    write_file("field.json", no_work(["ada"], docks: 1).file())
    second = start_keeper()
    wait(3s)
    account = ask(second, "account")
    expect account.contains("Left to pick") and not account.contains("closed")
    expect ask(second, "open dock 2").contains("No dock has that number.")
    second.signal(:kill)

    write_file("field.json", no_work(["ada"], docks: 2).file())
    third = start_keeper()
    wait(3s)
    expect ask(third, "account").contains("Dock 2 is closed")
  })
}
