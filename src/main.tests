// These tests run the real main on a simulated machine, against simulated robots on its network.
import bytes
import codec
import net
import server/scenarios {
  CommandResult, HostProcess, becomes_true, main_host, power_loss, read_file, read_file_bytes,
  run_command, set_disk_fault, start_command, wait, write_file,
}
import /share/field { Field, Row }
import /share/wire { Dock }
import ./practice/gateway { Farm }
import ./practice/world { Build, Machine, World }
import ./timesheet { Activity }

const field_file = """
  \{
    "docks": 1,
    "reserve_wh": 10,
    "rows": [\{"mouth_cm": 200, "length_cm": 600}, \{"mouth_cm": 350, "length_cm": 600}],
    "robots": [
      \{"name": "ada", "address": "127.0.0.1:7400"},
      \{"name": "bo", "address": "127.0.0.1:7400"}
    ]
  }
  """

fn new_world() -> World {
  rows: List<Row> = [
    Row { number: 1, mouth: 200, length: 600 },
    Row { number: 2, mouth: 350, length: 600 },
  ]
  build = Build { tray_cm: 400 }
  World.new(Field { rows, docks: 1 }, [Machine.new("ada", build), Machine.new("bo", build)])
}

with Farm = new_world()

// The robots run five times as fast as real ones, to keep the tests short.
fn run_robots() {
  listener = net.listen("127.0.0.1", net.Port(7400)) catch e { panic("can't listen: {e}") }
  gateway.serve(listener, tick: 200ms)
}

fn with_field(scene: fn()) {
  scenarios.run(
    main,
    autostart: false,
    files: [("field.json", field_file)],
    beside: run_robots,
    scene,
  )
}

test "the field is picked, and the keeper ends with the robots home" with scenarios {
  with_field(() => {
    run = run_command("field.json state --account-every 30s")
    expect run.exit_code == 0 and run.stderr == ""
    expect run.stdout.contains("ada is recalled, because a dock is free now")
    expect run.stdout.contains("bo is recalled, because its tray is full.")
    expect run.stdout.contains("The robots are home.")
    expect run.stdout.count("The account so far:") >= 3
    expect run.stdout.ends_with("Left to pick: 0.0 m in 0 rows.\n\n")
    expect Farm.unpicked_cm() == 0 and Farm.list_accidents() == []
  })
}

test "a mistake in the field's file is refused, with its reason" with scenarios {
  (good, bad, reason) = each(
    (`"docks": 1`, `"docks": 0`, "docks"),
    (`"reserve_wh"`, `"reserve"`, "reserve"),
    (`"length_cm": 600`, `"length_cm": 0`, "length_cm"),
    (`"bo"`, `"ada"`, "two robots have the same name"),
    (`"bo"`, `"b o"`, "has to be one word"),
    (":7400", "", "the address of ada has to be HOST:PORT"),
  )
  with_field(() => {
    write_file("field.json", field_file.replace(good, bad))
    run = run_command("field.json state")
    expect run.exit_code == 2 and run.stdout == "" and run.stderr.contains(reason)
  })
}

test "wrong options are refused" with scenarios {
  with_field(() => {
    expect run_command(
      each("", "field.json state --poll 0s", "field.json state --poll 6s")
    ).exit_code == 2
    refused = run_command("field.json state --stuck-after 0s")
    expect refused.exit_code == 2 and refused.stderr.contains("--stuck-after")
    expect run_command("x state") == CommandResult {
      exit_code: 2,
      stderr: "keeper: \"x\" can't be read: no such file or folder\n",
    }
  })
}

// Starts the keeper, and returns when both robots are picking.
fn start_picking() -> HostProcess {
  keeper = start_command("field.json state")
  wait(6s)
  expect ["ada", "bo"].all(name => Farm.machine(name)?.order is some(:pick(_)))
  keeper
}

fn finish_harvest() {
  expect run_command("field.json state").exit_code == 0
  expect Farm.unpicked_cm() == 0 and Farm.list_accidents() == []
}

test "Ctrl-C stops the robots, and the next run carries on" with scenarios {
  with_field(() => {
    keeper = start_picking()
    keeper.signal(:int)
    expect keeper.wait_for_exit(2s) == 130 and keeper.stderr() == ""
    expect keeper.stdout().contains("The account so far:")
    expect ["ada", "bo"].all(name => Farm.machine(name)?.order == :stop)
    finish_harvest()
  })
}

test "a robot that doesn't confirm the last stop is named" with scenarios {
  with_field(() => {
    keeper = start_picking()
    _ = Farm.set_muted("bo", true)
    keeper.signal(:term)
    expect keeper.wait_for_exit(10s) == 143
    expect keeper.stderr() == "keeper: bo hasn't confirmed that it has stopped\n"
  })
}

test "a silent robot still blocks its row after a power cut" with scenarios {
  with_field(() => {
    _ = start_picking()
    _ = Farm.set_muted("bo", true)
    power_loss()

    keeper = start_command("field.json state")
    wait(2m)
    expect keeper.stdout().contains("It blocks row 2 until it's found.")
    expect keeper.stdout().contains("Row 1 is picked.")
    expect not keeper.stdout().contains("picks row 2")

    _ = Farm.set_muted("bo", false)
    expect keeper.wait_for_exit(2m) == 0
    expect Farm.unpicked_cm() == 0 and Farm.list_accidents() == []
  })
}

test "a job is on the disk before the robot hears of it" with scenarios {
  with_field(() => {
    _ = start_command("field.json state")
    wait(1500ms)
    power_loss()
    saved = bytes.try_decode<Harvest>(read_file_bytes("state/harvest") else [])
    expect saved is some(harvest) and harvest.robots().all(robot => robot.task is :pick(_))
    expect ["ada", "bo"].all(name => Farm.machine(name)?.order == :stop)
  })
}

test "a keeper that can't save stops the robots and says why" with scenarios {
  with_field(() => {
    keeper = start_picking()
    set_disk_fault(:full)
    expect keeper.wait_for_exit(5s) == 1 and keeper.stderr().contains("state/harvest")
    expect ["ada", "bo"].all(name => Farm.machine(name)?.order == :stop)
    set_disk_fault(:ok)
    finish_harvest()
  })
}

test "whatever fails in the keeper's machine, the next run finishes safely" with scenarios {
  set_time_limit(120s)
  with_field(() => {
    simulate(() => {
      keeper = start_command("field.json state")
      wait(4s)
      keeper.signal(:kill)
    })

    finish_harvest()
  })
}

test "a second keeper can't use the same folder" with scenarios {
  with_field(() => {
    _ = start_picking()
    second = run_command("field.json state")
    expect second.exit_code == 1 and second.stderr.contains("another keeper is using")
  })
}

test "a saved harvest that's damaged or is another field's is left alone" with scenarios {
  with_field(() => {
    start_picking().signal(:kill)
    (was, now) = each(("350", "400"), (`"bo"`, `"cy"`))
    write_file("field.json", field_file.replace(was, now))
    expect run_command("field.json state").stderr.contains("was kept for other rows or robots")

    write_file("state/harvest", "x")
    expect run_command("field.json state").stderr.contains("is damaged")
    expect read_file("state/harvest") == "x"
  })
}

test "a picked field is only picked again for a new harvest" with scenarios {
  with_field(() => {
    start_picking().signal(:kill)
    expect run_command("field.json state --new-harvest").stderr.contains("may still be picking")
    finish_harvest()
    expect not run_command("field.json state").stdout.contains("picks row")
    expect run_command("field.json state --new-harvest").stdout.contains("Row 2 is picked.")
  })
}

test "once a silent robot is found, another finishes its row" with scenarios {
  with_field(() => {
    keeper = start_picking()
    _ = Farm.set_muted("bo", true)
    wait(2m)
    expect keeper.stdout().contains("The last poll of bo failed: ")
    expect not keeper.stdout().contains("ada picks row 2")

    _ = Farm.carry_off("bo")
    keeper.type_text("found bo\n")
    expect keeper.wait_for_exit(2m) == 0 and keeper.stdout().contains("ada picks row 2")
    expect Farm.unpicked_cm() == 0 and Farm.list_accidents() == []
  })
}

test "finish ends the run with the robots home, and the next run picks the rest" with scenarios {
  with_field(() => {
    keeper = start_picking()
    keeper.type_text("finish\n")
    expect keeper.wait_for_exit(1m) == 0 and Farm.unpicked_cm() > 0
    expect ["ada", "bo"].all(name => Farm.machine(name)?.position is some(:yard | :dock(_)))
    finish_harvest()
  })
}

test "the robots are stopped if the supervisor's output is closed" with scenarios {
  with_field(() => {
    keeper = start_picking()
    keeper.close_output()
    expect keeper.wait_for_exit(1m) == 1
    expect ["ada", "bo"].all(name => Farm.machine(name)?.order == :stop)
  })
}

test "a keeper that was frozen doesn't send the orders that it had planned" with scenarios {
  with_field(() => {
    keeper = start_command("field.json state")
    wait(1500ms)
    main_host().pause(20s)
    expect becomes_true(30s, () => Farm.machine("ada")?.number != 2)
    expect keeper.stdout().contains("ada picks row 1") and Farm.machine("ada")?.order == :stop
    expect keeper.wait_for_exit(3m) == 0
  })
}

test "nothing moves until a robot that has never answered is found" with scenarios {
  with_field(() => {
    _ = Farm.set_muted("bo", true)
    keeper = start_command("field.json state")
    wait(20s)
    keeper.type_text("account\n")
    wait(2s)
    expect keeper.stdout().count("bo has never answered. It blocks every row and dock") == 2
    expect Farm.machine("ada")?.position == :yard

    keeper.type_text("found bo\n")
    expect keeper.wait_for_exit(5m) == 0 and Farm.unpicked_cm() == 0
  })
}

test "a reserve that's raised between runs holds from the start of the next" with scenarios {
  with_field(() => {
    start_picking().signal(:kill)
    write_file("field.json", field_file.replace(`"reserve_wh": 10`, `"reserve_wh": 100`))
    keeper = start_command("field.json state")
    wait(1m)
    expect keeper.stdout().contains("ada is recalled, because its battery is low.")
    expect not keeper.stdout().contains("picks row")
  })
}

fn saved_totals() -> List<Duration> {
  saved = bytes.try_decode<Harvest>(read_file_bytes("state/harvest") else [])
    else panic("the keeper has saved its harvest")
  saved.duties.map(duty => duty.timesheet.total())
}

test "the account holds all of each run's time, and none from between runs" with scenarios {
  with_field(() => {
    // With the larger reserve no robot can afford a job, so they're all at rest.
    write_file(
      "field.json",
      field_file.replace(`"reserve_wh": 10`, each(`"reserve_wh": 10`, `"reserve_wh": 100`)),
    )
    for runs in 1..=2 {
      keeper = start_command("field.json state --poll 5s --account-every 5s")
      wait(14s)
      keeper.signal(:int)
      expect keeper.wait_for_exit(2s) == 130
      expect saved_totals().map(total => (total + 500ms).round_down(1s)) == [14s * runs, 14s * runs]
      wait(30s)
    }
  })
}

test "--silent-after says when a robot is reported as silent" with scenarios {
  with_field(() => {
    _ = Farm.set_muted("bo", true)
    limit = each(4s, 20s)
    keeper = start_command("field.json state --silent-after {limit}")
    wait(limit - 1s)
    expect not keeper.stdout().contains("bo has never answered")
    wait(3s)
    expect keeper.stdout().contains("bo has never answered")
  })
}

fn world_with_bo_in_dock_2() -> World {
  var world = new_world()
  world.machines[1].position = :dock(Dock { dock: 2 })
  world.machines[1].charge = 38_000 * 100
  world
}

test "a robot in a dock that's taken out of FIELD moves to one that's left"
    with scenarios, Farm = world_with_bo_in_dock_2() {
  with_field(() => {
    write_file("field.json", field_file.replace(`"docks": 1`, `"docks": 2`))
    first = start_command("field.json state")
    wait(3s)
    first.signal(:kill)

    write_file("field.json", field_file)
    keeper = start_command("field.json state")
    expect becomes_true(10s, () => Farm.machine("bo")?.position == :yard)
    expect keeper.wait_for_exit(10m) == 0
    expect keeper.stdout().contains("bo goes to dock 1.")
    expect not keeper.stdout().contains("silent") and not keeper.stdout().contains("goes to dock 2")
    expect Farm.unpicked_cm() == 0 and Farm.list_accidents() == []
  })
}

// The release before stuck robots saved this, and was killed. Both robots had jobs, and bo was
// silent.
const old_harvest = """
  heUFR08kf3SGD9iCSwevmQGiA3ZrxbX59QEZWAIYyAIZWAIZXgGiBPgmCYONgzHnGJaB3bPqBSbPWwD8jR4Auo8eAAAAAAAw
  AgAAGJbgCoHds+oFsJAeAPyNHgC6jx4AAAAAAKZAPQAK4ACBr5miAnVZwIODdmvFtfn1ARlYAhjIoQJhCrgVGVgCGJaDdmvF
  tfn1AhlYAhleAaECYQq4FRlYAgqC2GkMixjIogqHAt8w1TViPHZrxXkkfGy3eOgg+gBDYWRhhMgE5DLROgj1GC0UGMgAGRAn
  A4SRpa3Iu+Mq+hqghgEBGvGDAcJ1WYN2a8W1+fUBGVgCGMgYlsG5F4QADTJDdVm0j4JhCrgVGfQBAACDdmvFtfn1ARlYAhjI
  GJaEyATkMtE6CPUZDQIZkAEYfQDAhn7AVKIaJs9bQmJvhMgE5DLROgj1GEQUGPoAGRAnBISRpa3Iu+Mq+hqghgEAGvuFAcJ1
  WYN2a8W1+fUCGVgCGV4BCsG5F4QADTJDdVm0j4JhCrgVGfQBAACDdmvFtfn1AhlYAhleAQqEyATkMtE6CPUAGZABAADAo1vA
  9ls=
  """

test "a STATE folder from before stuck robots opens, with each time under its old heading"
    with scenarios {
  saved = codec.from_base64(old_harvest.replace("\n", "")) else panic("it's base64")
  harvest = bytes.try_decode<Harvest>(saved) else panic("an old harvest can be read")
  seconds = Activity.all.map(heading => harvest.duties[1].timesheet.spent(heading).seconds())
  expect seconds == [2, 2, 2, 0, 0, 4]  // as that release printed them
  with_field(() => {
    write_file("state/harvest", saved)
    run = run_command("field.json state")
    expect run.exit_code == 0 and run.stdout.contains("ada picks row 1, from 1.5 m")
  })
}
