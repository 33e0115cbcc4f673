// These tests run the real main on a simulated machine, against simulated robots on its network.
import net
import server/scenarios { CommandResult, run_command, write_file }
import /share/field { Field, Row }
import ./practice/gateway { Farm }
import ./practice/world { Build, Machine, World }

const field_file = """
  \{
    "docks": 1,
    "reserve_wh": 10,
    "rows": [\{"mouth_cm": 200, "length_cm": 600}, \{"mouth_cm": 350, "length_cm": 600}],
    "robots": [
      \{"name": "ada", "address": "127.0.0.1:7400"},
      \{"name": "bo", "address": "127.0.0.1:7400"}
    ]
  }
  """

fn new_world() -> World {
  rows: List<Row> = [
    Row { number: 1, mouth: 200, length: 600 },
    Row { number: 2, mouth: 350, length: 600 },
  ]
  build = Build { tray_cm: 400 }
  World.new(Field { rows, docks: 1 }, [Machine.new("ada", build), Machine.new("bo", build)])
}

with Farm = new_world()

// The robots run five times as fast as real ones, to keep the tests short.
fn run_robots() {
  listener = net.listen("127.0.0.1", net.Port(7400)) catch e { panic("can't listen: {e}") }
  gateway.serve(listener, tick: 200ms)
}

fn with_field(scene: fn()) {
  scenarios.run(
    main,
    autostart: false,
    files: [("field.json", field_file)],
    beside: run_robots,
    scene,
  )
}

test "the field is picked, and the keeper ends with the robots home" with scenarios {
  with_field(() => {
    run = run_command("field.json --account-every 30s")
    expect run.exit_code == 0 and run.stderr == ""
    expect run.stdout.contains("ada is recalled, because a dock is free now")
    expect run.stdout.contains("bo is recalled, because its tray is full.")
    expect run.stdout.contains("The robots are home.")
    expect run.stdout.count("The account so far:") >= 3
    expect run.stdout.ends_with("Left to pick: 0.0 m in 0 rows.\n\n")
    expect Farm.unpicked_cm() == 0 and Farm.list_accidents() == []
  })
}

test "a mistake in the field's file is refused, with its reason" with scenarios {
  (good, bad, reason) = each(
    (`"docks": 1`, `"docks": 0`, "docks"),
    (`"reserve_wh"`, `"reserve"`, "reserve"),
    (`"length_cm": 600`, `"length_cm": 0`, "length_cm"),
    (`"bo"`, `"ada"`, "two robots have the same name"),
    (`"bo"`, `"b o"`, "has to be one word"),
    (":7400", "", "the address of ada has to be HOST:PORT"),
  )
  with_field(() => {
    write_file("field.json", field_file.replace(good, bad))
    run = run_command("field.json")
    expect run.exit_code == 2 and run.stdout == "" and run.stderr.contains(reason)
  })
}

test "wrong options are refused" with scenarios {
  with_field(() => {
    expect run_command(each("", "field.json --poll 0s", "field.json --poll 6s")).exit_code == 2
    expect run_command("x") == CommandResult {
      exit_code: 2,
      stderr: "keeper: \"x\" can't be read: no such file or folder\n",
    }
  })
}
