#!/usr/bin/env python3
# Runs the built keeper against the built practice field, on real sockets, pipes and signals.
import json, os, signal, socket, subprocess, time

ADDRESS = f"127.0.0.1:{os.environ['PORT']}"
started = []


def start(*command):
    process = subprocess.Popen(command, stdin=subprocess.PIPE, stdout=subprocess.PIPE, text=True)
    started.append(process)
    return process


def type_line(process, line):
    process.stdin.write(line + "\n")
    process.stdin.flush()


def read_until(process, text):
    assert any(text in line for line in process.stdout), f"it ended without saying {text!r}"


def start_field(robots, rows, length_cm, docks, speed):
    with open("field.json", "w") as file:
        json.dump({
            "docks": docks,
            "reserve_wh": 20,
            "rows": [{"mouth_cm": 200 + 10 * n, "length_cm": length_cm} for n in range(rows)],
            "robots": [{"name": f"r{n}", "address": ADDRESS} for n in range(robots)],
        }, file)
    field = start(f"{os.environ['BIN']}/practice", "field.json", "--listen", ADDRESS,
                  "--speed", str(speed))
    read_until(field, "Type")
    return field


def start_keeper(state, poll, *more):
    return start(os.environ["PROGRAM"], "field.json", state, "--poll", poll, "--silent-after", "2s",
                 *more)


def expect_clean_finish(keeper, field):
    output, _ = keeper.communicate()
    assert keeper.returncode == 0 and "Left to pick: 0.0 m" in output, output[-2000:]
    verdict, _ = field.communicate()
    assert verdict == "0 accidents, and 0 cm left to pick.\n", verdict


def a_kill_and_a_lost_robot():
    field = start_field(robots=4, rows=3, length_cm=4000, docks=1, speed=200)
    keeper = start_keeper("lost", "50ms")
    read_until(keeper, "r0 picks row")
    type_line(field, "mute r0")
    keeper.kill()
    keeper.wait()

    keeper = start_keeper("lost", "50ms")
    read_until(keeper, "It blocks row")
    type_line(field, "carry r0")
    type_line(keeper, "found r0")
    expect_clean_finish(keeper, field)


def a_jam_and_a_dead_dock():
    field = start_field(robots=3, rows=3, length_cm=4000, docks=2, speed=200)
    type_line(field, "jam r0")
    type_line(field, "break 1")
    keeper = start_keeper("stuck", "50ms", "--stuck-after", "2s")
    read_until(keeper, "r0 is stuck at the yard.")
    read_until(keeper, "Dock 1 is doing nothing for")
    type_line(field, "unjam r0")
    type_line(field, "mend 1")
    type_line(keeper, "open dock 1")
    type_line(keeper, "freed r0")
    expect_clean_finish(keeper, field)


def is_back_from_work(robot):
    with socket.create_connection(("127.0.0.1", int(os.environ["PORT"]))) as connection:
        connection.sendall(json.dumps({"robot": robot, "number": 0}).encode() + b"\n")
        report = json.loads(connection.makefile().readline())
    has_had_orders = report["number"] > 4
    return has_had_orders and report["place"]["in"] in ("yard", "dock")


# The keeper is asked for far more accounts than a pipe holds, and has to see the harvest
# through while none of them is read.
def output_that_nobody_reads():
    field = start_field(robots=2, rows=2, length_cm=1000, docks=1, speed=200)
    keeper = start_keeper("unread", "50ms")
    type_line(keeper, "\n".join(["account"] * 1000))
    while not (is_back_from_work("r0") and is_back_from_work("r1")):
        time.sleep(0.1)
    expect_clean_finish(keeper, field)


def a_large_farm(state, *options):
    field = start_field(robots=100, rows=400, length_cm=300, docks=10, speed=100)
    expect_clean_finish(start_keeper(state, "200ms", *options), field)


def give_up(*_):
    raise TimeoutError("the test took too long")


signal.signal(signal.SIGALRM, give_up)
signal.alarm(240)
try:
    a_kill_and_a_lost_robot()
    a_jam_and_a_dead_dock()
    output_that_nobody_reads()
    a_large_farm("large")
    a_large_farm("quick", "--quick-unload")
finally:
    for process in started:
        process.kill()
