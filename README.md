# Picking Robot Recall Keeper

The keeper runs a fleet of strawberry robots in dead-end rows that are too narrow for passing. It polls them all at once, learns what each uses per meter, and calls each back in time to charge or unload. It staggers those recalls, backs out any robot that's in the way, and hands unfinished rows to rested robots. The supervisor sees what happens, and a running account of picking and waiting time.

## Try it

`stet release` builds the keeper as out/main, and a simulated field as out/practice. Start these in two terminals. The harvest takes about 80 seconds.

    out/practice demo/field.json --listen 127.0.0.1:7400
    out/main demo/field.json data --poll 100ms --silent-after 1s --account-every 20s

To lose a robot, type `mute bo` in the first. Then type `unmute bo` there, or `carry bo` there and `found bo` in the second.

## Running it

    out/main FIELD STATE [--new-harvest] [--poll 1s] [--silent-after 10s] [--account-every 1m]

STATE is a folder where the keeper saves the harvest, so that the next run carries on. Add `--new-harvest` to pick every row again. FIELD is a JSON file like demo/field.json, and the robots in it have to follow PROTOCOL.md.

| In FIELD | What it is |
|-|-|
| `docks` | How many docks there are. They're in the yard, where the headland begins |
| `rows` | Each row's `mouth_cm`, along the headland, and its `length_cm`. They're numbered from 1 |
| `robots` | Each robot's `name` and `address` |
| `reserve_wh` | What a robot should still have when it gets home. It has to last through any wait for a dock or for the way out |
| `gap_cm` | How far a picker stays from the robot ahead, including a robot's length. 200 by default |
| `drive_mwh_per_m`, `pick_mwh_per_m` | First guesses, until a robot has been measured. 20 and 400 by default |

| The supervisor types | To |
|-|-|
| `account`, or just Enter | See the account now. `mWh/m` is what's been learned, for driving and for picking |
| `found NAME` | Say that a silent robot has been **switched off and carried away**, which frees its row or dock |
| `finish` | Call all the robots home, and end the run |
| Ctrl-C | Stop the robots where they are, and end the run |

It exits with 0 once the robots are home, with 2 for a mistake in the options or in FIELD, and with 1 for any other failure.

## What's proved

These hold for whatever the planner proposes, going by what the robots have reported.

- A poll only sends a robot to pick if its latest charge, at its learned rates, covers the drive out, the picking, the drive home and the reserve.
- Two robots never hold orders for the same piece of a row, so they're never directed toward each other. None is sent through the spot where another was last heard from.
- A dock is never given to a robot while another holds an order for it, or was last heard from it.
- No robot is sent to pick in a row if one that isn't answering was last heard from there, or was sent to pick there.
- A robot's order is held until it confirms that it has stopped, or it's silent and the supervisor has found it. Missed polls and resuming a saved harvest free nothing.
- Crossing off a picked stretch crosses off exactly that stretch.

## What's only tested

- That the learned rates are good enough to get a robot home, and that the planner gets the field picked at all. Staggering, clearing the way and the queue for docks are tested too. src/trials.tests plays whole harvests with lost and late polls, reboots and restarts, against simulated robots that notice collisions and flat batteries.
- Reading the reports, sending the polls, working out what was picked, and the account.
- That each order is saved before it's sent, and what happens on a kill, a power cut or a full disk (src/main.tests). test/harvest.py runs the built programs, with up to 100 robots.

It has never driven a real robot.
