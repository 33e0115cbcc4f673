# Picking Robot Recall Keeper

The keeper runs a fleet of strawberry robots in dead-end rows that are too narrow for passing. It polls them all at once, learns what each uses per meter, and calls each back in time to charge or unload. It staggers those recalls, backs out any robot that's in the way, and hands unfinished rows to rested robots. It notices a robot that's stuck and a dock that's dead. The supervisor sees what happens, and a running account of picking and waiting time.

## Try it

`stet release` builds the keeper as out/main, and a simulated field as out/practice. Start these in two terminals. The harvest takes about 80 seconds.

    out/practice demo/field.json --listen 127.0.0.1:7400
    out/main demo/field.json data --poll 100ms --silent-after 1s --stuck-after 5s --account-every 20s

To lose a robot, type `mute bo` in the first. Then type `unmute bo` there, or `carry bo` there and `found bo` in the second. `jam bo` and `unjam bo` put it in the mud and take it out, and `break 1` and `mend 1` cut a dock's power and restore it.

## Running it

    out/main FIELD STATE [--new-harvest] [--quick-unload] [--poll 1s] [--silent-after 10s] [--stuck-after 5m] [--account-every 1m]

STATE is a folder where the keeper saves the harvest, so that the next run carries on. Add `--new-harvest` to pick every row again. FIELD is a JSON file like demo/field.json, and the robots in it have to follow PROTOCOL.md.

| In FIELD | What it is |
|-|-|
| `docks` | How many docks there are. They're in the yard, where the headland begins. A robot in a dock with a higher number is sent to the yard, and that dock is never used or counted |
| `rows` | Each row's `mouth_cm`, along the headland, and its `length_cm`. They're numbered from 1 |
| `robots` | Each robot's `name` and `address` |
| `reserve_wh` | What a robot should still have when it gets home. It has to last through any wait for a dock or for the way out |
| `gap_cm` | How far a picker stays from the robot ahead, or from one that it backs toward, including a robot's length. 200 by default |
| `drive_mwh_per_m`, `pick_mwh_per_m` | First guesses, until a robot has been measured. 20 and 400 by default |

| The supervisor types | To |
|-|-|
| `account`, or just Enter | See the account now. `mWh/m` is what's been learned, for driving and for picking |
| `found NAME` | Say that a silent robot has been **switched off and carried away**, which frees its row or dock |
| `freed NAME` | Say that a stuck robot is free, and that **everyone is clear of it**. It may move at once |
| `close dock N` | Take a dock out of use, as if it weren't in FIELD. Its occupant goes to the yard unless it's stuck, and a robot on its way there is stopped and queues again |
| `open dock N` | Put it back in use. Nothing else does |
| `finish` | Call all the robots home, and end the run |
| Ctrl-C | Stop the robots where they are, and end the run |

It exits with 0 once the robots are home, with 2 for a mistake in the options or in FIELD, and with 1 for any other failure.

## What counts as picked

A report doesn't say what was picked, so the keeper goes by the robot's latest answer from its job's row, up to the one that confirms its stop. The job is picked as far as there. The rest is unpicked and isn't in the account's meters, whatever earlier answers said. Of a job that begins by backing up, nothing is picked unless that answer is more than 10 cm deeper than the robot stood, or at or past the job's end.

**A wrong last answer is believed.** So if a robot is pushed along its job, that stretch is crossed off.

## Learning what a robot uses

The keeper allows for **battery readings that are out by up to 1% of the capacity** either way, and for **rocking within 10 cm of one spot**. So it measures a rate over about a tenth of a battery, and is cautious with a robot's jobs until then. A rate that's plainly too low rises sooner.

- Beyond those limits, a sound robot may still be rated too high, and a row called too far for it.
- Within them, a rate can come out a quarter too high, or more if it was measured over many short orders. That matters for a row near the end of a robot's range.
- A robot that's held up while it picks can't be told from one at a plant, so its picking rate may rise, and its jobs be shorter for a while.
- The reserve has to cover the readings' errors too, so make it several percent of the largest battery.

## When docks are short

Robots queue for docks in the yard, with the fewest mWh first. But one with an empty tray and at least half its capacity is behind every robot that has fruit or less than half.

A robot that waits with less than half the reserve is in danger, and comes before all others. If no dock is free or being vacated for it, the answering docked robot with the most charge gives way, provided that it holds the reserve. Ties go to the first in FIELD. It goes to the yard, keeps any recall and queues like any other, and the supervisor is told. This can't help with a reserve of 0, or when the docks can't keep up with what the robots use.

## Quick unloading

A robot normally keeps its dock until it's rested, which is an empty tray and 90% charge. In a heavy crop, trays fill long before batteries empty, so add `--quick-unload`. It's off by default, and holds only for the run that it's given to. With it, a robot is **well charged** while its latest report shows at least 60%, and three things change:

- A well-charged robot that waits in the yard with anything in its tray gets the next dock, ahead of all but those in danger. The fullest tray goes first, and ties go to the first in FIELD. The rest keep their order.
- A well-charged robot with an empty tray, in the yard or an open dock, is no longer recalled, and can be given a job from there. If there's none for it, it queues and charges to 90% as usual.
- A well-charged robot with an empty tray and no job leaves its dock when a robot waits in the yard with fruit, and no dock is free or being vacated for that one. One leaves for each that waits, and the fruit is served first, unless a robot is in danger. Rested robots leave first, then the one with the most charge, and ties go to the first in FIELD.

Everywhere else, rested still means 90%.

**The cost is that robots set out with less charge, so jobs in far rows may be shorter.** In a row that can't be begun at 60%, that may be a meter to a trip. A low robot may also wait until it's in danger, which with a reserve of 0 it never is. And the charging is only put off, so a run may end with robots less charged.

## Stuck robots and dead docks

`--stuck-after` is the limit for both. Only an answer sets off an alarm. Silence or a restart resets the clocks, but a missed poll doesn't.

A robot is **stuck** once it has spent the limit on orders to move, without getting more than 10 cm from one spot. Entering or leaving a row, a dock or the yard is moving. It's stopped, and stays stuck until you type `freed`, even if it's carried somewhere else. Like a silent robot, it blocks the row or dock where it stands, and the run doesn't end. If it also falls silent, `found` ends both.

A **docking fails** when a robot that needs charge or unloading stands in an open dock for the limit, with no new highest charge or lowest tray. The first of these that fits applies, taking robots in FIELD's order:

1. If that robot has had a dock closed since it was last rested or freed, it's stuck, and the dock stays open.
2. If it's the last open dock, it stays open with the robot in it, since the power may come back.
3. Otherwise the dock is closed.

The account lists stuck robots, closed docks and a last dock that's still doing nothing. They outlast restarts and `--new-harvest`.

There are two limits to this:
- **A dead dock can't be told from a robot that won't charge.** Such a robot gets a sound dock closed before it's called stuck, or keeps the last one. A sound robot that meets two dead docks is called stuck.
- **A slow picker needs a longer limit.** Make it longer than a robot ever takes to gain more than 10 cm, to cross the yard, or to show a gain in a dock.

## What's proved

The keeper works in rounds. In each, it polls the robots, obeys what was typed, raises alarms and plans new orders. Most of these rules are proved of those steps, one by one. That the keeper runs them all, and changes nothing in between, is only tested.

The rules go by what the robots have reported, and take it that robots follow PROTOCOL.md. None of them says that a robot is ever given work or a dock.

Orders
- A robot is only sent to pick if its latest charge, at its learned rates, covers the drive to the job, the picking, the drive home and the reserve. That the rates are right isn't proved.
- A measurement that's within 2% of the battery of what a rate expects raises it by a quarter at most, rounded up. Which answers go into a measurement is only tested.
- No robot is sent from a dock to a job with fruit in its tray, or with less than 90% charge (60% with `--quick-unload`). That the option takes effect, and only in the run that it's given to, is only tested.
- Two robots never hold orders for the same fruit or the same piece of a row, so they're never directed toward each other. None is sent along a row through the spot where another was last heard from.
- When a job is given, it ends more than `gap_cm` short of any robot ahead, and of anywhere that robot's order may take it.
- A job has a robot back up by 100 cm at most, and ends deeper than it stands. When such a job is given, it begins more than `gap_cm` from any robot nearer the mouth, and from anywhere that robot's order may take it. The piece that it backs over is kept for it until it answers from more than 10 cm deeper than it stood or from the job's end, or the job is over.
- A dock is never given to a robot while another holds an order for it, or was last heard from it.
- After each plan, there are as many open docks free or being vacated as there are robots in danger, unless no docked robot that holds the reserve can give way. The one that's chosen to give way holds the reserve. Only robots that are answering, have confirmed a stop and aren't stuck count here, and a rested one is never in danger. That those docks then go to the robots in danger is only tested. **A free dock counts even while nobody may be sent to it,** as when another robot has never answered, so a robot can still run flat beside one.
- No robot is sent to pick in a row if one that's stuck or isn't answering was last heard from there, or holds an order there.
- Nobody is sent into or along a row, or to a dock, while a robot might be anywhere. That's one that is new to the STATE folder, or has reported moving under a higher order number than it was given. It lasts until the robot confirms a stop under a still higher number, or is found.
- The safety check refuses no order that keeps these rules, if the robot is answering, at rest, not stuck and able to begin it from where it stands.
- A robot is only given a dock that's open and in FIELD, or a job in an unpicked stretch, costed from where that row really is.
- A report from a dock above `docks` is believed. No plan leaves an answering robot at rest there or in a closed dock, unless it's stuck. That it's sent to the yard is only tested.
- A run starts with the reserve, the gap and the number of docks that FIELD has now, whatever an earlier run saved. No round changes the reserve or the gap.

Stuck robots and closed docks
- Every poll of a stuck robot carries a stop. It stays stuck through answers, missed polls, plans and resuming a saved harvest, until the supervisor types `freed` and its name, or `found` while it's silent. The harvest doesn't count as over meanwhile.
- After each round's plan, any robot that holds an order for a closed dock is being told to stop.
- Closing, opening, freeing and the alarms leave every robot holding the dock or row that it did, so none is reassigned before its occupant is confirmed gone. `freed` doesn't end a silence.
- No round reopens a dock unless `open dock` and its number are typed, and a resumed harvest has the closed docks that were saved.
- A failed docking never closes the last open dock. Counting the open docks is only tested.
- A robot is only called stuck in a round in which it answered.

Lost polls and restarts
- A report is only taken if it bears the name of the robot that was polled, and its place, charge, tray and order number are taken as they were sent.
- Each new order, and each stop that calls one off, has a higher number than the last. An order is held until the robot confirms that it has stopped under the latest number, or it's silent and the supervisor types `found` and its name.
- Missed polls, planning and resuming a saved harvest free nothing, and never make a robot count as answering or found.
- No order but a stop is sent until it has been saved, in a form that reads back the same.

The crop and the account
- A harvest starts with every centimeter unpicked, and a resumed one with the crop and the timesheets that were loaded.
- After a round in which a robot answers from its job's row, exactly the part of that job that lies behind the answer is crossed off, with the 10 cm rule for backing up. A round changes nothing else in the crop. **That this was really picked isn't proved.**
- The harvest doesn't count as over while anything is left, unless the supervisor has called it off. Nor does it until every robot on the field has confirmed a stop in the yard or a dock.
- Typing `finish` calls it off. No other command, no answer and no plan does.
- The time from one round to the next goes on every robot's timesheet once, under one heading, whether or not it answered.

## What's checked at run time

- FIELD, the options and each report are checked as they're read.
- A saved harvest is refused if two of its orders share a dock, fruit or a piece of a row, or if it's for other rows or robots.

## What's only tested

- That the learned rates are good enough to get a robot home, and that every meter is handed to some robot in the end. Staggering, clearing the way, the queue for docks, which robot gives way and that no more do than are needed are tested too. src/trials.tests plays whole harvests with lost and late polls, overshoots, reboots, restarts, jams, dead and closed docks, changes to `docks` and new STATE folders, against simulated robots that notice clashing orders, collisions and flat batteries.
- With `--quick-unload`, the order of the queue, that robots in danger stay ahead, who leaves a dock for fruit, and that an unloaded robot's recall ends and it gets a job at 60%. The simulated harvests are played with it and without.
- Both clocks, which of the three outcomes a failed docking has, and what the supervisor is told. So is that a STATE folder from before stuck robots opens.
- That wrong answers which are later put right lose no fruit, and when a row is announced as picked.
- That wavering readings and rocking don't ground a sound robot, or keep a thirsty one from getting home.
- That a robot which uses no more than its rates say isn't turned back from a job for lack of charge.
- That a robot charges past 90% when only work that needs it is left, and when the account calls a row too far.
- That a round is planned in good time, and that a run ends soon after the robots are home.
- Stopping a robot that's already under way, when another turns up in its way, or falls silent or sticks in its row, or its job stops being affordable. So is dropping the orders that a frozen keeper had planned.
- The JSON of the polls and the reports, and carrying them over the network to and from the right robot's record.
- Which heading a robot's time goes under, its meters picked, the printed account, and that a run's rounds cover it from start to end.
- Loading the saved file, and what happens on a kill, a power cut or a full disk (src/main.tests). test/harvest.py runs the built programs, with up to 100 robots.

It has never driven a real robot.
