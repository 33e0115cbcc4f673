# Picking Robot Recall Keeper

The keeper is a command that runs a fleet of strawberry-picking robots. They work in dead-end rows that are too narrow for passing, and they share a few docks, where they're charged and their trays are unloaded.

The keeper learns how much energy each robot uses per meter, and calls each one back in time. It staggers those recalls, backs out any robot that's in the way, and hands an unfinished row to another robot. It also notices a robot that has stopped answering or moving, and a dock that has stopped working. You, the supervisor, see what happens, with a running account of picking time and waiting time.

**It has only driven simulated robots so far.** Read [Limits](#limits) before you use it with real ones.

## The words that are used here

| Word | What it means |
|-|-|
| yard | The yard is where the docks are, and where robots queue for them. A robot in the yard or in a dock is **home**. |
| headland | The headland is the track that leads from the yard past the rows. It's wide enough for robots to pass. |
| mouth | A row's mouth is its open end, on the headland. A place in a row is measured from there, so **deeper** is farther in. |
| poll | A poll is a message to a robot, which may carry an **order**. The robot answers with a **report** of its place, its charge and its tray. |
| round | In each round, the keeper polls all the robots, obeys what you've typed, raises any alarms, and plans the next orders. |
| job | A job is an order to pick one stretch of one row. |
| recall | A robot that's recalled is brought home, and gets no job until it has been unloaded and charged. |
| rate | A rate is what a robot uses for each meter, in milliwatt-hours (mWh). Each robot has one for driving and one for picking. |
| reserve | The reserve is the charge that a robot should still have when it gets home. |
| rested | A robot is rested when its tray is empty and it has at least 90% charge. |
| in danger | A robot is in danger when it waits for a dock with less than half the reserve. |
| silent | A robot is silent when it hasn't answered for 10 seconds. It blocks its row or dock until it's **found**, which means that it answers again or you say that it has been carried away. |
| stuck | A robot is stuck when it answers, but has got nowhere in 5 minutes of being told to move. It stays stuck until you say that it's **freed**. |

## Try it

Run `stet release`, which builds the keeper as out/main, and a simulated field as out/practice. Start the field in one terminal.

    out/practice demo/field.json --listen 127.0.0.1:7400

Then start the keeper in another. The simulated robots are 60 times as fast as real ones, so the options shorten the keeper's times too.

    out/main demo/field.json data --poll 100ms --silent-after 1s --stuck-after 5s --account-every 20s

This is how one run began. Your times and numbers will differ a little.

    07:35:15 Type `account`, `found NAME`, `freed NAME`, `close dock N`, `open dock N` or `finish`.
    07:35:15 ada picks row 1, from 0.0 m to 5.0 m.
    07:35:15 bo picks row 2, from 0.0 m to 5.0 m.
    07:35:15 cy picks row 3, from 0.0 m to 5.0 m.
    07:35:15 di picks row 4, from 0.0 m to 5.0 m.
    07:35:17 ada picks row 1, from 5.0 m to 80.0 m.
    07:35:17 bo picks row 2, from 5.0 m to 65.2 m.
    07:35:18 cy picks row 3, from 5.0 m to 49.7 m.
    07:35:18 di picks row 4, from 5.0 m to 39.3 m.
    07:35:25 di is recalled, because a dock is free now, and won't be later.
    07:35:25 di leaves row 4.
    07:35:26 di goes to dock 1.
    07:35:29 cy is recalled, because a dock is free now, and won't be later.
    07:35:29 di picks row 4, from 25.8 m to 77.5 m.
    07:35:29 cy leaves row 3.
    07:35:31 cy goes to dock 1.
    07:35:34 bo is recalled, because a dock is free now, and won't be later.
    07:35:34 cy picks row 3, from 38.2 m to 80.0 m.
    07:35:34 bo leaves row 2.
    07:35:35 The account so far:
    robot  picking  waiting  driving   docked    stuck   absent   picked  battery  tray   mWh/m  now
    ada    0:00:19  0:00:00  0:00:00  0:00:00  0:00:00  0:00:00   57.9 m      75%   38%  20/420  picking, row 1 at 57.9 m
    bo     0:00:18  0:00:00  0:00:01  0:00:00  0:00:00  0:00:00   55.1 m      67%   36%  20/570  driving, row 2 at 30.6 m
    cy     0:00:12  0:00:00  0:00:03  0:00:03  0:00:00  0:00:00   38.2 m      89%    0%  20/720  driving, row 3 at 14.0 m
    di     0:00:13  0:00:00  0:00:03  0:00:02  0:00:00  0:00:00   41.1 m      76%   10%  20/870  picking, row 4 at 41.1 m
    all    0:01:03  0:00:02  0:00:08  0:00:05  0:00:00  0:00:00  192.2 m
    Left to pick: 307.8 m in 7 rows.

After about 80 seconds, the keeper says "The robots are home.", prints a last account and ends. Press Ctrl-D in the first terminal to end the field. To see it all again, remove the folder `data`, and start both afresh.

You can also make trouble while it runs:
- To lose a robot, type `mute bo` in the first terminal. Then type `unmute bo` there, or type `carry bo` there and `found bo` in the second.
- To put a robot in the mud, type `jam bo` in the first. Once it's called stuck, type `unjam bo` there and `freed bo` in the second.
- To cut a dock's power, type `break 1` in the first, and to restore it, type `mend 1`.

### Reading the account

The account has a line for each robot, and the line `all` adds them up. Its times are in hours, minutes and seconds. They cover the whole harvest, but not the time when no keeper was running.

| Column | What it shows |
|-|-|
| `picking` | The time that the robot has spent picking |
| `waiting` | The time that it has stood waiting for a dock, for work or for the way to clear |
| `driving` | The time that it has spent on the way to a job, or on the way home |
| `docked` | The time that it has stood in a dock before it was rested |
| `stuck` | The time that it has stood as stuck |
| `absent` | The time that it has been silent, off the field or not yet heard from |
| `picked` | The length of row that it has picked |
| `battery`, `tray` | How full each was in its latest report |
| `mWh/m` | Its rate for driving, and then its rate for picking |
| `now` | What it's doing, and where |

The lines below the table say what's left to pick, and what's holding things up. That may be a silent or stuck robot, a closed or dead dock, or a row that's too far for any robot's battery.

## Running a harvest

    out/main FIELD STATE [OPTIONS]

FIELD is a JSON file that describes your field, as demo/field.json does. The robots in it have to follow [PROTOCOL.md](PROTOCOL.md). STATE is a folder where the keeper saves the harvest, so that the next run carries on with it.

| In FIELD | What to give |
|-|-|
| `docks` | Give the number of docks. They're numbered from 1. A robot in a dock with a higher number is sent to the yard, and that dock is never used or counted. |
| `rows` | Give each row's `mouth_cm`, which is how far along the headland it is, and its `length_cm`. The rows are numbered from 1. |
| `robots` | Give each robot's `name` and `address`. |
| `reserve_wh` | Give the reserve, in watt-hours. It has to last through any wait for a dock or for the way out, and to cover errors in the readings, so make it several percent of the largest battery. |
| `gap_cm` | Give the distance that a picker keeps from the robot ahead, or from one that it backs toward, including a robot's length. The default is 200. |
| `drive_mwh_per_m`, `pick_mwh_per_m` | Give first guesses at the rates, which are used until a robot has been measured. The defaults are 20 and 400. |

| Option, with its default | What it does |
|-|-|
| `--new-harvest` | It clears the account, and has every row picked again. |
| `--quick-unload` | It lets a robot go back to work with 60% charge. See [Quick unloading](#quick-unloading). |
| `--poll 1s` | It sets how often the robots are polled, and how long they have to answer. |
| `--silent-after 10s` | It sets how long without an answer makes a robot silent. This has to be at least twice `--poll`. |
| `--stuck-after 5m` | It sets how long a robot may get nowhere, or get nothing from a dock. |
| `--account-every 1m` | It sets how often the account is printed. |

| What you type | What it does |
|-|-|
| `account`, or just Enter | It prints the account now. |
| `found NAME` | It says that a silent robot has been **switched off and carried away**, which frees its row or dock. |
| `freed NAME` | It says that a stuck robot is free, and that **everyone is clear of it**. The robot may move at once. |
| `close dock N` | It takes a dock out of use. Its occupant goes to the yard unless it's stuck, and a robot on its way there is stopped and queues again. |
| `open dock N` | It puts a closed dock back in use, which nothing else does. |
| `finish` | It calls all the robots home, and ends the run. |
| Ctrl-C | It stops the robots where they are, and ends the run. |

A run ends by itself when the picking is done, and every robot on the field is home, unloaded and at least half charged. The keeper then exits with 0. It exits with 2 for a mistake in the options or in FIELD, and with 1 for any other failure.

## How the keeper decides

### What counts as picked

A report doesn't say what was picked, so the keeper goes by the robot's latest answer from its job's row, up to the one that confirms that it has stopped. The job is picked as far as there. The rest is unpicked and isn't in the account's meters, whatever earlier answers said.

A robot that has rolled on past the end of one job begins the next by backing up. Nothing of that job is picked unless the answer is more than 10 cm deeper than the robot stood, or is at or past the job's end.

### Learning what a robot uses

The keeper allows for battery readings that are out by up to 1% of the capacity either way, and for a robot that rocks within 10 cm of one spot. So it measures a rate over about a tenth of a battery, and is cautious with a robot's jobs until then. A rate that's plainly too low rises sooner.

### Robots that might be anywhere

A robot that's new to the STATE folder may hold an order from before, and so may one that reports moving on an order that the keeper has no record of. Such a robot might be anywhere, so it blocks every row and dock. That lasts until it has answered and then confirmed a stop in a later poll, or until you type `found` for it.

### When docks are short

Robots queue for docks in the yard, and the one with the fewest mWh goes first. But one with an empty tray and at least half its capacity is behind every robot that has fruit or less than half.

A robot in danger comes before all others. If no dock is free or being vacated for it, the answering docked robot with the most charge **gives way**, provided that it holds the reserve. Ties go to the first in FIELD. That robot goes to the yard, keeps any recall and queues like any other, and you're told.

### Quick unloading

A robot normally keeps its dock until it's rested. In a heavy crop, trays fill long before batteries empty, so add `--quick-unload`. It holds only for the run that it's given to. With it, a robot is **well charged** while its latest report shows at least 60%, and three things change:

- A well-charged robot that waits in the yard with anything in its tray gets the next dock, ahead of all but those in danger. The fullest tray goes first, and ties go to the first in FIELD.
- A well-charged robot with an empty tray, in the yard or an open dock, is no longer recalled, and can be given a job from there. If there's none for it, it queues and charges to 90%.
- A well-charged robot with an empty tray and no job leaves its dock when a robot waits in the yard with fruit, and no dock is free or being vacated for that one. One leaves for each that waits, and the fruit is served first, unless a robot is in danger. Rested robots leave first, then the one with the most charge, and ties go to the first in FIELD.

### Stuck robots and dead docks

The keeper runs one clock for a robot that gets nowhere, and another for a dock that does nothing. `--stuck-after` is the time limit for both. Only an answer sets off an alarm. Silence or a restart resets the clocks, but a missed poll doesn't.

A robot is stuck once it has spent the time limit on orders to move, without getting more than 10 cm from one spot. Entering or leaving a row, a dock or the yard counts as moving. The robot is stopped, and stays stuck until you type `freed`, even if it's carried somewhere else. Like a silent robot, it blocks the row or dock where it stands, and the run doesn't end. If it also falls silent, `found` ends both, but `freed` doesn't end the silence.

A **docking fails** when a robot that needs charge or unloading stands in an open dock for the time limit, with no new highest charge or lowest tray. The keeper takes the robots in FIELD's order, and the first of these that fits applies:

1. If that robot has had a dock closed since it was last rested or freed, it's stuck, and the dock stays open.
2. If it's the last open dock, it stays open with the robot in it, since the power may come back.
3. Otherwise the dock is closed.

Stuck robots, closed docks and a last dock that's doing nothing are all remembered through restarts and `--new-harvest`.

## Limits

**A robot may move when you don't expect it.**
- Ctrl-C can leave a robot picking, if the poll that carries its stop is lost.
- Adding a robot needs a new STATE folder. That forgets what has been picked and who is stuck, so a stuck robot may move.
- A restart forgets `finish`, so robots that were called home are sent out again.

**A robot may run flat.**
- A robot can run flat where the way home costs more than the way out, as it may on a slope.
- A robot can run flat while it waits for a silent or stuck one that's in its way. It can even do so beside a free dock, while a robot that might be anywhere blocks that.
- Giving way can't help with a reserve of 0, or when the docks can't keep up with what the robots use.
- With `--quick-unload`, a low robot may have to wait until it's in danger, which with a reserve of 0 it never is.

**An alarm may be missed, or be wrong.**
- A jammed robot that keeps falling silent may never be called stuck, since each silence resets its clock.
- A new robot that answers but never says `stopped` holds up the whole field, with no alarm.
- A dead dock can't be told from a robot that won't charge. Such a robot gets a sound dock closed before it's called stuck, or keeps the last one. A sound robot that meets two dead docks is called stuck.
- A slow picker may be called stuck. Make `--stuck-after` longer than a robot ever takes to gain more than 10 cm, to cross the yard, or to show a gain in a dock.

**The record of the harvest may be wrong, or be lost.**
- A wrong last answer is believed. So if a robot is pushed along its job, that stretch counts as picked.
- If the keeper is frozen, as by a suspend, while another robot's poll is pending, all of that time can count as picking for a robot that had a job.
- Repeating `--new-harvest` when you restart wipes a half-done harvest, without a warning.
- Damage to a saved harvest may go unnoticed.

**A rate may be too high.**
- If a robot's readings are out by more than 1%, or it rocks by more than 10 cm, it may be rated so high that a row is called too far for it.
- Even within those bounds, a rate can come out a quarter too high, or more if it was measured over many short orders. That matters for a row near the end of a robot's range.
- A robot that's held up while it picks can't be told from one that stands at a plant. So its picking rate may rise, and its jobs may be shorter for a while.
- A robot that an earlier release grounded, by rating it too high for any job, may need a new STATE folder. It keeps that rate until there's a job that it can afford.

**The work may take longer than it should.**
- A large idle fleet may swap slow docks for hours before the run ends.
- One low reading can cut short a job that had little charge to spare.
- With `--quick-unload`, robots set out with less charge and don't wait for more, so jobs in far rows may be shorter. In a row that can't be begun at 60%, that may be a meter to a trip. The charging is only put off, so a run may also end with the robots less charged.

## What's proved

`stet prove` proves the rules in this section for every input. They go by what the robots have reported, and assume that the robots follow PROTOCOL.md. None of them says that a robot is ever given work or a dock.

Most are proved of the steps of a round, one by one. That the keeper runs all of those steps, and changes nothing in between, is only tested.

### The three rules of SPEC.md

1. **A robot is never sent to a row unless its estimated charge covers the return trip plus a reserve.** Its latest charge, at its learned rates, covers the drive to the job, the picking, the drive home and the reserve. That the rates are right isn't proved.
2. **No two robots are directed toward each other in one row.** They never hold orders for the same fruit or the same piece of a row. None is sent along a row through the spot where another was last heard from.
3. **A dock is reassigned only after its occupant is confirmed gone.** It's never given to a robot while another holds an order for it, or was last heard from it.

### Jobs and rows

- A robot is only given a job in an unpicked stretch, and the job is costed from where that row really is.
- When a job is given, it ends more than `gap_cm` short of any robot ahead, and of anywhere that robot's order may take it.
- A job has a robot back up by 100 cm at most, and ends deeper than the robot stands. When such a job is given, it begins more than `gap_cm` from any robot nearer the mouth, and from anywhere that robot's order may take it. The piece that it backs over is kept for it until it answers from more than 10 cm deeper than it stood or from the job's end, or the job is over.
- No robot is sent to pick in a row if one that's stuck or isn't answering was last heard from there, or holds an order there.
- Nobody is sent into or along a row, or to a dock, while a robot might be anywhere.
- One safety check passes every order. It refuses none that keeps these rules, if the robot is answering, at rest, not stuck and able to begin the order from where it stands.
- A measurement that's within 2% of the battery of what a rate expects raises that rate by a quarter at most, rounded up. Which answers go into a measurement is only tested.

### Docks

- A robot is only given a dock that's open and in FIELD.
- No robot is sent from a dock to a job with fruit in its tray, or with less than 90% charge (60% with `--quick-unload`). That the option takes effect, and only in the run that it's given to, is only tested.
- After each plan, there are as many open docks free or being vacated as there are robots in danger, unless no docked robot that holds the reserve can give way. Each robot that gives way holds the reserve. Only robots that are answering, have confirmed a stop and aren't stuck count here, and a rested one is never in danger. A free dock counts even while a robot that might be anywhere blocks it. That those docks then go to the robots in danger is only tested.
- A report from a dock that FIELD no longer has is believed. No plan leaves an answering robot at rest there or in a closed dock, unless it's stuck. That it's sent to the yard is only tested.

### Stuck robots and closed docks

- A robot is only called stuck in a round in which it answered.
- Every poll of a stuck robot carries a stop. It stays stuck through answers, missed polls, plans and resuming a saved harvest, until you type `freed` and its name, or `found` while it's silent. The harvest doesn't count as over meanwhile.
- After each round's plan, any robot that holds an order for a closed dock is being told to stop.
- Closing, opening, freeing and the alarms leave every robot holding the dock or row that it did. `freed` doesn't end a silence.
- No round reopens a dock unless you type `open dock` and its number, and a resumed harvest has the closed docks that were saved.
- A failed docking never closes the last open dock. Counting the open docks is only tested.

### Lost polls and restarts

- A report is only taken if it bears the name of the robot that was polled. Its place, charge, tray and order number are taken as they were sent.
- Each new order, and each stop that calls one off, has a higher number than the last. A robot holds its order until it confirms that it has stopped under the latest number, or it's silent and you type `found` and its name.
- Missed polls, planning and resuming a saved harvest free no row or dock, and never make a robot count as answering or found.
- No order but a stop is sent until it has been saved, in a form that reads back the same.
- A run starts with the reserve, the gap and the number of docks that FIELD has now, whatever an earlier run saved. No round changes the reserve or the gap.

### The crop and the account

- A harvest starts with every centimeter unpicked, and a resumed one starts with the picking and the times that were loaded.
- After a round in which a robot answers from its job's row, exactly the part of that job that lies behind the answer counts as picked, with the 10 cm rule for backing up. A round changes nothing else in the crop. **That this was really picked isn't proved.**
- The harvest doesn't count as over while anything is left, unless you've called it off. Nor does it until every robot on the field has confirmed a stop in the yard or a dock.
- Typing `finish` calls the harvest off. No other command, no answer and no plan does.
- The time from one round to the next is added to every robot's line of the account once, in one column, whether or not the robot answered.

## What's checked as the keeper runs

- FIELD, the options and each report are checked as they're read.
- A saved harvest is refused if two of its orders share a dock, fruit or a piece of a row, or if it's for other rows or robots.

## What's only tested

`stet test --scripts` runs the tests. Those in src/trials.tests play whole harvests against simulated robots that notice clashing orders, collisions and flat batteries. They meet lost and late polls, overshoots, reboots, restarts, jams, dead and closed docks, changes to `docks` and new STATE folders, with `--quick-unload` and without. src/main.tests runs the whole keeper on a simulated machine, and test/harvest.py runs the built programs with up to 100 robots.

The tests show these things for the cases that they try:

- The learned rates are good enough to get a robot home, and every meter is handed to some robot in the end.
- Wavering readings and rocking don't ground a sound robot, or keep a thirsty one from getting home.
- A robot that uses no more than its rates say isn't turned back from a job for lack of charge.
- Recalls are staggered, and the way out is cleared for them.
- A robot that's under way is stopped when another turns up in its way, or falls silent or sticks in its row, or when its job stops being affordable. The orders that a frozen keeper had planned are dropped.
- The queue is served in order, with robots in danger first. The right robots are put out of their docks, and no more of them than are needed.
- With `--quick-unload`, an unloaded robot's recall ends at 60%, and it gets a job.
- A robot charges past 90% when only work that needs it is left, and the account calls a row too far when even a full battery won't do.
- Both clocks run out when they should, and a failed docking has the right one of its three outcomes.
- Wrong answers that are later put right lose no fruit, and a row isn't announced as picked too soon.
- What you're told is right, and so is the account. That includes the column that a robot's time goes in, its meters picked, and that the rounds cover a run from start to end.
- A round is planned in good time, and a run ends soon after the robots are home.
- Polls and reports have the right JSON, and travel between each robot and its own record.
- A saved harvest is loaded, even from an earlier release, and the next run carries on safely after a kill, a power cut or a full disk.
