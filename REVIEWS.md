# Reviews

## 2027-01-08, at e0a1f75

I ran the built keeper against robots of my own, written from PROTOCOL.md. Unless a case says otherwise, there's one dock, the reserve is 10 Wh, and a robot starts full in the yard. It holds 100 Wh, and uses 20 mWh/m to drive at 50 cm/s, 400 mWh/m to pick and 1 mWh/s all the time. Most runs were sped up, with one simulated second to a poll.

### Bugs

**1. A robot that rocks in the mud is never given work again, even after `freed`.**
- Input: one robot, ada, and one row with `mouth_cm` 30000 and `length_cm` 2000. All options are at their defaults, in real time. ada jams on the headland at 5 m. While it has an order to move, it reports 500 cm and 502 cm by turns, and uses 11 mWh/s, as it does when it drives. After five minutes it's called stuck. Take it out of the mud, and type `freed ada`.
- Right answer: ada picks the row, which takes about 22 Wh of the 96 that it has. It does if it reports a steady 500 cm in the same jam, or with a new STATE folder. README.md doesn't count 10 cm or less as moving, and the spec is to keep robots working and learn what they use per meter.
- What it did: the account shows `160/400` mWh/m and "What's left of row 1 is too far for any robot's battery." ada goes to the yard and stays there, nothing is picked, and the run doesn't end. A restart doesn't help, and nor does `--new-harvest`. With spinning wheels (31 mWh/s) the rate is 1280, and a full ada is refused a row only 100 m away. A robot that can still afford some row recovers.

**2. A slip of 1 cm and one lost poll write off almost a meter that nobody picked.**
- Input: one row with `mouth_cm` 1000 and `length_cm` 2000. ada picks its first job, to 500 cm, and rolls on to 590. The poll with its next job, from 500 to 2000, never reaches it. It answers the stop that follows from 591 cm.
- Right answer: the row is handed out again from 500 cm, as it is if ada answers from 590. NOTES.md's rule 5 says that nothing is written off as picked when it wasn't. README.md excuses the stretch that a robot is pushed along, but that's 1 cm here, and not the 90 behind it.
- What it did: "ada picks row 1, from 6.0 m to 20.0 m", then "Row 1 is picked", "Left to pick: 0.0 m" and exit 0, with 91 cm unpicked. It takes a stopped robot that slips, or whose position is read a centimeter out. PROTOCOL.md promises that a stopped robot won't move, and doesn't say how exact `cm` is.

### Gaps for the owner to decide

I saw each of these. README.md or NOTES.md names the first seven, or allows them.

1. **One robot that has never answered lets the others run flat beside free docks.** With two docks and bo switched off, ada waited in the yard from 1 Wh to 0. The supervisor was told that bo blocks everything, and nothing about ada.
2. **A robot that's moved deeper into its job has all of that crossed off.** ada fell silent at 10 m of 80, was put at the row's end and rebooted. "Row 1 is picked", with 70 m unpicked. Only `--new-harvest` or a new STATE folder gets it back.
3. **A robot beyond a silent one runs flat in its row.** The supervisor was only told that it "is recalled", and not that it couldn't get out.
4. **With `--quick-unload` and a reserve of 0, a low robot can run flat in the queue.** ada had 3 Wh, behind 20 robots whose trays fill in 10 m, and got no dock in the 50 minutes that it lasted. Without the option, it got the dock at once.
5. **`--quick-unload` can lead to giving way that wouldn't otherwise happen.** In the same field with a reserve of 10 Wh, ada waited 33 minutes from 7 Wh until it was in danger, and another robot was then put out of the dock. Without the option, it got the dock at once.
6. **`--quick-unload` can double the time for far rows.** Two rows of 80 m, 250 m away, at 100 mWh/m and 2 m/s, took 15 trips and 284 minutes. Without the option, they took 5 trips and 134 minutes.
7. **With `--quick-unload`, a sound robot is called stuck at its second dead dock,** though it had made several good dockings since the first.
8. **A robot that answers but never says `stopped` holds up the whole field, with no alarm.** That breaks PROTOCOL.md. In a new STATE folder, nobody was given a job, the account showed them all waiting, and the robot was named only as the keeper was stopped.
9. **A damaged saved harvest may be believed.** I flipped one bit in each of a file's 567 bytes in turn, and 135 of the copies were accepted. Nine of those lost 10 m of unpicked row without a word. With robots answering, a few such copies ended in a panic.

### What I tried that held

- 119 random harvests, with `--quick-unload` and without: mixed batteries, shared rows, overshoots, lost polls and answers, silences, reboots, jams, dead and closed docks, and kills. All ended fully picked, with no collision, shared dock or flat battery. No robot went from a dock to a job with fruit or too little charge.
- Reports with CR LF, an extra field, no newline, 100 KB, deep nesting or control characters, and one sent a byte at a time.
- FIELD with no rows, a misspelled key, an accented name, and the largest numbers allowed.
- STATE cut short, reached through a link, and opened by a second keeper. If the folder is replaced while in use, a second keeper does start, and both give orders.
- A hangup under `nohup`, and the keeper's output piped into its own input.
- 1,000 robots and 5,000 rows, which kept up with a poll each second.

## 2027-01-08, second review, at aab63e7

I looked where the review above didn't: imperfect battery readings, long rows, fleets with idle robots, slower docks, and the terminal. The robots are my own again, with the figures above. They pick at 5 cm/s, and a dock gives 100 mWh/s. A **slow yard** is one where it gives 30 mWh/s, getting in or out takes 10 to 12 seconds, and a robot uses 3 mWh/s all the time. Long runs were sped up, and their times are simulated. I also saw bugs 1, 2, 4 and 5 in real time, with every option at its default.

### Bugs

**1. A battery reading that wavers by 1% grounds a sound robot within a minute, for good.**
- Input: one robot, ada, and one row with `mouth_cm` 10000 and `length_cm` 8000. Each `battery_mwh` is the true charge plus a random amount from -1000 to 1000, and at most the capacity. Nothing else goes wrong.
- Right answer: ada picks the row, which takes about 40 Wh. The errors don't add up over a drive, and the spec is to learn what it uses per meter, which is 22 mWh. PROTOCOL.md doesn't say how exact a reading has to be.
- What it did: after 50 seconds ada was turned back on the headland. The account shows `529/400` mWh/m, a battery at 99% and "What's left of row 1 is too far for any robot's battery." A restart with `--new-harvest` and exact readings doesn't help. The row was given up in 10 runs of 10, in 9 of 10 with errors of up to 750 mWh, and in none with 500. It ends like bug 1 above, but takes no jam and no error in the position.

**2. Idle robots at 89% keep a larger one at 30%, with a full tray, from the dock for hours.**
- Input: a slow yard, and one row with `mouth_cm` 1000 and `length_cm` 100. ada holds 500 Wh, and is in the yard with 150 Wh and a full tray. Six others hold 100 Wh, and are in the yard with 89.9 Wh and empty trays.
- Right answer: ada is unloaded and charged within minutes, since the others have next to nothing to do. NOTES.md gives the dock to "the emptiest battery", but however that's measured, no owner would want this wait. If ada holds 100 Wh and is at 30%, it gets the dock at once and the run ends in 13 minutes.
- What it did: the six took turns to top up to 90%, over 700 times. ada waited with its fruit for 5 hours 34 minutes, until it was down to 17%, with no alarm. In another run, ada came home from a 15 m row almost fully charged, and still hadn't been unloaded four hours later. Two small robots are enough if they stop charging as they begin to pull out.

**3. A rested robot that takes over a long row goes in and out of its mouth dozens or hundreds of times.**
- Input: ada and bo, one row with `mouth_cm` 1000 and `length_cm` 30000, and `pick_mwh_per_m` 500. Run the project's own practice field with `--speed 20`, and the keeper with `--poll 50ms`, for two and a half minutes.
- Right answer: when ada is recalled, bo drives in and picks. Or, if it can't afford the job, it isn't sent. The spec is to hand unfinished rows to rested robots.
- What it did: "bo picks row 1, from 95.2 m to 99.2 m", and then "bo leaves row 1" as soon as it was inside. bo left the row 52 times, over five simulated minutes. My robots did it 58 times with the default guesses and bo starting at 95%. With 500 Wh and picking at 2000 mWh/m, guessed rightly, bo left the row about 300 times in one harvest. The row does get picked in the end.

**4. A large fleet's run goes on long after the picking is done and the robots are home.**
- Input: a slow yard, 160 robots that start between 89% and 91%, 30 docks, and one row with `mouth_cm` 1000 and `length_cm` 8000. That's like the last row of a harvest, when the other robots are idle.
- Right answer: exit 0 soon after the last picker is unloaded. NOTES.md says that a run ends when the picking is done and every robot is home, unloaded and at least half charged.
- What it did: two hours after that, it was still running, and had sent robots to docks another 2,794 times. With 100 robots and 20 docks, it ended 20 minutes late. In my runs with up to 10 docks, it was never much more than a minute late.

**5. A frozen keeper's time can be counted as picking.**
- Input: one row with `mouth_cm` 100 and `length_cm` 1900. ada is on its first job, of 5 m. bo is in the yard, and has gone silent in such a way that its polls time out. Freeze the keeper with SIGSTOP for four minutes, and then let it go on.
- Right answer: the four minutes count as waiting, as NOTES.md says. They do if bo is answering.
- What it did: the account gave ada 0:04:13 of picking and 0:00:02 of waiting. It had picked for 100 seconds, and stood for the rest.

### Gaps for the owner to decide

I saw each of these.

1. **Adding a robot in mid-harvest loses the harvest, and sets a stuck robot moving.** The keeper says to "use a new folder". In that, ada, which had been called stuck, was driven out of its row with no `freed`, and the picked part was handed out again. The message warns of neither.
2. **A robot runs flat where the way home costs more than the way out,** as on a slope. With 20 mWh/m out and 80 back, and a 300 m row 200 m away, ada died 144 m from the yard.
3. **A jammed robot with a poor radio is never called stuck,** since each silence resets the clock. With 15 seconds of silence every four minutes, ada was left on orders to move for an hour, and the account called it driving.
4. **Ctrl-C can leave a robot picking after one lost poll.** With `--poll 5s` the stop is sent only once, though the robot is named as unconfirmed. With the default poll, a second Ctrl-C ends the keeper before it tries again, and nothing is said.
5. **A keeper that's started with `&` at a terminal is suspended** when someone types there, as any program that reads the terminal is. ada went on with its job, unpolled. README.md doesn't say to redirect the input.
6. **Running the same command again after a stop may not carry on.** A `finish` is forgotten, so a robot that had been called home was sent back to pick. And if the command has `--new-harvest`, the half-done harvest and its account are wiped without a word.

### What I tried that held

- Battery readings in steps of 1% and 5%, and with errors of up to 0.5%. Every row was picked.
- Harvests of 20 to 40 busy robots with slow docking, which all ended promptly.
- A terminal that's paused by Ctrl-S or never read, which held up no polls. One that's closed, and Ctrl-C with the output's reader gone, both stopped the robot.
- Closed standard input, `localhost` as an address, `--poll 1us`, and durations too large to hold.
- FIELD with a byte-order mark, a key given twice, the whole document twice, and a fractional reserve.
