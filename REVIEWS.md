# Reviews

## 2027-01-08, at e0a1f75

I ran the built keeper against robots of my own, written from PROTOCOL.md. Unless a case says otherwise, there's one dock, the reserve is 10 Wh, and a robot starts full in the yard. It holds 100 Wh, and uses 20 mWh/m to drive at 50 cm/s, 400 mWh/m to pick and 1 mWh/s all the time. Most runs were sped up, with one simulated second to a poll.

### Bugs

**1. A robot that rocks in the mud is never given work again, even after `freed`.**
- Input: one robot, ada, and one row with `mouth_cm` 30000 and `length_cm` 2000. All options are at their defaults, in real time. ada jams on the headland at 5 m. While it has an order to move, it reports 500 cm and 502 cm by turns, and uses 11 mWh/s, as it does when it drives. After five minutes it's called stuck. Take it out of the mud, and type `freed ada`.
- Right answer: ada picks the row, which takes about 22 Wh of the 96 that it has. It does if it reports a steady 500 cm in the same jam, or with a new STATE folder. README.md doesn't count 10 cm or less as moving, and the spec is to keep robots working and learn what they use per meter.
- What it did: the account shows `160/400` mWh/m and "What's left of row 1 is too far for any robot's battery." ada goes to the yard and stays there, nothing is picked, and the run doesn't end. A restart doesn't help, and nor does `--new-harvest`. With spinning wheels (31 mWh/s) the rate is 1280, and a full ada is refused a row only 100 m away. A robot that can still afford some row recovers.

**2. A slip of 1 cm and one lost poll write off almost a meter that nobody picked.**
- Input: one row with `mouth_cm` 1000 and `length_cm` 2000. ada picks its first job, to 500 cm, and rolls on to 590. The poll with its next job, from 500 to 2000, never reaches it. It answers the stop that follows from 591 cm.
- Right answer: the row is handed out again from 500 cm, as it is if ada answers from 590. NOTES.md's rule 5 says that nothing is written off as picked when it wasn't. README.md excuses the stretch that a robot is pushed along, but that's 1 cm here, and not the 90 behind it.
- What it did: "ada picks row 1, from 6.0 m to 20.0 m", then "Row 1 is picked", "Left to pick: 0.0 m" and exit 0, with 91 cm unpicked. It takes a stopped robot that slips, or whose position is read a centimeter out. PROTOCOL.md promises that a stopped robot won't move, and doesn't say how exact `cm` is.

### Gaps for the owner to decide

I saw each of these. README.md or NOTES.md names the first seven, or allows them.

1. **One robot that has never answered lets the others run flat beside free docks.** With two docks and bo switched off, ada waited in the yard from 1 Wh to 0. The supervisor was told that bo blocks everything, and nothing about ada.
2. **A robot that's moved deeper into its job has all of that crossed off.** ada fell silent at 10 m of 80, was put at the row's end and rebooted. "Row 1 is picked", with 70 m unpicked. Only `--new-harvest` or a new STATE folder gets it back.
3. **A robot beyond a silent one runs flat in its row.** The supervisor was only told that it "is recalled", and not that it couldn't get out.
4. **With `--quick-unload` and a reserve of 0, a low robot can run flat in the queue.** ada had 3 Wh, behind 20 robots whose trays fill in 10 m, and got no dock in the 50 minutes that it lasted. Without the option, it got the dock at once.
5. **`--quick-unload` can lead to giving way that wouldn't otherwise happen.** In the same field with a reserve of 10 Wh, ada waited 33 minutes from 7 Wh until it was in danger, and another robot was then put out of the dock. Without the option, it got the dock at once.
6. **`--quick-unload` can double the time for far rows.** Two rows of 80 m, 250 m away, at 100 mWh/m and 2 m/s, took 15 trips and 284 minutes. Without the option, they took 5 trips and 134 minutes.
7. **With `--quick-unload`, a sound robot is called stuck at its second dead dock,** though it had made several good dockings since the first.
8. **A robot that answers but never says `stopped` holds up the whole field, with no alarm.** That breaks PROTOCOL.md. In a new STATE folder, nobody was given a job, the account showed them all waiting, and the robot was named only as the keeper was stopped.
9. **A damaged saved harvest may be believed.** I flipped one bit in each of a file's 567 bytes in turn, and 135 of the copies were accepted. Nine of those lost 10 m of unpicked row without a word. With robots answering, a few such copies ended in a panic.

### What I tried that held

- 119 random harvests, with `--quick-unload` and without: mixed batteries, shared rows, overshoots, lost polls and answers, silences, reboots, jams, dead and closed docks, and kills. All ended fully picked, with no collision, shared dock or flat battery. No robot went from a dock to a job with fruit or too little charge.
- Reports with CR LF, an extra field, no newline, 100 KB, deep nesting or control characters, and one sent a byte at a time.
- FIELD with no rows, a misspelled key, an accented name, and the largest numbers allowed.
- STATE cut short, reached through a link, and opened by a second keeper. If the folder is replaced while in use, a second keeper does start, and both give orders.
- A hangup under `nohup`, and the keeper's output piped into its own input.
- 1,000 robots and 5,000 rows, which kept up with a poll each second.
