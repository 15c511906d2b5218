# Reviews

## 2027-01-09, at 61bb46c
One bug, and five known gaps for the owner to decide.

### What I tried
- **154,000 random sites,** with tracks, lists, loops of conveyors, dry bins, breakdowns, early deadlines and weights up to the largest allowed. A checker of my own read each log and report for the limits, the totals, the listed bins, the passed cars, each short car's reason, jobs that had no time, and days that ended too soon. It found the bug below on 47 of them, and nothing else. On a third of them, I reversed the lists and gave every other car a list of all the bins, which changed no load.
- **355 larger sites,** with tight limits, fine top-up bins, lists and tracks. Up to 400 cars took under a second. The slowest, with 2,000 cars and 300 bins, took 38 s.
- **Odd input:** a file that's cut short, doubled, linked, piped or empty of equipment; a byte order mark, repeated and misspelled keys, and odd names; the edges of each option; a full disk; Ctrl-C and SIGTERM. I saw nothing wrong.

### Bug: after a breakdown, a loose car is given a job that it can't arrive in time for
Run this with `--deadline 6m30s --log`:

    {"bins": [{"name": "W", "crop": "wheat", "kg": 500000, "gate_kg_per_second": 100, "feeds": ["a", "b", "c"]}],
     "conveyors": [{"name": "a", "transit_seconds": 10, "breaks_at_second": 0, "feeds": ["east"]},
                   {"name": "b", "transit_seconds": 90, "feeds": ["east"]},
                   {"name": "c", "transit_seconds": 10, "last_crop": "peas", "feeds": ["west"]}],
     "spouts": [{"name": "east", "spot_seconds": 300}, {"name": "west", "spot_seconds": 240}],
     "cars": [{"name": "car", "crop": "wheat", "target_kg": 5000, "limit_kg": 6000}]}

**The right answer** is a full car, by `W > c > west`. When `a` fails, the car is still on its way to east, and gets there at 00:05:01. Grain takes 90 s over `b`, so none could land by 00:06:30. NOTES.md says that "a job is only started if its gate could open in time for the grain to land". The route to west has time: with `b` taken out of W's `feeds`, the program uses it after the same breakdown, and the car is full at 00:05:36.

**The program** starts the job over `b`, never opens the gate, and leaves the car empty, with exit 1. Seeds 1 to 5 all do so.

    00:00:01 east: car by W > a > east
    00:00:11 east: a has failed
    00:00:12 east: car by W > b > east
    00:00:20 east: b is running
    00:05:01 east: out of time

    car  wheat      5,000     6,000          0  -        SHORT 5,000 kg: time ran out

I saw it only with loose cars, never with coupled ones.

### For the owner to decide
README.md or NOTES.md names each of these, so I don't count them as bugs. I ran each one, and the costliest come first.

1. **Should a string wait for hours to top up one car?** Bin W (200 kg/s) feeds east, and bin T (5 kg/s) feeds east and west. Four cars of 100,000 kg are coupled at east, and the first has a limit equal to its target. A fifth is loose, and is given T. The first car is 607 kg short at 00:12:08, and only T is fine enough for it, so the string stands until 05:34:52 with W idle. With `--deadline 6h`, the third car is 12,504 kg short and the fourth is empty.
2. **Should a loose car be able to change to a faster bin at its own spout?** A 100,000 kg car starts at the only loose spout on a 5 kg/s bin, since the leg from a 100 kg/s bin is in use. The leg is free after 13 minutes, and stays idle. With `--deadline 6h`, the car is 13,972 kg short. If it's coupled at that spout, it's full at 00:33:08.
3. **Should stranded grain of the right crop be flushed?** A 100 kg/s bin feeds a 120 s belt, and the conveyor after that fails in mid-pour. The next job, for the same car, sends the belt's 9,518 kg of wheat to the flush bin. With `--deadline 14m`, that clearing also takes all of the job's time, and its gate never opens.
4. **Should a list with no bin of the car's crop be refused?** This is the open question in NOTES.md. Give car-01 of examples/prairie.json `"from_bins": ["C1"]`, an easy slip. The car stays empty, and its reason is `no bin holds wheat`, above a table that shows two wheat bins. Nothing points to the list.
5. **Should Ctrl-C always give a report?** On a terminal of 2,000 cars that each list one bin, with one track and `--deadline 10m`, a Ctrl-C after one second ended the program five seconds later with no report, though its output was being read. Sites of a real size finish long before that.
