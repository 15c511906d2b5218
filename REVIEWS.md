# Reviews
The four bugs below have since been fixed, and a list with a bin of another crop is now refused. The other questions for the owner are still open.

## 2027-01-09, at 61bb46c
One bug, and five known gaps for the owner to decide.

### What I tried
- **154,000 random sites,** with tracks, lists, loops of conveyors, dry bins, breakdowns, early deadlines and weights up to the largest allowed. A checker of my own read each log and report for the limits, the totals, the listed bins, the passed cars, each short car's reason, jobs that had no time, and days that ended too soon. It found the bug below on 47 of them, and nothing else. On a third of them, I reversed the lists and gave every other car a list of all the bins, which changed no load.
- **355 larger sites,** with tight limits, fine top-up bins, lists and tracks. Up to 400 cars took under a second. The slowest, with 2,000 cars and 300 bins, took 38 s.
- **Odd input:** a file that's cut short, doubled, linked, piped or empty of equipment; a byte order mark, repeated and misspelled keys, and odd names; the edges of each option; a full disk; Ctrl-C and SIGTERM. I saw nothing wrong.

### Bug: after a breakdown, a loose car is given a job that it can't arrive in time for
Run this with `--deadline 6m30s --log`:

    {"bins": [{"name": "W", "crop": "wheat", "kg": 500000, "gate_kg_per_second": 100, "feeds": ["a", "b", "c"]}],
     "conveyors": [{"name": "a", "transit_seconds": 10, "breaks_at_second": 0, "feeds": ["east"]},
                   {"name": "b", "transit_seconds": 90, "feeds": ["east"]},
                   {"name": "c", "transit_seconds": 10, "last_crop": "peas", "feeds": ["west"]}],
     "spouts": [{"name": "east", "spot_seconds": 300}, {"name": "west", "spot_seconds": 240}],
     "cars": [{"name": "car", "crop": "wheat", "target_kg": 5000, "limit_kg": 6000}]}

**The right answer** is a full car, by `W > c > west`. When `a` fails, the car is still on its way to east, and gets there at 00:05:01. Grain takes 90 s over `b`, so none could land by 00:06:30. NOTES.md says that "a job is only started if its gate could open in time for the grain to land". The route to west has time: with `b` taken out of W's `feeds`, the program uses it after the same breakdown, and the car is full at 00:05:36.

**The program** starts the job over `b`, never opens the gate, and leaves the car empty, with exit 1. Seeds 1 to 5 all do so.

    00:00:01 east: car by W > a > east
    00:00:11 east: a has failed
    00:00:12 east: car by W > b > east
    00:00:20 east: b is running
    00:05:01 east: out of time

    car  wheat      5,000     6,000          0  -        SHORT 5,000 kg: time ran out

I saw it only with loose cars, never with coupled ones.

### For the owner to decide
README.md or NOTES.md names each of these, so I don't count them as bugs. I ran each one, and the costliest come first.

1. **Should a string wait for hours to top up one car?** Bin W (200 kg/s) feeds east, and bin T (5 kg/s) feeds east and west. Four cars of 100,000 kg are coupled at east, and the first has a limit equal to its target. A fifth is loose, and is given T. The first car is 607 kg short at 00:12:08, and only T is fine enough for it, so the string stands until 05:34:52 with W idle. With `--deadline 6h`, the third car is 12,504 kg short and the fourth is empty.
2. **Should a loose car be able to change to a faster bin at its own spout?** A 100,000 kg car starts at the only loose spout on a 5 kg/s bin, since the leg from a 100 kg/s bin is in use. The leg is free after 13 minutes, and stays idle. With `--deadline 6h`, the car is 13,972 kg short. If it's coupled at that spout, it's full at 00:33:08.
3. **Should stranded grain of the right crop be flushed?** A 100 kg/s bin feeds a 120 s belt, and the conveyor after that fails in mid-pour. The next job, for the same car, sends the belt's 9,518 kg of wheat to the flush bin. With `--deadline 14m`, that clearing also takes all of the job's time, and its gate never opens.
4. **Should a list with no bin of the car's crop be refused?** This is the open question in NOTES.md. Give car-01 of examples/prairie.json `"from_bins": ["C1"]`, an easy slip. The car stays empty, and its reason is `no bin holds wheat`, above a table that shows two wheat bins. Nothing points to the list.
5. **Should Ctrl-C always give a report?** On a terminal of 2,000 cars that each list one bin, with one track and `--deadline 10m`, a Ctrl-C after one second ended the program five seconds later with no report, though its output was being read. Sites of a real size finish long before that.

## 2027-01-09, second review, at 65ac3f9
Three new bugs, and three more known gaps for the owner to decide. The code hasn't changed since the first review, so its bug and its gaps still stand.

### What I tried
The first review looked mostly at whether a day is safe and truly reported. I looked at whether the routes and the cutoffs are good ones.
- **The first hand-out on 20,000 sites of loose cars,** against a search of my own over every route. It found bug 1, with a gate ten times as fast left idle, on 16 of them, and bug 2 on 47.
- **The logs of 20,000 sites** with tracks, lists, dry bins and breakdowns, for pours and jobs that came to nothing. That found bug 3. No job was given a bin or a conveyor that the log had called dry or failed.
- **Rules 13 and 16 of NOTES.md,** against builds from before tracks (7aa7ddd) and before lists (11a0a36), on 10,000 sites each. Five outputs differed, all with tracks and a breakdown, as the rule for an unfinished pull allows.
- **The project's own inspector,** on 600,000 of its generated days. It found nothing.
- **Deep webs:** 96 runs of 150 cars, with up to 14 rows of conveyors, loops, tracks, lists and early deadlines. None took a second.
- **`--speed`** keeps its pace and changes no output. Options work before the file's name too.

### Bug 1: cars are put on slow bins while fast ones on the same belts stand idle
Run this with `--log`:

    {"bins": [{"name": "T1", "crop": "wheat", "kg": 500000, "gate_kg_per_second": 5, "feeds": ["a"]},
              {"name": "T2", "crop": "wheat", "kg": 500000, "gate_kg_per_second": 5, "feeds": ["b"]},
              {"name": "W1", "crop": "wheat", "kg": 500000, "gate_kg_per_second": 150, "feeds": ["a"]},
              {"name": "W2", "crop": "wheat", "kg": 500000, "gate_kg_per_second": 200, "feeds": ["b"]}],
     "conveyors": [{"name": "a", "transit_seconds": 30, "feeds": ["east"]},
                   {"name": "b", "transit_seconds": 30, "feeds": ["east", "west"]}],
     "spouts": [{"name": "east", "spot_seconds": 60}, {"name": "west"}],
     "cars": [{"name": "car-1", "crop": "wheat", "target_kg": 100000, "limit_kg": 102000},
              {"name": "car-2", "crop": "wheat", "target_kg": 100000, "limit_kg": 102000}]}

**The right answer** is `W1 > a > east` and `W2 > b > west`, which fill both cars by 00:16:16. The program does just that if W1 and W2 come first in `bins`. NOTES.md gives the job to "whichever would be done soonest", and only gives that up to run more routes at once. The slow bins run no more routes than the fast ones, and no owner would choose them.

**The program** starts both cars on the 5 kg/s bins, with all four free, and takes until 05:40:18. Seeds 1 to 5 all do the like. With `--deadline 6h --seed 5`, both cars end about 14,000 kg short with `time ran out`, and nothing is drawn from W1 or W2.

    00:00:01 east: car-1 by T1 > a > east
    00:00:01 west: car-2 by T2 > b > west

This isn't the first review's gap 2, where the fast bin's belt was busy when the job began.

### Bug 2: a route that has no time keeps two others from running together
Run this with `--deadline 20m --log`:

    {"bins": [{"name": "W", "crop": "wheat", "kg": 500000, "gate_kg_per_second": 100, "feeds": ["main", "side"]},
              {"name": "C", "crop": "canola", "kg": 500000, "gate_kg_per_second": 100, "feeds": ["main", "old"]}],
     "conveyors": [{"name": "main", "transit_seconds": 10, "feeds": ["east"]},
                   {"name": "side", "transit_seconds": 30, "feeds": ["west"]},
                   {"name": "old", "transit_seconds": 10, "last_crop": "peas", "flush_seconds": 1200, "feeds": ["west"]}],
     "spouts": [{"name": "east"}, {"name": "west"}],
     "cars": [{"name": "car-1", "crop": "wheat", "target_kg": 80000, "limit_kg": 81000},
              {"name": "car-2", "crop": "canola", "target_kg": 80000, "limit_kg": 81000}]}

**The right answer** is two full cars, by `W > side > west` and `C > main > east`. NOTES.md says that the order "gives way if another plan would run more routes at once", and it and README.md only allow such a plan to be missed with coupled cars. These are loose. `old` can't be flushed in time, so it should make no difference. With `old` taken out of C's `feeds`, the program fills both cars by 00:19:37.

**The program** runs one route, leaves west idle all day and car-2 empty, and exits with 1.

    00:00:01 east: car-1 by W > main > east

    car-2  canola     80,000    81,000          0  -         SHORT 80,000 kg: time ran out

### Bug 3: a top-up over an empty belt is poured again and again, and the car gets none of it
Run this with `--deadline 30m --log`:

    {"bins": [{"name": "W", "crop": "wheat", "kg": 99880, "gate_kg_per_second": 100, "feeds": ["main"]},
              {"name": "T", "crop": "wheat", "kg": 500000, "gate_kg_per_second": 10, "feeds": ["side"]}],
     "conveyors": [{"name": "main", "transit_seconds": 20, "feeds": ["east"]},
                   {"name": "side", "transit_seconds": 90, "residue_kg": 400, "feeds": ["east"]}],
     "spouts": [{"name": "east"}],
     "cars": [{"name": "car", "crop": "wheat", "target_kg": 100000, "limit_kg": 101000}]}

**The right answer** is a full car. W runs dry with the car 120 kg under its target, and T opens at 00:23:43. The site file says that `side` keeps 400 kg, so a pour of 520 kg would do. The car has room for that, and it would land by 00:27:00. Rule 7 of NOTES.md says that "grain isn't drawn from a bin over and over for a car that gets none of it".

**The program** opens T three times, draws 279 kg, gives the car none of it, and exits with 1. The car is as short with each of seeds 1 to 5.

    00:23:52 east: T closes at 99,880 kg, expecting 121 more
    00:25:26 east: car settles at 99,880 kg, after 0 more
    00:25:35 east: T closes at 99,880 kg, expecting 117 more
    00:27:09 east: car settles at 99,880 kg, after 0 more
    00:27:10 east: T closes at 99,880 kg, expecting 133 more
    00:28:44 east: car settles at 99,880 kg, after 0 more
    00:28:44 east: out of time

    car  wheat    100,000   101,000     99,880  W 99,880  SHORT 120 kg: time ran out

With all day, the car is filled in the end, but five to eight pours in a row first give it nothing (seeds 1 to 5), though each expects over 100 kg. I also saw it with no dry bin, where the first gate was too coarse to finish the car.

### For the owner to decide
README.md or NOTES.md names each of these, and the first review didn't list them.

1. **Should a car with no list be kept off a bin that a later car needs?** W1 holds 100,000 kg and W2 500,000 kg, with like gates on one leg. The first of two 100,000 kg cars has no list, and the second lists W1. The first is given W1, so the second gets 28 kg and W2 is never opened. The ticket allows this, but loading the first car from W2 would have left enough for both.
2. **Should a forecast allow for gates that pour below their rating?** A 100,000 kg car has a clean route at 100 kg/s, and one at 280 kg/s that needs an 11-minute flush. With `--deadline 20m`, it's given the first, which is a little sooner by the ratings, and ends 6,335 to 12,146 kg short (seeds 1 to 5). The second fills it with each of those seeds.
3. **Should a car whose limit equals its target be warned of?** Set each `limit_kg` in examples/prairie.json to its `target_kg`, and no car is filled. The eight wheat and canola cars end 233 to 531 kg short, with `another pour could pass its limit`. README.md doesn't say that a limit needs such headroom, and only NOTES.md does.
