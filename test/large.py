#!/usr/bin/env python3
# Runs the built program on a full-size train, and on a terminal far larger than any real one.
import json
import os
import random
import re
import subprocess

CROPS = ["wheat", "canola", "barley", "oats", "peas"]

# Without --thorough, PROGRAM is a development build, which says when it skips a slow check.
BUILD_NOTE = re.compile(r"note: Testing a `require` in `\w+` is slow, so this development build ")


# Bins feed the first of five rows of conveyors, and each row feeds three of the next.
def make_site(bin_count, width, car_count):
    rng = random.Random(1)

    def row(depth):
        return [f"row{depth}-{at}" for at in range(width)]

    return {
        "bins": [
            {"name": f"bin{at}", "crop": CROPS[at % 5], "kg": 130_000 * car_count // bin_count,
             "gate_kg_per_second": rng.randint(60, 140), "feeds": rng.sample(row(0), 3)}
            for at in range(bin_count)
        ],
        "conveyors": [
            {"name": name, "transit_seconds": rng.randint(5, 40), "residue_kg": rng.randint(0, 99),
             "feeds": rng.sample(row(depth + 1), 3)}
            for depth in range(5) for name in row(depth)
        ],
        "spouts": [{"name": name} for name in row(5)],
        "cars": [
            {"name": f"car{at}", "crop": CROPS[at % 5], "target_kg": 100_000, "limit_kg": 101_500}
            for at in range(car_count)
        ],
    }


# Returns the output, once the exit code is as expected and the program has printed no error.
def load(site, *options, exit_code):
    with open("site.json", "w") as file:
        json.dump(site, file)
    command = [os.environ["PROGRAM"], "site.json", *options]
    run = subprocess.run(command, capture_output=True, text=True)
    errors = [line for line in run.stderr.splitlines() if not BUILD_NOTE.match(line)]
    assert not errors, run.stderr
    assert run.returncode == exit_code, (run.returncode, run.stdout)
    return run.stdout


def check(site):
    output = load(site, exit_code=0)
    rows = [line.replace(",", "").split() for line in output.splitlines() if line]
    weights = [int(row[4]) for row in rows if row[0].startswith("car")]
    assert len(weights) == len(site["cars"])
    # A car that's just too light gets a top-up: one second of flow, and four as the gate closes.
    assert all(99_900 <= kg < 99_900 + 140 * 5 for kg in weights), (min(weights), max(weights))

    total = {row[0]: int(row[-2]) for row in rows if row[0] != "Bin" and row[-1] == "kg"}
    assert total["Loaded"] == sum(weights)
    assert total["Drawn"] == total["Loaded"] + total["Flushed"] + total["Still"]
    print(output.splitlines()[-1])


# With gates that differ widely, many cars are moved, or else get their route by the deadline. There
# are fewer fast bins than spouts, so some cars have to start on slow ones.
def check_uneven(site):
    rng = random.Random(2)
    for at, grain_bin in enumerate(site["bins"]):
        kg_per_second = rng.randint(5, 280 if at < 30 else 60)
        grain_bin.update(kg=20_000_000, gate_kg_per_second=kg_per_second)

    output = load(site, "--log", exit_code=0)
    moved = [line.split()[2] for line in output.splitlines() if line.endswith("faster route")]
    assert moved and len(set(moved)) == len(moved), moved

    output = load(site, "--deadline", "20m", exit_code=1)
    print(output.splitlines()[-1])


# Most spouts get a string of cars in a random order. The wheat runs out, so many cars are passed.
def check_tracks(site, track_count):
    rng = random.Random(3)
    for grain_bin in site["bins"]:
        kg = 100_000 if grain_bin["crop"] == "wheat" else 10_000_000
        grain_bin.update(kg=kg, gate_kg_per_second=rng.randint(60, 280))
    names = [car["name"] for car in site["cars"]]
    rng.shuffle(names)
    places = {}
    for at, spout in enumerate(site["spouts"][:track_count]):
        spout["track"] = names[at::len(site["spouts"])]
        places.update({name: (spout["name"], place) for place, name in enumerate(spout["track"])})

    output = load(site, "--log", exit_code=1)
    reached = {spout: 0 for spout, _ in places.values()}
    for words in (line.split() for line in output.splitlines() if " by " in line):
        spout, car = words[1].rstrip(":"), words[2]
        assert (spout in reached) == (car in places), words
        if car in places:
            assert places[car][0] == spout and places[car][1] >= reached[spout], words
            reached[spout] = places[car][1]

    assert " is passed" in output and "faster route" in output
    short = [line for line in output.splitlines() if "SHORT" in line]
    assert all(line.endswith("the wheat ran out") for line in short), short
    print(output.splitlines()[-1])


# Each car lists three bins, so hardly two can share a search. Many of the bins run dry.
def check_lists(site, track_count):
    rng = random.Random(4)
    for car in site["cars"]:
        names = [each["name"] for each in site["bins"] if each["crop"] == car["crop"]]
        car["from_bins"] = rng.sample(names, 3)
    lists = {car["name"]: car["from_bins"] for car in site["cars"]}
    for at, spout in enumerate(site["spouts"][:track_count]):
        spout["track"] = list(lists)[at::len(site["spouts"]) + 1]

    output = load(site, "--log", exit_code=1)
    lines = output.splitlines()
    jobs = [line.split() for line in lines if " by " in line]
    assert len(jobs) > 1000 and all(words[4] in lists[words[2]] for words in jobs)

    dry = {line.split()[2] for line in lines if line.endswith(" is dry")}
    short = {line.split()[0]: line for line in lines if "SHORT" in line}
    ran_out = {car for car, line in short.items() if line.endswith("its bins ran out")}
    assert ran_out and ran_out == {car for car in short if dry.issuperset(lists[car])}
    print(lines[-1])


check(make_site(bin_count=20, width=3, car_count=150))
check(make_site(bin_count=300, width=40, car_count=2000))
check_uneven(make_site(bin_count=300, width=40, car_count=1000))
check_tracks(make_site(bin_count=300, width=40, car_count=2000), track_count=30)
check_lists(make_site(bin_count=300, width=40, car_count=2000), track_count=30)
