#!/usr/bin/env python3
# Checks that a signal ends the built program even when nothing is reading its output.
import json
import os
import signal
import subprocess
import time

# The log and the report are each far more than a pipe holds.
with open("site.json", "w") as file:
    json.dump({
        "bins": [{"name": "W", "crop": "wheat", "kg": 10**9, "gate_kg_per_second": 100,
                  "feeds": ["east"]}],
        "conveyors": [],
        "spouts": [{"name": "east", "spot_seconds": 0}],
        "cars": [{"name": f"car{at}".ljust(2000, "-"), "crop": "wheat", "target_kg": 500,
                  "limit_kg": 2000} for at in range(1000)],
    }, file)

runs = [
    (sign, subprocess.Popen([os.environ["PROGRAM"], "site.json", *options], stdout=subprocess.PIPE))
    for sign in (signal.SIGINT, signal.SIGTERM) for options in ([], ["--log"])
]
try:
    # Once a run has printed something, it's listening for signals. Then its pipe fills up.
    for _, run in runs:
        assert run.stdout.read(1)
    time.sleep(1)
    for sign, run in runs:
        run.send_signal(sign)
    for sign, run in runs:
        assert run.wait(timeout=20) == -sign, (run.args, run.returncode)
finally:
    for _, run in runs:
        run.kill()
        run.wait()
