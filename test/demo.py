#!/usr/bin/env python3
"""Runs the demo through the built program, over real sockets and in real time."""
import os
import pathlib
import subprocess
import sys
import time

demo = pathlib.Path(__file__).resolve().parent.parent / "demo"
sys.path.insert(0, str(demo))
import stores

chain = stores.demo_stores()
stores.serve_in_background(chain, int(os.environ["PORT"]))
config = (demo / "stores.json").read_text().replace("8470", os.environ["PORT"])
pathlib.Path("stores.json").write_text(config)

started = time.monotonic()
command = [os.environ["PROGRAM"], demo / "prices.csv", "--stores", "stores.json", "--grace", "3s", "--label-timeout", "1s"]
run = subprocess.run(command, capture_output=True, text=True, timeout=60)

assert time.monotonic() - started >= 3
assert run.returncode == 1, run
assert run.stdout.endswith("  Replace by hand:\n    aisle 2: label L2, for tea\n"), run.stdout
assert run.stderr == "Hilltop: replace label L2, for tea, at aisle 2\n", run.stderr
assert chain["Harbor"].books["2"]["prices"]["tea"]["cents"] == 320
assert chain["Hilltop"].books["1"]["prices"]["tea"]["cents"] == 300
assert chain["Hilltop"].books["1"]["prices"]["milk"]["cents"] == 189
