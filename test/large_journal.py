#!/usr/bin/env python3
"""Kills a run that's raising every price in large stores, and has the next one carry it all."""
import json
import os
import pathlib
import subprocess
import sys
import time

sys.path.insert(0, str(pathlib.Path(__file__).resolve().parent.parent / "demo"))
import stores

STORES, LANES, PRODUCTS = 2, 2, 50_000
HEADER = "product,price,offer,offer_quantity,offer_price\n"

offer = {"name": "Any", "quantity": 3, "cents": 200}
prices = {f"p{n}": {"cents": 100, "offers": [] if n % 10 else [offer]} for n in range(PRODUCTS)}
rows = [f"p{n},1.10,{',,' if n % 10 else 'Any,4,3'}\n" for n in range(PRODUCTS)]
pathlib.Path("prices.csv").write_text(HEADER + "".join(rows))
pathlib.Path("empty.csv").write_text(HEADER)

lanes = [str(lane) for lane in range(LANES)]
chain = {f"s{n}": stores.Store(prices, lanes) for n in range(STORES)}
stores.serve_in_background(chain, int(os.environ["PORT"]))
url = f"http://127.0.0.1:{os.environ['PORT']}"
config = {
    name: {"gateway": f"{url}/{name}/gateway", "registers": {lane: f"{url}/{name}/{lane}" for lane in lanes}}
    for name in chain
}
pathlib.Path("stores.json").write_text(json.dumps(config))


def command(price_list, *flags):
    return [os.environ["PROGRAM"], price_list, "--stores", "stores.json", "--journal", "runs/journal", *flags]


def wait_for_labels(run):
    deadline = time.monotonic() + 240
    while any(store.labels[f"L{PRODUCTS}"]["confirmed"]["revision"] == 1 for store in chain.values()):
        assert run.poll() is None and time.monotonic() < deadline
        time.sleep(0.1)


# The next run goes by this one's grace period and limit.
first = subprocess.Popen(command("prices.csv", "--grace", "10s", "--max-change", "50"))
try:
    wait_for_labels(first)
finally:
    first.kill()
    first.wait()

run = subprocess.run(command("empty.csv", "--grace", "1s"), capture_output=True, text=True, timeout=300)
assert run.returncode == 0, run.stderr
assert run.stdout.count(" (carried): ") == STORES * PRODUCTS, run.stdout[:1000]
for store in chain.values():
    for book in store.books.values():
        assert all(terms["cents"] == 110 for terms in book["prices"].values())

run = subprocess.run(command("empty.csv"), capture_output=True, text=True, timeout=300)
assert (run.returncode, run.stdout) == (0, "\n".join(f"{name}\n" for name in chain)), run.stdout[:1000]
