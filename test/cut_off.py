#!/usr/bin/env python3
"""Twenty stores remember 10,000 rises. The run that calls them off is cut off among the stores' files."""
import json
import os
import pathlib
import signal
import subprocess
import sys
import time

sys.path.insert(0, str(pathlib.Path(__file__).resolve().parent.parent / "demo"))
import stores

STORES, PRODUCTS = 20, 10_000
HEADER = "product,price,offer,offer_quantity,offer_price\n"

prices = {f"p{n}": {"cents": 100} for n in range(PRODUCTS)}
chain = {f"s{n}": stores.Store(prices, ["1"]) for n in range(STORES)}
stores.serve_in_background(chain, int(os.environ["PORT"]))
url = f"http://127.0.0.1:{os.environ['PORT']}"
config = {name: {"gateway": f"{url}/{name}/gateway", "registers": {"1": f"{url}/{name}/1"}} for name in chain}
pathlib.Path("stores.json").write_text(json.dumps(config))


def command(price, *flags):
    rows = [f"{product},{price},,,\n" for product in prices if price]
    pathlib.Path("prices.csv").write_text(HEADER + "".join(rows))
    return [os.environ["PROGRAM"], "prices.csv", "--stores", "stores.json", "--journal", "journal", *flags]


def cut_off(price, is_time, how):
    run = subprocess.Popen(command(price), stdout=subprocess.DEVNULL)
    try:
        deadline = time.monotonic() + 120
        while not is_time():
            assert run.poll() is None and time.monotonic() < deadline
            time.sleep(0.002)
        run.send_signal(how)
        run.wait(60)
    finally:
        run.kill()


def written():
    return {path: path.stat().st_mtime_ns for path in pathlib.Path("journal").glob("*.journal")}


def expect_everywhere(price, *flags):
    run = subprocess.run(command(None, *flags), capture_output=True, text=True, timeout=300)
    assert run.returncode == 0, run.stderr
    assert run.stdout.count(f" (carried): 1.00 -> {price}") == STORES * PRODUCTS, run.stdout[:1000]


cut_off("1.10", written, signal.SIGKILL)
expect_everywhere("1.10", "--dry-run")

before = written()
cut_off("1.00", lambda: written() != before, signal.SIGINT)
expect_everywhere("1.00", "--dry-run")
expect_everywhere("1.00")
assert not os.path.exists("journal/lists.backlog")
