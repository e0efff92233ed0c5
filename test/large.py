#!/usr/bin/env python3
"""Raises every price in large stores, replaces an offer that a tenth of the products share,
checks the stores for overcharges, and then has a limit refuse half of a list."""
import json
import os
import pathlib
import subprocess
import sys

sys.path.insert(0, str(pathlib.Path(__file__).resolve().parent.parent / "demo"))
import stores

STORES, LANES, PRODUCTS = 2, 10, 50_000

offer = {"name": "Any", "quantity": 3, "cents": 200}
prices = {f"p{n}": {"cents": 100, "offers": [] if n % 10 else [offer]} for n in range(PRODUCTS)}
rows = [f"p{n},1.10,{',,' if n % 10 else 'Any,4,3'}\n" for n in range(PRODUCTS)]
pathlib.Path("prices.csv").write_text("product,price,offer,offer_quantity,offer_price\n" + "".join(rows))

lanes = [str(lane) for lane in range(LANES)]
chain = {f"s{n}": stores.Store(prices, lanes, dead_labels=["L2"]) for n in range(STORES)}
stores.serve_in_background(chain, int(os.environ["PORT"]))
url = f"http://127.0.0.1:{os.environ['PORT']}"
config = {
    name: {"gateway": f"{url}/{name}/gateway", "registers": {lane: f"{url}/{name}/{lane}" for lane in lanes}}
    for name in chain
}
pathlib.Path("stores.json").write_text(json.dumps(config))

command = [os.environ["PROGRAM"], "prices.csv", "--stores", "stores.json", "--grace", "1s", "--label-timeout", "1s"]
run = subprocess.run(command, capture_output=True, text=True, timeout=300)

assert run.returncode == 1, run.stderr
assert run.stdout.count(" -> 1.10") == STORES * PRODUCTS, run.stdout[:1000]
for store in chain.values():
    for book in store.books.values():
        assert [product for product, terms in book["prices"].items() if terms["cents"] != 110] == ["p1"]
        assert book["prices"]["p0"]["offers"] == [{"name": "Any", "quantity": 4, "cents": 300}]

# Then the last register overcharges for everything, and a list with only its header finds it all.
for store in chain.values():
    store.books[lanes[-1]]["prices"] = {product: {"cents": 120, "offers": []} for product in prices}
pathlib.Path("prices.csv").write_text("product,price,offer,offer_quantity,offer_price\n")
run = subprocess.run(command, capture_output=True, text=True, timeout=300)

assert run.returncode == 1, run.stderr[:1000]
for printed in run.stdout, run.stderr:
    assert printed.count(f", but register {lanes[-1]} charges 1.20\n") == STORES * PRODUCTS, printed[:1000]

# Then every other row is a slip, which only the last register shows to be over the limit.
rows = [f"p{n},{'0.59' if n % 2 else '0.60'},{',,' if n % 10 else 'Any,4,3'}\n" for n in range(PRODUCTS)]
pathlib.Path("prices.csv").write_text("product,price,offer,offer_quantity,offer_price\n" + "".join(rows))
run = subprocess.run(command + ["--max-change", "50"], capture_output=True, text=True, timeout=300)

assert run.returncode == 1, run.stderr[:1000]
assert run.stdout.count(" -> 0.59; the price changes by more than 50%\n") == STORES * PRODUCTS // 2
for store in chain.values():
    assert [terms["cents"] for terms in store.books[lanes[-1]]["prices"].values()] == [60, 120] * (PRODUCTS // 2)
