#!/usr/bin/env python3
"""Raises every price in large stores, replaces an offer that a tenth of the products share,
checks the stores for overcharges, and then has a limit refuse half of a list."""
from large_chain import prices_with_offer, rows_with_new_offer, run_list, serve

STORES, LANES, PRODUCTS = 2, 10, 50_000
LAST_LANE = str(LANES - 1)
TIMES = "--grace", "1s", "--label-timeout", "1s"

prices = prices_with_offer(PRODUCTS)
chain = serve(STORES, prices, LANES, dead_labels=["L2"])
run = run_list(rows_with_new_offer(["1.10"] * PRODUCTS), *TIMES)

assert run.returncode == 1, run.stderr
assert run.stdout.count(" -> 1.10") == STORES * PRODUCTS, run.stdout[:1000]
for store in chain.values():
    for book in store.books.values():
        assert [product for product, terms in book["prices"].items() if terms["cents"] != 110] == ["p1"]
        assert book["prices"]["p0"]["offers"] == [{"name": "Any", "quantity": 4, "cents": 300}]

# Then the last register overcharges for everything, and a list with only its header finds it all.
for store in chain.values():
    store.books[LAST_LANE]["prices"] = {product: {"cents": 120, "offers": []} for product in prices}
run = run_list([], *TIMES)

assert run.returncode == 1, run.stderr[:1000]
for printed in run.stdout, run.stderr:
    assert printed.count(f", but register {LAST_LANE} charges 1.20\n") == STORES * PRODUCTS, printed[:1000]

# Then every other row is a slip, which only the last register shows to be over the limit.
run = run_list(rows_with_new_offer(["0.60", "0.59"] * (PRODUCTS // 2)), *TIMES, "--max-change", "50")

assert run.returncode == 1, run.stderr[:1000]
assert run.stdout.count(" -> 0.59; the price changes by more than 50%\n") == STORES * PRODUCTS // 2
for store in chain.values():
    assert [terms["cents"] for terms in store.books[LAST_LANE]["prices"].values()] == [60, 120] * (PRODUCTS // 2)
