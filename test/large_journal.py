#!/usr/bin/env python3
"""Kills a run that's raising every price in large stores, and has the next one carry it all."""
import signal

from large_chain import cut_off, prices_with_offer, rows_with_new_offer, run_list, serve

STORES, LANES, PRODUCTS = 2, 2, 50_000
JOURNAL = "--journal", "runs/journal"

chain = serve(STORES, prices_with_offer(PRODUCTS), LANES)


def have_labels_changed():
    return all(store.labels[f"L{PRODUCTS}"]["confirmed"]["revision"] > 1 for store in chain.values())


# The next run goes by this one's grace period and limit.
rows = rows_with_new_offer(["1.10"] * PRODUCTS)
cut_off(rows, *JOURNAL, "--grace", "10s", "--max-change", "50", when=have_labels_changed, by=signal.SIGKILL)

run = run_list([], *JOURNAL, "--grace", "1s")
assert run.returncode == 0, run.stderr
assert run.stdout.count(" (carried): ") == STORES * PRODUCTS, run.stdout[:1000]
for store in chain.values():
    for book in store.books.values():
        assert all(terms["cents"] == 110 for terms in book["prices"].values())

run = run_list([], *JOURNAL)
assert (run.returncode, run.stdout) == (0, "\n".join(f"{name}\n" for name in chain)), run.stdout[:1000]
