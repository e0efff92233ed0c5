#!/usr/bin/env python3
"""Twenty stores remember 10,000 rises. The run that calls them off is cut off among the stores' files."""
import os
import pathlib
import signal

from large_chain import cut_off, run_list, serve

STORES, PRODUCTS = 20, 10_000
JOURNAL = "--journal", "journal"

prices = {f"p{n}": {"cents": 100} for n in range(PRODUCTS)}
serve(STORES, prices, lane_count=1)


def rows_at(price):
    return [f"{product},{price},,,\n" for product in prices]


def written():
    return {path: path.stat().st_mtime_ns for path in pathlib.Path("journal").glob("*.journal")}


def expect_everywhere(price, *flags):
    run = run_list([], *JOURNAL, *flags)
    assert run.returncode == 0, run.stderr
    assert run.stdout.count(f" (carried): 1.00 -> {price}") == STORES * PRODUCTS, run.stdout[:1000]


cut_off(rows_at("1.10"), *JOURNAL, when=written, by=signal.SIGKILL)
expect_everywhere("1.10", "--dry-run")

before = written()
cut_off(rows_at("1.00"), *JOURNAL, when=lambda: written() != before, by=signal.SIGINT)
expect_everywhere("1.00", "--dry-run")
expect_everywhere("1.00")
assert not os.path.exists("journal/lists.backlog")
