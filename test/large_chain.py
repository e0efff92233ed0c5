"""Sets up the large stores, lists and commands that the scripts beside it use."""
import json
import os
import pathlib
import subprocess
import sys
import time

sys.path.insert(0, str(pathlib.Path(__file__).resolve().parent.parent / "demo"))
import stores


def serve(store_count, prices, lane_count, dead_labels=()):
    """Serves stores that start alike, and lists them in stores.json. Returns them by name."""
    lanes = [str(lane) for lane in range(lane_count)]
    chain = {f"s{n}": stores.Store(prices, lanes, dead_labels) for n in range(store_count)}
    stores.serve_in_background(chain, int(os.environ["PORT"]))
    url = f"http://127.0.0.1:{os.environ['PORT']}"
    config = {
        name: {"gateway": f"{url}/{name}/gateway", "registers": {lane: f"{url}/{name}/{lane}" for lane in lanes}}
        for name in chain
    }
    pathlib.Path("stores.json").write_text(json.dumps(config))
    return chain


def prices_with_offer(count):
    """Every product costs 1.00, and a tenth of them share an offer."""
    offer = {"name": "Any", "quantity": 3, "cents": 200}
    return {f"p{n}": {"cents": 100, "offers": [] if n % 10 else [offer]} for n in range(count)}


def rows_with_new_offer(prices):
    """Gives each of those products its price from `prices`, and replaces their offer."""
    return [f"p{n},{price},{',,' if n % 10 else 'Any,4,3'}\n" for n, price in enumerate(prices)]


def write_list(rows):
    pathlib.Path("prices.csv").write_text("product,price,offer,offer_quantity,offer_price\n" + "".join(rows))


def command(flags):
    return [os.environ["PROGRAM"], "prices.csv", "--stores", "stores.json", *flags]


def run_list(rows, *flags):
    write_list(rows)
    return subprocess.run(command(flags), capture_output=True, text=True, timeout=300)


def cut_off(rows, *flags, when, by):
    """Runs the list, and sends the run the signal `by` as soon as `when()` is true."""
    write_list(rows)
    run = subprocess.Popen(command(flags), stdout=subprocess.DEVNULL)
    try:
        deadline = time.monotonic() + 120
        while not when():
            assert run.poll() is None and time.monotonic() < deadline
            time.sleep(0.002)
        run.send_signal(by)
        run.wait(60)
    finally:
        run.kill()
