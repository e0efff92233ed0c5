"""Pretend stores to try the program on. They follow DEVICES.md, and stop after ten minutes."""
import http.server
import json
import threading
import time


class Store:
    def __init__(self, prices, lanes, dead_labels=()):
        self.books = {lane: {"revision": 1, "prices": dict(prices)} for lane in lanes}
        self.labels = {
            f"L{number}": {
                "id": f"L{number}",
                "product": product,
                "place": f"aisle {number}",
                "confirmed": {"revision": 1, "terms": terms},
            }
            for number, (product, terms) in enumerate(prices.items(), 1)
        }
        self.dead_labels = set(dead_labels)
        self.accepted_keys = set()

    def read(self, device):
        return list(self.labels.values()) if device == "gateway" else self.books[device]

    def set_prices(self, lane, key, update):
        book = self.books[lane]
        if key in self.accepted_keys:
            return 200
        if update["replaces"] != book["revision"]:
            return 409
        book["revision"] = update["revision"]
        book["prices"].update(update["prices"])
        self.accepted_keys.add(key)
        return 200

    def show(self, updates):
        for update in updates:
            label, screen = self.labels[update["label"]], update["screen"]
            if label["id"] in self.dead_labels or label["product"] != update["product"]:
                continue
            if screen["revision"] > label["confirmed"]["revision"]:
                label["confirmed"] = screen
        return 202


class Handler(http.server.BaseHTTPRequestHandler):
    """Serves each device at /STORE/DEVICE."""

    def do_GET(self):
        _, store, device, _ = self.path.split("/")
        with self.server.lock:
            body = json.dumps(self.server.stores[store].read(device)).encode()
        self.reply(200, body)

    def do_POST(self):
        _, name, device, _ = self.path.split("/")
        store = self.server.stores[name]
        body = json.loads(self.rfile.read(int(self.headers["Content-Length"])))
        with self.server.lock:
            if device == "gateway":
                status = store.show(body)
            else:
                status = store.set_prices(device, self.headers["Idempotency-Key"], body)
        self.reply(status, b"")

    def reply(self, status, body):
        self.send_response(status)
        self.send_header("Content-Length", str(len(body)))
        self.end_headers()
        self.wfile.write(body)

    def log_message(self, *_):
        pass


class Server(http.server.ThreadingHTTPServer):
    request_queue_size = 1024


def serve_in_background(stores, port):
    server = Server(("127.0.0.1", port), Handler)
    server.stores, server.lock = stores, threading.Lock()
    threading.Thread(target=server.serve_forever, daemon=True).start()


def demo_stores():
    yogurt = {"cents": 85, "offers": [{"name": "Yogurt", "quantity": 3, "cents": 200}]}
    prices = {"milk": {"cents": 209}, "tea": {"cents": 300}, "peach": yogurt, "plum": yogurt}
    return {"Harbor": Store(prices, ["1", "2"]), "Hilltop": Store(prices, ["1"], dead_labels=["L2"])}


if __name__ == "__main__":
    serve_in_background(demo_stores(), 8470)
    time.sleep(600)
