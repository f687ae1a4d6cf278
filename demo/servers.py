"""A stand-in for both the vendor and the message server, for the demo and the test script.

`python3 demo/servers.py PORT` serves a small subscription on this machine for ten minutes.
"""
import http.server
import json
import sys
import threading
import time
from datetime import datetime, timedelta, timezone

TIERS = ["none", "basic", "pro"]


def days_ago(days):
    return (datetime.now(timezone.utc) - timedelta(days=days)).isoformat()


def seat(user, tier, **days_since_use):
    last_used = {used: days_ago(days) for used, days in days_since_use.items()}
    return {"user": user, "tier": tier, "since": days_ago(700), "last_used": last_used}


class Handler(http.server.BaseHTTPRequestHandler):
    protocol_version = "HTTP/1.1"
    disable_nagle_algorithm = True

    def respond(self):
        body = self.rfile.read(int(self.headers.get("Content-Length", 0)))
        with self.server.lock:
            status, value = self.server.answer(self.command, self.path, self.headers, body)
        if status is None:
            self.close_connection = True
            return
        reply = json.dumps(value).encode()
        self.send_response(status)
        self.send_header("Content-Length", str(len(reply)))
        self.end_headers()
        self.wfile.write(reply)

    do_GET = do_PUT = do_POST = respond

    def log_message(self, *_):
        pass


class Servers(http.server.ThreadingHTTPServer):
    request_queue_size = 64

    def __init__(self, port, counts, seats):
        super().__init__(("127.0.0.1", port), Handler)
        self.lock = threading.Lock()
        self.version, self.counts = 1, counts
        self.seats = {each["user"]: each for each in seats}
        self.orders, self.messages = set(), {}
        self.loses_order_replies = False
        threading.Thread(target=self.serve_forever, daemon=True).start()

    def answer(self, method, path, headers, body):
        match [method, *path.split("/")[1:]]:
            case ["GET", "subscriptions", _]:
                seats = list(self.seats.values())
                return 200, {"version": self.version, "counts": self.counts, "seats": seats}
            case ["PUT", "subscriptions", _, "orders", order_id]:
                return self.take_order(order_id, json.loads(body)), {}
            case ["GET", "subscriptions", _, "orders", order_id] if order_id in self.orders:
                return 200, {}
            case ["POST", "messages"]:
                self.messages.setdefault(headers["Idempotency-Key"], json.loads(body))
                return 202, {}
        return 404, {}

    def was_used(self, change):
        if "unless_used_after" not in change:
            return False
        after = datetime.fromisoformat(change["unless_used_after"])
        return any(
            TIERS.index(tier) > TIERS.index(change["tier"]) and datetime.fromisoformat(at) > after
            for tier, at in self.seats[change["user"]]["last_used"].items()
        )

    def take_order(self, order_id, order):
        if order["version"] != self.version or any(map(self.was_used, order["seats"])):
            return 409
        for change in order["seats"]:
            user, tier = change["user"], change["tier"]
            self.seats.pop(user, None)
            if tier != "none":
                self.seats[user] = {**seat(user, tier), "since": days_ago(0)}
        self.version, self.counts = self.version + 1, order["counts"]
        self.orders.add(order_id)
        return None if self.loses_order_replies else 201


if __name__ == "__main__":
    Servers(int(sys.argv[1]), {"basic": 6, "pro": 2}, [
        seat("ann@bank.example", "pro", pro=200),
        seat("bob@bank.example", "pro", basic=1, pro=150),
        seat("cat@bank.example", "basic", basic=3),
        {**seat("gus@bank.example", "basic"), "since": "2025-02-01T09:00:00Z"},
        seat("hal@bank.example", "basic", basic=120),
        seat("emergency@bank.example", "basic"),
    ])
    time.sleep(600)
