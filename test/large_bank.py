#!/usr/bin/env python3
# Runs the built program over real sockets, for a bank of 100,000 staff, or as many as STAFF says.
import json
import os
import subprocess
import sys
import time
from datetime import datetime, timedelta, timezone
from pathlib import Path

sys.dont_write_bytecode = True
sys.path.insert(0, str(Path(__file__).resolve().parent.parent / "demo"))
from servers import Servers, seat

tenth = int(os.environ.get("STAFF", 100_000)) // 10
servers = Servers(
    int(os.environ["PORT"]),
    {"basic": 6 * tenth, "pro": 4 * tenth},
    [seat(f"idle{n}", "basic", basic=100) for n in range(tenth)]
    + [seat(f"light{n}", "pro", basic=1) for n in range(tenth)]
    + [seat(f"basic{n}", "basic", basic=1) for n in range(5 * tenth)]
    + [seat(f"pro{n}", "pro", pro=1) for n in range(3 * tenth)],
)

today = datetime.now(timezone.utc).date()
office = Path("office")
office.mkdir()
(office / "contract.json").write_text(json.dumps({
    "product": "Sketchpad", "renewal": str(today + timedelta(days=20)), "term_months": 12,
    "window_days": 30, "idle_days": 90, "notice_days": 14,
    "tiers": [
        {"name": "basic", "yearly_price": 100, "minimum": tenth},
        {"name": "pro", "yearly_price": 300, "minimum": 0},
    ],
}))
(office / "requests.csv").write_text(
    "id,user,tier,needed_by\n"
    + "".join(f"u{n},urgent{n},pro,{today}\n" for n in range(tenth))
    + "".join(f"p{n},patient{n},basic,\n" for n in range(tenth // 4))
)


def seats(command):
    url = os.environ["URL"]
    settings = {"VENDOR_URL": url, "VENDOR_TOKEN": "v", "MESSAGES_URL": url, "MESSAGES_TOKEN": "m"}
    began = time.monotonic()
    result = subprocess.run(
        [os.environ["PROGRAM"], command, str(office)],
        env={**os.environ, **settings}, capture_output=True, text=True, timeout=300,
    )
    print(f"{command}: {time.monotonic() - began:.1f} s")
    assert result.returncode == 0, result.stderr[-2000:]
    return result.stdout


assert "A run would order" in seats("plan")
assert not servers.orders and not servers.messages

# The urgent requests are bought seats just once, though the reply is lost. The others wait.
servers.loses_order_replies = True
assert seats("run").count("== Ordered on") == 1
assert servers.counts == {"basic": 6 * tenth, "pro": 5 * tenth}, servers.counts
assert len(servers.messages) == 2 * tenth and "patient0" not in servers.seats

# The clock is real, so the notices are ended by moving them into the past.
ledger = json.loads((office / "ledger.json").read_text())
for warning in ledger["warnings"].values():
    for field in ["sent", "ends"]:
        warning[field] = (datetime.fromisoformat(warning[field]) - timedelta(days=15)).isoformat()
(office / "ledger.json").write_text(json.dumps(ledger))

# Reclaimed seats go to those who waited, and then to light users. The rest of those are converted.
servers.loses_order_replies = False
seats("run")
assert servers.counts == {"basic": 6 * tenth + tenth // 4, "pro": 4 * tenth}, servers.counts
assert "patient0" in servers.seats and "idle0" not in servers.seats

assert "Nothing is left to order." in seats("run")
saving = 300 * (tenth - tenth // 4) + 200 * (tenth // 4)
totals = f"purchases cost {300 * tenth:,}.00 a year, and reductions save {saving:,}.00."
assert totals in seats("history")
assert len(servers.orders) == 2 and len(servers.messages) == 2 * tenth

# Then personnel supplies a list of twice as many people. A tenth of the staff have left, as many are
# about to, and as many are kept. New requests take those seats or wait for them, or are on hold.
yesterday, next_week = today - timedelta(days=1), today + timedelta(days=7)
dates = {user: "," for user in servers.seats if user != "pro0"}
for n in range(tenth):
    servers.seats[f"basic{n}"] = seat(f"basic{n}", "basic", basic=2)
    servers.seats[f"basic{2 * tenth + n}"] = seat(f"basic{2 * tenth + n}", "basic", basic=100)
    dates[f"basic{n}"] = f"{yesterday},"
    dates[f"basic{tenth + n}"] = f"{next_week},"
    dates[f"basic{2 * tenth + n}"] = ",always"
dates.update({f"new{n}": "," for n in range(20 * tenth - len(dates))})
(office / "staff.csv").write_text(
    "user,last_day,keep_until\n" + "".join(f"{user},{cells}\n" for user, cells in dates.items())
)
with (office / "requests.csv").open("a") as requests:
    requests.writelines(f"n{n},new{n},basic,\n" for n in range(2 * tenth))
    requests.writelines(f"s{n},stranger{n},pro,\n" for n in range(tenth))
    requests.writelines(f"b{n},basic{n},pro,\n" for n in range(tenth))

counts = servers.counts
for command in ["plan", "run"]:
    report = seats(command)
    assert report.count(f"left on {yesterday}") == tenth and report.count("stranger") == tenth
    assert "pro0 " in report.partition("Holders not on the staff list")[2]
assert sum(user.startswith("new") for user in servers.seats) == tenth
assert servers.counts == counts and len(servers.messages) == 2 * tenth

# Then the pro holders ask to have their seats from three days on until next week, and as many
# requests come too late.
soon = today + timedelta(days=3)
(office / "staff.csv").unlink()
(office / "requests.csv").write_text(
    "id,user,tier,needed_by,until\n"
    + "".join(f"e{n},pro{n},pro,{soon},{next_week}\n" for n in range(3 * tenth))
    + "".join(f"l{n},late{n},pro,,{yesterday}\n" for n in range(3 * tenth))
)
for n in range(tenth):
    servers.seats[f"basic{2 * tenth + n}"] = seat(f"basic{2 * tenth + n}", "basic", basic=1)
for command in ["plan", "run"]:
    closed, _, listed = seats(command).partition("Seats with an end date")
    assert closed.count(f"{yesterday}\n") == listed.count(f"{next_week}\n") == 3 * tenth
    assert listed.partition("Seats not needed yet")[2].count(f"{soon}\n") == 3 * tenth

# Once those dates are moved into the past, the seats go back and are returned.
ledger = json.loads((office / "ledger.json").read_text())
for end in ledger["end_dates"].values():
    end["day"] = str(yesterday)
(office / "ledger.json").write_text(json.dumps(ledger))
for command in ["plan", "run", "history"]:
    assert seats(command).count(f"asked until {yesterday}") == 3 * tenth
assert servers.counts["pro"] == tenth and len(servers.messages) == 2 * tenth
