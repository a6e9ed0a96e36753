#!/usr/bin/env python3
# Runs the built tool on 600 sites, against a real server that notes when each request arrives.
# Then it runs it again, with a half-hourly plan for each.
import datetime
import decimal
import fractions
import http.server
import json
import math
import os
import subprocess
import threading
import time
import urllib.parse

SITES, LIMIT, WINDOW_SECONDS = 600, 150, 1
THROTTLED_REQUEST, BACK_OFF_SECONDS = 40, 2
UNKNOWN_SITE, SHORT_SITE = 7, 8
HOT_OIL_SITE, LOW_LIMIT_SITE = 9, 10
OVERLOADED_SITE = 11
arrivals = []


# Every site has its own weather and ratings, so that a table made from another's would show.
def forecast_celsius(site, at):
    # Two days, of which the second is the hotter.
    return round(30 + at / 12 + 8 * math.sin(at * math.pi / 12) - site / 100, 2)


# From 0 to 30, or an empty cell. The sites that are meant to pass a limit have none.
def offset_cell(site):
    return "" if site < 20 or site % 7 == 0 else f"{site % 301 / 10:.1f}"


def ambient_text(site, celsius):
    ambient = decimal.Decimal(str(celsius)) + decimal.Decimal(offset_cell(site) or 0)
    return str(float(ambient))


def rating_mva(site):
    return 10 + site


def max_load(site):
    return 100 + site % 101


def readings(site, first_hour, hours):
    def reading(at, celsius):
        return {"time": (first_hour + datetime.timedelta(hours=at)).isoformat(), "celsius": celsius}

    forecast = [reading(at, forecast_celsius(site, at)) for at in range(hours)]
    return {"forecast": forecast, "observations": [reading(0, 33.5)]}


class Weather(http.server.BaseHTTPRequestHandler):
    def do_GET(self):
        arrivals.append(time.monotonic())
        query = dict(urllib.parse.parse_qsl(urllib.parse.urlsplit(self.path).query))
        site = round(float(query["latitude"]) * 10)
        first_hour = datetime.datetime.fromisoformat(query["from"].replace("Z", "+00:00"))
        if len(arrivals) == THROTTLED_REQUEST:
            self.reply(429, {}, {"Retry-After": BACK_OFF_SECONDS})
        elif site == UNKNOWN_SITE:
            self.reply(404, {}, {})
        else:
            self.reply(200, readings(site, first_hour, 40 if site == SHORT_SITE else 48), {})

    def reply(self, status, value, headers):
        body = json.dumps(value).encode()
        self.send_response(status)
        for name, text in {**headers, "Content-Length": len(body)}.items():
            self.send_header(name, str(text))
        self.end_headers()
        self.wfile.write(body)

    def log_message(self, *_):
        pass


server = http.server.ThreadingHTTPServer(("127.0.0.1", int(os.environ["PORT"])), Weather)
threading.Thread(target=server.serve_forever, daemon=True).start()

with open("sites.csv", "w") as sites:
    sites.write("name,latitude,longitude,rating_mva,oil_rise_c,winding_rise_c,loss_ratio,")
    sites.write("oil_minutes,oil_limit_c,hot_spot_limit_c,max_load_percent,start_oil_c,ambient_offset_c\n")
    for n in range(SITES):
        oil_limit, start_oil = {HOT_OIL_SITE: (110, 118), LOW_LIMIT_SITE: (45, 40)}.get(n, (110, 60))
        sites.write(f"Site {n},{n / 10},-3.5,{rating_mva(n)},55,25,4,180,{oil_limit},140,{max_load(n)},{start_oil},{offset_cell(n)}\n")

settings = {"WEATHER_URL": f"http://127.0.0.1:{server.server_port}", "XDG_STATE_HOME": os.getcwd()}
command = [os.environ["PROGRAM"], "sites.csv", "--limit", str(LIMIT), "--window", f"{WINDOW_SECONDS}s", "--timeout", "3s"]
run = subprocess.run(command, env={**os.environ, **settings}, capture_output=True, text=True, timeout=120)

assert run.returncode == 1, run.stderr
assert f"{SITES - 2} rated, 1 incomplete, 1 not fetched, 2 too hot\n" in run.stdout, run.stdout[:1000]
assert run.stdout.split("\n\n")[1].startswith(
    f"Too hot\nSite {HOT_OIL_SITE}   oil starts at 118.0, over 110.0\n"
    f"Site {LOW_LIMIT_SITE}  with no load, oil passes 45.0 in hour "
), run.stdout[:1000]
assert run.stdout.count("<- limiting hour") == SITES - 2
assert run.stdout.count("  observed") == SITES - 2
assert all(later - first > WINDOW_SECONDS for first, later in zip(arrivals, arrivals[LIMIT:]))
assert arrivals[THROTTLED_REQUEST] - arrivals[THROTTLED_REQUEST - 1] >= BACK_OFF_SECONDS

tables = run.stdout.split("\n\n")[-(SITES - 2):]
rated = [n for n in range(SITES) if n not in (UNKNOWN_SITE, SHORT_SITE)]
for n, table in zip(rated, tables):
    title, _, *lines = table.splitlines()
    rows = [line.split() for line in lines]
    assert title.startswith(f"Site {n}: ") and f" of {rating_mva(n)} MVA" in title, title
    assert title.endswith(":00" if offset_cell(n) in ("", "0.0") else f":00, offset +{offset_cell(n)}"), title
    hottest = [(33.5, "observed")] + [(forecast_celsius(n, at), "forecast") for at in range(1, 48)]
    assert [(row[2], row[3]) for row in rows] == [(ambient_text(n, celsius), source) for celsius, source in hottest], table
    for row in rows:
        load = int(row[4].rstrip("%"))
        assert load <= max_load(n) and (row[7] == "maximum") == (load == max_load(n)), table
        assert row[6] == f"{rating_mva(n) * load / 100:.3f}", table


# From 40% to 70% of the rating, with more decimals than a float holds.
def planned_mva(site, when):
    thousandths = 1000 * rating_mva(site) * (40 + (int(when.timestamp()) // 1800 * 7 + site) % 30) // 100
    return "20000" if site == OVERLOADED_SITE else f"{thousandths / 1000:.3f}{site % 2:030}"


# The hour may change before the run starts, so the plans have one to spare.
this_hour = datetime.datetime.now(datetime.timezone.utc).replace(minute=0, second=0, microsecond=0)
half_hour = datetime.timedelta(minutes=30)
with open("plan.csv", "w") as plan:
    plan.write("name,time,load_mva\n")
    for when in (this_hour + half_hour * at for at in range(2 * 49)):
        plan.writelines(f"Site {n},{when.isoformat()},{planned_mva(n, when)}\n" for n in range(SITES))

arrivals_without_plan = len(arrivals)
run = subprocess.run(command + ["--plan", "plan.csv"], env={**os.environ, **settings}, capture_output=True, text=True, timeout=120)

assert run.returncode == 1, run.stderr
assert len(arrivals) == arrivals_without_plan + SITES
assert f"too hot\nPlans: 3 over, 2 unchecked, {SITES - 5} fit\n" in run.stdout, run.stdout[:2000]
for n, table in zip(rated, run.stdout.split("\n\n")[-(SITES - 2):]):
    for at, line in enumerate(table.splitlines()[2:]):
        row = line.split()
        start = datetime.datetime.fromisoformat(f"{row[0]}T{row[1]}+00:00")
        highest = max(fractions.Fraction(planned_mva(n, when)) for when in (start, start + half_hour))
        assert row[7] == f"{math.ceil(100 * highest / rating_mva(n))}%", table
        assert (row[8] == "-") == (at >= 45 or n in (HOT_OIL_SITE, LOW_LIMIT_SITE, OVERLOADED_SITE)), table
