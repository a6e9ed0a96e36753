"""Runs a command against a stand-in weather server, which stops when the command does.

    python3 examples/with_weather.py tmp/main examples/sites.csv --limit 5

Every place gets the same made-up weather: two hot days, of which the second is the hotter.
"""
import datetime
import http.server
import json
import math
import os
import subprocess
import sys
import tempfile
import threading
import urllib.parse


def readings(first_hour):
    def reading(hour, celsius):
        return {"time": (first_hour + datetime.timedelta(hours=hour)).isoformat(), "celsius": celsius}

    forecast = [reading(hour, round(28 + hour / 8 + 7 * math.sin(hour * math.pi / 12), 1)) for hour in range(48)]
    return {"forecast": forecast, "observations": [reading(0, 29.5)]}


class Weather(http.server.BaseHTTPRequestHandler):
    def do_GET(self):
        query = dict(urllib.parse.parse_qsl(urllib.parse.urlsplit(self.path).query))
        first_hour = datetime.datetime.fromisoformat(query["from"].replace("Z", "+00:00"))
        body = json.dumps(readings(first_hour)).encode()
        self.send_response(200)
        self.send_header("Content-Length", str(len(body)))
        self.end_headers()
        self.wfile.write(body)

    def log_message(self, *_):
        pass


if len(sys.argv) < 2:
    sys.exit(__doc__)

server = http.server.HTTPServer(("127.0.0.1", 0), Weather)
threading.Thread(target=server.serve_forever, daemon=True).start()

# With a state folder of its own, this run neither waits for real ones nor holds them up.
with tempfile.TemporaryDirectory() as state:
    settings = {"WEATHER_URL": f"http://127.0.0.1:{server.server_port}", "XDG_STATE_HOME": state}
    sys.exit(subprocess.run(sys.argv[1:], env={**os.environ, **settings}).returncode)
