#!/usr/bin/env python3
"""Runs a command with NMS_URL set to a small sample API, which stops when the command does.

The API has one region, north, with readings for 2026-11-01 to 2026-11-03. It listens on this
machine only, at port 8642 unless PORT names another.
"""
import http.server, json, os, subprocess, sys, threading, urllib.parse

TIMES = [
    f"2026-11-{day:02}T{hour:02}:{minute:02}:00Z"
    for day in (1, 2, 3) for hour in range(24) for minute in (0, 15, 30, 45)
]

# Each link's latitude, and the times at which it doesn't read -40 dBm. Hill and vale share a shower,
# ford loses its signal in a later one, and mill has a lone dip.
LINKS = {
    "hill": (50.00, {"2026-11-03T01:15:00Z": -76}),
    "vale": (50.01, {"2026-11-03T01:15:00Z": -48}),
    "ford": (50.02, {"2026-11-03T06:00:00Z": -60, "2026-11-03T06:15:00Z": None}),
    "mill": (50.03, {"2026-11-02T12:00:00Z": -90}),
}

def answer(path, query):
    if path == "/limit":
        return {"requests": 100, "window_seconds": 1}
    if path == "/links":
        return {"items": [
            {"id": name, "a": {"lat": lat, "lon": 8}, "b": {"lat": lat, "lon": 8.02}, "margin_db": 30}
            for name, (lat, _) in LINKS.items() if query["region"] == "north"
        ]}
    _, dips = LINKS[query["link"]]
    times = [at for at in TIMES if query["from"][:19] <= at[:19] < query["to"][:19]]
    return {"items": [{"at": at, "dbm": dips.get(at, -40)} for at in times]}

class Api(http.server.BaseHTTPRequestHandler):
    def do_GET(self):
        url = urllib.parse.urlsplit(self.path)
        body = json.dumps(answer(url.path, dict(urllib.parse.parse_qsl(url.query)))).encode()
        self.send_response(200)
        self.send_header("Content-Length", len(body))
        self.end_headers()
        self.wfile.write(body)

    def log_message(self, *_):
        pass

if len(sys.argv) < 2:
    sys.exit("usage: with_sample_api.py COMMAND [ARGUMENT]...")

# The port is fixed, since a store only serves the address that filled it.
port = int(os.environ.get("PORT", 8642))
server = http.server.HTTPServer(("127.0.0.1", port), Api)
threading.Thread(target=server.serve_forever, daemon=True).start()

environment = {**os.environ, "NMS_URL": f"http://127.0.0.1:{port}"}
environment.pop("NMS_TOKEN", None)
sys.exit(subprocess.call(sys.argv[1:], env=environment))
