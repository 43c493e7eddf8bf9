#!/usr/bin/env python3
"""Runs the built program against a real HTTP server, for thousands of links.

The server checks the limit and its waits as each request arrives, and the report is compared with
the storms that were planted. A store that's filled across a kill has to give the same report, and
again offline. Chosen links have to get the same verdicts, from no more queries than they need.
For a longer run, pass the numbers of links and days.
"""
import datetime, http.server, json, os, pathlib, re, subprocess, sys, tempfile, threading, time
import urllib.parse

LINKS, DAYS = map(int, sys.argv[1:3]) if len(sys.argv) > 1 else (3000, 7)
LIMIT, PAGE = 500, 5000
FIRST_DAY = datetime.datetime(2026, 9, 1)
TIMES = [
    f"{FIRST_DAY + datetime.timedelta(minutes=15 * n):%Y-%m-%dT%H:%M:%SZ}" for n in range(DAYS * 96)
]
CLEAR = [f'{{"at":"{at}","dbm":{-40 - n % 7 / 10}}}' for n, at in enumerate(TIMES)]

# Links are in towns of 50, which are over 30 km apart. It rains daily on every town but each third.
# A town's first link fades past its margin in the rain, and its second has a lone dip every day.
# Its third loses its signal for an hour after each fade, and its fourth only reports on the first day.
# Its fifth can't be polled for an hour after each fade.
def is_wet(link):
    return link // 50 % 3 != 0

def entry(link):
    town, street = divmod(link, 50)
    lat, lon = 40 + town // 20 * 0.5 + street * 0.001, town % 20 * 0.5
    a, b = {"lat": lat, "lon": lon}, {"lat": lat, "lon": lon + 0.05}
    return json.dumps({"id": f"link-{link}", "a": a, "b": b, "margin_db": 30})

def readings(link):
    items = CLEAR.copy()
    for midnight in range(0, len(TIMES), 96):
        dips = {midnight + 10: -80 if link % 50 == 0 else -50} if is_wet(link) else {}
        if link % 50 == 1:
            dips[midnight + 50] = -95
        if link % 50 == 2 and is_wet(link):
            dips.update({midnight + n: "null" for n in range(11, 15)})
        if link % 50 == 4 and is_wet(link):
            dips.update({midnight + n: None for n in range(11, 15)})
        if link % 50 == 3 and midnight > 0:
            dips = {midnight + n: "null" for n in range(96)}
        for n, dbm in dips.items():
            items[n] = None if dbm is None else f'{{"at":"{TIMES[n]}","dbm":{dbm}}}'
    return list(filter(None, items))

arrivals, waits, queries = [], [], []

class Api(http.server.BaseHTTPRequestHandler):
    protocol_version = "HTTP/1.1"
    disable_nagle_algorithm = True

    def do_GET(self):
        arrivals.append(time.monotonic())
        url = urllib.parse.urlsplit(self.path)
        query = dict(urllib.parse.parse_qsl(url.query))
        if len(arrivals) % 1200 == 0:
            waits.append(time.monotonic())
            return self.reply(429, "", {"Retry-After": "1"})
        if url.path == "/limit":
            return self.reply(200, json.dumps({"requests": LIMIT, "window_seconds": 1}))
        if url.path == "/links":
            items = [entry(link) for link in range(LINKS)]
        else:
            items = readings(int(query["link"].removeprefix("link-")))
            if "cursor" not in query:
                queries.append(query["link"])
        first = int(query.get("cursor", 0))
        cursor = json.dumps(str(first + PAGE) if first + PAGE < len(items) else None)
        self.reply(200, f'{{"items":[{",".join(items[first:first + PAGE])}],"next":{cursor}}}')

    def reply(self, status, body, headers={}):
        self.send_response(status)
        for name, value in {**headers, "Content-Length": len(body)}.items():
            self.send_header(name, value)
        self.end_headers()
        self.wfile.write(body.encode())

    def log_message(self, *_):
        pass

server = http.server.ThreadingHTTPServer(("127.0.0.1", 0), Api)
threading.Thread(target=server.serve_forever, daemon=True).start()

last_day = FIRST_DAY + datetime.timedelta(days=DAYS - 1)
span = ["--from", f"{FIRST_DAY:%Y-%m-%d}", "--to", f"{last_day:%Y-%m-%d}"]
command = [os.environ["PROGRAM"], "--region", "all", *span]
environment = {**os.environ, "NMS_URL": f"http://127.0.0.1:{server.server_port}"}

def audit(label, *options, **variables):
    started = time.monotonic()
    with subprocess.Popen(
        [*command, *options], env={**environment, **variables}, stdout=subprocess.PIPE, text=True
    ) as run:
        report = run.stdout.read()
        _, status, usage = os.wait4(run.pid, 0)
    assert status == 0, (label, status)
    print(f"{label}: {time.monotonic() - started:.0f} s and {usage.ru_maxrss // 1024} MB")
    return report

print(f"{LINKS * len(TIMES):,} samples")
report = audit("with no store")

def choose(links):
    return [word for link in links for word in ("--link", f"link-{link}")]

# The offender needs its whole town, and the link in the next town has no fade past its margin.
time.sleep(1)  # Without a store, a run knows nothing of the one before.
queries.clear()
two_links = audit("two links", *choose([105, 50]))
assert queries == [f"link-{link}" for link in [50, 105, *range(51, 100)]], queries
head, finding = two_links.split("\n\n")
assert "Links: 2 audited, 1 flagged" in head and finding.startswith("link-50:") and finding in report

with tempfile.TemporaryDirectory() as folder:
    store = ["--store", f"{folder}/season"]
    time.sleep(1)  # The store knows nothing of the runs above.
    queries.clear()
    with subprocess.Popen([*command, *store], env=environment, stderr=subprocess.PIPE) as killed:
        assert any(b"asked for a wait" in line for line in killed.stderr)
        refused = subprocess.run([*command, *store], env=environment, capture_output=True)
        killed.kill()
    assert refused.returncode == 2 and b"another run is using it" in refused.stderr

    assert audit("filling a store after a kill", *store) == report
    assert LINKS <= len(queries) <= LINKS + 1, "a kill lost more than one query"

    requests = len(arrivals)
    assert audit("offline", *store, "--offline", NMS_URL="nonsense", NMS_TOKEN="\n") == report
    assert audit("two links offline", *store, "--offline", *choose([50, 105])) == two_links
    each_link = audit("each link by name", *store, "--offline", *choose(reversed(range(LINKS))))
    assert each_link == report.replace("audit of all", f"audit of {LINKS} links in all")

    unlisted = range(LINKS, 2 * LINKS)
    refused = subprocess.run(
        [*command, *store, "--offline", *choose([0, *unlisted])], capture_output=True, text=True
    )
    assert refused.returncode == 1 and refused.stdout == ""
    assert re.findall(r"link-(\d+)", refused.stderr) == [str(link) for link in unlisted]
    assert len(arrivals) == requests

    size = sum(path.stat().st_size for path in pathlib.Path(folder).rglob("*") if path.is_file())
    print(f"the store has {size / 1e6:.0f} MB")

assert all(later - at >= 1 for at, later in zip(arrivals, arrivals[LIMIT:])), "over the limit"
assert waits and not any(wait < at < wait + 1 for wait in waits for at in arrivals), "during a wait"

offenders = [link for link in range(0, LINKS, 50) if is_wet(link)]
flagged = sorted(int(link) for link in re.findall(r"^link-(\d+):", report, re.MULTILINE))
assert flagged == offenders, flagged
assert f"Links: {LINKS} audited, {len(offenders)} flagged, 0 not audited" in report
assert f"{len(offenders) * DAYS} flagged, {LINKS // 50 * DAYS} left out" in report
assert report.count("shared by") == len(offenders) * (49 + 48 + 48)

doubts = []
for link in range(LINKS):
    if link % 50 == 2 and is_wet(link):
        nulls = f"{2 * DAYS} null readings in or near a fade, the first at {TIMES[11]}"
        doubts.append(f"  link-{link}: {nulls}")
    if link % 50 == 3 and DAYS > 2:
        doubts.append(f"  link-{link}: levels on only 1 of {DAYS} days")
    if link % 50 == 4 and is_wet(link):
        silences = f"{DAYS} silence{'s' * (DAYS > 1)} in or beside a fade, the first from {TIMES[10]}"
        doubts.append(f"  link-{link}: {silences}")
assert report.partition("deeper than they show:\n")[2].splitlines() == doubts
