# Fade Margin Audit

This command tells a transmission planner which microwave links faded deeper in the rain than they
were designed to survive. It fetches the received levels of a region's links from the network
management API, within that API's request limit, and compares each fade with the link's planned
margin. A fade only counts if a nearby link faded at the same time, since a lone dip usually means
hardware trouble and not rain.

## Try it

These commands build the program and audit a small sample API, which needs only Python 3.

```sh
stet build
python3 example/with_sample_api.py tmp/main --region north --from 2026-11-01 --to 2026-11-03
```

```text
Fade margin audit of north, 2026-11-01 to 2026-11-03, with neighbours within 10 km
Links: 4 audited, 1 flagged, 0 not audited
Fades past the margin: 1 flagged, 1 left out as no neighbour shared them

hill: 6.00 dB past its margin of 30.00 dB
  clear sky -40.00 dBm, 1 fade flagged
  36.00 dB, 2026-11-03T01:15:00Z to 2026-11-03T01:15:00Z
    shared by vale, 1.113 km away: 8.00 dB, 2026-11-03T01:15:00Z to 2026-11-03T01:15:00Z

Check by hand, as these may have faded deeper than they show:
  ford: 1 null reading in or near a fade, the first at 2026-11-03T06:15:00Z
```

Here `hill` is flagged because it fell 36 dB while `vale` was fading too. A third link had a deeper
dip, but nobody shared it. `ford` lost its signal in a fade, so nobody knows how deep that one went.

## Auditing your own network

Set `NMS_URL` to your API's address, and run `tmp/main` with the same three options. If the API
needs a bearer token, put it in `NMS_TOKEN`, which is only sent by https or to this machine. Both
days are included, and are in UTC. Progress and waits go to standard error.

| Option | Default | Meaning |
|-|-|-|
| `--link ID` | every link | Audits only this link. Repeat it to choose several. |
| `--radius KM` | 10 | A neighbour has to be this near, from the middle of one path to the middle of the other. |
| `--threshold DB` | 3 | A fade is a run of samples that are more than this below the link's median level, or more than its margin if that's less. |
| `--max-gap TIME` | 30m | A longer time between samples ends a fade. Set it above the polling interval. |
| `--worst N` | 3 | Lists this many fades for each link. |
| `--store DIR` | | Keeps what's been fetched in this folder, which is created if it's missing. |
| `--offline` | | Audits from the store alone, with no requests. |

The exit code is 0 if every link that was needed was audited, whether or not any was flagged. It's 1
if there's no report, 2 for a wrong option or setting or a store that's refused, and 3 if the report
ends by naming links that couldn't be audited.

**Links to check by hand.** The report names an audited link, flagged or not, for three reasons.
They don't change its verdict, the totals or the exit code.
- It reported null, as a receiver does when it loses its signal, in a fade or within `--max-gap` of
  one.
- It has a silence just before or after a faded level. A silence is a stretch with no readings that
  lasts over one and a half of the link's usual polling intervals.
- It has levels on fewer than half of the span's days.

**Choosing links.** With `--link`, the report is about the chosen links alone, and each gets the
verdict that a whole audit would give it. The run fetches those links, and then the neighbours of
any that has a fade past its margin. If such a neighbour can't be audited, it's named and the exit
code is 3. An id has to match exactly, and one that begins with a dash is written `--link=ID`. If
the region doesn't list an id, the run names it and exits 1.

**Keeping histories.** With `--store`, a run only asks for the days that the store lacks, and a
killed run loses only the query under way. It still fetches the region's links, so new margins
apply. With `--offline` it uses the list that was last fetched, and a link that lacks any day isn't
audited.

```sh
python3 example/with_sample_api.py tmp/main --region north --from 2026-11-01 --to 2026-11-03 \
  --store tmp/season
tmp/main --region north --from 2026-11-01 --to 2026-11-03 --store tmp/season --offline --radius 1
```

A store is refused if it can't be used as a folder, another run is using it, or it was filled from a
different `NMS_URL`. Whatever is damaged in it counts as not kept, and if a write fails, the run
warns once and finishes the audit. A run may begin by staying quiet, and saying why, so that the
runs on one store keep to the limit and the waits together.

**Clearing an absurd wait.** A store keeps any wait that the API asked for, even if it's for years.
To clear one, stop the run and delete both `fade-audit.pace-1` and `fade-audit.pace-2` from the
folder. The histories stay. The next run forgets the limit's window too, and stays quiet for a
minute, so let a longer window pass first.

**Time and space.** With a local server that allowed 500 requests a second, 5,000 links over 120
days of quarter hours took 41 s and 23 MB of memory. Their store took 630 MB, and an offline audit
of it 2 s.

## The API that it expects

| GET | Answer |
|-|-|
| `/limit` | `{"requests": 600, "window_seconds": 60}` |
| `/links?region=NAME` | Pages of `{"id": "hill", "a": {"lat": 50, "lon": 8}, "b": {"lat": 50, "lon": 8.02}, "margin_db": 30}` |
| `/levels?link=ID&from=TIME&to=TIME` | Pages of `{"at": "2026-11-02T01:15:00Z", "dbm": -76.0}`, from `from` until just before `to` |

A page is `{"items": […], "next": "CURSOR"}`. The next one is asked for by adding `&cursor=CURSOR`,
and the last has no `next`. The API asks for a wait with a Retry-After header, or with status 429.
To fit another API, change src/api.stet.

## Limits

*Verdicts*
- A link that's faded for over half of the span looks too shallow, since its baseline is its median.
  So audit weeks, and not one wet day.
- A link that goes straight from clear sky to null or silence, and back, isn't named. Nor does that
  corroborate a neighbour's fade, which can then be left out as a lone dip.
- A null only counts if it's within `--max-gap` of a fade, even if it's the very next poll. So a
  link that's polled hourly can lose its signal after a faded level and not be named at the default
  of 30m.
- A lasting drop can pass for rain if it's cut into pieces of 24 hours or less: by the span's start
  or end, by missed polls, or by polling that's slower than `--max-gap`.
- A long, shallow drop swallows what happens in it. If it lasts over 24 hours, rain during it
  corroborates nothing. And a lone dip in it is flagged if a neighbour fades at any time in the
  drop.
- With `--link`, a neighbour isn't named to check by hand, even if it was silent on most days. A
  link whose ends can't be used is only named if it's chosen, since nothing says whose neighbour it
  is.

*Requests*
- Without a store, runs don't share the limit or their waits.
- After ten links in a row are lost, only the last listed one that needs a request is tried. If it's
  dead for good too, a dead site ends the audit on every run, and the rest are named as not asked
  for.
- A link that the store has whole breaks such a row. So with a partly filled store, a run may try
  each of the other links on a dead API, at 15 s each.
- A request that times out is retried like one with no answer, a second after its minute is up. An
  answer whose headers stall looks just the same, so the retry may come during a longer wait.
- If the real window is longer than both a minute and the one that the store has learned, the
  request for the limit can be repeated too soon.
- Over https, an answer with no length is refused unless the server ends TLS with a `close_notify`.
  The message names a setting that you can't change, so have the server send a length.
- A run goes on for as long as the API keeps giving it new cursors.

*The store*
- A day is only kept if it ended at least 24 hours before the run began, and then it isn't asked for
  again. So later readings and corrections, and those that the API once left out by mistake, are
  never seen until you delete the folder.
- If a link has several impossible levels, a store can change which of them the report names.
- The quiet between runs is a whole window, however few requests were sent. So a daily limit allows
  a store one run a day, apart from `--offline`.
- Until a run on the store has learned the limit, a window is taken to be a minute. So after a run
  whose request for the limit was refused, as with a wrong token, the next stays quiet for up to a
  minute, even if the published window is shorter.
- A run can't know of a wait that its store never recorded, as when the last run was killed before
  announcing it, or couldn't write at all. If that run both couldn't write and was killed, its
  requests may go uncounted too. So may a killed run's last, if it's still on its way to the API.
- Versions from before 2027-01-07 didn't record NMS_URL's query, so their stores count as filled
  from the address without one. Delete any that was filled with a query: it's refused for that
  address, and would give its readings for the plain one.
- On a network disk, a store's lock may only keep out runs on the same machine.

## What is proved

The compiler proves these for every input.

*Requests*
- No request is sent during a wait that the run has recorded, and no such wait is ever shortened.
- Until a run has read the published limit, it asks for nothing else, and only once in a minute, or
  in the window that it took over from its store if that's longer. After that, it only sends a
  request if the window has room for it. Each request counts from when it ended.
- A Retry-After of whole seconds, up to a billion, is recorded in full, and a 429 always gets a
  wait. Unreadable headers, or an unreadable Retry-After with no comma, get at least a minute and a
  window.
- A request is only repeated after at least a second of quiet.

*Links*
- Each chosen link is either audited, once and by its own history, or named as not audited. If it
  has a fade past its margin, so is each neighbour that could corroborate it and whose two ends
  could be read. If any link is named, the exit code isn't 0.
- No other link's levels are asked for, and leaving those out changes no flagged fade. No history is
  fetched twice in a run, and none at all if the region lacks an id that was given.
- A history is only used if every day of the span was kept or fetched, and every page came whole.
  Unless the API's readings have changed, it's the one that a single query would give.

*Fades and findings*
- A link's clear-sky level is the median of its samples. A fade's start, end and depth come from
  those samples, and every faded sample is in exactly one fade. Two in a row are in the same fade
  unless they're more than `--max-gap` apart.
- A chosen link's fade is flagged if, and only if, it's deeper than the margin and an audited
  neighbour shared it. A neighbour is another link within the radius, without the same two ends. Its
  fade has to overlap, be deeper than `--threshold` and last for 24 hours at most. For this, a fade
  runs on until just before the link's next level or `--max-gap` after its last sample, whichever
  comes first.
- Each chosen link with such a fade is flagged once, and no other link is. It comes with the number
  of those fades and the `--worst` deepest, in order. Each of those names just the neighbours that
  shared it, nearest first, with the deepest of their fades that qualify.
- An audited chosen link has a line in the report for each reason to check it by hand. The counts
  and times are worked out correctly, but how the line words them is only tested.
- The audit uses the region, days, links and four numeric options that were read from the command
  line.

*The store,* if it's opened with the current time and passed to the rest of the run
- Each query is for a whole, unbroken stretch of days that the store lacks, and a link has no more
  after one has failed. An offline run makes no request.
- Nothing is saved for a link but what was already kept and its own whole queries, cut to the days
  that ended at least 24 hours before the store was opened. A link's file reads back as it was
  written.
- A run tries to save each wait before it announces it. Before its first request, it takes over
  what's left of the last run's recorded wait, and its window if it asked the same API.

Two things are checked on every call instead, and the program panics if either is false: that the
window still has room for a request when it's counted, and that a position is on the earth.

## What is only tested

- The proofs go by our own clock, and take the HTTP client's word for what arrived. Tests against
  scripted, simulated and real servers show that the API itself sees no request over its limit or
  during a wait, even if its answers are damaged.
- The proofs are about one run. Tests with kills, power cuts, failing disks and jumps in the date
  show that the next run finds what this one saved, works out what's left of a wait, and stays quiet
  for a window. Opening the store with the current time and passing it to the rest of the run is
  only tested. So are its refusals, noticing damage and its one warning.
- A program that named every link as not audited would pass the proofs. Tests show that requests are
  sent to the right addresses, that good answers are unzipped, decoded, rounded and saved, and that
  positions give the right distances.
- Tests cover a Retry-After that's a date, a fraction or a list, and how long a bare 429 waits. They
  also cover which failures are retried, when the API is given up, and the order in which links and
  days are fetched.
- The report's wording, its totals, the ranking of links and the order of ties are only tested, by
  comparing whole reports with a simple model's on generated regions. Tests also show that only
  chosen links are counted or named to check by hand, and that each failure has the right exit code.
