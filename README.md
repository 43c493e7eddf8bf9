# Fade Margin Audit

Pulls the received-level history of every link in a region from the network management API, and
flags the links whose fades were deeper than their planned margin. A fade only counts if a nearby
link faded at the same time, since a lone dip usually means hardware trouble and not rain.

## Running it

`stet build` writes the program to tmp/main.

    export NMS_URL=https://nms.example/api
    export NMS_TOKEN=…    # a bearer token, if the API needs one. It's only sent by https, or to this machine
    tmp/main --region north --from 2026-11-01 --to 2026-11-02

```
Fade margin audit of north, 2026-11-01 to 2026-11-02, with neighbours within 10 km
Links: 4 audited, 1 flagged, 0 not audited
Fades past the margin: 1 flagged, 2 left out as no neighbour shared them

hill: 6.00 dB past its margin of 30.00 dB
  clear sky -40.00 dBm, 1 fade flagged
  36.00 dB, 2026-11-02T01:15:00Z to 2026-11-02T01:15:00Z
    shared by vale, 1.113 km away: 8.00 dB, 2026-11-02T01:15:00Z to 2026-11-02T01:15:00Z
```

Both days are included, and are in UTC. Progress and waits go to standard error.

| Option | Default | Meaning |
|-|-|-|
| `--radius KM` | 10 | How near a neighbour has to be, from the middle of one path to the middle of the other |
| `--threshold DB` | 3 | A fade is a run of samples that are more than this below the link's median level |
| `--max-gap TIME` | 30m | A longer silence between samples ends a fade. Set it above the polling interval |
| `--worst N` | 3 | How many events to list for each link |

The exit code is 0 if every link was audited, whether or not any was flagged. It's 1 if there's no
report, 2 for a wrong option or setting, and 3 if the report names links that couldn't be audited.

## The API that it expects

| GET | Answer |
|-|-|
| `/limit` | `{"requests": 600, "window_seconds": 60}` |
| `/links?region=NAME` | Pages of `{"id": "hill", "a": {"lat": 50, "lon": 8}, "b": {"lat": 50, "lon": 8.02}, "margin_db": 30}` |
| `/levels?link=ID&from=TIME&to=TIME` | Pages of `{"at": "2026-11-02T01:15:00Z", "dbm": -76.0}`, from `from` until just before `to` |

A page is `{"items": […], "next": "CURSOR"}`. The next one is asked for by adding `&cursor=CURSOR`,
and the last has no `next`. The API asks for a wait with a Retry-After header, or with status 429.
To fit another API, change src/api.stet.

## How far to trust it

**Proved**
- A fade's start, end and depth come from the link's own samples. No sample is in two fades, and
  every sample that's further below the baseline than the margin is in one.
- A fade is flagged if, and only if, it's deeper than the margin and another link within the radius
  has an overlapping fade. Every link with such a fade is among the findings, and each event in them
  names at least one neighbour, and only neighbours that shared it.
- Each listed link ends up either audited or among those that weren't.
- Every request goes through one function, which sends it only when the pacer allows, and then has
  the pacer count it and record any wait. The pacer allows none during a recorded wait, or while the
  requests that it has counted fill the window, given a clock that doesn't go back.

**Only tested**
- That the API itself sees no request over its limit or during a wait. That includes reading the
  limit and the waits, and is tested against scripted, simulated and real servers.
- Reading the API's answers, retrying, and leaving out a history that's incomplete.
- That the baseline is the median, that one fade isn't split in two, and turning latitudes and
  longitudes into distances.
- Which events are the worst, the order of the report, its counts and its wording.

With a local server that allowed 500 requests a second, 5,000 links with 120 days of quarter-hour
samples (58 million in all) took 41 s and 23 MB.
