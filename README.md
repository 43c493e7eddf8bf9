# Fade Margin Audit

Pulls the received-level history of every link in a region from the network management API, and
flags the links whose fades were deeper than their planned margin. A fade only counts if a nearby
link faded at the same time, since a lone dip usually means hardware trouble and not rain. For
the same reason, a fade corroborates nothing if it's on a link with the same two ends, lasts for over
24 hours, or is no deeper than `--threshold`.

## Running it

`stet build` writes the program to tmp/main.

    export NMS_URL=https://nms.example/api
    export NMS_TOKEN=…    # a bearer token, if the API needs one. It's only sent by https, or to this machine
    tmp/main --region north --from 2026-11-01 --to 2026-11-02

```
Fade margin audit of north, 2026-11-01 to 2026-11-02, with neighbours within 10 km
Links: 4 audited, 1 flagged, 0 not audited
Fades past the margin: 1 flagged, 2 left out as no neighbour shared them

hill: 6.00 dB past its margin of 30.00 dB
  clear sky -40.00 dBm, 1 fade flagged
  36.00 dB, 2026-11-02T01:15:00Z to 2026-11-02T01:15:00Z
    shared by vale, 1.113 km away: 8.00 dB, 2026-11-02T01:15:00Z to 2026-11-02T01:15:00Z
```

Both days are included, and are in UTC. Progress and waits go to standard error.

| Option | Default | Meaning |
|-|-|-|
| `--link ID` | every link | Audit only this link. Repeat it to choose several |
| `--radius KM` | 10 | How near a neighbour has to be, from the middle of one path to the middle of the other |
| `--threshold DB` | 3 | A fade is a run of samples that are more than this below the link's median level, or more than its margin if that's less |
| `--max-gap TIME` | 30m | A longer time between samples ends a fade, and a neighbour can share one for this long after its last sample, until the next level. Set it above the polling interval |
| `--worst N` | 3 | How many events to list for each link |
| `--store DIR` | | A folder that keeps what's been fetched, for later runs. It's created if it's missing |
| `--offline` | | Audit from the store alone, with no requests |

The exit code is 0 if every link that was needed was audited, whether or not any was flagged. It's 1
if there's no report, 2 for a wrong option or setting or a store that's refused, and 3 if the report
names links that couldn't be audited.

### Choosing links

    tmp/main --region north --from 2026-11-01 --to 2026-11-02 --link hill

```
Fade margin audit of 1 link in north, 2026-11-01 to 2026-11-02, with neighbours within 10 km
Links: 1 audited, 1 flagged, 0 not audited
Fades past the margin: 1 flagged, 0 left out as no neighbour shared them

hill: 6.00 dB past its margin of 30.00 dB
  clear sky -40.00 dBm, 1 fade flagged
  36.00 dB, 2026-11-02T01:15:00Z to 2026-11-02T01:15:00Z
    shared by vale, 1.113 km away: 8.00 dB, 2026-11-02T01:15:00Z to 2026-11-02T01:15:00Z
```

A chosen link gets the verdict that an audit of the whole region would give it. The run fetches the
chosen links' levels, and then the neighbours' of those that have a fade past their margin. It works
with all the other options.

The totals, the flagged links and the links to check by hand are for the chosen links alone. If a
neighbour is needed and can't be audited, it's named among the links that weren't, and the exit code
is 3, since it may have shared a fade that was left out. That includes one whose two ends are usable
though the rest of its entry isn't, and its levels aren't asked for.

An id has to match exactly, including its case, and a comma is part of it. Write `--link=ID` if it
begins with a dash. If the region doesn't list an id, the run names each such id, asks for no levels
and exits 1.

### Links to check by hand

After the flagged links, and before any that weren't audited, the report may have this section:

```
Check by hand, as these may have faded deeper than they show:
  hill: 2 null readings in or near a fade, the first at 2026-11-01T01:15:00Z
  hill: 2 silences in or beside a fade, the first from 2026-11-03T01:00:00Z
  hill: levels on only 1 of 30 days
```

A receiver that loses its signal reports null. The first line counts each time in the span that has
a null and no level, and is inside one of the link's fades or at most `--max-gap` from its start or
end.

A link that's down may not answer its polls at all. The second line counts each silence that has a
faded level as the reading just before or after it. Each time with a level or a null is one reading,
and a link's interval is the median time between its readings, or the shorter of two middle ones. A
silence is a stretch of over one and a half intervals between two readings in a row, or between the
span's start or end and the nearest reading.

The third is for a link that has levels on fewer than half of the span's days.

Any chosen link that was audited can be named, flagged or not, in the API's order. It still
corroborates others, and the totals and the exit code are the same.

### Keeping histories

    tmp/main --region north --from 2026-11-01 --to 2026-11-30 --store season
    tmp/main --region north --from 2026-11-01 --to 2026-11-30 --store season --offline --radius 5

With `--store`, a run still fetches the limit and the region's links, so new margins and positions
apply. But it only asks for the days that the store lacks, and kept days serve any region, span and
options. A killed run loses only the query under way. Readings arrive late, so a day is only kept if
it ended at least 24 hours before the run began. **Later corrections to a kept day are only seen
after you delete the folder.**

`--offline` ignores NMS_URL and NMS_TOKEN, never waits, and uses the region's list as it was last
fetched whole. With no such list it exits 1. A link that lacks any day isn't audited:

```
  hill: the store lacks 2 of 8 days
```

- **Size.** A store takes about 11 bytes a reading, which is 630 MB for 5,000 links over 120 days of
  quarter hours. Its entries in the folder begin with `fade-audit`, and others are left alone.
  Neither the token nor NMS_URL is written.
- **Waits.** A run keeps any wait that an earlier one on its store announced. Unless that one
  finished over a window ago, it also stays quiet for up to a window first, and says why. Until it
  reads the limit itself, it goes by the window that the store learned, if that's over a minute.
- **An absurd wait** is kept like any other, even if it's for years. To clear it, stop the run and
  delete both `fade-audit.pace-1` and `fade-audit.pace-2` from the folder. The histories stay. The next
  run forgets the window too, and stays quiet for a minute, so let a longer window pass first.
- **Refusals.** A store is refused if it can't be used as a folder, another run is using it, or it
  was filled from a different NMS_URL, even if only the query differs. A killed run never leaves it
  locked.
- **Damage.** Whatever has been cut short, altered or removed counts as not kept. If a write fails,
  the run warns once and finishes the audit.

## Limits

*Verdicts*
- A link that's faded for over half of the span looks too shallow, since its baseline is its median.
  So audit weeks, and not one wet day.
- A link that goes straight from clear sky to null or silence, and back, isn't named. Nor does that
  corroborate a neighbour's fade, which can then be left out as a lone dip.
- A null only counts if it's within `--max-gap` of a fade, even if it's the very next poll. So a link
  that's polled hourly can lose its signal after a faded level and not be named at the default of 30m.
- A lasting drop can pass for rain if it's cut into pieces of 24 hours or less: by the span's start or
  end, by missed polls, or by polling that's slower than `--max-gap`.
- A long, shallow drop swallows what happens in it. If it lasts over 24 hours, rain during it
  corroborates nothing. And a lone dip in it is flagged if a neighbour fades at any time in the drop.
- With `--link`, a neighbour isn't named to check by hand, even if it was silent on most days. A link
  whose ends can't be used is only named if it's chosen, since nothing says whose neighbour it is.

*Requests*
- Without a store, runs don't share the limit or their waits.
- After ten links in a row are lost, only the last listed one that needs a request is tried. If it's
  dead for good too, a dead site ends the audit on every run, and the rest are named as not asked for.
- A link that the store has whole breaks such a row. So with a partly filled store, a run may try each
  of the other links on a dead API, at 15 s each.
- An answer whose headers stall, with the connection still open, looks like no answer. The request is
  repeated a second after its minute's timeout, which may be during a longer wait.
- Over https, an answer with no length is refused unless the server ends TLS with a `close_notify`.
  The message names a setting that you can't change, so have the server send a length.
- Endless new cursors keep a run going.

*The store*
- A kept day isn't asked for again. So readings that come over a day late are never seen, and nor are
  those that the API once left out by mistake, until you delete the folder.
- If a link has several impossible levels, a store can change which of them the report names.
- The quiet between runs is a whole window, however few requests were sent. So a daily limit allows a
  store one run a day, apart from `--offline`.
- Until a run on the store has learned the limit, a window is taken to be a minute. So after a run
  whose request for the limit was refused, as with a wrong token, the next stays quiet for up to a
  minute, even if the published window is shorter.
- A run can't know of a wait that its store never recorded, as when the last run was killed before
  announcing it, or couldn't write at all. If that run both couldn't write and was killed, its
  requests may go uncounted too. So may a killed run's last, if it's still on its way to the API.
- Versions from before 2027-01-07 didn't record NMS_URL's query, so their stores count as filled from
  the address without one. Delete any that was filled with a query: it's refused for that address,
  and would give its readings for the plain one.
- On a network disk, a store's lock may only keep out runs on the same machine.

## The API that it expects

| GET | Answer |
|-|-|
| `/limit` | `{"requests": 600, "window_seconds": 60}` |
| `/links?region=NAME` | Pages of `{"id": "hill", "a": {"lat": 50, "lon": 8}, "b": {"lat": 50, "lon": 8.02}, "margin_db": 30}` |
| `/levels?link=ID&from=TIME&to=TIME` | Pages of `{"at": "2026-11-02T01:15:00Z", "dbm": -76.0}`, from `from` until just before `to` |

A page is `{"items": […], "next": "CURSOR"}`. The next one is asked for by adding `&cursor=CURSOR`,
and the last has no `next`. The API asks for a wait with a Retry-After header, or with status 429.
An answer whose headers can't be read is taken to ask for a minute, or a window if that's longer.
To fit another API, change src/api.stet.

## How far to trust it

**Proved**

*Requests*
- No request is sent during a wait that the run has recorded, and no such wait is ever shortened.
- Until a run has read the published limit, it asks for nothing else, and only once in a window.
  That's at least a minute, and at least the window that it took over from its store.
- Once a run has read the published limit, it only sends a request if the window has room for it.
  Each of its requests counts from when it ended, including those for the limit.
- A Retry-After of whole seconds, up to a billion, is recorded in full. One that can't be read, and
  has no comma, is recorded as at least a minute, and at least a window. So is the wait for an answer
  that began but whose headers can't be read. A 429 always gets a wait.
- A request is only repeated after at least a second of quiet.

*Histories*
- A query's answer is only used if each of its pages, up to the last, came whole and with status 200.
- A history is only used if every day of the span was kept or fetched. Unless the API's readings
  have changed since, it's the one that a single query would give.
- It has just that link's readings in the span: the lowest level for each time, or a null if the time
  has only nulls.
- No link's history is fetched twice in a run.
- Each chosen link is either audited, once and by its own history, or named in the report as not
  audited. If any is named, the exit code isn't 0. Without `--link`, every listed link is chosen.
- If a chosen link has a fade past its margin, each neighbour that could corroborate it is audited or
  named too, if the neighbour's two ends could be read from its entry.
- No other link's levels are asked for, and leaving those out changes no flagged fade.
- No levels are asked for if the region's list lacks an id that was given.

*The store*

These assume that the `--store` folder is opened with the current time and passed to the rest of the
run, which is only tested.
- Each query is for a whole, unbroken stretch of days that the store lacks, and a link has no more
  after one has failed.
- Nothing is saved under a link's id but what was already kept there and its own whole queries, cut
  to the days that ended at least 24 hours before the store was opened. A link's file reads back as
  it was written.
- An offline run makes no request.
- A run tries to save each wait before it announces it.
- Before its first request, a run looks for the last run's record, and takes over what's left of its
  wait, and its window if it asked the same API. Working out how much is left is only tested.

*Fades*
- The baseline is the median of the link's samples.
- A fade's start, end and depth come from the link's own samples. It has only faded samples, and
  every faded sample is in exactly one fade, even if it's within the margin. Two faded samples in a
  row are in the same fade unless they're more than `--max-gap` apart.
- For sharing, a fade runs on until just before the link's next level or `--max-gap` after its last
  sample, whichever comes first.

*Links to check by hand*
- A chosen link that was audited has a line in the report if it has a null in or near a fade, a
  silence in or beside one, or levels on fewer than half of the span's days. The counts, and the
  times of the first null and silence, are worked out by those rules. How the line words them is only
  tested.

*Findings*
- A chosen link's fade is flagged if, and only if, it's deeper than the margin and a neighbour that
  was audited shared it. A neighbour is another link within the radius, without the same two ends. Its
  fade has to overlap, be deeper than `--threshold` and last for 24 hours at most.
- Each chosen link with such a fade is flagged once, and no other link is. It comes with the number
  of its flagged fades, and the `--worst` deepest of them, in order.
- Each of those fades names all the neighbours that shared it and no others, nearest first, each with
  the deepest of its fades that qualify.
- The audit uses the region, the days, `--link`, `--radius`, `--threshold`, `--max-gap` and `--worst`
  as they were read from the command line.

**Where the proofs stop**
- Until a run has read the limit for itself, they only know of a minute or the store's window. So if
  the real window is longer than both, the request for the limit can be repeated too soon.
- They're about the times on our own clock. That the API sees no request over its limit or during a
  wait also needs each request to reach it before we count it as ended. That's tested against
  scripted, simulated and real servers.
- They take the HTTP client's word for an answer's headers, and for whether it began and came whole.
  That a wait survives damaged headers or a damaged body is tested, and Limits has the case in which
  one is still missed.
- They're about one run. That the next one finds what this one saved, and so that runs together keep
  the limit and the waits, is tested with kills, power cuts, failing disks and jumps in the date.
- They don't say that a request is ever sent, or that a good answer is accepted. A program that
  named every link as not audited would pass them, so that's tested too.
- They start from the decoded answers, and end at the findings. Of the report's text, they only
  cover that there are lines for the links that weren't audited, and for those to check by hand.

**Only tested**
- The addresses that are asked for, putting a body together, undoing gzip, decoding the JSON,
  rounding levels, and taking a link's margin, ends and position from its entry.
- A Retry-After that's a date, a fraction or a list, which ones can't be read, and that such a wait
  lasts a published window if it came with the limit.
- How long a bare 429 waits, which failures are retried, trying the last link after ten are lost,
  giving up, and keeping the API's order.
- That each query is saved, and the order of a link's queries. Noticing damage, the three refusals,
  the one warning, and what an offline run says that a link lacks.
- The window of quiet after an earlier run.
- Judging kept links after the API is given up, and their place in a row of lost links.
- That chosen links are fetched before neighbours, that only chosen links are counted or named to
  check by hand, and how empty and unlisted ids are reported.
- Turning latitudes and longitudes into distances.
- How far a link is said to be past its margin, which is what the links are ranked by, and how ties
  between links or neighbours are broken.
- The rest of the report's text, including its totals, and which nonzero exit code is given. The
  whole report is compared with a simple model's, on generated regions, options and choices of links.

**Checked as it runs**
- The pacer's window still has room for a request when it's counted, and a position is on the earth.
  The program panics if either is false.

With a local server that allowed 500 requests a second, 5,000 links with 120 days of quarter-hour
samples (58 million in all) took 41 s and 23 MB. Filling a store took about as long, and an offline
audit of it took 2 s and 22 MB, with its files still in the system's cache. Auditing two of
those links, of which one needed 49 neighbours, took under a second from the server.
