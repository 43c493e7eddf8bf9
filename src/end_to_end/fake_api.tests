// A fake of the management API.
import json
import time
import server/scenarios { FakeResponse, PeerRequest, Peers }
import ./fake_links { FakeLink, dry_hops, north_links, rainy_pair }

// If it throttles, it asks for a wait at every fifth request. It checks the two rules about
// requests at each one. It's also served under /api, and the network "lab" has no fades.
pub shared type FakeApi {
  pub links: List<FakeLink> = north_links,
  pub requests: Int = 3,
  pub window: Duration = 10s,
  pub throttles: Bool = true,
  pub page_size: Int? = none,
  // The next request for this link or path gets a wait, in seconds.
  pub wait_at: (Text, Int)? = none,
  pub refusals: List<FakeResponse> = [],  // The answers to the next requests for `refused_path`.
  pub refused_path: Text = "limit",
  pub loses_later_pages_of: Text? = none,
  pub arrivals: List<MonotonicTime> = [],
  pub fetched: List<Text> = [],  // The link of each request for levels that wasn't throttled.
  // The link and the days of each of those that was for a first page.
  pub queries: List<Text> = [],
  pub quiet_until: MonotonicTime = MonotonicTime.distant_past(),
}

pub FakeApi is Peers {
  fn respond(edit self, request: PeerRequest) -> FakeResponse {
    now = Clock.monotonic()  // A simulation may set the date back.
    @arrivals.push(now)
    expect @arrivals.count(at => now - at < @window) <= @requests
    expect now >= @quiet_until
    if request.route[1] == @refused_path and not @refusals.is_empty() { return @refusals.remove(0) }
    if @throttles and @arrivals.size % 5 == 0 {
      @quiet_until = now + 25s
      return FakeResponse { status: 429, headers: [("retry-after", "25")] }
    }

    if @wait_at is some((target, seconds))
        and target == (request.query.get("link") else request.route[1]) {
      @quiet_until = now + 1s * seconds
      answer = FakeResponse { status: 429, headers: [("retry-after", "{seconds}")] }
      @wait_at = none
      return answer
    }

    if request.header("authorization") != "Bearer placeholder-token" {
      return FakeResponse { status: 401 }
    }

    match request.route.filter(part => part != "api") {
      ["GET", "limit"] => FakeResponse {
        body: "\{\"requests\":{@requests},\"window_seconds\":{@window.seconds()}\}",
      }
      ["GET", "links"] => links_page(@links, request)
      ["GET", "levels"] => {
        @fetched.push(request.query["link"])
        if not request.query.has("cursor") { @queries.push(query_of(request)) }
        if request.query.has("cursor") and @loses_later_pages_of == request.query["link"] {
          return FakeResponse { status: 404 }
        }

        if request.query.get("network") == "lab" { return levels_page(dry_hops(), request) }
        levels_page(@links, request, @page_size)
      }
      else => FakeResponse { status: 404 }
    }
  }
}

pub fn quick_api(links: List<FakeLink> = rainy_pair()) -> FakeApi {
  FakeApi { links, requests: 100, window: 5s, throttles: false }
}

// ## Pages

// As in "hill 11-01 11-03", where the second day is the first that isn't asked for.
fn query_of(request: PeerRequest) -> Text {
  days = ["from", "to"].map(name => request.query[name].trim_suffix("T00:00:00.000Z")[5..])
  "{request.query["link"]} {days.join(" ")}"
}

fn page_of(items: [Text], size: Int, request: PeerRequest) -> FakeResponse {
  first = request.query.get("cursor")?.to_int() else 0
  next = if first + size < items.size { "\"{first + size}\"" } else { "null" }
  FakeResponse {
    body: "\{\"items\":[{items[first..].first_items(size).join(",")}],\"next\":{next}\}",
  }
}

pub fn links_page(links: [FakeLink], request: PeerRequest) -> FakeResponse {
  if request.query.get("region") != "north" { return page_of([], 3, request) }
  entries = links.map(link => {
    a = "\{\"lat\":{link.lat},\"lon\":{link.lons.0}\}"
    b = "\{\"lat\":{link.lat},\"lon\":{link.lons.1}\}"
    fields = match link.flaw {
      none => "\"a\":{a},\"b\":{b},\"margin_db\":{link.margin}"
      some(:null_margin) => "\"a\":{a},\"b\":{b},\"margin_db\":null"
      some(:no_margin) => "\"a\":{a},\"b\":{b}"
      some(:worded_margin) => "\"margin_db\":\"{link.margin} dB\",\"a\":{a},\"b\":{b}"
      some(:no_a) => "\"b\":{b},\"margin_db\":{link.margin}"
    }

    "\{\"id\":{json.quote(link.name)},{fields}\}"
  })

  page_of(entries, 3, request)
}

pub fn levels_page(links: [FakeLink], request: PeerRequest, size: Int? = none) -> FakeResponse {
  link = links.first_where(each => each.name == request.query["link"])
    else return FakeResponse { status: 404 }
  from = time.parse(request.query["from"]) else return FakeResponse { status: 400 }
  to = time.parse(request.query["to"]) else return FakeResponse { status: 400 }
  if link.status != 200 and (link.fails_after else from) < to {
    return FakeResponse { status: link.status }
  }

  readings = link.readings.filter(reading => from <= reading.at < to).map(reading => {
    dbm = if reading.drop is some(drop) { "{-40 - drop}" } else { "null" }
    "\{\"at\":\"{reading.at}\",\"dbm\":{dbm}\}"
  })

  // A long history has longer pages, so that it doesn't slow its test down.
  page_of(readings, size else max(8, readings.size / 3), request)
}

// ## Refusals

pub fn too_many(retry_after: Str?) -> FakeResponse {
  value = retry_after else return FakeResponse { status: 429 }
  FakeResponse { status: 429, headers: [("retry-after", value)] }
}

fn contradictory(headers: List<(Text, Text)>) -> FakeResponse {
  FakeResponse { status: 429, headers: too_many("30").headers + headers }
}

pub const two_lengths = contradictory([("content-length", "0"), ("content-length", "2")])

pub const chunked_twice =
  contradictory(List.filled(2, (Text("transfer-encoding"), Text("chunked"))))
