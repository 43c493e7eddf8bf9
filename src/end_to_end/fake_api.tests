// A fake of the management API.
import json
import time
import server/scenarios { FakeResponse, PeerRequest, Peers }
import ./fake_links { FakeLink, north_links, rainy_pair }

// It checks the two rules about requests at each one, and is also served under /api. Unless it's
// given other objections, it asks for a wait at every fifth request.
pub shared type FakeApi {
  pub links: List<FakeLink> = north_links,
  pub requests: Int = 3,
  pub window: Duration = 10s,
  pub objections: List<Objection> = [too_many(:every_fifth, "25")],
  pub page_size: Int? = none,
  pub loses_later_pages_of: Text? = none,
  pub arrivals: List<MonotonicTime> = [],
  pub fetched: List<Text> = [],  // The link of each request for levels that was served.
  pub queries: List<Text> = [],  // The link and the days of each first page that was served.
  pub quiet_until: MonotonicTime = MonotonicTime.distant_past(),
  pub objected_to: List<Size> = [],  // Positions in `arrivals`.
}

// It has a generous limit, and asks for no waits.
pub fn quick_api(links: List<FakeLink> = rainy_pair()) -> FakeApi {
  FakeApi { links, requests: 100, window: 5s, objections: [] }
}

pub FakeApi is Peers {
  fn respond(edit self, request: PeerRequest) -> FakeResponse {
    now = Clock.monotonic()  // A simulation may set the date back.
    @arrivals.push(now)
    expect @arrivals.count(at => now - at < @window) <= @requests
    expect now >= @quiet_until

    objection = @object_to(request, now) else return @serve(request)
    usual = if objection.status == 200 { @serve(request) } else { FakeResponse {} }
    FakeResponse { ..usual, status: objection.status, headers: objection.headers }
  }
}

fn route_of(request: PeerRequest) -> List<Text> { request.route.filter(part => part != "api") }

fn FakeApi.serve(edit self, request: PeerRequest) -> FakeResponse {
  if request.header("authorization") != "Bearer placeholder-token" {
    return FakeResponse { status: 401 }
  }

  match route_of(request) {
    ["GET", "limit"] => FakeResponse {
      body: "\{\"requests\":{@requests},\"window_seconds\":{@window.seconds()}\}",
    }
    ["GET", "links"] => links_page(@links, request)
    ["GET", "levels"] => {
      @fetched.push(request.query["link"])
      if not request.query.has("cursor") { @queries.push(query_of(request)) }
      if request.query.has("cursor") and @loses_later_pages_of == request.query["link"] {
        return FakeResponse { status: 404 }
      }

      levels_page(@links, request, @page_size)
    }
    else => FakeResponse { status: 404 }
  }
}

// ## Asking for a wait

// A status and headers that some requests get in place of the usual ones.
pub data Objection { to: Requests, status: Int = 429, headers: List<(Text, Text)> = [] }

// A target is a path, such as "limit", or the id of a link whose levels are asked for.
pub type Requests =
  | every_fifth
  | next(target: Text)
  | all_for(target: Text, time: Duration)  // The time counts from the first of them.
  | all_until(target: Text, end: MonotonicTime)

pub fn too_many(to: Requests, retry_after: Str?) -> Objection {
  value = retry_after else return Objection { to }
  Objection { to, headers: [("retry-after", value)] }
}

// Headers that contradict each other, for a 429 that asks for 30 seconds.
pub const two_lengths: List<(Text, Text)> = [
  ("retry-after", "30"),
  ("content-length", "0"),
  ("content-length", "2"),
]

pub const chunked_twice: List<(Text, Text)> = [
  ("retry-after", "30"),
  ("transfer-encoding", "chunked"),
  ("transfer-encoding", "chunked"),
]

fn is_for(request: PeerRequest, target: Str) -> Bool {
  route_of(request)[1] == target or request.query.get("link") == target
}

// Returns the first objection that applies, and holds later requests to the seconds that it names.
fn FakeApi.object_to(edit self, request: PeerRequest, now: MonotonicTime) -> Objection? {
  at = try @objections.find_where(objection => match objection.to {
    :every_fifth => @arrivals.size % 5 == 0
    :next(target) | :all_for(target, _) => is_for(request, target)
    :all_until(target, end) => is_for(request, target) and now < end
  })

  objection = @objections[at]
  match objection.to {
    :next(_) => _ = @objections.remove(at)
    :all_for(target, time) => @objections[at].to = :all_until(target, now + time)
    :every_fifth | :all_until(_, _) => {}
  }

  @objected_to.push(@arrivals.size - 1)
  for (name, value) in objection.headers {
    if name == "retry-after" and value.to_int() is some(seconds) {
      @quiet_until = now + 1s * seconds
    }
  }

  objection
}

// The whole seconds from each request that met an objection to the next request.
pub fn FakeApi.pauses(self) -> List<Int> {
  @objected_to.map(at => (@arrivals[at + 1] - @arrivals[at]).seconds())
}

// ## Pages

// As in "hill 11-01 11-03", where the second day is the first that isn't asked for.
fn query_of(request: PeerRequest) -> Text {
  days = ["from", "to"].map(name => request.query[name].trim_suffix("T00:00:00.000Z")[5..])
  "{request.query["link"]} {days.join(" ")}"
}

fn page_of(items: [Text], size: Int, request: PeerRequest) -> FakeResponse {
  first = request.query.get("cursor")?.to_int() else 0
  next = if first + size < items.size { "\"{first + size}\"" } else { "null" }
  FakeResponse {
    body: "\{\"items\":[{items[first..].first_items(size).join(",")}],\"next\":{next}\}",
  }
}

fn links_page(links: [FakeLink], request: PeerRequest) -> FakeResponse {
  if request.query.get("region") != "north" { return page_of([], 3, request) }
  entries = links.map(link => {
    a = "\{\"lat\":{link.lat},\"lon\":{link.lons.0}\}"
    b = "\{\"lat\":{link.lat},\"lon\":{link.lons.1}\}"
    fields = match link.flaw {
      none => "\"a\":{a},\"b\":{b},\"margin_db\":{link.margin}"
      some(:null_margin) => "\"a\":{a},\"b\":{b},\"margin_db\":null"
      some(:no_margin) => "\"a\":{a},\"b\":{b}"
      some(:worded_margin) => "\"margin_db\":\"{link.margin} dB\",\"a\":{a},\"b\":{b}"
      some(:no_a) => "\"b\":{b},\"margin_db\":{link.margin}"
    }

    "\{\"id\":{json.quote(link.name)},{fields}\}"
  })

  page_of(entries, 3, request)
}

fn levels_page(links: [FakeLink], request: PeerRequest, size: Int?) -> FakeResponse {
  link = links.first_where(each => each.name == request.query["link"])
    else return FakeResponse { status: 404 }
  from = time.parse(request.query["from"]) else return FakeResponse { status: 400 }
  to = time.parse(request.query["to"]) else return FakeResponse { status: 400 }
  if link.status != 200 and (link.fails_after else from) < to {
    return FakeResponse { status: link.status }
  }

  readings = link.readings.filter(reading => from <= reading.at < to).map(reading => {
    dbm = if reading.drop is some(drop) { "{-40 - drop}" } else { "null" }
    "\{\"at\":\"{reading.at}\",\"dbm\":{dbm}\}"
  })

  // A long history has longer pages, so that it doesn't slow its test down.
  page_of(readings, size else max(8, readings.size / 3), request)
}
