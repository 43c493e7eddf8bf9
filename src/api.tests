import web
import ./fades { History }
import ./histories
import ./places { Place }

pub fn connected() -> Connection {
  var connection = Connection.new(web.site("https://nms.example"), none)
  connection.set_limit(WindowLimit { n: 100, per: 1s })
  connection
}

fn answering(bodies: [Str]) -> web.FakeHttp {
  web.FakeHttp { replies: bodies.map(body => web.reply(200, body)) }
}

fn inventory_from(pages: [Str]) -> Inventory {
  var connection = connected()
  with Http = answering(pages) { Inventory.of(list(edit connection, "north")) }
}

const first_day = Span { start: Moment.epoch(), end: Moment.epoch() + 24h }

fn history(id: Str, span: Span) -> History {
  var connection = some(connected())
  histories.complete(edit connection, none, id, span, [])
}

fn levels_from(pages: [Str]) -> List<Level> {
  with Http = answering(pages) { history("a", first_day).samples.map(sample => sample.level) }
}

fn page(items: [Str], next: Str = "") -> Text {
  `{"items":[` + items.join(",") + `],"next":` + json.quote(next) + "}"
}

fn entry(id: Str, margin: Str, lat: Str = "50") -> Text {
  ends = `"a":{"lat":` + lat + `,"lon":8},"b":{"lat":50,"lon":8.1}`
  "\{\"id\":\"{id}\",{ends},\"margin_db\":{margin}\}"
}

fn reading(at: Str, dbm: Str) -> Text { "\{\"at\":\"{at}\",\"dbm\":{dbm}\}" }

test "the published limit is read, and one that allows nothing is refused" {
  var connection = connected()
  with Http =
      answering([`{"requests":600,"window_seconds":60}`, `{"requests":0,"window_seconds":1}`]) {
    expect adopt_limit(edit connection) == WindowLimit { n: 600, per: 1m }
    expect adopt_limit(edit connection) fails :unusable(_)
  }
}

test "every page is read, and a link that's listed twice counts once" {
  found = inventory_from([
    page([entry("a", "30.5"), entry("b", "20")], "2"),
    page([], "3"),
    page([entry("b", "21"), entry("c", "0")]),
  ])
  expect found.links.map(link => "{link.id} {link.margin}") == ["a 30.50", "b 20.00", "c 0.00"]
  expect places.distance(found.links[0].hop.place, Place.at(50.0, 8.05)) <= 0.005
}

test "a link with an impossible or missing plan is skipped, and the others aren't" {
  bad = each(entry("a", "-1"), entry("a", "null"), entry("a", "30", lat: "91"), Text(`{"id":"a"}`))
  found = inventory_from([page([bad, entry("b", "20")])])
  expect found.skipped.map(link => link.id) == ["a"] and found.links.map(link => link.id) == ["b"]
}

test "an entry with no id spoils the whole list, since its link couldn't be named" {
  expect inventory_from([page([entry("a", "30"), `{"margin_db":30}`])]) fails :unusable(_)
}

test "pages that go round in a circle are refused" {
  expect inventory_from([page([], "x"), page([], "y"), page([], "x")]) fails Failure.unusable(
    "the pages go round in a circle"
  )
}

test "an id or a cursor can't change the request" {
  var http = answering([page([], "p&q"), page([reading("1970-01-01T00:00:00Z", "-40")])])
  with Http = edit http { _ = history("../a&b c", first_day) }
  expect http.sent[1].url
    == "https://nms.example/levels?link=..%2Fa%26b%20c"
      + "&from=1970-01-01T00%3A00%3A00.000Z&to=1970-01-02T00%3A00%3A00.000Z&cursor=p%26q"
}

test "levels are rounded and put in order, without empty polls or those outside the span" {
  expect levels_from([
    page([reading("1970-01-01T23:59:59Z", "-41.126"), reading("1970-01-02T00:00:00Z", "-90")], "2"),
    page([
      reading("1970-01-01T00:30:00+01:00", "-91"),
      reading("1970-01-01T00:00:00Z", "-40"),
      reading("1970-01-01T00:15:00Z", "null"),
    ]),
  ]) == [-40, -41.13]
}

test "each time in the span that has a null and no level is kept once" {
  nulls = [
    "1970-01-01T02:00:00Z", "1970-01-01T01:00:00Z", "1970-01-01T03:00:00+01:00",
    "1970-01-01T00:00:00Z", "1969-12-31T23:59:59Z", "1970-01-02T00:00:00Z",
  ]
  items = nulls.map(at => reading(at, "null")).join(",")
  with Http = answering([page([items, reading("1970-01-01T00:00:00Z", "-40")])]) {
    expect history("a", first_day).nulls == [first_day.start + 1h, first_day.start + 2h]
  }
}

test "a history is refused as a whole if it's empty, or if any of it can't be used" {
  good = page([reading("1970-01-01T00:00:00Z", "-40")], "2")
  bad = each(
    page([reading("1970-01-01T01:00:00Z", "-9999")]),
    page([reading("noon", "-40")]),
    Text("\{\}"),
  )
  expect levels_from([good, bad]) fails :unusable(_)
  empty = each(page([]), page([reading("1970-01-01T00:00:00Z", "null")]))
  expect levels_from([empty]) fails Failure.unusable("it has no readings in this span")
}

test "a history is refused if a later page can't be had" {
  good = web.reply(200, page([reading("1970-01-01T00:00:00Z", "-40")], "2"))
  with Http = web.FakeHttp {
    replies: [good] + List.filled(51, web.reply(each(401, 404, 429, 500))),
  } {
    expect history("a", first_day) fails _
  }
}
