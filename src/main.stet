// fade-audit --region NAME --from DATE --to DATE
//
// Flags the links whose rain fades were deeper than their planned margin. NMS_URL says where the
// management API is, and NMS_TOKEN is its token, if it needs one.
import cli
import client
import error
import io
import settings
import system
import time
import web
import ./api { Inventory }
import ./audit { EventCount }
import ./choices { Choice }
import ./connection { Connection, Failure }
import ./fades { Decibels }
import ./handover { Handover }
import ./pacer
import ./places { Radius }
import ./report
import ./store { Address, Store }
import ./summary { Summary }
import ./survey
import ./terms { Terms }

// **No request gets round the pacer.**
claim never uses web.Http except [Connection.send]
claim before Connection.new(_, _, _) { Connection.new never called }

// **Nor does any come before the last run on the store has been allowed for.**
claim before Connection.send(_, _) { Connection.begin returned _ }
claim before Handover.begin(_, _, _) { Connection.send never called }

// **Every request but the one for the limit is paced by the published limit.** That one has a
// window of at least a minute to itself.
claim never uses Connection.set_limit except [api.adopt_limit]

claim before Connection.send(sender, path) {
  if last api.adopt_limit returned limit {
    sender.pacer.limit == limit
  } else {
    identical(path, api.limit_path()) and pacer.is_cautious(sender.pacer.limit)
  }
}

// Flags the links whose rain fades were deeper than their planned margin. Set NMS_URL to the
// management API's address, and NMS_TOKEN to its token if it needs one.
data Options {
  region: Text,              // the region to audit
  from: time.Date,           // the first day, in UTC
  to: time.Date,             // the last day, in UTC
  links: List<LinkId> = [],  // a link to audit, in place of the whole region
  radius: Radius = 10,       // how near a neighbour has to be
  threshold: Threshold = 3,  // a fade begins this far below the baseline
  max_gap: Gap = 30m,        // a longer silence ends a fade
  worst: EventCount = 3,     // how many events to list for each link
  store: cli.File?,          // a folder that keeps what's been fetched, for later runs
  offline: Bool,             // audit from the store alone, with no requests
}
  where from <= to, "--from is after --to",
    store is not none or not offline, "--offline needs --store"

Options is cli.Cli {
  region as "--region NAME",
  from as "--from DATE",
  to as "--to DATE",
  links as "--link ID",
  radius as "--radius KM",
  threshold as "--threshold DB",
  store as "--store DIR"
}

fn Options.terms(self) -> Terms {
  Terms {
    region: @region,
    from: @from,
    to: @to,
    choice: Choice.of(@links),
    radius: @radius,
    threshold: @threshold,
    max_gap: @max_gap,
    worst: @worst,
  }
}

type LinkId = Text where not it.is_empty(), "can't be empty"
type Threshold = Decibels where it >= 0, "can't be negative"
type Gap = Duration where it >= 0s, "can't be negative"

table Ending  | exit_code: u8 {
  complete    | 0
  no_report   | 1
  bad_setting | 2
  incomplete  | 3
}

data Stop { ending: Ending, message: LogLine }

data Endpoint { site: web.Site, auth: web.Auth?, address: Address }

fn read_endpoint() -> Endpoint {
  url = settings.url("NMS_URL") else fail error.bad_request("NMS_URL isn't set")
  auth = if settings.has("NMS_TOKEN") { web.bearer_from_env("NMS_TOKEN", url) } else { none }
  site = web.site(url)

  // This is the same whether or not NMS_URL's path ends in a slash, and it leaves out the query.
  base = site.address_of(api.limit_path()) else panic("the limit's path is valid")
  Endpoint { site, auth, address: Address { base, query: url.cut('?').1 } }
}

fn open_store(options: Options, endpoint: Endpoint?) -> Store? {
  folder = try options.store
  Store.open(folder.path(), endpoint?.address, Clock.now()) catch refusal {
    reason = system.unquoted_line(refusal.reason())
    fail Stop { ending: :bad_setting, message: "can't use the store {folder}: {reason}" }
  }
}

fn no_report(what: LogLine, failure: Failure) -> Stop {
  Stop { ending: :no_report, message: "{what}: {system.unquoted_line(failure.reason())}" }
}

fn fetch_inventory(edit connection: Connection, store: read Store?, region: Str) -> Inventory {
  // **Only a list that came whole, and can be used, is kept.**
  claim before Store.keep_list(_, name, entries) {
    name == region
      and (last api.list returned listed and identical(entries, listed))
      and Inventory.of never failed
  }

  connection.begin()
  _ = api.adopt_limit(edit connection) catch e { fail no_report("can't get the request limit", e) }
  entries = api.list(edit connection, region) catch e { fail no_report("can't list the links", e) }
  inventory = Inventory.of(entries) catch e { fail no_report("can't list the links", e) }
  if store is some(open) { open.keep_list(region, entries) }
  inventory
}

fn kept_inventory(store: read Store?, region: Str) -> Inventory {
  entries = store?.list(region)
    else fail Stop { ending: :no_report, message: "the store has no list of the region {region}" }
  Inventory.of(entries) catch e { fail no_report("can't list the links", e) }
}

// Each id has a line of its own, since a long line would be cut short.
fn refuse_unlisted(choice: Choice, inventory: Inventory, region: Str) {
  unlisted = choice.unlisted(inventory)
  if unlisted.is_empty() { return }
  for id in unlisted { Log.line("fade-audit: the region {region} has no link {id}") }
  fail Stop { ending: :no_report, message: "links not found: {unlisted.size}" }
}

fn audit_region(edit connection: Connection?, store: read Store?, terms: Terms) {
  inventory = if edit connection is some(open_connection) {
    fetch_inventory(edit open_connection, store, terms.region)
  } else {
    kept_inventory(store, terms.region)
  }

  refuse_unlisted(terms.choice, inventory, terms.region)
  if inventory.links.is_empty() and inventory.skipped.is_empty() {
    fail Stop { ending: :no_report, message: "the region {terms.region} has no links" }
  }

  if connection?.pacer.limit is some(limit) {
    count = inventory.links.count(link => terms.choice.has(link.id))
    others: LogLine = if count < inventory.links.size { " and any neighbours needed" } else { "" }
    Log.line("links to fetch: {count}{others}, at up to {limit.n} requests in {limit.per}")
  }

  surveyed = survey.run(edit connection, store, inventory, terms)
  findings = audit.findings(surveyed.observed, terms.choice, terms.radius, terms.worst)
  summary = Summary.of(surveyed, terms.choice, findings)

  io.write_stdout(report.text(terms, summary)) catch e {
    fail Stop { ending: :no_report, message: "the report was lost: {e}" }
  }

  if not summary.skipped.is_empty() {
    fail Stop { ending: :incomplete, message: "links not audited: {summary.skipped.size}" }
  }
}

spec fn Options.chooses(self, choice: Choice) -> Bool {
  every id: Text {
    choice.has(id) == (@links.is_empty() or any given in @links { given == id })
  }
}

fn run(options: Options) {
  // **Each stage gets the options that were given, and all that the stage before it found.**
  claim before api.list(_, region) { region == options.region }
  claim before Store.list(_, region) { region == options.region }
  claim before Inventory.of(entries) {
    if options.offline {
      last Store.list returned some(kept) and identical(entries, kept)
    } else {
      last api.list returned listed and identical(entries, listed)
    }
  }

  claim before survey.run(_, _, inventory, terms) {
    span = terms.span()
    (last Inventory.of returned listed and identical(inventory, listed))
      and options.chooses(terms.choice)
      and terms.radius == options.radius
      and span.start == options.from.start_of_day()
      and span.end == options.to.start_of_day() + 24h
      and span.days() == options.to.day_number() - options.from.day_number() + 1
      and terms.threshold == options.threshold
      and terms.max_gap == options.max_gap
  }

  claim before audit.findings(observed, choice, radius, worst) {
    (last survey.run returned surveyed and identical(observed, surveyed.observed))
      and audit.has_distinct_links(observed)
      and options.chooses(choice)
      and radius == options.radius
      and worst == options.worst
  }

  claim before Summary.of(given, choice, findings) {
    (last survey.run returned surveyed and identical(given, surveyed))
      and options.chooses(choice)
      and (last audit.findings returned found and identical(findings, found))
  }

  claim before report.text(_, summary) {
    last Summary.of returned made and identical(summary, made)
  }

  // **No levels are asked for unless the region lists every id that was given.**
  claim before survey.run(_, _, inventory, _) {
    every id in options.links { inventory.has(id) }
  }

  // **An offline run makes no request.**
  claim if options.offline { Connection.send never called }

  // **It only succeeds if every link that was needed was audited, and the report was written.**
  claim if succeeds {
    (last survey.run returned surveyed and surveyed.skipped.is_empty())
      and (last report.text returned text
        and last io.write_stdout(bytes) returned _
        and bytes == text.bytes)
  }

  claim if fails Stop(stop) { stop.ending.exit_code != 0 }

  endpoint = (if options.offline { none } else { some(read_endpoint()) }) catch e {
    fail Stop { ending: :bad_setting, message: "{e}" }
  }

  store = open_store(options, endpoint)
  var connection = endpoint.map(found => Connection.new(found.site, found.auth, store))
  audit_region(edit connection, store, options.terms()) catch stop {
    if take connection is some(open_connection) { open_connection.finish() }
    fail stop
  }

  if take connection is some(open_connection) { open_connection.finish() }
}

fn main() -> u8 {
  claim before run(options) {
    last cli.read<Options>(_, _, _, _, _) returned parsed and identical(options, parsed)
  }

  claim if run failed _ { result != 0 }

  options = cli.read<Options>("fade-audit") catch e { return cli.report(e) }

  // Each failure that matters is in the report, so the client needn't log them too.
  with Http = client.new_pool(quiet: true) {
    run(options) catch stop {
      return io.report(stop.ending.exit_code, "fade-audit: {stop.message}")
    }
  }

  Ending.complete.exit_code
}
