// Which runs a store is refused to.
import codec
import sha256
import tasks
import server/scenarios {
  Behavior, CommandResult, Peers, checkpoint, peer_address, run_command, set_peer,
  set_peer_behavior, start_command, wait, write_file,
}
import ../main { with_api }
import ./fake_api { FakeApi, quick_api }
import ./fake_links { dry_hops, patchy_pair, three_hops }
import ./runs { fresh_report, north, run_audit, stored }
import ./store_files { link_files }

with scenarios, Peers = FakeApi {}

test "a store is refused before any request if it's a file, in use, or from another API"
    with Peers = quick_api() {
  with_api(() => {
    write_file("notes", "This is a file, and not a folder.\n")
    on_file = run_command("{north} --store notes")
    expect on_file.exit_code == 2 and on_file.stdout == "" and on_file.stderr.contains("notes")
    expect Peers.arrivals.is_empty()

    set_peer("nms", :slow(10s))
    first = start_command(stored(3, 3))
    wait(1s)
    since = checkpoint()
    second = run_command(stored(3, 3))
    expect second.exit_code == 2 and second.stderr.contains("season: another run is using it")
    expect since.outgoing_calls("GET").is_empty() and first.wait_for_exit(5m) == 0

    requests = Peers.arrivals.size
    for url in [peer_address("other"), "{peer_address("nms")}/v2"] {
      other = run_command("NMS_URL={url} {stored(3, 3)}")
      expect other.exit_code == 2 and other.stderr.contains("season: it was filled from a differ")
    }

    expect Peers.arrivals.size == requests
    same = run_audit("NMS_URL={peer_address("nms")}/ {stored(3, 3)}")
    expect same.exit_code == 0 and same.queries.is_empty()
  })
}

test "of several runs that start together, one has the store and the rest are refused"
    with Peers = quick_api(patchy_pair()) {
  with_api(() => {
    set_peer("nms", :slow(1s))
    expected = fresh_report(3, 3)
    runs = simulate(only: [], () => tasks.map_index(3, _ => run_command(stored(3, 3))))
    expect runs.any(run => run.exit_code == 0) and Peers.queries.size == 4
    for run in runs {
      expect if run.exit_code == 2 {
        run.stderr.contains("another run is using it")
      } else {
        run.exit_code == 0 and run.stdout == expected
      }
    }
  })
}

// ## Addresses

// Audits the 3rd with a store, from an address that ends in `ending`.
fn run_from(ending: Str) -> CommandResult {
  run_command("NMS_URL='{peer_address("nms")}{ending}' {stored(3, 3)}")
}

test "a store is refused if NMS_URL differs only in its query" with Peers = quick_api(dry_hops()) {
  with_api(() => {
    since = checkpoint()
    lab = run_from("/api?network=lab")
    expect lab.exit_code == 0 and lab.stdout.contains("Links: 3 audited, 0 flagged, 0 not audited")
    expect since.outgoing_calls("GET").count(call => call.contains("network=lab"))
      == Peers.arrivals.size

    // A run that took the store's readings for these would miss their fades.
    Peers.links = three_hops()
    requests = Peers.arrivals.size
    other = run_from(each("/api?network=live", "/api"))
    expect other.exit_code == 2 and other.stdout == "" and other.stderr.contains("season")
    expect Peers.arrivals.size == requests

    again = run_from("/api?network=lab")
    expect again.exit_code == 0 and again.stdout == lab.stdout and Peers.queries.size == 3
  })
}

const url_paths: [Str] = ["", "/api", "/api/api"]

const url_queries: [Str] = [
  "", "?", "?n=a", "?n=A", "?n=a/", "?n=%61", "?n=a&m=b", "?m=b&n=a", "?n=a?b",
]

test "a store serves the address that filled it and no other, whatever slash ends the path"
    with Peers = quick_api(patchy_pair()) {
  (own_path, own_query) = (each(url_paths[..2]), each(url_queries))
  with_api(() => {
    filled = run_from(own_path + own_query)
    for path in url_paths {
      for query in url_queries {
        for slash in ["", "/"] {
          requests = Peers.arrivals.size
          run = run_from(path + slash + query)
          if path == own_path and query == own_query {
            expect run.exit_code == 0 and run.stdout == filled.stdout and Peers.queries.size == 2
          } else {
            expect run.exit_code == 2 and run.stderr.contains("filled from a different NMS_URL")
            expect Peers.arrivals.size == requests
          }
        }
      }
    }
  })
}

// Stores that are already in use have this name.
test "what came from an address with no query keeps its place in the store"
    with Peers = quick_api() {
  with_api(() => {
    _ = run_from("/api")
    hash = codec.hex(sha256.sha256("{peer_address("nms")}/api/limit"))
    expect link_files().count(path => path.starts_with("season/fade-audit-{hash}/")) == 2
  })
}

// The first run keeps no list, so the store isn't refused to the second.
test "addresses that differ only in their query share the limit" with Peers = quick_api() {
  Peers.requests = 1
  with_api(() => {
    set_peer_behavior("nms", Behavior { path: "/api/links", response: :status(404) })
    expect run_from("/api?network=lab").exit_code == 1
    set_peer("nms", :ok)

    (began, earlier) = (Clock.monotonic(), Peers.arrivals.size)
    expect run_from(each("/api?network=live", "/api")).exit_code == 0
    expect (Peers.arrivals[earlier] - began + 500ms).seconds() == 5
  })
}
