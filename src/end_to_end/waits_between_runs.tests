// How the runs on one store keep to the API's limit and its waits together. The fake fails any of
// these tests if a request comes during a wait, or over the limit.
import server/scenarios {
  Behavior, PeerResponse, Peers, becomes_true, main_host, move_clock, peer_address, power_loss,
  remove_file, run_command, set_disk_fault, set_peer, set_peer_behavior, start_command, wait,
  write_file,
}
import ../main { with_api }
import ./fake_api { FakeApi, Objection, quick_api, too_many, two_lengths }
import ./fake_links { patchy_pair, rainy_pair }
import ./runs { Audit, not_audited, run_audit, run_offline, stored }
import ./store_files { Damage, pace_files }

with scenarios, Peers = FakeApi {}

// Runs until the API has asked for a wait and the run has said so, and then kills it.
fn kill_in_wait(target: Str, seconds: Int) {
  Peers.objections = [too_many(:next(target), "{seconds}")]
  run = start_command(stored(3, 3))
  expect becomes_true(10s, () => run.stderr().contains("the API asked for a wait of {seconds}s"))
  run.signal(:kill)
  expect run.wait_for_exit(1s) == 137
}

// Runs an audit, and returns the time until its first request, to the nearest second.
fn seconds_to_first_request() -> Int {
  (began, earlier) = (Clock.monotonic(), Peers.arrivals.size)
  run = run_command(stored(3, 3))
  seconds = (Peers.arrivals[earlier] - began + 500ms).seconds()
  expect run.exit_code == 0 and run.stderr.contains("staying quiet") == (seconds > 0)
  seconds
}

test "a run that's killed in a wait leaves the wait, and its links, to the next"
    with Peers = quick_api() {
  with_api(() => {
    kill_in_wait("vale", 20)
    second = start_command(stored(3, 3))
    wait(1s)
    expect second.stderr().contains("to finish an earlier run's wait")
    expect run_command(stored(3, 3)).exit_code == 2

    expect second.wait_for_exit(20s) == 0 and second.stdout().contains("\nhill: 6.00 dB past")
    expect Peers.queries == ["hill 11-03 11-04", "vale 11-03 11-04"]
    expect run_command("NMS_URL={peer_address("other")} {stored(3, 3)}").exit_code == 2
  })
}

// The program of 2027-01-07 wrote these as it audited the 3rd, at a limit of 100 requests a second.
// It had hill's levels, and was killed once it had announced a wait of 8 seconds for vale's.
const old_store = embed "old_store/"

test "an older version's store keeps its wait, its list and its histories"
    with Peers = quick_api() {
  Peers.window = 1s
  with_api(() => {
    for (name, contents) in old_store { write_file("season/{name}", contents) }
    arguments = "NMS_URL='{peer_address("nms")}/api?network=live' {stored(3, 3)}"
    expect run_offline(3, 3).stdout.ends_with("{not_audited}  vale: the store lacks 1 of 1 days\n")

    began = Clock.monotonic()
    run = run_audit(arguments)
    expect (Peers.arrivals[0] - began).seconds() == 8
    expect run.exit_code == 0 and run.queries == ["vale 11-03 11-04"]
    expect run.report.contains("\nhill: 6.00 dB past")
    expect run_audit("{arguments} --offline") == Audit { ..run, queries: [] }
  })
}

type Mishap =
  | killed_again
  | offline_run
  | power_cut
  | date_moved(Duration)
  | damage(Damage, copy_at: Int)

test "a wait is kept whatever happens before the next run" with Peers = quick_api() {
  target = each("limit", "vale")
  mishaps: List<Mishap> = [
    :killed_again,
    :offline_run,
    :power_cut,
    :date_moved(-1h),
    :date_moved(1h),
  ]
  mishap =
    each(mishaps + Damage.all.flat_map(damage => [0, 1].map(at => Mishap.damage(damage, at))))
  with_api(() => {
    kill_in_wait(target, 300)
    match mishap {
      :killed_again => {
        run = start_command(stored(3, 3))
        wait(1s)
        run.signal(:kill)
      }
      :offline_run => _ = run_offline(3, 3)
      :power_cut => power_loss()
      :date_moved(by) => move_clock(by)
      :damage(damage, copy_at) => damage.apply(pace_files()[copy_at])
    }

    expect 298 <= seconds_to_first_request() <= 300
  })
}

test "removing the pace files clears an absurd wait, and keeps the histories"
    with Peers = quick_api() {
  with_api(() => {
    _ = run_audit(stored(3, 3))
    kill_in_wait("limit", 1_800_000_000)
    Peers.quiet_until = Clock.monotonic()  // The API didn't mean it.
    for n in [1, 2] { remove_file("season/fade-audit.pace-{n}") }
    expect seconds_to_first_request() == 60 and Peers.queries.size == 2
  })
}

test "a wait is kept if it came with the last answer, or once the disk was full"
    with Peers = quick_api() {
  with_api(() => {
    set_peer_behavior("nms", Behavior {
      path: "/links",
      response: :status(404),
      headers: [("retry-after", "100")],
    })

    expect run_command(stored(3, 3)).exit_code == 1
    set_peer("nms", :ok)

    // That leaves room for a longer number in each copy of the pace, but not for a third copy.
    main_host().edit_disk(disk => { disk.free_bytes = 20 })
    expect seconds_to_first_request() == 100
    kill_in_wait("vale", 200)
    expect 199 <= seconds_to_first_request() <= 200
  })
}

test "a run stays quiet until a window after the last one finished, and no longer"
    with Peers = quick_api() {
  (pause, seconds) = each((0s, 5), (3s, 2), (6s, 0))
  with_api(() => {
    expect seconds_to_first_request() == 0
    wait(pause)
    _ = run_offline(3, 3)
    expect seconds_to_first_request() == seconds
  })
}

test "runs that follow each other at once share the limit, even if its window has grown"
    with Peers = quick_api() {
  Peers.requests = each(1, 2, 4)
  with_api(() => {
    for day in 1..=3 { expect run_command(stored(day, day)).exit_code == 0 }

    // Each of the earlier runs made eight requests, and the next can't know the window before its
    // first.
    (Peers.requests, Peers.window) = (25, 1h)
    expect run_command(stored(4, 4)).exit_code == 0
  })
}

test "a run that can't tell what the last one did stays quiet first" with Peers = quick_api() {
  with_api(() => {
    _ = run_audit(stored(3, 3))
    wait(5m)
    set_disk_fault(:full)
    expect seconds_to_first_request() == 5

    set_disk_fault(:ok)
    for path in pace_files() { remove_file(path) }
    expect seconds_to_first_request() == 60
  })
}

test "a run that can't record its requests keeps the next one out for a window"
    with Peers = quick_api() {
  Peers.requests = 4
  with_api(() => {
    _ = run_audit(stored(3, 3))
    set_disk_fault(:full)
    expect run_command(stored(4, 4)).stderr.contains("holding the store for 5s")
    set_disk_fault(:ok)
    expect seconds_to_first_request() == 0
  })
}

test "until the limit is known a window is a minute, but not after a run that couldn't connect"
    with Peers = quick_api() {
  (response, seconds) = each((PeerResponse.status(500), 55), (PeerResponse.down, 0))
  with_api(() => {
    set_peer("nms", response)
    expect run_command(stored(3, 3)).exit_code == 1
    set_peer("nms", :ok)
    wait(5s)
    expect seconds_to_first_request() == seconds
  })
}

test "a mistyped NMS_URL doesn't claim the store, or hold up the next run"
    with Peers = quick_api() {
  with_api(() => {
    expect run_command("NMS_URL={peer_address("nms")}/typo {stored(3, 3)}").exit_code == 1
    wait(5s)
    expect seconds_to_first_request() == 0
  })
}

// ## The request for the limit

// Runs an audit whose first requests for the limit get a 429, each with one of these values of
// Retry-After. Returns the whole seconds from each of those to the next request.
fn seconds_after(waits: [Str?]) -> List<Int> {
  Peers.objections = waits.map(retry_after => too_many(:next("limit"), retry_after))
  expect run_command(stored(3, 3)).exit_code == 0
  Peers.pauses()
}

test "the request for the limit isn't repeated within the window that the store has learned" {
  (requests, seconds, retry_after) = each((1, 70, some("1")), (600, 90, none), (600, 90, "30s"))
  with Peers = FakeApi { links: rainy_pair(), requests, window: 1s * seconds, objections: [] } {
    with_api(() => {
      expect run_command(stored(3, 3)).exit_code == 0
      expect seconds_after([retry_after]) == [seconds]
    })
  }
}

// A run that comes after the one that read the limit, and doesn't read it itself.
type Interlude = refused | unconnected | killed | offline

type Interludes = List<Interlude> where it.size <= 2

table Throttle | retry_after: Str? | seconds: Int {
  bare         | none              | 0
  brief        | "1"               | 1
  long         | "100"             | 100
  vague        | "30s"             | 0
}

type Throttles = List<Throttle> where 1 <= it.size <= 3

test "until a run reads the limit, its window is the longer of a minute and the store's" (
  interludes: Interludes,
  throttles: Throttles,
) with Peers = quick_api(patchy_pair()) {
  seconds = each(5, 61, 3600)
  (Peers.requests, Peers.window) = (1, 1s * seconds)
  with_api(() => {
    expect run_command(stored(3, 3)).exit_code == 0
    for interlude in interludes {
      match interlude {
        :refused => expect run_command("NMS_TOKEN=wrong {stored(3, 3)}").exit_code == 1
        :unconnected => {
          set_peer("nms", :down)
          expect run_command(stored(3, 3)).exit_code == 1
          set_peer("nms", :ok)
        }
        :killed => {
          run = start_command(stored(3, 3))
          wait(1s)
          run.signal(:kill)
        }
        :offline => _ = run_offline(3, 3)
      }
    }

    expect seconds_after(throttles.map(throttle => throttle.retry_after))
      == throttles.map(throttle => max(max(60, seconds), throttle.seconds))
  })
}

test "an unreadable answer to the request for the limit ends the run, and leaves its wait to the next"
    with Peers = quick_api() {
  with_api(() => {
    _ = run_audit(stored(3, 3))
    Peers.objections = [Objection { to: :next("limit"), headers: two_lengths }]
    run = run_command(stored(3, 3))
    expect run.exit_code == 1 and run.stderr.contains("can't get the request limit")
    expect seconds_to_first_request() == 60
  })
}
