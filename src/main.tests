// These tests run the real main against a fake management API, on a simulated network and clock.
// Those here are about its options and settings, and end_to_end/ has a file for each other subject.
import server/scenarios { Peers, peer_address, run_command }
import ./end_to_end/fake_api { FakeApi }
import ./end_to_end/runs { north, stored, wet_day }

with scenarios, Peers = FakeApi {}

pub fn with_api(scene: fn()) {
  variables: [Str] = ["NMS_URL={peer_address("nms")}", "NMS_TOKEN=placeholder-token"]
  scenarios.run(main, autostart: false, settings: variables, scene)
}

test "--help lists the options" {
  scenarios.run(main, autostart: false, () => {
    run = run_command("--help")
    expect run.exit_code == 0 and run.stdout == """
      usage: fade-audit [options]
      Flags the links whose rain fades were deeper than their planned margin. Set NMS_URL to the
      management API's address, and NMS_TOKEN to its token if it needs one.
        --region NAME   the region to audit (required)
        --from DATE     the first day, in UTC (required)
        --to DATE       the last day, in UTC (required)
        --link ID       a link to audit, in place of the whole region (can be repeated)
        --radius KM     how near a neighbour has to be (0 to 13000) (10.000 by default)
        --threshold DB  a fade begins this far below the baseline (3.00 by default)
        --max-gap TIME  a longer silence ends a fade (1800s by default)
        --worst N       how many events to list for each link (at least 1) (3 by default)
        --store DIR     a folder that keeps what's been fetched, for later runs
        --offline       audit from the store alone, with no requests
        -h, --help

      """
  })
}

// Options that pass get as far as the empty store, which has no list of the region.
test "an option that's out of range is named, and one at the end of its range is accepted" {
  (options, exit_code, word) = each(
    ("--from 2026-11-02 --to 2026-11-01", 2, "--from"),
    ("--from 2026-02-01 --to 2026-02-29", 2, "--to"),
    ("--from 2026-11-01 --to 2026-11-02 --radius 13000.001", 2, "--radius"),
    ("--from 2026-11-01 --to 2026-11-02 --max-gap 30", 2, "--max-gap"),
    (
      "--from 2026-11-01 --to 2026-11-02 --radius 13000 --threshold 0 --max-gap 0s --worst 1",
      1,
      "north",
    ),
  )
  scenarios.run(main, autostart: false, () => {
    run = run_command("--region north {options} --store season --offline")
    expect run.exit_code == exit_code and run.stdout == "" and run.stderr.contains(word)
  })
}

test "a wrong option or setting is refused before any request" {
  with_api(() => {
    for wrong in ["--radius -1", "--threshold -1", "--worst 0", "--max-gap -1m"] {
      expect run_command("{north} {wrong}").exit_code == 2
    }

    expect run_command("--region north --from 2026-11-02 --to 2026-11-01").exit_code == 2
    expect run_command("NMS_URL=nonsense {north}").exit_code == 2
    expect Peers.arrivals.is_empty()
  })
}

test "NMS_URL is needed, and NMS_TOKEN is only sent if it's set" {
  scenarios.run(main, autostart: false, () => {
    unset = run_command(north)
    expect unset.exit_code == 2 and unset.stderr.contains("NMS_URL isn't set")

    anonymous = run_command("NMS_URL={peer_address("nms")} {north}")
    expect anonymous.exit_code == 1 and anonymous.stderr.contains("401")
  })
}

test "a store doesn't do away with the need for NMS_URL" {
  scenarios.run(main, autostart: false, () => {
    run = run_command(stored(1, 2))
    expect run.exit_code == 2 and run.stdout == "" and run.stderr.contains("NMS_URL")
  })
}

test "--offline needs a store, which is a folder, and has the region's list" {
  (options, file, exit_code, word) = each(
    ("", "readme.txt", 2, "--store"),
    ("--store season", "season/readme.txt", 1, "north"),
    ("--store season", "readme.txt", 1, "north"),
    ("--store season", "season", 2, "season"),
  )
  scenarios.run(main, autostart: false, files: [(file, "Histories for the north.\n")], () => {
    run = run_command("{north} {options} --offline")
    expect run.exit_code == exit_code and run.stdout == "" and run.stderr.contains(word)
  })
}

test "--link needs an id, and doesn't do away with the need for a list or for NMS_URL" {
  (options, exit_code, word) = each(
    ("--link '' --store season --offline", 2, "--link"),
    ("--link hill --link= --store season --offline", 2, "--link"),
    ("--store season --offline --link", 2, "--link"),
    ("--link hill --link vale --store season --offline", 1, "north"),
    ("--link hill", 2, "NMS_URL"),
  )
  scenarios.run(main, autostart: false, () => {
    run = run_command("{wet_day} {options}")
    expect run.exit_code == exit_code and run.stdout == "" and run.stderr.contains(word)
  })
}

test "with no limit or no links, there's no report" {
  (arguments, message) = each(
    ("NMS_TOKEN=wrong {north}", "can't get the request limit"),
    (Text("--region nowhere --from 2026-11-01 --to 2026-11-02"), "has no links"),
  )
  with_api(() => {
    run = run_command(arguments)
    expect run.exit_code == 1 and run.stdout == "" and run.stderr.contains(message)
  })
}
