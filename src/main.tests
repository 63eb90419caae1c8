// Whole runs of the command, from its arguments to the switch and the exit code. scenes.tests sets
// a run up, and each file in runs/ has the whole runs for one other subject.
import tasks
import server/scenarios { Behavior, Peers, run_command, set_peer, set_peer_behavior }
import ./scenes {
  Later, Scene, Servers, ann, any_mirrors, bob, cat, gone, indexed, mirror, plan, small_web, trial,
}

with scenarios
with Peers = Servers {}

// ## Switching

test "it switches, and reports what was gained and lost" {
  small_web.play(() => {
    Peers.later = [Later { after: "_bulk", url: cat, html: "rye grass" }]
    run = run_command("plan.json")
    expect run.exit_code == 0 and run.stderr == ""
    expect run.stdout.replace(Peers.search.public_index, "NEW").lines() == [
      "pages points at live, which has 3 entries.",
      "Building NEW.",
      "Copied 4 pages.",
      "Replayed 1 change.",
      "The new index has 3 entries, after collapsing 2 duplicates.",
      "Trial \"rye\": 3 found before, 3 now",
      "  gained  {cat}",
      "  lost    {gone}",
      "  moved   {mirror} -> {ann}",
      "In all: 1 gained, 1 lost, 1 moved.",
      "Switched pages to NEW, and kept live.",
      "It's up to date with the crawler's version 5.",
    ]
  })
}

test "the plan's public name is the one that's moved" {
  written = plan([trial(essential: [bob])], any_mirrors, public_name: "sites")
  small_web.with_plan(written).play(() => {
    Peers.search.public_name = "sites"
    expect run_command("plan.json").exit_code == 0
    expect Peers.search.public_index.starts_with("sites-")
  })
}

test "a dry run doesn't switch" {
  small_web.play(() => {
    expect run_command("plan.json --dry-run").exit_code == 0
    expect Peers.search.public_index == "live"
  })
}

test "an empty index is refused, even if nothing is essential" {
  scene = Scene { live: small_web.live, plan: plan(processing: any_mirrors) }
  scene.play(() => {
    run = run_command("plan.json")
    expect run.exit_code == 1 and run.stderr.contains("the new index is empty")
  })
}

test "the exit code tells what's known about a switch that went badly" {
  (response, exit_code, is_switched) = each(
    (scenarios.PeerResponse.status(403), 3, false),
    (scenarios.PeerResponse.drop, 4, false),
    (scenarios.PeerResponse.late(1ms), 0, true),
  )
  small_web.play(() => {
    set_peer_behavior("search", Behavior { path: "/_aliases", response })
    expect run_command("plan.json").exit_code == exit_code
    expect (Peers.search.public_index != "live") == is_switched
  })
}

test "after a switch that isn't confirmed, the name is looked up once, and there's no last replay" {
  scene = Scene { crawls: [(ann, "rye ann"), (bob, "rye bob")] }
  scene.play(() => {
    Peers.later = [Later { after: "_aliases", url: ann }]
    Peers.search.ignores_switch = true
    run = run_command("plan.json")
    expect run.exit_code == 4 and not run.stdout.contains("Switched")
    expect Peers.search.public_index == "live" and Peers.later.is_empty()

    calls = Peers.requests.map(request => request.route.join(" "))
    switch = calls.find("POST _aliases") else panic("it asked for the switch")
    expect calls[switch + 1..] == ["GET _alias pages"]
  })
}

test "each credential goes only to its own server" {
  small_web.play(() => {
    since = scenarios.checkpoint()
    run = run_command("CRAWLER_TOKEN=placeholder SEARCH_USER=ann SEARCH_PASSWORD=example plan.json")
    expect run.exit_code == 0
    for (route, own, other) in [
      ("GET /head", "Bearer ", "Basic "),
      ("POST /_aliases", "Basic ", "Bearer "),
    ] {
      calls = since.outgoing_calls(route)
      expect not calls.is_empty()
        and calls.all(call => call.contains(own) and not call.contains(other))
    }
  })
}

// ## Failures

test "whatever fails, the public sees a whole index and the exit code is true" {
  small_web.play(() => {
    Peers.later = [Later { after: "_bulk", url: ann }]
    run = simulate(() => run_command("plan.json"))
    scenarios.wait(1m)  // Calls may still take effect.

    is_switched = Peers.search.public_index != "live"
    if run.exit_code is 0 | 5 { expect is_switched }
    if run.exit_code is 1 | 2 | 3 { expect not is_switched }
    whole = ["{bob} rye whisky", "{mirror} rye bread"]
    if is_switched { expect indexed() == whole }

    expect run_command("plan.json").exit_code == 0
    expect indexed() == whole
  })
}

test "flaky servers don't let a failed trial through" {
  small_web.play(() => {
    Peers.later = [Later { after: "_bulk", url: bob }]
    set_peer("crawler", :flaky(30))
    set_peer("search", :flaky(30))
    expect simulate(only: [], () => run_command("plan.json")).exit_code is 1 | 3
    expect Peers.search.public_index == "live"
  })
}

test "of two runs at once, one switches and the other says that it didn't" {
  small_web.play(() => {
    // The delay makes sure that both have looked up the live index before either switches.
    set_peer_behavior("crawler", Behavior { path: "/head", response: :slow(10s) })
    runs = simulate(only: [], () => tasks.map_index(2, _ => run_command("plan.json")))
    expect runs.map(run => run.exit_code).sorted() == [0, 3]
    for run in runs {
      expect run.stdout.contains("Building {Peers.search.public_index}.") == (run.exit_code == 0)
    }
  })
}
