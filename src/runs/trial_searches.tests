// Whole runs: how the trials are searched, and when they refuse the switch.
import server/scenarios { Peers, run_command }
import ../scenes {
  Later, Outage, Servers, ann, anns_variant, any_mirrors, bob, cat, differences, mirror, plan,
  small_web, trial,
}

with scenarios
with Peers = Servers {}

// ## Essential results and searches

test "losing an essential result is refused, however it's lost" {
  small_web.play(() => {
    match each("removed", "reworded", "outranked") {
      "removed" => Peers.later = [Later { after: "_bulk", url: bob }]
      "reworded" => Peers.crawler.crawl(bob, "<nav>rye</nav>whisky")
      else => for n in 0..9 { Peers.crawler.crawl("https://a{n}.example/", "rye {n}") }
    }

    run = run_command("plan.json")
    expect run.exit_code == 1
    expect run.stdout.contains("  lost    {bob}\n") and run.stdout.contains("  FAILED  {bob} is")
    expect run.stderr == "changeover: not switched: an essential result is missing\n"
    expect Peers.search.public_index == "live"
  })
}

test "an essential result is still found under the address that it was collapsed into" {
  written = plan([trial(essential: [each(mirror, anns_variant)])], any_mirrors)
  small_web.with_plan(written).play(() => { expect run_command("plan.json").exit_code == 0 })
}

test "an essential result has to be within its own trial's top" {
  top = each(1, 11, 12)
  written = plan([trial(query: "whisky", top: 50), trial(essential: [bob], top: top)])
  small_web.with_plan(written).play(() => {
    for n in 0..10 { Peers.crawler.crawl("https://a{n}.example/", "rye {n}") }  // Bob is now 12th.
    expect run_command("plan.json").exit_code == if top == 12 { 0 } else { 1 }
  })
}

test "the live index is searched with the same top" {
  small_web.with_plan(plan([trial(top: 1)])).play(() => {
    expect differences(run_command("plan.json").stdout) == ["gained {ann}", "lost {bob}"]
  })
}

test "both indexes are searched by the plan's fields, with their boosts" {
  (fields, expected): (Str?, Str) = each(
    (none, "gained {cat}, lost {bob}"),
    (`["title"]`, "gained {cat}"),
    (`["title", "text^2"]`, "gained {ann}, lost {bob}"),
  )
  small_web.with_plan(plan([trial(top: 1)], fields: fields)).play(() => {
    Peers.crawler.crawl(cat, "<title>rye</title>grass")
    expect differences(run_command("plan.json").stdout).join(", ") == expected
  })
}

test "a trial only finds a page that has all of its words" {
  (query, exit_code) = each(("whisky rye", 0), ("bread rye", 1))
  scene = small_web.with_plan(plan([trial(essential: [bob], query)], any_mirrors))
  scene.play(() => { expect run_command("plan.json").exit_code == exit_code })
}

test "a misspelled list of essential results is a mistake, and not a trial that needs nothing" {
  misspelled = `{"query": "rye", "essentials": ["https://bob.example/"]}`
  small_web.with_plan(plan([misspelled], any_mirrors)).play(() => {
    run = run_command("plan.json")
    expect run.exit_code == 2 and run.stderr.contains("essentials") and Peers.requests.is_empty()
  })
}

// ## A shard that's offline

test "a trial or a count that misses a shard of either index stops the switch" {
  small_web.play(() => {
    Peers.outage = Outage { route: each("_search", "_count"), role: each(:live, :fresh) }
    run = run_command("plan.json")
    expect run.exit_code == 3 and run.stderr.contains("part of the index is offline")
    expect Peers.search.public_index == "live" and not run.stdout.contains("Trial")
  })
}

test "a refresh may miss a replica" {
  small_web.play(() => {
    Peers.outage = Outage { route: "_refresh", role: :fresh }
    expect run_command("plan.json").exit_code == 0
  })
}
