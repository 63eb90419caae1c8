// These tests run the real main against a fake crawler and a fake search server.
import json
import tasks
import server/scenarios { Behavior, Peers, run_command, set_peer, set_peer_behavior }
import ./fake_search { Fate }
import ./model { Address, Crawl, Entry, Markup, Model, Plan, Words }
import ./scenes {
  Later, Outage, Scene, Servers, Stage, ann, anns_http, anns_variant, any_mirrors, bob, cat,
  crawl_at, gone, indexed, indexed_urls, is_scroll, loss_block, mirror, obeying, plan,
  public_entries, small_web, stored, trial, untitled, warnings,
}
import ./search { Document }

with scenarios
with Peers = Servers {}

// ## Switching

test "it switches, and reports what was gained and lost" {
  small_web.play(() => {
    Peers.later = [Later { after: "_bulk", url: cat, html: "rye grass" }]
    run = run_command("plan.json")
    expect run.exit_code == 0 and run.stderr == ""
    expect run.stdout.replace(Peers.search.public_index, "NEW").lines() == [
      "pages points at live, which has 3 entries.",
      "Building NEW.",
      "Copied 4 pages.",
      "Replayed 1 change.",
      "The new index has 3 entries, after collapsing 2 duplicates.",
      "Trial \"rye\": 3 found before, 3 now",
      "  gained  {cat}",
      "  lost    {gone}",
      "  moved   {mirror} -> {ann}",
      "In all: 1 gained, 1 lost, 1 moved.",
      "Switched pages to NEW, and kept live.",
      "It's up to date with the crawler's version 5.",
    ]
  })
}

test "a page that's removed during the trials doesn't stay in the new index" {
  small_web.play(() => {
    Peers.crawler.crawl(cat, "rye grass")
    Peers.later = [Later { after: "_search", url: cat }]
    expect run_command("plan.json").exit_code == 0
    expect indexed() == ["{ann} rye bread", "{bob} rye whisky"]
  })
}

test "the plan's public name is the one that's moved" {
  written = plan([trial(essential: [bob])], any_mirrors, public_name: "sites")
  small_web.with_plan(written).play(() => {
    Peers.search.public_name = "sites"
    expect run_command("plan.json").exit_code == 0
    expect Peers.search.public_index.starts_with("sites-")
  })
}

test "a dry run doesn't switch" {
  small_web.play(() => {
    expect run_command("plan.json --dry-run").exit_code == 0
    expect Peers.search.public_index == "live"
  })
}

test "an empty index is refused, even if nothing is essential" {
  scene = Scene { live: small_web.live, plan: plan(processing: any_mirrors) }
  scene.play(() => {
    run = run_command("plan.json")
    expect run.exit_code == 1 and run.stderr.contains("the new index is empty")
  })
}

test "the exit code tells what's known about a switch that went badly" {
  (response, exit_code, is_switched) = each(
    (scenarios.PeerResponse.status(403), 3, false),
    (scenarios.PeerResponse.drop, 4, false),
    (scenarios.PeerResponse.late(1ms), 0, true),
  )
  small_web.play(() => {
    set_peer_behavior("search", Behavior { path: "/_aliases", response })
    expect run_command("plan.json").exit_code == exit_code
    expect (Peers.search.public_index != "live") == is_switched
  })
}

test "a failure after the switch says that it switched" {
  small_web.play(() => {
    Peers.later = [Later { after: "_search", url: ann }]
    set_peer_behavior("crawler", Behavior { path: "/changes", response: :status(503) })
    run = run_command("plan.json")
    expect run.exit_code == 5 and run.stderr.contains("changeover: switched, but behind")
    expect Peers.search.public_index != "live"
  })
}

test "each credential goes only to its own server" {
  small_web.play(() => {
    since = scenarios.checkpoint()
    run = run_command("CRAWLER_TOKEN=placeholder SEARCH_USER=ann SEARCH_PASSWORD=example plan.json")
    expect run.exit_code == 0
    for (route, own, other) in [
      ("GET /head", "Bearer ", "Basic "),
      ("POST /_aliases", "Basic ", "Bearer "),
    ] {
      calls = since.outgoing_calls(route)
      expect not calls.is_empty()
        and calls.all(call => call.contains(own) and not call.contains(other))
    }
  })
}

// ## The last replay

// The crawler starts with Ann's page, Bob's, and a copy of Ann's at each of `copies`.
fn ann_and_bob(copies: [Str] = [], essential: [Text] = []) -> Scene {
  var crawls: List<(Text, Text?)> = [(ann, "rye"), (bob, "rye bob")]
  for url in copies { crawls.push((url, "rye")) }
  Scene { crawls, live: small_web.live, plan: plan([trial(essential)], any_mirrors) }
}

const ann_is_missing = "After the switch, \"rye\" no longer finds {ann}, which is essential."
const index_is_empty = "After the switch, the index is empty."

test "an essential result that the last replay takes away is reported" {
  (copies, html, left): (List<Str>, Text?, List<Text>) = each(
    ([], none, ["{bob} rye bob"]),
    ([], "oats", ["{ann} oats", "{bob} rye bob"]),
    ([mirror], none, ["{bob} rye bob", "{mirror} rye"]),
  )
  ann_and_bob(copies, essential: [ann]).play(() => {
    Peers.during_trials = [(ann, html)]
    run = run_command("plan.json")
    expect run.exit_code == 6 and warnings(run.stdout) == [ann_is_missing]
    expect run.stderr == "changeover: switched, but an essential result is missing\n"
    expect Peers.search.public_index != "live" and indexed() == left
  })
}

test "an essential result isn't missing if its variant takes over in the last replay" {
  ann_and_bob(copies: [anns_http], essential: [ann]).play(() => {
    Peers.during_trials = [(ann, none)]
    run = run_command("plan.json")
    expect run.exit_code == 0 and warnings(run.stdout).is_empty() and run.stderr == ""
    expect indexed() == ["{anns_http} rye", "{bob} rye bob"]
  })
}

test "an index that the last replay empties is reported, after any essential results" {
  (essential, lines, reason): (List<Text>, List<Text>, Str) = each(
    ([], [index_is_empty], "the index is empty"),
    ([ann], [ann_is_missing, index_is_empty], "an essential result is missing"),
  )
  ann_and_bob(essential: essential).play(() => {
    Peers.during_trials = [(ann, none), (bob, none)]
    run = run_command("plan.json")
    expect run.exit_code == 6 and warnings(run.stdout) == lines
    expect run.stderr == "changeover: switched, but {reason}\n"
    expect Peers.search.public_index != "live" and indexed().is_empty()
  })
}

test "the last replay may remove a page that isn't essential" {
  ann_and_bob().play(() => {
    Peers.during_trials = [(ann, none)]
    run = run_command("plan.json")
    expect run.exit_code == 0 and warnings(run.stdout).is_empty() and run.stderr == ""
  })
}

test "a switch that can't be checked is reported, unless the crawler had no change" {
  has_change = each(true, false)
  ann_and_bob().play(() => {
    if has_change { Peers.during_trials = [(ann, none)] }
    Peers.search.trouble = :calls_of(each("_search", "_count"))
    run = run_command("plan.json")
    expect warnings(run.stdout).is_empty()
    if has_change {
      expect run.exit_code == 5 and indexed() == ["{bob} rye bob"]
      expect run.stderr.starts_with("changeover: switched, but couldn't be checked: can't ")
    } else {
      expect run.exit_code == 0
    }
  })
}

test "a page whose old entry can't be deleted doesn't get a second one" {
  ann_and_bob().play(() => {
    Peers.during_trials = [(ann, "rye loaf")]
    Peers.search.trouble = :deletions
    expect run_command("plan.json").exit_code == 5
    expect stored() == ["{ann} rye", "{bob} rye bob"]
  })
}

test "a page whose mirror can't take over its old entry isn't there twice" {
  ann_and_bob(copies: [mirror]).play(() => {
    Peers.during_trials = [(ann, "rye loaf")]
    Peers.search.trouble = :writes_of(mirror)
    expect run_command("plan.json").exit_code == 5
    expect stored() == ["{ann} rye loaf", "{bob} rye bob"]
  })
}

test "a page that's reworded during the trials leaves its old entry to its mirror" {
  ann_and_bob(copies: [mirror]).play(() => {
    Peers.during_trials = [(ann, "rye loaf")]
    expect run_command("plan.json").exit_code == 0
    expect indexed() == ["{ann} rye loaf", "{bob} rye bob", "{mirror} rye"]
  })
}

test "two pages that swap their words are never there twice" {
  (rejected, expected) =
    each((ann, "{bob} rye"), (bob, "{ann} rye bob"), (cat, "{ann} rye bob, {bob} rye"))
  ann_and_bob().play(() => {
    Peers.during_trials = [(ann, "rye bob"), (bob, "rye")]
    Peers.search.trouble = :writes_of(rejected)
    expect run_command("plan.json").exit_code == if rejected == cat { 0 } else { 5 }
    expect stored().join(", ") == expected
  })
}

test "a deletion that arrives after the run doesn't undo the write that followed it" {
  ann_and_bob(copies: [mirror]).play(() => {
    Peers.during_trials = [(ann, "rye loaf")]
    expect run_command("plan.json").exit_code == 0
    deletion = Peers.requests.first_where(request => request.body.contains("\"delete\""))
      else panic("an entry was deleted")
    _ = Peers.search.respond(deletion)
    expect stored() == ["{ann} rye loaf", "{bob} rye bob", "{mirror} rye"]
  })
}

// ## A shard that's offline

test "a trial or a count that misses a shard after the switch names nothing as missing" {
  ann_and_bob(essential: [bob]).play(() => {
    Peers.during_trials = [(each(cat, bob), "oats")]
    Peers.outage = Outage { route: each("_search", "_count"), role: :switched_to }
    run = run_command("plan.json")
    expect run.exit_code == 5 and warnings(run.stdout).is_empty()
  })
}

// ## Limits on lost pages

const post_one = "https://ann.example/?p=1"
const post_two = "https://ann.example/?p=2"
const cys_oats = "https://cy.example/a"

// Of five live entries, one is merged, one is emptied and one is gone.
fn three_losses(limits: Str, essential: [Text] = []) -> Scene {
  processing = `{"ignored_parameters": ["p"], "skipped_elements": ["form"]}`
  Scene {
    crawls: [
      (post_one, "rye one"),
      (post_two, "rye two"),
      (bob, "<form>moss</form>"),
      (cys_oats, "oats"),
    ],
    live: [
      untitled(post_one, "rye one"),
      untitled(post_two, "rye two"),
      untitled(bob, "moss"),
      untitled("http://www.cy.example/a", "oats"),
      untitled("https://cy.example/b", "barley"),
    ],
    plan: plan([trial(essential)], processing, limits),
  }
}

const three_lost: List<Text> = [
  "Live entries lost: 3 of 5 (1 gone, 1 merged, 1 emptied).",
  "  ann.example: 1 of 2",
  "  bob.example: 1 of 1",
  "  cy.example: 1 of 2",
  "  total not excused: 3 of 5",
]

const lost_file = """
  \{"url":"https://ann.example/?p=1","why":"merged"\}
  \{"url":"https://bob.example/","why":"emptied"\}
  \{"url":"https://cy.example/b","why":"gone"\}

  """

const listing_losses = "plan.json --lost lost.jsonl"
const three_allowed = `{"total_percent": 60}`

test "a loss that's just at the limit is reported, and the switch is made" {
  three_losses(three_allowed).play(() => {
    run = run_command(listing_losses)
    expect run.exit_code == 0 and loss_block(run.stdout) == three_lost
    expect Peers.search.public_index != "live" and scenarios.read_file("lost.jsonl") == lost_file
  })
}

test "a total or a site that's over its limit refuses the switch, in a dry run too" {
  (limits, marked) =
    each((`{"total_percent": 59}`, 4), (`{"total_percent": 100, "min_site_entries": 1}`, 2))
  var expected = copy three_lost
  expected[marked].add(", over the limit")
  three_losses(limits).play(() => {
    run = run_command(listing_losses + each("", " --dry-run"))
    expect run.exit_code == 1 and loss_block(run.stdout) == expected
    expect scenarios.read_file("lost.jsonl") == lost_file
    expect run.stderr == "changeover: not switched: too many pages would be lost\n"
    expect Peers.search.public_index == "live"
  })
}

const bob_excused =
  `{"total_percent": 50, "min_site_entries": 1, "excused_hosts": ["WWW.Bob.example"]}`

test "an excused site is reported, but left out of the total" {
  var expected = copy three_lost
  expected[2] = "  bob.example: 1 of 1, excused"
  expected[4] = "  total not excused: 2 of 4"
  three_losses(bob_excused).play(() => {
    run = run_command("plan.json")
    expect run.exit_code == 0 and loss_block(run.stdout) == expected
  })
}

test "a missing essential result isn't excused, and is named before a loss that's over" {
  three_losses(each(bob_excused, `{}`), essential: [bob]).play(() => {
    run = run_command("plan.json")
    expect run.exit_code == 1 and loss_block(run.stdout)[0] == three_lost[0]
    expect run.stderr == "changeover: not switched: an essential result is missing\n"
  })
}

test "an empty index is named before a loss that's over" {
  scene = Scene { ..three_losses(`{}`), crawls: [] }
  scene.play(() => {
    run = run_command("plan.json")
    expect loss_block(run.stdout).last() == "  total not excused: 5 of 5, over the limit"
    expect run.exit_code == 1 and run.stderr == "changeover: not switched: the new index is empty\n"
  })
}

test "a page that's left with only a byte order mark is emptied" {
  three_losses(three_allowed).play(() => {
    Peers.crawler.crawl(bob, "<p>\u{feff}<form>moss</form>")
    expect loss_block(run_command("plan.json").stdout) == three_lost
  })
}

test "the live entries are read before the copy, and judged after its replays" {
  three_losses(three_allowed).play(() => {
    Peers.later = [Later { after: "_bulk", url: cys_oats }]
    run = run_command("plan.json")
    expect run.exit_code == 1 and run.stdout.contains("4 of 5 (2 gone,")

    copy_start =
      Peers.requests.find_where(request => request.peer == "crawler") else panic("it copied")
    expect not Peers.requests[copy_start..].any(is_scroll)
  })
}

test "without limits, the live entries aren't read" {
  small_web.play(() => {
    expect run_command("plan.json").exit_code == 0 and not Peers.requests.any(is_scroll)
  })
}

test "a reading that skips entries or breaks off stops the run before it builds anything" {
  three_losses(`{"total_percent": 100}`).play(() => {
    if each(true, false) {
      Peers.search.loses_scroll_reply = true
    } else {
      set_peer_behavior("search", Behavior { path: "/_search/scroll", response: :status(404) })
    }

    run = run_command("plan.json")
    expect run.exit_code == 3 and run.stderr.contains("can't read all of live")
    expect Peers.search.indexes.keys() == ["live"]
  })
}

test "whatever fails, a count is of all the live entries, and one that's over never switches" {
  three_losses(`{"total_percent": 59}`).play(() => {
    run = simulate(() => run_command("plan.json"))
    scenarios.wait(1m)
    expect run.exit_code != 0 and Peers.search.public_index == "live"
    if run.exit_code == 1 { expect loss_block(run.stdout)[..4] == three_lost[..4] }
  })
}

test "a mistake in the limits is named, before any call" {
  (limits, named) = each(
    (`{"site_percent": 101}`, "site_percent"),
    (`{"total_percent": -1}`, "total_percent"),
    (`{"total_percent": 2.5}`, "total_percent"),
    (`{"total_percent": null}`, "total_percent"),
    (`{"min_site_entries": 0}`, "min_site_entries"),
    (`{"excused_hosts": ["https://ann.example/"]}`, "excused_hosts"),
    (`{"excused_hosts": "ann.example"}`, "excused_hosts"),
    (`{"max_lost": 1}`, "max_lost"),
    (`{"unknown_keys": {}}`, "unknown_keys"),
    ("null", "loss_limits"),
    ("5", "loss_limits"),
  )
  three_losses(limits).play(() => {
    run = run_command(each("plan.json", "STET_UNKNOWN_KEYS=warn plan.json"))
    expect run.exit_code == 2 and run.stdout == "" and run.stderr.contains(named)
    expect Peers.requests.is_empty()
  })
}

test "with no losses, the file is replaced by an empty one" {
  scene = Scene { ..three_losses(`{}`), live: [untitled(post_two, "rye two")] }
  scene.play(() => {
    scenarios.write_file("lost.jsonl", lost_file)
    expect run_command(listing_losses).exit_code == 0 and scenarios.read_file("lost.jsonl") == ""
  })
}

test "a file that can't be written stops the switch" {
  three_losses(three_allowed).play(() => {
    run = run_command("plan.json --lost missing/lost.jsonl")
    expect run.exit_code == 3 and run.stderr.contains("missing/lost.jsonl")
    expect loss_block(run.stdout) == three_lost and Peers.search.public_index == "live"
  })
}

test "--lost needs limits" {
  small_web.play(() => {
    run = run_command(listing_losses)
    expect run.exit_code == 2 and run.stderr.contains("loss_limits") and Peers.requests.is_empty()
    expect scenarios.read_file("lost.jsonl") is none
  })
}

const four_lost: List<Text> = [
  "After the switch:",
  "Live entries lost: 4 of 5 (2 gone, 1 merged, 1 emptied).",
  "  cy.example: 2 of 2",
  "  ann.example: 1 of 2",
  "  bob.example: 1 of 1",
  "  total not excused: 4 of 5, over the limit",
]

test "a last replay that goes over the limit is reported, and the file isn't rewritten" {
  three_losses(three_allowed).play(() => {
    Peers.during_trials = [(cys_oats, none)]
    run = run_command(listing_losses)
    expect run.exit_code == 6 and warnings(run.stdout) == four_lost
    expect run.stderr == "changeover: switched, but too many pages were lost\n"
    expect Peers.search.public_index != "live" and scenarios.read_file("lost.jsonl") == lost_file
    expect Peers.search.scrolls.size == 1
  })
}

test "a last replay that stays within the limits has no second block" {
  three_losses(`{"total_percent": 80}`).play(() => {
    Peers.during_trials = [(cys_oats, none)]
    run = run_command("plan.json")
    expect run.exit_code == 0 and warnings(run.stdout).is_empty()
  })
}

test "a last replay can go over the limit without changing any entry" {
  three_losses(three_allowed).play(() => {
    Peers.during_trials = [("http://www.cy.example/a", "spelt"), (cys_oats, "oats")]
    run = run_command("plan.json")
    expect run.exit_code == 6 and warnings(run.stdout)[1].contains("2 merged")
    expect Peers.search.public_states.is_empty()
  })
}

test "after the switch, the other losses come first, and give the message" {
  (essential, first_line, reason): (List<Text>, Str, Str) = each(
    ([], "the index is empty.", "the index is empty"),
    ([post_two], "which is essential.", "an essential result is missing"),
  )
  three_losses(three_allowed, essential).play(() => {
    for url in [post_two, bob, cys_oats] { Peers.during_trials.push((url, none)) }
    run = run_command("plan.json")
    expect run.exit_code == 6 and run.stderr == "changeover: switched, but {reason}\n"
    lines = warnings(run.stdout)
    expect lines[0].ends_with(first_line) and lines.has("After the switch:")
    expect lines.last() == "  total not excused: 5 of 5, over the limit"
  })
}

test "a check that fails after the switch doesn't hide a loss that's over" {
  limits = each(three_allowed, `{"total_percent": 80}`)
  three_losses(limits).play(() => {
    Peers.during_trials = [(cys_oats, none)]
    Peers.search.trouble = :calls_of(each("_search", "_count"))
    run = run_command("plan.json")
    lines = warnings(run.stdout)
    if limits == three_allowed {
      expect run.exit_code == 6 and lines[1..] == four_lost
      expect lines[0].starts_with("After the switch, the index couldn't be checked: can't ")
    } else {
      expect run.exit_code == 5 and lines.is_empty()
    }
  })
}

// ## Pages that say noindex

const noindex = `<meta name="robots" content="noindex">`

table Sample | html: Str {
  a          | `<meta name="robots" content="noindex">rye a`
  b          | `<META CONTENT="NoFollow NOINDEX,noarchive" NAME=Robots>rye b`
  c          | `rye c<footer><meta name="robots" content=" None "></footer>`
  d          | `<meta name="robots" content="nofollow, max-image-preview: none">rye d`
  e          | `<meta name="googlebot" content="noindex">rye e`
  f          | `<!-- <meta name="robots" content="noindex"> -->rye noindex`
}

fn Sample.url(self) -> Text { "https://{@name}.example/" }

fn crawls_of(samples: [Sample]) -> List<(Text, Text?)> {
  samples.map(sample => (sample.url(), some(copy sample.html)))
}

fn obeying_noindex(crawls: [(Text, Text?)], essential: [Text] = []) -> Scene {
  Scene { crawls: copy crawls, plan: plan([trial(essential)], obeying) }
}

test "pages that say noindex are copied, counted and left out" {
  scene = Scene { crawls: crawls_of(Sample.all), plan: plan(processing: `{"obey_noindex": true}`) }
  scene.play(() => {
    run = run_command("plan.json")
    expect run.exit_code == 0 and indexed_urls() == [Sample.d, :e, :f].map(sample => sample.url())
    expect run.stdout.lines()[2..6] == [
      "Copied 6 pages.",
      "Replayed 0 changes.",
      "Passed over 3 pages marked noindex.",
      "The new index has 3 entries, after collapsing 0 duplicates.",
    ]
  })
}

test "noindex means nothing unless the plan obeys it" {
  processing = each(`{}`, `{"obey_noindex": false}`)
  scene = Scene { crawls: crawls_of(Sample.all), plan: plan(processing: processing) }
  scene.play(() => {
    run = run_command("plan.json")
    expect run.exit_code == 0 and indexed_urls() == Sample.all.map(sample => sample.url())
    expect not run.stdout.contains("Passed over")
  })
}

test "an obey_noindex that isn't true or false is named, before any call" {
  value = each(`"yes"`, `"true"`, "null", "1", "[]", `{}`)
  scene = Scene { plan: plan(processing: "\{\"obey_noindex\": {value}\}") }
  scene.play(() => {
    run = run_command("plan.json")
    expect run.exit_code == 2 and run.stdout == "" and run.stderr.contains("obey_noindex")
    expect Peers.requests.is_empty()
  })
}

test "a mirror or an older variant that says noindex is neither the entry nor a duplicate" {
  (marked, at) = each(("https://x.example/", 2), (anns_http, 0))
  var scene = obeying_noindex([(ann, "rye loaf"), (mirror, "rye loaf")])
  scene.crawls.insert(at, (marked, "{noindex}rye loaf"))
  scene.play(() => {
    run = run_command("plan.json")
    expect run.exit_code == 0 and indexed() == ["{ann} rye loaf"]
    expect run.stdout.lines()[4..6] == [
      "Passed over 1 page marked noindex.",
      "The new index has 1 entry, after collapsing 1 duplicate.",
    ]
  })
}

test "a page that's passed over is gone for the limits, and missing if it's essential" {
  excused = `{"excused_hosts": ["a.example"]}`
  (limits, essential, refusal): (Str, List<Text>, Str?) = each(
    (`{}`, [], "too many pages would be lost"),
    (excused, [], none),
    (excused, [Sample.a.url()], "an essential result is missing"),
  )
  scene = Scene {
    crawls: crawls_of([:a, :d]),
    live: [Sample.a, :d].map(sample => untitled(sample.url(), "rye")),
    plan: plan([trial(essential)], obeying, limits),
  }

  scene.play(() => {
    run = run_command("plan.json")
    expect run.exit_code == if refusal is none { 0 } else { 1 }
    expect run.stderr == (refusal.map(reason => "changeover: not switched: {reason}\n") else "")
    expect loss_block(run.stdout)[0] == "Live entries lost: 1 of 2 (1 gone, 0 merged, 0 emptied)."
  })
}

test "a mirror doesn't stand in for an essential page that says noindex" {
  scene = obeying_noindex([(ann, "{noindex}rye"), (mirror, "rye")], essential: [ann])
  scene.play(() => {
    expect run_command("plan.json").exit_code == 1 and Peers.search.public_index == "live"
  })
}

test "a live entry that's passed over is merged if a newer variant has other words" {
  (words, merged) = each(("rye", 0), ("rye loaf", 1))
  scene = Scene {
    crawls: [(ann, "{noindex}rye"), (anns_http, words)],
    live: [untitled(ann, "rye")],
    plan: plan(processing: obeying, limits: `{}`),
  }

  scene.play(() => {
    expect loss_block(run_command("plan.json").stdout)[0]
      == "Live entries lost: {merged} of 1 (0 gone, {merged} merged, 0 emptied)."
  })
}

test "the last replay passes over a new page that says noindex" {
  scene = obeying_noindex(crawls_of([:d]))
  scene.play(() => {
    Peers.during_trials = crawls_of([:a, :e])
    run = run_command("plan.json")
    expect run.exit_code == 0 and run.stdout.contains("\nPassed over 0 pages marked noindex.\n")
    expect indexed_urls() == [Sample.d.url(), Sample.e.url()]
  })
}

test "an essential page that gains the tag during the trials is taken out, and reported" {
  scene = obeying_noindex([(ann, "rye"), (bob, "rye bob")], essential: [ann])
  scene.play(() => {
    Peers.during_trials = [(ann, "{noindex}rye")]
    run = run_command("plan.json")
    expect run.exit_code == 6 and warnings(run.stdout) == [ann_is_missing]
    expect indexed_urls() == [bob]
  })
}

// The crawler has Bob's page and `first`, and makes one more change, at any stage of the run.
fn expect_left(first: [(Text, Text?)], url: Str, html: Text?, left: [Text]) {
  scene = obeying_noindex(first)
  scene.play(() => {
    Peers.crawler.crawl(bob, "rye bob")
    crawl_at(each(Stage.all), url, html)
    expect run_command("plan.json").exit_code == 0
    expect indexed() == (left + ["{bob} rye bob"]).sorted()
  })
}

test "a page that gains the tag loses its entry, and a mirror takes over" {
  marked = noindex + each("rye", "rye draft")
  expect_left([(ann, "rye"), (mirror, "rye")], ann, marked, left: ["{mirror} rye"])
}

test "a page that drops the tag is indexed, at that address or a variant" {
  url = each(ann, anns_http)
  expect_left([(ann, "{noindex}rye")], url, "rye", left: ["{url} rye"])
}

test "an outdated variant doesn't take the place of a newer copy that says noindex" {
  expect_left([(anns_http, "rye old")], ann, "{noindex}rye new", left: [])
}

test "a variant that says noindex doesn't take over from a removed page" {
  removed: List<(Text, Text?)> = [(anns_http, "rye old"), (ann, "rye new"), (bob, "rye bob")]
  scene = obeying_noindex(removed)
  scene.play(() => {
    Peers.during_trials = [(ann, none), (anns_variant, "{noindex}rye new")]
    expect run_command("plan.json").exit_code == 0 and indexed_urls() == [bob]
  })
}

test "an older variant with the same words doesn't keep a page that gains the tag" {
  expect_left([(anns_http, "rye"), (ann, "rye")], ann, "{noindex}rye", left: [])
}

test "a copy that says noindex doesn't revive a variant by going back to its words" {
  expect_left([(anns_http, "rye old"), (ann, "rye new")], ann, "{noindex}rye old", left: [])
}

const anns_feed = "https://ann.example/rye?utm_source=feed"

const diary: List<(Text, Text?)> = [
  (anns_feed, "rye diary"),
  (ann, "{noindex}rye diary"),
  (bob, "rye bob"),
]

test "a page whose newest copy says noindex has no duplicates, and is missing if it's essential" {
  is_essential = each(false, true)
  scene = obeying_noindex(diary, essential: if is_essential { [ann] } else { [] })
  scene.play(() => {
    run = run_command("plan.json")
    expect run.exit_code == if is_essential { 1 } else { 0 }
    expect indexed_urls().join(" ") == if is_essential { "" } else { bob }
    expect run.stdout.lines()[4..6] == [
      "Passed over 1 page marked noindex.",
      "The new index has 1 entry, after collapsing 0 duplicates.",
    ]
  })
}

test "a page that said noindex stays out until a variant is crawled without it, unlike a mirror" {
  (url, html, left): (Text, Text?, List<Text>) = each(
    (ann, none, [bob]),
    (anns_feed, "rye diary", [anns_feed, bob]),
    (mirror, "rye diary", [bob, mirror]),
  )
  scene = obeying_noindex(diary)
  scene.play(() => {
    Peers.during_trials = [(url, html)]
    expect run_command("plan.json").exit_code == 0 and indexed_urls() == left
  })
}

test "an address counts as passed over once, by its copy after the replays" {
  (html, counted): (Text?, Str) =
    each(("{noindex}oats", "2 pages"), ("oats", "1 page"), (none, "1 page"))
  scene = obeying_noindex([(anns_http, "{noindex}old"), (ann, "{noindex}rye"), (bob, "rye bob")])
  scene.play(() => {
    Peers.later = [Later { after: "_bulk", url: ann, html }]
    expect run_command("plan.json").stdout.lines()[3..5]
      == ["Replayed 1 change.", "Passed over {counted} marked noindex."]
  })
}

test "whatever fails, nothing of a copy that says noindex is sent to the search server" {
  scene = obeying_noindex([(ann, "rye"), (bob, "rye bob"), (cat, "{noindex}rye diary")])
  scene.play(() => {
    Peers.during_trials = [(ann, "{noindex}diary")]
    run = simulate(() => run_command("plan.json"))
    scenarios.wait(1m)
    expect not Peers.requests.any(sent => sent.body.contains(cat) or sent.body.contains("diary"))
    if run.exit_code == 0 { expect indexed_urls() == [bob] }
  })
}

// ## Careless markup

const open_picture = `<h1>Ann</h1><a href="/"><svg><use href="#logo"/></a>`

test "a script after a picture that lacks its end tag has no words, and no tag that counts" {
  script = each("for(i=0;i<n;i++)f(i)", "s='{noindex}'")
  expect_left([], ann, "{open_picture}<script>{script}</script><p>rye</p>", left: ["{ann} Ann rye"])
}

test "a script after a picture that lacks its end tag doesn't hide a real tag" {
  page = open_picture + `<script>s.split("<!--")</script>` + noindex
  scene = obeying_noindex([(bob, "rye bob"), (ann, page)])
  scene.play(() => {
    run = run_command("plan.json")
    expect run.exit_code == 0 and indexed_urls() == [bob]
    expect run.stdout.contains("Passed over 1 page marked")
  })
}

// ## Posts that a plan turns into mirrors

const skipping_main = `{"skipped_elements": ["main"], "min_mirror_chars": 0}`

// `text` is its live entry's, and `html` is the crawler's copy.
data Post { url: Text, text: Text, html: Text }

const posts: List<Post> = [
  Post { url: "https://ann.example/1", text: "rye one", html: "rye<main>one</main>" },
  Post { url: "https://ann.example/2", text: "rye two", html: "rye<main>two</main>" },
  Post { url: "https://ann.example/print/1", text: "rye one", html: "rye<main>one</main>" },
  Post { url: mirror, text: "copy of rye", html: "<main>copy of</main>rye" },
]

fn blog(published: [Post], processing: Str) -> Scene {
  Scene {
    crawls: published.map(post => (copy post.url, some(copy post.html))),
    live: published.map(post => untitled(post.url, post.text)),
    plan: plan(processing: processing, limits: `{"total_percent": 0}`),
  }
}

fn merged_lines(merged: [Post]) -> Text {
  merged.map(post => "\{\"url\":\"{post.url}\",\"why\":\"merged\"\}\n").join("")
}

test "a post that's collapsed into another is merged, unless it had the chosen one's text" {
  blog(posts, skipping_main).play(() => {
    run = run_command(listing_losses)
    expect run.exit_code == 1 and Peers.search.public_index == "live"
    expect scenarios.read_file("lost.jsonl") == merged_lines(posts[1..2])
    expect loss_block(run.stdout) == [
      "Live entries lost: 1 of 4 (0 gone, 1 merged, 0 emptied).",
      "  ann.example: 1 of 3",
      "  total not excused: 1 of 4, over the limit",
    ]
  })
}

test "posts that differed are all merged if the chosen address had no live entry" {
  var scene = blog(posts, skipping_main)
  _ = scene.live.remove(0)
  scene.play(() => {
    run = run_command(listing_losses)
    expect run.exit_code == 1 and run.stdout.contains("Live entries lost: 2 of 3 ")
    expect scenarios.read_file("lost.jsonl") == merged_lines(posts[1..3])
  })
}

test "posts that stay apart aren't lost, until the last replay collapses them" {
  is_collapsed = each(false, true)
  blog(posts, any_mirrors).play(() => {
    if is_collapsed { Peers.during_trials = [(posts[1].url, posts[0].html)] }
    run = run_command(listing_losses)
    expect run.exit_code == if is_collapsed { 6 } else { 0 }
    expect scenarios.read_file("lost.jsonl") == ""
  })
}

type Topic = one | two | three
type Rewrites = List<(Topic, Topic)> where 1 <= it.size <= 8

test "however a site's posts are reworded, no more texts count as kept than it has entries left" (
  rewrites: Rewrites,
) {
  var published = List<Post>()
  for at, (was, now) in rewrites {
    published.push(Post { url: "https://ann.example/{at}", text: was.name, html: now.name })
  }

  blog(published, any_mirrors).play(() => {
    _ = run_command(listing_losses)
    lost = scenarios.read_file("lost.jsonl") else panic("it counted")
    kept = published.filter(post => not lost.contains(json.quote(post.url)))
    [_, name] = Peers.search.indexes.keys() else panic("one index was created")
    expect Set.of(kept.map(post => copy post.text)).size
      <= Peers.search.indexes[name].searchable.size
  })
}

// ## A crawler that never rests

data Story {
  plan: Plan,
  live: Map<Address, Markup>,
  before: List<Crawl>,
  during: List<Crawl>,  // one after each call
}

fn document(entry: Entry) -> Document {
  Document { url: entry.address.url, title: entry.words.title, text: entry.words.text }
}

fn as_html(crawls: [Crawl]) -> List<(Text, Text?)> {
  crawls.map(crawl => (copy crawl.address.url, crawl.markup?.html))
}

fn Story.model_at(self, version: Int) -> Model {
  history = @before + @during
  sent = copy Peers.crawler.sent
  Model(@plan, history[..version], at => sent.has(at + 1))
}

fn expect_checked_as_modeled(run: scenarios.CommandResult, left: Model) {
  loss = left.loss()
  expect run.exit_code == if loss is none { 0 } else { 6 }
  expect run.stderr == (loss.map(reason => "changeover: switched, but {reason}\n") else "")
  expect warnings(run.stdout) == left.warnings()
}

fn Story.expect_as_modeled(self, is_dry_run: Bool) {
  live = @live.map((address, markup) => Entry { address, words: @plan.words(markup) })
  scene = Scene { crawls: as_html(@before), live: live.map(document), plan: @plan.written() }
  scene.play(() => {
    Peers.later = as_html(@during).map(((url, html)) => Later { after: "", url, html })
    run = run_command(if is_dry_run { "plan.json --dry-run" } else { "plan.json" })
    var expected = @model_at(Peers.told_at_trials)
    report = expected.report(live)
    expect run.stdout.lines()[4..].first_items(report.size).join("\n") == report.join("\n")

    refusal = expected.refusal()
    [_, name] = Peers.search.indexes.keys() else panic("one index was created")
    is_switched = refusal is none and not is_dry_run
    expect Peers.search.public_index == if is_switched { name } else { "live" }
    if is_switched {
      reported = run.stdout.cut_text("the crawler's version ").1 else panic("it caught up")
      reached = reported.cut('.').0.to_int() else panic("that's a version")
      expect reached >= Peers.version_at_switch
      expected = @model_at(reached)
      expect_checked_as_modeled(run, expected)
    } else {
      expect run.exit_code == if refusal is none { 0 } else { 1 }
      expect run.stderr == (refusal.map(reason => "changeover: not switched: {reason}\n") else "")
    }

    expect Peers.search.indexes[name].searchable.sorted_by(entry => entry.url[..])
      == expected.entries().map(document).sorted_by(entry => entry.url[..])
  })
}

test "with a change after every call, the index, the report and the verdict match a model" (
  story: Story,
  is_dry_run: Bool,
) {
  story.expect_as_modeled(is_dry_run)
}

// Most drawn essentials aren't found, so it takes this test to reach the last replay often.
test "with nothing essential, the index that's switched to matches a model" (drawn: Story) {
  var story = copy drawn
  for edit trial in story.plan.trials { trial.essential = [] }
  story.expect_as_modeled(is_dry_run: false)
}

// ## Drawn last replays

fn entry_of(stored: Document) -> Entry {
  address = Address.all.first_where(each => each.url == stored.url) else panic("it was crawled")
  Entry { address, words: Words { title: stored.title, text: stored.text } }
}

// Until a refresh, a search can see each entry as it is now or as it was at the last one.
fn expect_no_doubles(index: fake_search.Index, drawn: Plan) {
  entries = index.documents.values().map(entry_of)
  for at, one in entries {
    for other in entries[..at] { expect not drawn.is_double(one, other) }
    for other in index.searchable.map(entry_of) {
      expect one.words == other.words or not drawn.is_double(one, other)
    }
  }
}

// The crawler starts with `first`, and makes its `changes` during the trials.
data LastReplay { plan: Plan, first: Map<Address, Markup>, changes: List<Crawl> }

// Passes `check` the run, and models of the index before and after the last replay. Whatever leads
// a trial's results is made essential, so that only an empty index is refused.
fn LastReplay.run(self, fates: [Fate], check: fn(scenarios.CommandResult, Model, Model)) {
  history = @first.map((address, markup) => Crawl { address, markup })
  passing = Model(@plan, history, _ => true).plan_that_passes()
  before = Model(passing, history, _ => true)
  scene = Scene { crawls: as_html(history), live: small_web.live, plan: passing.written() }
  scene.play(() => {
    Peers.during_trials = as_html(@changes)
    Peers.search.trouble = :in_turn(copy fates)
    run = run_command("plan.json")
    if before.entries().is_empty() {
      expect run.exit_code == 1
    } else {
      check(run, before, Model(passing, history + @changes, _ => true))
    }
  })
}

test "whatever the last replay changes, the user is told just what it took away" (
  replay: LastReplay,
) {
  replay.run([], (run, _, after) => expect_checked_as_modeled(run, after))
}

// The replay could stop after any write, so the index is looked at after each one.
fn LastReplay.expect_safe_throughout(self, fates: [Fate]) {
  @run(fates, (run, before, after) => {
    wanted = after.entries().map(document)
    unchanged = before.entries().map(document).filter(entry => wanted.has(entry))
    for state in copy Peers.search.public_states {
      expect_no_doubles(state, @plan)
      for entry in unchanged { expect state.documents.values().has(entry) }
    }

    if run.exit_code == 5 {
      expect Peers.search.has_rejected or Peers.search.times_busy > 12  // It waits twelve times.
    } else {
      expect public_entries().sorted_by(entry => entry.url[..])
        == wanted.sorted_by(entry => entry.url[..])
    }
  })
}

test "whichever writes are rejected, no page is ever there twice, and the unchanged ones stay" (
  replay: LastReplay,
  fates: List<Fate>,
) {
  replay.expect_safe_throughout(if each(false, true) { fates } else { [] })
}

fn mirroring(obeys_noindex: Bool) -> Plan {
  trial = model.Trial { query: :oats, top: 1, essential: [] }
  Plan {
    trials: [trial, trial],
    fields: :usual,
    skips_aside: false,
    ignores_ref: false,
    preferred: none,
    mirror_limit: :any_page,
    obeys_noindex,
  }
}

// Drawn replays seldom take a page out of a group that its mirror stays in.
test "however three pages move between two groups, none is ever there twice" {
  var replay = LastReplay { plan: mirroring(obeys_noindex: false), first: Map(), changes: [] }
  for address in [Address.a_secure, :b_secure, :c_secure] {
    replay.first[address] = each(Markup.short, :long)
    replay.changes.push(Crawl { address, markup: each(none, :short, :long) })
  }

  replay.expect_safe_throughout([])
}

test "however a page, its variant and its mirror gain or drop noindex, none is ever there twice" {
  var replay = LastReplay { plan: mirroring(obeys_noindex: true), first: Map(), changes: [] }
  for address in [Address.a_plain, :a_secure, :b_secure] {
    replay.first[address] = each(Markup.short, :marked_short)
    replay.changes.push(Crawl { address, markup: each(Markup.short, :marked_short, :marked_long) })
  }

  replay.expect_safe_throughout([])
}

// ## Drawn losses

// `drawn_live` may have an address more than once.
fn LastReplay.expect_losses_as_modeled(
  self,
  drawn_live: [(Address, Markup)],
  limits: model.Limits,
) {
  live = drawn_live.map(((address, markup)) => Entry { address, words: @plan.words(markup) })
  history = @first.map((address, markup) => Crawl { address, markup })
  var lenient = copy @plan
  for edit trial in lenient.trials { trial.essential = [] }
  before = Model(lenient, history, _ => true)
  after = Model(lenient, history + @changes, _ => true)

  scene = Scene {
    crawls: as_html(history),
    live: live.map(document),
    plan: lenient.written(limits),
  }

  scene.play(() => {
    Peers.during_trials = as_html(@changes)
    run = run_command(listing_losses)
    expect loss_block(run.stdout) == before.loss_block(live, limits)
    expect scenarios.read_file("lost.jsonl") == before.lost_file(live)

    is_refused = before.refusal() is not none or before.is_over(live, limits)
    expect (Peers.search.public_index == "live") == is_refused
    if is_refused {
      reason = before.refusal() else "too many pages would be lost"
      expect run.exit_code == 1 and run.stderr == "changeover: not switched: {reason}\n"
    } else if after.is_over(live, limits) {
      reason = after.loss() else "too many pages were lost"
      expect run.exit_code == 6 and run.stderr == "changeover: switched, but {reason}\n"
      expect warnings(run.stdout)
        == after.warnings() + ["After the switch:"] + after.loss_block(live, limits)
    } else {
      expect_checked_as_modeled(run, after)
    }
  })
}

test "whatever is lost, the blocks, the file and the verdict match a model" (
  replay: LastReplay,
  live: List<(Address, Markup)>,
  limits: model.Limits,
) {
  replay.expect_losses_as_modeled(live, limits)
}

// Most drawn live indexes lose too much at once, so it takes this test to reach the switch often.
test "if the live index has the crawler's pages, what's lost after the switch matches a model" (
  replay: LastReplay,
  limits: model.Limits,
) {
  replay.expect_losses_as_modeled(replay.first.map((address, markup) => (address, markup)), limits)
}

// Drawn live indexes seldom have two pages of a site in one group. Here `a_tagged` is its own page.
test "whatever a group's live entries said, what's merged matches a model" {
  var replay = LastReplay { plan: mirroring(obeys_noindex: false), first: Map(), changes: [] }
  replay.plan.preferred = each(none, :b)
  now = each(Markup.short, :only_title)
  var live = List<(Address, Markup)>()
  for address in [Address.a_secure, :a_plain, :a_tagged, :b_plain] {
    replay.first[address] = now
    was: Markup? = each(none, :short, :long)
    if was is some(markup) { live.push((address, markup)) }
  }

  limits = model.Limits { total: 1, site: 2, min_site_entries: 1, excused: none }
  replay.expect_losses_as_modeled(live, limits)
}

// ## Failures

test "whatever fails, the public sees a whole index and the exit code is true" {
  small_web.play(() => {
    Peers.later = [Later { after: "_bulk", url: ann }]
    run = simulate(() => run_command("plan.json"))
    scenarios.wait(1m)  // Calls may still take effect.

    is_switched = Peers.search.public_index != "live"
    if run.exit_code is 0 | 5 { expect is_switched }
    if run.exit_code is 1 | 2 | 3 { expect not is_switched }
    whole = ["{bob} rye whisky", "{mirror} rye bread"]
    if is_switched { expect indexed() == whole }

    expect run_command("plan.json").exit_code == 0
    expect indexed() == whole
  })
}

test "whatever fails, success means that the last replay is in the index" {
  small_web.play(() => {
    Peers.later = [Later { after: "_search", url: bob, html: "rye gin" }]
    run = simulate(() => run_command("plan.json"))
    scenarios.wait(1m)

    says_switched = run.stdout.contains("Switched")
    was_killed = run.exit_code == 137
    if not was_killed { expect says_switched == (run.exit_code is 0 | 5) }
    if Peers.search.public_index == "live" {
      expect not says_switched
      return
    }

    is_caught_up = indexed() == ["{ann} rye bread", "{bob} rye gin"]
    is_as_tried = indexed() == ["{ann} rye bread", "{bob} rye whisky"]
    is_halfway = indexed() == ["{ann} rye bread"]
    expect is_caught_up or ((is_as_tried or is_halfway) and run.exit_code != 0)
  })
}

test "whatever fails, a run whose last replay loses an essential result doesn't exit with 0" {
  ann_and_bob(copies: [mirror], essential: [ann]).play(() => {
    Peers.during_trials = [(ann, "oats")]
    run = simulate(() => run_command("plan.json"))
    scenarios.wait(1m)

    is_switched = Peers.search.public_index != "live"
    expect run.exit_code != 0
    if run.exit_code is 5 | 6 { expect is_switched }
    if run.exit_code is 1 | 2 | 3 { expect not is_switched }
    if run.exit_code == 6 { expect warnings(run.stdout) == [ann_is_missing] }
    for state in copy Peers.search.public_states {
      expect state.documents.count((_, entry) => entry.url == ann) <= 1
      expect state.documents.any((_, entry) => entry.url == bob)
    }
  })
}

test "flaky servers don't let a failed trial through" {
  small_web.play(() => {
    Peers.later = [Later { after: "_bulk", url: bob }]
    set_peer("crawler", :flaky(30))
    set_peer("search", :flaky(30))
    expect simulate(only: [], () => run_command("plan.json")).exit_code is 1 | 3
    expect Peers.search.public_index == "live"
  })
}

test "of two runs at once, one switches and the other says that it didn't" {
  small_web.play(() => {
    // The delay makes sure that both have looked up the live index before either switches.
    set_peer_behavior("crawler", Behavior { path: "/head", response: :slow(10s) })
    runs = simulate(only: [], () => tasks.map_index(2, _ => run_command("plan.json")))
    expect runs.map(run => run.exit_code).sorted() == [0, 3]
    for run in runs {
      expect run.stdout.contains("Building {Peers.search.public_index}.") == (run.exit_code == 0)
    }
  })
}
