// Whole runs: what the copy and the replays put in the new index.
import codec
import sha256
import server/scenarios { Behavior, PeerRequest, Peers, run_command, set_peer_behavior }
import ../fake_crawler { Misnaming }
import ../scenes {
  Later, Scene, Servers, Stage, ann, anns_http, anns_variant, any_mirrors, bob, cat, crawl_at,
  differences, indexed, indexed_urls, mirror, obeying, plan, public_entries, small_web, trial,
  untitled,
}
import ../search { Document }

with scenarios
with Peers = Servers {}

// ## Entries

test "each group of duplicates gets one entry" {
  small_web.play(() => {
    expect run_command("plan.json").exit_code == 0
    expect indexed() == ["{ann} rye bread", "{bob} rye whisky"]
  })
}

test "an entry has its page's address, title and text" {
  small_web.play(() => {
    Peers.crawler.crawl(cat, "<title>Cat's \"lawn\"</title><p>rye<p>grass")
    expect run_command("plan.json").exit_code == 0
    expect public_entries().has(Document { url: cat, title: "Cat's \"lawn\"", text: "rye grass" })
  })
}

// README.md gives this recipe, so that another indexer can go on from a run.
test "an entry's id is the hash of its title and text, and of its address too if it's short" {
  (processing, hashed): (Str?, Str) = each(
    (any_mirrors, "Rye\nrye loaf\nanywhere"),
    (none, "Rye\nrye loaf\npage https://ann.example/rye"),
  )
  scene = Scene {
    crawls: [("http://www.ann.example/rye/", "<title>Rye</title>rye loaf")],
    plan: plan(processing: processing),
  }

  scene.play(() => {
    expect run_command("plan.json").exit_code == 0
    name = Peers.search.public_index
    expect Peers.search.indexes[name].documents.keys() == [codec.hex(sha256.sha256(hashed))]
  })
}

test "a byte order mark doesn't keep mirrors apart, or make a title" {
  rye_loaf = "<title>Rye</title><p>rye loaf</p>"
  mirrored = "<!-- Mirrored -->\u{feff}{rye_loaf}<p>&#8203;</p><p>&zwnj;</p>"
  original = each("\u{feff}", "<title>\u{feff}</title>") + rye_loaf
  scene = Scene {
    crawls: [(bob, "rye bob"), (ann, original), (mirror, mirrored)],
    plan: plan(processing: obeying),
  }

  scene.play(() => {
    expect run_command("plan.json").exit_code == 0 and indexed_urls() == [ann, bob]
    expect public_entries().has(Document { url: ann, title: "Rye", text: "rye loaf" })
  })
}

test "a noscript and a zero-width space part words, and a non-joiner doesn't" {
  page = "<noscript>enable js</noscript>rye&#8203;loaf a&zwnj;b"
  scene = Scene { crawls: [(bob, "rye bob")], plan: plan(processing: obeying) }
  scene.play(() => {
    crawl_at(each(Stage.all), ann, page)
    expect run_command("plan.json").exit_code == 0
    expect indexed() == ["{ann} enable js rye loaf a\u{200c}b", "{bob} rye bob"]
  })
}

// ## Replays

test "changes behind the copy's cursor are replayed" {
  small_web.play(() => {
    Peers.later = [
      Later { after: "GET/pages", url: ann, html: "rye rolls" },
      Later { after: "GET/pages", url: cat, html: "rye grass" },
    ]
    expect run_command("plan.json").stdout.contains("Replayed 2 changes.")
    expect indexed()
      == ["{ann} rye rolls", "{bob} rye whisky", "{cat} rye grass", "{mirror} rye bread"]
  })
}

test "removing a page that's been copied promotes its mirror" {
  small_web.play(() => {
    Peers.later = [
      Later { after: "GET/pages", url: ann },
      Later { after: "_bulk", url: anns_variant },
    ]
    expect run_command("plan.json").exit_code == 0
    expect indexed() == ["{bob} rye whisky", "{mirror} rye bread"]
  })
}

test "a crawler that keeps changing gets three replays before the trials, and one after" {
  small_web.play(() => {
    Peers.later = List.filled_by(9, n => Later { after: "_refresh", url: cat, html: "rye {n + 1}" })
    expect run_command("plan.json").stdout.contains("Replayed 3 changes.")
    expect indexed().has("{cat} rye 4")
  })
}

test "a write that arrives after the run doesn't revive a page or undo a promotion" {
  small_web.play(() => {
    Peers.crawler.crawl(cat, "rye grass")
    Peers.later = [Later { after: "_bulk", url: cat }, Later { after: "", url: ann }]
    expect run_command("plan.json").exit_code == 0

    var server = copy Peers.search
    first_write = Peers.requests.first_where(request => request.route is [_, _, "_bulk"])
      else panic("there was a write")
    _ = server.respond(PeerRequest { ..first_write, at: first_write.at + each(0s, 59m) })
    documents = server.indexes[server.public_index].documents.values()
    expect documents.map(entry => copy entry.url).sorted() == [bob, mirror]
  })
}

// ## A page whose newest copy is removed

// Ann has rewritten her page, and its http address was last crawled when it said `http_says`.
fn rewritten_page(http_says: Str, essential: [Text] = []) -> Scene {
  Scene {
    crawls: [(anns_http, http_says), (ann, "rye new"), (bob, "rye bob")],
    live: [untitled(ann, "rye"), untitled(bob, "rye")],
    plan: plan([trial(essential)], any_mirrors),
  }
}

const removal_after_copy = Later { after: "_bulk", url: ann }

test "an outdated variant doesn't bring a removed page back" {
  rewritten_page("rye old").play(() => {
    Peers.later = [removal_after_copy]
    run = run_command("plan.json")
    expect run.exit_code == 0 and indexed() == ["{bob} rye bob"]
    expect differences(run.stdout) == ["lost {ann}"]
    expect run.stdout.contains("The new index has 1 entry, after collapsing 0 duplicates.")
  })
}

test "an outdated variant doesn't bring back a page that's removed during the trials" {
  rewritten_page("rye old").play(() => {
    Peers.later = [Later { after: "_search", url: ann }]
    expect run_command("plan.json").exit_code == 0 and indexed() == ["{bob} rye bob"]
  })
}

test "an outdated variant doesn't bring a page back by escaping its query" {
  small_web.play(() => {
    Peers.crawler.crawl("{cat}?user=%7Ecat", "rye old")
    Peers.crawler.crawl("{cat}?user=~cat", "rye new")
    Peers.later = [Later { after: "_bulk", url: "{cat}?user=~cat" }]
    expect run_command("plan.json").exit_code == 0
    expect indexed() == ["{ann} rye bread", "{bob} rye whisky"]
  })
}

test "an outdated variant doesn't bring a page back by an ignored parameter that needs escapes" {
  small_web.with_plan(plan(processing: `{"ignored_parameters": ["réf"]}`)).play(() => {
    Peers.crawler.crawl("{cat}?réf=feed", "rye old")
    Peers.crawler.crawl(cat, "rye new")
    Peers.later = [Later { after: "_bulk", url: cat }]
    expect run_command("plan.json").exit_code == 0
    expect not indexed().any(entry => entry.starts_with(cat))
  })
}

test "neither an outdated variant nor a mirror stands in for a removed essential page" {
  rewritten_page("rye old", essential: [each(ann, anns_http)]).play(() => {
    Peers.later = [removal_after_copy]
    if each(false, true) { Peers.crawler.crawl(mirror, "rye new") }
    expect run_command("plan.json").exit_code == 1 and Peers.search.public_index == "live"
  })
}

test "a variant with the same words takes over" {
  rewritten_page("rye new", essential: [ann]).play(() => {
    Peers.later = [removal_after_copy]
    run = run_command("plan.json")
    expect run.exit_code == 0 and indexed() == ["{anns_http} rye new", "{bob} rye bob"]
    expect differences(run.stdout) == ["moved {ann} -> {anns_http}"]
  })
}

test "a mirror takes over, and an outdated variant doesn't" {
  rewritten_page("rye old").play(() => {
    Peers.later = [removal_after_copy]
    Peers.crawler.crawl(mirror, "rye new")
    run = run_command("plan.json")
    expect run.exit_code == 0 and indexed() == ["{bob} rye bob", "{mirror} rye new"]
    expect differences(run.stdout) == ["gained {mirror}", "lost {ann}"]
  })
}

test "a variant that's crawled again is the newest copy" {
  rewritten_page("rye old").play(() => {
    recrawl = Later { after: each("", "_bulk"), url: anns_http, html: "rye old" }
    Peers.later = [removal_after_copy, recrawl]
    expect run_command("plan.json").exit_code == 0
    expect indexed() == ["{anns_http} rye old", "{bob} rye bob"]
  })
}

// ## A build that can't be trusted

test "an index with the wrong number of entries is an error" {
  small_web.play(() => {
    Peers.search.loses_writes = true
    run = run_command("plan.json")
    expect run.exit_code == 3 and run.stderr.contains("has 0 entries, but should have 2")
  })
}

test "a crawler that has forgotten its changes is an error" {
  small_web.play(() => {
    Peers.later = [Later { after: "GET/pages", url: ann }]
    set_peer_behavior("crawler", Behavior { path: "/changes", response: :status(410) })
    run = run_command("plan.json")
    expect run.exit_code == 3 and run.stderr.contains("410")
  })
}

test "whichever field one of the crawler's replies lacks, the run names it and doesn't switch" {
  // Each comes with the number of replies before the trials that have it.
  (field, replies) =
    each(("version", 8), ("pages", 3), ("next", 3), ("changes", 2), ("url", 5), ("html", 5))
  small_web.play(() => {
    Peers.crawler.crawl(cat, "rye grass")
    Peers.later =
      ["rolls", "buns", "cake"].map(html => Later { after: "GET/pages", url: ann, html })
    Peers.crawler.misnaming = Misnaming { field, spared: each(0..replies) }
    run = run_command("plan.json")
    expect run.exit_code == 3 and run.stderr.contains(field)
    expect Peers.search.public_index == "live"
  })
}
