// These tests run the real main against a fake crawler and a fake search server.
import server/scenarios {
  Behavior, FakeResponse, PeerRequest, Peers, peer_address, run_command, set_peer_behavior,
}
import ./fake_crawler { FakeCrawler }
import ./fake_search { FakeSearch }

// ## The servers

// A change that the crawler makes right after a call whose method and path end in `after`.
data Later { after: Text, url: Text, html: Text? = none }

shared type Servers {
  crawler: FakeCrawler = FakeCrawler {},
  search: FakeSearch = FakeSearch {},
  later: List<Later> = [],
}

Servers is Peers {
  fn respond(edit self, request: PeerRequest) -> FakeResponse {
    response = if request.peer == "crawler" {
      @crawler.respond(request)
    } else {
      @search.respond(request)
    }

    if @later.first() is some(next) and request.route.join("/").ends_with(next.after) {
      change = @later.remove(0)
      @crawler.crawl(change.url, change.html)
    }

    response
  }
}

with scenarios
with Peers = Servers {}

// ## The scene

const ann = "https://ann.example/rye"
const anns_variant = "http://www.ann.example/rye/?utm_source=feed"
const mirror = "https://mirror.example/ann/rye"
const bob = "https://bob.example/"
const cat = "https://cat.example/"
const gone = "https://gone.example/"

const plan = """
  \{
    "public_name": "pages",
    "processing": \{"min_mirror_chars": 0\},
    "trials": [\{"query": "rye", "essential": ["https://bob.example/"]\}]
  \}
  """

fn with_servers(story: fn()) {
  Peers.crawler.crawl(ann, "<nav>Home</nav>rye bread")
  Peers.crawler.crawl(anns_variant, "<nav>Home</nav>rye bread")
  Peers.crawler.crawl(mirror, "<p>rye bread<footer>A mirror</footer>")
  Peers.crawler.crawl(bob, "rye whisky")
  Peers.search.indexes["live"].searchable =
    [mirror, bob, gone].map(url => { search.Document { url, title: "", text: "rye" } })

  variables: [Str] = [
    "CRAWLER_URL={peer_address("crawler")}",
    "SEARCH_URL={peer_address("search")}",
  ]
  scenarios.run(main, autostart: false, settings: variables, files: [("plan.json", plan)], story)
}

fn indexed() -> List<Text> {
  name = Peers.search.indexes.keys().last() else panic("there's always an index")
  Peers.search.indexes[name].searchable.map(entry => "{entry.url} {entry.text}").sorted()
}

// ## Building

test "each group of duplicates gets one entry" {
  with_servers(() => {
    expect run_command("plan.json").exit_code == 0
    expect indexed() == ["{ann} rye bread", "{bob} rye whisky"]
  })
}

test "changes behind the copy's cursor are replayed" {
  with_servers(() => {
    Peers.later = [
      Later { after: "GET/pages", url: ann, html: "rye rolls" },
      Later { after: "GET/pages", url: cat, html: "rye grass" },
    ]
    expect run_command("plan.json").stdout.contains("Replayed 2 changes.")
    expect indexed()
      == ["{ann} rye rolls", "{bob} rye whisky", "{cat} rye grass", "{mirror} rye bread"]
  })
}

test "removing a page that's been copied promotes its mirror" {
  with_servers(() => {
    Peers.later = [
      Later { after: "GET/pages", url: ann },
      Later { after: "_bulk", url: anns_variant },
    ]
    expect run_command("plan.json").exit_code == 0
    expect indexed() == ["{bob} rye whisky", "{mirror} rye bread"]
  })
}

test "an index with the wrong number of entries is an error" {
  with_servers(() => {
    Peers.search.loses_writes = true
    run = run_command("plan.json")
    expect run.exit_code == 3 and run.stderr.contains("has 0 entries, but should have 2")
  })
}

test "a crawler that has forgotten its changes is an error" {
  with_servers(() => {
    Peers.later = [Later { after: "GET/pages", url: ann }]
    set_peer_behavior("crawler", Behavior { path: "/changes", response: :status(410) })
    run = run_command("plan.json")
    expect run.exit_code == 3 and run.stderr.contains("410")
  })
}

// ## Trials

test "losing an essential result is refused, however it's lost" {
  with_servers(() => {
    match each("removed", "reworded", "outranked") {
      "removed" => Peers.later = [Later { after: "_bulk", url: bob }]
      "reworded" => Peers.crawler.crawl(bob, "<nav>rye</nav>whisky")
      else => for n in 0..9 { Peers.crawler.crawl("https://a{n}.example/", "rye {n}") }
    }

    run = run_command("plan.json")
    expect run.exit_code == 1
    expect run.stdout.contains("  lost    {bob}\n") and run.stdout.contains("  FAILED  {bob} is")
    expect run.stderr == "changeover: not switched: an essential result is missing\n"
    expect Peers.search.public_index == "live"
  })
}

test "an essential result is still found under the address that it was collapsed into" {
  with_servers(() => {
    scenarios.write_file("plan.json", plan.replace(bob, each(mirror, anns_variant)))
    expect run_command("plan.json").exit_code == 0
  })
}
