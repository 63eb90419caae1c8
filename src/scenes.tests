// Runs the real main against a fake crawler and a fake search server. A test plays a `Scene`, which
// is how things stand before the run. Its story sets on `Peers` whatever happens during the run.
import json
import server/scenarios { FakeResponse, PeerRequest, Peers, peer_address }
import ./fake_crawler { FakeCrawler }
import ./fake_search { FakeSearch }
import ./main
import ./search { Document }

with scenarios
with Peers = Servers {}

// ## Scenes

pub data Scene {
  crawls: List<(Text, Text?)> = [],  // each address in turn, with its html, or none for a removal
  live: List<Document> = [],         // the entries of the index "live", which has the public name
  plan: Text = plan(),               // what plan.json holds
}

pub fn Scene.play(self, story: fn()) {
  for (url, html) in @crawls { Peers.crawler.crawl(url, html) }
  Peers.search.indexes["live"].searchable = @live

  variables: [Str] = [
    "CRAWLER_URL={peer_address("crawler")}",
    "SEARCH_URL={peer_address("search")}",
  ]
  scenarios.run(
    main.main,
    autostart: false,
    settings: variables,
    files: [("plan.json", @plan)],
    story,
  )
}

pub fn Scene.with_plan(self, written: Str) -> Scene { Scene { ..self, plan: written } }

pub fn untitled(url: Str, text: Str) -> Document { Document { url, title: "", text } }

// The parts are given as JSON, so that a test can make a mistake in one. Any that's none is left
// out, and so has the program's default.
pub fn plan(
  trials: [Text] = [trial()],
  processing: Str? = none,
  limits: Str? = none,
  fields: Str? = none,
  index: Str? = none,
  public_name: Str = "pages",
) -> Text {
  var written = json.object().text("public_name", public_name).raw_list("trials", trials)
  if processing is some(given) { written = written.raw("processing", given) }
  if limits is some(given) { written = written.raw("loss_limits", given) }
  if fields is some(given) { written = written.raw("search_fields", given) }
  if index is some(given) { written = written.raw("index", given) }
  written.finish()
}

pub fn trial(essential: [Text] = [], query: Str = "rye", top: Int? = none) -> Text {
  var written = json.object().text("query", query)
  if not essential.is_empty() { written = written.texts("essential", essential) }
  if top is not none { written = written.int("top", top) }
  written.finish()
}

// With either processing, even the tests' short pages can be mirrors.
pub const any_mirrors = `{"min_mirror_chars": 0}`
pub const obeying = `{"obey_noindex": true, "min_mirror_chars": 0}`

// The arguments that save the lost entries, for a plan that has limits.
pub const listing_losses = "plan.json --lost lost.jsonl"

pub const ann = "https://ann.example/rye"
pub const anns_http = "http://ann.example/rye"
pub const anns_variant = "http://www.ann.example/rye/?utm_source=feed"
pub const mirror = "https://mirror.example/ann/rye"
pub const bob = "https://bob.example/"
pub const cat = "https://cat.example/"
pub const gone = "https://gone.example/"

// Ann's page has a variant and a mirror, and Bob's is essential. The live index has Ann's page at
// its mirror, and one page that the crawler hasn't got.
pub const small_web = Scene {
  crawls: [
    (ann, "<nav>Home</nav>rye bread"),
    (anns_variant, "<nav>Home</nav>rye bread"),
    (mirror, "<p>rye bread<footer>A mirror</footer>"),
    (bob, "rye whisky"),
  ],
  live: [untitled(mirror, "rye"), untitled(bob, "rye"), untitled(gone, "rye")],
  plan: plan([trial(essential: [bob])], any_mirrors),
}

// ## The servers

// A change that the crawler makes right after a call whose method and path end in `after`.
pub data Later { after: Text, url: Text, html: Text? = none }

// A shard is offline for the calls of this route that go to an index in this role.
pub data Outage { route: Text, role: Role }
pub type Role = live | fresh | switched_to

fn role_of(index: Str, server: FakeSearch) -> Role {
  if index == "live" { :live } else if index == server.public_index { :switched_to } else { :fresh }
}

pub shared type Servers {
  pub crawler: FakeCrawler = FakeCrawler {},
  pub search: FakeSearch = FakeSearch {},
  pub later: List<Later> = [],
  pub during_trials: List<(Text, Text?)> = [],  // addresses to crawl, each with its html
  pub requests: List<PeerRequest> = [],
  pub version_at_switch: Int = 0,
  pub told_at_trials: Int = 0,
  pub outage: Outage? = none,
  pub garbled: Int? = none,  // the reply to the call with this number is unreadable
}

pub Servers is Peers {
  fn respond(edit self, request: PeerRequest) -> FakeResponse {
    @requests.push(request)
    if request.route is [_, "_aliases"] { @version_at_switch = @crawler.log.size }
    if request.route is [_, "live", "_search"] and not is_scroll(request) {
      @told_at_trials = @crawler.told
      for (url, html) in replace(edit @during_trials, []) { @crawler.crawl(url, html) }
    }

    var response = if request.peer == "crawler" {
      @crawler.respond(request)
    } else {
      @search.respond(request)
    }

    if request.route is [_, index, route]
        and @outage == (Outage { route, role: role_of(index, @search) }) {
      response.body =
        response.body.replace(`"failed":0`, `"total":2,"successful":1,"skipped":0,"failed":0`)
    }

    if @garbled == @requests.size { response.body = "<html>" }
    if @later.first() is some(next) and request.route.join("/").ends_with(next.after) {
      change = @later.remove(0)
      @crawler.crawl(change.url, change.html)
    }

    response
  }
}

pub fn is_scroll(request: PeerRequest) -> Bool {
  request.query.has("scroll") or request.route.has("scroll")
}

pub type Stage = before_copy | after_copy | during_trials

// Has the crawler make one change, at this stage of the run that follows.
pub fn crawl_at(stage: Stage, url: Str, html: Text?) {
  match stage {
    :before_copy => Peers.crawler.crawl(url, html)
    :after_copy => Peers.later = [Later { after: "_bulk", url, html }]
    :during_trials => Peers.during_trials = [(url, html)]
  }
}

// ## What a run leaves

// What the public can find.
pub fn public_entries() -> List<Document> {
  name = Peers.search.public_index
  copy Peers.search.indexes[name].searchable
}

pub fn indexed() -> List<Text> {
  public_entries().map(entry => "{entry.url} {entry.text}").sorted()
}

pub fn indexed_urls() -> List<Text> { public_entries().map(entry => copy entry.url).sorted() }

// What the public can find once the server has refreshed the index by itself.
pub fn stored() -> List<Text> {
  name = Peers.search.public_index
  Peers.search.indexes[name].documents.map((_, entry) => "{entry.url} {entry.text}").sorted()
}

// ## What a run prints

// The report's lines about single results.
pub fn differences(stdout: Str) -> List<Text> {
  stdout.lines().filter(line => line.starts_with("  ")).map(line => line.words().list().join(" "))
}

// The block that follows the trials' totals.
pub fn loss_block(stdout: Str) -> List<Text> {
  lines = stdout.lines()
  before = lines.find_where(line => line.starts_with("In all")) else panic("the trials ran")
  end = lines.find_where(line => line.starts_with("  total")) else panic("it counted")
  lines[before + 1..end + 1].map(line => copy line)
}

// The lines after the one that gives the crawler's version.
pub fn warnings(stdout: Str) -> List<Text> {
  lines = stdout.lines()
  at = lines.find_where(line => line.starts_with("It's up to date")) else panic("it caught up")
  lines[at + 1..].map(line => copy line)
}

pub const ann_is_missing = "After the switch, \"rye\" no longer finds {ann}, which is essential."
