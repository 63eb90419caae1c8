// Whole runs: what the plan's `processing` and `index` do, and the mistakes that they can have.
import json
import server/scenarios { Peers, run_command }
import ../scenes {
  Later, Scene, Servers, ann, any_mirrors, bob, indexed, mirror, plan, small_web, trial,
}

with scenarios
with Peers = Servers {}

// ## Processing

// Runs a changeover on just these pages, which arrive in the copy or else in the replay.
fn expect_processed(processing: Str, pages: [(Str, Str)], expected: [Text]) {
  is_replayed = each(false, true)
  var scene = Scene { live: small_web.live, plan: plan(processing: processing) }
  for (url, html) in pages {
    scene.crawls.push((url, if is_replayed { "draft" } else { html }))
  }

  scene.play(() => {
    if is_replayed {
      Peers.later = pages.map(((url, html)) => Later { after: "_refresh", url, html })
    }

    expect run_command("plan.json").exit_code == 0
    expect indexed() == expected
  })
}

test "the plan's skipped elements replace the usual ones" {
  pages: [(Str, Str)] = [(ann, "<nav>home</nav>rye<aside>links</aside><footer>2027</footer>")]
  (processing, text) =
    each((`{}`, "rye links"), (`{"skipped_elements": ["aside"]}`, "home rye 2027"))
  expect_processed(processing, pages, ["{ann} {text}"])
}

test "the plan's ignored parameters replace the usual ones" {
  (processing, parameter, is_ignored) = each(
    (`{}`, "fbclid", true),
    (`{}`, "gclid", true),
    (`{}`, "ref", false),
    (`{"ignored_parameters": ["ref"]}`, "ref", true),
    (`{"ignored_parameters": ["ref"]}`, "utm_source", false),
  )
  tagged = "{ann}?{parameter}=1"
  var expected: List<Text> = if is_ignored { [] } else { ["{ann} old"] }
  expected.push("{tagged} new")
  expect_processed(processing, [(ann, "old"), (tagged, "new")], expected)
}

test "a page has mirrors just if its text has as many characters as the plan asks" {
  (processing, least) = each((`{}`, 100), (`{"min_mirror_chars": 7}`, 7))
  size = each(least - 1, least)
  text = "é".repeat(size)
  html = "<title>The title doesn't count</title>{text}"
  var expected: List<Text> = ["{ann} {text}"]
  if size < least { expected.push("{mirror} {text}") }
  expect_processed(processing, [(ann, html), (mirror, html)], expected)
}

test "the plan's preferred hosts choose among mirrors, best first" {
  (hosts, chosen) = each(
    (`["mirror.example"]`, mirror),
    (`["mirror.example", "ann.example"]`, mirror),
    (`["ann.example", "mirror.example"]`, ann),
  )
  processing = "\{\"min_mirror_chars\": 0, \"preferred_hosts\": {hosts}\}"
  expect_processed(processing, [(ann, "rye"), (mirror, "rye")], ["{chosen} rye"])
}

test "an essential address is read with the plan's ignored parameters" {
  (parameter, exit_code) = each(("ref", 0), ("utm_source", 1))
  written = plan([trial(essential: ["{bob}?{parameter}=1"])], `{"ignored_parameters": ["ref"]}`)
  scene = small_web.with_plan(written)
  scene.play(() => { expect run_command("plan.json").exit_code == exit_code })
}

// ## The index

fn with_index(index: Str) -> Scene {
  small_web.with_plan(plan([trial(essential: [bob])], any_mirrors, index: index))
}

test "an index with anything but settings and mappings is refused before any call" {
  (index, arguments, named) = each(
    (`{"aliases": {"pages": {}}, "mappings": {}}`, "plan.json --dry-run", "aliases"),
    (
      `{"pages-old": {"aliases": {"pages": {}}, "settings": {}, "mappings": {}}}`,
      "plan.json",
      "pages-old",
    ),
    ("3", "plan.json", "index"),
    ("[]", "plan.json", "index"),
    (`{"aliases": {}}`, "STET_UNKNOWN_KEYS=warn plan.json", "aliases"),
  )
  with_index(index).play(() => {
    run = run_command(arguments)
    expect run.exit_code == 2 and run.stdout == "" and run.stderr.contains(named)
    expect Peers.requests.is_empty()
  })
}

test "what's inside settings and mappings is passed on as written" {
  index =
    `{"settings":{"b": 1.50,"a":null},"mappings":{"properties": {"aliases": {"type": "text"}}}}`
  with_index(index).play(() => {
    expect run_command("plan.json").exit_code == 0
    expect definition_sent() == index.replace(" ", "")  // Spacing means nothing in JSON.
  })
}

test "a null index means the default" {
  with_index("null").play(() => {
    expect run_command("plan.json").exit_code == 0
    expect definition_sent().contains(`"title":{"type":"text"}`)
  })
}

type IndexKey = settings | mappings | aliases | pages_old
type Ending = dry_run | refused | switched

test "whatever keys an index has, only the switch changes what the public name stands for" (
  drawn: Set<IndexKey>,
  ending: Ending,
) {
  var index = json.object()
  for key in drawn { index = index.raw(key.name, `{"pages":{}}`) }
  written = index.finish()
  is_allowed = drawn.all(key => key is :settings | :mappings)

  with_index(written).play(() => {
    if ending is :refused { Peers.crawler.crawl(bob, none) }
    run = run_command(if ending is :dry_run { "plan.json --dry-run" } else { "plan.json" })
    expect Peers.search.also_public.is_empty()
    expect (Peers.search.public_index != "live") == (is_allowed and ending is :switched)
    if is_allowed {
      expect run.exit_code == if ending is :refused { 1 } else { 0 }
      expect json.normalize(definition_sent()) == json.normalize(written)
    } else {
      expect run.exit_code == 2 and run.stdout == "" and Peers.requests.is_empty()
    }
  })
}

fn definition_sent() -> Text {
  creation = Peers.requests.first_where(request => request.route is ["PUT", _])
    else panic("an index was created")
  creation.body
}
