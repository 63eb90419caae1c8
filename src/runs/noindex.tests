// Whole runs: pages that ask not to be indexed, and `obey_noindex`.
import server/scenarios { Peers, run_command }
import ../scenes {
  Later, Scene, Servers, Stage, ann, ann_is_missing, anns_http, anns_variant, bob, cat, crawl_at,
  indexed, indexed_urls, loss_block, mirror, obeying, plan, trial, untitled, warnings,
}

with scenarios
with Peers = Servers {}

const noindex = `<meta name="robots" content="noindex">`

table Sample | html: Str {
  a          | `<meta name="robots" content="noindex">rye a`
  b          | `<META CONTENT="NoFollow NOINDEX,noarchive" NAME=Robots>rye b`
  c          | `rye c<footer><meta name="robots" content=" None "></footer>`
  d          | `<meta name="robots" content="nofollow, max-image-preview: none">rye d`
  e          | `<meta name="googlebot" content="noindex">rye e`
  f          | `<!-- <meta name="robots" content="noindex"> -->rye noindex`
}

fn Sample.url(self) -> Text { "https://{@name}.example/" }

fn crawls_of(samples: [Sample]) -> List<(Text, Text?)> {
  samples.map(sample => (sample.url(), some(copy sample.html)))
}

fn obeying_noindex(crawls: [(Text, Text?)], essential: [Text] = []) -> Scene {
  Scene { crawls: copy crawls, plan: plan([trial(essential)], obeying) }
}

// ## Passing over a copy

test "pages that say noindex are copied, counted and left out" {
  scene = Scene { crawls: crawls_of(Sample.all), plan: plan(processing: `{"obey_noindex": true}`) }
  scene.play(() => {
    run = run_command("plan.json")
    expect run.exit_code == 0 and indexed_urls() == [Sample.d, :e, :f].map(sample => sample.url())
    expect run.stdout.lines()[2..6] == [
      "Copied 6 pages.",
      "Replayed 0 changes.",
      "Passed over 3 pages marked noindex.",
      "The new index has 3 entries, after collapsing 0 duplicates.",
    ]
  })
}

test "noindex means nothing unless the plan obeys it" {
  processing = each(`{}`, `{"obey_noindex": false}`)
  scene = Scene { crawls: crawls_of(Sample.all), plan: plan(processing: processing) }
  scene.play(() => {
    run = run_command("plan.json")
    expect run.exit_code == 0 and indexed_urls() == Sample.all.map(sample => sample.url())
    expect not run.stdout.contains("Passed over")
  })
}

test "an obey_noindex that isn't true or false is named, before any call" {
  value = each(`"yes"`, `"true"`, "null", "1", "[]", `{}`)
  scene = Scene { plan: plan(processing: "\{\"obey_noindex\": {value}\}") }
  scene.play(() => {
    run = run_command("plan.json")
    expect run.exit_code == 2 and run.stdout == "" and run.stderr.contains("obey_noindex")
    expect Peers.requests.is_empty()
  })
}

test "a mirror or an older variant that says noindex is neither the entry nor a duplicate" {
  (marked, at) = each(("https://x.example/", 2), (anns_http, 0))
  var scene = obeying_noindex([(ann, "rye loaf"), (mirror, "rye loaf")])
  scene.crawls.insert(at, (marked, "{noindex}rye loaf"))
  scene.play(() => {
    run = run_command("plan.json")
    expect run.exit_code == 0 and indexed() == ["{ann} rye loaf"]
    expect run.stdout.lines()[4..6] == [
      "Passed over 1 page marked noindex.",
      "The new index has 1 entry, after collapsing 1 duplicate.",
    ]
  })
}

test "an address counts as passed over once, by its copy after the replays" {
  (html, counted): (Text?, Str) =
    each(("{noindex}oats", "2 pages"), ("oats", "1 page"), (none, "1 page"))
  scene = obeying_noindex([(anns_http, "{noindex}old"), (ann, "{noindex}rye"), (bob, "rye bob")])
  scene.play(() => {
    Peers.later = [Later { after: "_bulk", url: ann, html }]
    expect run_command("plan.json").stdout.lines()[3..5]
      == ["Replayed 1 change.", "Passed over {counted} marked noindex."]
  })
}

test "whatever fails, nothing of a copy that says noindex is sent to the search server" {
  scene = obeying_noindex([(ann, "rye"), (bob, "rye bob"), (cat, "{noindex}rye diary")])
  scene.play(() => {
    Peers.during_trials = [(ann, "{noindex}diary")]
    run = simulate(() => run_command("plan.json"))
    scenarios.wait(1m)
    expect not Peers.requests.any(sent => sent.body.contains(cat) or sent.body.contains("diary"))
    if run.exit_code == 0 { expect indexed_urls() == [bob] }
  })
}

// ## Essential results and limits

test "a page that's passed over is gone for the limits, and missing if it's essential" {
  excused = `{"excused_hosts": ["a.example"]}`
  (limits, essential, refusal): (Str, List<Text>, Str?) = each(
    (`{}`, [], "too many pages would be lost"),
    (excused, [], none),
    (excused, [Sample.a.url()], "an essential result is missing"),
  )
  scene = Scene {
    crawls: crawls_of([:a, :d]),
    live: [Sample.a, :d].map(sample => untitled(sample.url(), "rye")),
    plan: plan([trial(essential)], obeying, limits),
  }

  scene.play(() => {
    run = run_command("plan.json")
    expect run.exit_code == if refusal is none { 0 } else { 1 }
    expect run.stderr == (refusal.map(reason => "changeover: not switched: {reason}\n") else "")
    expect loss_block(run.stdout)[0] == "Live entries lost: 1 of 2 (1 gone, 0 merged, 0 emptied)."
  })
}

test "a mirror doesn't stand in for an essential page that says noindex" {
  scene = obeying_noindex([(ann, "{noindex}rye"), (mirror, "rye")], essential: [ann])
  scene.play(() => {
    expect run_command("plan.json").exit_code == 1 and Peers.search.public_index == "live"
  })
}

test "a live entry that's passed over is merged if a newer variant has other words" {
  (words, merged) = each(("rye", 0), ("rye loaf", 1))
  scene = Scene {
    crawls: [(ann, "{noindex}rye"), (anns_http, words)],
    live: [untitled(ann, "rye")],
    plan: plan(processing: obeying, limits: `{}`),
  }

  scene.play(() => {
    expect loss_block(run_command("plan.json").stdout)[0]
      == "Live entries lost: {merged} of 1 (0 gone, {merged} merged, 0 emptied)."
  })
}

// ## A page that gains or drops the tag

test "the last replay passes over a new page that says noindex" {
  scene = obeying_noindex(crawls_of([:d]))
  scene.play(() => {
    Peers.during_trials = crawls_of([:a, :e])
    run = run_command("plan.json")
    expect run.exit_code == 0 and run.stdout.contains("\nPassed over 0 pages marked noindex.\n")
    expect indexed_urls() == [Sample.d.url(), Sample.e.url()]
  })
}

test "an essential page that gains the tag during the trials is taken out, and reported" {
  scene = obeying_noindex([(ann, "rye"), (bob, "rye bob")], essential: [ann])
  scene.play(() => {
    Peers.during_trials = [(ann, "{noindex}rye")]
    run = run_command("plan.json")
    expect run.exit_code == 6 and warnings(run.stdout) == [ann_is_missing]
    expect indexed_urls() == [bob]
  })
}

// The crawler has Bob's page and `first`, and makes one more change, at any stage of the run.
fn expect_left(first: [(Text, Text?)], url: Str, html: Text?, left: [Text]) {
  scene = obeying_noindex(first)
  scene.play(() => {
    Peers.crawler.crawl(bob, "rye bob")
    crawl_at(each(Stage.all), url, html)
    expect run_command("plan.json").exit_code == 0
    expect indexed() == (left + ["{bob} rye bob"]).sorted()
  })
}

test "a page that gains the tag loses its entry, and a mirror takes over" {
  marked = noindex + each("rye", "rye draft")
  expect_left([(ann, "rye"), (mirror, "rye")], ann, marked, left: ["{mirror} rye"])
}

test "a page that drops the tag is indexed, at that address or a variant" {
  url = each(ann, anns_http)
  expect_left([(ann, "{noindex}rye")], url, "rye", left: ["{url} rye"])
}

test "an outdated variant doesn't take the place of a newer copy that says noindex" {
  expect_left([(anns_http, "rye old")], ann, "{noindex}rye new", left: [])
}

test "a variant that says noindex doesn't take over from a removed page" {
  removed: List<(Text, Text?)> = [(anns_http, "rye old"), (ann, "rye new"), (bob, "rye bob")]
  scene = obeying_noindex(removed)
  scene.play(() => {
    Peers.during_trials = [(ann, none), (anns_variant, "{noindex}rye new")]
    expect run_command("plan.json").exit_code == 0 and indexed_urls() == [bob]
  })
}

test "an older variant with the same words doesn't keep a page that gains the tag" {
  expect_left([(anns_http, "rye"), (ann, "rye")], ann, "{noindex}rye", left: [])
}

test "a copy that says noindex doesn't revive a variant by going back to its words" {
  expect_left([(anns_http, "rye old"), (ann, "rye new")], ann, "{noindex}rye old", left: [])
}

// ## A page whose newest copy has the tag

const anns_feed = "https://ann.example/rye?utm_source=feed"

const diary: List<(Text, Text?)> = [
  (anns_feed, "rye diary"),
  (ann, "{noindex}rye diary"),
  (bob, "rye bob"),
]

test "a page whose newest copy says noindex has no duplicates, and is missing if it's essential" {
  is_essential = each(false, true)
  scene = obeying_noindex(diary, essential: if is_essential { [ann] } else { [] })
  scene.play(() => {
    run = run_command("plan.json")
    expect run.exit_code == if is_essential { 1 } else { 0 }
    expect indexed_urls().join(" ") == if is_essential { "" } else { bob }
    expect run.stdout.lines()[4..6] == [
      "Passed over 1 page marked noindex.",
      "The new index has 1 entry, after collapsing 0 duplicates.",
    ]
  })
}

test "a page that said noindex stays out until a variant is crawled without it, unlike a mirror" {
  (url, html, left): (Text, Text?, List<Text>) = each(
    (ann, none, [bob]),
    (anns_feed, "rye diary", [anns_feed, bob]),
    (mirror, "rye diary", [bob, mirror]),
  )
  scene = obeying_noindex(diary)
  scene.play(() => {
    Peers.during_trials = [(url, html)]
    expect run_command("plan.json").exit_code == 0 and indexed_urls() == left
  })
}

test "an older variant is indexed if the copy that said noindex was removed before the run" {
  scene = Scene {
    crawls: [(anns_feed, "rye diary"), (ann, "{noindex}rye diary"), (ann, none)],
    plan: plan(processing: `{"obey_noindex": true}`),
  }

  scene.play(() => {
    run = run_command("plan.json")
    expect run.exit_code == 0 and indexed_urls() == [anns_feed]
    expect run.stdout.lines().has("Passed over 0 pages marked noindex.")
  })
}

// ## Careless markup

const open_picture = `<h1>Ann</h1><a href="/"><svg><use href="#logo"/></a>`

test "a script after a picture that lacks its end tag has no words, and no tag that counts" {
  script = each("for(i=0;i<n;i++)f(i)", "s='{noindex}'")
  expect_left([], ann, "{open_picture}<script>{script}</script><p>rye</p>", left: ["{ann} Ann rye"])
}

test "a script after a picture that lacks its end tag doesn't hide a real tag" {
  page = open_picture + `<script>s.split("<!--")</script>` + noindex
  scene = obeying_noindex([(bob, "rye bob"), (ann, page)])
  scene.play(() => {
    run = run_command("plan.json")
    expect run.exit_code == 0 and indexed_urls() == [bob]
    expect run.stdout.contains("Passed over 1 page marked")
  })
}
