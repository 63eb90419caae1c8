// Whole runs: counting the live entries that a switch would lose, and stopping at `loss_limits`.
import json
import server/scenarios { Behavior, Peers, run_command, set_peer_behavior }
import ../scenes {
  Later, Scene, Servers, ann, any_mirrors, bob, indexed, is_scroll, listing_losses, loss_block,
  mirror, plan, small_web, trial, untitled, warnings,
}

with scenarios
with Peers = Servers {}

const post_one = "https://ann.example/?p=1"
const post_two = "https://ann.example/?p=2"
const cys_oats = "https://cy.example/a"

// Of five live entries, one is merged, one is emptied and one is gone.
fn three_losses(limits: Str, essential: [Text] = []) -> Scene {
  processing = `{"ignored_parameters": ["p"], "skipped_elements": ["form"]}`
  Scene {
    crawls: [
      (post_one, "rye one"),
      (post_two, "rye two"),
      (bob, "<form>moss</form>"),
      (cys_oats, "oats"),
    ],
    live: [
      untitled(post_one, "rye one"),
      untitled(post_two, "rye two"),
      untitled(bob, "moss"),
      untitled("http://www.cy.example/a", "oats"),
      untitled("https://cy.example/b", "barley"),
    ],
    plan: plan([trial(essential)], processing, limits),
  }
}

const three_lost: List<Text> = [
  "Live entries lost: 3 of 5 (1 gone, 1 merged, 1 emptied).",
  "  ann.example: 1 of 2",
  "  bob.example: 1 of 1",
  "  cy.example: 1 of 2",
  "  total not excused: 3 of 5",
]

const lost_file = """
  \{"url":"https://ann.example/?p=1","why":"merged"\}
  \{"url":"https://bob.example/","why":"emptied"\}
  \{"url":"https://cy.example/b","why":"gone"\}

  """

const three_allowed = `{"total_percent": 60}`

// ## The limits

test "a loss that's just at the limit is reported, and the switch is made" {
  three_losses(three_allowed).play(() => {
    run = run_command(listing_losses)
    expect run.exit_code == 0 and loss_block(run.stdout) == three_lost
    expect Peers.search.public_index != "live" and scenarios.read_file("lost.jsonl") == lost_file
  })
}

test "a total or a site that's over its limit refuses the switch, in a dry run too" {
  (limits, marked) =
    each((`{"total_percent": 59}`, 4), (`{"total_percent": 100, "min_site_entries": 1}`, 2))
  var expected = copy three_lost
  expected[marked].add(", over the limit")
  three_losses(limits).play(() => {
    run = run_command(listing_losses + each("", " --dry-run"))
    expect run.exit_code == 1 and loss_block(run.stdout) == expected
    expect scenarios.read_file("lost.jsonl") == lost_file
    expect run.stderr == "changeover: not switched: too many pages would be lost\n"
    expect Peers.search.public_index == "live"
  })
}

const bob_excused =
  `{"total_percent": 50, "min_site_entries": 1, "excused_hosts": ["WWW.Bob.example"]}`

test "an excused site is reported, but left out of the total" {
  var expected = copy three_lost
  expected[2] = "  bob.example: 1 of 1, excused"
  expected[4] = "  total not excused: 2 of 4"
  three_losses(bob_excused).play(() => {
    run = run_command("plan.json")
    expect run.exit_code == 0 and loss_block(run.stdout) == expected
  })
}

test "a missing essential result isn't excused, and is named before a loss that's over" {
  three_losses(each(bob_excused, `{}`), essential: [bob]).play(() => {
    run = run_command("plan.json")
    expect run.exit_code == 1 and loss_block(run.stdout)[0] == three_lost[0]
    expect run.stderr == "changeover: not switched: an essential result is missing\n"
  })
}

test "an empty index is named before a loss that's over" {
  scene = Scene { ..three_losses(`{}`), crawls: [] }
  scene.play(() => {
    run = run_command("plan.json")
    expect loss_block(run.stdout).last() == "  total not excused: 5 of 5, over the limit"
    expect run.exit_code == 1 and run.stderr == "changeover: not switched: the new index is empty\n"
  })
}

test "a page that's left with only a byte order mark is emptied" {
  three_losses(three_allowed).play(() => {
    Peers.crawler.crawl(bob, "<p>\u{feff}<form>moss</form>")
    expect loss_block(run_command("plan.json").stdout) == three_lost
  })
}

test "a page that's left with one word is kept" {
  scene = Scene {
    crawls: [(ann, "<h1>rye</h1><nav>Home<p>How I bake it")],
    live: [untitled(ann, "rye How I bake it")],
    plan: plan(limits: `{"total_percent": 0}`),
  }

  scene.play(() => {
    run = run_command("plan.json")
    expect run.exit_code == 0 and indexed() == ["{ann} rye"]
    expect loss_block(run.stdout)[0] == "Live entries lost: 0 of 1 (0 gone, 0 merged, 0 emptied)."
  })
}

test "a mistake in the limits is named, before any call" {
  (limits, named) = each(
    (`{"site_percent": 101}`, "site_percent"),
    (`{"total_percent": -1}`, "total_percent"),
    (`{"total_percent": 2.5}`, "total_percent"),
    (`{"total_percent": null}`, "total_percent"),
    (`{"min_site_entries": 0}`, "min_site_entries"),
    (`{"excused_hosts": ["https://ann.example/"]}`, "excused_hosts"),
    (`{"excused_hosts": "ann.example"}`, "excused_hosts"),
    (`{"max_lost": 1}`, "max_lost"),
    (`{"unknown_keys": {}}`, "unknown_keys"),
    ("null", "loss_limits"),
    ("5", "loss_limits"),
  )
  three_losses(limits).play(() => {
    run = run_command(each("plan.json", "STET_UNKNOWN_KEYS=warn plan.json"))
    expect run.exit_code == 2 and run.stdout == "" and run.stderr.contains(named)
    expect Peers.requests.is_empty()
  })
}

test "--lost needs limits" {
  small_web.play(() => {
    run = run_command(listing_losses)
    expect run.exit_code == 2 and run.stderr.contains("loss_limits") and Peers.requests.is_empty()
    expect scenarios.read_file("lost.jsonl") is none
  })
}

// ## Reading the live index

test "the live entries are read before the copy, and judged after its replays" {
  three_losses(three_allowed).play(() => {
    Peers.later = [Later { after: "_bulk", url: cys_oats }]
    run = run_command("plan.json")
    expect run.exit_code == 1 and run.stdout.contains("4 of 5 (2 gone,")

    copy_start =
      Peers.requests.find_where(request => request.peer == "crawler") else panic("it copied")
    expect not Peers.requests[copy_start..].any(is_scroll)
  })
}

test "without limits, the live entries aren't read" {
  small_web.play(() => {
    expect run_command("plan.json").exit_code == 0 and not Peers.requests.any(is_scroll)
  })
}

test "a reading that skips entries or breaks off stops the run before it builds anything" {
  three_losses(`{"total_percent": 100}`).play(() => {
    if each(true, false) {
      Peers.search.loses_scroll_reply = true
    } else {
      set_peer_behavior("search", Behavior { path: "/_search/scroll", response: :status(404) })
    }

    run = run_command("plan.json")
    expect run.exit_code == 3 and run.stderr.contains("can't read all of live")
    expect Peers.search.indexes.keys() == ["live"]
  })
}

test "whatever fails, a count is of all the live entries, and one that's over never switches" {
  three_losses(`{"total_percent": 59}`).play(() => {
    run = simulate(() => run_command("plan.json"))
    scenarios.wait(1m)
    expect run.exit_code != 0 and Peers.search.public_index == "live"
    if run.exit_code == 1 { expect loss_block(run.stdout)[..4] == three_lost[..4] }
  })
}

// ## The --lost file

test "with no losses, the file is replaced by an empty one" {
  scene = Scene { ..three_losses(`{}`), live: [untitled(post_two, "rye two")] }
  scene.play(() => {
    scenarios.write_file("lost.jsonl", lost_file)
    expect run_command(listing_losses).exit_code == 0 and scenarios.read_file("lost.jsonl") == ""
  })
}

test "a file that can't be written stops the switch" {
  three_losses(three_allowed).play(() => {
    run = run_command("plan.json --lost missing/lost.jsonl")
    expect run.exit_code == 3 and run.stderr.contains("missing/lost.jsonl")
    expect loss_block(run.stdout) == three_lost and Peers.search.public_index == "live"
  })
}

// ## After the switch

const four_lost: List<Text> = [
  "After the switch:",
  "Live entries lost: 4 of 5 (2 gone, 1 merged, 1 emptied).",
  "  cy.example: 2 of 2",
  "  ann.example: 1 of 2",
  "  bob.example: 1 of 1",
  "  total not excused: 4 of 5, over the limit",
]

test "a last replay that goes over the limit is reported, and the file isn't rewritten" {
  three_losses(three_allowed).play(() => {
    Peers.during_trials = [(cys_oats, none)]
    run = run_command(listing_losses)
    expect run.exit_code == 6 and warnings(run.stdout) == four_lost
    expect run.stderr == "changeover: switched, but too many pages were lost\n"
    expect Peers.search.public_index != "live" and scenarios.read_file("lost.jsonl") == lost_file
    expect Peers.search.scrolls.size == 1
  })
}

test "a last replay that stays within the limits has no second block" {
  three_losses(`{"total_percent": 80}`).play(() => {
    Peers.during_trials = [(cys_oats, none)]
    run = run_command("plan.json")
    expect run.exit_code == 0 and warnings(run.stdout).is_empty()
  })
}

test "a last replay can go over the limit without changing any entry" {
  three_losses(three_allowed).play(() => {
    Peers.during_trials = [("http://www.cy.example/a", "spelt"), (cys_oats, "oats")]
    run = run_command("plan.json")
    expect run.exit_code == 6 and warnings(run.stdout)[1].contains("2 merged")
    expect Peers.search.public_states.is_empty()
  })
}

test "after the switch, the other losses come first, and give the message" {
  (essential, first_line, reason): (List<Text>, Str, Str) = each(
    ([], "the index is empty.", "the index is empty"),
    ([post_two], "which is essential.", "an essential result is missing"),
  )
  three_losses(three_allowed, essential).play(() => {
    for url in [post_two, bob, cys_oats] { Peers.during_trials.push((url, none)) }
    run = run_command("plan.json")
    expect run.exit_code == 6 and run.stderr == "changeover: switched, but {reason}\n"
    lines = warnings(run.stdout)
    expect lines[0].ends_with(first_line) and lines.has("After the switch:")
    expect lines.last() == "  total not excused: 5 of 5, over the limit"
  })
}

test "a check that fails after the switch doesn't hide a loss that's over" {
  limits = each(three_allowed, `{"total_percent": 80}`)
  three_losses(limits).play(() => {
    Peers.during_trials = [(cys_oats, none)]
    Peers.search.trouble = :calls_of(each("_search", "_count"))
    run = run_command("plan.json")
    lines = warnings(run.stdout)
    if limits == three_allowed {
      expect run.exit_code == 6 and lines[1..] == four_lost
      expect lines[0].starts_with("After the switch, the index couldn't be checked: can't ")
    } else {
      expect run.exit_code == 5 and lines.is_empty()
    }
  })
}

// ## Posts that a plan turns into mirrors

const skipping_main = `{"skipped_elements": ["main"], "min_mirror_chars": 0}`

// `text` is its live entry's, and `html` is the crawler's copy.
data Post { url: Text, text: Text, html: Text }

const posts: List<Post> = [
  Post { url: "https://ann.example/1", text: "rye one", html: "rye<main>one</main>" },
  Post { url: "https://ann.example/2", text: "rye two", html: "rye<main>two</main>" },
  Post { url: "https://ann.example/print/1", text: "rye one", html: "rye<main>one</main>" },
  Post { url: mirror, text: "copy of rye", html: "<main>copy of</main>rye" },
]

fn blog(published: [Post], processing: Str) -> Scene {
  Scene {
    crawls: published.map(post => (copy post.url, some(copy post.html))),
    live: published.map(post => untitled(post.url, post.text)),
    plan: plan(processing: processing, limits: `{"total_percent": 0}`),
  }
}

fn merged_lines(merged: [Post]) -> Text {
  merged.map(post => "\{\"url\":\"{post.url}\",\"why\":\"merged\"\}\n").join("")
}

test "a post that's collapsed into another is merged, unless it had the chosen one's text" {
  blog(posts, skipping_main).play(() => {
    run = run_command(listing_losses)
    expect run.exit_code == 1 and Peers.search.public_index == "live"
    expect scenarios.read_file("lost.jsonl") == merged_lines(posts[1..2])
    expect loss_block(run.stdout) == [
      "Live entries lost: 1 of 4 (0 gone, 1 merged, 0 emptied).",
      "  ann.example: 1 of 3",
      "  total not excused: 1 of 4, over the limit",
    ]
  })
}

test "posts that differed are all merged if the chosen address had no live entry" {
  var scene = blog(posts, skipping_main)
  _ = scene.live.remove(0)
  scene.play(() => {
    run = run_command(listing_losses)
    expect run.exit_code == 1 and run.stdout.contains("Live entries lost: 2 of 3 ")
    expect scenarios.read_file("lost.jsonl") == merged_lines(posts[1..3])
  })
}

test "posts that stay apart aren't lost, until the last replay collapses them" {
  is_collapsed = each(false, true)
  blog(posts, any_mirrors).play(() => {
    if is_collapsed { Peers.during_trials = [(posts[1].url, posts[0].html)] }
    run = run_command(listing_losses)
    expect run.exit_code == if is_collapsed { 6 } else { 0 }
    expect scenarios.read_file("lost.jsonl") == ""
  })
}

type Topic = one | two | three
type Rewrites = List<(Topic, Topic)> where 1 <= it.size <= 8

test "however a site's posts are reworded, no more texts count as kept than it has entries left" (
  rewrites: Rewrites,
) {
  var published = List<Post>()
  for at, (was, now) in rewrites {
    published.push(Post { url: "https://ann.example/{at}", text: was.name, html: now.name })
  }

  blog(published, any_mirrors).play(() => {
    _ = run_command(listing_losses)
    lost = scenarios.read_file("lost.jsonl") else panic("it counted")
    kept = published.filter(post => not lost.contains(json.quote(post.url)))
    [_, name] = Peers.search.indexes.keys() else panic("one index was created")
    expect Set.of(kept.map(post => copy post.text)).size
      <= Peers.search.indexes[name].searchable.size
  })
}
