// Whole runs: the crawler changes during the trials, and that is replayed after the switch.
import server/scenarios { Behavior, Peers, run_command, set_peer_behavior }
import ../scenes {
  Later, Outage, Scene, Servers, ann, ann_is_missing, anns_http, any_mirrors, bob, cat, indexed,
  mirror, plan, small_web, stored, trial, warnings,
}

with scenarios
with Peers = Servers {}

// The crawler starts with Ann's page, Bob's, and a copy of Ann's at each of `copies`.
fn ann_and_bob(copies: [Str] = [], essential: [Text] = []) -> Scene {
  var crawls: List<(Text, Text?)> = [(ann, "rye"), (bob, "rye bob")]
  for url in copies { crawls.push((url, "rye")) }
  Scene { crawls, live: small_web.live, plan: plan([trial(essential)], any_mirrors) }
}

// ## What it changes

test "a page that's removed during the trials doesn't stay in the new index" {
  small_web.play(() => {
    Peers.crawler.crawl(cat, "rye grass")
    Peers.later = [Later { after: "_search", url: cat }]
    expect run_command("plan.json").exit_code == 0
    expect indexed() == ["{ann} rye bread", "{bob} rye whisky"]
  })
}

test "a page that's reworded during the trials leaves its old entry to its mirror" {
  ann_and_bob(copies: [mirror]).play(() => {
    Peers.during_trials = [(ann, "rye loaf")]
    expect run_command("plan.json").exit_code == 0
    expect indexed() == ["{ann} rye loaf", "{bob} rye bob", "{mirror} rye"]
  })
}

// ## What it takes away

const index_is_empty = "After the switch, the index is empty."

test "an essential result that the last replay takes away is reported" {
  (copies, html, left): (List<Str>, Text?, List<Text>) = each(
    ([], none, ["{bob} rye bob"]),
    ([], "oats", ["{ann} oats", "{bob} rye bob"]),
    ([mirror], none, ["{bob} rye bob", "{mirror} rye"]),
  )
  ann_and_bob(copies, essential: [ann]).play(() => {
    Peers.during_trials = [(ann, html)]
    run = run_command("plan.json")
    expect run.exit_code == 6 and warnings(run.stdout) == [ann_is_missing]
    expect run.stderr == "changeover: switched, but an essential result is missing\n"
    expect Peers.search.public_index != "live" and indexed() == left
  })
}

test "an essential result isn't missing if its variant takes over in the last replay" {
  ann_and_bob(copies: [anns_http], essential: [ann]).play(() => {
    Peers.during_trials = [(ann, none)]
    run = run_command("plan.json")
    expect run.exit_code == 0 and warnings(run.stdout).is_empty() and run.stderr == ""
    expect indexed() == ["{anns_http} rye", "{bob} rye bob"]
  })
}

test "an index that the last replay empties is reported, after any essential results" {
  (essential, lines, reason): (List<Text>, List<Text>, Str) = each(
    ([], [index_is_empty], "the index is empty"),
    ([ann], [ann_is_missing, index_is_empty], "an essential result is missing"),
  )
  ann_and_bob(essential: essential).play(() => {
    Peers.during_trials = [(ann, none), (bob, none)]
    run = run_command("plan.json")
    expect run.exit_code == 6 and warnings(run.stdout) == lines
    expect run.stderr == "changeover: switched, but {reason}\n"
    expect Peers.search.public_index != "live" and indexed().is_empty()
  })
}

test "the last replay may remove a page that isn't essential" {
  ann_and_bob().play(() => {
    Peers.during_trials = [(ann, none)]
    run = run_command("plan.json")
    expect run.exit_code == 0 and warnings(run.stdout).is_empty() and run.stderr == ""
  })
}

// ## Rejected and late writes

test "a page whose old entry can't be deleted doesn't get a second one" {
  ann_and_bob().play(() => {
    Peers.during_trials = [(ann, "rye loaf")]
    Peers.search.trouble = :deletions
    expect run_command("plan.json").exit_code == 5
    expect stored() == ["{ann} rye", "{bob} rye bob"]
  })
}

test "a page whose mirror can't take over its old entry isn't there twice" {
  ann_and_bob(copies: [mirror]).play(() => {
    Peers.during_trials = [(ann, "rye loaf")]
    Peers.search.trouble = :writes_of(mirror)
    expect run_command("plan.json").exit_code == 5
    expect stored() == ["{ann} rye loaf", "{bob} rye bob"]
  })
}

test "two pages that swap their words are never there twice" {
  (rejected, expected) =
    each((ann, "{bob} rye"), (bob, "{ann} rye bob"), (cat, "{ann} rye bob, {bob} rye"))
  ann_and_bob().play(() => {
    Peers.during_trials = [(ann, "rye bob"), (bob, "rye")]
    Peers.search.trouble = :writes_of(rejected)
    expect run_command("plan.json").exit_code == if rejected == cat { 0 } else { 5 }
    expect stored().join(", ") == expected
  })
}

test "a deletion that arrives after the run doesn't undo the write that followed it" {
  ann_and_bob(copies: [mirror]).play(() => {
    Peers.during_trials = [(ann, "rye loaf")]
    expect run_command("plan.json").exit_code == 0
    deletion = Peers.requests.first_where(request => request.body.contains("\"delete\""))
      else panic("an entry was deleted")
    _ = Peers.search.respond(deletion)
    expect stored() == ["{ann} rye loaf", "{bob} rye bob", "{mirror} rye"]
  })
}

// ## Failures

test "a failure after the switch says that it switched" {
  small_web.play(() => {
    Peers.later = [Later { after: "_search", url: ann }]
    set_peer_behavior("crawler", Behavior { path: "/changes", response: :status(503) })
    run = run_command("plan.json")
    expect run.exit_code == 5 and run.stderr.contains("changeover: switched, but behind")
    expect Peers.search.public_index != "live"
  })
}

test "a switch that can't be checked is reported, unless the crawler had no change" {
  has_change = each(true, false)
  ann_and_bob().play(() => {
    if has_change { Peers.during_trials = [(ann, none)] }
    Peers.search.trouble = :calls_of(each("_search", "_count"))
    run = run_command("plan.json")
    expect warnings(run.stdout).is_empty()
    if has_change {
      expect run.exit_code == 5 and indexed() == ["{bob} rye bob"]
      expect run.stderr.starts_with("changeover: switched, but couldn't be checked: can't ")
    } else {
      expect run.exit_code == 0
    }
  })
}

test "a trial or a count that misses a shard after the switch names nothing as missing" {
  ann_and_bob(essential: [bob]).play(() => {
    Peers.during_trials = [(each(cat, bob), "oats")]
    Peers.outage = Outage { route: each("_search", "_count"), role: :switched_to }
    run = run_command("plan.json")
    expect run.exit_code == 5 and warnings(run.stdout).is_empty()
  })
}

test "whatever fails, success means that the last replay is in the index" {
  small_web.play(() => {
    Peers.later = [Later { after: "_search", url: bob, html: "rye gin" }]
    run = simulate(() => run_command("plan.json"))
    scenarios.wait(1m)

    says_switched = run.stdout.contains("Switched")
    was_killed = run.exit_code == 137
    if not was_killed { expect says_switched == (run.exit_code is 0 | 5) }
    if Peers.search.public_index == "live" {
      expect not says_switched
      return
    }

    is_caught_up = indexed() == ["{ann} rye bread", "{bob} rye gin"]
    is_as_tried = indexed() == ["{ann} rye bread", "{bob} rye whisky"]
    is_halfway = indexed() == ["{ann} rye bread"]
    expect is_caught_up or ((is_as_tried or is_halfway) and run.exit_code != 0)
  })
}

test "whatever fails, a run whose last replay loses an essential result doesn't exit with 0" {
  ann_and_bob(copies: [mirror], essential: [ann]).play(() => {
    Peers.during_trials = [(ann, "oats")]
    run = simulate(() => run_command("plan.json"))
    scenarios.wait(1m)

    is_switched = Peers.search.public_index != "live"
    expect run.exit_code != 0
    if run.exit_code is 5 | 6 { expect is_switched }
    if run.exit_code is 1 | 2 | 3 { expect not is_switched }
    if run.exit_code == 6 { expect warnings(run.stdout) == [ann_is_missing] }
    for state in copy Peers.search.public_states {
      expect state.documents.count((_, entry) => entry.url == ann) <= 1
      expect state.documents.any((_, entry) => entry.url == bob)
    }
  })
}
