// Whole runs on drawn plans, pages and changes, which are compared with model.tests.
import server/scenarios { Peers, run_command }
import ../fake_search { Fate }
import ../model { Address, Crawl, Entry, Markup, Model, Plan, Words }
import ../scenes {
  Later, Scene, Servers, listing_losses, loss_block, plan, public_entries, small_web, stored, trial,
  warnings,
}
import ../search { Document }

with scenarios
with Peers = Servers {}

fn document(entry: Entry) -> Document {
  Document { url: entry.address.url, title: entry.words.title, text: entry.words.text }
}

fn entry_of(stored: Document) -> Entry {
  address = Address.all.first_where(each => each.url == stored.url) else panic("it was crawled")
  Entry { address, words: Words { title: stored.title, text: stored.text } }
}

fn as_html(crawls: [Crawl]) -> List<(Text, Text?)> {
  crawls.map(crawl => (copy crawl.address.url, crawl.markup?.html))
}

fn expect_checked_as_modeled(run: scenarios.CommandResult, left: Model) {
  loss = left.loss()
  expect run.exit_code == if loss is none { 0 } else { 6 }
  expect run.stderr == (loss.map(reason => "changeover: switched, but {reason}\n") else "")
  expect warnings(run.stdout) == left.warnings()
}

// ## A crawler that never rests

data Story {
  plan: Plan,
  live: Map<Address, Markup>,
  before: List<Crawl>,
  during: List<Crawl>,  // one after each call
}

fn Story.model_at(self, version: Int) -> Model {
  history = @before + @during
  sent = copy Peers.crawler.sent
  Model(@plan, history[..version], at => sent.has(at + 1))
}

fn Story.expect_as_modeled(self, is_dry_run: Bool) {
  live = @live.map((address, markup) => Entry { address, words: @plan.words(markup) })
  scene = Scene { crawls: as_html(@before), live: live.map(document), plan: @plan.written() }
  scene.play(() => {
    Peers.later = as_html(@during).map(((url, html)) => Later { after: "", url, html })
    run = run_command(if is_dry_run { "plan.json --dry-run" } else { "plan.json" })
    var expected = @model_at(Peers.told_at_trials)
    report = expected.report(live)
    expect run.stdout.lines()[4..].first_items(report.size).join("\n") == report.join("\n")

    refusal = expected.refusal()
    [_, name] = Peers.search.indexes.keys() else panic("one index was created")
    is_switched = refusal is none and not is_dry_run
    expect Peers.search.public_index == if is_switched { name } else { "live" }
    if is_switched {
      reported = run.stdout.cut_text("the crawler's version ").1 else panic("it caught up")
      reached = reported.cut('.').0.to_int() else panic("that's a version")
      expect reached >= Peers.version_at_switch
      expected = @model_at(reached)
      expect_checked_as_modeled(run, expected)
    } else {
      expect run.exit_code == if refusal is none { 0 } else { 1 }
      expect run.stderr == (refusal.map(reason => "changeover: not switched: {reason}\n") else "")
    }

    expect Peers.search.indexes[name].searchable.sorted_by(entry => entry.url[..])
      == expected.entries().map(document).sorted_by(entry => entry.url[..])
  })
}

test "with a change after every call, the index, the report and the verdict match a model" (
  story: Story,
  is_dry_run: Bool,
) {
  story.expect_as_modeled(is_dry_run)
}

// Most drawn essentials aren't found, so it takes this test to reach the last replay often.
test "with nothing essential, the index that's switched to matches a model" (drawn: Story) {
  var story = copy drawn
  for edit trial in story.plan.trials { trial.essential = [] }
  story.expect_as_modeled(is_dry_run: false)
}

// ## Last replays

// Until a refresh, a search can see each entry as it is now or as it was at the last one.
fn expect_no_doubles(index: fake_search.Index, drawn: Plan) {
  entries = index.documents.values().map(entry_of)
  for at, one in entries {
    for other in entries[..at] { expect not drawn.is_double(one, other) }
    for other in index.searchable.map(entry_of) {
      expect one.words == other.words or not drawn.is_double(one, other)
    }
  }
}

// The crawler starts with `first`, and makes its `changes` during the trials.
data LastReplay { plan: Plan, first: Map<Address, Markup>, changes: List<Crawl> }

// Passes `check` the run, and models of the index before and after the last replay. Whatever leads
// a trial's results is made essential, so that only an empty index is refused.
fn LastReplay.run(self, fates: [Fate], check: fn(scenarios.CommandResult, Model, Model)) {
  history = @first.map((address, markup) => Crawl { address, markup })
  passing = Model(@plan, history, _ => true).plan_that_passes()
  before = Model(passing, history, _ => true)
  scene = Scene { crawls: as_html(history), live: small_web.live, plan: passing.written() }
  scene.play(() => {
    Peers.during_trials = as_html(@changes)
    Peers.search.trouble = :in_turn(copy fates)
    run = run_command("plan.json")
    if before.entries().is_empty() {
      expect run.exit_code == 1
    } else {
      check(run, before, Model(passing, history + @changes, _ => true))
    }
  })
}

test "whatever the last replay changes, the user is told just what it took away" (
  replay: LastReplay,
) {
  replay.run([], (run, _, after) => expect_checked_as_modeled(run, after))
}

// The replay could stop after any write, so the index is looked at after each one.
fn LastReplay.expect_safe_throughout(self, fates: [Fate]) {
  @run(fates, (run, before, after) => {
    wanted = after.entries().map(document)
    unchanged = before.entries().map(document).filter(entry => wanted.has(entry))
    for state in copy Peers.search.public_states {
      expect_no_doubles(state, @plan)
      for entry in unchanged { expect state.documents.values().has(entry) }
    }

    if run.exit_code == 5 {
      expect Peers.search.has_rejected or Peers.search.times_busy > 12  // It waits twelve times.
    } else {
      expect public_entries().sorted_by(entry => entry.url[..])
        == wanted.sorted_by(entry => entry.url[..])
    }
  })
}

test "whichever writes are rejected, no page is ever there twice, and the unchanged ones stay" (
  replay: LastReplay,
  fates: List<Fate>,
) {
  replay.expect_safe_throughout(if each(false, true) { fates } else { [] })
}

fn mirroring(obeys_noindex: Bool) -> Plan {
  trial = model.Trial { query: :oats, top: 1, essential: [] }
  Plan {
    trials: [trial, trial],
    fields: :usual,
    skips_aside: false,
    ignores_ref: false,
    preferred: none,
    mirror_limit: :any_page,
    obeys_noindex,
  }
}

// Drawn replays seldom take a page out of a group that its mirror stays in.
test "however three pages move between two groups, none is ever there twice" {
  var replay = LastReplay { plan: mirroring(obeys_noindex: false), first: Map(), changes: [] }
  for address in [Address.a_secure, :b_secure, :c_secure] {
    replay.first[address] = each(Markup.short, :long)
    replay.changes.push(Crawl { address, markup: each(none, :short, :long) })
  }

  replay.expect_safe_throughout([])
}

test "however a page, its variant and its mirror gain or drop noindex, none is ever there twice" {
  var replay = LastReplay { plan: mirroring(obeys_noindex: true), first: Map(), changes: [] }
  for address in [Address.a_plain, :a_secure, :b_secure] {
    replay.first[address] = each(Markup.short, :marked_short)
    replay.changes.push(Crawl { address, markup: each(Markup.short, :marked_short, :marked_long) })
  }

  replay.expect_safe_throughout([])
}

// ## Losses

// `drawn_live` may have an address more than once.
fn LastReplay.expect_losses_as_modeled(
  self,
  drawn_live: [(Address, Markup)],
  limits: model.Limits,
) {
  live = drawn_live.map(((address, markup)) => Entry { address, words: @plan.words(markup) })
  history = @first.map((address, markup) => Crawl { address, markup })
  var lenient = copy @plan
  for edit trial in lenient.trials { trial.essential = [] }
  before = Model(lenient, history, _ => true)
  after = Model(lenient, history + @changes, _ => true)

  scene = Scene {
    crawls: as_html(history),
    live: live.map(document),
    plan: lenient.written(limits),
  }

  scene.play(() => {
    Peers.during_trials = as_html(@changes)
    run = run_command(listing_losses)
    expect loss_block(run.stdout) == before.loss_block(live, limits)
    expect scenarios.read_file("lost.jsonl") == before.lost_file(live)

    is_refused = before.refusal() is not none or before.is_over(live, limits)
    expect (Peers.search.public_index == "live") == is_refused
    if is_refused {
      reason = before.refusal() else "too many pages would be lost"
      expect run.exit_code == 1 and run.stderr == "changeover: not switched: {reason}\n"
    } else if after.is_over(live, limits) {
      reason = after.loss() else "too many pages were lost"
      expect run.exit_code == 6 and run.stderr == "changeover: switched, but {reason}\n"
      expect warnings(run.stdout)
        == after.warnings() + ["After the switch:"] + after.loss_block(live, limits)
    } else {
      expect_checked_as_modeled(run, after)
    }
  })
}

test "whatever is lost, the blocks, the file and the verdict match a model" (
  replay: LastReplay,
  live: List<(Address, Markup)>,
  limits: model.Limits,
) {
  replay.expect_losses_as_modeled(live, limits)
}

// Most drawn live indexes lose too much at once, so it takes this test to reach the switch often.
test "if the live index has the crawler's pages, what's lost after the switch matches a model" (
  replay: LastReplay,
  limits: model.Limits,
) {
  replay.expect_losses_as_modeled(replay.first.map((address, markup) => (address, markup)), limits)
}

// Drawn live indexes seldom have two pages of a site in one group. Here `a_tagged` is its own page.
test "whatever a group's live entries said, what's merged matches a model" {
  var replay = LastReplay { plan: mirroring(obeys_noindex: false), first: Map(), changes: [] }
  replay.plan.preferred = each(none, :b)
  now = each(Markup.short, :only_title)
  var live = List<(Address, Markup)>()
  for address in [Address.a_secure, :a_plain, :a_tagged, :b_plain] {
    replay.first[address] = now
    was: Markup? = each(none, :short, :long)
    if was is some(markup) { live.push((address, markup)) }
  }

  limits = model.Limits { total: 1, site: 2, min_site_entries: 1, excused: none }
  replay.expect_losses_as_modeled(live, limits)
}
