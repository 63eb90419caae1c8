// What a run should index and report for a small web, by README.md's rules. It uses none of the
// program's code, and none of the fakes'.
import json

// ## The web

pub type Site = a | b | c

// From the best address to the worst, if no host is preferred.
pub table Address | url: Str                       | site: Site | parameter: Str {
  a_secure        | "https://a.example/"           | :a         | ""
  b_secure        | "https://b.example/x"          | :b         | ""
  c_secure        | "https://www.c.example/"       | :c         | ""
  a_tagged        | "https://a.example/?ref=1"     | :a         | "ref"
  b_tagged        | "https://b.example/x?utm_id=1" | :b         | "utm_id"
  c_plain         | "http://c.example"             | :c         | ""
  b_plain         | "http://b.example/x/"          | :b         | ""
  a_plain         | "http://a.example/index.html"  | :a         | ""
}

const noindex = "<meta name=robots content=noindex>"

// What each page says, as usual and if the plan skips `aside` in place of `nav`.
pub table Markup | html: Str                        | title: Str | text: Str    | other_text: Str {
  short          | "oats"                           | ""         | "oats"       | "oats"
  long           | "oats spelt"                     | ""         | "oats spelt" | "oats spelt"
  titled         | "<title>oats</title>oats spelt"  | "oats"     | "oats spelt" | "oats spelt"
  only_title     | "<title>spelt</title>"           | "spelt"    | ""           | ""
  with_nav       | "oats<nav>spelt</nav>"           | ""         | "oats"       | "oats spelt"
  with_aside     | "oats<aside>spelt</aside>"       | ""         | "oats spelt" | "oats"
  marked_short   | "oats{noindex}"                  | ""         | "oats"       | "oats"
  marked_long    | "oats spelt<nav>{noindex}</nav>" | ""         | "oats spelt" | "oats spelt"
}

// A copy of a page, or its removal if `markup` is none.
pub data Crawl { address: Address, markup: Markup? }

pub data Words { title: Text, text: Text }
pub data Entry { address: Address, words: Words }

// ## The plan

pub table Query | words: Str {
  oats          | "oats"
  spelt         | "spelt"
  both          | "spelt oats"
}

pub table Fields | listed: Str           | title_weight: Int | text_weight: Int {
  usual          | `["title^2", "text"]` | 2                 | 1
  text           | `["text"]`            | 0                 | 1
  title          | `["title"]`           | 1                 | 0
}

pub table MirrorLimit | chars: Int {
  any_page            | 0
  short_pages         | 4
  long_pages          | 5
}

pub type Top = Int where 1 <= it <= 4
pub type Essentials = List<Address> where it.size <= 2
pub data Trial { query: Query, top: Top, essential: Essentials }

pub type Quarters = Int where 0 <= it <= 4
pub data Limits { total: Quarters, site: Quarters, min_site_entries: Top, excused: Site? }

pub data Plan {
  trials: [Trial; 2],
  fields: Fields,
  skips_aside: Bool,
  ignores_ref: Bool,  // in place of utm_*
  preferred: Site?,
  mirror_limit: MirrorLimit,
  obeys_noindex: Bool,
}

fn Limits.written(self) -> Text {
  json.object()
    .int("total_percent", 25 * @total)
    .int("site_percent", 25 * @site)
    .int("min_site_entries", @min_site_entries)
    .texts(
      "excused_hosts",
      Site.all.filter(site => site == @excused).map(site => "{site.name}.example"),
    )
    .finish()
}

pub fn Plan.written(self, limits: Limits? = none) -> Text {
  var processing = json.object().int("min_mirror_chars", @mirror_limit.chars)
  if @skips_aside { processing = processing.texts("skipped_elements", ["aside"]) }
  if @ignores_ref { processing = processing.texts("ignored_parameters", ["ref"]) }
  if @obeys_noindex { processing = processing.raw("obey_noindex", "true") }
  if @preferred is some(site) {
    processing = processing.texts("preferred_hosts", ["{site.name}.example"])
  }

  trials = @trials.map(trial => {
    json.object()
      .text("query", trial.query.words)
      .int("top", trial.top)
      .texts("essential", trial.essential.map(address => address.url))
      .finish()
  })

  var plan = json.object()
  if limits is some(given) { plan = plan.raw("loss_limits", given.written()) }
  plan.text("public_name", "pages")
    .raw("search_fields", @fields.listed)
    .object("processing", processing)
    .raw_list("trials", trials)
    .finish()
}

pub fn Plan.words(self, markup: Markup) -> Words {
  Words { title: markup.title, text: if @skips_aside { markup.other_text } else { markup.text } }
}

fn Plan.passes_over(self, markup: Markup) -> Bool {
  @obeys_noindex and markup is :marked_short | :marked_long
}

// Names the page that this address is a variant of.
fn Plan.page(self, address: Address) -> Text {
  ignored = if @ignores_ref { "ref" } else { "utm_id" }
  address.site.name + if address.parameter == ignored { "" } else { address.parameter }
}

// Whether an index that had both of these entries would have a page twice.
pub fn Plan.is_double(self, one: Entry, other: Entry) -> Bool {
  @page(one.address) == @page(other.address)
    or (one.words == other.words and one.words.text.size >= @mirror_limit.chars)
}

fn Plan.results(self, trial: Trial, entries: [Entry]) -> List<Address> {
  var scored = List<(Int, Address)>()
  for entry in entries {
    scores = trial.query.words.words().map(word => {
      entry.words.title.count(word) * @fields.title_weight
        + entry.words.text.count(word) * @fields.text_weight
    })

    if not scores.has(0) { scored.push((scores.sum(), entry.address)) }
  }

  scored.sort_by(((score, address)) => (-score, address.url))
  scored.first_items(trial.top).map(((_, address)) => address)
}

// ## The new index

pub type Model {
  plan: Plan,
  stored: Map<Address, Words>,  // the crawler's copies
  passed_over: Set<Address>,
  current: Map<Address, Words>,  // the copies that are left, if they're up to date
}

// `was_read` says whether the run was sent the crawl at a position in `history`.
pub fn Model.new(plan: Plan, history: [Crawl], was_read: fn(Int) -> Bool) -> Model {
  var stored = Map<Address, Words>(), passed_over = Set<Address>(), page_says = Map<Text, Words>()
  for at, crawl in history {
    _ = stored.swap_remove(crawl.address)
    _ = passed_over.swap_remove(crawl.address)
    markup = crawl.markup else continue
    stored[crawl.address] = plan.words(markup)
    if plan.passes_over(markup) { passed_over.add(crawl.address) }
    if not was_read(at) { continue }
    page_says[plan.page(crawl.address)] = plan.words(markup)
    if plan.passes_over(markup) { _ = page_says.swap_remove(plan.page(crawl.address)) }
  }

  var current = copy stored
  current.retain((address, _) => not passed_over.has(address))
  current.retain((address, words) => page_says.get(plan.page(address)) == words)
  Model { plan, stored, passed_over, current }
}

// Returns none for a page that counts as removed.
fn Model.says(self, address: Address) -> Words? {
  for variant, words in @current {
    if @plan.page(variant) == @plan.page(address) { return words }
  }

  none
}

fn Model.are_duplicates(self, one: Address, other: Address) -> Bool {
  if @plan.page(one) == @plan.page(other) { return true }
  words = @says(one) else return false
  @says(other) == words and words.text.size >= @plan.mirror_limit.chars
}

pub fn Model.entries(self) -> List<Entry> {
  var entries = List<Entry>()
  for address in Address.all.sorted_by(each => each.site != @plan.preferred) {
    words = @current.get(address) else continue
    if not entries.any(better => @are_duplicates(better.address, address)) {
      entries.push(Entry { address, words })
    }
  }

  entries
}

// ## The verdict and the report

fn Model.missing(self, wanted: [Address], found: [Address]) -> List<Address> {
  wanted.filter(address => not found.any(other => @are_duplicates(address, other)))
}

// Returns why the switch has to be refused, if it does.
pub fn Model.refusal(self) -> Text? {
  for trial in @plan.trials {
    found = @plan.results(trial, @entries())
    if not @missing(trial.essential, found).is_empty() { return "an essential result is missing" }
  }

  if @current.is_empty() { "the new index is empty" } else { none }
}

// Returns the plan, with each trial's first two results as its essential ones.
pub fn Model.plan_that_passes(self) -> Plan {
  var plan = copy @plan
  for edit trial in plan.trials {
    trial.essential = copy @plan.results(trial, @entries()).first_items(2)
  }

  plan
}

// The lines that follow the crawler's version, if the last replay leaves this index.
pub fn Model.warnings(self) -> List<Text> {
  var lines = List<Text>()
  for trial in @plan.trials {
    for address in @missing(trial.essential, @plan.results(trial, @entries())) {
      lines.push(
        "After the switch, \"{trial.query.words}\" no longer finds {address.url}, which is essential."
      )
    }
  }

  if @current.is_empty() { lines.push("After the switch, the index is empty.") }
  lines
}

// Returns what's wrong, if the last replay leaves this index.
pub fn Model.loss(self) -> Text? {
  first = try @warnings().first()
  if first.ends_with("essential.") {
    "an essential result is missing"
  } else {
    "the index is empty"
  }
}

// The lines that follow the count of replayed changes, as far as the totals.
pub fn Model.report(self, live: [Entry]) -> List<Text> {
  entries = @entries()
  size = entries.size.with_noun("entry", "entries")
  grouped =
    @stored.count((address, _) => not @passed_over.has(address) and @says(address) is not none)
  duplicates = (grouped - entries.size).with_noun("duplicate", "duplicates")
  var lines: List<Text> = ["The new index has {size}, after collapsing {duplicates}."]
  if @plan.obeys_noindex {
    lines.insert(0, "Passed over {@passed_over.size.with_noun("page", "pages")} marked noindex.")
  }

  for trial in @plan.trials {
    before = @plan.results(trial, live)
    now = @plan.results(trial, entries)
    lines.push("Trial \"{trial.query.words}\": {before.size} found before, {now.size} now")
    for address in @missing(now, before) { lines.push("  gained  {address.url}") }
    for address in @missing(before, now) { lines.push("  lost    {address.url}") }
    for from in before {
      for to in now {
        if from != to and @are_duplicates(from, to) {
          lines.push("  moved   {from.url} -> {to.url}")
        }
      }
    }

    for address in @missing(trial.essential, now) {
      lines.push("  FAILED  {address.url} is essential")
    }
  }

  totals = ["gained", "lost", "moved"].map(kind => {
    "{lines.count(line => line.starts_with("  {kind}"))} {kind}"
  })

  lines + ["In all: {totals.join(", ")}."]
}

// ## Lost entries

// Whether this site's entries in the group differ, and the chosen page had none with this text.
fn Model.is_displaced(self, entry: Entry, live: [Entry]) -> Bool {
  group = live.filter(other => @are_duplicates(other.address, entry.address))
  own_site = group.filter(other => other.address.site == entry.address.site)
  chosen = @entries().first_where(each => @are_duplicates(each.address, entry.address))
    else panic("a group has an entry")
  at_chosen = live.filter(other => @plan.page(other.address) == @plan.page(chosen.address))
  own_site.any(other => other.words.text != entry.words.text)
    and at_chosen.all(other => other.words.text != entry.words.text)
}

fn Model.fate(self, entry: Entry, live: [Entry]) -> Text {
  words = @says(entry.address) else return "gone"
  if @stored.get(entry.address) is some(own) and own != words { return "merged" }
  if @is_displaced(entry, live) { return "merged" }
  if entry.words.text != "" and words.text == "" { "emptied" } else { "kept" }
}

const over = ", over the limit"

pub fn Model.loss_block(self, live: [Entry], limits: Limits) -> List<Text> {
  losses = live.filter(entry => @fate(entry, live) != "kept")
  reasons = ["gone", "merged", "emptied"].map(
    reason => "{live.count(entry => @fate(entry, live) == reason)} {reason}"
  )
  var lines: List<Text> = [
    "Live entries lost: {losses.size} of {live.size} ({reasons.join(", ")}).",
  ]
  for lost in reverse 1..live.size + 1 {
    for site in Site.all {
      own = live.filter(entry => entry.address.site == site)
      if losses.count(entry => entry.address.site == site) != lost { continue }
      is_over = own.size >= limits.min_site_entries and lost > own.size * limits.site / 4
      mark: Str = if site == limits.excused { ", excused" } else if is_over { over } else { "" }
      lines.push("  {site.name}.example: {lost} of {own.size}{mark}")
    }
  }

  judged = live.filter(entry => entry.address.site != limits.excused)
  unexcused = losses.count(entry => entry.address.site != limits.excused)
  mark: Str = if unexcused > judged.size * limits.total / 4 { over } else { "" }
  lines + ["  total not excused: {unexcused} of {judged.size}{mark}"]
}

pub fn Model.is_over(self, live: [Entry], limits: Limits) -> Bool {
  @loss_block(live, limits).any(line => line.ends_with(over))
}

pub fn Model.lost_file(self, live: [Entry]) -> Text {
  live
    .filter(entry => @fate(entry, live) != "kept")
    .sorted_by(entry => entry.address.url)
    .map(entry => "\{\"url\":\"{entry.address.url}\",\"why\":\"{@fate(entry, live)}\"\}\n")
    .join("")
}
