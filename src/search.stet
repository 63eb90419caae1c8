// The search server, which speaks Elasticsearch's API.
import json { Json }
import settings
import sha256
import system
import tasks
import web
import ./routes
import ./service { Problem }

pub type Server { api: web.Client }

pub fn Server.new(url: Url, take auth: web.Auth? = none) -> Server {
  Server { api: service.client(url, auth) }
}

pub fn from_settings() -> Server {
  url = settings.url("SEARCH_URL") else fail settings.invalid("SEARCH_URL", "isn't set")
  if not settings.has("SEARCH_USER") and not settings.has("SEARCH_PASSWORD") { return Server(url) }
  user = settings.text("SEARCH_USER") else fail settings.invalid("SEARCH_USER", "isn't set")
  Server(url, web.basic_from_env(user, "SEARCH_PASSWORD", url))
}

// ## Building an index

// An index that this run created. Every write takes one, so none can go to the live index.
pub type FreshIndex { pub readonly name: Text }

// **Rule 7.** What an index is created with. It has no place for aliases, which would make it
// public.
pub data Definition { settings: json.RawJson? = none, mappings: json.RawJson? = none }
pub Definition is Json

// `name` has to be unique, because an index that already has it is taken to be from an earlier
// attempt whose reply was lost.
pub fn Server.create_index(
  self,
  name: Str,
  definition: Definition,
  live: Str,
  public_name: Str,
) -> FreshIndex {
  claim before Server.set_up(_, index, _) { index == name and name != live }
  claim before Server.remove_name(_, _, index) { index.name == name and name != live }
  claim if succeeds { result.name == name and name != live }
  claim never uses network except [Server.set_up, Server.is_public, Server.remove_name]

  if name == live { fail cannot("create {name}", "that's the live index's name") }

  fresh = FreshIndex { name }
  @set_up(name, definition) catch problem {
    // The index may be there even so.
    is_seen = @is_public(public_name, fresh) catch _ { fail problem }
    fail if is_seen { @withdraw(public_name, fresh) } else { problem }
  }

  fresh
}

fn Server.set_up(self, name: Str, definition: Definition) {
  claim before web.Client.send(_, path, call) { routes.builds(call.method, path, name) }

  sent = @send("/{name}", web.Request { method: "PUT", body: :json(json.encode(definition)) })
  if explanation(sent)?.kind != "resource_already_exists_exception" {
    _ = reply<json.RawJson>("create {name}", sent)
  }

  // By default, the server forgets a deleted entry's version after a minute. A write that timed
  // out and arrived after that would revive the entry.
  setting = web.Request { method: "PUT", body: :json(`{"index.gc_deletes":"1h"}`) }
  _ = reply<json.RawJson>("configure {name}", @send("/{name}/_settings", setting))
}

pub data Document { url: Text, title: Text, text: Text }
pub Document is Json

// Writes to send in one call. The server only takes one whose version is above the entry's, so a
// batch that's repeated or arrives late does no harm. `subjects` names each write for the user.
pub type Batch { lines: Text, subjects: List<Text> }

pub fn Batch.new() -> Batch { Batch { lines: "", subjects: [] } }
pub fn Batch.is_full(self) -> Bool { @lines.size >= 4 << 20 }

pub fn Batch.put(edit self, id: Str, version: Int, document: Document) {
  @add_action("index", id, version)
  @lines.add("{json.encode(document)}\n")
  @subjects.push(document.url)
}

pub fn Batch.delete(edit self, id: Str, version: Int) {
  @add_action("delete", id, version)
  @subjects.push("entry {id}")
}

fn Batch.add_action(edit self, action: Str, id: Str, version: Int) {
  target = json.object().text("_id", id).int("version", version).text("version_type", "external")
  @lines.add("{json.object().object(action, target).finish()}\n")
}

data BulkReply is Json { items: List<Map<Text, WriteReply>> }
data WriteReply { status: Int, error: Explanation? = none }

// A 409 means that the entry already has this version or a later one, and a 404 with no error that
// there was nothing to delete.
fn WriteReply.is_done(self) -> Bool {
  @status == 409 or (@error is none and @status is 200..=299 | 404)
}

const max_busy_waits = 12
const busy_wait = 5s

// Fails unless the server has every write in the batch.
pub fn Server.write(self, index: FreshIndex, batch: Batch) {
  claim before web.Client.send(_, path, call) { routes.builds(call.method, path, index.name) }

  if batch.subjects.is_empty() { return }
  goal = "write to {index.name}"
  body: web.Body = :bytes("application/x-ndjson", batch.lines)
  call = web.Request { method: "POST", body, effect: :repeatable }
  var waits = 0
  loop {
    items = reply<BulkReply>(goal, @send("/{index.name}/_bulk", call)).items
    replies = items.flat_map(item => item.values())
    if replies.size != batch.subjects.size {
      fail cannot(goal, "the server didn't confirm every write")
    }

    at = replies.find_where(each => not each.is_done()) else return
    if replies[at].status is not 429 | 503 or waits == max_busy_waits {
      reason = replies[at].error else Explanation { kind: "status {replies[at].status}" }
      fail cannot(goal, "{batch.subjects[at]}: {reason}")
    }

    if tasks.sleep(busy_wait) is not :woke { fail cannot(goal, "interrupted") }
    waits += 1
  }
}

data Shards { failed: Int, total: Int? = none, successful: Int? = none }
data RefreshReply { shards: Shards }
data CountReply { count: Int, shards: Shards }
RefreshReply is Json { shards as "_shards" }
CountReply is Json { shards as "_shards" }

// A shard that's offline may not count as failed.
spec fn Shards.all_answered(self) -> Bool { @failed <= 0 and @successful == @total }

fn Shards.require_none_failed(self, goal: Str) {
  if @failed > 0 { fail cannot(goal, "part of the index didn't answer") }
}

fn Shards.require_all(self, goal: Str) {
  @require_none_failed(goal)
  if @successful != @total { fail cannot(goal, "part of the index is offline") }
}

// Makes what's been written visible to searches and counts.
pub fn Server.refresh(self, index: FreshIndex) {
  claim before web.Client.send(_, path, call) { routes.builds(call.method, path, index.name) }

  goal = "refresh {index.name}"
  call = web.Request { method: "POST", effect: :repeatable }
  refreshed = reply<RefreshReply>(goal, @send("/{index.name}/_refresh", call))

  // This total includes replicas, which a small server lacks.
  refreshed.shards.require_none_failed(goal)
}

pub fn Server.count(self, index: Str) -> Int {
  claim before web.Client.send(_, path, call) { routes.counts(call.method, path, index) }

  // **Rule 3.** The count is of the whole index.
  claim if succeeds {
    any reply<CountReply> returned answer {
      answer.shards.all_answered() and result == answer.count
    }
  }

  goal = "count the entries in {index}"
  counted = reply<CountReply>(goal, @send("/{index}/_count", web.Request {}))
  counted.shards.require_all(goal)
  counted.count
}

// ## Searching

data SearchReply { timed_out: Bool, shards: Shards, hits: Hits }
data Hits { hits: List<Hit> }
data Hit { source: Source }
data Source { url: Text }
SearchReply is Json { shards as "_shards" }
Hit is Json { source as "_source" }

// Returns the addresses of the first `top` results. A partial answer would hide what's lost or
// invent a loss, so it's a failure.
pub fn Server.find(self, index: Str, query: Str, fields: [Text], top: Int) -> List<Text> {
  claim before web.Client.send(_, path, call) { routes.searches(call.method, path, index) }

  // **Rule 3.** The results are those of a search that covered the whole index.
  claim if succeeds {
    any reply<SearchReply> returned answer {
      answer.shards.all_answered()
        and not answer.timed_out
        and result == answer.hits.hits.map(hit => hit.source.url)
    }
  }

  goal = "search {index}"
  words = json.object().text("query", query).texts("fields", fields).text("default_operator", "and")
  body = json.object()
    .int("size", top)
    .texts("_source", ["url"])
    .object("query", json.object().object("simple_query_string", words))
    .finish()
  call = web.Request { method: "POST", body: :json(body), effect: :reads }
  found = reply<SearchReply>(goal, @send("/{index}/_search", call))
  found.shards.require_all(goal)
  if found.timed_out { fail cannot(goal, "the server ran out of time") }
  found.hits.hits.map(hit => copy hit.source.url)
}

// ## Reading a whole index

// Only a hash of the entry's `text` is kept, since a whole index's words may not fit in memory.
pub data LiveEntry { url: Text, has_text: Bool, text_hash: [u8; 32] }

pub fn LiveEntry.new(url: Str, text: Str) -> LiveEntry {
  LiveEntry { url, has_text: not text.is_blank(), text_hash: sha256.sha256(text) }
}

data ScrollReply { scroll_id: Text? = none, timed_out: Bool, shards: Shards, hits: ScrollHits }
data ScrollHits { total: Total, hits: List<ScrollHit> }
data Total { value: Int, relation: Text = "eq" }
data ScrollHit { id: Text, routing: Text = "", source: ScrollSource }

// Another indexer may have written the entry, so its `text` can be any JSON.
data ScrollSource { url: Text, text: json.RawJson? = none }

ScrollReply is Json {
  scroll_id as "_scroll_id"
  shards as "_shards"
}

ScrollHit is Json {
  id as "_id"
  routing as "_routing"
  source as "_source"
}

const scroll_size = 1000
const scroll_life = "10m"  // This outlasts all the attempts at one call.

// Returns every entry that `index` had when the call began, or else fails.
//
// The server moves on with each reply, so an attempt that follows a lost one skips entries. That's
// caught by the scroll's own total. A separate count wouldn't do, since the index may be changing.
pub fn Server.read_all(self, index: Str) -> List<LiveEntry> {
  claim before web.Client.send(_, path, call) { routes.scrolls(call.method, path, index) }

  // **Rule 10.** No reply was partial, and there are as many entries as the server said.
  claim if succeeds {
    every reply<ScrollReply> returned batch { batch.shards.all_answered() and not batch.timed_out }
  }

  claim if succeeds {
    any reply<ScrollReply> returned batch { batch.hits.total.value == result.size }
  }

  goal = "read all of {index}"
  query = json.object()
    .int("size", scroll_size)
    .texts("_source", ["url", "text"])
    .texts("sort", ["_doc"])
    .bool("track_total_hits", true)
    .raw("query", `{"match_all":{}}`)
  var batch = @scroll(goal, "/{index}/_search?scroll={scroll_life}", query.finish())
  total = batch.hits.total
  if total.relation != "eq" {
    fail cannot(goal, "the server didn't say how many entries it has")
  }

  var entries = List<LiveEntry>(), seen = Set<(Text, Text)>()
  while not batch.hits.hits.is_empty() {
    for hit in batch.hits.hits {
      // An id is only unique among the entries that have the same routing.
      if not seen.add((hit.routing, hit.id)) { fail cannot(goal, "entry {hit.id} came twice") }
      entries.push(hit.source.entry())
    }

    scroll_id = batch.scroll_id else break
    next = json.object().text("scroll", scroll_life).text("scroll_id", scroll_id)
    batch = @scroll(goal, "/_search/scroll", next.finish())
  }

  if entries.size != total.value {
    fail cannot(goal, "got {entries.size.with_commas()} of {total.value.with_commas()} entries")
  }

  entries
}

fn Server.scroll(self, goal: Str, path: Url, body: Str) -> ScrollReply {
  call = web.Request { method: "POST", body: :json(body), effect: :reads }
  batch = reply<ScrollReply>(goal, @send(path, call))
  batch.shards.require_all(goal)
  if batch.timed_out { fail cannot(goal, "the server ran out of time") }
  batch
}

// A `text` that isn't a string counts as empty.
fn ScrollSource.entry(self) -> LiveEntry {
  value = @text else return LiveEntry(@url, "")
  LiveEntry(@url, json.try_decode<Text>(value.text()) else "")
}

// ## The public name

data AliasedIndex is Json { aliases: Map<Text, Map<Text, json.RawJson>> }

// Returns the one index that the public name stands for.
pub fn Server.live_index(self, public_name: Str) -> Text {
  claim before web.Client.send(_, path, call) { routes.looks_up(call.method, path, public_name) }

  goal = "find the live index"
  sent = @send("/_alias/{public_name}", web.Request {})
  if sent.status() == 404 { fail cannot(goal, "there's no alias called {public_name}") }
  [index] = reply<Map<Text, AliasedIndex>>(goal, sent).entry_list()
    else fail cannot(goal, "{public_name} has to stand for exactly one index")

  // The trials wouldn't see what the public sees, and the switch would uncover what's hidden.
  for _, options in index.value.aliases {
    if options.has("filter") or options.has("search_routing") or options.has("index_routing") {
      fail cannot(goal, "{public_name} has a filter or routing, which a switch would drop")
    }
  }

  index.key
}

// **Rule 7.** An index template on the server can give a new index an alias that nobody asked for.
pub fn Server.require_private(self, public_name: Str, fresh: FreshIndex) {
  claim never uses network except [Server.is_public, Server.remove_name]
  claim before Server.remove_name(_, _, index) { index == fresh }
  claim if succeeds {
    any reply<Map<Text, AliasedIndex>> returned named { not named.has(fresh.name) }
  }

  // **Rule 5.** A run doesn't stop here without trying to take the name off.
  claim if fails { Server.remove_name(_, public_name, fresh) called }

  is_seen = @is_public(public_name, fresh) catch problem {
    @remove_name(public_name, fresh) catch _ {}  // It's refused if the index hasn't got the name.
    fail problem
  }

  if is_seen { fail @withdraw(public_name, fresh) }
}

fn Server.is_public(self, public_name: Str, fresh: FreshIndex) -> Bool {
  claim before web.Client.send(_, path, call) { routes.looks_up(call.method, path, public_name) }

  sent = @send("/_alias/{public_name}", web.Request {})
  reply<Map<Text, AliasedIndex>>("build {fresh.name} out of sight", sent).has(fresh.name)
}

// Tries to take the public name off an index that was seen with it, and returns what to report.
fn Server.withdraw(self, public_name: Str, fresh: FreshIndex) -> Problem {
  cause = "the server put {fresh.name} under {public_name}, perhaps by an index template"
  @remove_name(public_name, fresh) catch _ {
    // Perhaps it's only the reply that was lost.
    may_be_public = @is_public(public_name, fresh) catch _ { true }
    if may_be_public {
      return Problem { message: "{cause}. It's still empty, so delete it and mend the template" }
    }
  }

  Problem { message: "{cause}. The name has been taken off it, so mend the template" }
}

fn Server.remove_name(self, public_name: Str, fresh: FreshIndex) {
  claim before web.Client.send(_, path, call) { routes.changes_aliases(call.method, path) }

  sent = @change_aliases([removal(public_name, fresh.name)])
  require_acknowledged("take {public_name} off {fresh.name}", sent)
}

// The server may have made the switch, or may yet make it.
pub data Unconfirmed { message: Text }

data SwitchReply is Json { acknowledged: Bool, errors: Bool = false }

// Moves the public name in one step. `must_exist` makes the server refuse all of it unless the name
// is still on `live`, so it's safe to repeat, and only one of two runs can win. If this fails with
// a Problem, the name wasn't moved.
pub fn Server.switch(self, public_name: Str, live: Str, fresh: FreshIndex) {
  claim before web.Client.send(_, path, call) {
    routes.looks_up(call.method, path, public_name) or routes.changes_aliases(call.method, path)
  }

  // **Rule 6.** It only succeeds on the server's word, and only a sure refusal is a Problem.
  claim if succeeds {
    (any reply<SwitchReply> returned answer { answer.acknowledged and not answer.errors })
      or Server.live_index(_, public_name) returned fresh.name
  }

  claim if fails Problem(_) {
    every web.Client.send returned sent { sent.shows_not_done() }
  }

  add = json.object().text("index", fresh.name).text("alias", public_name)
  sent = @change_aliases([removal(public_name, live), json.object().object("add", add).finish()])

  require_acknowledged("move {public_name}", sent) catch problem {
    if sent.shows_not_done() { fail problem }

    // Perhaps it's only the reply that was lost.
    current = @live_index(public_name) catch _ { fail Unconfirmed { message: problem.message } }
    if current != fresh.name { fail Unconfirmed { message: problem.message } }
  }
}

fn removal(alias: Str, index: Str) -> Text {
  remove = json.object().text("index", index).text("alias", alias).bool("must_exist", true)
  json.object().object("remove", remove).finish()
}

fn Server.change_aliases(self, actions: [Text]) -> web.SendResult {
  body = json.object().raw_list("actions", actions).finish()
  @send("/_aliases", web.Request { method: "POST", body: :json(body), effect: :repeatable })
}

fn require_acknowledged(goal: Str, sent: web.SendResult) {
  answer = reply<SwitchReply>(goal, sent)
  if not answer.acknowledged or answer.errors {
    fail cannot(goal, "the server didn't acknowledge it")
  }
}

// ## Replies

fn Server.send(self, path: Url, call: web.Request) -> web.SendResult {
  @api.send(path, web.Request { ..call, max_body: system.no_limit })
}

// Reads a successful reply, or else fails with the server's own explanation if it gave one.
fn reply<T: Json + Owned>(goal: Str, sent: web.SendResult) -> T {
  if sent is :response(response) and response.ok() {
    return response.parse_json<T>() catch e { fail cannot(goal, e.operator_message()) }
  }

  if explanation(sent) is some(reason) { fail cannot(goal, "{reason}") }
  fail cannot(goal, sent.describe())
}

data ErrorReply is Json { error: Explanation }
data Explanation { kind: Text, reason: Text? = none }
Explanation is Json { kind as "type" }

Explanation is Shown {
  fn text(self) -> Text {
    if @reason is some(reason) { "{@kind}: {reason}" } else { @kind }
  }
}

fn explanation(sent: web.SendResult) -> Explanation? {
  :response(response) = sent else return none
  (try json.try_decode<ErrorReply>(response.lossy_text())).error
}

fn cannot(goal: Str, reason: Str) -> Problem { Problem { message: "can't {goal}: {reason}" } }
