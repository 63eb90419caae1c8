// A search server on a good day. It starts with the index "live", under the public name.
import json { Json }
import server/scenarios { FakeResponse, PeerRequest }
import ./search { Document }

pub data Index {
  documents: Map<Text, Document> = Map(),
  last_writes: Map<Text, Write> = Map(),  // of deleted entries too
  searchable: List<Document> = [],        // as of the last refresh
  gc_deletes: Duration = 1m,              // how long a deleted entry's version is remembered
}

pub data Write { version: Int, at: Moment }

pub data FakeSearch {
  indexes: Map<Text, Index> = Map.of_pairs([("live", Index {})]),
  public_name: Text = "pages",
  public_index: Text = "live",
  also_public: List<Text> = [],       // indexes that got the public name as they were created
  has_public_template: Bool = false,  // a template gives every new index the public name
  loses_writes: Bool = false,
  ignores_switch: Bool = false,  // it neither moves the name nor acknowledges the call
  trouble: Trouble? = none,
  has_rejected: Bool = false,
  times_busy: Int = 0,
  public_states: List<Index> = [],  // the public index after each write to it
  scrolls: List<Scroll> = [],
  loses_scroll_reply: Bool = false,  // once, after moving on past its entries
}

// An index's entries as the scroll began, and how many have been sent. A reply has at most two.
pub data Scroll { entries: List<Document>, sent: Size = 0 }

// What the server turns down in a new index, once that has the public name.
pub type Trouble = deletions | writes_of(url: Text) | in_turn(List<Fate>) | calls_of(route: Text)

// What becomes of one write.
pub type Fate = taken | rejected | unexplained | busy

const all_shards = `"_shards":{"failed":0}`

pub fn FakeSearch.respond(edit self, request: PeerRequest) -> FakeResponse {
  match request.route {
    ["GET", "_alias", alias] if alias == @public_name => {
      public_alias = json.object().object("aliases", json.object().raw(alias, `{}`)).finish()
      var named = json.object().raw(@public_index, public_alias)
      for name in @also_public { named = named.raw(name, public_alias) }
      FakeResponse { body: named.finish() }
    }
    ["POST", "_aliases"] => @change_aliases(request.body) catch e { panic("bad actions: {e}") }
    ["POST", "_search", "scroll"] => {
      asked = json.decode_strict<NextBatch>(request.body) catch e { panic("bad scroll: {e}") }
      next = @scroll_on(asked.scroll_id.to_int() else panic("that's a scroll's id"))
      if replace(edit @loses_scroll_reply, false) { FakeResponse { status: 502 } } else { next }
    }
    ["PUT", name] => {
      if @indexes.has(name) { return refusal(400, "resource_already_exists_exception") }
      @indexes[name] = Index {}
      definition = json.parse(request.body) catch e { panic("bad definition: {e}") }
      if @has_public_template or definition.at("aliases").at(@public_name).has_value() {
        @also_public.push(name)
      }

      FakeResponse {}
    }
    [_, name, _] if not @indexes.has(name) => refusal(404, "index_not_found_exception")
    [_, name, route] if @is_switched_to(name) and @trouble == :calls_of(route) =>
      refusal(403, "security_exception")
    ["GET", name, "_count"] => FakeResponse {
      body: "\{\"count\":{@indexes[name].searchable.size},{all_shards}\}",
    }
    ["POST", name, "_search"] if request.query.has("scroll") => {
      expect request.body.contains(`"_source":["url","text"]`)
      @scrolls.push(Scroll { entries: @indexes[name].searchable })
      @scroll_on(@scrolls.size - 1)
    }
    ["POST", name, "_search"] => @indexes[name].search(request.body)
    [_, "live", ..] => panic("rule 5: the live index is only read")
    ["PUT", name, "_settings"] => {
      expect request.body == `{"index.gc_deletes":"1h"}`
      @indexes[name].gc_deletes = 1h
      FakeResponse {}
    }
    ["POST", name, "_refresh"] => {
      @indexes[name].searchable = @indexes[name].documents.values()
      FakeResponse { body: "\{{all_shards}\}" }
    }
    ["POST", name, "_bulk"] => @bulk(name, request) catch e { panic("bad bulk body: {e}") }
    else => panic("unexpected call: {request.route}")
  }
}

fn FakeSearch.is_switched_to(self, name: Str) -> Bool { name != "live" and name == @public_index }

data NextBatch is Json { scroll: Text, scroll_id: Text }

fn FakeSearch.scroll_on(edit self, id: Int) -> FakeResponse {
  edit scroll = @scrolls[id]
  var hits = List<Text>()
  for at, entry in scroll.entries[scroll.sent..].first_items(2) {
    source = json.object().text("url", entry.url).text("text", entry.text)
    hits.push(json.object().text("_id", "{scroll.sent + at}").object("_source", source).finish())
  }

  scroll.sent += hits.size
  total = json.object().int("value", scroll.entries.size).text("relation", "eq")
  list = json.object().object("total", total).raw_list("hits", hits).finish()
  FakeResponse {
    body: "\{\"_scroll_id\":\"{id}\",\"timed_out\":false,{all_shards},\"hits\":{list}\}",
  }
}

// What a search leaves out has Elasticsearch's default.
data Search { size: Size = 10, source: List<Text>, query: Query }
data Query { simple_query_string: Words }
data Words { query: Text, fields: List<Text>, default_operator: Text = "or" }
Search is Json { source as "_source" }

// Results are in the order of their scores, and then of their addresses.
fn Index.search(self, body: Str) -> FakeResponse {
  asked = json.decode_strict<Search>(body) catch e { panic("bad search: {e}") }
  expect asked.source == ["url"]

  words = asked.query.simple_query_string
  found = @searchable
    .filter(entry => words.score(entry) > 0)
    .sorted_by(entry => (-words.score(entry), entry.url[..]))
  hits = found.first_items(asked.size)
    .map(entry => json.object().object("_source", json.object().text("url", entry.url)).finish())
  list = json.object().raw_list("hits", hits).finish()
  FakeResponse { body: "\{\"timed_out\":false,{all_shards},\"hits\":{list}\}" }
}

// An entry that doesn't match scores 0.
fn Words.score(self, entry: Document) -> Int {
  scores = @query.words().map(word => @fields.sum(field => field_score(entry, field, word)))
  if @default_operator == "and" and scores.has(0) { 0 } else { scores.sum() }
}

fn field_score(entry: Document, field: Str, word: Str) -> Int {
  (name, boost) = field.cut('^')
  contents: Str = match name {
    "title" => entry.title
    "text" => entry.text
    else => ""
  }

  if not contents.words().has(word) { return 0 }
  (boost else "1").to_int() else panic("a boost is a number")
}

// The body can have nothing else, such as an action that deletes an index or a filter on the alias.
data AliasChanges is Json { actions: List<Action> }
data Action { remove: Removal? = none, add: Addition? = none }
data Removal { index: Text, alias: Text, must_exist: Bool }
data Addition { index: Text, alias: Text }

fn FakeSearch.change_aliases(edit self, body: Str) -> FakeResponse {
  match json.decode_strict<AliasChanges>(body).actions {
    [Action { remove: some(remove), add: none }] => @take_off(remove)
    [Action { remove: some(remove), add: none }, Action { remove: none, add: some(add) }] =>
      @switch(remove, add)
    else => panic("a removal comes alone, or before one addition")
  }
}

fn FakeSearch.take_off(edit self, remove: Removal) -> FakeResponse {
  expect remove.alias == @public_name and remove.index != @public_index  // Rule 5.
  at = @also_public.find(remove.index) else return refusal(404, "aliases_not_found_exception")
  _ = @also_public.remove(at)
  FakeResponse { body: `{"acknowledged":true}` }
}

fn FakeSearch.switch(edit self, remove: Removal, add: Addition) -> FakeResponse {
  expect remove.must_exist and remove.alias == @public_name and add.alias == @public_name
  if remove.index != @public_index { return refusal(404, "aliases_not_found_exception") }
  if @ignores_switch { return FakeResponse { body: `{"acknowledged":false}` } }

  @public_index = add.index
  expect not @indexes[@public_index].searchable.is_empty()  // Rule 5.
  FakeResponse { body: `{"acknowledged":true}` }
}

fn FakeSearch.bulk(edit self, name: Str, request: PeerRequest) -> FakeResponse {
  if @also_public.has(name) {
    panic("rule 7: only the switch makes a new index's entries public")
  }

  expect request.header("content-type") == "application/x-ndjson" and request.body.ends_with("\n")
  var lines = request.body.lines().reversed(), items = List<Text>()
  while lines.pop() is some(line) {
    parsed = json.parse(line)
    action = if parsed.at("index").has_value() { "index" } else { "delete" }
    var document: Document? = none
    if action == "index" { document = json.decode<Document>(lines.pop() else "") }

    target = parsed.at(action)
    expect target.at("version_type").text() == "external"
    write = Write { version: target.at("version").int(), at: request.at }
    answer = @rejection(name, document) else @write(name, target.at("_id").text(), write, document)
    if @is_switched_to(name) { @public_states.push(@indexes[name]) }
    items.push(json.object().raw(action, answer).finish())
  }

  FakeResponse { body: json.object().raw_list("items", items).finish() }
}

fn FakeSearch.rejection(edit self, name: Str, document: Document?) -> Text? {
  if not @is_switched_to(name) { return none }
  edit trouble = @trouble else return none
  fate: Fate = match edit trouble {
    :deletions => if document is none { :rejected } else { :taken }
    :writes_of(url) => if document?.url == url { :rejected } else { :taken }
    :in_turn(fates) => if fates.is_empty() { :taken } else { fates.remove(0) }
    :calls_of(_) => :taken
  }

  if fate is :rejected | :unexplained { @has_rejected = true }
  if fate is :busy { @times_busy += 1 }
  match fate {
    :taken => none
    :rejected => refusal(403, "security_exception").body
    :unexplained => `{"status":500}`
    :busy => refusal(429, "es_rejected_execution_exception").body
  }
}

fn FakeSearch.write(edit self, name: Str, id: Str, write: Write, document: Document?) -> Text {
  if @loses_writes { return `{"status":200}` }
  edit index = @indexes[name]
  if index.last_writes.get(id) is some(known) and known.version >= write.version {
    is_forgotten = not index.documents.has(id) and write.at - known.at > index.gc_deletes
    if not is_forgotten {
      return refusal(409, "version_conflict_engine_exception").body
    }
  }

  index.last_writes[id] = write
  if document is some(written) {
    index.documents[id] = written
  } else if index.documents.swap_remove(id) is none {
    return `{"status":404,"result":"not_found"}`
  }

  `{"status":200}`
}

fn refusal(status: Int, kind: Str) -> FakeResponse {
  error = json.object().text("type", kind).text("reason", "no")
  FakeResponse { status, body: json.object().object("error", error).int("status", status).finish() }
}
