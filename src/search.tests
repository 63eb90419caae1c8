import web { FakeHttp }

fn server() -> Server {
  Server("https://search.example") catch e { panic("{e}") }
}

fn fresh() -> FreshIndex { FreshIndex { name: "fresh" } }

// Makes the calls against these replies, which have to be used up, and says how they ended.
fn ending(replies: [(u16, Str)], calls: fn() fails Problem) -> Text {
  Http.replies = replies.map(((status, body)) => web.reply(status, body))
  calls() catch e { return e.message }
  expect Http.replies.is_empty()
  "ok"
}

with Http = FakeHttp {}

fn create() {
  _ = server().create_index("fresh", Definition {}, live: "live", public_name: "pages")
}

test "an index that an earlier attempt created is accepted, and a refusal is explained" {
  exists = `{"error":{"type":"resource_already_exists_exception"}}`
  expect ending([(502, ""), (400, exists), (200, `{}`), (200, on_live)], create) == "ok"
  refusal = `{"error":{"type":"bad_mapping","reason":"no such analyzer"}}`
  expect ending([(400, refusal), (200, each(on_live, "<html>"))], create)
    == "can't create fresh: bad_mapping: no such analyzer"
}

test "the live index is never taken for one that an earlier attempt created" {
  expect server()
    .create_index("live", Definition {}, live: "live", public_name: "pages") fails Problem { .. }
  expect Http.sent.is_empty()
}

const set_up_replies: List<(u16, Str)> = [(200, `{}`), (200, `{}`)]

test "if the name can't be looked up, it's taken off anyway, and the lookup's failure is reported" {
  (status, body) = each((403, ""), (200, "<html>"))
  expect ending(set_up_replies + [(u16(status), body), (404, alias_is_gone)], create)
    .starts_with("can't build fresh out of sight")
  expect Http.replies.is_empty()
}

test "a removal of the name that isn't acknowledged only counts if the name is seen to be off" {
  (lookup, remedy) =
    each((on_live, "taken off it"), (on_fresh, "delete it"), ("<html>", "delete it"))
  before = each(set_up_replies, [(403, "")])
  replies: [(u16, Str)] = [(200, on_fresh), (200, `{"acknowledged":false}`), (200, lookup)]
  expect ending(before + replies, create).contains(remedy) and Http.replies.is_empty()
}

fn write_two() {
  var batch = Batch()
  batch.put("a", 7, Document { url: "u", title: "t", text: "two\nlines" })
  batch.delete("b", 7)
  server().write(fresh(), batch)
}

// The delete finds nothing to delete, which isn't an error.
fn put_fails_with(status: Int) -> Text {
  `{"items":[{"index":{"status":N,"error":{"type":"no"}}},{"delete":{"status":404}}]}`.replace(
    "N",
    "{status}",
  )
}

test "each write has a version, so one that's already there counts as done" {
  expect ending([(200, put_fails_with(409))], write_two) == "ok"
  expect Http.sent[0].body.utf8_lossy().lines() == [
    `{"index":{"_id":"a","version":7,"version_type":"external"}}`,
    `{"url":"u","title":"t","text":"two\nlines"}`,
    `{"delete":{"_id":"b","version":7,"version_type":"external"}}`,
  ]
}

test "a write that fails inside a 200 is noticed" {
  expect ending([(200, put_fails_with(400))], write_two) == "can't write to fresh: u: no"
  unexplained = `{"items":[{"index":{"status":201}},{"delete":{"status":500}}]}`
  expect ending([(200, unexplained)], write_two) == "can't write to fresh: entry b: status 500"
  expect ending([(200, `{"items":[]}`)], write_two)
    == "can't write to fresh: the server didn't confirm every write"
}

test "a busy server is given time, but not for ever" {
  busy = put_fails_with(each(429, 503))
  expect ending([(200, busy), (200, put_fails_with(409))], write_two) == "ok"
  expect ending(List.filled(20, (u16(200), busy[..])), write_two) == "can't write to fresh: u: no"
}

test "a refresh of part of an index is refused" {
  expect ending([(200, `{"_shards":{"failed":1}}`)], () => server().refresh(fresh()))
    == "can't refresh fresh: part of the index didn't answer"
}

test "a call is tried eight times" {
  failures = each(7, 8)
  replies = List.filled(failures, (u16(each(429, 500, 502, 503, 504)), ""[..]))
  message = ending(replies + [(200, `{"_shards":{"failed":0}}`)], () => server().refresh(fresh()))
  expect (message == "ok") == (failures == 7) and Http.sent.size == 8
}

test "a count of part of an index is refused" {
  expect ending([(200, `{"count":3,"_shards":{"failed":1}}`)], () => { _ = server().count("live") })
    == "can't count the entries in live: part of the index didn't answer"
}

test "a partial answer to a search is refused" {
  partial = each(
    `{"timed_out":true,"_shards":{"failed":0},"hits":{"hits":[]}}`,
    `{"timed_out":false,"_shards":{"failed":1},"hits":{"hits":[]}}`,
  )
  message = ending([(200, partial)], () => { _ = server().find("live", "rye", ["text"], 10) })
  expect message.starts_with("can't search live: ")
}

test "a search or a count needs every shard to succeed, and a refresh only needs none to fail" {
  (total, successful, skipped, failed) = (3, each(0..4), each(0..2), each(0..2))
  shards = json.object()
    .int("total", total)
    .int("successful", successful)
    .int("skipped", skipped)
    .int("failed", failed)
  body = `{"count":0,"timed_out":false,"hits":{"hits":[]},"_shards":` + shards.finish() + `}`
  is_whole = successful == total and failed == 0

  searched = ending([(200, body)], () => { _ = server().find("live", "rye", ["text"], 10) })
  expect (searched == "ok") == is_whole
  expect (ending([(200, body)], () => { _ = server().count("live") }) == "ok") == is_whole
  expect (ending([(200, body)], () => server().refresh(fresh())) == "ok") == (failed == 0)
}

test "the public name has to be a plain alias of one index" {
  (status, body, reason) = each(
    (404, `{"error":"alias [pages] missing"}`, "there's no alias called pages"),
    (200, `{"a":{"aliases":{"pages":{}}},"b":{"aliases":{"pages":{}}}}`, "exactly one index"),
    (200, `{"a":{"aliases":{"pages":{"filter":{}}}}}`, "has a filter or routing"),
    (200, `{"a":{"aliases":{"pages":{"search_routing":"1"}}}}`, "has a filter or routing"),
    (200, `{"a":{"aliases":{"pages":{"index_routing":"1"}}}}`, "has a filter or routing"),
  )
  expect ending([(u16(status), body)], () => { _ = server().live_index("pages") }).contains(reason)
}

// The other replies here have only the fields that are read. These are shaped as a server's whole
// replies are, but weren't recorded from one.
test "the rest of a server's reply makes no difference" {
  shards = `"_shards":{"total":2,"successful":1,"skipped":0,"failed":0}`
  written = """
    \{"took":30,"errors":true,"items":[
    \{"index":\{"_index":"fresh","_id":"a","status":409,"error":\{
    "type":"version_conflict_engine_exception","reason":"[a]: version conflict",
    "index_uuid":"aAsFqTI0Tc2W0LCWgPNrOA","shard":"0","index":"fresh"\}\}\},
    \{"delete":\{"_index":"fresh","_id":"b","_version":7,"result":"not_found",{shards},
    "_seq_no":1,"_primary_term":2,"status":404\}\}]\}
    """
  expect ending([(200, written)], write_two) == "ok"

  searched = `"_shards":{"total":2,"successful":2,"skipped":1,"failed":0}`
  found = """
    \{"took":5,"timed_out":false,{searched},"hits":\{"total":\{"value":1,"relation":"eq"\},
    "max_score":1.3862942,"hits":[\{"_index":"live","_id":"a","_score":1.3862942,
    "_ignored":["url"],"_source":\{"url":"https://ann.example/"\}\}]\}\}
    """
  alias = `{"live":{"aliases":{"pages":{"is_write_index":true}}}}`
  Http.replies = [web.reply(200, found), web.reply(200, alias)]
  expect server().find("live", "rye", ["text"], 10) == ["https://ann.example/"]
  expect server().live_index("pages") == "live"
}

// ## Reading a whole index

fn scrolled(total: Int, hits: [Text]) -> Text {
  """
    \{"_scroll_id":"after {hits.size}","timed_out":false,
    "_shards":\{"total":2,"successful":2,"skipped":0,"failed":0\},
    "hits":\{"total":\{"value":{total},"relation":"eq"\},"hits":[{hits.join(",")}]\}\}
    """
}

fn hit(id: Str, source: Str = `{"url":"u"}`) -> Text {
  json.object().text("_id", id).raw("_source", source).finish()
}

fn read_from(replies: [Text]) -> List<LiveEntry> {
  Http.replies = replies.map(body => web.reply(200, body))
  server().read_all("live")
}

test "a scroll goes on by its latest id, until a reply is empty" {
  entries = read_from([scrolled(3, [hit("a"), hit("b")]), scrolled(3, [hit("c")]), scrolled(3, [])])
  expect entries.size == 3
  expect Http.sent[1..].map(call => call.body.utf8_lossy())
    == [`{"scroll":"10m","scroll_id":"after 2"}`, `{"scroll":"10m","scroll_id":"after 1"}`]
  expect read_from([scrolled(0, [])]).is_empty()
}

fn entry_from(source: Str) -> LiveEntry {
  read_from([scrolled(1, [hit("a", source)]), scrolled(1, [])])[0]
}

fn has_text(source: Str) -> Bool { entry_from(source).has_text }

test "an entry only has text if that's a string, and isn't blank" {
  expect has_text(`{"url":"u","text":"rye"}`) and has_text(`{"url":"u","text":"\udce9"}`)
  expect not has_text(`{"url":"u"}`)
  text = each(`""`, `" \n\u00a0"`, "null", "7", `["rye"]`, `{"en":"rye"}`)
  expect not has_text("\{\"url\":\"u\",\"text\":{text}\}")
}

test "texts are compared exactly, and one that isn't a string is empty" {
  rye = entry_from(`{"url":"u","text":"rye"}`)
  expect entry_from(`{"url":"u","text":"\u0072ye"}`) == rye
  expect entry_from(each(`{"url":"u","text":"rye "}`, `{"url":"u","text":"Rye"}`)) != rye

  empty = entry_from(`{"url":"u"}`)
  expect entry_from("\{\"url\":\"u\",\"text\":{each(`""`, "null", "7", `["rye"]`)}\}") == empty
  expect entry_from(`{"url":"u","text":" "}`) != empty
}

test "an entry with no address stops the reading" {
  _ = has_text(each(`{}`, `{"url":null}`, `{"url":["u"]}`)) catch problem {
    expect problem.message.contains("url")
    return
  }

  panic("it was read")
}

test "a reading with too few entries, too many or a repeat is refused" {
  (ids, reason): (List<Str>, Str) = each(
    (["a"], "got 1 of 2 entries"),
    (["a", "b", "c"], "got 3 of 2 entries"),
    (["a", "a"], "entry a came twice"),
  )
  expect read_from(ids.map(id => scrolled(2, [hit(id)])) + [scrolled(2, [])]) fails Problem {
    message: "can't read all of live: {reason}",
  }
}

test "entries with different routing may share an id" {
  routed = `{"_id":"a","_routing":"1","_source":{"url":"u"}}`
  expect read_from([scrolled(2, [hit("a"), routed]), scrolled(2, [])]).size == 2
}

test "a reading is refused if any of its replies is partial" {
  (whole, partial) = each(
    (`"failed":0`, `"failed":1`),
    (`"successful":2`, `"successful":1`),
    (`"timed_out":false`, `"timed_out":true`),
  )
  var replies = [scrolled(2, [hit("a")]), scrolled(2, [hit("b")]), scrolled(2, [])]
  at = each(0..3)
  replies[at] = replies[at].replace(whole, partial)
  expect read_from(replies) fails Problem { .. }
}

test "a total that's only a lower bound is refused" {
  expect read_from([
    scrolled(1, [hit("a")]).replace(`"eq"`, `"gte"`),
    scrolled(1, []),
  ]) fails Problem { .. }
}

// ## The switch

type Verdict = switched | not_switched | unconfirmed

fn switch_verdict(replies: [(u16, Str)]) -> Verdict {
  Http.replies = replies.map(((status, body)) => web.reply(status, body))
  var verdict = Verdict.switched
  server().switch("pages", "live", fresh()) catch e {
    verdict = match e {
      Problem(_) => :not_switched
      Unconfirmed(_) => :unconfirmed
    }
  }

  expect Http.replies.is_empty()
  verdict
}

const on_live = `{"live":{"aliases":{"pages":{}}}}`
const on_fresh = `{"fresh":{"aliases":{"pages":{}}}}`
const on_another = `{"another":{"aliases":{"pages":{}}}}`
const alias_is_gone = `{"error":{"type":"aliases_not_found_exception"}}`

test "a clear answer to the switch is believed" {
  expect switch_verdict([(200, `{"acknowledged":true}`)]) == :switched
  expect switch_verdict([(404, alias_is_gone)]) == :not_switched
}

test "after an unclear answer, it has only switched if the public name is seen on the new index" {
  unclear = each(`{"acknowledged":false}`, `{"acknowledged":true,"errors":true}`, `{}`, "<html>")
  expect switch_verdict([(200, unclear), (200, on_fresh)]) == :switched
  expect switch_verdict([(200, unclear), (200, each(on_live, on_another))]) == :unconfirmed
  expect switch_verdict([(200, unclear), (403, "")]) == :unconfirmed
}

test "a second attempt that's refused doesn't show that the first did nothing" {
  expect switch_verdict([(502, ""), (404, alias_is_gone), (200, on_fresh)]) == :switched
  expect switch_verdict([(502, ""), (403, ""), (200, on_live)]) == :unconfirmed
}
