// Reads a whole index, by one scroll.
part of search

// Only a hash of the entry's `text` is kept, since a whole index's words may not fit in memory.
pub data LiveEntry { url: Text, has_text: Bool, text_hash: [u8; 32] }

pub fn LiveEntry.new(url: Str, text: Str) -> LiveEntry {
  LiveEntry { url, has_text: not text.is_blank(), text_hash: sha256.sha256(text) }
}

data ScrollReply { scroll_id: Text? = none, timed_out: Bool, shards: Shards, hits: ScrollHits }
data ScrollHits { total: Total, hits: List<ScrollHit> }
data Total { value: Int, relation: Text = "eq" }
data ScrollHit { id: Text, routing: Text = "", source: ScrollSource }

// Another indexer may have written the entry, so its `text` can be any JSON.
data ScrollSource { url: Text, text: json.RawJson? = none }

ScrollReply is Json {
  scroll_id as "_scroll_id"
  shards as "_shards"
}

ScrollHit is Json {
  id as "_id"
  routing as "_routing"
  source as "_source"
}

const scroll_size = 1000
const scroll_life = "10m"  // This outlasts all the attempts at one call.

// Returns every entry that `index` had when the call began, or else fails.
//
// The server moves on with each reply, so an attempt that follows a lost one skips entries. That's
// caught by the scroll's own total. A separate count wouldn't do, since the index may be changing.
pub fn Server.read_all(self, index: Str) -> List<LiveEntry> {
  claim before web.Client.send(_, path, call) { routes.scrolls(call.method, path, index) }

  // **Rule 10.** No reply was partial, and there are as many entries as the server said.
  claim if succeeds {
    every reply<ScrollReply> returned batch { batch.shards.all_answered() and not batch.timed_out }
  }

  claim if succeeds {
    any reply<ScrollReply> returned batch { batch.hits.total.value == result.size }
  }

  goal = "read all of {index}"
  query = json.object()
    .int("size", scroll_size)
    .texts("_source", ["url", "text"])
    .texts("sort", ["_doc"])
    .bool("track_total_hits", true)
    .raw("query", `{"match_all":{}}`)
  var batch = @scroll(goal, "/{index}/_search?scroll={scroll_life}", query.finish())
  total = batch.hits.total
  if total.relation != "eq" {
    fail cannot(goal, "the server didn't say how many entries it has")
  }

  var entries = List<LiveEntry>(), seen = Set<(Text, Text)>()
  while not batch.hits.hits.is_empty() {
    for hit in batch.hits.hits {
      // An id is only unique among the entries that have the same routing.
      if not seen.add((hit.routing, hit.id)) { fail cannot(goal, "entry {hit.id} came twice") }
      entries.push(hit.source.entry())
    }

    scroll_id = batch.scroll_id else break
    next = json.object().text("scroll", scroll_life).text("scroll_id", scroll_id)
    batch = @scroll(goal, "/_search/scroll", next.finish())
  }

  if entries.size != total.value {
    fail cannot(goal, "got {entries.size.with_commas()} of {total.value.with_commas()} entries")
  }

  entries
}

fn Server.scroll(self, goal: Str, path: Url, body: Str) -> ScrollReply {
  call = web.Request { method: "POST", body: :json(body), effect: :reads }
  batch = reply<ScrollReply>(goal, @send(path, call))
  require_all_searched(goal, batch.shards, batch.timed_out)
  batch
}

// A `text` that isn't a string counts as empty.
fn ScrollSource.entry(self) -> LiveEntry {
  value = @text else return LiveEntry(@url, "")
  LiveEntry(@url, json.try_decode<Text>(value.text()) else "")
}
