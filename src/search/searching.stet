// Searches an index, and counts its entries.
part of search

data SearchReply { timed_out: Bool, shards: Shards, hits: Hits }
data Hits { hits: List<Hit> }
data Hit { source: Source }
data Source { url: Text }
SearchReply is Json { shards as "_shards" }
Hit is Json { source as "_source" }

// Returns the addresses of the first `top` results. A partial answer would hide what's lost or
// invent a loss, so it's a failure.
pub fn Server.find(self, index: Str, query: Str, fields: [Text], top: Int) -> List<Text> {
  claim before web.Client.send(_, path, call) { routes.searches(call.method, path, index) }

  // **Rule 3.** The results are those of a search that covered the whole index.
  claim if succeeds {
    any reply<SearchReply> returned answer {
      answer.shards.all_answered()
        and not answer.timed_out
        and result == answer.hits.hits.map(hit => hit.source.url)
    }
  }

  goal = "search {index}"
  words = json.object().text("query", query).texts("fields", fields).text("default_operator", "and")
  body = json.object()
    .int("size", top)
    .texts("_source", ["url"])
    .object("query", json.object().object("simple_query_string", words))
    .finish()
  call = web.Request { method: "POST", body: :json(body), effect: :reads }
  found = reply<SearchReply>(goal, @send("/{index}/_search", call))
  require_all_searched(goal, found.shards, found.timed_out)
  found.hits.hits.map(hit => copy hit.source.url)
}

data CountReply { count: Int, shards: Shards }
CountReply is Json { shards as "_shards" }

pub fn Server.count(self, index: Str) -> Int {
  claim before web.Client.send(_, path, call) { routes.counts(call.method, path, index) }

  // **Rule 3.** The count is of the whole index.
  claim if succeeds {
    any reply<CountReply> returned answer {
      answer.shards.all_answered() and result == answer.count
    }
  }

  goal = "count the entries in {index}"
  counted = reply<CountReply>(goal, @send("/{index}/_count", web.Request {}))
  counted.shards.require_all(goal)
  counted.count
}
