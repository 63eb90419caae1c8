// Writes and deletes the new index's entries.
part of search

pub data Document { url: Text, title: Text, text: Text }
pub Document is Json

// Writes to send in one call. The server only takes one whose version is above the entry's, so a
// batch that's repeated or arrives late does no harm. `subjects` names each write for the user.
pub type Batch { lines: Text, subjects: List<Text> }

pub fn Batch.new() -> Batch { Batch { lines: "", subjects: [] } }
pub fn Batch.is_full(self) -> Bool { @lines.size >= 4 << 20 }

pub fn Batch.put(edit self, id: Str, version: Int, document: Document) {
  @add_action("index", id, version)
  @lines.add("{json.encode(document)}\n")
  @subjects.push(document.url)
}

pub fn Batch.delete(edit self, id: Str, version: Int) {
  @add_action("delete", id, version)
  @subjects.push("entry {id}")
}

fn Batch.add_action(edit self, action: Str, id: Str, version: Int) {
  target = json.object().text("_id", id).int("version", version).text("version_type", "external")
  @lines.add("{json.object().object(action, target).finish()}\n")
}

data BulkReply is Json { items: List<Map<Text, WriteReply>> }
data WriteReply { status: Int, error: Explanation? = none }

// A 409 means that the entry already has this version or a later one, and a 404 with no error that
// there was nothing to delete.
fn WriteReply.is_done(self) -> Bool {
  @status == 409 or (@error is none and @status is 200..=299 | 404)
}

const max_busy_waits = 12
const busy_wait = 5s

// Fails unless the server has every write in the batch.
pub fn Server.write(self, index: FreshIndex, batch: Batch) {
  claim before web.Client.send(_, path, call) { routes.builds(call.method, path, index.name) }

  if batch.subjects.is_empty() { return }
  goal = "write to {index.name}"
  body: web.Body = :bytes("application/x-ndjson", batch.lines)
  call = web.Request { method: "POST", body, effect: :repeatable }
  var waits = 0
  loop {
    items = reply<BulkReply>(goal, @send("/{index.name}/_bulk", call)).items
    replies = items.flat_map(item => item.values())
    if replies.size != batch.subjects.size {
      fail cannot(goal, "the server didn't confirm every write")
    }

    at = replies.find_where(each => not each.is_done()) else return
    if replies[at].status is not 429 | 503 or waits == max_busy_waits {
      reason = replies[at].error else Explanation { kind: "status {replies[at].status}" }
      fail cannot(goal, "{batch.subjects[at]}: {reason}")
    }

    if tasks.sleep(busy_wait) is not :woke { fail cannot(goal, "interrupted") }
    waits += 1
  }
}

data RefreshReply { shards: Shards }
RefreshReply is Json { shards as "_shards" }

// Makes what's been written visible to searches and counts.
pub fn Server.refresh(self, index: FreshIndex) {
  claim before web.Client.send(_, path, call) { routes.builds(call.method, path, index.name) }

  goal = "refresh {index.name}"
  call = web.Request { method: "POST", effect: :repeatable }
  refreshed = reply<RefreshReply>(goal, @send("/{index.name}/_refresh", call))

  // This total includes replicas, which a small server lacks.
  refreshed.shards.require_none_failed(goal)
}
