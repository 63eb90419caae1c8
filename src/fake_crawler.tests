// A crawler's store on a good day. It answers two records at a time, so that every list is paged.
import json
import server/scenarios { FakeResponse, PeerRequest }
import ./crawler { Change }

pub data FakeCrawler {
  pages: Map<Text, Change> = Map(),
  log: List<Change> = [],
  sent: Set<Int> = Set(),  // the version of each record that a reply has held
  told: Int = 0,           // the newest version that the run has been told of
  misnaming: Misnaming? = none,
}

// The crawler gives `field` another name in one reply, after `spared` that have it.
pub data Misnaming { field: Text, spared: Int }

// Stores a page, or removes it if `html` is none.
pub fn FakeCrawler.crawl(edit self, url: Str, html: Text?) {
  change = Change { url, version: @log.size + 1, html, removed: html is none }
  if change.removed { _ = @pages.swap_remove(url) } else { @pages[url] = change }
  @log.push(change)
}

pub fn FakeCrawler.respond(edit self, request: PeerRequest) -> FakeResponse {
  after = request.query.get("after") else ""
  reply = match request.route {
    ["GET", "head"] => {
      @told = @log.size
      json.object().int("version", @log.size)
    }
    ["GET", "pages"] => {
      rest = @pages.values().filter(page => page.url > after).sorted_by(page => page.url[..])
      next: Text? = if rest.size > 2 { rest[1].url } else { none }
      for page in rest.first_items(2) { @sent.add(page.version) }
      json.object().put("pages", copy rest.first_items(2)).opt_text("next", next)
    }
    ["GET", "changes"] => {
      position = after.to_int() else panic("`after` is a version")
      changes = copy @log[position..].first_items(2)
      for change in changes { @sent.add(change.version) }
      json.object().put("changes", changes)
    }
    else => panic("unexpected call: {request.route}")
  }

  for version in @sent { @told = max(@told, version) }
  FakeResponse { body: @misname(reply.finish()) }
}

fn FakeCrawler.misname(edit self, body: Str) -> Text {
  edit misnaming = @misnaming else return body
  name = json.quote(misnaming.field)
  if not body.contains(name) { return body }
  misnaming.spared -= 1
  if misnaming.spared == -1 { body.replace(name, `"other"`) } else { body }
}
