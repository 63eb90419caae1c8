// The crawler's HTTP store, which README.md describes. It's only ever read.
import json { Json }
import settings
import system
import web
import ./catalog { Version }
import ./service { Problem }

const batch_size = 200

pub type Crawler { api: web.Client }

pub fn from_settings() -> Crawler {
  url = settings.url("CRAWLER_URL") else fail settings.invalid("CRAWLER_URL", "isn't set")
  auth = if settings.has("CRAWLER_TOKEN") {
    some(web.bearer_from_env("CRAWLER_TOKEN", url))
  } else {
    none
  }

  Crawler { api: service.client(url, auth) }
}

// A removal has to say so, so that a page whose html was left out isn't dropped from the index.
pub data Change { url: Text, version: Version, html: Text? = none, removed: Bool = false }
  where removed == (html is none), "needs either html or \"removed\": true"

pub Change is Json

data Head is Json { version: Version }
data ChangeLog is Json { changes: List<Change> }

// Only a null `next` ends the list. A `Text?` would take a missing one for a null.
data Listing is Json { pages: List<Change>, next: Text?? = none }

// Returns the version of the newest change.
pub fn Crawler.head(self) -> Version { @get<Head>("/head").version }

// Lists the whole store, which may change meanwhile.
pub fn Crawler.each_page(self, handle: fn(Change) fails Problem) {
  var listing = @get<Listing>("/pages?limit={batch_size}"), cursors = Set<Text>()
  loop {
    next = listing.next else fail Problem {
      message: "the crawler's list of pages has no \"next\", which has to be a cursor or null",
    }

    for page in listing.pages { handle(page) }
    cursor = next else return
    if cursors.has(cursor) {
      fail Problem { message: "the crawler's list of pages goes in a circle" }
    }

    cursors.add(cursor)
    listing = @get<Listing>("/pages?limit={batch_size}&after={cursor}")
  }
}

// Reads the changes that follow `after`, at least as far as `until`, and returns how far it got.
pub fn Crawler.each_change(
  self,
  after: Version,
  until: Version,
  handle: fn(Change) fails Problem,
) -> Version {
  claim if succeeds { result >= until and result >= after }

  if until < after {
    fail Problem { message: "the crawler's version went back from {after} to {until}" }
  }

  var position = after
  while position < until {
    log = @get<ChangeLog>("/changes?limit={batch_size}&after={position}")
    if log.changes.is_empty() {
      fail Problem { message: "the crawler's changes stop at version {position}, short of {until}" }
    }

    for change in log.changes {
      if change.version <= position {
        fail Problem { message: "the crawler's changes are out of order after version {position}" }
      }

      handle(change)
      position = change.version
    }
  }

  position
}

fn Crawler.get<T: Json + Owned>(self, path: Url) -> T {
  claim before web.Client.request(_, _, sent) { sent.method == "GET" }
  claim never uses network except [web.Client.request]

  call = web.Request { max_body: system.no_limit, decompress: true }
  (@api.request(path, call).parse_json<T>()) catch e {
    fail Problem { message: "can't read from the crawler: {e.operator_message()}" }
  }
}
