// The newest thing that the crawler has said about each address, and the newest copy of each page.
// The copy and the replay overlap, so records arrive twice and out of order.
import ./addresses { Rank }
import ./content { Fingerprint }

// The crawler numbers all of its changes in one rising sequence.
pub type Version = Int where it >= 0

// One address's copy of a page. `key` is what the address shares with its variants.
pub data Page {
  url: Text,
  version: Version,
  key: Text,
  fingerprint: Fingerprint,
  has_text: Bool,
  is_passed_over: Bool = false,  // it says noindex, and the plan obeys that
  rank: Rank,
}

// A removal is remembered, so that an older copy can't bring the page back.
pub type Record = live(Frozen<Page>) | removed(url: Text, version: Version)

pub fn Record.url(self) -> Str {
  match self {
    :live(page) => page.url
    :removed(url, _) => url
  }
}

pub fn Record.version(self) -> Version {
  match self {
    :live(page) => page.version
    :removed(_, version) => version
  }
}

pub type Catalog {
  pub readonly records: Map<Text, Record>,
  pub readonly newest_by_key: Map<Text, Frozen<Page>> = Map(),  // even if it's been removed since
  pub readonly copies_read: ProofOnly<List<Frozen<Page>>> = proof_only([]),
}
  claim every url, record in @records { record.url() == url }
  claim every _, record in @records {
    if record is :live(page) { @copies_read.has(page) }
  }

  claim every key, newest in @newest_by_key { newest.key == key and @copies_read.has(newest) }
  claim every page in @copies_read {
    @newest_by_key.get(page.key) is some(newest)
      and (newest.version, newest.is_passed_over) >= (page.version, page.is_passed_over)
  }

  // **Rule 2.** No address is forgotten, and a copy or a removal only gives way to a newer one.
  claim every method {
    every url, before in old @records {
      @records.get(url) is some(after) and (after == before or after.version() > before.version())
    }
  }

pub fn Catalog.new() -> Catalog { Catalog { records: Map() } }

// Whether this copy was read, and no newer one was read at any of its variants, removed or not.
pub spec fn Catalog.is_newest_read(self, page: Frozen<Page>) -> Bool {
  @copies_read.has(page) and every other in @copies_read {
    if other.key == page.key { other.version <= page.version }
  }
}

pub fn Catalog.apply(edit self, record: Record) {
  // A newer record is always taken, and other addresses are left alone.
  claim if (old @records).get(record.url()) is some(known) and known.version() >= record.version() {
    @records.get(record.url()) == known
  } else {
    @records.get(record.url()) == record
  }

  claim every url: Text {
    url == record.url() or @records.get(url) == (old @records).get(url)
  }

  claim @copies_read
    == if record is :live(page) { old @copies_read + [page] } else { old @copies_read }

  // A copy counts even if its address's removal was read first. A tie goes to one that's passed
  // over, and is otherwise settled by the address.
  if record is :live(page) {
    @copies_read = proof_only(@copies_read + [page])
    edit newest = @newest_by_key.get_or_insert(page.key, page)
    if (page.version, page.is_passed_over, page.url)
        > (newest.version, newest.is_passed_over, newest.url) {
      newest = page
    }
  }

  if @records.get(record.url()) is some(known) and known.version() >= record.version() { return }
  @records[record.url()] = record
}

// Whether this copy has the same title and text as the newest one among its variants.
pub fn Catalog.is_up_to_date(self, page: Page) -> Bool {
  claim if result {
    any newest in @copies_read {
      @is_newest_read(newest) and newest.key == page.key and newest.fingerprint == page.fingerprint
    }
  }

  claim if not result and @copies_read.any(each => each.key == page.key) {
    any newest in @copies_read {
      @is_newest_read(newest) and newest.key == page.key and newest.fingerprint != page.fingerprint
    }
  }

  @newest_by_key.get(page.key)?.fingerprint == page.fingerprint
}

// Whether the page's newest copy is passed over, even if that copy has been removed since.
pub fn Catalog.is_newest_passed_over(self, key: Str) -> Bool {
  claim result == any newest in @copies_read {
    @is_newest_read(newest) and newest.key == key and newest.is_passed_over
  }

  @newest_by_key.get(key) is some(newest) and newest.is_passed_over
}

pub fn Catalog.live_pages(self) -> List<Frozen<Page>> {
  // These are all the pages that haven't been replaced or removed, and no others.
  claim every page in result { @records.get(page.url) == :live(page) }
  claim every _, record in @records {
    if record is :live(page) { result.has(page) }
  }

  var pages = List<Frozen<Page>>()
  for _, record in @records {
    if record is :live(page) { pages.push(page) }
  }

  pages
}
