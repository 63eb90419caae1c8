import random
import ./catalog { Record }
import ./sample_pages { catalog_of, page }

fn grouped(pages: [Frozen<Page>]) -> Groups { collapse(catalog_of(pages.map(each => :live(each)))) }

fn indexed(pages: [Frozen<Page>]) -> List<Text> {
  grouped(pages).entries.map((_, entry) => copy entry.url).sorted()
}

test "mirrors and variants become one entry, at the best address" {
  pages = [
    page("http://ann.example/", 3, says: 1),
    page("https://mirror.example/ann", 2, says: 1),
    page("https://ann.example/", 1, says: 1),
  ]
  expect indexed(pages) == ["https://ann.example/"]
  expect indexed(pages[..2]) == ["https://mirror.example/ann"]
  expect indexed([]).is_empty()
}

test "a tie between addresses is settled by their spelling" {
  pages = [page("https://bob.example/", 2, says: 1), page("https://ann.example/", 1, says: 1)]
  expect indexed(pages) == ["https://ann.example/"]
}

test "an outdated variant loses to a newer one at a worse address" {
  pages = [page("https://ann.example/", 1, says: 1), page("http://ann.example/", 2, says: 2)]
  expect indexed(pages) == ["http://ann.example/"]
}

test "two sites aren't joined by a placeholder that both once showed" {
  pages = [
    page("http://ann.example/", 1, says: 0),
    page("http://bob.example/", 2, says: 0),
    page("https://ann.example/", 3, says: 1),
    page("https://bob.example/", 4, says: 2),
  ]
  expect indexed(pages) == ["https://ann.example/", "https://bob.example/"]
}

test "a page that's crawled again unchanged needs no write" {
  before = grouped([page("https://ann.example/", 1, says: 1)]).entries
  after = grouped([page("https://ann.example/", 2, says: 1)]).entries
  expect changed_ids(before, after).is_empty()
}

type Few = u8 where it < 3

test "the order of the pages doesn't matter, even with ties" (drawn: List<(Few, Few, Few)>) {
  var pages = List<Frozen<Page>>()
  for at, (site, version, says) in drawn {
    pages.push(page("https://site{site}.example/#{at}", Int(version), says))
  }

  expect grouped(pages) == grouped(pages.reversed())
}

// A copy at one of a site's variants, or its removal if `says` is none.
data Crawl { site: Few, variant: Few, says: Few? }

fn Crawl.url(self) -> Text { "https://site{@site}.example/#{@variant}" }

test "in any order of reading, a page is there just if an address still has its newest words" (
  history: List<Crawl>,
  seed: u64,
) {
  var records = List<Record>(), store = Map<Text, Crawl>(), newest_words = Map<Few, Few>()
  for version, crawl in history {
    store[crawl.url()] = crawl
    if crawl.says is some(says) {
      records.push(:live(page(crawl.url(), version, says)))
      newest_words[crawl.site] = says
    } else {
      records.push(:removed(crawl.url(), version))
    }
  }

  var rng = random.new(seed)
  rng.shuffle(edit records)
  found = collapse(catalog_of(records))
  for site, says in newest_words {
    is_there = store.any((_, crawl) => crawl.site == site and crawl.says == says)
    expected: Fingerprint? = if is_there { [says; 32] } else { none }
    expect found.group_of("https://site{site}.example/") == expected
  }
}
