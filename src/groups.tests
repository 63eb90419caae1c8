import ./addresses

// `says` stands for the page's words.
fn page(url: Str, version: catalog.Version, says: u8) -> Frozen<Page> {
  key = addresses.page_key(url, [])
  Frozen.of(Page { url, version, key, fingerprint: [says; 32], rank: addresses.rank(url, []) })
}

fn indexed(pages: [Frozen<Page>]) -> List<Text> {
  collapse(pages).entries.map((_, entry) => copy entry.url).sorted()
}

test "mirrors and variants become one entry, at the best address" {
  pages = [
    page("http://ann.example/", 3, says: 1),
    page("https://mirror.example/ann", 2, says: 1),
    page("https://ann.example/", 1, says: 1),
  ]
  expect indexed(pages) == ["https://ann.example/"]
  expect indexed(pages[..2]) == ["https://mirror.example/ann"]
  expect indexed([]).is_empty()
}

test "an outdated variant loses to a newer one at a worse address" {
  pages = [page("https://ann.example/", 1, says: 1), page("http://ann.example/", 2, says: 2)]
  expect indexed(pages) == ["http://ann.example/"]
}

test "two sites aren't joined by a placeholder that both once showed" {
  pages = [
    page("http://ann.example/", 1, says: 0),
    page("http://bob.example/", 2, says: 0),
    page("https://ann.example/", 3, says: 1),
    page("https://bob.example/", 4, says: 2),
  ]
  expect indexed(pages) == ["https://ann.example/", "https://bob.example/"]
}

test "a page that's crawled again unchanged needs no write" {
  before = collapse([page("https://ann.example/", 1, says: 1)]).entries
  after = collapse([page("https://ann.example/", 2, says: 1)]).entries
  expect changed_ids(before, after).is_empty()
}

type Few = u8 where it < 3

test "the order of the pages doesn't matter, even with ties" (drawn: List<(Few, Few, Few)>) {
  var pages = List<Frozen<Page>>()
  for at, (site, version, says) in drawn {
    pages.push(page("https://site{site}.example/#{at}", Int(version), says))
  }

  expect collapse(pages) == collapse(pages.reversed())
}
