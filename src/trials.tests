import ./sample_pages { catalog_of, page }

// The crawler holds Ann's page, a mirror of it, and Bob's page.
fn hits(urls: [Str]) -> List<Hit> {
  collapsed = groups.collapse(catalog_of([
    :live(page("https://ann.example/", 1, says: 1)),
    :live(page("https://mirror.example/", 1, says: 1)),
    :live(page("https://bob.example/", 1, says: 2)),
  ]))
  urls.map(url => identify(url, collapsed, Parameters([])))
}

fn compared(essential: [Str], live: [Str], fresh: [Str]) -> Comparison {
  outcome = Outcome { query: "rye", essential: hits(essential), found: hits(fresh) }
  Comparison { live: hits(live), fresh: outcome }
}

test "a page that's found under a variant or a mirror has only moved" {
  before = each("http://www.ann.example/index.html", "https://mirror.example/")
  found = compared([before], live: [before], fresh: ["https://ann.example/"])
  expect all_pass([found.fresh]) and found.lost().is_empty() and found.gained().is_empty()
  expect found.moved() == [(before, "https://ann.example/")]
}

test "an ordinary result may be lost" {
  found = compared([], live: ["https://gone.example/"], fresh: ["https://bob.example/"])
  expect all_pass([found.fresh]) and found.moved().is_empty()
  expect found.lost() == hits(["https://gone.example/"])
  expect found.gained() == hits(["https://bob.example/"])
}

test "an essential result has to be found by its own trial, whatever the live index finds" {
  ann = "https://ann.example/"
  passing = compared([ann], live: [ann], fresh: [ann]).fresh
  expect not all_pass([
    passing,
    compared([ann], live: [ann], fresh: ["https://bob.example/"]).fresh,
  ])
  expect not all_pass([passing, compared([ann], live: [], fresh: []).fresh])
}
