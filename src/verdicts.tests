import ./sample_pages { page_from_html }

const ann = "https://ann.example/"
const variant = "http://www.ann.example/?p=2"
const mirror = "https://m.example/"

// Judges a live entry at Ann's address, after these crawls. One with no html is a removal.
fn loss_after(crawls: [(Str, Str?)], text: Str = "rye") -> Reason? {
  ignored = Parameters(["p"])
  var known = Catalog()
  for version, (url, html) in crawls {
    if html is some(source) {
      known.apply(:live(page_from_html(url, version, source, ignored)))
    } else {
      known.apply(:removed(url, version))
    }
  }

  judge_all([LiveEntry(ann, text)], known, groups.collapse(known), ignored)[0].loss
}

test "an entry is kept at its own address, a variant's or a mirror's" {
  expect loss_after([(ann, "rye")]) is none
  expect loss_after([(variant, "rye")]) is none
  expect loss_after([(ann, "rye"), (each(variant, mirror), "rye")]) is none
}

test "an entry is gone if its page has no group, even if a mirror was promoted" {
  expect loss_after([]) == :gone
  expect loss_after([(ann, "rye"), (mirror, "rye"), (ann, none)]) == :gone
  expect loss_after([(variant, "old"), (ann, "rye"), (ann, none)]) == :gone
}

test "an entry is merged if the crawler's copy of it has another title or text than its group" {
  expect loss_after([(ann, "rye"), (variant, each("oats", "<title>Ann</title>rye", ""))]) == :merged
  expect loss_after([(variant, "oats"), (ann, "rye")]) is none
  expect loss_after([(ann, "rye"), (variant, "oats"), (ann, none)]) is none
}

test "an entry is emptied if it had text and its group has none, whatever the title" {
  crawls: List<(Str, Str?)> = [(each(ann, variant), each("", "<title>Ann</title>"))]
  expect loss_after(crawls) == :emptied
  expect loss_after(crawls, text: "") is none
}

test "each entry has a verdict, even at the same address or an invalid one" {
  live = [ann, ann, "gemini://ann.example/", "?"].map(url => LiveEntry(url, "rye"))
  expect judge_all(live, Catalog(), Groups {}, Parameters([])).map(verdict => copy verdict.site)
    == ["ann.example", "ann.example", "(other)", "(other)"]
}
