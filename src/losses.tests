fn site(name: Str, lost: Int, entries: Int) -> List<Verdict> {
  List.filled_by(entries, at => {
    Verdict { url: "{name}/{at}", site: name, loss: if at < lost { :gone } else { none } }
  })
}

fn is_over_by_default(lost: Int, entries: Int, kept_elsewhere: Int) -> Bool {
  count(site("ann", lost, entries) + site("bob", 0, kept_elsewhere), Limits {}).is_over()
}

test is_over_by_default {
  0, 0, 0        => false
  1, 1, 19       => false
  1, 1, 18       => true
  9, 9, 1000     => false
  5, 10, 1000    => false
  6, 10, 1000    => true
  101, 201, 2000 => true
}

test "0% allows no loss, and 100% allows any" {
  strict = Limits { total_percent: 0, site_percent: 0 }
  expect not count(site("ann", 0, 1000), strict).is_over()
  expect count(site("ann", 1, 1000), strict).is_over()
  lax = Limits { total_percent: 100, site_percent: 100 }
  expect not count(site("ann", 1000, 1000), lax).is_over()
}

test "an excused site's entries count neither for the total nor against it" {
  limits = Limits { excused_hosts: Hosts.of(["WWW.Ann"]) else panic("that's a host") }
  expect not count(site("ann", 100, 100), limits).is_over()
  expect count(site("ann", 0, 100) + site("bob", 1, 2), limits).is_over()
  expect count(site("blog.ann", 1, 1), limits).is_over()
}

test "the losses are sorted by address, and keep their repeats" {
  census = count(site("bob", 1, 2) + site("ann", 1, 1) + site("bob", 1, 1), Limits {})
  expect census.losses.map(loss => copy loss.url) == ["ann/0", "bob/0", "bob/0"]
}
