import ./sample_pages { catalog_of }

fn stored(url: Str, version: Version) -> Record { :live(sample_pages.page(url, version, says: 0)) }

fn live_after(records: [Record]) -> List<Text> {
  catalog_of(records).live_pages().map(page => "{page.url}@{page.version}").sorted()
}

test "an older copy doesn't replace a newer one" {
  expect live_after([stored("a", 5), stored("a", 3)]) == ["a@5"]
}

test "only a newer copy revives a removed page" {
  expect live_after([:removed("a", 5), stored("a", each(3, 5))]).is_empty()
  expect live_after([:removed("a", 5), stored("a", 6)]) == ["a@6"]
}

test "an older removal doesn't remove a newer copy" {
  expect live_after([stored("a", 5), :removed("a", 3)]) == ["a@5"]
}

type Address = a | b | c

test "order and repeats make no difference" (history: List<(Address, Bool)>, early: List<u8>) {
  var records = List<Record>(), store = Map<Address, Int>()
  for version, (address, is_removal) in history {
    if is_removal {
      records.push(:removed(address.name, version))
      _ = store.swap_remove(address)
    } else {
      records.push(stored(address.name, version))
      store[address] = version
    }
  }

  expected = store.map((address, version) => "{address.name}@{version}").sorted()
  seen_early = early.filter(at => at < records.size).map(at => copy records[at])
  expect live_after(seen_early + records) == expected
  expect live_after(records.reversed()) == expected
}
