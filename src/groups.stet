// Collapses duplicates in two stages. Among the variants of an address, the newest copy decides
// what the page says. Then all the pages that say the same form one group.
//
// Groups aren't chained together through outdated copies. If they were, two sites whose http://
// addresses once showed the same placeholder would become one.
import ./catalog { Catalog, Page }
import ./content { Fingerprint }

// The preferred page of each group.
pub type Entries = Map<Fingerprint, Frozen<Page>>

pub data Groups { newest_by_key: Map<Text, Frozen<Page>> = Map(), entries: Entries = Map() }

pub fn collapse(known: Catalog) -> Groups {
  spec pages = known.live_pages()

  // **Rule 2.** An entry says what the newest copy that was ever read at any of its variants says.
  claim every _, entry in result.entries {
    any newest in known.copies_read {
      known.is_newest_read(newest)
        and newest.key == entry.key
        and newest.fingerprint == entry.fingerprint
    }
  }

  // **Rules 1 and 3.** Every page has an entry, for what it or a newer variant of it says.
  claim every page in pages {
    result.newest_by_key.get(page.key) is some(newest)
      and pages.has(newest)
      and newest.key == page.key
      and newest.version >= page.version
      and result.entries.has(newest.fingerprint)
  }

  // **Rule 1.** No two entries are mirrors or variants of each other.
  claim every id, entry in result.entries {
    every other_id, other in result.entries {
      id == other_id or (entry.fingerprint != other.fingerprint and entry.key != other.key)
    }
  }

  // **Rule 2.** An entry is one of the pages, and says what the newest of its variants says.
  claim every id, entry in result.entries {
    pages.has(entry) and entry.fingerprint == id and result.group_of(entry.key) == id
  }

  // No up-to-date member of a group has a better address than its entry.
  claim every page in pages {
    if result.group_of(page.key) == page.fingerprint {
      result.entries.get(page.fingerprint) is some(entry) and entry.rank <= page.rank
    }
  }

  live = known.live_pages()
  newest_by_key = newest_variants(live)
  up_to_date = live.filter(page => newest_by_key[page.key].fingerprint == page.fingerprint)
  Groups { newest_by_key, entries: preferred_mirrors(up_to_date) }
}

// Returns the group that an address was collapsed into, or none if no variant of it is live.
pub fn Groups.group_of(self, key: Str) -> Fingerprint? { @newest_by_key.get(key)?.fingerprint }

// Returns the ids to write or delete, to turn an index of `before` into one of `after`.
pub fn changed_ids(before: Entries, after: Entries) -> Set<Fingerprint> {
  claim every id: Fingerprint {
    result.has(id) == (before.get(id)?.url != after.get(id)?.url)
  }

  var ids = Set.of(after.keys() + before.keys())
  ids.retain(id => before.get(id)?.url != after.get(id)?.url)
  ids
}

// Here and below, the address settles a tie, so that the order of `pages` doesn't matter.
fn newest_variants(pages: [Frozen<Page>]) -> Map<Text, Frozen<Page>> {
  claim every key, newest in result { pages.has(newest) and newest.key == key }
  claim every page in pages {
    result.get(page.key) is some(newest) and newest.version >= page.version
  }

  var by_key = Map<Text, Frozen<Page>>()
  for page in pages {
    if by_key.get(page.key) is some(known)
        and (known.version, known.url) >= (page.version, page.url) {
      continue
    }

    by_key[page.key] = page
  }

  by_key
}

fn preferred_mirrors(pages: [Frozen<Page>]) -> Entries {
  claim every id, entry in result { pages.has(entry) and entry.fingerprint == id }
  claim every page in pages {
    result.get(page.fingerprint) is some(entry) and entry.rank <= page.rank
  }

  var entries: Entries = Map()
  for page in pages {
    if entries.get(page.fingerprint) is some(best)
        and (best.rank, best.url) <= (page.rank, page.url) {
      continue
    }

    entries[page.fingerprint] = page
  }

  entries
}
