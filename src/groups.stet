// Collapses duplicates in two stages. Among the variants of an address, the newest copy decides
// what the page says, even after it's removed. Then all the pages that say the same form one group.
//
// Groups aren't chained together through outdated copies. If they were, two sites whose http://
// addresses once showed the same placeholder would become one.
//
// A copy that's passed over joins no group, and if it's the newest, nor do its variants.
import ./catalog { Catalog, Page }
import ./content { Fingerprint }

// The preferred page of each group.
pub type Entries = Map<Fingerprint, Frozen<Page>>

pub data Groups { ids_by_key: Map<Text, Fingerprint> = Map(), entries: Entries = Map() }

pub fn collapse(known: Catalog) -> Groups {
  spec pages = known.live_pages()

  // **Rule 2.** An entry says what the newest copy that was ever read at any of its variants says.
  claim every _, entry in result.entries {
    any newest in known.copies_read {
      known.is_newest_read(newest)
        and newest.key == entry.key
        and newest.fingerprint == entry.fingerprint
    }
  }

  // **Rule 1.** Every up-to-date page is in the group for what it says, unless this copy or its
  // newest one is passed over. That group has an entry, at an address that's at least as good.
  claim every page in pages {
    if known.is_up_to_date(page)
        and not page.is_passed_over
        and not known.is_newest_passed_over(page.key) {
      result.group_of(page.key) == page.fingerprint
        and result.entries.get(page.fingerprint) is some(entry)
        and entry.rank <= page.rank
    }
  }

  // **Rule 2.** A page with no up-to-date address left is in no group, so it counts as removed.
  // That goes too if all of those are passed over, whatever mirrors it has.
  claim every key, id in result.ids_by_key {
    any page in pages {
      page.key == key
        and page.fingerprint == id
        and known.is_up_to_date(page)
        and not page.is_passed_over
    }
  }

  // **Rule 1.** No two entries are mirrors or variants of each other.
  claim every id, entry in result.entries {
    every other_id, other in result.entries {
      id == other_id or (entry.fingerprint != other.fingerprint and entry.key != other.key)
    }
  }

  // **Rule 2.** An entry is one of the live pages, and is in its own group.
  claim every id, entry in result.entries {
    pages.has(entry) and entry.fingerprint == id and result.group_of(entry.key) == id
  }

  // **Rule 9.** No entry is at an address whose current copy is passed over.
  claim every url, record in known.records {
    if record is :live(page) and page.is_passed_over {
      every _, entry in result.entries { entry.url != url }
    }
  }

  // **Rule 9.** A page whose newest copy is passed over has no group, and no entry at any variant.
  claim every newest in known.copies_read {
    if newest.is_passed_over and known.is_newest_read(newest) {
      result.group_of(newest.key) is none
        and every _, entry in result.entries { entry.key != newest.key }
    }
  }

  eligible = known.live_pages().filter(page => {
    not page.is_passed_over
      and not known.is_newest_passed_over(page.key)
      and known.is_up_to_date(page)
  })

  ids_by_key = Map.of(eligible, page => (copy page.key, page.fingerprint))
  Groups { ids_by_key, entries: preferred_mirrors(eligible) }
}

// Returns the group that a page was collapsed into. It has none if its newest copy is passed over
// for saying noindex, or if none of its variants is live, up to date and not passed over.
pub fn Groups.group_of(self, key: Str) -> Fingerprint? { @ids_by_key.get(key) }

// Whether each entry is under its group's id, none is passed over, and no two are variants.
pub spec fn is_sound(entries: Entries) -> Bool {
  (every id, entry in entries { entry.fingerprint == id and not entry.is_passed_over })
    and are_distinct(entries, entries)
}

// Whether an index has no page twice, whichever ids have their entry from `one` and whichever from
// `other`.
pub spec fn can_mix(one: Entries, other: Entries) -> Bool {
  are_distinct(one, one) and are_distinct(one, other) and are_distinct(other, other)
}

spec fn are_distinct(one: Entries, other: Entries) -> Bool {
  every id, entry in one {
    every other_id, rival in other {
      id == other_id or (entry.fingerprint != rival.fingerprint and entry.key != rival.key)
    }
  }
}

// Returns the entries that can stay in an index while those of `wanted` are written to it. The rest
// are of groups that are gone, or of pages that are now in another group.
pub fn Groups.entries_to_keep(self, wanted: Groups) -> Entries {
  var kept = copy @entries
  kept.retain((id, entry) => wanted.entries.has(id) and (wanted.group_of(entry.key) else id) == id)
  kept
}

// Returns the ids to write or delete, to turn an index of `before` into one of `after`.
pub fn changed_ids(before: Entries, after: Entries) -> Set<Fingerprint> {
  claim every id: Fingerprint {
    result.has(id) == (before.get(id)?.url != after.get(id)?.url)
  }

  var ids = Set.of(after.keys() + before.keys())
  ids.retain(id => before.get(id)?.url != after.get(id)?.url)
  ids
}

// The address settles a tie, so that the order of `pages` doesn't matter.
fn preferred_mirrors(pages: [Frozen<Page>]) -> Entries {
  claim every id, entry in result { pages.has(entry) and entry.fingerprint == id }
  claim every page in pages {
    result.get(page.fingerprint) is some(entry) and entry.rank <= page.rank
  }

  var entries: Entries = Map()
  for page in pages {
    if entries.get(page.fingerprint) is some(best)
        and (best.rank, best.url) <= (page.rank, page.url) {
      continue
    }

    entries[page.fingerprint] = page
  }

  entries
}
