// Decides whether each entry of the live index is kept in the fresh one, or lost.
import ./addresses { Parameters }
import ./catalog { Catalog }
import ./content { Fingerprint }
import ./groups { Groups }
import ./search { LiveEntry }

pub type Reason = gone | merged | emptied

// `loss` is none for an entry that's kept, under whatever address.
pub data Verdict { url: Text, site: Text, loss: Reason? }

const other_site = "(other)"

// A live entry, with its site, its page, and that page's group in the fresh index.
data Placed { entry: read LiveEntry, site: Text, key: Text, group: Fingerprint? }

fn place(entry: LiveEntry, groups: Groups, ignored: Parameters) -> Placed {
  claim result.entry == entry and result.key == addresses.page_key(entry.url, ignored)
  claim result.group == groups.group_of(result.key)

  key = addresses.page_key(entry.url, ignored)
  group = groups.group_of(key)
  Placed { entry, site: addresses.site_of(entry.url) else other_site, key, group }
}

// Whether the entry's site had another text in its group, and the group's chosen page didn't have
// this one. The crawler's copies can't show that, since the new plan has made them all alike.
spec fn is_displaced(one: Placed, live: [Placed], groups: Groups) -> Bool {
  one.group is some(id)
    and groups.entries.get(id) is some(indexed)
    and differs_on_site(one, live)
    and not page_had_text(indexed.key, one, live)
}

spec fn differs_on_site(one: Placed, live: [Placed]) -> Bool {
  any other in live {
    other.site == one.site
      and other.group == one.group
      and other.entry.text_hash != one.entry.text_hash
  }
}

spec fn page_had_text(key: Str, one: Placed, live: [Placed]) -> Bool {
  any other in live {
    other.key == key and other.entry.text_hash == one.entry.text_hash
  }
}

pub fn judge_all(
  live: [LiveEntry],
  known: Catalog,
  groups: Groups,
  ignored: Parameters,
) -> List<Verdict> {
  spec all = live.map(entry => place(entry, groups, ignored))

  // **Rule 10.** Each live entry has one verdict, even if another has the same address.
  claim result.size == live.size and every at, entry in live {
    result[at].url == entry.url
      and result[at].loss == why_lost(all[at], is_displaced(all[at], all, groups), known, groups)
  }

  // One entry only keeps two texts of a site if its own page had them both.
  claim every at, one in all {
    every other_at, other in all {
      if result[at].loss is none
          and result[other_at].loss is none
          and (one.site, one.group) == (other.site, other.group)
          and one.entry.text_hash != other.entry.text_hash {
        one.group is some(id)
          and groups.entries.get(id) is some(indexed)
          and page_had_text(indexed.key, one, all)
      }
    }
  }

  placed = live.map(entry => place(entry, groups, ignored))
  displaced = find_displaced(placed, groups)
  List.filled_by(placed.size, at => Verdict {
    url: placed[at].entry.url,
    site: placed[at].site,
    loss: why_lost(placed[at], displaced[at], known, groups),
  })
}

// A group can have a great many live entries, so they aren't compared in pairs.
fn find_displaced(live: [Placed], groups: Groups) -> List<Bool> {
  claim result.size == live.size
  claim every at, one in live { result[at] == is_displaced(one, live, groups) }

  // Any one text is picked for each site in each group. The site's texts in that group differ just
  // if some entry has another text than the picked one.
  picked_texts = Map.of(live, one => ((copy one.site, one.group), one.entry.text_hash))
  unlike_picked = live.filter(one => picked_texts.get((one.site, one.group)) != one.entry.text_hash)
  differing_sites = Set.of(unlike_picked.map(one => (copy one.site, one.group)))
  page_texts = Set.of(live.map(one => (one.key[..], one.entry.text_hash)))
  live.map(one => {
    one.group is some(id)
      and groups.entries.get(id) is some(indexed)
      and differing_sites.has((one.site, one.group))
      and not page_texts.has((indexed.key, one.entry.text_hash))
  })
}

fn why_lost(live: Placed, was_displaced: Bool, known: Catalog, groups: Groups) -> Reason? {
  claim (result == :gone) == (live.group is none)

  // An entry that isn't displaced is kept just if the index has one for its page that says what the
  // crawler has at its address, and that has text if it did.
  claim (result is none)
    == (not was_displaced
      and live.group is some(id)
      and groups.entries.get(id) is some(indexed)
      and (indexed.has_text or not live.entry.has_text)
      and every own in known.live_pages() {
        own.url != live.entry.url or own.fingerprint == indexed.fingerprint
      })

  entry = live.entry
  id = live.group else return :gone
  indexed = groups.entries.get(id) else panic("every group has an entry")
  if was_displaced { return :merged }
  if known.records.get(entry.url) is some(:live(own)) and own.fingerprint != indexed.fingerprint {
    return :merged
  }

  if entry.has_text and not indexed.has_text { :emptied } else { none }
}
