// Decides whether each entry of the live index is kept in the fresh one, or lost.
import ./addresses { Parameters }
import ./catalog { Catalog }
import ./groups { Groups }
import ./search { LiveEntry }

pub type Reason = gone | merged | emptied

// `loss` is none for an entry that's kept, under whatever address.
pub data Verdict { url: Text, site: Text, loss: Reason? }

const other_site = "(other)"

pub fn judge_all(
  live: [LiveEntry],
  known: Catalog,
  groups: Groups,
  ignored: Parameters,
) -> List<Verdict> {
  // **Rule 10.** Each live entry has one verdict, even if another has the same address.
  claim result.size == live.size and every at, entry in live {
    result[at].url == entry.url and result[at].loss == why_lost(entry, known, groups, ignored)
  }

  live.map(entry => Verdict {
    url: entry.url,
    site: addresses.site_of(entry.url) else other_site,
    loss: why_lost(entry, known, groups, ignored),
  })
}

fn why_lost(entry: LiveEntry, known: Catalog, groups: Groups, ignored: Parameters) -> Reason? {
  spec group = groups.group_of(addresses.page_key(entry.url, ignored))

  claim (result == :gone) == (group is none)

  // An entry is kept just if the index has one for its page that says what the crawler has at its
  // address, and that has text if it did.
  claim (result is none)
    == (group is some(id)
      and groups.entries.get(id) is some(indexed)
      and (indexed.has_text or not entry.has_text)
      and every own in known.live_pages() {
        own.url != entry.url or own.fingerprint == indexed.fingerprint
      })

  id = groups.group_of(addresses.page_key(entry.url, ignored)) else return :gone
  indexed = groups.entries.get(id) else panic("every group has an entry")
  if known.records.get(entry.url) is some(:live(own)) and own.fingerprint != indexed.fingerprint {
    return :merged
  }

  if entry.has_text and not indexed.has_text { :emptied } else { none }
}
