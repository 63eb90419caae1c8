// Compares what a saved search finds in the live index and in the fresh one.
import json { Json }
import ./addresses { Parameters }
import ./content { Fingerprint }
import ./groups { Groups }

pub type Query = Text where not it.is_blank(), "can't be blank"
pub type ResultCount = Int where it >= 1

// `essential` has the addresses that must be among the first `top` results.
pub data Trial { query: Query, top: ResultCount = 10, essential: List<Text> = [] }
pub Trial is Json

// Results are compared by this, so that a page isn't lost just because its address has changed.
// A page is ungrouped if it was never crawled, counts as removed or is passed over for noindex.
pub type Identity = group(Fingerprint) | ungrouped(key: Text)

pub data Hit { url: Text, identity: Identity }

// Whether two addresses are variants of one page, or their pages are in one group.
pub spec fn is_same_page(a: Str, b: Str, groups: Groups, ignored_parameters: Parameters) -> Bool {
  key = addresses.page_key(a, ignored_parameters)
  other = addresses.page_key(b, ignored_parameters)
  key == other or (groups.ids_by_key.get(key) is some(id) and groups.ids_by_key.get(other) == id)
}

pub fn identify(url: Str, groups: Groups, ignored_parameters: Parameters) -> Hit {
  spec page = addresses.page_key(url, ignored_parameters)

  // An address gets its page's group. A page that has none is only the same as its own variants.
  claim result.url == url
  claim match result.identity {
    :group(id) => groups.group_of(page) == id
    :ungrouped(key) => groups.group_of(page) is none and key == page
  }

  key = addresses.page_key(url, ignored_parameters)
  Hit { url, identity: if groups.group_of(key) is some(id) { :group(id) } else { :ungrouped(key) } }
}

// What a trial had to find in the fresh index, and what it found there.
pub data Outcome { query: Text, essential: List<Hit>, found: List<Hit> }

pub fn Outcome.missing_essentials(self) -> List<Hit> { without(@essential, @found) }

pub fn all_pass(outcomes: [Outcome]) -> Bool {
  // **Rule 4.** The trials pass just if each finds all of its essential pages in the fresh index.
  claim result == every outcome in outcomes {
    every needed in outcome.essential { outcome.found.any(hit => hit.identity == needed.identity) }
  }

  outcomes.all(outcome => outcome.missing_essentials().is_empty())
}

// What a trial found in the live index, beside its outcome in the fresh one.
pub data Comparison { live: List<Hit>, fresh: Outcome }

pub fn Comparison.gained(self) -> List<Hit> { without(@fresh.found, @live) }
pub fn Comparison.lost(self) -> List<Hit> { without(@live, @fresh.found) }

// Returns the old and the new address of each result that's now found under another.
pub fn Comparison.moved(self) -> List<(Text, Text)> {
  @live.filter_map(before => {
    after =
      try @fresh.found.first_where(hit => hit.identity == before.identity and hit.url != before.url)
    (copy before.url, copy after.url)
  })
}

fn without(hits: [Hit], others: [Hit]) -> List<Hit> {
  hits.filter(hit => not others.any(other => other.identity == hit.identity))
}
