// Pages and catalogs, for the tests that need them without a whole run.
import ./addresses { Hosts, Parameters }
import ./catalog { Catalog, Page, Record, Version }
import ./content { Fingerprint }

// `says` stands for the page's words, so pages that say the same are mirrors.
pub fn page(url: Str, version: Version, says: u8) -> Frozen<Page> {
  build(url, version, addresses.page_key(url, Parameters([])), [says; 32], has_text: true)
}

// Pages with the same title and text are mirrors, unless they have no text.
pub fn page_from_html(url: Str, version: Version, html: Str, ignored: Parameters) -> Frozen<Page> {
  words = content.extract(html, [])
  key = addresses.page_key(url, ignored)
  build(url, version, key, words.fingerprint(key, 1), has_text: words.text != "")
}

fn build(
  url: Str,
  version: Version,
  key: Str,
  fingerprint: Fingerprint,
  has_text: Bool,
) -> Frozen<Page> {
  rank = addresses.rank(url, Hosts.empty())
  Frozen.of(Page { url, version, key, fingerprint, has_text, rank })
}

pub fn catalog_of(records: [Record]) -> Catalog {
  var known = Catalog()
  for record in records { known.apply(record) }
  known
}
