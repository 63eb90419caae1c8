// Fills a fresh index from the crawler, and keeps it up with the crawler's changes.
import codec
import ./addresses
import ./catalog { Catalog, Page, Version }
import ./config { Processing }
import ./content { Fingerprint }
import ./crawler { Change, Crawler }
import ./groups { Groups }
import ./robots
import ./search { Batch, Document, FreshIndex, LiveEntry, Server }
import ./spool { Spool }
import ./verdicts { Verdict }

pub type Rebuild {
  server: Server,
  processing: Processing,
  spool: Spool,
  catalog: Catalog,
  round: Int = 0,  // the version of the last writes that were sent
  pub readonly index: FreshIndex,
  pub readonly groups: Groups,     // what the index holds
  pub readonly position: Version,  // the index has every change up to this one
}
  claim groups.is_sound(@groups.entries)
  claim every method { @index == old @index and @processing == old @processing }
  claim every method { @round >= old @round }

  // **Rule 9.** Nothing is passed over unless the plan asks for it.
  claim @processing.obey_noindex or every page in @catalog.copies_read { not page.is_passed_over }

  // **Rule 2.** A replay forgets no copy and no removal that was read before it.
  claim every method {
    every page in old @catalog.copies_read { @catalog.copies_read.has(page) }
  }

  claim every method {
    every url, before in old @catalog.records {
      @catalog.records.get(url) is some(after) and after.version() >= before.version()
    }
  }

// Whether the groups were worked out from all that has been read.
pub spec fn Rebuild.is_collapsed(self) -> Bool { identical(@groups, groups.collapse(@catalog)) }

// Copies the crawler's whole store into `index`.
pub fn start(
  crawler: Crawler,
  take server: Server,
  take index: FreshIndex,
  take processing: Processing,
) -> Rebuild {
  claim if succeeds {
    result.index == old index and result.processing == old processing
  }

  claim if succeeds { result.is_collapsed() }
  claim before Crawler.head(_) { Crawler.each_page never called }
  claim before Catalog.new() { Catalog.apply never called }
  claim if succeeds { Crawler.head returned result.position }

  // The head is read first, so that the replay covers whatever changes during the copy.
  position = crawler.head()
  var rebuild = Rebuild {
    server,
    processing,
    spool: Spool(),
    catalog: Catalog(),
    index,
    groups: Groups {},
    position,
  }

  crawler.each_page(page => rebuild.note(page))
  rebuild.update_index(position, is_public: false)
  rebuild
}

// Replays the changes that the crawler has made so far, and returns how many there were. If the
// index `is_public`, a page that changed loses its old entry before it gets its new one.
pub fn Rebuild.catch_up(edit self, crawler: Crawler, is_public: Bool) -> Int {
  claim if succeeds and (old self).is_collapsed() { @is_collapsed() }
  claim if succeeds {
    any Crawler.head returned newest { @position >= newest }
  }

  claim if succeeds and result == 0 { Server.write never called and identical(self, old self) }

  head = crawler.head()
  if head == @position { return 0 }

  var count = 0
  reached = crawler.each_change(@position, head, change => {
    @note(change)
    count += 1
  })

  @update_index(reached, is_public)
  count
}

pub fn Rebuild.page_count(self) -> Int { @catalog.live_pages().size }

pub fn Rebuild.passed_over_count(self) -> Int {
  @catalog.live_pages().count(page => page.is_passed_over)
}

// The addresses that another's entry stands for. Those of a page that counts as removed have none.
pub fn Rebuild.duplicate_count(self) -> Int {
  grouped = @catalog.live_pages()
    .count(page => not page.is_passed_over and @groups.group_of(page.key) is not none)
  grouped - @groups.entries.size
}

// Says which of the live entries the index keeps, as it is now.
pub fn Rebuild.judge(self, live: [LiveEntry]) -> List<Verdict> {
  // **Rule 10.** Every entry is judged, by this index's groups and the plan's ignored parameters.
  claim result.size == live.size and every at, entry in live {
    key = addresses.page_key(entry.url, @processing.ignored_parameters)
    result[at].url == entry.url and (result[at].loss == :gone) == (@groups.group_of(key) is none)
  }

  verdicts.judge_all(live, @catalog, @groups, @processing.ignored_parameters)
}

// Whether `page` is what the plan's processing makes of this HTML at the page's address.
spec fn is_processed(page: Page, html: Str, plan: Processing) -> Bool {
  words = content.extract(html, plan.skipped_elements)
  page.key == addresses.page_key(page.url, plan.ignored_parameters)
    and page.fingerprint == words.fingerprint(page.key, plan.min_mirror_chars)
    and page.has_text == not words.text.is_blank()
    and page.is_passed_over == (plan.obey_noindex and robots.says_noindex(html))
    and page.rank == addresses.rank(page.url, plan.preferred_hosts)
}

fn Rebuild.note(edit self, change: Change) {
  // **Rule 2.** Every change is cataloged, with the crawler's own address and version.
  claim if succeeds { Catalog.apply called }
  claim before Catalog.apply(_, record) {
    record.url() == change.url and record.version() == change.version and match record {
      :live(page) => change.html is some(html) and is_processed(page, html, old @processing)
      :removed(_, _) => change.removed
    }
  }

  source = change.html else return @catalog.apply(:removed(change.url, change.version))
  words = content.extract(source, @processing.skipped_elements)
  key = addresses.page_key(change.url, @processing.ignored_parameters)
  fingerprint = words.fingerprint(key, @processing.min_mirror_chars)
  is_passed_over = @processing.obey_noindex and robots.says_noindex(source)
  if not is_passed_over { @spool.add(fingerprint, words) }

  rank = addresses.rank(change.url, @processing.preferred_hosts)
  has_text = not words.text.is_blank()
  page = Page {
    url: change.url,
    version: change.version,
    key,
    fingerprint,
    has_text,
    is_passed_over,
    rank,
  }

  @catalog.apply(:live(Frozen.of(page)))
}

spec fn is_batched(id: Fingerprint) -> Bool {
  Batch.put(_, codec.hex(id), _, _) called or Batch.delete(_, codec.hex(id), _) called
}

// The groups are worked out afresh, so a removal promotes a mirror with no code of its own.
fn Rebuild.update_index(edit self, reached: Version, is_public: Bool) {
  spec chosen = groups.collapse(old @catalog)

  claim if succeeds { @is_collapsed() and @position == reached }

  // **Rule 1.** Only a chosen entry is written.
  claim before Rebuild.write_differences(now, wanted) {
    every id, entry in wanted.entries {
      chosen.entries.get(id) == entry or now.groups.entries.get(id) == entry
    }
  }

  // An entry is only deleted if its group is gone, or it's public and its page is now in another.
  claim before Rebuild.write_differences(_, wanted) {
    every id, entry in old @groups.entries {
      wanted.entries.has(id)
        or not chosen.entries.has(id)
        or (is_public and chosen.group_of(entry.key) is some(other) and other != id)
    }
  }

  // **Rule 8.** An entry that's still the chosen one is there throughout.
  claim before Rebuild.write_differences(_, wanted) {
    every id, entry in old @groups.entries {
      if chosen.entries.get(id)?.key == entry.key { wanted.entries.has(id) }
    }
  }

  // **Rule 8.** Whichever of a round's writes the server takes, no page is public twice.
  claim before Rebuild.write_differences(now, wanted) {
    not is_public or groups.can_mix(now.groups.entries, wanted.entries)
  }

  wanted = groups.collapse(@catalog)

  // The server can reject any one write of a batch, so the deletions need a round of their own.
  if is_public {
    @write_differences(Groups { entries: @groups.entries_to_keep(wanted) })
  }

  @write_differences(wanted)
  @position = reached
}

// Makes the index hold the wanted entries, in one round of writes.
//
// Each write's version is the round's number, and not the crawler's. A promoted mirror is often
// older than the page that it replaces, and a single change can have an entry deleted and then
// written again. The server would turn both down.
fn Rebuild.write_differences(edit self, take wanted: Groups) {
  proved require groups.is_sound(wanted.entries)
  spec chosen = old wanted.entries

  claim if succeeds { identical(@groups, old wanted) }

  // **Rule 2.** Each round of writes has a higher version than the last, which may arrive late.
  claim @round > old @round

  // **Rule 1.** An entry is written under its group's id, with the chosen address and its words.
  claim before Batch.put(_, name, version, document) {
    version == old @round + 1
      and last Spool.get(_, id) returned words
      and name == codec.hex(id)
      and chosen.get(id)?.url == document.url
      and document.title == words.title
      and document.text == words.text
  }

  // **Rule 9.** No entry is written from a copy that's passed over.
  claim before Batch.put(_, _, _, document) {
    any _, page in chosen { page.url == document.url and not page.is_passed_over }
  }

  // Only an entry that isn't wanted is deleted.
  claim before Batch.delete(_, name, version) {
    version == old @round + 1
      and any id, _ in old @groups.entries { name == codec.hex(id) and not chosen.has(id) }
  }

  // Every entry that changed goes into a batch.
  claim if succeeds {
    every id in groups.changed_ids(old @groups.entries, chosen) { is_batched(id) }
  }

  @round += 1
  var batch = Batch()
  for id in groups.changed_ids(@groups.entries, wanted.entries) {
    if wanted.entries.get(id) is some(page) {
      words = @spool.get(id)
      document = Document { url: page.url, title: words.title, text: words.text }
      batch.put(codec.hex(id), @round, document)
    } else {
      batch.delete(codec.hex(id), @round)
    }

    if batch.is_full() { @server.write(@index, replace(edit batch, Batch())) }
  }

  @server.write(@index, batch)
  @server.refresh(@index)
  @groups = wanted
}
