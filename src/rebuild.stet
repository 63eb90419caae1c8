// Fills a fresh index from the crawler, and keeps it up with the crawler's changes.
import codec
import ./addresses
import ./catalog { Catalog, Page, Version }
import ./config { Processing }
import ./content
import ./crawler { Change, Crawler }
import ./groups { Groups }
import ./search { Batch, Document, FreshIndex, Server }
import ./spool { Spool }

pub type Rebuild {
  server: Server,
  processing: Processing,
  spool: Spool,
  catalog: Catalog,
  pub readonly index: FreshIndex,
  pub readonly groups: Groups,     // what the index holds
  pub readonly position: Version,  // the index has every change up to this one
}
  claim every method { @index == old @index }

// Copies the crawler's whole store into `index`.
pub fn start(
  crawler: Crawler,
  take server: Server,
  take index: FreshIndex,
  take processing: Processing,
) -> Rebuild {
  claim if succeeds { result.index == old index }

  // The head is read first, so that the replay covers whatever changes during the copy.
  position = crawler.head()
  var rebuild = Rebuild {
    server,
    processing,
    spool: Spool(),
    catalog: Catalog(),
    index,
    groups: Groups {},
    position,
  }

  crawler.each_page(page => rebuild.note(page))
  rebuild.write_differences(position)
  rebuild
}

// Replays the changes that the crawler has made so far, and returns how many there were.
pub fn Rebuild.catch_up(edit self, crawler: Crawler) -> Int {
  var count = 0
  reached = crawler.each_change(@position, crawler.head(), change => {
    @note(change)
    count += 1
  })

  if reached > @position { @write_differences(reached) }
  count
}

pub fn Rebuild.page_count(self) -> Int { @catalog.live_pages().size }

// The addresses that another's entry stands for. Those of a page that counts as removed have none.
pub fn Rebuild.duplicate_count(self) -> Int {
  @catalog.live_pages().count(page => @groups.group_of(page.key) is not none) - @groups.entries.size
}

fn Rebuild.note(edit self, change: Change) {
  source = change.html else return @catalog.apply(:removed(change.url, change.version))
  words = content.extract(source, @processing.skipped_elements)
  key = addresses.page_key(change.url, @processing.ignored_parameters)
  fingerprint = words.fingerprint(key, @processing.min_mirror_chars)
  @spool.add(fingerprint, words)

  rank = addresses.rank(change.url, @processing.preferred_hosts)
  page = Page { url: change.url, version: change.version, key, fingerprint, rank }
  @catalog.apply(:live(Frozen.of(page)))
}

// The groups are worked out afresh, so a removal promotes a mirror with no code of its own.
//
// Each write's version is the position that the replay has reached, and not its page's. A promoted
// mirror is often older than the page that it replaces, and the server would turn it down.
fn Rebuild.write_differences(edit self, reached: Version) {
  wanted = groups.collapse(@catalog)
  var batch = Batch()
  for id in groups.changed_ids(@groups.entries, wanted.entries) {
    if wanted.entries.get(id) is some(page) {
      words = @spool.get(id)
      document = Document { url: page.url, title: words.title, text: words.text }
      batch.put(codec.hex(id), reached, document)
    } else {
      batch.delete(codec.hex(id), reached)
    }

    if batch.is_full() { @server.write(@index, replace(edit batch, Batch())) }
  }

  @server.write(@index, batch)
  @server.refresh(@index)
  @groups = wanted
  @position = reached
}
