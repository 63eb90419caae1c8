# Search Index Changeover

Rebuilds a search index beside the live one. It copies a crawler's pages into a fresh index, with
one entry for each group of duplicates, and replays what changed meanwhile. Then it runs your trial
searches on both indexes, reports what was gained and lost, and moves the public name if they pass.
Last, it replays what changed during the trials. If anything did, it runs them again on the new
index, and names each essential result that's now missing. With `loss_limits`, it also counts every
live entry that the switch would lose, and stops at your limits.

## Try it

    stet build
    python3 demo/servers.py 9280 & sleep 1
    export CRAWLER_URL=http://127.0.0.1:9280/crawler SEARCH_URL=http://127.0.0.1:9280/search
    tmp/main demo/plan.json --dry-run    # builds and compares, but doesn't switch
    tmp/main demo/plan.json
    kill $!

If your servers need them, set `CRAWLER_TOKEN` (a bearer token), and `SEARCH_USER` with
`SEARCH_PASSWORD`. The pages' words are kept in `TMPDIR` during a run. Half a million pages of 5 KB
took a minute and 365 MB of memory against the demo's servers. With `loss_limits` and as many live
entries, they took 78 s and 483 MB. With just `obey_noindex`, they took 85 s and 368 MB.

| Exit code | Meaning |
|-|-|
| 0 | Switched, or a dry run passed |
| 1 | Refused: an essential result is missing, the new index is empty, or too many pages would be lost |
| 2 | A mistake in the command, the plan or the environment |
| 3 | Something failed, and nothing was switched |
| 4 | The server didn't confirm the switch, so check where the public name points |
| 5 | Switched, but the last replay failed, or the index couldn't be checked after it |
| 6 | Switched, but after the last replay an essential result is missing, the index is empty, or too many pages were lost |
| Any other | It crashed, was killed or couldn't write its output, and may have switched. Check as for 4 |

The last replay follows the crawler whatever that takes away, since a removed page mustn't stay
public. After exit code 6, the public name stays on the new index. So that no page is in your search
twice, that replay deletes the changed pages' old entries before it writes any new ones, and those
pages are missing in between. **After exit code 5, changed pages may be missing or outdated until you
run again.**

It's always safe to run again, and each run builds a new index. **No index is ever deleted,** so you
can move the name back or look into a refused build. Delete the ones that you no longer want.

## The plan

demo/plan.json is an example. Only `public_name` and `trials` are required.

| Field | Meaning | Default |
|-|-|-|
| `public_name` | The alias that people search | |
| `trials` | Each has a `query`, and may list `essential` addresses that must be in its `top` results | `top` is 10 |
| `search_fields` | The fields that a trial searches, by `simple_query_string` with all words required | `["title^2", "text"]` |
| `index` | The new index's `settings` and `mappings`, passed on as written. Any other key, such as `aliases`, is a mistake | plain text fields, for null too |
| `processing.skipped_elements` | HTML elements to leave out, besides scripts, styles and the like | `["nav", "footer"]` |
| `processing.ignored_parameters` | Query parameters that don't change a page, with or without escapes. A `*` is only a wildcard at the end | `["utm_*", "fbclid", "gclid"]` |
| `processing.preferred_hosts` | Hosts to prefer among mirrors, best first | `[]` |
| `processing.min_mirror_chars` | A page with less text than this has no mirrors | `100` |
| `processing.obey_noindex` | Passes over copies that say noindex, as below | `false` |
| `loss_limits` | Counts lost pages, as below. `{}` gives the four defaults | nothing is counted |
| `loss_limits.total_percent` | The share of all live entries that may be lost, a whole number from 0 to 100 | `5` |
| `loss_limits.site_percent` | The same for each site | `50` |
| `loss_limits.min_site_entries` | A site with fewer live entries has no limit of its own. At least 1 | `10` |
| `loss_limits.excused_hosts` | Sites that may lose anything, written as in `preferred_hosts` | `[]` |

Words that a page hides by `hidden` or `display: none` are indexed, since tabs and folded sections use
them. So a search can find text that visitors never see.

In a page's title and text, U+FEFF and U+200B count as spaces. Other zero-width characters stay in a
word, but make no word alone. A `noscript`'s start and end part words.

Addresses are **variants** if they differ only in such things as http or https, `www.`, a closing
slash, `index.html`, escapes, a fragment or ignored parameters. Pages are **mirrors** if their titles
and words are the same. A group's entry has its best address: a preferred host first, then https,
then no query, then the shortest. A result that's now found under another address of its group has
*moved*, and isn't lost.

The newest copy that the run has read at any variant decides what a page says, even if that copy's
address has since been removed. An address is only indexed if it's **up to date**: its own copy has
that title and text. A page with no such address left counts as removed, in the report and for
essential results, until one of its variants is crawled again.

**A run can't know what a copy said if it was removed before the run read it.** The newest copy that
was read then decides. Runs share no memory, so a later run will index an outdated variant that an
earlier one left out. To keep a page out for good, remove all of its variants from the crawler.

## Pages that say noindex

A copy says noindex if it has a `<meta name="robots">` whose `content` is just `none`, or has the word
`noindex`. Words are parted by commas or spaces, and letter case and surrounding spaces don't matter.
The tag counts wherever it stands, even in a skipped element, but not as text in a comment or a script.

With `obey_noindex`, such a copy is **passed over**, in the copy and in every replay, and the entries
are chosen from the rest. A mirror without the tag can still be indexed. A page that's left with no
group is missing if it's essential, and gone for your limits, even if its mirror is indexed.

    Copied 6 pages.
    Replayed 0 changes.
    Passed over 3 pages marked noindex.
    The new index has 3 entries, after collapsing 0 duplicates.

The third line counts the addresses whose copy says noindex at that point. They count as copied, and
never as duplicates.

A page whose newest copy says noindex counts as removed, whatever its older variants say, and even if
that copy's address is removed after the run has read it. Once any variant is crawled again without
the tag, its entry is chosen as usual. **Ignoring a parameter such as `replytocom`, whose pages say
noindex, can take the plain page out,** since those pages are then its variants.

## Lost pages

With `loss_limits`, every live entry is read before the copy, and judged against the new index as
it's tried. It's lost for the first of these reasons that fits, and otherwise kept, under whatever
address:
- **gone**: its page has no group, being removed or never crawled. A promoted mirror doesn't save it.
- **merged**: the crawler still has that exact address, but its copy's title or text differs from its
  group's entry. **An outdated variant counts too,** even if it's only an older copy of the same page.
  Or else its site's live entries in that group don't all have exactly the same `text`, and no live
  entry at the group's chosen address, or a variant of that, has this one's. A `text` that isn't a
  string counts as empty.
- **emptied**: its `text` is a string that isn't blank, and its group's entry has no text.

**A page can be replaced without counting as lost.** If `p` is ignored and the crawler only has `?p=2`,
a live `?p=1` is kept, even if its words are different.

**True mirrors on one site may count as merged,** if their live texts differed, say by a menu that you
now skip. And **any page of its group still meets an essential result,** so only `loss_limits` notices
an essential page that was merged into another.

An entry's site is its host, in lowercase, without `www.` or a port. Addresses that aren't valid http
or https share the site `(other)`. If a site or the total loses more than its percentage, with no
rounding, the switch is refused, in a dry run too. An excused site is left out of both of the total's
numbers, but its essential results are still needed. This follows the trials' report:

    Live entries lost: 3 of 5 (1 gone, 1 merged, 1 emptied).
      ann.example: 1 of 2
      bob.example: 1 of 1, excused
      cy.example: 1 of 2
      total not excused: 2 of 4, over the limit

It lists the 20 sites that lost most, and any other that's over. `--lost FILE` then replaces FILE with
a line for every lost entry, excused or not, sorted by address, such as
`{"url":"https://cy.example/b","why":"gone"}`. An incomplete reading, an entry without a `url` or a
FILE that can't be written gives exit code 3.

If the last replay had any change, the same entries are judged again. If anything is then over, the
output ends with "After the switch:" and the new count, and the exit code is 6, even if the trials
can't be run again. FILE isn't rewritten.
**Each run counts from the index that's live when it starts,** so after exit code 5 or 6, move the
public name back first if you want the next run to count from the old one.

## The servers

The **search server** speaks Elasticsearch's API, including `must_exist` on aliases, and scrolling if
you set `loss_limits`. The public name must already be an alias of one index, which may be empty, and
whose entries have a `url`. New entries have `url`, `title` and `text`. If an index template gives the
new index the public name, the run takes the name off it while it's still empty, and stops with exit
code 3. Mend the template before you run again. If the name couldn't be taken off, the message says to
delete that index too.

The **crawler** gives each change the next version in one rising sequence. A record is
`{"url": "…", "version": 7, "html": "…"}` or `{"url": "…", "version": 8, "removed": true}`.

| Call | Reply |
|-|-|
| `GET /head` | `{"version": 8}`, the newest change |
| `GET /pages?limit=N[&after=CURSOR]` | `{"pages": [records], "next": "CURSOR"}`, with `next` null at the end. A reply with no `next` stops the run with exit code 3. A change to one page mustn't make it skip another |
| `GET /changes?limit=N&after=VERSION` | `{"changes": [records]}`, oldest first, or 410 if it no longer has them all |

## What's proved, and what's tested

The proofs cover what the program decides and which calls it makes. They stop at the JSON: reading
the plan's settings and limits, the body of each call, reading each reply, and what the servers then
do are only tested. **The tests use fakes, and it hasn't been run against a real Elasticsearch or
OpenSearch.**

Two rules below say when a run *succeeds* after its switch. **That a run which fails there exits with
5 or 6, and not with 0, is only tested.**

Proved about the entries:
- A record is taken in with the crawler's address and version, and processed with the plan's five
  settings. The groups that the trials go by are worked out from all the records taken in.
- Of the copies and removals that are read for an address, an older one never replaces a newer one,
  and no replay forgets them.
- Each entry that's chosen is at an address that isn't removed. It says the same as the newest copy
  that was read at any of its variants, even if that copy has since been removed.
- A copy is passed over just if the plan has `obey_noindex` and the tag was found in it. No entry is
  written from such a copy, or chosen at an address whose current copy is one.
- If the newest copy that was read of a page is passed over, the page has no group, and no entry is
  chosen at any of its variants.
- Any other page is in a group just if it has an up-to-date copy left that isn't passed over. Each
  group has an entry, so a removal promotes a mirror. No two entries are variants or mirrors of each
  other, and each has the best-ranked address among those copies in its group.
- The entries that are picked for writing or deleting are exactly those that changed, and each goes
  into a batch. A write has the chosen address, and the title and text that were read back for its
  group. Each round of writes has a higher version.
- An entry is only deleted if its group is gone or, after the switch, its page is now in another
  group. One that's still the chosen one is never deleted.
- After the switch, a round of writes never leaves two entries that are variants or mirrors, even if
  the server only takes some of its writes.

Proved about the switch:
- It's only asked for after every trial was searched on the new index, with its query, its `top` and
  the plan's fields. The results must have had each essential page, a variant of it or another page of
  its group. No entry is written between the first trial and the switch.
- A search's results, or a count, are never used if the reply has a failed shard, or fewer successful
  ones than its total.
- It's never asked for with `--dry-run`, or for an empty index: the server has counted one entry for
  each group, and at least one.
- A run that switched only succeeds if, after its last write, the new index gave each trial's
  essential results and wasn't empty.
- Exit code 5 or 6, or 0 from a real run, means that the server acknowledged the switch or was seen
  to have made it. After 1, 2 or 3, it was never asked for, or the HTTP client was sure that it wasn't
  carried out. Any other answer gives 4. A run that crashes or is killed says nothing either way.

Proved about lost pages, if the plan has `loss_limits`:
- The switch is only asked for after one successful reading of the index that the name moves from,
  made before the copy, and after a successful save if there's a `--lost` file.
- Each entry that was read is counted once in all and once for its site, as kept or lost. It's kept
  just if none of the three reasons fits. That the check for merged entries is given the crawler's
  copies to compare is only tested.
- If two entries of one site are kept in one group with different texts, each has the text of a live
  entry at the chosen address or a variant. Texts are compared by their SHA-256.
- A count is over just if it breaks one of the limits, and never if nothing is lost.
- The switch is only asked for if the chosen entries are within the limits, and the run only succeeds
  if they still are after the last replay.

Proved about the live index:
- By its method and path, every call is a GET, a search, a scroll, a change of aliases, or one that
  builds an index whose name is neither the live index's nor the public name. The crawler only gets
  GETs.
- Apart from the switch, the only change of aliases that's asked for is to take a name off the new
  index. That its body says just that is only tested.
- No entry is written until a lookup of the public name has come back without the new index. A plan
  whose `index` has keys besides `settings` and `mappings` is refused.

Only tested:
- Finding a page's words, recognizing variants and mirrors, ranking addresses, and the report,
  including its lines after the switch.
- Finding the tag that says noindex, and the counts of pages copied, passed over and collapsed.
- Finding an entry's site, matching it with an excused host, telling merged from emptied, what the
  `--lost` file holds, and that a reading has each live entry's address, its text's hash and whether
  it has text.
- That all of the crawler's pages and changes are taken in, that the temporary file gives a page's
  words back, and that every batch is sent, so that the index ends up with the chosen entries.
- That a round of writes only starts once the server has taken all of the last one and made it
  visible, so that no page is ever public twice.
- That a search's body has the trial's settings and requires all words, that the switch's moves the
  name in one step and does nothing else, and that a write up to an hour late does no harm.
- That a public name which a template gave the new index ends up off it.
- That a good plan is accepted, and that a run whose trials pass does switch.

Whole runs are compared with a model, on drawn plans, limits, pages and changes. Others have failing
calls or rejected writes, are killed, or run two at once. Drawn tangles of tags are compared with a
model of the HTML standard's rules for 29 elements, but not with a real browser.

Checked on every run, which the proofs above rely on: the new index's name isn't the live one's, it
doesn't have the public name when the copy starts, and before the trials it has as many entries as
there are groups. A reading of the live index misses no shard, and has no entry twice, and as many
entries as the server said that the scroll had.
