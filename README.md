# Search Index Changeover

Rebuilds a search index beside the live one. It copies a crawler's pages into a fresh index, with
one entry for each group of duplicates, and replays what changed meanwhile. Then it runs your trial
searches on both indexes, reports what was gained and lost, and moves the public name if they pass.
Last, it replays what changed during the trials. If anything did, it runs them again on the new
index, and names each essential result that's now missing.

## Try it

    stet build
    python3 demo/servers.py 9280 & sleep 1
    export CRAWLER_URL=http://127.0.0.1:9280/crawler SEARCH_URL=http://127.0.0.1:9280/search
    tmp/main demo/plan.json --dry-run    # builds and compares, but doesn't switch
    tmp/main demo/plan.json
    kill $!

If your servers need them, set `CRAWLER_TOKEN` (a bearer token), and `SEARCH_USER` with
`SEARCH_PASSWORD`. The pages' words are kept in `TMPDIR` during a run. Half a million pages of 5 KB
took a minute and 365 MB of memory against the demo's servers.

| Exit code | Meaning |
|-|-|
| 0 | Switched, or a dry run passed |
| 1 | Refused: an essential result is missing, or the new index is empty |
| 2 | A mistake in the command, the plan or the environment |
| 3 | Something failed, and nothing was switched |
| 4 | The server didn't confirm the switch, so check where the public name points |
| 5 | Switched, but the last replay failed, or the index couldn't be checked after it |
| 6 | Switched, but after the last replay an essential result is missing, or the index is empty |
| Any other | It crashed, was killed or couldn't write its output, and may have switched. Check as for 4 |

The last replay follows the crawler whatever that takes away, since a removed page mustn't stay
public. After exit code 6, the public name stays on the new index. So that no page is in your search
twice, that replay deletes the changed pages' old entries before it writes any new ones, and those
pages are missing in between. **After exit code 5, changed pages may be missing or outdated until you
run again.**

It's always safe to run again, and each run builds a new index. **No index is ever deleted,** so you
can move the name back or look into a refused build. Delete the ones that you no longer want.

## The plan

demo/plan.json is an example. Only `public_name` and `trials` are required.

| Field | Meaning | Default |
|-|-|-|
| `public_name` | The alias that people search | |
| `trials` | Each has a `query`, and may list `essential` addresses that must be in its `top` results | `top` is 10 |
| `search_fields` | The fields that a trial searches, by `simple_query_string` with all words required | `["title^2", "text"]` |
| `index` | The new index's `settings` and `mappings`, passed on as written. Any other key, such as `aliases`, is a mistake | plain text fields, for null too |
| `processing.skipped_elements` | HTML elements to leave out, besides scripts, styles and the like | `["nav", "footer"]` |
| `processing.ignored_parameters` | Query parameters that don't change a page, with or without escapes. A `*` is only a wildcard at the end | `["utm_*", "fbclid", "gclid"]` |
| `processing.preferred_hosts` | Hosts to prefer among mirrors, best first | `[]` |
| `processing.min_mirror_chars` | A page with less text than this has no mirrors | `100` |

Words that a page hides by `hidden` or `display: none` are indexed, since tabs and folded sections use
them. So a search can find text that visitors never see.

Addresses are **variants** if they differ only in such things as http or https, `www.`, a closing
slash, `index.html`, escapes, a fragment or ignored parameters. Pages are **mirrors** if their titles
and words are the same. A group's entry has its best address: a preferred host first, then https,
then no query, then the shortest. A result that's now found under another address of its group has
*moved*, and isn't lost.

The newest copy that the run has read at any variant decides what a page says, even if that copy's
address has since been removed. An address is only indexed if it's **up to date**: its own copy has
that title and text. A page with no such address left counts as removed, in the report and for
essential results, until one of its variants is crawled again.

**A run can't know what a copy said if it was removed before the run read it.** The newest copy that
was read then decides. Runs share no memory, so a later run will index an outdated variant that an
earlier one left out. To keep a page out for good, remove all of its variants from the crawler.

## The servers

The **search server** speaks Elasticsearch's API, including `must_exist` on aliases. The public name
must already be an alias of one index, which may be empty, and whose entries have a `url`. New
entries have `url`, `title` and `text`. If an index template gives the new index the public name,
the run stops with exit code 3 while that index is still empty. Delete it before you run again.

The **crawler** gives each change the next version in one rising sequence. A record is
`{"url": "…", "version": 7, "html": "…"}` or `{"url": "…", "version": 8, "removed": true}`.

| Call | Reply |
|-|-|
| `GET /head` | `{"version": 8}`, the newest change |
| `GET /pages?limit=N[&after=CURSOR]` | `{"pages": [records], "next": "CURSOR"}`, with `next` null at the end. A reply with no `next` stops the run with exit code 3. A change to one page mustn't make it skip another |
| `GET /changes?limit=N&after=VERSION` | `{"changes": [records]}`, oldest first, or 410 if it no longer has them all |

## What's proved, and what's tested

The proofs cover what the program decides and which calls it makes. They stop at the JSON: the body
of each call, reading each reply, and what the servers then do are only tested. **The tests use
fakes, and it hasn't been run against a real Elasticsearch or OpenSearch.**

Proved about the entries:
- A record is taken in with the crawler's address and version, and processed with the plan's four
  settings. The groups that the trials go by are worked out from all the records taken in.
- Of the copies and removals that are read for an address, an older one never replaces a newer one,
  and no replay forgets them.
- Each entry that's chosen is at an address that isn't removed, and says what the newest copy that
  was read at any of its variants says, even if that copy was removed, and in any order of reading.
- A page is in a group just if it has an up-to-date address left. Each group has an entry, so a
  removal promotes a mirror. No two entries are variants or mirrors of each other, and each has the
  best-ranked address among its group's up-to-date copies.
- The entries that are picked for writing or deleting are exactly those that changed, and each goes
  into a batch. A write has the chosen address, and the title and text that were read back for its
  group. Each round of writes has a higher version.
- An entry is only deleted if its group is gone or, after the switch, its page is now in another
  group. One that's still the chosen one is never deleted.
- After the switch, no mixture of the entries before a round of writes and those after it has two
  that are variants or mirrors.

Proved about the switch:
- It's only asked for after each of the plan's trials was searched on the index that's switched to,
  with its query, its `top` and the plan's fields, and the results had each essential page, a variant
  of it or another page of its group. No entry is written between the first trial and the switch.
- It's never asked for with `--dry-run`, or for an empty index: the server has counted one entry for
  each group, and at least one.
- A real run only exits with 0 if the index that it switched to, after its last write, gave each
  trial's essential results by those same rules, and was counted with at least one entry.
- Exit code 5 or 6, or 0 from a real run, means that the server acknowledged the switch or was seen
  to have made it. After 1, 2 or 3, it was never asked for, or the HTTP client was sure that it wasn't
  carried out. Any other answer gives 4. A run that crashes or is killed says nothing either way.

Proved about the live index:
- By its method and path, every call is a GET, a search, the switch, or one that builds an index
  whose name is neither the live index's nor the public name. The crawler only gets GETs.
- No entry is written until a lookup of the public name has come back without the new index. A plan
  whose `index` has keys besides `settings` and `mappings` is refused.

Only tested:
- Finding a page's words, recognizing variants and mirrors, ranking addresses, and the report,
  including its lines after the switch and the choice between exit codes 5 and 6.
- That every record that the crawler lists is taken in, that the temporary file gives a page's words
  back, and that every batch is sent, so that the index ends up with the chosen entries.
- That a round of writes only starts once the server has taken all of the last one and made it
  visible, so that no page is ever public twice.
- That a search's body has the trial's settings and requires all words, that the switch's moves the
  name in one step and does nothing else, and that a write up to an hour late does no harm.
- That a good plan is accepted, and that a run whose trials pass does switch.

Whole runs are compared with a model, on drawn plans, pages and changes. Others have failing calls
or rejected writes, are killed, or run two at once.

Checked on every run, which the proofs above rely on: the new index's name isn't the live one's, it
doesn't have the public name when the copy starts, and before the trials it has as many entries as
there are groups.
