# Search Index Changeover

This command is for someone who runs a small search engine, and wants to change how its pages are
processed without taking it offline. It builds a new index beside the live one, from the pages that
your crawler has stored, with one entry for each group of duplicates. It then runs your saved
searches, called trials, on both indexes, and reports what was gained and lost. It only switches
your visitors to the new index if that finds every result that you marked essential.

Read the [limits](#limits) before you use it on a real index.

## An example

You need `stet` and Python 3.10 or later. demo/servers.py stands in for the crawler and the search
server. In its small web, Ann's page about rye has several addresses. Bob's page about a telescope
is removed during the run, but an archive has a copy. The plan is in demo/plan.json:

    {
      "public_name": "pages",
      "processing": { "preferred_hosts": ["ann.example"], "min_mirror_chars": 20 },
      "trials": [
        { "query": "rye", "essential": ["https://ann.example/rye"] },
        { "query": "telescope", "top": 5 }
      ]
    }

Run these commands in the project's folder:

    stet build
    python3 demo/servers.py 9280 & sleep 1
    export CRAWLER_URL=http://127.0.0.1:9280/crawler SEARCH_URL=http://127.0.0.1:9280/search
    tmp/main demo/plan.json
    kill $!

The changeover prints this. Your new index will have another name, since that has the time and a
random part.

    pages points at pages-old, which has 3 entries.
    Building pages-20270108-123510-38d463f1.
    Copied 4 pages.
    Replayed 2 changes.
    The new index has 2 entries, after collapsing 2 duplicates.
    Trial "rye": 2 found before, 1 now
      moved   http://www.ann.example/rye/ -> https://ann.example/rye
      moved   https://m.example/rye -> https://ann.example/rye
    Trial "telescope": 1 found before, 1 now
      gained  https://archive.example/bob/scope
      lost    https://bob.example/scope
    In all: 1 gained, 1 lost, 2 moved.
    Switched pages to pages-20270108-123510-38d463f1, and kept pages-old.
    It's up to date with the crawler's version 6.

Ann's two entries have become one, so her essential page has only moved. Bob's page is lost, but it
wasn't essential, so the switch was made.

## Running a changeover

1. Set `CRAWLER_URL` and `SEARCH_URL` to your [servers](#the-servers). If they need credentials, set
   `CRAWLER_TOKEN` to a bearer token, and `SEARCH_USER` along with `SEARCH_PASSWORD`.
2. Write a [plan](#the-plan), which has the public name that your visitors search, and your trials.
3. Run `tmp/main PLAN --dry-run`, and read the report. A dry run builds an index and tries it, but
   doesn't switch.
4. Stop any other indexer that writes to the public name. The crawler can keep running.
5. Run `tmp/main PLAN`, and check its exit code in the table below.
6. Start your indexer again from the crawler's version that the run printed, with the same
   [ids for entries](#an-entrys-id). The command makes no updates after it ends.

A run copies all of the crawler's pages into a new index, and then replays what the crawler changed
meanwhile, until nothing has changed or it has done so three times. Next it runs the trials, and if
they pass, it moves the public name in one step. The **last replay** then brings in what changed
during the trials. If anything did, the trials are run again on the new index, and the run names
each essential result that's now missing.

| Exit code | Meaning |
|-|-|
| 0 | It switched, or a dry run passed. |
| 1 | It refused to switch, because an essential result is missing, the new index is empty, or too many pages would be lost. |
| 2 | The command, the plan or the environment has a mistake. |
| 3 | Something failed, and nothing was switched. |
| 4 | The server didn't confirm the switch. Check where the public name points, and run again. |
| 5 | It switched, but the last replay failed, or the index couldn't be checked after it. Run again. |
| 6 | It switched, but after the last replay an essential result is missing, the index is empty, or too many pages were lost. The public name stays on the new index. |
| Any other | It crashed, was killed or couldn't write its output, and may have switched. Do as for 4. |

It's always safe to run again. Each run builds a new index and deletes none, so you can move the
name back, or look into a build that was refused. Delete the indexes that you no longer want.

The pages' words are kept in `TMPDIR` during a run. Half a million pages of 5 KB took a minute and
365 MB of memory against the demo's servers. With `loss_limits` and as many live entries, they took
78 s and 483 MB. With just `obey_noindex`, they took 85 s and 368 MB.

## The plan

A plan is a JSON file. Only `public_name` and `trials` are required.

| Field | Meaning | Default |
|-|-|-|
| `public_name` | The alias that people search | |
| `trials` | Each has a `query`, and may list `essential` addresses that must be in its `top` results | `top` is 10 |
| `search_fields` | The fields that a trial searches, by `simple_query_string` with all words required | `["title^2", "text"]` |
| `index` | The new index's `settings` and `mappings`, passed on as written. Any other key, such as `aliases`, is a mistake | plain text fields, for null too |
| `processing.skipped_elements` | HTML elements to leave out, besides scripts, styles and the like | `["nav", "footer"]` |
| `processing.ignored_parameters` | Query parameters that don't change a page, with or without escapes. A `*` is only a wildcard at the end | `["utm_*", "fbclid", "gclid"]` |
| `processing.preferred_hosts` | Hosts to prefer among mirrors, best first | `[]` |
| `processing.min_mirror_chars` | A page with less text than this has no mirrors | `100` |
| `processing.obey_noindex` | Passes over copies that say noindex, as below | `false` |
| `loss_limits` | Counts lost pages, as below. `{}` gives the four defaults | nothing is counted |
| `loss_limits.total_percent` | The share of all live entries that may be lost, a whole number from 0 to 100 | `5` |
| `loss_limits.site_percent` | The same for each site | `50` |
| `loss_limits.min_site_entries` | A site with fewer live entries has no limit of its own. At least 1 | `10` |
| `loss_limits.excused_hosts` | Sites that may lose anything, written as in `preferred_hosts` | `[]` |

An essential result has to be found in the new index even if the live one doesn't find it, so that a
mistyped address doesn't go unnoticed.

## How pages become entries

An entry has a page's `url`, `title` and `text`. In the title and text, U+FEFF and U+200B count as
spaces. Other zero-width characters stay in a word, but make no word alone. A `noscript`'s start and
end part words.

Addresses are **variants** if they differ only in such things as http or https, `www.`, a closing
slash, `index.html`, escapes, a fragment or ignored parameters. Pages are **mirrors** if their titles
and words are the same. Variants and mirrors form a **group**, which gets one entry. That entry has
the group's best address: a preferred host first, then https, then no query, then the shortest. A
result that's now found under another address of its group has *moved*, and isn't lost.

The newest copy that the run has read at any variant decides what a page says, even if that copy's
address has since been removed. An address is only indexed if it's **up to date**, which means that
its own copy has that title and text. A page with no such address left counts as removed, until one
of its variants is crawled again. It's then reported as lost, and a mirror that takes its place as
gained. If the page was essential, you have to edit the trial to switch.

### An entry's id

The id is the SHA-256, in lowercase hex, of three lines in UTF-8, with no line break after the last.
The first two are the entry's title and its text. If the text has at least `min_mirror_chars`
characters, the third is `anywhere`. Otherwise it's `page`, a space and the page's **key**, which is
the spelling that all of its variants share:
- The key begins with `https://` and the host, in lowercase and without `www.`. A port follows only
  if it isn't the usual one for the address's scheme.
- The path has `.` and `..` resolved, and loses its empty segments, its closing slash and a closing
  `index.html`, `index.htm` or `index.php`. An empty path is `/`. In each segment, everything but
  ASCII letters, digits and `-._~` is escaped, in uppercase hex.
- The query loses its ignored parameters, and the rest are sorted by name. A fragment is only kept
  if it begins with `/` or `!`. In both, escapes are in uppercase, and those of ASCII letters,
  digits and `-._~` are undone.
- An address that isn't valid http or https is its own key.

For example, with the default plan, `<title>Rye</title>rye loaf` at `http://www.ann.example/rye/` has
the id that this prints:

    printf 'Rye\nrye loaf\npage https://ann.example/rye' | sha256sum

So a page's id changes with its words, and an indexer that updates a page has to delete its old
entry, or leave it to a mirror.

## Pages that say noindex

A copy says noindex if it has a `<meta name="robots">` whose `content` is just `none`, or has the word
`noindex`. Words are parted by commas or spaces, and letter case and surrounding spaces don't matter.
The tag counts wherever it stands, even in a skipped element, but not as text in a comment or a script.

The tag changes nothing unless the plan has `obey_noindex`. Then such a copy is **passed over**, in
the copy and in every replay, and the entries are chosen from the rest. A mirror without the tag can
still be indexed. A page that's left with no group is missing if it's essential, and gone for your
loss limits, even if its mirror is indexed. The output gains a line:

    Copied 6 pages.
    Replayed 0 changes.
    Passed over 3 pages marked noindex.
    The new index has 3 entries, after collapsing 0 duplicates.

The third line counts the addresses whose copy says noindex at that point. They count as copied, and
never as duplicates.

A page whose newest copy says noindex counts as removed, whatever its older variants say, and even if
that copy's address is removed after the run has read it. Once any variant is crawled again without
the tag, its entry is chosen as usual.

## Lost pages

Trials only notice the pages that they find. With `loss_limits`, every live entry is also read before
the copy, and judged against the new index as it's tried. An entry is lost for the first of these
reasons that fits, and is otherwise kept, under whatever address:
- It's **gone** if its page has no group, being removed or never crawled. A mirror that takes the
  page's place doesn't save it.
- It's **merged** if the crawler still has that exact address, but its copy's title or text differs
  from its group's entry. It's also merged if its site's live entries in that group don't all have
  exactly the same `text`, and no live entry at the group's chosen address, or a variant of that,
  has this one's. A `text` that isn't a string counts as empty.
- It's **emptied** if its `text` is a string that isn't blank, and its group's entry has no text.

An entry's site is its host, in lowercase, without `www.` or a port. Addresses that aren't valid http
or https share the site `(other)`. If a site or the total loses more than its percentage, with no
rounding, the switch is refused, in a dry run too. An excused site is left out of both of the total's
numbers, but its essential results are still needed. The count follows the trials' report:

    Live entries lost: 3 of 5 (1 gone, 1 merged, 1 emptied).
      ann.example: 1 of 2
      bob.example: 1 of 1, excused
      cy.example: 1 of 2
      total not excused: 2 of 4, over the limit

It lists the 20 sites that lost most, and any other that's over. `--lost FILE` then replaces FILE with
a line for every lost entry, excused or not, sorted by address, such as
`{"url":"https://cy.example/b","why":"gone"}`. An incomplete reading, an entry without a `url` or a
FILE that can't be written gives exit code 3.

If the last replay had any change, the same entries are judged again. If anything is then over, the
output ends with "After the switch:" and the new count, and the exit code is 6, even if the trials
can't be run again. FILE isn't rewritten.

## The servers

The **search server** speaks Elasticsearch's or OpenSearch's API, including `must_exist` on aliases,
and scrolling if you set `loss_limits`. The public name must already be an alias of one index, which
may be empty, and whose entries have a `url`. If an index template gives the new index the public
name, the run takes the name off it while it's still empty, and stops with exit code 3. Mend the
template before you run again. If the name couldn't be taken off, the message says to delete that
index too.

The **crawler** gives each change the next version in one rising sequence. A record is
`{"url": "…", "version": 7, "html": "…"}` or `{"url": "…", "version": 8, "removed": true}`.

| Call | Reply |
|-|-|
| `GET /head` | `{"version": 8}`, the newest change |
| `GET /pages?limit=N[&after=CURSOR]` | `{"pages": [records], "next": "CURSOR"}`, with `next` null at the end. A reply with no `next` stops the run with exit code 3. A change to one page mustn't make it skip another |
| `GET /changes?limit=N&after=VERSION` | `{"changes": [records]}`, oldest first, or 410 if it no longer has them all |

## Limits

The tests use fakes, and the program hasn't been run against a real Elasticsearch or OpenSearch.

### Around the switch

- After exit code 4 there's no last replay, even if the name did move. A page that was removed during
  the trials may still be public, so run again.
- The last replay follows the crawler whatever that takes away, since a removed page mustn't stay
  public. So that no page is in your search twice, it deletes the changed pages' old entries before
  it writes any new ones, and those pages are missing in between. After exit code 5, they may be
  missing or outdated until you run again.
- Another indexer that writes during the switch can put a page in your search twice, and the run may
  still exit with 0. Stop it first, and afterwards have it use [the same ids](#an-entrys-id).
- A write whose reply is cut short isn't tried again, though one with no reply is. The run stops with
  exit code 3, or with 5 in the last replay.
- `settings` is passed on even if it names an ingest pipeline, and nothing checks where that pipeline
  sends entries. What's proved about the live index doesn't cover that.

### A page's words

- Words that a page hides by `hidden` or `display: none` are indexed, since tabs and folded sections
  use them. So a search can find text that visitors never see.
- A picture doesn't part words, so `Rye<img src=dot.gif>Spelt` is indexed as `RyeSpelt`.
- The text of a shadow root, in `<template shadowrootmode="open">`, is left out, though a browser
  shows it.
- Mirrors have to match exactly. A soft hyphen, or an accent that only one of them writes as a
  separate character, keeps them apart, and each gets an entry. So does a mirror that lags behind.

### Removed pages and noindex

- A run can't know what a copy said if it was removed before the run read it. The newest copy that
  was read then decides. Runs share no memory, so a later run will index an outdated variant that an
  earlier one left out.
- That goes for noindex too. If a copy that says noindex is removed before a run reads it, an older
  variant is indexed. To keep a page out for good, remove all of its variants from the crawler.
- Ignoring a parameter such as `replytocom`, whose pages say noindex, can take the plain page out,
  since those pages are then its variants.

### Noticing what's lost

- A page that keeps one word counts as kept. So `loss_limits` doesn't notice a post that an unclosed
  `<nav>` has cut down to its heading.
- A page can be replaced without counting as lost. If `p` is ignored and the crawler only has `?p=2`,
  a live `?p=1` is kept, even if its words are different.
- Any page of its group meets an essential result, so only `loss_limits` notices an essential page
  that was merged into another.
- Some harmless changes count as merged. An outdated variant does, even if it's only an older copy of
  the same page. So may true mirrors on one site, if their live texts differed, say by a menu that
  you now skip.
- Each run counts from the index that's live when it starts. So after exit code 5 or 6, move the
  public name back first if you want the next run to count from the old one.
- `--lost` replaces whatever file you name, without a warning, even if that's the plan.

## What's proved, and what's tested

The code has claims, which `stet prove --thorough` proves for every input. They cover what the
program decides and which calls it makes, and they stop at the JSON. Reading the plan's settings and
limits, the body of each call, reading each reply, and what the servers then do are only tested, by
`stet test --thorough --scripts`.

Two rules below say when a run *succeeds* after its switch. That a run which fails there exits with
5 or 6, and not with 0, is only tested.

### Proved about the entries

- A record is taken in with the crawler's address and version, and processed with the plan's five
  settings. The groups that the trials go by are worked out from all the records taken in.
- Of the copies and removals that are read for an address, an older one never replaces a newer one,
  and no replay forgets them.
- Each entry that's chosen is at an address that isn't removed. It says the same as the newest copy
  that was read at any of its variants, even if that copy has since been removed.
- A copy is passed over just if the plan has `obey_noindex` and the tag was found in it. No entry is
  written from such a copy, or chosen at an address whose current copy is one.
- If the newest copy that was read of a page is passed over, the page has no group, and no entry is
  chosen at any of its variants.
- Any other page is in a group just if it has an up-to-date copy left that isn't passed over. Each
  group has an entry, so a removal promotes a mirror. No two entries are variants or mirrors of each
  other, and each has the best-ranked address among those copies in its group.
- The entries that are picked for writing or deleting are exactly those that changed, and each goes
  into a batch. A write has the chosen address, and the title and text that were read back for its
  group. Each round of writes has a higher version.
- An entry is only deleted if its group is gone or, after the switch, its page is now in another
  group. One that's still the chosen one is never deleted.
- After the switch, a round of writes never leaves two entries that are variants or mirrors, even if
  the server only takes some of its writes.

### Proved about the switch

- The switch is only asked for after every trial was searched on the new index, with its query, its
  `top` and the plan's fields. The results must have had each essential page, a variant of it or
  another page of its group. No entry is written between the first trial and the switch.
- A search's results, or a count, are never used if the reply has a failed shard, or fewer successful
  ones than its total.
- The switch is never asked for with `--dry-run`, or for an empty index: the server has counted one
  entry for each group, and at least one.
- A run that switched only succeeds if, after its last write, the new index gave each trial's
  essential results and wasn't empty.
- Exit code 5 or 6, or 0 from a real run, means that the server acknowledged the switch or was seen
  to have made it. After 1, 2 or 3, it was never asked for, or the HTTP client was sure that it wasn't
  carried out. Any other answer gives 4. A run that crashes or is killed says nothing either way.

### Proved about lost pages, if the plan has `loss_limits`

- The switch is only asked for after one successful reading of the index that the name moves from,
  made before the copy, and after a successful save if there's a `--lost` file.
- Each entry that was read is counted once in all and once for its site, as kept or lost. It's kept
  just if none of the three reasons fits. That the check for merged entries is given the crawler's
  copies to compare is only tested.
- If two entries of one site are kept in one group with different texts, each has the text of a live
  entry at the chosen address or a variant. Texts are compared by their SHA-256.
- A count is over just if it breaks one of the limits, and never if nothing is lost.
- The switch is only asked for if the chosen entries are within the limits, and the run only succeeds
  if they still are after the last replay.

### Proved about the live index

- By its method and path, every call is a GET, a search, a scroll, a change of aliases, or one that
  builds an index whose name is neither the live index's nor the public name. The crawler only gets
  GETs.
- Apart from the switch, the only change of aliases that's asked for is to take a name off the new
  index. That its body says just that is only tested.
- No entry is written until a lookup of the public name has come back without the new index. A plan
  whose `index` has keys besides `settings` and `mappings` is refused.

### Only tested

- Only tests show that a page's words and its noindex tag are found, that variants and mirrors are
  recognized, that addresses are ranked as described, and that an entry's id follows the recipe.
- The report is only tested, including its lines after the switch, and the counts of pages copied,
  passed over and collapsed.
- For lost pages, it's only tested that an entry's site is found and matched with an excused host,
  that merged is told from emptied, and that the `--lost` file holds the right lines. So is that a
  reading has each live entry's address, its text's hash and whether it has text.
- It's only tested that all of the crawler's pages and changes are taken in, that the temporary file
  gives a page's words back, and that every batch is sent, so that the index ends up with the chosen
  entries.
- It's only tested that a round of writes waits until the server has taken all of the last one and
  made it visible, so that no page is ever public twice.
- It's only tested that a search's body has the trial's settings and requires all words, that the
  switch's body moves the name in one step and does nothing else, and that a write up to an hour late
  does no harm.
- It's only tested that a public name which a template gave the new index ends up off it.
- It's only tested that a good plan is accepted, and that a run whose trials pass does switch.

Whole runs are compared with a model, on drawn plans, limits, pages and changes. Others have failing
calls or rejected writes, are killed, or run two at once. Drawn tangles of tags are compared with a
model of the HTML standard's rules for 29 elements, but not with a real browser.

### Checked on every run

The proofs above rely on some things that each run checks for itself. The new index's name isn't the
live one's, it doesn't have the public name when the copy starts, and before the trials it has as
many entries as there are groups. A reading of the live index misses no shard, has no entry twice,
and has as many entries as the server said that the scroll had.

## Working on the code

Start with src/changeover.stet, which has the steps of a run. NOTES.md has the numbered rules that
the claims cite, and the finer rules that this page leaves out. Whole runs are tested in
src/main.tests and src/runs/, and src/scenes.tests sets them up. The scripts in test/ try the built
program, mostly on large inputs.
