# Reviews

## 2027-01-08, of c5812ef

I ran the built program against fake servers, since there's no real Elasticsearch here. I tried:
- 1,500 drawn runs against a model of my own, with variants, mirrors, removals, noindex, loss limits,
  and changes during the copy and at the switch. The entries, exit codes, `--lost` files and "Passed
  over" counts all agreed, and no write left a page public twice.
- About 80 odd pages, 35 pairs of addresses, mistakes in the plan, and 100,000 pages of random tags.
- A 60 MB page, pages with 300,000 attributes or nested tags, and trials with a `top` of 10,000. None
  of those runs took over 3 s.
- Lost, cut, redirected and error replies to seven kinds of call, including the switch, and `--lost`
  to a link, a full disk and standard output.

### Bugs

**1. After an `<svg>` that lacks its end tag, a script can take the rest of the page, or decide
whether it says noindex.** With `obey_noindex`, the crawler has `rye d` at `https://d.example/`, and a
page at `https://ann.example/rye` that begins

    <h1>Ann</h1><a href="/"><svg><use href="#logo"/></a>

| It goes on | The right answer | What the program did |
|-|-|-|
| `<script>for(i=0;i<n;i++)f(i)</script><p>How I bake rye bread</p>` | The text is `Ann How I bake rye bread` | Indexed just `Ann`, with or without `obey_noindex` |
| `<script>s.split("<!--")</script><meta name="robots" content="noindex">` | It's passed over | Indexed it, and printed "Passed over 0 pages" |
| `<script>s='<meta name="robots" content="noindex">'</script><p>rye</p>` | It's indexed | Left it out, and printed "Passed over 1 page" |

A browser ends the picture at `</a>`, and NOTES.md says that an element that's left out ends where a
browser would end it. The second row breaks rule 12, and the third breaks README.md's "not as text in
a comment or a script". With `</svg>` before the `</a>`, all three are right. Each run switched and
exited with 0. The first row is the likely one, and nothing warned of it: with the whole text in the
live index and a `total_percent` of 0, the output had `Live entries lost: 0 of 1`.

**2. One `</div>` too many in a table's cell ends a skipped element early.** This is minor. With the
default `skipped_elements`, the page is

    <div><table><tr><td><nav><div>Home</div></div>About a</nav></td><td>rye</td></tr></table></div>

Its text should be `rye`, by the same rule in NOTES.md, since a browser ignores a `</div>` whose
element began outside the cell. The program indexed `About a rye`. With a `min_mirror_chars` of 0, a
mirror whose menu said `About b` got an entry of its own.

### For the owner to decide

These follow README.md and NOTES.md, but could hurt. I saw each of them.
- **Distinct pages that a new plan turns into mirrors aren't counted as lost.** I had 100 posts with
  one title and one long sidebar, and skipped `main` by mistake. They became 1 entry. With a
  `total_percent` of 0, the run printed `Live entries lost: 0 of 100`, and switched. An essential post
  passed too, since the sidebar had the trial's word. Should entries that differed in the live index
  count as merged?
- **A page that keeps one word isn't emptied.** Twenty posts were cut down to their heading by an
  unclosed `<nav>`, and the count was `0 of 20`. Should a page that loses most of its text count?
- **The `?p=1` limit also applies to essential results.** With `p` ignored, an essential `?p=1` was met
  by `?p=2`, which had other words. README.md only warns of this for the count of lost pages.
- **A page that gains the noindex tag stays searchable through an older variant,** as NOTES.md asks
  about. That includes a fragment, which is the very same document. The report had
  `moved   https://ann.example/rye -> https://ann.example/rye#top`.
- **A variant that says noindex can remove a page that doesn't,** as NOTES.md also asks about. With
  `replytocom` ignored, a newer `/rye?replytocom=5` that had the tag and two more words took `/rye` out
  of the search, with exit code 0. The ticket's words would keep it.
- **A write whose 200 reply is cut short isn't tried again,** though one with no reply at all is. One
  such reply in the last replay gave exit code 5, and the changed page was missing until the next run.
- **`--lost plan.json` replaces the plan** with the list, without a warning.

## 2027-01-08, a second review, of 8fedf35

The code is the same, so the findings above stand. I looked where that review hadn't, with the built
program and fake servers. There's no Elasticsearch or browser here to confirm the right answers. I tried:
- Offline shards, a 20 s restart during each of six kinds of call, a stalled reply, a switch that
  times out, `Retry-After`, and 20 pairs of runs that switch at the same moment.
- Signals during the copy and the switch, a closed or full standard output, a temporary file that
  can't grow, mistyped options, a piped plan, and odd credentials and server addresses.
- Odd cursors and index names, gzip, lone surrogates, and each printable ASCII character in an
  address's host, path, query and fragment.
- About 70 odd pages, some with other `skipped_elements`, and mirrors with invisible characters.
- 311 real pages of documentation. Apart from spacing, each text matched that from Python's parser.
- 200,000 variants of one page, as many mirrors with all but one removed, and as many lost sites. None
  of those runs took over 9 s.

### Bugs

**1. A trial that only searched part of an index is believed.** The pages are `rye a` at
`https://a.example/` and `rye b` at `https://b.example/`, and the trial is "rye". One of an index's two
shards is offline, so the search leaves out that shard's page, and its reply has

    "_shards": {"total": 2, "successful": 1, "skipped": 0, "failed": 0}

| The case | With both shards | With one offline |
|-|-|-|
| The live index has a and b, and the crawler only a. The live index's b is offline | `lost    https://b.example/` | `In all: 0 gained, 0 lost, 0 moved.` It switched, with exit code 0 |
| The live index has only b, which is essential with a `top` of 1. In the new index, a ranks first and is offline | Refused, with exit code 1 | It switched, with exit code 0, even with `loss_limits` |
| Both indexes have both pages, and b is essential. At the switch, the crawler adds an unrelated page, and the new index's b goes offline | Nothing is missing | Exit code 6, and `"rye" no longer finds https://b.example/` |

The right answer is exit code 3 in the first two rows, and 5 in the last, since the trial couldn't be
run. SPEC.md has the run report what was lost, and the second row breaks rule 4 once the shard is back.
Nothing in the output mentioned a shard. With `"failed": 1`, the first row does give exit code 3. So
does this very `_shards` in a scroll's reply, with "part of the index is offline".

**2. A skipped `form`, heading or `button` can take the rest of the page, though a browser ends it.**
The default plan skips none of these. Each page goes on with `<p>How I bake rye</p>`.

| Skipped | The page begins | The right text | What was indexed |
|-|-|-|-|
| `form` | `<h1>Ann</h1><form><input name=q><form><input name=email></form>` | `Ann How I bake rye` | `Ann` |
| `h1` | `<h1>Ann<h2>Rye</h2>` | `Rye How I bake rye` | No text |
| `button` | `<button>Menu<button>Search</button>` | `How I bake rye` | No text |

A browser ignores the second `<form>`, so `</form>` ends the first. It ends the `h1` at `<h2>`, and
one button at the next. NOTES.md says that an element that's left out ends where a browser would end
it. `loss_limits` counts the last two as emptied. But with the whole text in the live index and a
`total_percent` of 0, the first printed `Live entries lost: 0 of 1`, and switched with exit code 0.

The opposite happens with the default plan, much as in bug 2 of the first review. Both
`<body><nav>Home</body></html>About</nav>` and `<form><nav><input></form>About</nav>` had `About`
indexed, though a browser keeps it in the `nav`.

**3. A byte order mark counts as a word, so a page and its mirror both get an entry.** This is minor.
`https://ann.example/rye` has U+FEFF and then `<title>Rye</title><p>…</p>`, with `How I bake rye bread. `
five times as its text. `https://mirror.example/ann/rye` has `<!-- Mirrored from ann.example -->` and
then all of that.

Their titles and words are the same, and NOTES.md counts zero-width spaces as spaces, so by rule 1
there should be one entry. The program made two, reported the mirror as gained, and exited with 0.
Without the mark it made one. A mirror that only adds `<p>&#8203;</p>` also got an entry of its own.
When a comment and the mark were in a newer variant, `http://ann.example/rye`, the entry moved from https
to http, and `loss_limits` refused the switch for "1 merged". And if a page's first title is only U+FEFF,
it's indexed in place of a second that has words.

### For the owner to decide

No rule clearly forbids these, but they could hurt. I saw each of them.
- **After exit code 4, a removed page can stay public.** The crawler removed a page just before a switch
  that wasn't acknowledged, but took effect a second later. No last replay was made. README.md only says
  to check where the name points, and that looked right. Should it say to run again?
- **Another indexer that's left running can double a page.** Mine wrote a changed page to the public
  name just after the switch, with its address as the id. The last replay wrote it too, and the run
  exited with 0 with both entries there. README.md doesn't say to stop that indexer, or how an entry's
  id is made, which it needs in order to go on afterwards.
- **Words on either side of a picture are run together.** `<a href=a>Rye</a><img src=dot.gif><a
  href=b>Spelt</a>` was indexed as `RyeSpelt`. Should a picture part words?
- **Text in `<template shadowrootmode="open">` is left out,** though a browser shows it.
- **A soft hyphen or a decomposed accent keeps mirrors apart.** `Sauer&shy;teig` and `Sauerteig` gave
  two entries, as did the two spellings of `é`.
