# Reviews

## 2027-01-08, of c5812ef

I ran the built program against fake servers, since there's no real Elasticsearch here. I tried:
- 1,500 drawn runs against a model of my own, with variants, mirrors, removals, noindex, loss limits,
  and changes during the copy and at the switch. The entries, exit codes, `--lost` files and "Passed
  over" counts all agreed, and no write left a page public twice.
- About 80 odd pages, 35 pairs of addresses, mistakes in the plan, and 100,000 pages of random tags.
- A 60 MB page, pages with 300,000 attributes or nested tags, and trials with a `top` of 10,000. None
  of those runs took over 3 s.
- Lost, cut, redirected and error replies to seven kinds of call, including the switch, and `--lost`
  to a link, a full disk and standard output.

### Bugs

**1. After an `<svg>` that lacks its end tag, a script can take the rest of the page, or decide
whether it says noindex.** With `obey_noindex`, the crawler has `rye d` at `https://d.example/`, and a
page at `https://ann.example/rye` that begins

    <h1>Ann</h1><a href="/"><svg><use href="#logo"/></a>

| It goes on | The right answer | What the program did |
|-|-|-|
| `<script>for(i=0;i<n;i++)f(i)</script><p>How I bake rye bread</p>` | The text is `Ann How I bake rye bread` | Indexed just `Ann`, with or without `obey_noindex` |
| `<script>s.split("<!--")</script><meta name="robots" content="noindex">` | It's passed over | Indexed it, and printed "Passed over 0 pages" |
| `<script>s='<meta name="robots" content="noindex">'</script><p>rye</p>` | It's indexed | Left it out, and printed "Passed over 1 page" |

A browser ends the picture at `</a>`, and NOTES.md says that an element that's left out ends where a
browser would end it. The second row breaks rule 12, and the third breaks README.md's "not as text in
a comment or a script". With `</svg>` before the `</a>`, all three are right. Each run switched and
exited with 0. The first row is the likely one, and nothing warned of it: with the whole text in the
live index and a `total_percent` of 0, the output had `Live entries lost: 0 of 1`.

**2. One `</div>` too many in a table's cell ends a skipped element early.** This is minor. With the
default `skipped_elements`, the page is

    <div><table><tr><td><nav><div>Home</div></div>About a</nav></td><td>rye</td></tr></table></div>

Its text should be `rye`, by the same rule in NOTES.md, since a browser ignores a `</div>` whose
element began outside the cell. The program indexed `About a rye`. With a `min_mirror_chars` of 0, a
mirror whose menu said `About b` got an entry of its own.

### For the owner to decide

These follow README.md and NOTES.md, but could hurt. I saw each of them.
- **Distinct pages that a new plan turns into mirrors aren't counted as lost.** I had 100 posts with
  one title and one long sidebar, and skipped `main` by mistake. They became 1 entry. With a
  `total_percent` of 0, the run printed `Live entries lost: 0 of 100`, and switched. An essential post
  passed too, since the sidebar had the trial's word. Should entries that differed in the live index
  count as merged?
- **A page that keeps one word isn't emptied.** Twenty posts were cut down to their heading by an
  unclosed `<nav>`, and the count was `0 of 20`. Should a page that loses most of its text count?
- **The `?p=1` limit also applies to essential results.** With `p` ignored, an essential `?p=1` was met
  by `?p=2`, which had other words. README.md only warns of this for the count of lost pages.
- **A page that gains the noindex tag stays searchable through an older variant,** as NOTES.md asks
  about. That includes a fragment, which is the very same document. The report had
  `moved   https://ann.example/rye -> https://ann.example/rye#top`.
- **A variant that says noindex can remove a page that doesn't,** as NOTES.md also asks about. With
  `replytocom` ignored, a newer `/rye?replytocom=5` that had the tag and two more words took `/rye` out
  of the search, with exit code 0. The ticket's words would keep it.
- **A write whose 200 reply is cut short isn't tried again,** though one with no reply at all is. One
  such reply in the last replay gave exit code 5, and the changed page was missing until the next run.
- **`--lost plan.json` replaces the plan** with the list, without a warning.
