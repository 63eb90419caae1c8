# Notes

## Rules that must always hold
The claims and tests cite these by number.

1. Each group of duplicate pages has exactly one entry in the new index. So when the preferred page
   is removed, an up-to-date variant or mirror takes its place, unless rule 9 keeps it out.
2. An older copy never replaces a newer one, or revives a removed page, under any variant of its
   address.
3. No trial is ever judged on part of an index.
4. The switch is refused if a trial search loses a result that I marked essential. A run that
   switched only exits with 0 if the index that it left has entries, and every essential result was
   found in it.
5. My search never goes offline: the live index is left alone, and the public name always points at
   one whole index.
6. I'm never told that the switch happened when it didn't, or that it didn't when it did.
7. Nothing from a new index can be found under the public name until its trials have passed and the
   switch is made.
8. No page is ever left in my search twice, even by a run that fails. To keep this, the last replay
   may leave a changed page missing, despite rules 1 and 5. An entry that it has no reason to change
   stays throughout.
9. With `obey_noindex`, and only then, a copy that says noindex is never made into an entry. If it's
   the newest copy that the run has read of its page, the page gets no entry under any variant.
10. With `loss_limits`, every live entry is counted exactly once, as kept or lost, or nothing is
    switched.
11. The switch is never made while a loss is over my limits, and a run that switched only exits with
    0 if the index that it left is within them.

## Other rules
These are the rules that neither SPEC.md nor README.md gives.

### A page's words and tags
- Of several titles in a page, the first that has words is indexed.
- An element that's left out ends where a browser would end it, by HTML's rules for missing and
  misplaced tags. One that nothing ends takes the rest of the page with it. A skipped `a`, `b` or the
  like is also left out where a browser reopens it, up to three of a name.
- A `table` ends a `p`, whatever the doctype. A `</noscript>` ends all that began in its element.
- To bound a page's time, a `</b>` or the like is ignored if 64 elements, eight of them blocks, are
  still open inside its element. A second `<a>` may then not end the first.
- Words are kept or left out by where a browser first puts them, and stay in the order written.
  Skipping `head`, `body`, `tbody` or `tr` doesn't leave out one that has no start tag.
- The zero-width characters that make no word alone include direction marks and variation selectors,
  but not the soft hyphen.
- A robots tag also counts in the fallback markup of an `iframe`, `noframes` or `noembed`. In a
  `style`, `title`, `textarea`, `xmp` or `plaintext` it's only text, as in a script.
- In a robots tag, tabs, line breaks and Unicode's spaces count as spaces.

### Addresses and duplicates
- In a query or a fragment, punctuation that may have a meaning there, such as `+`, `&` or `/`,
  differs from its escape.
- An address that isn't valid http or https is indexed as it is, and can have mirrors. A non-ASCII
  host isn't valid, unless the crawler gives it in its `xn--` form.
- Ties between addresses are settled by their spelling.
- The report's count of duplicates includes a page's outdated variants, unless the page counts as
  removed.

### Lost pages
- `"loss_limits": null` is a mistake, since it could mean the defaults or no limits.
- `(other)` can be excused like a host.
- Live entries that have the same address are each counted, and each has a line in the `--lost` file.
- A text of nothing but spaces, including Unicode's and zero-width ones, is blank. A new entry with
  such a text has no text.
- A live entry whose own copy is passed over is merged if a newer variant with other words is indexed.
- The live index is read by one scroll, which expires after ten minutes. If a reply is lost after the
  server has moved on, the run stops with exit code 3 and doesn't read again.
- A `--lost` file that can't be written gives exit code 3 even if the switch would have been refused.

### The search server and the switch
- A call to either server is tried up to eight times, with 60 seconds for each. One page that the
  search server rejects stops the run, and is named.
- A reply whose `_shards` has only one of `total` and `successful` counts as partial. One with neither
  is believed, if no shard failed.
- An alias with a filter or routing is refused, since the switch would drop it.
- An entry's version on the search server is the number of the round of writes that made it, and not
  the crawler's version. The new index's `gc_deletes` is set to an hour, so that a late write can't
  revive an entry.
- If creating the new index fails, the run still looks for the public name on it, to take it off. If
  it's created but the name can't be looked up, the run tries to take it off anyway, and reports the
  failed lookup.
- Of two runs that start from the same live index, only one switches.
- If the last replay fails, the live entries aren't judged again. If it had any change, even a trial
  with nothing essential is searched again, and the server's count says whether the index is empty.
  If any of those calls fails, no missing result is named.
