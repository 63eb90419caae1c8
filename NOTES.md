# Notes

## Open questions for the owner
- **Which servers?** SPEC.md names none. The search server is taken to speak Elasticsearch's or
  OpenSearch's API, and the crawler to have the three routes in README.md.
- **Is an essential result "lost" if the live index doesn't find it either?** It's taken to be, and
  the switch is refused. Otherwise a mistyped essential address would protect nothing.
- **Can a promoted mirror stand in for an essential page that was removed?** It's taken not to. The
  page is reported as lost and the mirror as gained, and the user has to edit the trial to switch.
- **Who updates the index after the command ends?** The command doesn't. It reports the crawler's
  version that it reached, so that another indexer can go on from there, or it can be run again.

## Rules that must always hold
1. Each group of duplicate pages has exactly one entry in the new index.
2. An older copy never replaces a newer one, or revives a removed page, under any variant of its
   address.
3. When the preferred page is removed, an up-to-date variant or mirror takes its place.
4. The switch is refused if a trial search loses a result that I marked essential.
5. My search never goes offline: the live index is left alone, and the public name always points at
   one whole index.
6. I'm never told that the switch happened when it didn't, or that it didn't when it did.
7. Nothing from a new index can be found under the public name until its trials have passed and the
   switch is made.

## Other rules
- A mirror that lags behind its original says something else, so it gets an entry of its own.
- The report's count of duplicates includes a page's outdated variants, unless the page counts as
  removed.
- A fragment that begins with `/` or `!` names a page of its own.
- An address that isn't valid http or https is indexed as it is, and has no variants. That goes
  for a non-ASCII host too, unless the crawler gives it in its `xn--` form. It can still have mirrors.
- Ties between addresses are settled by their spelling.
- Changes are replayed until there are none, or three times, before the trials.
- A call is tried up to eight times, with 60 seconds for each. One page that the search server
  rejects stops the run, and is named.
- An alias with a filter or routing is refused, since the switch would drop it.
- The new index's `gc_deletes` is set to an hour, so that a late write can't revive an entry.
- Of two runs that start from the same live index, only one switches.
