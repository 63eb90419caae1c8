# Notes

## Open questions for the owner
- **Which servers?** SPEC.md names none. The search server is taken to speak Elasticsearch's or
  OpenSearch's API, and the crawler to have the three routes in README.md.
- **Is an essential result "lost" if the live index doesn't find it either?** It's taken to be, and
  the switch is refused. Otherwise a mistyped essential address would protect nothing.
- **Does removing one address remove its variants?** It's taken not to. If `https://a.example/` is
  removed and the crawler still holds `http://a.example/`, that copy is promoted, even if it's
  older. Otherwise tidying away a `?utm_source=` address would drop the real page.
- **Who updates the index after the command ends?** The command doesn't. It reports the crawler's
  version that it reached, so that another indexer can go on from there, or it can be run again.

## Rules that must always hold
1. Each group of duplicate pages has exactly one entry in the new index.
2. An older copy never replaces a newer one, or revives a removed page.
3. When the preferred page is removed, another mirror takes its place.
4. The switch is refused if a trial search loses a result that I marked essential.
5. My search never goes offline: the live index is left alone, and the public name always points at
   one whole index.
6. I'm never told that the switch happened when it didn't, or that it didn't when it did.
