#!/usr/bin/env python3
"""Rewords PAGES pages of 5 KB during the trials, and has the server refuse each batch in turn."""
import itertools
import os

import harness
from harness import servers

urls = [f"https://s{site:07}.example/" for site in range(int(os.environ.get("PAGES", 1_000)))]
unchanged = "https://unchanged.example/"


def crawl_all(word):
    for url in urls:
        crawler.crawl(url, f"<title>{url}</title>" + f"{word} " * 1_000)


class Search(servers.Search):
    def start(self, refused):
        """The last replay's batches count from 0."""
        self.__init__()
        self.refused, self.batches = refused, 0

    def respond(self, route, body):
        if route == ["pages-old", "_search"]:
            crawl_all("fern")
        if route == [self.public, "_bulk"]:
            self.batches += 1
            if self.batches - 1 == self.refused:
                return {"error": {"type": "refused"}}
        return super().respond(route, body)


crawler, search = servers.Crawler(), Search()
harness.serve(crawler, search)

for refused in itertools.count():
    search.start(refused)
    crawler.__init__()
    crawler.crawl(unchanged, "rye")
    crawl_all("moss")
    run = harness.run(harness.plan("rye", essential=[unchanged]))

    entries = search.indexes[search.public].values()
    words = {entry["url"]: entry["text"][:4] for entry in entries}
    assert len(words) == len(entries), f"{len(entries)} entries for {len(words)} pages"
    assert words.pop(unchanged) == "rye"
    if refused == search.batches:  # The replay needed fewer batches, so none was refused.
        assert refused > 1 and run.returncode == 0 and words == dict.fromkeys(urls, "fern"), run
        break
    assert run.returncode == 5, run
