#!/usr/bin/env python3
"""Rewords PAGES pages of 5 KB during the trials, and has the server refuse each batch in turn."""
import itertools
import json
import os
import pathlib
import subprocess
import sys

sys.path.insert(0, str(pathlib.Path(__file__).resolve().parent.parent / "demo"))
import servers

urls = [f"https://s{site:07}.example/" for site in range(int(os.environ.get("PAGES", 1_000)))]
unchanged = "https://unchanged.example/"


def crawl_all(word):
    for url in urls:
        crawler.crawl(url, f"<title>{url}</title>" + f"{word} " * 1_000)


class Search(servers.Search):
    def start(self, refused):
        """The last replay's batches count from 0."""
        self.__init__()
        self.refused, self.batches = refused, 0

    def respond(self, route, body):
        if route == ["pages-old", "_search"]:
            crawl_all("fern")
        if route == [self.public, "_bulk"]:
            self.batches += 1
            if self.batches - 1 == self.refused:
                return {"error": {"type": "refused"}}
        return super().respond(route, body)


crawler, search = servers.Crawler(), Search()
servers.serve(int(os.environ["PORT"]), crawler, search)
base = f"http://127.0.0.1:{os.environ['PORT']}"
settings = {**os.environ, "CRAWLER_URL": f"{base}/crawler", "SEARCH_URL": f"{base}/search"}
plan = {"public_name": "pages", "trials": [{"query": "rye", "essential": [unchanged]}]}
pathlib.Path("plan.json").write_text(json.dumps(plan))

for refused in itertools.count():
    search.start(refused)
    crawler.__init__()
    crawler.crawl(unchanged, "rye")
    crawl_all("moss")
    run = subprocess.run([os.environ["PROGRAM"], "plan.json"], env=settings, timeout=300)

    entries = search.indexes[search.public].values()
    words = {entry["url"]: entry["text"][:4] for entry in entries}
    assert len(words) == len(entries), f"{len(entries)} entries for {len(words)} pages"
    assert words.pop(unchanged) == "rye"
    if refused == search.batches:  # The replay needed fewer batches, so none was refused.
        assert refused > 1 and run.returncode == 0 and words == dict.fromkeys(urls, "fern")
        break
    assert run.returncode == 5
