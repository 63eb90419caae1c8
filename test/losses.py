#!/usr/bin/env python3
"""Counts the losses among ENTRIES live entries of 5 KB, of which the crawler has all but one."""
import json
import os
import pathlib

import harness
from harness import servers

count = int(os.environ.get("ENTRIES", 25_000))
urls = [f"https://ann.example/{page:07}" for page in range(count)]
text = "lichen " * 700


class Search(servers.Search):
    trouble = None

    def respond(self, route, body):
        reply = super().respond(route, body)
        if route == ["_search", "scroll"] and self.trouble == "lost reply":
            self.trouble = None
            raise ConnectionResetError("this reply is dropped on purpose")
        if "_scroll_id" in reply and self.trouble == "failed shard":
            reply["_shards"] = {"failed": 1}
        if "_scroll_id" in reply and self.trouble == "other indexer":
            self.indexes["pages-old"]["added"] = {"url": "https://bob.example/", "text": text}
        return reply


crawler, search = servers.Crawler(), Search()
search.indexes["pages-old"] = {url: {"url": url, "text": text} for url in urls}
for url in urls[:-1]:
    crawler.crawl(url, f"<title>{url}</title>{text}")

harness.serve(crawler, search)


def run_with(trouble, **members):
    search.trouble = trouble
    return harness.run(harness.plan("rye", loss_limits={}, **members), "--lost", "lost.jsonl")


for trouble, reason in [("lost reply", f"of {count:,} entries"), ("failed shard", "didn't answer")]:
    run = run_with(trouble)
    assert run.returncode == 3 and reason in run.stderr, run
    assert search.public == "pages-old"

run = run_with("other indexer")
assert run.returncode == 0 and search.public != "pages-old", run
assert f"\nLive entries lost: 1 of {count:,} (1 gone, 0 merged, 0 emptied).\n" in run.stdout, run
assert json.loads(pathlib.Path("lost.jsonl").read_text()) == {"url": urls[-1], "why": "gone"}

# With their titles left out, all of the site's pages are mirrors. Only the first keeps its text.
search.__init__()
search.indexes["pages-old"] = {url: {"url": url, "text": url + text} for url in urls}
run = run_with(None, processing={"skipped_elements": ["title"]})
assert run.returncode == 1 and f" (1 gone, {count - 2:,} merged, 0 emptied).\n" in run.stdout, run
