#!/usr/bin/env python3
"""Counts the losses among ENTRIES live entries of 5 KB, of which the crawler has all but one."""
import json
import os
import pathlib
import subprocess
import sys

sys.path.insert(0, str(pathlib.Path(__file__).resolve().parent.parent / "demo"))
import servers

count = int(os.environ.get("ENTRIES", 25_000))
urls = [f"https://ann.example/{page:07}" for page in range(count)]
text = "lichen " * 700


class Search(servers.Search):
    trouble = None

    def respond(self, route, body):
        reply = super().respond(route, body)
        if route == ["_search", "scroll"] and self.trouble == "lost reply":
            self.trouble = None
            raise ConnectionResetError("this reply is dropped on purpose")
        if "_scroll_id" in reply and self.trouble == "failed shard":
            reply["_shards"] = {"failed": 1}
        if "_scroll_id" in reply and self.trouble == "other indexer":
            self.indexes["pages-old"]["added"] = {"url": "https://bob.example/", "text": text}
        return reply


crawler, search = servers.Crawler(), Search()
search.indexes["pages-old"] = {url: {"url": url, "text": text} for url in urls}
for url in urls[:-1]:
    crawler.crawl(url, f"<title>{url}</title>{text}")

servers.serve(int(os.environ["PORT"]), crawler, search)
base = f"http://127.0.0.1:{os.environ['PORT']}"
settings = {**os.environ, "CRAWLER_URL": f"{base}/crawler", "SEARCH_URL": f"{base}/search"}
plan = {"public_name": "pages", "trials": [{"query": "rye"}], "loss_limits": {}}
pathlib.Path("plan.json").write_text(json.dumps(plan))


def run_with(trouble):
    search.trouble = trouble
    command = [os.environ["PROGRAM"], "plan.json", "--lost", "lost.jsonl"]
    return subprocess.run(command, env=settings, timeout=300, capture_output=True, text=True)


for trouble, reason in [("lost reply", f"of {count:,} entries"), ("failed shard", "didn't answer")]:
    run = run_with(trouble)
    assert run.returncode == 3 and reason in run.stderr, run
    assert search.public == "pages-old"

run = run_with("other indexer")
assert run.returncode == 0 and search.public != "pages-old", run
assert f"\nLive entries lost: 1 of {count:,} (1 gone, 0 merged, 0 emptied).\n" in run.stdout, run
assert json.loads(pathlib.Path("lost.jsonl").read_text()) == {"url": urls[-1], "why": "gone"}

# With their titles left out, all of the site's pages are mirrors. Only the first keeps its text.
search.__init__()
search.indexes["pages-old"] = {url: {"url": url, "text": url + text} for url in urls}
plan["processing"] = {"skipped_elements": ["title"]}
pathlib.Path("plan.json").write_text(json.dumps(plan))
run = run_with(None)
assert run.returncode == 1 and f" (1 gone, {count - 2:,} merged, 0 emptied).\n" in run.stdout, run
