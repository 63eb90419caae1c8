#!/bin/sh
# Tests the output and exit codes of the built program, $PROGRAM. It runs in an empty folder.
set -eu

# Runs a command, saves what it prints in the files out and err, and checks its exit code.
expect_exit() {
  expected_code=$1
  shift
  code=0
  "$@" > out 2> err || code=$?
  if [ "$code" != "$expected_code" ]; then
    echo "$*: expected exit code $expected_code, but got $code: $(cat err)"
    exit 1
  fi
}

expect_text() {
  grep -qF -- "$2" "$1" || { echo "expected '$2' in $1, but got: $(cat "$1")"; exit 1; }
}

echo '{"public_name": "pages", "trials": [{"query": "rye"}]}' > plan.json
expect_exit 2 env -u CRAWLER_URL "$PROGRAM" plan.json
expect_text err CRAWLER_URL

# A mistake in one of the plan's fields is reported before the servers' addresses are looked for.
expect_complaint() {
  echo '{"public_name": "pages", "trials": [{"query": "rye"}], "'"$1\": $2}" > plan.json
  complaint=$3
  shift 3
  expect_exit 2 env -u CRAWLER_URL -u SEARCH_URL "$PROGRAM" plan.json "$@"
  expect_text err "$complaint"
  [ ! -s out ] || { echo "expected no output, but got: $(cat out)"; exit 1; }
}

expect_complaint index '{"aliases": {"pages": {}}, "mappings": {}}' aliases
expect_complaint index '{"pages-old": {"aliases": {"pages": {}}, "settings": {}}}' pages-old
expect_complaint index 3 index
expect_complaint index '{"mappings": {"properties": {"aliases": {"type": "text"}}}}' CRAWLER_URL

expect_complaint processing '{"preferred_hosts": ["ann.example", "bob example"]}' preferred_hosts
expect_complaint processing '{"preferred_hosts": ["ann.example:8080"]}' preferred_hosts
expect_complaint processing '{"ignored_parameters": "utm_*"}' ignored_parameters
expect_complaint processing '{
  "preferred_hosts": ["WWW.Ann.example", "ann.example"],
  "ignored_parameters": ["réf", "f[a]", "utm_*"]
}' CRAWLER_URL

expect_complaint processing '{"obey_noindex": "yes"}' obey_noindex
expect_complaint processing '{"obey_noindex": null}' obey_noindex
expect_complaint processing '{"obey_noindex": true}' CRAWLER_URL
expect_complaint processing '{
  "obey_noindex": false, "skipped_elements": ["nav", "head"]
}' CRAWLER_URL --dry-run

expect_complaint processing '{"skipped_elements": ["form", "H1"]}' skipped_elements
expect_complaint processing '{"min_mirror_chars": -1}' min_mirror_chars
expect_complaint processing '{
  "skipped_elements": ["main", "form", "h1", "button", "noscript"], "min_mirror_chars": 0
}, "loss_limits": {"total_percent": 0}' CRAWLER_URL

echo '{
  "public_name": "pages",
  "trials": [{"query": "rye", "top": 1, "essential": ["https://bob.example/"]}],
  "processing": {"obey_noindex": true, "ignored_parameters": ["replytocom"]}
}' > plan.json
expect_exit 2 env -u CRAWLER_URL -u SEARCH_URL "$PROGRAM" plan.json
expect_text err CRAWLER_URL

expect_complaint loss_limits '{"site_percent": 101}' site_percent
expect_complaint loss_limits '{"excused_hosts": ["https://ann.example/"]}' excused_hosts
expect_complaint processing '{}' loss_limits --lost lost.jsonl
expect_complaint loss_limits '{
  "total_percent": 0, "site_percent": 100, "min_site_entries": 1,
  "excused_hosts": ["WWW.Bob.example"]
}' CRAWLER_URL --dry-run --lost lost.jsonl

expect_exit 2 "$PROGRAM" missing
expect_text err 'no such file or folder'

expect_exit 0 "$PROGRAM" --help
expect_text out usage
