#!/bin/sh
# Tests the output and exit codes of the built program, $PROGRAM. It runs in an empty folder.
set -eu

# Runs a command, saves what it prints in the files out and err, and checks its exit code.
expect_exit() {
  expected_code=$1
  shift
  code=0
  "$@" > out 2> err || code=$?
  if [ "$code" != "$expected_code" ]; then
    echo "$*: expected exit code $expected_code, but got $code: $(cat err)"
    exit 1
  fi
}

expect_text() {
  grep -qF -- "$2" "$1" || { echo "expected '$2' in $1, but got: $(cat "$1")"; exit 1; }
}

echo '{"public_name": "pages", "trials": [{"query": "rye"}]}' > plan.json
expect_exit 2 env -u CRAWLER_URL "$PROGRAM" plan.json
expect_text err CRAWLER_URL

# A mistake in the plan's index is reported before the servers' addresses are looked for.
expect_complaint() {
  echo '{"public_name": "pages", "trials": [{"query": "rye"}], "index": '"$1}" > plan.json
  expect_exit 2 env -u CRAWLER_URL -u SEARCH_URL "$PROGRAM" plan.json
  expect_text err "$2"
}

expect_complaint '{"aliases": {"pages": {}}, "mappings": {}}' aliases
expect_complaint '{"pages-old": {"aliases": {"pages": {}}, "settings": {}}}' pages-old
expect_complaint 3 index
expect_complaint '{"mappings": {"properties": {"aliases": {"type": "text"}}}}' CRAWLER_URL

expect_exit 2 "$PROGRAM" missing
expect_text err 'no such file or folder'

expect_exit 0 "$PROGRAM" --help
expect_text out usage
