#!/bin/sh
# Tests the output and exit codes of the built program, $PROGRAM. It runs in an empty folder.
set -eu

# Runs a command, saves what it prints in the files out and err, and checks its exit code.
expect_exit() {
  expected_code=$1
  shift
  code=0
  "$@" > out 2> err || code=$?
  if [ "$code" != "$expected_code" ]; then
    echo "$*: expected exit code $expected_code, but got $code: $(cat err)"
    exit 1
  fi
}

expect_text() {
  grep -qF -- "$2" "$1" || { echo "expected '$2' in $1, but got: $(cat "$1")"; exit 1; }
}

# Prints a plan that has the two required fields, and these members.
plan_with() {
  echo '{"public_name": "pages", "trials": [{"query": "rye"}], '"$1}"
}

# usage: expect_mistake NAME PLAN [OPTION...]
# Runs the plan with neither server's address set, and checks that the error has NAME.
expect_mistake() {
  name=$1
  echo "$2" > plan.json
  shift 2
  expect_exit 2 env -u CRAWLER_URL -u SEARCH_URL "$PROGRAM" plan.json "$@"
  expect_text err "$name"
  [ ! -s out ] || { echo "expected no output, but got: $(cat out)"; exit 1; }
}

# usage: expect_good_plan PLAN [OPTION...]
# The plan is read first, so it's good if the run gets as far as missing the crawler's address.
expect_good_plan() {
  expect_mistake CRAWLER_URL "$@"
}

expect_good_plan '{"public_name": "pages", "trials": [{"query": "rye"}]}'
expect_mistake public_name '{"public_name": "pages,old", "trials": [{"query": "rye"}]}'
expect_mistake search_fields "$(plan_with '"search_fields": []')"

expect_mistake aliases "$(plan_with '"index": {"aliases": {"pages": {}}, "mappings": {}}')"
expect_mistake pages-old "$(plan_with '
  "index": {"pages-old": {"aliases": {"pages": {}}, "settings": {}}}
')"
expect_mistake index "$(plan_with '"index": 3')"
expect_good_plan "$(plan_with '
  "index": {"mappings": {"properties": {"aliases": {"type": "text"}}}}
')"

expect_mistake preferred_hosts "$(plan_with '
  "processing": {"preferred_hosts": ["ann.example", "bob example"]}
')"
expect_mistake preferred_hosts "$(plan_with '
  "processing": {"preferred_hosts": ["ann.example:8080"]}
')"
expect_mistake ignored_parameters "$(plan_with '"processing": {"ignored_parameters": "utm_*"}')"
expect_good_plan "$(plan_with '"processing": {
  "preferred_hosts": ["WWW.Ann.example", "ann.example"],
  "ignored_parameters": ["réf", "f[a]", "utm_*"]
}')"

expect_mistake obey_noindex "$(plan_with '"processing": {"obey_noindex": "yes"}')"
expect_mistake obey_noindex "$(plan_with '"processing": {"obey_noindex": null}')"
expect_good_plan "$(plan_with '"processing": {"obey_noindex": true}')"
expect_good_plan "$(plan_with '
  "processing": {"obey_noindex": false, "skipped_elements": ["nav", "head"]}
')" --dry-run
expect_good_plan '{
  "public_name": "pages",
  "trials": [{"query": "rye", "top": 1, "essential": ["https://bob.example/"]}],
  "processing": {"obey_noindex": true, "ignored_parameters": ["replytocom"]}
}'

expect_mistake skipped_elements "$(plan_with '"processing": {"skipped_elements": ["form", "H1"]}')"
expect_mistake min_mirror_chars "$(plan_with '"processing": {"min_mirror_chars": -1}')"
expect_good_plan "$(plan_with '
  "processing": {
    "skipped_elements": ["main", "form", "h1", "button", "noscript"], "min_mirror_chars": 0
  },
  "loss_limits": {"total_percent": 0}
')"

expect_mistake site_percent "$(plan_with '"loss_limits": {"site_percent": 101}')"
expect_mistake max_lost "$(plan_with '"loss_limits": {"max_lost": 1}')"
expect_mistake excused_hosts "$(plan_with '
  "loss_limits": {"excused_hosts": ["https://ann.example/"]}
')"
expect_mistake loss_limits "$(plan_with '"processing": {}')" --lost lost.jsonl
expect_good_plan "$(plan_with '"loss_limits": {
  "total_percent": 0, "site_percent": 100, "min_site_entries": 1,
  "excused_hosts": ["WWW.Bob.example"]
}')" --dry-run --lost lost.jsonl
expect_good_plan "$(plan_with '
  "index": null,
  "search_fields": ["title^3"],
  "processing": {"skipped_elements": [], "ignored_parameters": []},
  "loss_limits": {"excused_hosts": ["(other)"]}
')"

expect_exit 2 "$PROGRAM" missing
expect_text err 'no such file or folder'

expect_exit 0 "$PROGRAM" --help
expect_text out usage
