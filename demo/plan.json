{
  "public_name": "pages",
  "processing": { "preferred_hosts": ["ann.example"], "min_mirror_chars": 20 },
  "trials": [
    { "query": "rye", "essential": ["https://ann.example/rye"] },
    { "query": "telescope", "top": 5 }
  ]
}
