fn read(members: Str) -> Config { json.decode_strict<Config>("\{{members}\}") }

const least = `"public_name":"pages","trials":[{"query":"rye"}]`

test "only the public name and a trial are needed" {
  config = read(least)
  expect config.trials == [Trial { query: "rye", top: 10, essential: [] }]
  expect json.encode(config.index_definition()).contains(`"title":{"type":"text"}`)
}

test "an index's definition is passed on as it's written" {
  written = each(`{}`, `{"settings":{}}`, `{"mappings":null}`)
  expect json.encode(read("{least},\"index\":{written}").index_definition()) == written
}

test "a mistake is refused" {
  mistaken = each(
    `"public_name":"pages*","trials":[{"query":"rye"}]`,
    `"public_name":"_all","trials":[{"query":"rye"}]`,
    `"public_name":"pages","trials":[]`,
    `"public_name":"pages","trials":[{"query":" "}]`,
    `"public_name":"pages","trials":[{"query":"rye","top":0}]`,
    `"public_name":"pages","trials":[{"query":"rye","essentials":["a"]}]`,
  )
  expect read(mistaken) fails json.Error { .. }
}

test "a way of processing that could never match is refused" {
  member = each(
    `"skipped_elements":["NAV"]`,
    `"skipped_elements":["div.sidebar"]`,
    `"preferred_hosts":["https://ann.example"]`,
  )
  expect read("{least},\"processing\":\{{member}\}") fails json.Error { .. }
}
