// What a call to the search server does, going by its method and path. Only claims use this.
// The paths are spelled out again on purpose, so that a slip in search.stet isn't made here too.

pub spec fn searches(method: Str, path: Url, index: Str) -> Bool {
  method == "POST" and identical(path, search_path(index))
}

// Whether the call starts a scroll of `index`, or goes on with a scroll.
pub spec fn scrolls(method: Str, path: Url, index: Str) -> Bool {
  method == "POST" and (identical(path, new_scroll_path(index)) or identical(path, scroll_path()))
}

pub spec fn counts(method: Str, path: Url, index: Str) -> Bool {
  method == "GET" and identical(path, count_path(index))
}

pub spec fn looks_up(method: Str, path: Url, alias: Str) -> Bool {
  method == "GET" and identical(path, alias_path(alias))
}

// Whether the call creates, configures, fills or refreshes `index`.
pub spec fn builds(method: Str, path: Url, index: Str) -> Bool {
  match method {
    "PUT" => identical(path, index_path(index)) or identical(path, settings_path(index))
    "POST" => identical(path, bulk_path(index)) or identical(path, refresh_path(index))
    else => false
  }
}

pub spec fn changes_aliases(method: Str, path: Url) -> Bool {
  method == "POST" and identical(path, aliases_path())
}

fn search_path(index: Str) -> Url { "/{index}/_search" }
fn new_scroll_path(index: Str) -> Url { "/{index}/_search?scroll=10m" }
fn scroll_path() -> Url { "/_search/scroll" }
fn count_path(index: Str) -> Url { "/{index}/_count" }
fn alias_path(alias: Str) -> Url { "/_alias/{alias}" }
fn index_path(index: Str) -> Url { "/{index}" }
fn settings_path(index: Str) -> Url { "/{index}/_settings" }
fn bulk_path(index: Str) -> Url { "/{index}/_bulk" }
fn refresh_path(index: Str) -> Url { "/{index}/_refresh" }
fn aliases_path() -> Url { "/_aliases" }
