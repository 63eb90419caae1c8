// Finds the tag by which a page asks not to be indexed.
import html
import unicode
import ./reading { Reader }

pub fn says_noindex(source: Str) -> Bool {
  // Most pages have no such tag even as text, which is much quicker to see.
  if not source.split('<').any(may_forbid_indexing) { return false }

  var is_in_fallback = false, page = Reader(source, [])
  while page.next() is some(token) {
    match token {
      :start(tag) if forbids_indexing(tag) => return true
      :start(tag) => is_in_fallback = holds_fallback(tag, page)
      :end(_) => is_in_fallback = false
      :text(markup) if is_in_fallback and fallback_says_noindex(markup) => return true
      :text(_) | :comment(_) => {}
    }
  }

  false
}

// `piece` runs from just after one < to the next, so it may be only the start of a tag.
fn may_forbid_indexing(piece: Str) -> Bool {
  if not piece.first_bytes(4).equals_no_case_ascii("meta") { return false }
  [:start(tag), ..] = html.tokens("<{piece}") else return true
  forbids_indexing(tag)
}

fn forbids_indexing(tag: html.Tag) -> Bool {
  if tag.name != "meta" { return false }
  name = tag.get("name") else return false
  content = tag.get("content") else return false
  is_word(name, "robots")
    and (is_word(content, "none")
      or unicode.words(content.replace(",", " ")).any(word => is_word(word, "noindex")))
}

fn is_word(written: Str, word: Str) -> Bool { unicode.trim(written).equals_no_case_ascii(word) }

// These hold markup for browsers without frames or plugins, which the tokenizer gives as text.
fn holds_fallback(tag: html.Tag, page: Reader) -> Bool {
  tag.name is "iframe" | "noframes" | "noembed" and not page.open.is_in_foreign()
}

// Starting afresh inside each inner fallback reads the markup once, however deep they're nested.
fn fallback_says_noindex(markup: Str) -> Bool {
  var start = 0, page = Reader(markup, [])
  while page.next() is some(token) {
    :start(tag) = token else continue
    if forbids_indexing(tag) { return true }
    if holds_fallback(tag, page) {
      start += page.position()
      page = Reader(markup[start..], [])
    }
  }

  false
}
