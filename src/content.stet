// Turns a page's HTML into the words that are indexed, and recognizes mirrors by those words.
import bytes { Bytes }
import sha256
import unicode
import html/appearance
import ./reading { Reader }

pub data Content { title: Text, text: Text }
pub Content is Bytes

// Pages with the same fingerprint are duplicates. It's also the id of their entry in the index.
pub type Fingerprint = [u8; 32]

// Returns the page's title and words, without those of scripts, styles and the like, or of
// `skipped_elements`. Words that an attribute or a style hides are kept. Of several titles, the
// first that has words counts.
pub fn extract(source: Str, skipped_elements: [Text]) -> Content {
  var titles = List<Text>(), text = "", page = Reader(source, skipped_elements)
  var is_in_noscript = false
  while page.next() is some(token) {
    // Another element's tag may have ended it.
    if is_in_noscript and not page.open.has("noscript") {
      is_in_noscript = false
      text.add(" ")
    }

    match token {
      :start(tag) => {
        if parts_words(tag.name) { text.add(" ") }
        if tag.name == "title" { titles.push("") }
        if tag.name == "noscript" { is_in_noscript = true }
      }
      :end(name) => if parts_words(name) { text.add(" ") }
      :text(words) => {
        if page.open.skips_words() { continue }
        if page.open.is_in_title() { titles[titles.size - 1].add(words) } else { text.add(words) }
      }
      :comment(_) => {}
    }
  }

  title = titles.map(on_one_line).first_where(each => not each.is_empty()) else ""
  Content { title, text: on_one_line(text) }
}

fn parts_words(name: Str) -> Bool { name == "noscript" or appearance.separates_words(name) }

fn on_one_line(words: Str) -> Text {
  var line = "", rest = words
  while not rest.is_empty() {
    (word, after) = unicode.split_prefix_where(rest, c => not is_space(c))
    rest = unicode.split_prefix_where(after, is_space).1
    if word.chars.all(is_zero_width) { continue }
    if not line.is_empty() { line.push(' ') }
    line.add(word)
  }

  line
}

fn is_space(c: Char) -> Bool { c.is_space() or c is '\u{feff}' | '\u{200b}' }

fn is_zero_width(c: Char) -> Bool {
  unicode.is_default_ignorable(c) and unicode.char_width(c) == 0
}

// Unrelated sites often say the same few words, such as "Under construction". So a short page's
// fingerprint includes its `page_key`, and only its own variants can share it.
pub fn Content.fingerprint(self, page_key: Str, min_mirror_chars: Int) -> Fingerprint {
  scope = if @text.char_count() < min_mirror_chars { "page {page_key}" } else { "anywhere" }
  sha256.sha256("{@title}\n{@text}\n{scope}")
}
