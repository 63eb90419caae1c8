// Reads a page's tokens, along with the elements that are open at each.
//
// A <script> holds text in HTML, but markup in SVG or MathML. The library's tokenizer only guesses
// where those end, so it's started afresh after each of their tags, and always believes it's in
// HTML.
import html
import ./nesting { OpenElements }

pub type Reader {
  source: Str,
  start: Int = 0,  // where `tokens` was started
  tokens: html.Tokenizer,
  dropped: Str = "",  // a byte order mark that `tokens` took for the start of the page
  pub readonly open: OpenElements,
}

pub fn Reader.new(source: Str, skipped_elements: [Text]) -> Reader {
  Reader { source, tokens: html.tokenizer(source), open: OpenElements(skipped_elements) }
}

pub fn Reader.position(self) -> Int { @start + @tokens.position }

pub fn Reader.next(edit self) -> html.Token? {
  token = try @next_token()
  match token {
    :start(tag) => {
      @open.start_tag(tag)
      if @open.is_in_foreign() { @restart(@position()) }
    }
    :end(name) => @open.end_tag(name)
    :text(words) => @open.text(words)
    :comment(_) => {}
  }

  token
}

fn Reader.next_token(edit self) -> html.Token? {
  if not @dropped.is_empty() { return :text(replace(edit @dropped, "")) }
  if @open.is_in_foreign() and @source[@position()..].strip_prefix("<![CDATA[") is some(section) {
    (words, after) = section.cut_text("]]>")
    @restart(@source.size - (after else "").size)
    return :text(words)
  }

  @tokens.next()
}

fn Reader.restart(edit self, at: Int) {
  @start = at
  @tokens = html.tokenizer(@source[at..])
  @dropped = @source[at..@position()]
}
