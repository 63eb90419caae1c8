const noindex = `<meta name="robots" content="noindex">`

fn content_forbids(content: Str) -> Bool {
  says_noindex("<meta name=robots content=\"{content}\">")
}

test content_forbids {
  "noindex"                           => true
  "NoFollow NOINDEX,noarchive"        => true
  "follow,\n\tnoindex\u{a0}"          => true
  " None "                            => true
  "none, noarchive"                   => false
  "nofollow, max-image-preview: none" => false
  "noindex;nofollow"                  => false
  "noimageindex, noindexing"          => false
  "no index"                          => false
  ""                                  => false
}

test says_noindex {
  `<META CONTENT=NOINDEX NAME=Robots>`       => true
  `<meta name=' robots ' content='no&#105;ndex'/>` => true
  `<meta name=robots content=all><meta name=robots content=none>` => true
  `<meta name=robots content=none><meta name=robots content=all>` => true
  `<meta name=googlebot content=noindex>`    => false
  `<meta name="robots googlebot" content=noindex>` => false
  `<meta http-equiv=robots content=noindex>` => false
  `<meta name=robots><meta content=noindex>` => false
  `<a name=robots content=noindex>noindex</a>` => false
  `&lt;meta name=robots content=noindex&gt;` => false
  ""                                         => false
}

test "the tag counts in any element that holds markup" {
  names = ["head", "footer", "template", "noscript", "svg", "iframe", "noframes", "noembed"]
  (outer, inner) = (each(names), each(names))
  expect says_noindex("<{outer}><{inner}>rye{noindex}</{inner}></{outer}>")
  expect not says_noindex("<{outer}><{inner}>rye<!-- {noindex} --></{inner}></{outer}>")
  expect not says_noindex("<{outer}><{inner}>{noindex.replace("<", "&lt;")}</{inner}></{outer}>")
}

test "the tag doesn't count where it's only text" {
  name = each("script", "style", "title", "textarea", "xmp", "plaintext")
  expect not says_noindex("{each("", "<noframes>")}<{name}>{noindex}</{name}>")
}

test "a fallback ends at its end tag, whatever it leaves open" {
  frame = "<iframe>{each("", "<!--", "<script>", "<a href='")}</iframe>"
  expect says_noindex(frame + noindex)
  expect not says_noindex(frame + noindex.replace("<", "&lt;"))
}

test "a tag in a fallback is read whole, whatever characters it has" {
  odd = each("\r\n", "\u{0}", "&amp;", "</b>", "é".repeat(100_000))
  expect says_noindex("<noframes><meta name=robots id='{odd}' content=noindex></noframes>")
}

test "a tag is found under any number of fallbacks" {
  expect says_noindex("<iframe>".repeat(100_000) + noindex)
}

table Directive | written: Str {
  noindex       | "noindex"
  shouted       | "NOINDEX"
  nothing       | "None"
  nofollow      | "nofollow"
  longer        | "noindexed"
}

table Gap | written: Str {
  comma   | ","
  space   | " "
  both    | " ,\n"
}

test "any list of words forbids indexing just if it has noindex or is a lone none" (
  first: Directive,
  rest: List<(Gap, Directive)>,
) {
  content = first.written + rest.map(((gap, word)) => gap.written + word.written).join("")
  words = [first] + rest.map(((_, word)) => word)
  expect content_forbids(content)
    == (words.has(:noindex) or words.has(:shouted) or words == [:nothing])
}
