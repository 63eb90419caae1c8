fn crawler() -> Crawler {
  Crawler { api: service.client("https://crawler.example", none) }
}

fn answering(bodies: [Str]) -> web.FakeHttp {
  web.FakeHttp { replies: bodies.map(body => web.reply(200, body)) }
}

// Each of these two returns the addresses that it was given, or else what went wrong.
fn listed(bodies: [Str]) -> Text {
  store = crawler()
  var http = answering(bodies), urls = ""
  with Http = edit http {
    store.each_page(page => urls.add(page.url)) catch e { return e.message }
  }

  urls
}

fn replayed(bodies: [Str]) -> Text {
  store = crawler()
  var http = answering(bodies), urls = ""
  with Http = edit http {
    _ = store.each_change(1, 5, change => urls.add(change.url)) catch e { return e.message }
  }

  urls
}

test "the listing is followed to its end, past an empty batch" {
  expect listed([
    `{"pages":[{"url":"a","version":2,"html":""}],"next":"1"}`,
    `{"pages":[],"next":"2"}`,
    `{"pages":[{"url":"b","version":1,"html":""}],"next":null}`,
  ]) == "ab"
}

test "a reply with no `next` doesn't end the listing, wherever it comes and however short it is" {
  reply = each(
    `{"pages":[{"url":"a","version":1,"html":""}],"cursor":"2"}`,
    `{"pages":[{"url":"a","version":1,"html":""}]}`,
    `{"pages":[]}`,
  )
  message = if each(false, true) {
    listed([`{"pages":[],"next":"1"}`, reply])
  } else {
    listed([reply])
  }

  expect message.contains("next")
}

test "a listing that never ends is refused" {
  same = `{"pages":[],"next":"1"}`
  expect listed([same, same]) == "the crawler's list of pages goes in a circle"
}

test "a malformed page is refused" {
  body = each(
    `{"pages":[{"url":"a","version":1}]}`,
    `{"pages":[{"url":"a","version":1,"html":"","removed":true}]}`,
    `{"pages":[{"url":"a","version":-1,"html":""}]}`,
    `{}`,
  )
  expect listed([body]).starts_with("can't read from the crawler: ")
}

test "changes are read as far as the head, and may skip versions but not go back or stop" {
  first = `{"changes":[{"url":"a","version":3,"removed":true}]}`
  expect replayed([first, `{"changes":[{"url":"b","version":6,"html":""}]}`]) == "ab"
  expect replayed([first, first]) == "the crawler's changes are out of order after version 3"
  expect replayed([first, `{"changes":[]}`])
    == "the crawler's changes stop at version 3, short of 5"
}

test "a store that was reset isn't taken to have no changes" {
  expect crawler().each_change(5, 1, _ => {}) fails Problem { .. }
}
