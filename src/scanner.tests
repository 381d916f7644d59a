import json
import ./samples { answering }

fn pages(items: [Text]) -> Text {
  `{"batchcomplete":true,"query":{"pages":[` + items.join(",") + `]}}`
}

fn titles(redirects: Str = "") -> Text {
  pages([`{"pageid":9,"ns":10,"title":"Template:Box","redirects":[` + redirects + `]}`])
}

// Article n is at the nth of these revisions.
fn listing(revisions: [Int]) -> Text {
  pages(
    List.filled_by(
      revisions.size,
      at => "\{\"pageid\":{at + 1},\"title\":\"A{at + 1}\",\"lastrevid\":{revisions[at]}\}",
    )
  )
}

fn text(revision: Int, content: Str) -> Text {
  "\{\"title\":\"A\",\"revisions\":[\{\"revid\":{revision},\"slots\":\{\"main\":\{\"content\":{json.quote(content)}\}\}\}]\}"
}

fn Scanner.labels(edit self) -> List<Text> {
  found = @scan(Wiki("https://wiki.example/w/api.php"), "Template:Box")
  found.usage.keys().map(pattern => pattern.label()) + found.unread
}

test "a second scan only fetches what was edited, and tries again what couldn't be read" {
  hidden = `{"title":"A3","revisions":[{"revid":3,"slots":{"main":{"texthidden":true}}}]}`
  var scanner = Scanner()
  var http = answering([
    titles(),
    listing([1, 2, 3]),
    pages([text(1, `{{Box|a=1}}`), text(2, `{{Box|b=1}}`), hidden]),
    titles(),
    listing([1, 4, 3]),
    pages([text(4, `{{Box|c=1}}`), text(3, `{{Box|d=1}}`)]),
  ])
  with Http = edit http {
    expect scanner.labels() == ["|a", "|b", "A3"]
    expect scanner.labels() == ["|a", "|c", "|d"]
  }

  expect http.sent[5].body.contains("revids=4%7C3&")
}

test "a new redirect has the articles read again" {
  article = pages([text(1, `{{Crate|a=1}}`)])
  crate = titles(`{"ns":10,"title":"Template:Crate"}`)
  var scanner = Scanner()
  with Http = answering([titles(), listing([1]), article, crate, listing([1]), article]) {
    expect scanner.labels() == ["(through another template)"]
    expect scanner.labels() == ["|a"]
  }
}

test "a call by one of the wiki's aliases for the namespace is found" {
  aliases = `"namespacealiases":[{"id":4,"alias":"WP"},{"id":10,"alias":"TM"}],"pages"`
  article = pages([text(1, `{{TM:Box|a=1}} {{WP:Box|b=1}}`)])
  var scanner = Scanner()
  var http = answering([titles().replace(`"pages"`, aliases), listing([1]), article])
  with Http = edit http { expect scanner.labels() == ["|a"] }
  expect http.sent[0].body.contains("&meta=siteinfo&siprop=namespacealiases&")
}

test "the articles are those of the page that the template redirects to" {
  var scanner = Scanner(), http = answering([titles(), listing([])])
  with Http = edit http {
    _ = scanner.scan(Wiki("https://wiki.example/w/api.php"), "Template:Crate")
  }

  expect http.sent[1].body.contains("geititle=Template%3ABox&")
}

test "articles that don't fit in one request are read by the next" {
  revisions = List.filled_by(51, at => at + 1)
  first_batch = pages(revisions[..50].map(revision => text(revision, `{{Box|a=1}}`)))
  var scanner = Scanner()
  with Http =
      answering([titles(), listing(revisions), first_batch, pages([text(51, `{{Box|b=1}}`)])]) {
    expect scanner.labels() == ["|a", "|b"]
  }
}
