import ./samples { answering }

fn example() -> Wiki { Wiki("https://wiki.example/w/api.php") }

fn page_reply(title: Str, revision: Int) -> Text {
  `{"batchcomplete":true,"query":{"pages":[{"pageid":1,"ns":10,"title":"TITLE","revisions":[{"revid":ID,"slots":{"main":{"content":"text"}}}]}]}}`
    .replace("TITLE", title)
    .replace("ID", "{revision}")
}

test "the draft is the sandbox of the page that the template redirects to" {
  var http = answering([page_reply("Template:New", 5), page_reply("Template:New/sandbox", 6)])
  with Http = edit http {
    templates = example().templates("Template:Old", none)
    expect templates.live == Page { title: "Template:New", revision: 5, text: "text" }
    expect templates.draft.revision == 6
  }

  expect http.sent[1].body.contains("titles=Template%3ANew%2Fsandbox")
}

test "a listing is followed to its end" {
  var http = answering([
    `{"continue":{"geicontinue":"0|2","continue":"x"},"query":{"pages":[{"pageid":1,"title":"A","lastrevid":7}]}}`,
    `{"batchcomplete":true,"query":{"pages":[{"pageid":2,"title":"B","lastrevid":8}]}}`,
  ])
  with Http = edit http {
    expect example().articles_using("Template:Box").map(listing => listing.revision) == [7, 8]
  }

  expect http.sent[1].body.contains("geicontinue=0%7C2")
}

test "articles that are too large for one answer are read to the end" {
  first = `{"continue":{"rvcontinue":8,"continue":"||"},"query":{"pages":[]}}`
  with Http = answering([first, page_reply("B", 8)]) {
    expect example().texts([7, 8]).keys() == [8]
  }
}

type Place = text(Text) | number(Int)

test "the next part is asked for from exactly where the wiki said" (place: Place) {
  (written, meant) = match place {
    :text(text) => (json.quote(text), copy text)
    :number(number) => ("{number}", "{number}")
  }

  var http = answering([`{"continue":{"from":` + written + `}}`, `{"batchcomplete":true}`])
  with Http = edit http { _ = example().texts([7]) }
  sent = http.sent[1].body.cut_bytes("&from=").1 else panic("it wasn't sent")
  expect sent.cut('&').0.utf8_lossy().replace("+", " ").percent_decode() == meant
}

test "a bad answer isn't taken for a template that nothing uses" {
  reply = each(
    `{}`,
    `<html>`,
    `{"batchcomplete":true,"error":{"code":"ratelimited"}}`,
    `{"continue":{"geicontinue":"same"}}`,
    `{"batchcomplete":true,"query":{"pages":[{"title":"A"}]}}`,
  )
  with Http = answering([reply, reply]) {
    expect example().articles_using("Template:Box") fails error.Error { .. }
  }
}

test "a missing template is a failure" {
  missing =
    `{"batchcomplete":true,"query":{"pages":[{"ns":10,"title":"Template:X","missing":true}]}}`
  with Http = answering([missing, missing]) {
    expect example().templates("Template:X", none) fails error.Error { .. }
    expect example().titles_of("Template:X") fails error.Error { .. }
  }
}

test "many pages are looked at in one request, and only the wiki's word makes one missing" {
  reply = `{"batchcomplete":true,"query":{"normalized":[{"from":"a","to":"A"}],"pages":[{"title":"B","missing":true},{"title":"<","invalid":true},{"title":"C","pageid":3},{"title":"A","pageid":1,"revisions":[{"revid":7}]}]}}`
  var http = answering([reply])
  with Http = edit http {
    expect example().look_at(["a", "B", "<", "C", "D"]).values()
      == [:at(7), :missing, :missing, :unanswered, :unanswered]
  }

  expect http.sent[0].body.contains("&rvprop=ids&titles=a%7CB%7C%3C%7CC%7CD&")
  expect not http.sent[0].body.contains("redirects")
}
