import ./samples { article, draft }

fn answer(body: Str, status: u16 = 200) -> Attempt {
  attempt_from(:response(web.Response { status, body: body.bytes }))
}

const page = `"parse":{"revid":7,"text":"<p>a</p>","templates":[{"title":"A","exists":true},{"title":"B","exists":false}]}`

test "both sides name the same revision, and stand in for the live template" {
  var http = web.FakeHttp { replies: [web.reply(200, "\{{page}\}"), web.reply(200, "\{{page}\}")] }
  with Http = edit http {
    job = Job { article: article(1, "a", revision: 7), templates: draft(2) }
    rendered = Attempt.rendered(Rendering {
      revision: 7,
      html: "<p>a</p>",
      templates: ["A", "B"],
      missing_templates: ["B"],
    })

    expect Renderer("https://wiki.example/w/api.php", 1m).render_both(job) == (rendered, rendered)
  }

  for sent in http.sent {
    expect sent.body.contains("&oldid=7&") and sent.body.contains("title=Template%3ABox&")
  }

  expect http.sent.count(sent => sent.body.contains("templatesandboxtext=live&")) == 1
  expect http.sent.count(sent => sent.body.contains("templatesandboxtext=draft")) == 1
}

test "a gateway's timeout is a timeout too" {
  expect attempt_from(:timed_out) == :timed_out
  expect answer("\{{page}\}", each(408, 504)) == :timed_out
}

test "an answer that isn't wholly a rendering is a failure" {
  expect answer("\{{page}\}", 500) is :failed(_)
  expect answer(each(`{}`, `<html>`, `{"parse":{"revid":7}}`, "\{{page}")) is :failed(_)
  expect answer(`{"error":{"code":"nosuchrevid","info":"It's gone."}}`)
    == :failed("the service refused: nosuchrevid: It's gone.")
}

test "a service that ignores the draft isn't believed" {
  ignored = `"warnings":{"main":{"warnings":"Unrecognized parameters: templatesandboxtitle."}}`
  expect answer("\{{ignored},{page}\}") is :failed(_)
  harmless = `"warnings":{"parse":{"warnings":"Something is deprecated."}}`
  expect answer("\{{harmless},{page}\}") is :rendered(_)
}

test "the scripts are out of time once they've used all that they're allowed" {
  (used, is_out) = each((`"9.999"`, false), (`"10.000"`, true), (`10.5`, true))
  report = `[{"name":"scribunto-limitreport-timeusage","0":` + used + `,"1":"10.000"}]`
  expect answer(`{"parse":{"revid":7,"text":"a","limitreportdata":` + report + `}}`)
    == :rendered(Rendering { revision: 7, html: "a", is_out_of_script_time: is_out })
}
