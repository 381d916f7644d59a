import json
import ./comparison
import ./samples { article, draft, omitted_template }

fn answer(body: Str, status: u16 = 200) -> Attempt {
  attempt_from(:response(web.Response { status, body: body.bytes }))
}

const page = `"parse":{"revid":7,"text":"<p>a</p>","templates":[{"title":"A","exists":true},{"title":"B","exists":false}]}`

test "both sides name the same revision, and stand in for the live template" {
  var http = web.FakeHttp { replies: [web.reply(200, "\{{page}\}"), web.reply(200, "\{{page}\}")] }
  with Http = edit http {
    job = Job { article: article(1, "a", revision: 7), templates: draft(2) }
    rendered = Attempt.rendered(Rendering {
      revision: 7,
      html: "<p>a</p>",
      templates: ["A", "B"],
      missing_templates: ["B"],
    })

    expect Renderer("https://wiki.example/w/api.php", 1m).render_both(job) == (rendered, rendered)
  }

  for sent in http.sent {
    expect sent.body.contains("&oldid=7&") and sent.body.contains("title=Template%3ABox&")
  }

  expect http.sent.count(sent => sent.body.contains("templatesandboxtext=live&")) == 1
  expect http.sent.count(sent => sent.body.contains("templatesandboxtext=draft")) == 1
}

test "a gateway's timeout is a timeout too" {
  expect attempt_from(:timed_out) == :timed_out
  expect answer("\{{page}\}", each(408, 504)) == :timed_out
}

test "an answer that isn't wholly a rendering is a failure" {
  expect answer("\{{page}\}", 500) is :failed(_)
  expect answer(each(`{}`, `<html>`, `{"parse":{"revid":7}}`, "\{{page}")) is :failed(_)
  expect answer(`{"error":{"code":"nosuchrevid","info":"It's gone."}}`)
    == :failed("the service refused: nosuchrevid: It's gone.")
}

test "a service that ignores the draft isn't believed" {
  ignored = `"warnings":{"main":{"warnings":"Unrecognized parameters: templatesandboxtitle."}}`
  expect answer("\{{ignored},{page}\}") is :failed(_)
  harmless = `"warnings":{"parse":{"warnings":"Something is deprecated."}}`
  expect answer("\{{harmless},{page}\}") is :rendered(_)
}

test "the scripts are out of time once they've used all that they're allowed" {
  (used, is_out, is_over) =
    each((`"9.999"`, false, false), (`"10.000"`, true, false), (`10.5`, true, true))
  exceeded_limit: Text? = if is_over { "scribunto-limitreport-timeusage" } else { none }
  report = `[{"name":"scribunto-limitreport-timeusage","0":` + used + `,"1":"10.000"}]`
  expect answer(`{"parse":{"revid":7,"text":"a","limitreportdata":` + report + `}}`)
    == :rendered(Rendering {
      revision: 7,
      html: "a",
      is_out_of_script_time: is_out,
      exceeded_limit,
    })
}

// ## Pages that are cut short

table Piece | html: Str                                  | is_cut: Bool {
  text      | "<p>a</p>"                                 | false
  prose     | "<p>Node-count limit exceeded</p>"         | false
  quoted    | "&lt;!-- WARNING: argument omitted --&gt;" | false
  nodes     | "<span class='error'>Node-count limit exceeded</span>" | true
  depth     | "<pre><span class='error'>Expansion depth limit exceeded</span></pre>" | true
  nested    | "<b class='error'>Bad: <span class='error'>Node-count limit exceeded</span></b>" | true
  argument  | "<!-- WARNING: argument omitted, expansion size too large -->" | true
  template  | omitted_template                           | true
}

// These sort differently as text and as numbers.
table Amount | number: Int {
  few        | 9
  more       | 10
  most       | 100
}

type LimitName = ppvisitednodes | postexpandincludesize | unheard_of
type Line { limit: LimitName, used: Amount, allowed: Amount?, is_quoted: Bool }
type Pieces = List<Piece> where it.size <= 2
type Lines = List<Line> where it.size <= 3
type Side { pieces: Pieces, lines: Lines }

fn Side.is_cut_short(self) -> Bool {
  @pieces.any(piece => piece.is_cut)
    or @lines.any(line => line.allowed is some(allowed) and line.used.number > allowed.number)
}

fn Side.attempt(self) -> Attempt {
  lines = @lines.map(line => {
    quote = if line.is_quoted { `"` } else { "" }
    rest = line.allowed.map(allowed => ",\"1\":{quote}{allowed.number}{quote}") else ""
    "\{\"name\":\"limitreport-{line.limit.name}\",\"0\":{quote}{line.used.number}{quote}{rest}\}"
  })

  text = json.quote(@pieces.map(piece => piece.html).join(""))
  answer(`{"parse":{"revid":7,"text":` + text + `,"limitreportdata":[` + lines.join(",") + `]}}`)
}

test "an article passes exactly when neither page is cut short" (first: Side, second: Side) {
  whole = Side { pieces: [], lines: [] }
  for (live, edited) in [(first, second), (first, first), (first, whole), (whole, second)] {
    verdict = comparison.compare(7, live.attempt(), edited.attempt()).verdict()
    if live.is_cut_short() {
      expect verdict == :inconclusive
    } else if edited.is_cut_short() {
      expect verdict == :broke
    } else {
      expect verdict is :changed | :unchanged
    }
  }
}
