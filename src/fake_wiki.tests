// A wiki and its rendering service, as they behave on a good day.
import json
import server/scenarios { FakeResponse, PeerRequest, Peers }
import ./samples { error_page }

// ## Writing templates
// A template or a module is written in lines. An ordinary line is HTML, and is shown as a paragraph
// with its parameters filled in. The other kinds are added to a text, as in `"A" + breaks("Dee")`.

pub const comment = "\n<!-- This line shows nothing. -->"

// Shows another page, or nothing if that's missing. Either way, the render lists it as used.
pub fn includes(title: Str) -> Text { "\n#include {title}" }

// The line is ignored in every other article.
pub fn only_in(article: Str, line: Str) -> Text { "\n#in {article}: {line.trim()}" }

pub fn breaks(article: Str) -> Text { only_in(article, error_page) }

// ## The wiki

// One request to render.
pub data Render { revision: Int, template: Text, at: Moment }

// Revisions are numbered from 1, in the order that they're saved.
pub shared type FakeWiki {
  pub texts: Map<Int, Text> = Map(),
  pub titles: Map<Int, Text> = Map(),  // the title that each revision was saved under
  pub latest: Map<Text, Int> = Map(),  // each page's revision, by its title
  pub renders: List<Render> = [],
  pub render_ms: Int = 2000,
  pub refuses_listing: Bool = false,
  pub refused: Set<Text> = Set(),     // the titles that make a query fail
  pub asked: List<List<Text>> = [],   // the titles in each query
  pub hung: Set<Int> = Set(),         // the revisions whose renders take an hour
  pub withheld: Set<Int> = Set(),     // the revisions whose text isn't given
  pub out_of_time: Set<Int> = Set(),  // the revisions whose scripts use all of their time
  pub nodes: Map<Text, Int> = Map(),  // how many a template makes the wiki visit, by its text
}

pub fn FakeWiki.save(edit self, title: Str, text: Str) {
  revision = @texts.size + 1
  @texts[revision] = text
  @titles[revision] = title
  @latest[title] = revision
}

// Leaves the wiki with just these articles, each a title and a text, and the two templates. Their
// revisions are numbered from 1 again, in that order.
pub fn FakeWiki.reset(edit self, articles: [(Str, Str)], live: Str, draft: Str) {
  @texts.clear()
  @titles.clear()
  @latest.clear()
  for (title, text) in articles { @save(title, text) }
  @save("Template:Box", live)
  @save("Template:Box/sandbox", draft)
}

pub FakeWiki is Peers {
  fn respond(edit self, request: PeerRequest) -> FakeResponse {
    form = Map.of(request.body.split('&').list(), field => {
      (name, value) = field.cut('=')
      (copy name, (value else "").replace("+", " ").percent_decode() else panic("a bad form"))
    })

    if form["action"] == "parse" { return @render(form, request.at) }

    titles = form.get("titles").map(given => given.split('|').map(title => copy title)) else []
    expect titles.size <= 50
    @asked.push(titles)
    if (form.has("generator") and @refuses_listing) or titles.any(title => @refused.has(title)) {
      return FakeResponse { body: `{"error":{"code":"ratelimited"}}` }
    }

    pages = if form.has("generator") {
      expect form["geititle"] == "Template:Box" and form["geinamespace"] == "0"
      @latest.keys()
        .filter(title => not title.contains(":"))
        .map(title => @page(title, @latest[title]))
    } else if form.get("revids") is some(wanted) {
      wanted.split('|').map(id => @page("Any", id.to_int() else panic("a bad revision")))
    } else {
      titles.map(title => @latest_page(title))
    }

    FakeResponse { body: `{"batchcomplete":true,"query":{"pages":[` + pages.join(",") + `]}}` }
  }
}

fn FakeWiki.latest_page(self, title: Str) -> Text {
  revision =
    @latest.get(title) else return json.object().put("title", title).put("missing", true).finish()
  @page(title, revision)
}

// Has the fields for every kind of query.
fn FakeWiki.page(self, title: Str, revision: Int) -> Text {
  `{"title":TITLE,"ns":NS,"pageid":ID,"lastrevid":REV,"revisions":[{"revid":REV,"slots":{"main":{"content":TEXT}}}]}`
    .replace("NS", if title.contains(":") { "10" } else { "0" })
    .replace("ID", "{@latest.keys().find(title) else 0}")
    .replace("REV", "{revision}")
    .replace("TITLE", json.quote(title))
    .replace("TEXT", if @withheld.has(revision) { "null" } else { json.quote(@texts[revision]) })
}

// ## Rendering

fn FakeWiki.render(edit self, form: Map<Text, Text>, at: Moment) -> FakeResponse {
  expect form["templatesandboxtitle"] == "Template:Box"
  wanted = form["prop"].split('|').list()
  expect ["text", "revid", "templates"].all(name => wanted.has(name))
  expect form.has("disablelimitreport")
  revision = form["oldid"].to_int() else panic("a bad revision")
  template = form["templatesandboxtext"]
  @renders.push(Render { revision, template, at })

  var used = List<Text>()
  html = "<p>Revision {revision}</p>" + @expand(template, revision, edit used)
  var fields = "\"revid\":{revision},\"text\":{json.quote(html)}"
  listed =
    used.map(title => json.object().put("title", title).put("exists", @latest.has(title)).finish())
  fields.add(",\"templates\":[{listed.join(",")}]")
  if wanted.has("limitreportdata") {
    seconds = if @out_of_time.has(revision) { "10.021" } else { "9.500" }
    fields.add("," + limit_report(seconds, @nodes.get(template) else 100))
  }

  FakeResponse {
    body: `{"parse":{` + fields + `}}`,
    delay_ms: if @hung.has(revision) { 3_600_000 } else { @render_ms },
  }
}

// Returns what `text` shows in one revision of an article, and adds the pages it includes to
// `used`.
fn FakeWiki.expand(self, text: Str, revision: Int, edit used: List<Text>) -> Text {
  var html = ""
  for line in text.lines() {
    if line.strip_prefix("#include ") is some(title) {
      used.push(title)
      latest = @latest.get(title) else continue
      html.add(@expand(@texts[latest], revision, edit used))
    } else if line.strip_prefix("#in ") is some(rest) {
      inner = rest.strip_prefix("{@titles[revision]}: ") else continue
      html.add(@expand(inner, revision, edit used))
    } else if not line.is_empty() and line != comment.trim() {
      html.add("<p>{filled_in(line, @texts[revision])}</p>")
    }
  }

  html
}

// The article is one call with named values, and nothing is nested in it or in the template.
fn filled_in(template: Str, article: Str) -> Text {
  pieces = template.split_text(`{{{`).list()
  var html = copy pieces[0]
  for piece in pieces[1..] {
    (inside, some(rest)) = piece.cut_text(`}}}`) else panic("a bad template")
    (name, default) = inside.cut('|')
    given = article.trim_suffix(`}}`).cut_text("|{name}=").1?.cut('|').0
    html += if (given else default) is some(value) { copy value } else { `{{{` + name + `}}}` }
    html += rest
  }

  html
}

// The scripts are allowed 10 seconds, and the page a million nodes.
fn limit_report(seconds: Str, nodes: Int) -> Text {
  lines: List<Text> = [
    `{"name":"limitreport-cputime","0":"11.2"}`,
    `{"name":"limitreport-ppvisitednodes","0":USED,"1":1000000}`.replace("USED", "{nodes}"),
    `{"name":"limitreport-expansiondepth","0":100,"1":100}`,
    `{"name":"scribunto-limitreport-timeusage","0":"USED","1":"10.000"}`.replace("USED", seconds),
    `{"name":"scribunto-limitreport-profile","0":["?",20,0.2]}`,
  ]
  "\"limitreportdata\":[{lines.join(",")}]"
}
