// A wiki and its rendering service, as they behave on a good day.
import json
import server/scenarios { FakeResponse, PeerRequest, Peers }

// One request to render.
pub data Render { revision: Int, template: Text, at: Moment }

// Revisions are numbered from 1, in the order that they're saved.
pub shared type FakeWiki {
  pub texts: Map<Int, Text> = Map(),
  pub latest: Map<Text, Int> = Map(),  // each page's revision, by its title
  pub renders: List<Render> = [],
  pub render_ms: Int = 2000,
  pub refuses_listing: Bool = false,
  pub refused: Set<Text> = Set(),  // the titles that make a query fail
  pub asked: List<List<Text>> = [],  // the titles in each query
  pub hung: Set<Int> = Set(),  // the revisions whose renders take an hour
  pub withheld: Set<Int> = Set(),  // the revisions whose text isn't given
  pub footers: Map<Int, Text> = Map(),  // HTML that ends each rendering of a revision
  pub out_of_time: Set<Int> = Set(),  // the revisions whose scripts use all of their time
  pub markup: Map<Text, Text> = Map(),  // HTML that a template adds, by its text
  pub uses: Map<Text, List<Text>> = Map(),  // the pages that a template uses, by its text
  pub only_for: Map<Text, Int> = Map(),  // the one article revision that such a page is used for
  pub markup_in: Map<(Text, Int), Text> = Map(),  // like `markup`, for one article revision
  pub nodes: Map<Text, Int> = Map(),  // how many a template makes the wiki visit, by its text
}

pub fn FakeWiki.save(edit self, title: Str, text: Str) {
  revision = @texts.size + 1
  @texts[revision] = text
  @latest[title] = revision
}

// Leaves the wiki with just these articles, each a title and a text, and the two templates. Their
// revisions are numbered from 1 again, in that order.
pub fn FakeWiki.reset(edit self, articles: [(Str, Str)], live: Str, draft: Str) {
  @texts.clear()
  @latest.clear()
  for (title, text) in articles { @save(title, text) }
  @save("Template:Box", live)
  @save("Template:Box/sandbox", draft)
}

pub FakeWiki is Peers {
  fn respond(edit self, request: PeerRequest) -> FakeResponse {
    form = Map.of(request.body.split('&').list(), field => {
      (name, value) = field.cut('=')
      (copy name, (value else "").replace("+", " ").percent_decode() else panic("a bad form"))
    })

    if form["action"] == "parse" { return @render(form, request.at) }

    titles = form.get("titles").map(given => given.split('|').map(title => copy title)) else []
    expect titles.size <= 50
    @asked.push(titles)
    if (form.has("generator") and @refuses_listing) or titles.any(title => @refused.has(title)) {
      return FakeResponse { body: `{"error":{"code":"ratelimited"}}` }
    }

    pages = if form.has("generator") {
      expect form["geititle"] == "Template:Box" and form["geinamespace"] == "0"
      @latest.keys()
        .filter(title => not title.contains(":"))
        .map(title => @page(title, @latest[title]))
    } else if form.get("revids") is some(wanted) {
      wanted.split('|').map(id => @page("Any", id.to_int() else panic("a bad revision")))
    } else {
      titles.map(title => @latest_page(title))
    }

    FakeResponse { body: `{"batchcomplete":true,"query":{"pages":[` + pages.join(",") + `]}}` }
  }
}

fn FakeWiki.latest_page(self, title: Str) -> Text {
  revision =
    @latest.get(title) else return json.object().put("title", title).put("missing", true).finish()
  @page(title, revision)
}

// Has the fields for every kind of query.
fn FakeWiki.page(self, title: Str, revision: Int) -> Text {
  `{"title":TITLE,"ns":NS,"pageid":ID,"lastrevid":REV,"revisions":[{"revid":REV,"slots":{"main":{"content":TEXT}}}]}`
    .replace("NS", if title.contains(":") { "10" } else { "0" })
    .replace("ID", "{@latest.keys().find(title) else 0}")
    .replace("REV", "{revision}")
    .replace("TITLE", json.quote(title))
    .replace("TEXT", if @withheld.has(revision) { "null" } else { json.quote(@texts[revision]) })
}

// A template is a word that's shown, and then any parameters that it can't cope with. Each page
// that it uses names more of those. But one that reads parameters is filled in as a wiki would,
// and one that invokes a module shows that module's text.
fn FakeWiki.render(edit self, form: Map<Text, Text>, at: Moment) -> FakeResponse {
  expect form["templatesandboxtitle"] == "Template:Box"
  wanted = form["prop"].split('|').list()
  expect ["text", "revid", "templates"].all(name => wanted.has(name))
  expect form.has("disablelimitreport")
  revision = form["oldid"].to_int() else panic("a bad revision")
  template = form["templatesandboxtext"]
  @renders.push(Render { revision, template, at })

  used =
    (@uses.get(template) else []).filter(title => (@only_for.get(title) else revision) == revision)
  var words = template.words().list()
  for title in used {
    if @latest.get(title) is some(latest) { words.extend(@texts[latest].words().list()) }
  }

  var html = "<p>Revision {revision}</p><th>{words[0]}</th>"
  if words[1..].any(name => @texts[revision].contains("|{name}=")) {
    html.add("<b class='error'>Lua error</b>")
  }

  if template.contains(`{{{`) { html = filled_in(template, @texts[revision]) }
  if template.strip_prefix(`{{#invoke:`) is some(call)
      and @latest.get("Module:{call.cut('|').0}") is some(latest) {
    html = copy @texts[latest]
  }

  if @footers.get(revision) is some(footer) { html.add(footer) }
  if @markup.get(template) is some(markup) { html.add(markup) }
  if @markup_in.get((template, revision)) is some(markup) { html.add(markup) }

  var fields = "\"revid\":{revision},\"text\":{json.quote(html)}"
  listed =
    used.map(title => json.object().put("title", title).put("exists", @latest.has(title)).finish())
  fields.add(",\"templates\":[{listed.join(",")}]")
  if wanted.has("limitreportdata") {
    seconds = if @out_of_time.has(revision) { "10.021" } else { "9.500" }
    fields.add("," + limit_report(seconds, @nodes.get(template) else 100))
  }

  FakeResponse {
    body: `{"parse":{` + fields + `}}`,
    delay_ms: if @hung.has(revision) { 3_600_000 } else { @render_ms },
  }
}

// The article is one call with named values, and nothing is nested in it or in the template.
fn filled_in(template: Str, article: Str) -> Text {
  pieces = template.split_text(`{{{`).list()
  var html = copy pieces[0]
  for piece in pieces[1..] {
    (inside, some(rest)) = piece.cut_text(`}}}`) else panic("a bad template")
    (name, default) = inside.cut('|')
    given = article.trim_suffix(`}}`).cut_text("|{name}=").1?.cut('|').0
    html += if (given else default) is some(value) { copy value } else { `{{{` + name + `}}}` }
    html += rest
  }

  html
}

// The scripts are allowed 10 seconds, and the page a million nodes.
fn limit_report(seconds: Str, nodes: Int) -> Text {
  lines: List<Text> = [
    `{"name":"limitreport-cputime","0":"11.2"}`,
    `{"name":"limitreport-ppvisitednodes","0":USED,"1":1000000}`.replace("USED", "{nodes}"),
    `{"name":"limitreport-expansiondepth","0":100,"1":100}`,
    `{"name":"scribunto-limitreport-timeusage","0":"USED","1":"10.000"}`.replace("USED", seconds),
    `{"name":"scribunto-limitreport-profile","0":["?",20,0.2]}`,
  ]
  "\"limitreportdata\":[{lines.join(",")}]"
}
