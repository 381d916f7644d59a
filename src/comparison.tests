import ./samples { german_timeout, omitted_template, script_error }

fn page(html: Str, revision: Int = 7) -> Attempt { :rendered(Rendering { revision, html }) }

fn verdict(before: Attempt, after: Attempt) -> Verdict { compare(7, before, after).verdict() }

const lua_error = `<strong class="error">Lua error</strong>`
const lua_timeout = `<b class="error">The time allocated for running scripts has expired.</b>`

test "two pages are unchanged, changed or broken" {
  expect verdict(page("a"), page("a")) == :unchanged
  expect verdict(page("a"), page("a ")) == :changed
  expect verdict(page("a"), page(lua_error)) == :broke
  expect verdict(page(lua_error), page(lua_error)) == :unchanged
  expect verdict(page(lua_error), page("a")) == :changed
}

// A line that begins with a space is enough to put a template's output in a <pre>.
test "an error breaks a page even inside preformatted text" {
  expect verdict(page("<pre>5 km</pre>"), page("<pre>{lua_error} km</pre>")) == :broke
}

test "a link to a missing template breaks the page" {
  after = Rendering {
    revision: 7,
    html: "<a>Template:Q&amp;A</a>",
    missing_templates: ["Template:Q&A", "Module:Optional"],
  }

  expect compare(7, page("a"), :rendered(after)) is :compared(pair)
    and pair.new_faults == ["Template:Q&A doesn't exist"]
}

test "a message with the same words doesn't excuse a new link to a missing template" {
  after = Rendering { revision: 7, html: "<a>Template:A</a>", missing_templates: ["Template:A"] }
  expect verdict(page("<b class=error>Template:A doesn't exist</b>"), :rendered(after)) == :broke
}

test "there's no verdict unless both sides rendered the revision that was asked for" {
  bad = each(Attempt.timed_out, Attempt.failed("refused"), page("a", revision: 8))
  expect verdict(bad, page("a")) == :inconclusive
  expect verdict(page("a"), bad) == :inconclusive
  expect verdict(bad, bad) == :inconclusive
}

test "the reason says which side went wrong" {
  expect compare(7, page("a"), :timed_out) == :inconclusive("with the draft, the render timed out")
  expect compare(7, page("a", revision: 8), page("a"))
    == :inconclusive("with the live template, revision 8 was rendered instead of 7")
}

test "a timeout inside the page isn't unchanged either" {
  expect verdict(page(lua_timeout), page(lua_timeout)) == :inconclusive
  expect verdict(page("a"), page(lua_timeout)) == :broke
}

fn scripts_failed(message: Str, rest: Str = "") -> Attempt { page(script_error(message) + rest) }

const english_timeout = "The time allocated for running scripts has expired."
const french_timeout = "Le temps alloué pour l’exécution des scripts a expiré."

test "a timeout on both sides is inconclusive in any language, whatever else changed" {
  message =
    each(german_timeout, french_timeout, "スクリプトの実行に割り当てた時間が終了しました。", "")
  after = scripts_failed(message, each("", "<p>more</p>"))
  expect verdict(scripts_failed(message), after) == :inconclusive
}

test "a timeout whose words are known needs no more markup than any error" {
  timed_out = page("<b class='error'>{german_timeout}</b>")
  expect verdict(timed_out, each(timed_out, page("a"))) == :inconclusive
}

test "a timeout is noticed inside code too" {
  tag = each("code", "pre")
  timed_out = page("<{tag}>{script_error(english_timeout)}</{tag}>")
  expect verdict(timed_out, timed_out) == :inconclusive
  expect verdict(page("a"), timed_out) == :broke
}

test "a script that the wiki killed isn't unchanged" {
  // Signal 24 is for running out of CPU time.
  killed = scripts_failed(
    each(
      `Lua error: Internal error: The interpreter has terminated with signal "24".`,
      "Lua error: not enough memory.",
    )
  )
  expect verdict(killed, killed) == :inconclusive
}

test "a page that's too large for its templates to be expanded isn't unchanged" {
  cut = page("<a>Template:Box</a>{omitted_template}")
  expect verdict(cut, cut) == :inconclusive
  expect verdict(page("a"), cut) == :broke
}

test "a hidden timeout breaks a page if only the draft has it, and is otherwise inconclusive" {
  hidden = Attempt.rendered(Rendering { revision: 7, html: "a", is_out_of_script_time: true })
  expect verdict(page("a"), hidden) == :broke
  expect verdict(hidden, each(hidden, page("a"))) == :inconclusive
}

test "a script error that can't be understood doesn't hide what the draft breaks or mends" {
  unknown = scripts_failed("Erreur Lua dans Module:Box")
  expect verdict(page("a"), unknown) == :broke
  expect verdict(unknown, scripts_failed("Erreur Lua dans Module:Box", `{{{name}}}`)) == :broke
  expect verdict(unknown, page("a")) == :changed
}

test "an error that's plainly no timeout can be unchanged" {
  flawed = each(
    scripts_failed("Lua error in Module:Box at line 3: bad argument."),
    page(`<span class="error mw-ext-cite-error">Referenzfehler: Ungültiges Tag</span>`),
    page("<p>The class scribunto-error marks this: {english_timeout}</p>"),
  )
  expect verdict(flawed, flawed) == :unchanged
}

test "no script error is unchanged unless it names the line that it came from" (words: Text) {
  failed = scripts_failed(each("Lua error: ", "Script error: ") + words.replace("<", "&lt;"))
  expect verdict(failed, failed) == :inconclusive
}

// ## Which sign of an unfinished page is named

// Each sign wins over those below it.
table Sign    | why: Str {
  script_time | "the page's scripts ran out of time"
  template    | "the page is too large to expand all its templates"
  argument    | "the page is too large to expand all its arguments"
  other_limit | "the page is over the wiki's limit nodes"
  timeout     | "the page's scripts timed out"
  limit_error | "the page says: Node-count limit exceeded"
}

fn page_with(signs: [Sign]) -> Attempt {
  var marked = Rendering { revision: 7, html: "" }
  for sign in signs {
    match sign {
      :script_time => marked.is_out_of_script_time = true
      :template => marked.html.add(omitted_template)
      :argument => marked.html.add("<!-- WARNING: argument omitted -->")
      :other_limit => marked.exceeded_limit = "nodes"
      :timeout => marked.html.add(lua_timeout)
      :limit_error => marked.html.add("<b class='error'>Node-count limit exceeded</b>")
    }
  }

  :rendered(marked)
}

test "a live page with two signs is explained by the one that wins" {
  signs = [each(Sign.all), each(Sign.all)]
  winner = Sign.all.first_where(sign => signs.has(sign)) else panic("one of them is first")
  expect compare(7, page_with(signs), page_with(Sign.all))
    == :inconclusive("with the live template, {winner.why}")
}

test "a draft's page has a new fault for each error message, and one for all its other signs" {
  expect compare(7, page("a"), page_with(Sign.all)) is :compared(pair)
    and pair.new_faults == [english_timeout, "Node-count limit exceeded", Sign.script_time.why]
}

test "a draft's render that failed is named before any sign on the live page" {
  expect compare(7, page_with(Sign.all), :timed_out)
    == :inconclusive("with the draft, the render timed out")
}

test "with no new fault, the draft's limit is named before a script error that may be a timeout" {
  why = Sign.template.why
  live = scripts_failed(french_timeout, "<b class='error'>{why}</b>")
  expect compare(7, live, scripts_failed(french_timeout, omitted_template))
    == :inconclusive("with the draft, {why}")
  expect compare(7, live, live)
    == :inconclusive("the page has a script error, which may be a timeout")
}

// ## Pages that are written with a known number of links

table Linked | title: Str                 | markup: Str {
  flag       | "Template:Flag"            | "Template:Flag"
  flags      | "Template:Flags of Europe" | "Template:Flags of Europe"
  escaped    | "Template:Q&A"             | "Template:Q&amp;A"
}

table Mention   | open: Str                 | close: Str   | is_link: Bool {
  link          | "<a class='new'>"         | "</a>"       | true
  bold_link     | "<A><b>"                  | "</b></A>"   | true
  link_in_code  | "<pre><a>"                | "</a></pre>" | true
  link_in_error | "<b class='error'>No <a>" | "</a></b>"   | true
  longer_link   | "<a>"                     | "/doc</a>"   | false
  worded_link   | "<a>See <b>"              | "</b></a>"   | false
  attribute     | "<a title='"              | "'>v</a>"    | false
  prose         | "<abbr>"                  | "</abbr>"    | false
  comment       | "<!-- <a>"                | "</a> -->"   | false
}

type Side { mentions: List<(Linked, Mention)>, missing: List<Linked> }

fn Side.attempt(self) -> Attempt {
  pieces = @mentions.map(((linked, mention)) => "{mention.open}{linked.markup}{mention.close}")
  missing_templates = @missing.map(linked => copy linked.title)
  :rendered(Rendering { revision: 7, html: pieces.join(""), missing_templates })
}

fn Side.links_to(self, wanted: Linked) -> Int {
  @mentions.count(((linked, mention)) => linked == wanted and mention.is_link)
}

test "a missing template is a new fault exactly when the draft has more links to it" (
  live: Side,
  draft: Side,
) {
  :compared(pair) = compare(7, live.attempt(), draft.attempt()) else panic("it wasn't compared")
  for linked in Linked.all {
    is_missing = live.missing.has(linked) or draft.missing.has(linked)
    expect pair.new_faults.has("{linked.title} doesn't exist")
      == (is_missing and draft.links_to(linked) > live.links_to(linked))
  }
}
