// The HTML that editors read.
import markup
import time
import ./board { Board, Entry, Job }
import ./coverage { Coverage }
import ./groups
import ./parameters { Parameter }
import ./status { Status }
import ./summary

const style: Html = embed "style.html"

// What the report says apart from the board. `problems` are the reasons it may be out of date.
pub data Heading { template: Text, written_at: Moment, is_running: Bool, problems: List<Text> }

pub fn report_page(
  state: Board,
  rows: [Coverage],
  parameter_rows: [Parameter],
  heading: Heading,
) -> Html {
  written_at = time.format(heading.written_at).cut('.').0.replace("T", " ") + " UTC"
  refresh: Html = if heading.is_running { "<meta http-equiv='refresh' content='5'>" } else { "" }
  running_note = if heading.is_running {
    "While the previewer runs, it writes this page at least once a minute."
  } else {
    "The previewer has stopped."
  }

  warnings = heading.problems.map(problem => warning("This may be out of date: {problem}"))
  """
    <!doctype html><meta charset="utf-8">{refresh}
    <title>{heading.template}: draft preview</title>{style}
    <h1>{heading.template}</h1>
    <p class="note">{versions(state)}Written at {written_at}. {running_note}</p>
    {warnings}
    <p><b>{summary.of(state, rows, parameter_rows)}</b></p>
    {faults_section(state.entries)}
    {dropped_section(parameter_rows)}
    {differences_section(state.entries)}
    {articles_section(state)}{unmatched_section(state.survey.unmatched_titles())}
    {followed_sections(state)}
    {parameters_section(state, parameter_rows)}
    {patterns_sections(state.entries, rows)}
    {section("Articles that couldn't be read", state.survey.unread.map(title => unread(title)))}
    """
}

fn warning(text: Str) -> Html { "<p class='warning'>{text}</p>\n" }

fn unread(title: Str) -> Html { "<p>{title}: its patterns are unknown and untested</p>\n" }

fn versions(state: Board) -> Text {
  templates = state.templates else return ""
  draft = "{templates.draft.title} (revision {templates.draft.revision})"
  "{draft} against {templates.live.title} (revision {templates.live.revision}). "
}

// A section with nothing in it is left out.
fn section(title: Str, items: [Html]) -> Html {
  if items.is_empty() { "" } else { "<h2>{title}</h2>\n{items}" }
}

fn table_section(title: Str, columns: [Str], rows: [Html]) -> Html {
  if rows.is_empty() { return "" }
  headings = columns.map(column => column_heading(column))
  "<h2>{title} ({rows.size})</h2>\n<table><tr>{headings}</tr>\n{rows}</table>"
}

fn column_heading(text: Str) -> Html { "<th>{text}</th>" }

fn faults_section(entries: [Entry]) -> Html {
  var items = List<Html>()
  for group in groups.of_faults(entries) {
    items.push("<pre class='broke'>{group.finding}</pre>{found_in(entries, group.entries)}")
  }

  section("What the draft breaks", items)
}

fn dropped_section(rows: [Parameter]) -> Html {
  var items = List<Html>()
  for row in rows {
    if row.is_dropped { items.push("<tr>{parameter_cells(row)}</tr>\n") }
  }

  table_section("No longer read", ["Parameter", "Articles that fill it"], items)
}

fn parameter_cells(row: Parameter) -> Html {
  label = if row.name.is_empty() { "(no name)" } else { row.name }
  "<td><code>{label}</code></td><td>{row.articles}</td>"
}

fn differences_section(entries: [Entry]) -> Html {
  var items = List<Html>()
  for group in groups.of_differences(entries) {
    found = group.finding
    change: Html = "<del>{found.change.removed}</del><ins>{found.change.added}</ins>"
    items.push("<pre>{found.lead}{change}{found.trail}</pre>{found_in(entries, group.entries)}")
  }

  section("Differences", items)
}

fn found_in(entries: [Entry], indexes: [Int]) -> Html {
  var links = List<Html>()
  for at in indexes {
    separator = if links.is_empty() { "" } else { " · " }
    links.push("{separator}{article_link(entries[at])}")
  }

  "<p>In {indexes.size.with_noun("article", "articles")}: {links}</p>\n"
}

// Only an article that's been compared has a preview to link to.
fn article_link(entry: Entry) -> Html {
  title = entry.job.article.title
  if entry.comparison() is none { return "{title}" }
  "<a href='previews/{preview_name(entry.job)}.html'>{title}</a>"
}

fn articles_section(state: Board) -> Html {
  var rows = List<Html>()
  for entry in state.entries {
    article = entry.job.article
    note = if state.suspects.has(article.id) { "broke under an earlier draft" } else { "" }
    rows.push("""
      <tr><td>{article_link(entry)}</td><td>{article.revision}</td><td>{progress(entry)}</td><td class="note">{note}</td></tr>

      """)
  }

  table_section("Chosen articles", ["Article", "Revision", "Result", ""], rows)
}

fn progress(entry: Entry) -> Html {
  match entry.progress {
    :waiting => "<span class='pending'>waiting</span>"
    :rendering => "<span class='pending'>rendering</span>"
    :done(outcome) => {
      verdict = outcome.verdict().name
      reason = if outcome.value is :inconclusive(why) { ": {why}" } else { "" }
      "<span class='{verdict}'>{verdict}</span>{reason}"
    }
  }
}

fn unmatched_section(titles: [Text]) -> Html {
  var rows = List<Html>()
  for title in titles { rows.push("<tr><td>{title}</td></tr>\n") }
  table_section("Titles to skip that match no article", ["Title"], rows)
}

fn followed_sections(state: Board) -> Html {
  var of_draft = List<Html>(), of_live = List<Html>()
  for title, seen in state.followed.pages {
    revision = match seen?.sighting {
      some(:at(latest)) => "{latest}"
      some(:missing) => "missing"
      some(:unanswered) | none => "not read yet"
    }

    edit rows = if state.followed.of_draft.has(title) { of_draft } else { of_live }
    rows.push("<tr><td>{title}</td><td>{revision}</td></tr>\n")
  }

  """
    {table_section("Other pages of the draft", ["Page", "Revision"], of_draft)}
    {table_section("Other pages of the live template", ["Page", "Revision"], of_live)}
    """
}

// Until the articles have been read, it's too early to say that there's no such article.
fn parameters_section(state: Board, rows: [Parameter]) -> Html {
  if not state.is_surveyed { return "" }

  var items = List<Html>()
  for row in rows {
    mark: Html = if row.is_open() {
      "touched, <span class='open'>open</span>"
    } else if row.is_touched() {
      "touched"
    } else {
      ""
    }

    cells = [row.filling, row.unfilled?.blank, row.unfilled?.omitted].map(
      status => tested_by(state.entries, status)
    )
    items.push("<tr>{parameter_cells(row)}<td>{mark}</td>{cells}</tr>\n")
  }

  table_section(
    "Parameters",
    ["Parameter", "Articles that fill it", "", "Filled in", "Blank in", "Omitted in"],
    items,
  )
}

fn tested_by(entries: [Entry], status: Status?) -> Html {
  match status {
    some(:tested(at)) => "<td>{article_link(entries[at])}</td>"
    some(:untested(reason)) => "<td>{reason.text}</td>"
    none => "<td></td>"
  }
}

fn patterns_sections(entries: [Entry], rows: [Coverage]) -> Html {
  var represented = List<Html>(), untested = List<Html>()
  for row in rows {
    cells: Html = "<td><code>{row.pattern.label()}</code></td><td>{row.usage.articles}</td>"
    match row.status {
      :tested(at) => represented.push("<tr>{cells}<td>{article_link(entries[at])}</td></tr>\n")
      :untested(reason) =>
        untested.push("<tr>{cells}<td>{row.usage.example}</td><td>{reason.text}</td></tr>\n")
    }
  }

  """
    {table_section("Represented patterns", ["Parameters", "Articles", "Represented by"], represented)}
    {table_section("Untested patterns", ["Parameters", "Articles", "Example", "Why"], untested)}
    """
}

// The name has every revision in it, and the version of the followed pages, so a link never
// leads to another of this run's comparisons.
pub fn preview_name(job: Job) -> Text {
  templates = job.templates
  name =
    "article{job.article.revision}-live{templates.live.revision}-draft{templates.draft.revision}"
  if job.followed_version == 0 { name } else { "{name}-parts{job.followed_version}" }
}

// Whether a file is named as one of a preview's three pages is.
pub fn is_preview_file(file: Str) -> Bool {
  shape = file.split_in(ascii_set("0123456789")).list().join("")
  shape.strip_prefix("article-live-draft") is some(rest)
    and rest.trim_prefix("-parts") is ".html" | ".before.html" | ".after.html"
}

// Shows the two renderings side by side.
pub fn preview_page(job: Job) -> Html {
  name = preview_name(job)
  """
    <!doctype html><meta charset="utf-8"><title>{job.article.title}: before and after</title>{style}
    <body class="preview"><h1>{job.article.title}</h1>
    <p class="note">Revision {job.article.revision}. <a href="../report.html">Back to the report</a></p>
    <div class="sides">
    <div><h2>Before</h2><iframe sandbox title="Before" src="./{name}.before.html"></iframe></div>
    <div><h2>After</h2><iframe sandbox title="After" src="./{name}.after.html"></iframe></div>
    </div>
    """
}

// One rendering, with the wiki's links, pictures and styles. The service's HTML goes in as it is,
// so the policy keeps any script in it from running, even if the file is opened outside its frame.
pub fn rendering_page(html: Str, wiki: Url) -> Text {
  head: Html = """
    <!doctype html><meta charset="utf-8">
    <meta http-equiv="content-security-policy" content="script-src 'none'; object-src 'none'; form-action 'none'">
    <base href="{wiki}"><link rel="stylesheet" href="load.php?modules=site.styles&amp;only=styles">

    """
  head.text() + html
}
