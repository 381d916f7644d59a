// The whole report in one line, which heads the page and is also printed as progress.
import ./board { Board }
import ./comparison { Verdict }
import ./coverage { Coverage }
import ./parameters { Parameter }

pub fn of(state: Board, rows: [Coverage], parameter_rows: [Parameter]) -> Text {
  templates = state.templates else return "waiting for the template and its draft"
  if not state.is_surveyed {
    return "draft {templates.draft.revision}: reading the articles"
  }

  var counts = Verdict.all.map(verdict => "{state.count(verdict)} {verdict.name}")
  counts.push("{state.count(none)} pending")
  represented = rows.count(row => row.status is :tested(_))
  var line = "draft {templates.draft.revision}: {counts.join(", ")}"
  line.add("; {represented} of {rows.size.with_noun("pattern", "patterns")} represented")
  line.add("; {parameter_counts(parameter_rows)}")
  if state.survey.unread.size > 0 {
    line.add("; {state.survey.unread.size.with_noun("article", "articles")} unread")
  }

  line
}

fn parameter_counts(rows: [Parameter]) -> Text {
  tested = rows.count(row => row.filling is :tested(_))
  filled = rows.count(row => row.articles > 0)
  (open, dropped) = (rows.count(row => row.is_open()), rows.count(row => row.is_dropped))
  var counts = "{tested} of {filled.with_noun("parameter", "parameters")} tested"
  if open > 0 { counts.add(", {open} open") }
  if dropped > 0 { counts.add(", {dropped} dropped") }
  counts
}
