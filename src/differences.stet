// What changed between two renderings.
import ./alignment

const context_bytes = 60

// A run of HTML that the draft replaces. It has none of the article's own text around it, so the
// same change is equal from one article to the next.
pub data Change { removed: Text, added: Text }

// A change, and the HTML on each side of it in one article's live rendering.
pub data Difference { change: Change, lead: Text, trail: Text }

// A change that's made in several places is returned once, with the first of them.
pub fn between(before: Str, after: Str) -> List<Difference> {
  claim result.all_distinct(difference => difference.change)

  var found = Map<Change, Difference>()
  for step in alignment.edits(before, after) {
    invariant every key, difference in found { difference.change == key }

    change = Change { removed: trim_markup(step.removed), added: trim_markup(step.added) }
    if found.has(change) { continue }
    found[change] = Difference {
      change,
      lead: before[..step.at].last_bytes(context_bytes),
      trail: before[step.at + step.removed.size..].first_bytes(context_bytes),
    }
  }

  found.values()
}

// A new row comes with a line break, which is after it at the top of a table and before it at the
// bottom. That doesn't make it another change.
fn trim_markup(text: Str) -> Str {
  inner = text.trim_chars("\n")
  if inner.starts_with("<") and inner.ends_with(">") { inner } else { text }
}

test "a change is the same in different articles, and is listed once" {
  born = Change { removed: "Born", added: "Date of birth" }
  ann = between("<th>Born</th><td>1815</td>", "<th>Date of birth</th><td>1815</td>")
  expect ann == [Difference { change: born, lead: "<th>", trail: "</th><td>1815</td>" }]

  twins = between("<b>Born</b> 1 <i>Born</i> 2", "<b>Date of birth</b> 1 <i>Date of birth</i> 2!")
  expect twins.map(found => found.change) == [born, Change { removed: "", added: "!" }]
}

test "there's a difference exactly when the pages differ" (before: Text, after: Text) {
  expect between(before, after).is_empty() == (before == after)
  expect between(before, before).is_empty()
}

table Cell | text: Str {
  empty    | ""
  born     | "Born"
  died     | "Died"
  year     | "1815"
}

type Edits = List<(Cell, Cell)> where it.size <= 20

test "each edited cell of a table is a change, and nothing else is" (edits: Edits) {
  var before = "", after = "", expected = List<Change>()
  for at, (live, draft) in edits {
    before.add("<td id=cell{at}>{live.text}</td>")
    after.add("<td id=cell{at}>{draft.text}</td>")
    if live != draft {
      expected.push_unique(Change { removed: live.text, added: draft.text })
    }
  }

  expect between(before, after).map(found => found.change) == expected
}

// These share their tags and some of their words with each other, and with `Addition`'s.
table Row | html: Str {
  born    | "<tr><th>Born</th><td>1815</td></tr>"
  status  | "<tr><th>Status</th><td><a href=x>Countess</a></td></tr>"
  map     | "<tr><td colspan=2><img src=x></td></tr>"
  note    | "<tr><td>Draft</td></tr>"
  nested  | "<tr><td><table><tr><th>Status</th></tr></table></td></tr>"
}

table Addition | html: Str {
  labeled      | "<tr><th>Status</th><td>Draft</td></tr>"
  linked       | "<tr><td><a href=x>Edit</a><br></td></tr>"
  two_rows     | "<tr><th>More</th></tr><tr><td>1815</td></tr>"
}

fn changes(before: Str, after: Str) -> List<Change> {
  between(before, after).map(found => found.change)
}

test "rows that are added or removed are the same change among any other rows" (
  above: List<Row>,
  addition: Addition,
  below: List<Row>,
  has_line_breaks: Bool,
) {
  separator = if has_line_breaks { "\n" } else { "" }
  top = above.map(row => row.html)
  bottom = below.map(row => row.html)

  // The page differs at both ends too, so that more is needed than trimming what's the same.
  short = "<p>a</p><table>{(top + bottom).join(separator)}</table><p>a</p>"
  long = "<p>b</p><table>{(top + [addition.html] + bottom).join(separator)}</table><p>b</p>"
  expect changes(short, long)
    == [Change { removed: "a", added: "b" }, Change { removed: "", added: addition.html }]
  expect changes(long, short)
    == [Change { removed: "b", added: "a" }, Change { removed: addition.html, added: "" }]
}

test "a wrapper is the same change around any value" {
  value = each("Ada", "<a href=x>Ada</a>", "<b>Ada</b> L.", "A. <b>L.</b>", "<br>")
  expect changes("<td>{value}</td>", "<td><b>{value}</b></td>")
    == [Change { removed: "", added: "<b>" }, Change { removed: "", added: "</b>" }]
}
