// Lines up two pages of HTML, so that one edit is cut at the same places in every article.
//
// A shortest diff isn't enough. Rows begin and end with the same tags, so a new row can just as
// well be taken to start inside the row next to it, and which way that goes depends on the article.
import diff
import html

// `at` is where `removed` begins in the first page, in bytes.
pub data Edit { at: Int, removed: Text, added: Text }

// Returns the edits that turn `before` into `after`, in order.
pub fn edits(before: Str, after: Str) -> List<Edit> {
  pages = Pages { before: pieces(before), after: pieces(after) }
  runs = pages.runs()
  var found = List<Edit>(), done = 0, at = 0
  for index, rough in runs {
    next = if index + 1 < runs.size { runs[index + 1].before } else { pages.before.size }
    run = pages.outermost(rough, done, next)
    at += pages.before[done..run.before].sum(piece => piece.size)
    removed = pages.removed_by(run).join("")
    found.extend(word_edits(at, removed, pages.added_by(run).join("")))
    at += removed.size
    done = run.before + run.removed
  }

  found
}

// Cuts a page into its tags, and the text between them.
fn pieces(page: Str) -> List<Str> {
  var found = List<Str>(), start = 0
  for at, byte in page.bytes {
    end = match byte {
      '<' => at
      '>' => at + 1
      else => start
    }

    if end > start { found.push(page[start..end]) }
    start = end
  }

  if start < page.size { found.push(page[start..]) }
  found
}

type Pages { before: List<Str>, after: List<Str> }

// Pieces that differ: where they start in each page, and how many there are.
type Run { before: Int, after: Int, removed: Int = 0, added: Int = 0 }

fn Run.is_one_sided(self) -> Bool { @removed == 0 or @added == 0 }

fn Pages.removed_by(self, run: Run) -> [Str] { @before[run.before..run.before + run.removed] }

fn Pages.added_by(self, run: Run) -> [Str] { @after[run.after..run.after + run.added] }

fn Pages.runs(self) -> List<Run> {
  var runs = List<Run>(), run = Run { before: 0, after: 0 }

  // The last item ends a run that reaches the end of the page.
  for item in diff.items(@before, @after) + [diff.ItemChange.same(@before.size, @after.size)] {
    match item {
      :removed(_) => run.removed += 1
      :added(_) => run.added += 1
      :same(before, after) => {
        if run.removed + run.added > 0 {
          while runs.last() is some(earlier) and @joined(earlier, run) is some(whole) {
            _ = runs.pop()
            run = whole
          }

          runs.push(run)
        }

        run = Run { before: before + 1, after: after + 1 }
      }
    }
  }

  runs
}

// The diff may break a new row in two, by matching a tag inside it with one of its neighbor's.
// Returns the one insertion, or the one removal, that does what both runs do, if there is one.
fn Pages.joined(self, first: Run, second: Run) -> Run? {
  if first.removed + second.removed > 0 and first.added + second.added > 0 { return none }
  removed = @before[first.before..second.before + second.removed]
  added = @after[first.after..second.after + second.added]
  shared = min(removed.size, added.size)
  var head = 0
  while head < shared and removed[head] == added[head] { head += 1 }
  if removed.last_items(shared - head) != added.last_items(shared - head) { return none }

  Run {
    before: first.before + head,
    after: first.after + head,
    removed: removed.size - shared,
    added: added.size - shared,
  }
}

// An insertion or a removal can slide along a page for as long as the pieces that it leaves equal
// those that it takes in. Returns it at the first of the places where it's inside the fewest
// elements, which is where it holds whole ones. It stays within `low..high` of the first page.
fn Pages.outermost(self, run: Run, low: Int, high: Int) -> Run {
  if not run.is_one_sided() { return run }
  page = if run.added > 0 { @after[..] } else { @before[..] }
  start = if run.added > 0 { run.after } else { run.before }
  size = run.removed + run.added

  var shift = 0
  while run.before + shift > low and page[start + shift - 1] == page[start + shift + size - 1] {
    shift -= 1
  }

  var best = shift, depth = 0, least_depth = 0
  while run.before + run.removed + shift < high
      and page[start + shift] == page[start + shift + size] {
    depth += nesting(page[start + shift])
    shift += 1
    if depth < least_depth {
      best = shift
      least_depth = depth
    }
  }

  Run { ..run, before: run.before + best, after: run.after + best }
}

// How many more elements are open after this piece than before it.
fn nesting(piece: Str) -> Int {
  var tokens = html.tokenizer(piece)
  match tokens.next() {
    some(:start(tag)) => if tag.is_self_closing or html.is_void(tag.name) { 0 } else { 1 }
    some(:end(_)) => -1
    some(:text(_) | :comment(_)) | none => 0
  }
}

// Narrows a run that begins at `start` to the words that differ.
fn word_edits(start: Int, removed: Str, added: Str) -> List<Edit> {
  var found = List<Edit>(), next = Edit { at: start, removed: "", added: "" }

  // The empty segment ends an edit that reaches the end of the run.
  for segment in diff.words(removed, added) + [diff.Segment { kind: :same, text: "" }] {
    match segment.kind {
      :removed => next.removed.add(segment.text)
      :added => next.added.add(segment.text)
      :same | :collapsed => {
        if next.removed != next.added { found.push(next) }
        next = Edit { at: next.at + next.removed.size + segment.text.size, removed: "", added: "" }
      }
    }
  }

  found
}

table Bit | text: Str {
  open    | "<b>"
  close   | "</b>"
  void    | "<br>"
  word    | "é"
  space   | " "
  less    | "<"
  greater | ">"
}

test "the edits turn one page into the other" (first: List<Bit>, second: List<Bit>) {
  before = first.map(bit => bit.text).join("")
  after = second.map(bit => bit.text).join("")
  var rebuilt = "", done = 0
  for step in edits(before, after) {
    expect step.removed != step.added and before[step.at..].starts_with(step.removed)
    rebuilt.add(before[done..step.at] + step.added)
    done = step.at + step.removed.size
  }

  expect rebuilt + before[done..] == after
}
