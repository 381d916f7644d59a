// Which parameters the live template and its draft read, and which of them the draft touches.

pub data Reads { live: Set<Text>, draft: Set<Text>, touched: Set<Text> }

// Those in `focus` are touched whatever the texts say.
pub fn Reads.new(live: Str, draft: Str, focus: [Text]) -> Reads {
  claim every name in focus { result.touched.has(name) }

  // A draft can't begin or cease to read a parameter without touching it.
  claim every name: Text {
    if result.live.has(name) != result.draft.has(name) { result.touched.has(name) }
  }

  (before, after) = (line_counts(live), line_counts(draft))
  edited = (before.keys() + after.keys()).filter(line => before.get(line) != after.get(line))
  prove every line in before.keys() { after.keys().has(line) or edited.has(line) }
  prove every line in after.keys() { before.keys().has(line) or edited.has(line) }
  Reads {
    live: read_by(before.keys()),
    draft: read_by(after.keys()),
    touched: read_by(edited).union(Set.of(focus)),
  }
}

// If neither text reads any parameter, as when both only call a module, any of them may matter.
pub fn Reads.may_use(self, name: Str) -> Bool {
  @live.has(name) or @draft.has(name) or (@live.is_empty() and @draft.is_empty())
}

fn line_counts(text: Str) -> Map<Text, Int> {
  var counts = Map<Text, Int>()
  for line in without_comments(text).split('\n') { counts.increment(line.trim()) }
  counts
}

// A comment that isn't closed runs to the end.
fn without_comments(text: Str) -> Text {
  var kept = "", rest = text
  loop {
    (outside, comment) = rest.cut_text("<!--")
    kept.add(outside)
    rest = comment?.cut_text("-->").1 else return kept
  }
}

fn read_by(lines: [Text]) -> Set<Text> {
  claim every name: Text {
    result.has(name) == any line in lines { names_in(line).has(name) }
  }

  var names = Set<Text>()
  for line in lines { names.extend(names_in(line)) }
  names
}

const name_ends = ascii_set(`{}|`)

// In a longer run of opening braces, only the last three can be followed by a name.
fn names_in(line: Str) -> List<Text> {
  var names = List<Text>(), rest = line
  while rest.find_bytes(`{{{`) is some(start) {
    rest = rest[rest.skip(start, `{`)..]
    end = rest.find_in(name_ends) else break
    name = rest[..end].trim()
    rest = rest[end..]
    if not name.is_empty() and (rest.starts_with("|") or rest.starts_with(`}}}`)) {
      names.push(name)
    }
  }

  names
}
