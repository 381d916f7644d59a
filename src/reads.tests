fn read_in(text: Str) -> List<Text> { Reads(text, "", []).live.keys().sorted() }

fn touched(live: Str, draft: Str, focus: [Text] = []) -> List<Text> {
  Reads(live, draft, focus).touched.keys().sorted()
}

test "three braces and a name read a parameter, if a bar or three braces follow" {
  expect read_in(`{{{a}}} {{{ basin size |x}}} {{{1|`) == ["1", "a", "basin size"]
  expect read_in(`{{#if:{{{a|{{{é|}}}}}}|{{{{{c}}}}}}}`) == ["a", "c", "é"]
  expect read_in(`{{{row{{{n}}}|}}}`) == ["n"]
  expect read_in(each(`{{a|b}}`, `{{{a}}`, `{{{a`, `{{{ }}}`, `{{{{{|safesubst:}}}x}}`)).is_empty()
  expect read_in(`{{{a` + "\n" + `|}}}`).is_empty()
}

test "comments are removed first, and an unclosed one runs to the end" {
  expect read_in(`<!-- {{{a}}} -->{{{b<!-- | -->c}}}<!-->` + "\n" + `{{{d}}}`) == ["bc"]
  expect read_in(`{{{a<!--` + "\n" + `-->|}}}`) == ["a"]
}

test "an edited line touches all that it reads, before and after" {
  live = `{{{a}}} {{{b}}}` + "\n" + `{{{c}}}`
  expect touched(live, live.replace("b", "d")) == ["a", "b", "d"]
  expect touched(live, live + "\n" + `{{{c}}}`) == ["c"]
  expect touched(live, live, focus: ["z"]) == ["z"]
}

test "moving, indenting or commenting on a line touches nothing" {
  (first, second) = (`A {{{a}}}`, `B {{{b}}}`)
  expect touched("{first}\n{second}", "\t{second} <!-- why -->\r\nFooter\n{first}\n").is_empty()
}

table Piece | text: Str {
  open      | `{{{`
  close     | `}}}`
  left      | `{`
  right     | `}`
  bar       | "|"
  a         | "a"
  b         | "b"
  whole     | `{{{c}}}`
  space     | " "
  newline   | "\n"
  hide      | "<!--"
  unhide    | "-->"
}

fn plain_lines(pieces: [Piece]) -> List<Text> {
  var text = "", is_hidden = false
  for piece in pieces {
    if piece is :hide { is_hidden = true }
    if not is_hidden { text.add(piece.text) }
    if piece is :unhide { is_hidden = false }
  }

  text.split('\n').map(line => copy line.trim())
}

// Tries every stretch of every line as a name.
fn plain_names(lines: [Text]) -> List<Text> {
  var names = List<Text>()
  for line in lines {
    for end in 0..line.size {
      if line[end] != '|' and not line[end..].starts_with(`}}}`) { continue }
      for start in 0..end {
        name = line[start..end].trim()
        is_name = not name.is_empty() and not name.bytes.any(byte => byte is '{' | '}' | '|')
        if is_name and line[..start].ends_with(`{{{`) { names.push_unique(name) }
      }
    }
  }

  names.sorted()
}

test "what's read and touched matches a plain search" (
  common: List<Piece>,
  removed: List<Piece>,
  added: List<Piece>,
) {
  (live, draft) = (common + removed, common + added)
  (before, after) = (plain_lines(live), plain_lines(draft))
  edited = (before + after).filter(
    line => before.count(other => other == line) != after.count(other => other == line)
  )

  found = Reads(live.map(piece => piece.text).join(""), draft.map(piece => piece.text).join(""), [])
  expect found.live.keys().sorted() == plain_names(before)
  expect found.draft.keys().sorted() == plain_names(after)
  expect found.touched.keys().sorted() == plain_names(edited)
}
