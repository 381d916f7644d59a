// Finds a template's calls in an article. Brackets are paired as MediaWiki's preprocessor pairs
// them, in one pass and with no recursion, so no article can make this slow or exhaust the stack.
import ./names { Names }
import ./patterns { Argument, Pattern }

// Returns each pattern that the article has, once. There's always at least one.
pub fn patterns_in(article: Str, template: Names) -> List<Pattern> {
  claim result.size >= 1

  var found = Set<Pattern>(), passages: List<Str> = [article]
  while passages.pop() is some(text) {
    var scanner = Scanner { text }
    scanner.run(template, edit found, edit passages)
  }

  if found.is_empty() { [:indirect] } else { found.keys() }
}

// Stands for something nested, such as another call, whose text only the wiki can work out.
const nested = "…"

const punctuation = ascii_set("\{\}[]|=<\n-")
const tag_name = ascii_set_where(byte => byte.is_letter())

// What a tag does with the text inside it. Only an `ignored` one lets that text end or split a
// call.
type Contents = wikitext | literal | dropped | ignored

table contents_of(tag: Str) -> Contents? {
  "ref" or "references" or "gallery" or "poem" or "indicator" or "imagemap" => :wikitext
  "nowiki" or "pre" or "math" or "chem" or "ce" or "score" or "hiero" => :literal
  "syntaxhighlight" or "source" or "timeline" or "templatedata" => :literal
  "mapframe" or "maplink" or "graph" => :literal
  "section" or "templatestyles" or "inputbox" or "categorytree" or "charinsert" => :literal
  "noinclude" or "/noinclude" or "onlyinclude" or "/onlyinclude" => :ignored
  "includeonly"                      => :dropped
  else                               => none
}

// What lies between two bars of a call.
type Part { name: Text? = none, text: Text = "" }

// A `variant` is text for the wiki's language converter, between -{ and }-.
type Bracket = brace | square | variant | heading

// Something that hasn't been closed yet. `count` is how many brackets or braces began it.
type Opening { bracket: Bracket, count: Int = 1, earlier: List<Part> = [], part: Part = Part {} }

type Scanner {
  text: Str,
  at: Int = 0,
  open: List<Opening> = [],
  // Tags that are known to have no end tag further on, so that the search isn't repeated.
  unclosed: Set<Text> = Set(),
  // Where the latest search for a > stopped, so that it isn't repeated either.
  searched_to: Int = 0,
}

// Adds the calls to `found`, and the insides of tags such as <ref> to `passages`.
fn Scanner.run(edit self, template: Names, edit found: Set<Pattern>, edit passages: List<Str>) {
  while @text[@at..].find_in(punctuation) is some(distance) {
    @keep(distance)
    match @text[@at] {
      '{' | '[' => @open_brackets()
      '}' | ']' => if @close_brackets() is some(call) and template.has(call[0].text) {
        found.add(patterns.of_call(arguments_of(call[1..])))
      }
      '<' => if @skip_markup() is some(passage) { passages.push(passage) }
      '|' => @next_part()
      '=' => @end_name()
      '-' => @open_variant()
      else => @start_line()
    }
  }
}

// Adds text to the part that's being read. Text outside any brackets is of no interest.
fn Scanner.add(edit self, text: Str) {
  if edit @open.last() is some(opening) { opening.part.text.add(text) }
}

// Takes the next `size` bytes as plain text.
fn Scanner.keep(edit self, size: Int) {
  @add(@text[@at..@at + size])
  @at += size
}

// Counts the repeats of the current byte, up to `most`.
fn Scanner.run_length(self, most: Int) -> Int {
  var count = 1
  while count < most and @text.get(@at + count) == @text[@at] { count += 1 }
  count
}

fn Scanner.open_brackets(edit self) {
  count = @run_length(@text.size)
  if count < 2 { return @keep(1) }
  @open.push(Opening { bracket: if @text[@at] == '{' { :brace } else { :square }, count })
  @at += count
}

fn Scanner.open_variant(edit self) {
  rest = @text[@at..]
  if not rest.starts_with("-\{") or rest.starts_with("-\{\{") { return @keep(1) }
  @open.push(Opening { bracket: :variant })
  @at += 2
}

// Ends the innermost opening if it's of this kind, and returns whether it was.
fn Scanner.close(edit self, bracket: Bracket) -> Bool {
  if @open.last()?.bracket != bracket { return false }
  _ = @open.pop()
  @add(nested)
  true
}

// Returns the parts of the call that ends here, if one does. Three braces make a parameter instead.
fn Scanner.close_brackets(edit self) -> List<Part>? {
  if @text[@at..].starts_with("\}-") and @close(:variant) {
    @at += 2
    return none
  }

  is_brace = @text[@at] == '}'
  bracket: Bracket = if is_brace { :brace } else { :square }
  count = if @open.last() is some(opening) and opening.bracket == bracket {
    @run_length(min(opening.count, if is_brace { 3 } else { 2 }))
  } else {
    1
  }

  if count < 2 {
    @keep(1)
    return none
  }

  closed = @open.pop() else panic("the brackets were matched with an opening")
  @at += count
  if closed.count - count >= 2 { @open.push(Opening { bracket, count: closed.count - count }) }
  @add(nested)
  if is_brace and count == 2 { closed.earlier + [closed.part] } else { none }
}

fn Scanner.next_part(edit self) {
  if edit @open.last() is some(opening) {
    opening.earlier.push(replace(edit opening.part, Part {}))
  }

  @at += 1
}

// Only an argument's first = ends its name.
fn Scanner.end_name(edit self) {
  if edit @open.last() is some(opening) and opening.earlier.size > 0 and opening.part.name is none {
    opening.part.name = replace(edit opening.part.text, "")
    @at += 1
  } else {
    @keep(1)
  }
}

// A heading lasts to the end of its line, and its bars and = signs are its own.
fn Scanner.start_line(edit self) {
  _ = @close(:heading)
  @keep(1)
  if @text[@at..].starts_with("==") { @open.push(Opening { bracket: :heading }) }
}

// Passes over a comment, or a tag that hides its contents. Returns those if they're wikitext.
fn Scanner.skip_markup(edit self) -> Str? {
  rest = @text[@at..]
  if rest.starts_with("<!--") {
    @at += if rest[4..].find_bytes("-->") is some(end) { end + 7 } else { rest.size }
    return none
  }

  (contents, inside, size) = @element(rest) else {
    @keep(1)
    return none
  }

  @at += size
  if contents is :wikitext | :literal { @add(nested) }
  if contents is :wikitext { inside } else { none }
}

// If `rest` begins with such a tag, returns its kind, its contents and its whole size.
fn Scanner.element(edit self, rest: Str) -> (Contents, Str, Int)? {
  name_end = rest.skip(if rest.starts_with("</") { 2 } else { 1 }, tag_name)
  name = rest[1..name_end].lower_ascii()
  contents = try contents_of(name)
  next = try rest.get(name_end)
  if not (next.is_space() or next is '/' | '>') { return none }

  start_end = try @distance_to_tag_end()
  if rest[start_end - 1] == '/' or contents is :ignored { return (contents, "", start_end + 1) }
  if @unclosed.has(name) { return none }

  body = rest[start_end + 1..]
  (end, after) = find_end_tag(body, name) else {
    @unclosed.add(name)
    return none
  }

  (contents, body[..end], start_end + 1 + after)
}

// An opening tag ends at its first >, even if that's in an attribute or after a <.
fn Scanner.distance_to_tag_end(edit self) -> Int? {
  if @searched_to <= @at { @searched_to = @at + @text[@at..].find_or_end('>') }
  if @searched_to < @text.size { @searched_to - @at } else { none }
}

// Returns where the end tag starts and ends.
fn find_end_tag(text: Str, name: Str) -> (Int, Int)? {
  var at = 0
  loop {
    start = at + try text[at..].find_bytes("</")
    at = text.skip(start + 2, tag_name)
    close = text.skip(at, ascii_set(" \t\n"))
    if text[start + 2..at].equals_no_case_ascii(name) and text.get(close) == '>' {
      return (start, close + 1)
    }
  }
}

// Arguments with no name are numbered from 1.
fn arguments_of(parts: [Part]) -> List<Argument> {
  var arguments = List<Argument>(), position = 0
  for part in parts {
    if part.name is none { position += 1 }
    name: Text = if part.name is some(written) { written.trim() } else { "{position}" }
    arguments.push(Argument { name, is_blank: part.text.is_blank() })
  }

  arguments
}
