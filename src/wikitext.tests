import tasks
import ./names { Title }

fn labels(article: Str) -> List<Text> {
  template = Names([Title { text: "Template:Box", namespace: 10 }])
  patterns_in(article, template).map(pattern => pattern.label()).sorted()
}

const no_call: List<Text> = ["(through another template)"]

test "calls are grouped by the parameters that they supply, in any order" {
  expect labels(`{{Box|b=1|a=2}} and {{box| a = x |b=y}}`) == ["|a|b"]
  expect labels(`{{Box}} {{Box|x|k=v|y}}`) == ["(no parameters)", "|1|2|k"]
  expect labels(`{{Box|x}} {{Box|1=x}}`) == ["|1"]
  expect labels(`{{Box|é=a=b}}`) == ["|é"]
}

test "a blank parameter differs from a filled one, and the last of two counts" {
  expect labels(`{{Box|a= <!-- none yet --> |b=1|}}`) == ["|1=|a=|b"]
  expect labels(`{{Box|a=1|a=}} {{Box|b=|b=1}}`) == ["|a=", "|b"]
}

test "bars and equals signs inside links, calls and tags belong to those" {
  value = each(
    `[[A|b=c]]`,
    `{{Other|b=c}}`,
    `{{{b|c=}}}`,
    `<nowiki>|b=}}</nowiki>`,
    `<REF name="a=b">x|b=c</ref >`,
    `<ref name=a/>`,
    `x<!-- |b=}} -->`,
    `[[File:A|[[B|c]]]]`,
    "\n== Heading ==\n",
  )
  expect labels(`{{Box|` + value + `|z=1}}`) == ["|1|z"]
}

test "calls are found inside other calls, links and references" {
  expect labels(`{{Other|{{Box|a={{Box|b=1}}}}}}`) == ["|a", "|b"]
  expect labels(`[[File:A|{{Box|a=1}}]]<ref>{{Box|b=1}}</ref>`) == ["|a", "|b"]
  expect labels(`{{{{Box|a=1}}}} {{{{{x}}|y}}} {{Other|{{Box|b=1}}`) == ["|b"]
  expect labels(`{{{{Box|a=1}}|x}} <nowiki>{{Box<!-- c -->|b=1}}`) == ["|a", "|b"]
}

test "what only looks like a call isn't one" {
  article = each(
    "",
    `{{Boxes}} {{Box/doc}} {{Box=1}} {{{Box}}} [[Box]] {Box} {{{{Which}}Box}}`,
    `<!-- {{Box}}`,
    `<pre>{{Box}}</pre><includeonly>{{Box}}</includeonly>`,
    `{{Box|a=1`,
    `{{Box|[[a}}`,
  )
  expect labels(article) == no_call
}

test "a tag that holds code or data hides a call, but one with a longer name doesn't" {
  tag = each("syntaxhighlight", "source", "templatedata", "math", "mapframe")
  expect labels("<{tag}>\{\{Box\}\}</{tag}>") == no_call
  expect labels("<{tag}2>\{\{Box\}\}</{tag}>") == ["(no parameters)"]
}

test "a call is found under each name that the wiki accepts" {
  name = each(":Template:Box", "safesubst:Box", "msg:Box", "B&#111;x")
  expect labels(`{{` + name + `|a=1}}`) == ["|a"]
}

test "a parameter that's only for the article itself is supplied" {
  expect labels(`{{Box<noinclude>|a=1</noinclude>}}`) == ["|a"]
}

test "a heading, a section mark or a language variant doesn't name or split a parameter" {
  value = each("\n== \{\{Lang\}\} ==\n", `<section begin=x />`, `-{R|a}-`)
  expect labels(`{{Box|` + value + `}}`) == ["|1"]
}

table Piece | text: Str {
  call      | `{{Box`
  open      | `{{`
  close     | `}}`
  brace     | `}`
  link      | `[[`
  link_end  | `]]`
  bar       | `|`
  equals    | `=`
  letter    | `é`
  line      | "\n"
  less      | `<`
  comment   | `<!--`
  ref       | `<ref>`
  ref_start | `<ref `
  ref_end   | `</ref>`
  end_start | `</`
  variant   | `-{`
  heading   | "\n=="
  ignored   | `<noinclude `
}

test "a call is found whatever comes after it" (pieces: List<Piece>) {
  expect labels(`{{Box|first=1}} ` + pieces.map(piece => piece.text).join("")).has("|first")
}

test "an opening tag ends at its first >, whatever comes before that" (pieces: List<Piece>) {
  attributes = pieces.map(piece => piece.text).join("").replace(">", "")
  element = each(
    "<ref {attributes} >x>|b=1</ref>",
    "<nowiki {attributes} >|b=1</nowiki>",
    "<ref {attributes}/>",
    "<noinclude {attributes}>",
  )
  expect labels("\{\{Box|a=1{element}|y=1{element}|z=>\}\}") == ["|a|y|z"]
}

test "markup that's repeated or never closed doesn't make the scan slow" {
  article = each(Piece.all).text.repeat(50_000) + each(`</ref>`, `>`, `}}`.repeat(50_000))
  _ = tasks.isolated(limits: tasks.Limits { cpu: :total(3s) }, () => labels(article))
}

// ## Calls that are written from a known pattern

table Prefix | text: Str {
  bare       | ""
  namespace  | "template : "
  colon      | ":Template:"
  safesubst  | "SAFESUBST:"
  msg        | "msg:Template:"
  all_three  | "safesubst:msg:raw:"
}

table Spelling | text: Str {
  plain        | "Box"
  lower        | "box_"
  entity       | "B&#111;x&nbsp;"
  fragment     | "Box#top"
}

// The wiki drops these before it reads a call.
table Noise   | text: Str {
  space       | " "
  comment     | "<!-- |=}} -->"
  includeonly | "<includeonly>|x=</includeonly>"
  noinclude   | "<noinclude>"
  onlyinclude | "</OnlyInclude >"
}

// What a value is made of. The bars and equals signs in it are its own.
table Wrapper | open: Str                 | close: Str {
  link        | "[[A|b="                  | "]]"
  call        | `{{Other|b=`              | `}}`
  parameter   | `{{{b|c=`                 | `}}}`
  variant     | `-{R|b=>`                 | `}-`
  heading     | "\n== a|b "               | " == <!-- c -->\n"
  section     | "<section begin=a/>"      | "<section end=a />"
  styles      | "<templatestyles src=a/>" | ""
  inputbox    | "<inputbox>a=b|"          | "</inputbox>"
}

type Key = a | b

// A parameter with no value is blank.
type Written { key: Key?, value: List<Wrapper>?, noise: Noise }

fn Written.text(self) -> Text {
  var value = if @value is none { "" } else { "x" }
  for wrapper in @value else [] {
    // Neither of these can be inside another of its kind.
    if wrapper is :heading | :inputbox and value.contains(wrapper.open) { continue }
    value = "{wrapper.open}{value}{wrapper.close}"
  }

  name = if @key is some(key) { "{key.name}{@noise.text}=" } else { "" }
  "|{@noise.text}{name}{value}"
}

type Parameters = List<Written> where it.size <= 9  // So that positions sort as text does.

test "a call has the pattern that it was written from, however it's written" (
  prefix: Prefix,
  spelling: Spelling,
  noise: Noise,
  parameters: Parameters,
) {
  var supplied = Map<Text, Text>(), position = 0
  for parameter in parameters {
    if parameter.key is none { position += 1 }
    name = parameter.key.map(key => copy key.name) else "{position}"
    supplied[name] = if parameter.value is none { "|{name}=" } else { "|{name}" }
  }

  rest = parameters.map(parameter => parameter.text()).join("")
  expect labels("\{\{{noise.text}{prefix.text}{spelling.text}{noise.text}{rest}\}\}")
    == [if supplied.is_empty() { "(no parameters)" } else { supplied.values().sorted().join("") }]
}
