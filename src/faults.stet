// The signs that a rendered page is broken.
import html

// The classes with which MediaWiki and its extensions mark an error message.
const script_error_class = "scribunto-error"
const error_classes: List<Text> = ["error", script_error_class]

const stray_braces = "stray \{\{ or \}\} in the text"

// Returns each error message in the page, and an entry for each leftover pair of braces.
pub fn in_html(page: Str) -> List<Text> {
  var faults = List<Text>(), tokens = html.tokenizer(page), code_depth = 0
  while tokens.next() is some(token) {
    match token {
      :start(tag) if is_error(tag) => {
        message = text_inside(tag, edit tokens).words().list().join(" ")
        faults.push(if message.is_empty() { "an error with no message" } else { message })
      }
      :start(tag) => if may_hold_braces(tag.name) { code_depth += 1 }
      :end(name) => if may_hold_braces(name) and code_depth > 0 { code_depth -= 1 }
      :text(text) => if code_depth == 0 {
        faults.grow_by(text.count("\{\{") + text.count("\}\}"), stray_braces)
      }
      :comment(_) => {}
    }
  }

  faults
}

fn may_hold_braces(element: Str) -> Bool { element is "style" | "code" | "pre" | "math" }

// Returns the whole text of each link. One that isn't closed ends where the next begins.
pub fn link_texts(page: Str) -> List<Text> {
  var texts = List<Text>(), tokens = html.tokenizer(page), is_in_link = false
  while tokens.next() is some(token) {
    match token {
      :start(tag) => if tag.name == "a" {
        texts.push("")
        is_in_link = true
      }
      :end(name) => if name == "a" { is_in_link = false }
      :text(text) => if is_in_link { texts[texts.size - 1].add(text) }
      :comment(_) => {}
    }
  }

  texts
}

// Returns the faults that `after` has more often than `before` does, each once.
pub fn introduced(before: [Text], after: [Text]) -> List<Text> {
  claim result.all_distinct(fault => fault)
  claim every fault: Text {
    result.has(fault) == (after.count_of(fault) > before.count_of(fault))
  }

  var increase = Map<Text, Int>()
  for at, fault in after {
    invariant every other: Text { (increase.get(other) else 0) == after[..at].count_of(other) }

    increase.get_or_insert(fault, 0) += 1
  }

  for at, fault in before {
    invariant every other: Text {
      (increase.get(other) else 0) == after.count_of(other) - before[..at].count_of(other)
    }

    increase.get_or_insert(fault, 0) -= 1
  }

  increase.filter_map((fault, count) => if count > 0 { copy fault } else { none })
}

// Whether the page has a script error whose message `matches`.
pub fn any_script_error(page: Str, matches: fn(Str) -> Bool) -> Bool {
  var tokens = html.tokenizer(page)
  while tokens.next() is some(token) {
    if token is :start(tag) and has_class(tag, script_error_class) {
      if matches(text_inside(tag, edit tokens)) { return true }
    }
  }

  false
}

fn is_error(tag: html.Tag) -> Bool { error_classes.any(class => has_class(tag, class)) }

fn has_class(tag: html.Tag, class: Str) -> Bool {
  tag.get("class") is some(classes) and classes.words().has(class)
}

// Reads to the end of the element that `tag` began.
fn text_inside(tag: html.Tag, edit tokens: html.Tokenizer) -> Text {
  var text = "", depth = if html.is_void(tag.name) { 0 } else { 1 }
  while depth > 0 and tokens.next() is some(token) {
    match token {
      :start(inner) => if inner.name == tag.name { depth += 1 }
      :end(name) => if name == tag.name { depth -= 1 }
      :text(more) => text.add(more)
      :comment(_) => {}
    }
  }

  text
}

test "error messages are read whole, and once" {
  page =
    `<span class="a error"><span class="scribunto-error">Lua  error:</span> &lt;nil&gt;</span> x`
  expect in_html(page) == ["Lua error: <nil>"]
  expect in_html(`<img class="error"> Ann <p class="errors">error</p>`)
    == ["an error with no message"]
}

test "leftover braces are a fault, except in styles and code" {
  expect in_html(`<td>{{{name}}}</td>`) == [stray_braces, stray_braces]
  expect in_html(`<style>@media print{a{color:red}}</style><code>{{Box}}</code> {a}`).is_empty()
}

test "a link that's left open doesn't hide the next" {
  expect link_texts(`<a id="top"><a>A <i>b</i></a> c <a>d`) == ["", "A b", "d"]
}

test "a fault that the article already had isn't the draft's, unless there are more of it" {
  expect introduced(["a", "b", "c"], ["b", "a", "b", "d", "d"]) == ["b", "d"]
}

type Element = div | td | code | pre | math

test "an error counts inside any elements, and braces count outside code" (path: List<Element>) {
  var page = `{{<b class="error">Oops</b>`
  for element in path { page = "<{element.name}>{page}</{element.name}>" }
  is_code = path.any(element => element is :code | :pre | :math)
  expect in_html(page + `}}`)
    == if is_code { ["Oops", stray_braces] } else { [stray_braces, "Oops", stray_braces] }
}
