// The names by which an article can call a template.
import html
import unicode

const template_namespace = 10

// A page's full title, such as "Template:Infobox", and the number of its namespace.
pub data Title { text: Text, namespace: Int }

pub type Names { keys: Set<Text> }

// `titles` has the template's own title, and those of the pages that redirect to it.
pub fn Names.new(titles: [Title]) -> Names {
  var keys = Set<Text>()
  for title in titles {
    var full: List<Text> = [title.text]
    if title.namespace == template_namespace and title.text.cut(':').1 is some(bare) {
      keys.add(key_of(bare))
      full.push("Template:{bare}")  // Wikis in every language accept the English prefix.
    }

    // A name with no prefix means a template, so a page in the main namespace needs its colon.
    for name in full {
      keys.add(":{key_of(name)}")
      if title.namespace != 0 { keys.add(key_of(name)) }
    }
  }

  Names { keys }
}

// These may come before a name, in this order, and it's still an ordinary call.
const modifiers: [Str] = ["safesubst:", "msg:", "raw:"]

pub fn Names.has(self, written: Str) -> Bool {
  var name = written.trim()
  for modifier in modifiers {
    if name.first_bytes(modifier.size).equals_no_case_ascii(modifier) {
      name = name[modifier.size..]
    }
  }

  @keys.has(if name.strip_prefix(":") is some(full) { ":{key_of(full)}" } else { key_of(name) })
}

// A wiki ignores the case of a namespace and of a name's first letter, and drops a #fragment.
fn key_of(written: Str) -> Text {
  decoded = html.unescape(written)
  spaced = with_plain_spaces(decoded.cut('#').0).words().list().join(" ")
  (prefix, some(name)) = spaced.cut(':') else return capitalized(spaced)
  "{unicode.lower(prefix.trim())}:{capitalized(name.trim())}"
}

// A wiki takes underscores and Unicode's spaces for plain ones, and ignores direction marks.
fn with_plain_spaces(name: Str) -> Text {
  if name.is_ascii() { return name.replace("_", " ") }
  var plain = ""
  for letter in name.chars {
    if letter is '\u{200E}' | '\u{200F}' | '\u{202A}'..='\u{202E}' { continue }
    plain.push_char(if letter == '_' or letter.is_space() { ' ' } else { letter })
  }

  plain
}

fn capitalized(name: Str) -> Text {
  first = name.chars.first() else return ""
  "{unicode.upper_char(first)}{name[first.utf8_size()..]}"
}

test "a template answers to each spelling of its title and its redirects" {
  names = Names([
    Title { text: "Vorlage:Über uns", namespace: 10 },
    Title { text: "Benutzer:Ann/box", namespace: 2 },
    Title { text: "Box", namespace: 0 },
  ])
  expect names.has(each("Über uns", " über_ uns\n", "vorlage : über uns", "TEMPLATE:Über uns#a"))
  expect names.has("benutzer:Ann/box") and names.has(":box")
  expect not names.has(each("Über Uns", "Über", "Ann/box", "Box", "Hilfe:Über uns", ""))
}

test "a name that was pasted with a direction mark or an odd space is the same name" {
  names = Names([Title { text: "Template:Info box", namespace: 10 }])
  expect names.has(
    each("Info box\u{200E}", "\u{200F}info box \u{202C}\n", "Info\u{A0}box", "Info\u{3000} box")
  )
  expect not names.has("Info\u{200E}box")
}
