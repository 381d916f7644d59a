// The names by which an article can call a template.
import unicode

const template_namespace = 10

// A page's full title, such as "Template:Infobox", and the number of its namespace.
pub data Title { text: Text, namespace: Int }

pub type Names { keys: Set<Text> }

// `titles` has the template's own title, and those of the pages that redirect to it.
pub fn Names.new(titles: [Title]) -> Names {
  var keys = Set<Text>()
  for title in titles {
    // A name with no prefix means a template, so a page in the main namespace needs its colon.
    keys.add(key_of(if title.namespace == 0 { ":{title.text}" } else { title.text }))
    if title.namespace == template_namespace and title.text.cut(':').1 is some(bare) {
      keys.add(key_of(bare))
      keys.add(key_of("Template:{bare}"))  // Wikis in every language accept the English prefix.
    }
  }

  Names { keys }
}

pub fn Names.has(self, written: Str) -> Bool { @keys.has(key_of(written)) }

// A wiki ignores the case of a namespace and of a name's first letter, and drops a #fragment.
fn key_of(written: Str) -> Text {
  spaced = with_plain_spaces(written.cut('#').0).words().list().join(" ")
  (prefix, some(name)) = spaced.cut(':') else return capitalized(spaced)
  "{unicode.lower(prefix.trim())}:{capitalized(name.trim())}"
}

// A wiki takes underscores and Unicode's spaces for plain ones, and ignores direction marks.
fn with_plain_spaces(name: Str) -> Text {
  if name.is_ascii() { return name.replace("_", " ") }
  var plain = ""
  for letter in name.chars {
    if letter is '\u{200E}' | '\u{200F}' | '\u{202A}'..='\u{202E}' { continue }
    plain.push_char(if letter == '_' or letter.is_space() { ' ' } else { letter })
  }

  plain
}

fn capitalized(name: Str) -> Text {
  first = name.chars.first() else return ""
  "{unicode.upper_char(first)}{name[first.utf8_size()..]}"
}

test "a template answers to each spelling of its title and its redirects" {
  names = Names([
    Title { text: "Vorlage:Über uns", namespace: 10 },
    Title { text: "Benutzer:Ann/box", namespace: 2 },
    Title { text: "Box", namespace: 0 },
  ])
  expect names.has(each("Über uns", " über_ uns\n", "vorlage : über uns", "TEMPLATE:Über uns#a"))
  expect names.has("benutzer:Ann/box") and names.has(":box")
  expect not names.has(each("Über Uns", "Über", "Ann/box", "Box", "Hilfe:Über uns", ""))
}

test "a name that was pasted with a direction mark or an odd space is the same name" {
  names = Names([Title { text: "Template:Info box", namespace: 10 }])
  expect names.has(
    each("Info box\u{200E}", "\u{200F}info box \u{202C}\n", "Info\u{A0}box", "Info\u{3000} box")
  )
  expect not names.has("Info\u{200E}box")
}
