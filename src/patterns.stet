// The ways in which an article can use a template.

// - `direct` holds the parameters that a call supplies, in order of name, as in "|1|image=|name".
//   An = follows one that's left blank. No name can hold a | or an =, so equal text means an equal
//   pattern.
// - `indirect` is for an article that the wiki says uses the template, but whose own text has no
//   call of it. Usually another template makes the call.
pub type Pattern = direct(Text) | indirect

pub data Argument { name: Text, is_blank: Bool }

// If a call gives a parameter twice, the last one counts.
pub fn of_call(arguments: [Argument]) -> Pattern {
  is_blank = Map.of(arguments, argument => (argument.name, argument.is_blank))
  var text = ""
  for name in is_blank.keys().sorted() {
    text.add(if is_blank[name] { "|{name}=" } else { "|{name}" })
  }

  :direct(text)
}

pub fn Pattern.label(self) -> Text {
  match self {
    :direct(parameters) => if parameters.is_empty() { "(no parameters)" } else { parameters }
    :indirect => "(through another template)"
  }
}
