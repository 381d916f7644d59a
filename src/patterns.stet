// The ways in which an article can use a template.

// - `direct` holds the parameters that a call supplies, in order of name, as in "|1|image=|name".
//   An = follows one that's left blank. No name can hold a | or an =, so equal text means an equal
//   pattern.
// - `indirect` is for an article that the wiki says uses the template, but whose own text has no
//   call of it. Usually another template makes the call.
pub type Pattern = direct(Text) | indirect

pub data Argument { name: Text, is_blank: Bool }

// If a call gives a parameter twice, the last one counts.
pub fn of_call(arguments: [Argument]) -> Pattern {
  is_blank = Map.of(arguments, argument => (argument.name, argument.is_blank))
  var text = ""
  for name in is_blank.keys().sorted() {
    text.add(if is_blank[name] { "|{name}=" } else { "|{name}" })
  }

  :direct(text)
}

pub fn Pattern.label(self) -> Text {
  match self {
    :direct(parameters) => if parameters.is_empty() { "(no parameters)" } else { parameters }
    :indirect => "(through another template)"
  }
}

// The parameters that are given a value that isn't blank.
pub fn Pattern.filled(self) -> List<Text> {
  @pieces().filter(piece => not piece.ends_with("=")).map(name => copy name)
}

pub fn Pattern.blank(self) -> List<Text> {
  @pieces().filter_map(piece => piece.strip_suffix("=").map(name => copy name))
}

fn Pattern.pieces(self) -> List<Str> {
  :direct(parameters) = self else return []
  names = parameters.strip_prefix("|") else return []
  names.split('|').list()
}

// What a call that's been read does with a parameter. A template can tell all three apart.
pub type Way = fill | leave_blank | omit

pub spec fn Pattern.does(self, way: Way, name: Text) -> Bool {
  self is :direct(_) and match way {
    :fill => @filled().has(name)
    :leave_blank => @blank().has(name)
    :omit => not @filled().has(name) and not @blank().has(name)
  }
}

// What some calls do between them. `always_given` is none until there's been a call.
pub type Calls {
  pub readonly filled: Set<Text> = Set(),
  pub readonly blank: Set<Text> = Set(),
  always_given: Set<Text>? = none,
}

pub fn Calls.new(patterns: [Pattern]) -> Calls {
  claim every way: Way {
    every name: Text {
      result.do(way, name) == any pattern in patterns { pattern.does(way, name) }
    }
  }

  var calls = Calls {}
  for pattern in patterns { calls.add(Calls.of_one(pattern)) }
  calls
}

fn Calls.of_one(pattern: Pattern) -> Calls {
  if pattern is :indirect { return Calls {} }
  (filled, blank) = (Set.of(pattern.filled()), Set.of(pattern.blank()))
  Calls { always_given: filled.union(blank), filled, blank }
}

pub fn Calls.add(edit self, other: Calls) {
  claim every way: Way {
    every name: Text {
      @do(way, name) == ((old self).do(way, name) or other.do(way, name))
    }
  }

  @filled.add_all(other.filled)
  @blank.add_all(other.blank)
  theirs = other.always_given else return
  if edit @always_given is some(ours) { ours.retain_all(theirs) } else { @always_given = theirs }
}

// Whether any of the calls does that.
pub fn Calls.do(self, way: Way, name: Text) -> Bool {
  match way {
    :fill => @filled.has(name)
    :leave_blank => @blank.has(name)
    :omit => @always_given is some(names) and not names.has(name)
  }
}

// This takes no longer for a large set of names.
pub fn Calls.count_omitted(self, names: Set<Text>) -> Int {
  always_given = @always_given else return 0
  names.size - always_given.count(name => names.has(name))
}
