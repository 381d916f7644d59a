// Whether a pattern or a parameter has been tested, and if not, why.
import ./board { Entry }

// `tested` holds the index of an entry on the board. The report calls such a pattern represented.
pub type Status = tested(Int) | untested(Reason)

// `no_article` is only given for a parameter, and `unreadable` only for a pattern.
pub table Reason | text: Str {
  no_article     | "no such article"
  unreadable     | "its calls can't be read"
  pending        | "not rendered yet"
  inconclusive   | "its comparison was inconclusive"
  skipped        | "every such article is skipped"
  not_chosen     | "over the limit on articles"
}

// What the board's entry at `at` does for something that its article could test.
pub fn Status.of_entry(entry: Entry, at: Int) -> Status {
  :done(outcome) = entry.progress else return :untested(:pending)
  if outcome.value is :compared(_) { :tested(at) } else { :untested(:inconclusive) }
}

// For something that some articles could test, when none of them was chosen. The limit is only to
// blame if one of them could have been picked.
pub fn Status.of_unchosen(has_unskipped_article: Bool) -> Status {
  :untested(if has_unskipped_article { :not_chosen } else { :skipped })
}
