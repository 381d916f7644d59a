// Sample values that several modules' tests share.
import ./patterns { Pattern }
import ./survey { Article, Survey }

// Each letter of `uses` is a pattern.
pub fn article(id: Int, uses: Str, revision: Int = 1) -> Article {
  used = Set.of(uses.char_list().map(letter => Pattern.direct("|{letter}")))
  Article { id, title: "Article {id}", revision, patterns: used.keys() }
}

// The articles are numbered from 1.
pub fn survey_of(uses: [Str]) -> Survey {
  Survey(List.filled_by(uses.size, at => article(at + 1, uses[at])))
}
