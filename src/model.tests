// A plain account of what editors should be told, written from the rules in NOTES.md. It shares no
// code with the program.

pub type Name = avon | bure | cam

// Each letter is a parameter, and also a call that fills just that one.
pub table Letter | pattern: Str {
  a              | "|a"
  b              | "|b"
  c              | "|a=|c"
  d              | "|b=|d"
}

pub type Column = filled | blank | omitted

// What the draft's side came back as. The live side is always "same", and `added` is what differs.
pub table Answer | html: Str? | added: Str? | verdict: Str {
  same           | "same"     | none        | "unchanged"
  louder         | "same!"    | "!"         | "changed"
  doubtful       | "same?"    | "?"         | "changed"
  braces         | `same}}`   | `}}`        | "broke"
  timeout        | none       | none        | "inconclusive"
}

// `uses` has a letter for each pattern, and is empty if the text is withheld. `answer` is for this
// revision and the current draft.
pub data ModelArticle { revision: Int, uses: Text, answer: Answer? = none }

pub data Model {
  draft: Int = 1,
  last_revision: Int = 0,
  articles: Map<Int, ModelArticle> = Map(),
  skipped: List<Int> = [],
  broken: Set<Int> = Set(),
  victims: Set<Int> = Set(),   // those that this draft has ever broken
  suspects: Set<Int> = Set(),  // those that were broken when the draft arrived
  knows_module: Bool = false,  // whether they've been used since the draft's page was saved
}

// The draft and the live template each have a module of their own, which only some articles need.
pub fn needs_module(id: Int) -> Bool { id > 0 }

pub fn Model.save_draft(edit self) {
  @draft += 1
  @knows_module = false
  @start_over()
}

pub fn Model.save_module(edit self) {
  if @knows_module { @start_over() }
}

pub fn Model.save_live_module(edit self) {
  if @knows_module { @redo() }
}

fn Model.start_over(edit self) {
  @victims.clear()
  @redo()
}

fn Model.redo(edit self) {
  @suspects = @broken
  for id in @articles.keys() { @articles[id].answer = none }
}

pub fn Model.save_article(edit self, id: Int, uses: Str) {
  @last_revision += 1
  @articles[id] = ModelArticle { revision: @last_revision, uses }
}

// An article that's no longer chosen loses its result.
pub fn Model.keep_only(edit self, chosen: [Int]) {
  for id in @articles.keys() {
    if not chosen.has(id) { @articles[id].answer = none }
  }
}

pub fn Model.may_start(self, id: Int, rendering: [Int]) -> Bool {
  @suspects.has(id)
    or @articles.all(
      (other, article) => not @suspects.has(other)
        or rendering.has(other)
        or article.answer is not none
    )
}

// `knew_module` is from when the render began.
pub fn Model.record(edit self, id: Int, answer: Answer, knew_module: Bool) {
  if needs_module(id) and answer is not :timeout and not knew_module {
    @knows_module = true
    return
  }

  @articles[id].answer = answer
  match answer {
    :braces => {
      @broken.add(id)
      @victims.add(id)
    }
    :same | :louder | :doubtful => if not @victims.has(id) { @broken.swap_remove(id) }
    :timeout => {}
  }
}

pub fn Model.forget_timeouts(edit self) {
  for id in @articles.keys() {
    if @articles[id].answer is some(:timeout) { @articles[id].answer = none }
  }
}

pub fn Model.users_of(self, letter: Letter) -> List<ModelArticle> {
  @articles.values().filter(article => article.uses.contains(letter.name))
}

pub fn Model.is_represented(self, letter: Letter) -> Bool {
  @users_of(letter).any(article => article.answer is some(answer) and answer is not :timeout)
}

pub fn Model.answered(self, answer: Answer) -> List<Int> {
  @articles.keys().filter(id => @articles[id].answer == answer).sorted()
}

pub fn ModelArticle.calls(self) -> List<Letter> {
  Letter.all.filter(call => @uses.contains(call.name))
}

fn ModelArticle.does(self, letter: Letter, column: Column) -> Bool {
  @calls().any(call => match column {
    :filled => call == letter
    :blank => call.pattern.contains("{letter.name}=")
    :omitted => not call.pattern.contains(letter.name)
  })
}

// What a parameter's row says in one of its columns.
pub fn Model.tester_of(self, letter: Letter, column: Column, chosen: [Int]) -> Text {
  able = chosen.filter(id => @articles[id].does(letter, column))
  for id in able {
    if @articles[id].answer is some(answer) and answer is not :timeout { return "Article {id}" }
  }

  if not @articles.any((_, article) => article.does(letter, column)) { return "no such article" }

  if able.any(id => @articles[id].answer is none) { return "not rendered yet" }
  if not able.is_empty() { return "its comparison was inconclusive" }
  if @articles.any((id, article) => article.does(letter, column) and not @skipped.has(id)) {
    "over the limit on articles"
  } else {
    "every such article is skipped"
  }
}
