// Sample values that several modules' tests share.
import web
import ./board { Board, Job, Page, Templates }
import ./followed { Sighting }
import ./patterns { Pattern }
import ./rendering { Attempt, Rendering }
import ./survey { Article, Survey }

// Each letter of `uses` is a pattern. With none, the article is unread.
pub fn article(id: Int, uses: Str, revision: Int = 1) -> Article {
  used = Set.of(uses.char_list().map(letter => Pattern.direct("|{letter}")))
  Article { id, title: "Article {id}", revision, patterns: used.keys() }
}

// The articles are numbered from 1.
pub fn survey_of(uses: [Str], skip: [Int] = []) -> Survey {
  Survey(List.filled_by(uses.size, at => article(at + 1, uses[at])), titles_of(skip))
}

pub fn titles_of(ids: [Int]) -> List<Text> { ids.map(id => "Article {id}") }

// Each article's patterns are written out with spaces between them, as in "|a|b= |c". A ? is the
// indirect one, and a - is a call with no parameters.
pub fn survey_of_calls(calls: [Str], skip: [Int] = []) -> Survey {
  articles = List.filled_by(calls.size, at => Article {
    ..article(at + 1, ""),
    patterns: Set.of(calls[at].words().map(word => pattern_of(word))).keys(),
  })

  Survey(articles, titles_of(skip))
}

fn pattern_of(word: Str) -> Pattern {
  if word == "?" { :indirect } else { :direct(word.trim_prefix("-")) }
}

pub fn draft(revision: Int) -> Frozen<Templates> { texts("live", "draft {revision}", revision) }

pub fn board_of(uses: [Str], limit: Int = 25) -> Board {
  var state = Board(limit)
  state.set_survey(Frozen.of(survey_of(uses)))
  state.set_templates(draft(1))
  state
}

pub fn texts(live: Str, edited: Str, revision: Int = 1) -> Frozen<Templates> {
  Frozen.of(Templates {
    live: Page { title: "Template:Box", revision: 100, text: live },
    draft: Page { title: "Template:Box/sandbox", revision, text: edited },
  })
}

pub const error_page = `<b class="error">Lua error</b>`

pub const german_timeout = "Die zum Ausführen von Skripten vorgesehene Zeit ist abgelaufen."

pub const omitted_template =
  "<!-- WARNING: template omitted, post-expand include size too large -->"

// What a wiki puts in place of a Lua script that failed.
pub fn script_error(message: Str) -> Text {
  "<strong class='error'><span class='scribunto-error'>{message}</span></strong>"
}

// Ends a job whose live side rendered as "same". If `after` is none, the draft's side timed out.
// Otherwise it used the pages in `used`.
pub fn finish(edit state: Board, job: Job, after: Str?, used: [Text] = [], live_used: [Text] = []) {
  revision = job.article.revision
  attempt: Attempt = if after is some(html) {
    :rendered(Rendering { revision, html, templates: used })
  } else {
    :timed_out
  }

  state.finish(job, :rendered(Rendering { revision, html: "same", templates: live_used }), attempt)
}

pub fn start(edit state: Board) -> Job { state.start_next() else panic("no job is waiting") }

// Starts and ends the next job, and returns its article.
pub fn run_next(edit state: Board, after: Str?, used: [Text] = [], live_used: [Text] = []) -> Int {
  job = start(edit state)
  finish(edit state, job, after, used, live_used)
  job.article.id
}

pub fn see(edit state: Board, title: Text, sighting: Sighting) {
  state.see_followed(Map.of_pairs([(title, sighting)]))
}

// A wiki that gives these replies in turn.
pub fn answering(replies: [Text]) -> web.FakeHttp {
  web.FakeHttp { replies: replies.map(body => web.reply(200, body)) }
}
