// Asks the rendering service for an article with a given text in place of the template's.
import json { Json }
import tasks
import web
import ./api
import ./board { Job }
import ./rendering { Attempt, Rendering }
import ./survey { Revision }
import ./unfinished { Limit }

pub type Renderer { client: web.Client }

pub fn Renderer.new(url: Url, time_limit: Duration) -> Renderer {
  Renderer { client: api.client(url, time_limit) }
}

// Returns the article with the live template, and with the draft.
//
// The live side isn't cached from one draft to the next, and it goes the same way as the draft's.
// Otherwise a change to the date or to some other template would look like the draft's doing.
pub fn Renderer.render_both(self, job: Job) -> (Attempt, Attempt) {
  // Both sides ask for the job's revision, and their answers aren't swapped.
  claim before Renderer.render(_, revision, template, _) {
    revision == job.article.revision and template == job.templates.live.title
  }

  claim any Renderer.render(_, _, _, text) returned attempt {
    text == job.templates.live.text and attempt == result.0
  }

  claim any Renderer.render(_, _, _, text) returned attempt {
    text == job.templates.draft.text and attempt == result.1
  }

  live = job.templates.live
  tasks.all(
    () => @render(job.article.revision, live.title, live.text),
    () => @render(job.article.revision, live.title, job.templates.draft.text),
  )
}

fn Renderer.render(self, revision: Revision, template: Str, text: Str) -> Attempt {
  // A page only ever comes from a response to this call.
  claim last api.call returned answer and result == attempt_from(answer)

  attempt_from(api.call(@client, [
    ("action", "parse"),
    ("oldid", "{revision}"),
    ("prop", "text|revid|templates|limitreportdata"),
    ("templatesandboxtitle", template),
    ("templatesandboxtext", text),
    ("disablelimitreport", "1"),  // In the HTML, its timings would differ every time.
    ("disableeditsection", "1"),
  ]))
}

data Reply is Json { error: api.Refusal?, warnings: json.RawJson?, parse: Parsed? }

data Parsed {
  revid: Revision,
  text: Text,
  templates: List<Included> = [],
  limitreportdata: List<Measure> = [],
}

data Included { title: Text, exists: Bool = true }

// A line of the limit report. What its values are depends on its name.
data Measure { name: Text, used: json.RawJson?, allowed: json.RawJson? }

Measure is Json {
  used as "0"
  allowed as "1"
}

// Only a line with two numbers is a limit.
fn Measure.limit(self) -> Limit? {
  Limit { used: try number(@used), allowed: try number(@allowed), name: @name }
}

fn number(value: json.RawJson?) -> F64? { api.text_of(try value).to_float() }

fn attempt_from(answer: web.SendResult) -> Attempt {
  // A page only ever comes from a response that arrived with status 200.
  claim if result is :rendered(_) { answer is :response(response) and response.status == 200 }

  if answer is :timed_out or answer.status() is some(408 | 504) { return :timed_out }
  :response(response) =
    answer else return :failed("the service didn't respond: {answer.describe()}")
  if response.status != 200 {
    return :failed("the service responded with {response.status}")
  }

  reply = response.parse_json<Reply>() catch _ {
    return :failed("the service's answer was unreadable")
  }

  if reply.error is some(refusal) {
    return :failed("the service refused: {refusal.code}: {refusal.info}")
  }

  // A wiki that lacks the extension only warns, and renders the live template on both sides.
  if reply.warnings is some(warnings) and warnings.text().contains("templatesandbox") {
    return :failed("the service can't substitute a template, which needs TemplateSandbox")
  }

  page = reply.parse else return :failed("the service's answer had no page")
  missing_templates = page.templates.filter(used => not used.exists).map(used => copy used.title)
  limits = page.limitreportdata.filter_map(measure => measure.limit())
  :rendered(Rendering {
    revision: page.revid,
    html: page.text,
    templates: page.templates.map(used => copy used.title),
    missing_templates,
    is_out_of_script_time: unfinished.is_out_of_script_time(limits),
    exceeded_limit: unfinished.exceeded_limit(limits),
  })
}
