// Every sign that the wiki didn't finish a page. A wiki that reaches one of its limits still
// responds with a page, and two such pages can be equal whatever the draft does.
//
// A sign is either an error message in the page, or a *silent* one that readers don't see: a line
// of the limit report, or a comment in the HTML.
import ./faults
import ./rendering { Rendering }

// Says why the live template's page can't be compared with. The first sign here wins.
pub fn live_reason(page: Rendering) -> Text? {
  if silent_sign(page) is some(why) { return "with the live template, {why}" }
  messages = faults.in_html(page.html)
  if messages.any(message => is_script_timeout(message)) {
    return "with the live template, the page's scripts timed out"
  }

  limit_error = try messages.first_where(message => is_limit_error(message))
  "with the live template, the page says: {limit_error}"
}

// Says why the draft's page can't pass, though the live one was finished and the draft has no new
// fault. A known timeout or a limit error isn't looked for, since it would have been a new fault.
pub fn draft_reason(page: Rendering) -> Text? {
  if silent_sign(page) is some(why) { return "with the draft, {why}" }
  if may_have_timed_out(page.html) { return "the page has a script error, which may be a timeout" }
  none
}

// What the claims mean by "cut short". They deal with a script's error messages separately.
pub spec fn is_cut_short(page: Rendering) -> Bool {
  page.is_out_of_script_time
    or page.exceeded_limit is not none
    or page.html.contains(template_omitted)
    or page.html.contains(argument_omitted)
    or faults.in_html(page.html).any(fault => is_limit_error(fault))
}

// ## Silent signs

// A wiki writes these in English, whatever its language.
const template_omitted = "<!-- WARNING: template omitted"
const argument_omitted = "<!-- WARNING: argument omitted"

// Puts the first silent sign into words.
pub fn silent_sign(page: Rendering) -> Text? {
  html = page.html
  if page.is_out_of_script_time { return "the page's scripts ran out of time" }
  if html.contains(template_omitted) { return "the page is too large to expand all its templates" }
  if html.contains(argument_omitted) { return "the page is too large to expand all its arguments" }
  page.exceeded_limit.map(name => "the page is over the wiki's limit {name}")
}

// A line of the wiki's limit report.
pub data Limit { name: Text, used: F64, allowed: F64 }

// A page may use all that a limit allows, and still be finished.
pub fn exceeded_limit(limits: [Limit]) -> Text? {
  limits.first_where(limit => limit.used > limit.allowed)?.name
}

// Script time is the exception. Scripts are stopped as soon as it's used up, so the report can show
// exactly what's allowed, which `exceeded_limit` would miss. This finds a timeout in any language,
// and even if a template hides the error.
pub fn is_out_of_script_time(limits: [Limit]) -> Bool {
  limits.any(
    limit => limit.name == "scribunto-limitreport-timeusage" and limit.used >= limit.allowed
  )
}

// ## Error messages

// A wiki words this in its own language, so there are many more.
const known_timeouts: List<Text> = [
  "The time allocated for running scripts has expired",
  "Die zum Ausführen von Skripten vorgesehene Zeit ist abgelaufen",
]

const limit_errors: List<Text> = ["Node-count limit exceeded", "Expansion depth limit exceeded"]

pub fn is_script_timeout(message: Str) -> Bool {
  known_timeouts.any(words => message.contains(words))
}

// The wiki shows such a message in place of what it gave up on, which may be inside another error.
fn is_limit_error(message: Str) -> Bool { limit_errors.any(words => message.contains(words)) }

// Only its words tell a timeout from a script's other errors. So any of them may be one, unless it
// says in English which line of the script it came from.
pub fn may_have_timed_out(html: Str) -> Bool {
  faults.any_script_error(
    html,
    message => is_script_timeout(message) or not message.starts_with("Lua error in "),
  )
}
