// What the wiki and the rendering service share: how MediaWiki's Action API is called.
import json { Json }
import web

// The API reports most failures with this, in a response whose status is 200.
pub data Refusal is Json { code: Text, info: Text = "" }

// The API writes some values as strings in one answer, and as numbers in another.
pub fn text_of(value: json.RawJson) -> Text {
  json.try_decode<Text>(value.text()) else value.text()
}

// MediaWiki stops filling a response at about 12 MB, which JSON's escapes can multiply.
const max_response_bytes = 128 << 20

// `time_limit` covers a call and its retries.
pub fn client(url: Url, time_limit: Duration) -> web.Client {
  web.Client {
    site: web.site(url),
    timeout: time_limit,
    retry: web.Retry { max_attempts: 3, statuses: [429, 502, 503], first_delay: 1s, time_limit },
    headers: [("user-agent", "TemplateDraftPreviewer/1.0")],
  }
}

// Nothing that's asked changes the wiki. It's a POST because a template is too long for a URL.
pub fn call(service: web.Client, fields: [(Str, Str)]) -> web.SendResult {
  form = web.form(fields + [("format", "json"), ("formatversion", "2")])
  service.send("/", web.Request {
    method: "POST",
    body: :form(form),
    effect: :reads,
    decompress: true,
    max_body: max_response_bytes,
  })
}
