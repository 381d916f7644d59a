// Reads templates and articles from a wiki, through MediaWiki's Action API.
import error
import json { Json }
import web
import ./api
import ./board { Page, Templates }
import ./followed { Sighting }
import ./names { Title }
import ./survey { PageId, Revision }

// The most pages or revisions that the API gives in answer to one request.
pub const batch_size = 50

pub type Wiki { client: web.Client }

pub fn Wiki.new(url: Url) -> Wiki { Wiki { client: api.client(url, 30s) } }

data Reply {
  error: api.Refusal?,
  batchcomplete: Bool = false,
  resume: Map<Text, json.RawJson>?,
  query: Query = Query {},
}

Reply is Json { resume as "continue" }

data Query {
  pages: List<PageInfo> = [],
  namespacealiases: List<Alias> = [],
  normalized: List<Respelling> = [],
}

// A title as it was asked for, and as the answer has it.
data Respelling { from: Text, to: Text }

// Another prefix for the namespace `id`, as TM is for Template on the English Wikipedia.
data Alias { id: Int, alias: Text }

// Which of these fields are there depends on the question, and on whether the page exists.
data PageInfo {
  title: Text,
  ns: Int = 0,
  missing: Bool = false,
  invalid: Bool = false,  // No page can have this title.
  pageid: PageId?,
  lastrevid: Revision?,
  redirects: List<PageInfo> = [],
  revisions: List<RevisionInfo> = [],
}

data RevisionInfo { revid: Revision, slots: Slots? }
data Slots { main: Slot }
data Slot { content: Text? }  // A revision that's been hidden has none.

// Returns all the parts of a query's answer, put together.
fn Wiki.query(self, question: [(Str, Str)]) -> Query {
  // It only succeeds once the wiki says that there's no more, and no part's pages are left out.
  claim if succeeds {
    last Wiki.query_part returned end and end.resume is none and end.batchcomplete
  }

  claim if succeeds {
    every Wiki.query_part(_, _, _) returned each_part {
      every page in each_part.query.pages { result.pages.has(page) }
    }
  }

  var whole = Query {}, resume = Map<Text, Text>(), asked = Set<List<Text>>()
  loop {
    reply = @query_part(question, resume)
    whole.pages.extend(reply.query.pages)
    whole.namespacealiases.extend(reply.query.namespacealiases)
    whole.normalized.extend(reply.query.normalized)
    next = reply.resume else {
      if not reply.batchcomplete { fail error.other("the wiki's answer isn't complete") }
      return whole
    }

    resume = Map.of_pairs(next.map((name, value) => (copy name, api.text_of(value))))
    if not asked.add(resume.values()) { fail error.other("the wiki's answer never ends") }
  }
}

// `resume` is what the previous part said to go on from.
fn Wiki.query_part(self, question: [(Str, Str)], resume: Map<Text, Text>) -> Reply {
  var fields: List<(Str, Str)> = [("action", "query")]
  fields.extend(question)
  for name, value in resume { fields.push((name, value)) }
  reply = api.call(@client, fields).require_success(web.Request {}).parse_json<Reply>()
  if reply.error is some(refusal) { fail error.other("the wiki refused: {refusal.code}") }
  reply
}

const with_text: [(Str, Str)] = [
  ("prop", "revisions"),
  ("rvprop", "ids|content"),
  ("rvslots", "main"),
]

// Returns the latest revision of a page, or of the page that it redirects to.
fn Wiki.page(self, title: Str) -> Page {
  for page in @query(with_text + [("titles", title), ("redirects", "1")]).pages {
    if page.revisions.first() is some(latest) and latest.slots?.main.content is some(text) {
      return Page { title: page.title, revision: latest.revid, text }
    }
  }

  fail error.other("the wiki has no page {title}")
}

// The draft is the template's /sandbox unless another page is named.
pub fn Wiki.templates(self, template: Str, draft: Str?) -> Templates {
  live = @page(template)
  Templates { draft: @page(draft else "{live.title}/sandbox"), live }
}

// Redirects aren't followed, since a render lists a redirect as well as its target, and either can
// be edited.
pub fn Wiki.look_at(self, titles: [Text]) -> Map<Text, Sighting> {
  require titles.size <= batch_size

  wanted = titles.join("|")
  answer = @query([("prop", "revisions"), ("rvprop", "ids"), ("titles", wanted)])
  Map.of(titles, title => (copy title, answer.sighting_of(title)))
}

// An answer that came in several parts can have a page more than once.
fn Query.sighting_of(self, asked: Str) -> Sighting {
  title = @normalized.first_where(spelling => spelling.from == asked)?.to else asked
  for page in @pages {
    if page.title != title { continue }
    if page.missing or page.invalid { return :missing }
    if page.revisions.first() is some(latest) { return :at(latest.revid) }
  }

  :unanswered
}

// Returns the template's own title, and then the others that lead to it: those of its redirects,
// and each title under its namespace's aliases.
pub fn Wiki.titles_of(self, template: Str) -> List<Title> {
  claim if succeeds { result.size > 0 }

  answer = @query([
    ("meta", "siteinfo"),
    ("siprop", "namespacealiases"),
    ("prop", "redirects"),
    ("rdlimit", "max"),
    ("titles", template),
    ("redirects", "1"),
  ])

  var titles = List<Title>()
  for page in answer.pages {
    if page.pageid is none { continue }
    for named in [page] + page.redirects {
      titles.push_unique(Title { text: named.title, namespace: named.ns })
      bare = named.title.cut(':').1 else continue
      for other in answer.namespacealiases.filter(other => other.id == named.ns) {
        titles.push_unique(Title { text: "{other.alias}:{bare}", namespace: named.ns })
      }
    }
  }

  if titles.is_empty() { fail error.other("the wiki has no page {template}") }
  titles
}

pub data Listing { id: PageId, title: Text, revision: Revision }

// Returns every article that uses the template, directly or not, with its latest revision.
pub fn Wiki.articles_using(self, template: Str) -> List<Listing> {
  claim if succeeds {
    last Wiki.query returned answer
      and result.size == answer.pages.size
      and every at, page in answer.pages {
        page.pageid == result[at].id
          and page.lastrevid == result[at].revision
          and page.title == result[at].title
      }
  }

  listed = @query([
    ("generator", "embeddedin"),
    ("geititle", template),
    ("geinamespace", "0"),
    ("geilimit", "max"),
    ("prop", "info"),
  ])
  listed.pages.map(page => {
    (some(id), some(revision)) = (page.pageid, page.lastrevid)
      else fail error.other("the wiki listed {page.title} with no revision")
    Listing { id, title: page.title, revision }
  })
}

// Leaves out any revision that has been deleted or hidden.
pub fn Wiki.texts(self, revisions: [Revision]) -> Map<Revision, Text> {
  require revisions.size <= batch_size

  wanted = revisions.map(revision => "{revision}").join("|")
  var texts = Map<Revision, Text>()
  for page in @query(with_text + [("revids", wanted)]).pages {
    for revision in page.revisions {
      if revision.slots?.main.content is some(text) { texts[revision.revid] = text }
    }
  }

  texts
}
