// previewer TEMPLATE --wiki URL --out FOLDER [OPTIONS]
//
// Keeps a report on a template's draft current, until it's stopped.
import cli
import error
import io
import settings
import sockets
import ./board { Board }
import ./folder
import ./parameters
import ./previewer
import ./renderer { Renderer }
import ./wiki { Wiki }

// Keeps before-and-after previews of a wiki template's draft current.
data Options {
  template: Title,         // such as "Infobox river". If it has no colon, Template: is added
  wiki: cli.Setting,       // the address of the wiki's api.php
  out: cli.File,           // where to keep report.html and the previews
  draft: Title?,           // the draft's page, if it isn't the template's /sandbox
  renderer: cli.Setting?,  // the api.php that renders, if it isn't the wiki's
  articles: Count = 25,    // the most articles to preview
  focus: List<Focus>,      // more parameters to count as touched, such as "length|mouth"
  skip: List<Skip>,        // articles not to choose unless they broke, such as "Blue Nile|Congo"
  jobs: Jobs = 2,          // how many articles to render at once, with two requests each
  timeout: Interval = 1m,  // the time limit for a render
  poll: Interval = 5s,     // how often to look at the template's and the draft's pages
  rescan: Interval = 2m,   // how often to look for edited articles
  once: Bool,              // stop when the report is complete
}

Options is cli.Cli {
  template as "TEMPLATE"
  wiki as "--wiki URL"
  out as "--out FOLDER"
  draft as "--draft TITLE"
  renderer as "--renderer URL"
  focus as "--focus NAMES"
  skip as "--skip TITLES"
}

// The API would take a | as the start of a second title.
type Title = Text where not it.is_blank() and not it.contains("|"), "must be one page's title"

type Focus = Text
  where not names_in(it).has("") and not it.contains("="), "can't have an empty name or an ="

type Skip = Text where not titles_in(it).has(""), "can't have an empty title"

type Count = Int where it >= 1
type Jobs = Int where 1 <= it <= 256
type Interval = Duration where it > 0s, "must be longer than 0s"

table Exit   | code: u8 {
  passed     | 0
  broke      | 1
  cannot_run | 2
  incomplete | 3
}

spec fn has_broken_article(state: Board) -> Bool {
  any entry in state.entries {
    entry.progress is :done(outcome)
      and outcome.value is :compared(pair)
      and pair.new_faults.size > 0
  }
}

// This is false if no article was compared, if one timed out, is still to be rendered or couldn't
// be read, or if a touched parameter is open.
spec fn has_passed(state: Board) -> Bool {
  state.templates is not none
    and state.is_surveyed
    and (any entry in state.entries { entry.comparison() is not none })
    and (every _, article in state.survey.articles { not article.is_unread() })
    and every entry in state.entries { entry.verdict() is some(:changed | :unchanged) }
    and parameters.are_touched_tested(state)
}

fn exit_for(state: Board) -> Exit {
  claim (result.code == 0) == has_passed(state)
  claim (result.code == 1) == has_broken_article(state)
  claim result.code is 0 | 1 | 3

  if state.count(:broke) > 0 { return :broke }
  is_complete = state.is_settled()
    and not state.entries.is_empty()
    and state.count(:inconclusive) == 0
    and state.survey.unread.is_empty()
    and not parameters.has_open(state)
  if is_complete { :passed } else { :incomplete }
}

fn full_title(title: Str) -> Text {
  if title.contains(":") { title } else { "Template:{title}" }
}

fn names_in(option: Str) -> List<Text> { option.split('|').map(name => copy name.trim()) }

fn titles_in(skip: Str) -> List<Text> { names_in(skip.replace("_", " ")) }

fn run(options: Options) -> Exit {
  claim if succeeds {
    last previewer.run returned state and result == exit_for(state)
  }

  wiki_url = settings.parse_url(options.wiki.setting())
    else fail error.other("--wiki must be an http or https URL")
  renderer_url = if options.renderer is some(given) {
    settings.parse_url(given.setting())
      else fail error.other("--renderer must be an http or https URL")
  } else {
    wiki_url
  }

  plan = previewer.Plan {
    template: full_title(options.template),
    draft: options.draft.map(title => full_title(title)),
    article_limit: options.articles,
    focus: options.focus.flat_map(names => names_in(names)),
    skip: options.skip.flat_map(titles => titles_in(titles)),
    jobs: options.jobs,
    poll: options.poll,
    rescan: options.rescan,
    is_once: options.once,
  }

  source = Wiki(wiki_url)
  service = Renderer(renderer_url, options.timeout)
  exit_for(previewer.run(plan, source, service, folder.open(options.out.path(), wiki_url)))
}

pub fn main() -> u8 {
  // A run's answer is the exit code, and no failure is passed off as an answer.
  claim every run(_) returned exit { result == exit.code }
  claim if run failed _ { result == 2 }
  claim if result == 1 { run returned :broke }

  options = cli.read<Options>("previewer") catch e { return cli.report(e) }
  (code, received) = sockets.until_signal([:int, :term, :hup], 10s, () => {
    run(options).code catch e { io.report(Exit.cannot_run.code, "previewer: {e}") }
  })

  if received is some(signal) { Signals.exit_with_signal(signal) }
  code
}
