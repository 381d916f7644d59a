// Keeps the survey current, and only fetches the articles that have been edited since last time.
import ./names { Names, Title }
import ./patterns { Pattern }
import ./survey { Article, Revision, Survey }
import ./wiki { Wiki }
import ./wikitext

// `known` has the patterns of each revision that's been read, for a template with these `titles`.
pub type Scanner { titles: List<Title> = [], known: Map<Revision, List<Pattern>> = Map() }

pub fn Scanner.new() -> Scanner { Scanner {} }

// If this fails partway, the next scan doesn't fetch again what this one has read.
pub fn Scanner.scan(edit self, source: Wiki, template: Str) -> Survey {
  titles = source.titles_of(template)
  if titles != @titles {
    @known.clear()
    @titles = titles
  }

  listed = source.articles_using(titles[0].text)
  current = Set.of(listed.map(listing => listing.revision))
  @known.retain((revision, _) => current.has(revision))

  spellings = Names(titles)
  missing = current.keys().filter(revision => not @known.has(revision))
  for batch in missing.chunks(wiki.batch_size) {
    for revision, text in source.texts(batch) {
      @known[revision] = wikitext.patterns_in(text, spellings)
    }
  }

  Survey(listed.map(listing => Article {
    id: listing.id,
    title: listing.title,
    revision: listing.revision,
    patterns: @known.get(listing.revision) else [],
  }))
}
