// Keeps the survey current, and only fetches the articles that have been edited since last time.
import ./names { Names, Title }
import ./patterns { Pattern }
import ./survey { Article, Revision, Survey }
import ./wiki { Listing, Wiki }
import ./wikitext

// `known` has the patterns of each revision that's been read, for a template with these `titles`.
pub type Scanner { titles: List<Title> = [], known: Map<Revision, List<Pattern>> = Map() }
  claim every _, patterns in @known { patterns.size >= 1 }

pub fn Scanner.new() -> Scanner { Scanner {} }

// If this fails partway, the next scan doesn't fetch again what this one has read.
pub fn Scanner.scan(edit self, source: Wiki, template: Str, skip: [Text] = []) -> Survey {
  // A survey has exactly the articles that the wiki listed, each at a revision that it listed.
  claim if succeeds { Wiki.articles_using returned _ }
  claim if succeeds {
    every Wiki.articles_using(_, _) returned listings {
      (every listing in listings { result.articles.has(listing.id) })
        and every id, article in result.articles {
          listings.has(Listing { id, title: article.title, revision: article.revision })
        }
    }
  }

  // Each has the patterns that were read from that revision, or else it's listed as unread.
  claim if succeeds {
    every _, article in result.articles {
      if @known.get(article.revision) is some(patterns) {
        article.patterns == patterns and not article.is_unread()
      } else {
        article.is_unread() and result.unread.has(article.title)
      }
    }
  }

  claim if succeeds {
    every title: Text { result.skip.has(title) == skip.has(title) }
  }

  titles = source.titles_of(template)
  if titles != @titles {
    @known.clear()
    @titles = titles
  }

  listed = source.articles_using(titles[0].text)
  current = Set.of(listed.map(listing => listing.revision))
  @known.retain((revision, _) => current.has(revision))

  spellings = Names(titles)
  missing = current.keys().filter(revision => not @known.has(revision))
  for batch in missing.chunks(wiki.batch_size) {
    for revision, text in source.texts(batch) {
      @known[revision] = wikitext.patterns_in(text, spellings)
    }
  }

  articles = listed.map(listing => Article {
    id: listing.id,
    title: listing.title,
    revision: listing.revision,
    patterns: @known.get(listing.revision) else [],
  })

  Survey(articles, skip)
}
