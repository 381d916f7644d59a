// How all the articles use the template, and which few of them to test.
import ./patterns { Calls, Pattern, Way }
import ./reads { Reads }

pub type PageId = Int
pub type Revision = Int

// One revision of an article, with each of its patterns once.
pub data Article { id: PageId, title: Text, revision: Revision, patterns: List<Pattern> }

// Whether the wiki withheld its text. An article that's been read has at least one pattern.
pub fn Article.is_unread(self) -> Bool { @patterns.is_empty() }

// An article with several calls may treat a parameter in several ways.
pub spec fn Article.does(self, way: Way, name: Text) -> Bool {
  any pattern in @patterns { pattern.does(way, name) }
}

// How many articles have a pattern, and the title of one of them.
pub data Usage { articles: Int, example: Text, has_unskipped_article: Bool = false }

// Every article that uses the template. One that's unread represents no pattern, but can still be
// chosen because it broke. `unread` has the titles of those.
pub type Survey {
  pub readonly skip: Set<Text>,  // the titles to pass over in choosing
  pub readonly articles: Map<PageId, Article> = Map(),
  pub readonly usage: Map<Pattern, Usage> = Map(),
  pub readonly unread: List<Text> = [],
  pub readonly calls: Calls = Calls([]),
  pub readonly unskipped_calls: Calls = Calls([]),
  fill_counts: Map<Text, Int> = Map(),
}
  claim every id, article in @articles { article.id == id }
  // No article has a pattern that the survey overlooks.
  claim every _, article in @articles {
    every pattern in article.patterns { @usage.has(pattern) }
  }
  claim every _, article in @articles {
    if article.is_unread() { @unread.has(article.title) }
  }
  claim @unread.size == @articles.values().count(article => article.is_unread())
  // Nor does it overlook or invent anything that an article does with a parameter.
  claim every way: Way {
    every name: Text {
      @calls.do(way, name) == any _, article in @articles { article.does(way, name) }
    }
  }
  claim every way: Way {
    every name: Text {
      @unskipped_calls.do(way, name)
        == any _, article in @articles { article.does(way, name) and not @skip.has(article.title) }
    }
  }
  claim every pattern, usage in @usage {
    usage.has_unskipped_article == any _, article in @articles {
      article.patterns.has(pattern) and not @skip.has(article.title)
    }
  }
  claim every name: Text {
    (@fill_counts.get(name) else 0)
      == @articles.values().count(article => article.does(:fill, name))
  }

pub fn Survey.new(articles: [Article], skip: [Text] = []) -> Survey {
  claim every article in articles { result.articles.has(article.id) }
  claim every _, article in result.articles { articles.has(article) }
  claim every title: Text { result.skip.has(title) == skip.has(title) }

  var survey = Survey { skip: Set.of(skip) }
  for article in articles { survey.add(article) }
  survey
}

fn Survey.add(edit self, article: Article) {
  if @articles.has(article.id) { return }
  is_skipped = @skips(article)
  if article.is_unread() { @unread.push(article.title) }
  count_patterns(edit @usage, article, is_skipped)

  own = Calls(article.patterns)
  prove every name: Text { own.filled.has(name) == article.does(:fill, name) }
  count_each(edit @fill_counts, own.filled)
  @calls.add(own)
  if not is_skipped { @unskipped_calls.add(own) }
  @articles[article.id] = article
}

fn count_patterns(edit usages: Map<Pattern, Usage>, article: Article, is_skipped: Bool) {
  claim every pattern: Pattern {
    usages.has(pattern) == ((old usages).has(pattern) or article.patterns.has(pattern))
  }

  claim every pattern, usage in usages {
    usage.has_unskipped_article
      == (((old usages).get(pattern)?.has_unskipped_article else false)
        or (article.patterns.has(pattern) and not is_skipped))
  }

  for pattern in article.patterns {
    edit usage = usages.get_or_insert(pattern, Usage { articles: 0, example: article.title })
    usage.articles += 1
    if not is_skipped { usage.has_unskipped_article = true }
  }
}

fn count_each(edit counts: Map<Text, Int>, names: Set<Text>) {
  claim every name: Text {
    (counts.get(name) else 0)
      == ((old counts).get(name) else 0) + if names.has(name) { 1 } else { 0 }
  }

  for name in names { counts.get_or_insert(name, 0) += 1 }
}

pub fn Survey.articles_filling(self, name: Text) -> Int {
  claim result == @articles.values().count(article => article.does(:fill, name))

  @fill_counts.get(name) else 0
}

pub fn Survey.skips(self, article: Article) -> Bool { @skip.has(article.title) }

// No article came, went, was renamed, became read or unread, or had its patterns changed. The order
// of the wiki's list doesn't count, and nor does that of an article's calls.
pub spec fn Survey.has_same_uses(self, other: Survey) -> Bool {
  @skip == other.skip
    and (every id, _ in other.articles { @articles.has(id) })
    and every id, ours in @articles {
      other.articles.get(id) is some(theirs)
        and ours.title == theirs.title
        and every pattern: Pattern { ours.patterns.has(pattern) == theirs.patterns.has(pattern) }
    }
}

pub fn Survey.differs_only_in_revisions(self, other: Survey) -> Bool {
  claim result == @has_same_uses(other)

  @skip == other.skip
    and other.articles.all((id, _) => @articles.has(id))
    and @articles.all(
      (id, ours) => other.articles.get(id) is some(theirs)
        and ours.title == theirs.title
        and Set.of(ours.patterns) == Set.of(theirs.patterns)
    )
}

// The titles to skip that no article has, in the order given.
pub fn Survey.unmatched_titles(self) -> List<Text> {
  claim every title: Text {
    result.has(title)
      == (@skip.has(title) and every _, article in @articles { article.title != title })
  }

  claim result.all_distinct(title => title)

  var matched = Set<Text>()
  for _, article in @articles {
    invariant every title: Text {
      matched.has(title)
        == (@skip.has(title)
          and any id, seen in @articles { not _rest.has(id) and seen.title == title })
    }

    if @skips(article) { matched.add(article.title) }
  }

  @skip.keys().filter(title => not matched.has(title))
}

// Returns the articles to test, in the order to try them. Those in `first` lead, and are chosen
// even if they're skipped or exceed the limit.
pub fn Survey.choose(self, first: [PageId], limit: Int, reads: Reads) -> List<Article> {
  claim every article in result { @articles.get(article.id) == article }
  claim result.all_distinct(article => article.id)
  claim every id in first {
    if @articles.has(id) { result.has(@articles[id]) }
  }

  claim every article in result { first.has(article.id) or not @skip.has(article.title) }
  claim every later in 0..result.size {
    every earlier in 0..later {
      if first.has(result[later].id) { first.has(result[earlier].id) }
    }
  }

  var chosen = List<Article>()
  for id in first {
    invariant every earlier in chosen {
      @articles.get(earlier.id) == earlier and first.has(earlier.id)
    }

    invariant chosen.all_distinct(earlier => earlier.id)

    if @articles.get(id) is some(article) { chosen.push_unique(article) }
  }

  others = @representatives(chosen, limit - chosen.size, reads)
  chosen + others.filter(article => not first.has(article.id))
}

// What an article would add to those that are chosen. Each measure settles ties in the one before.
type Gain {
  touched_filled: Int = 0,
  touched_blank_or_omitted: Int = 0,
  others_filled: Int = 0,
  patterns: Int = 0,
}

Gain is Ordered

// `gain` is what the article would have added when it was last looked at.
type Candidate { id: PageId, gain: Gain }

fn is_better(a: Candidate, b: Candidate) -> Bool {
  a.gain > b.gain or (a.gain == b.gain and a.id < b.id)
}

spec fn Survey.are_unskipped(self, candidates: [Candidate]) -> Bool {
  every candidate in candidates {
    @articles.get(candidate.id) is some(article) and not @skips(article)
  }
}

// What the chosen articles have between them.
type Covered {
  patterns: Set<Pattern> = Set(),
  filled: Set<Text> = Set(),
  never_blank: Set<Text>,    // of the touched parameters
  never_omitted: Set<Text>,  // likewise
}

fn Covered.add(edit self, article: Article) {
  own = Calls(article.patterns)
  @patterns.extend(article.patterns)
  @filled.add_all(own.filled)
  @never_blank.retain(name => not own.do(:leave_blank, name))
  @never_omitted.retain(name => not own.do(:omit, name))
}

// Repeatedly picks the article that adds most, until none adds anything or there's no room. A gain
// can only fall, so only the leading candidate's is worked out again.
fn Survey.representatives(self, already: [Article], room: Int, reads: Reads) -> List<Article> {
  claim every article in result { @articles.get(article.id) == article }
  claim result.all_distinct(article => article.id)
  claim every article in result { not @skip.has(article.title) }

  var covered = Covered { never_blank: reads.touched, never_omitted: reads.touched }
  for article in already { covered.add(article) }

  var candidates = Heap<Candidate>(), picked = List<Article>()
  for id, article in @articles {
    invariant @are_unskipped(candidates.unordered())

    if @skips(article) { continue }
    candidates.push(Candidate { id, gain: @gain(article, covered, reads) }, is_better)
  }

  while picked.size < room and candidates.pop(is_better) is some(best) and best.gain != (Gain {}) {
    invariant @are_unskipped(candidates.unordered())
    invariant every earlier in picked {
      @articles.get(earlier.id) == earlier
        and not @skips(earlier)
        and every pattern in earlier.patterns { covered.patterns.has(pattern) }
    }

    article = @articles[best.id]
    gain = @gain(article, covered, reads)
    if gain != best.gain {
      candidates.push(Candidate { id: best.id, gain }, is_better)
    } else {
      covered.add(article)
      picked.push(article)
    }
  }

  picked
}

fn Survey.gain(self, article: Article, covered: Covered, reads: Reads) -> Gain {
  claim if every pattern in article.patterns { covered.patterns.has(pattern) } { result == Gain {} }

  // A pattern that's covered can't do anything new with a parameter.
  fresh = article.patterns.filter(pattern => not covered.patterns.has(pattern))
  if fresh.is_empty() { return Gain {} }

  own = Calls(fresh)
  newly_blank = own.blank.count(name => covered.never_blank.has(name))
  var gain = Gain {
    touched_blank_or_omitted: newly_blank + own.count_omitted(covered.never_omitted),
    patterns: fresh.sum(pattern => @usage[pattern].articles),
  }

  for name in own.filled {
    if covered.filled.has(name) { continue }
    if reads.touched.has(name) {
      gain.touched_filled += @articles_filling(name)
    } else if reads.may_use(name) {
      gain.others_filled += @articles_filling(name)
    }
  }

  gain
}
