# Notes

## Open questions about the spec
None.

## Rules that must always hold
1. Every way that articles use the template is either represented by an article that really was
   compared, or is listed as untested. A pattern is represented only if a compared article's own
   text has a call with it.
2. Both sides of a comparison use the same article revision.
3. Articles that broke under the previous draft are tried first.
4. A timeout never counts as unchanged, and nor does any other render that didn't finish. A page
   that's cut short never counts as changed or unchanged.
5. When the draft changes, work on the old one is canceled, and none of its results is shown as the
   new draft's. Once a poll has seen an edit to a page that only one side uses, no result from
   before that edit is shown as current.
6. Identical differences are shown once, with every article that has them.
7. A missing template breaks a compared article exactly when the draft's side has more links to it
   than the live side.
8. Every parameter that an article fills is shown either with a compared article whose own text
   fills it, or with the reason that there's none.
9. `--once` exits with 0 only if some article was compared, and each touched parameter was compared
   filled, blank and omitted, as far as there are such articles.
10. A skipped article is never picked for the parameters or patterns that it would add.

## Other rules that a user would notice

### Options and the output folder
- A title on the command line that has a colon is taken as it is, so a template whose name has one
  needs its `Template:` prefix.
- Each name in `--focus` and each title in `--skip` is trimmed, after a title's underscores become
  spaces. An empty one is a usage error, and so is a name with `=`. Trimming only removes ASCII
  whitespace, as the wiki's does. Of any other option that's repeated, the last one counts.
- One run at a time may use an output folder. Each starts a new report, and removes older previews.
  A damaged broken.json stops it from starting.

### Reading articles and templates
- Only pages in the main namespace are articles. A call by a redirect's name counts, and so does one
  in a reference. One in a comment, or in a tag such as `<nowiki>`, doesn't. An opening tag ends at
  its first `>`, whatever its attributes hold. No article makes reading slow.
- In a call's name, a no-break or other Unicode space is a space, and direction marks are ignored.
  The name may have a leading colon, an alias for its namespace, or `safesubst:`, `msg:` or `raw:`.
- An article fills a parameter, leaves it blank or omits it if some call in its own text does, so it
  may do all three. Articles with no such call share the pattern "(through another template)". It
  counts in choosing articles, but is always untested, because "its calls can't be read".
- An article whose text the wiki withholds is unread, and is asked for again at each scan. It tests no
  parameter, and is only rendered if it broke.
- A parameter is touched if it's read by a line that occurs more often in one template's text than in
  the other's. Comments are removed first, an unclosed one runs to the end, and each line is trimmed.
  A line *reads* a parameter wherever `{{{` is followed by a name and then `|` or `}}}`. The name is
  trimmed, isn't empty, and has no brace or bar.

### Choosing
- Broken articles count toward `--articles`, but are all chosen even if they exceed it. After them,
  each pick is the unskipped article that adds most to those already chosen, until none adds anything.
  Each measure settles ties in the one before:
  1. Touched parameters newly filled, each weighted by how many articles fill it.
  2. The number of touched parameters newly left blank, plus the number newly omitted.
  3. Other parameters newly filled, weighted likewise. Only those that either text reads count,
     unless neither reads any.
  4. New patterns, each weighted by how many articles have it, and then the lowest page id.
- A rescan only chooses again if an article came, went, was renamed, became read or unread, or had its
  patterns changed, which moving its calls doesn't do.
- An inconclusive article isn't replaced by another. It's tried again each minute, once no other is
  waiting, except with `--once`.
- Titles to skip are matched in the same case against the latest scan, unread articles included. A
  skipped article still counts in every weight and total, and as unread if its text is withheld.
  Passing over it uses up none of `--articles`.

### Comparing
- Both sides are rendered afresh for each comparison.
- A link to a missing template is one whose whole text is a title that either render lists as
  missing. Each counts once on its side, and that name anywhere else doesn't count.
- Two differences are identical if they remove and add the same text, wherever that is, apart from
  line breaks around its outer tags. An added or removed row is shown whole. The text shown around a
  difference is from its first article's live rendering.
- A page is *cut short* if it has any of these signs:
  - Its scripts timed out, going by the wiki's limit report, or by the English or the German message.
  - It has a comment that begins `<!-- WARNING: template omitted` or `<!-- WARNING: argument omitted`.
  - An error message has "Node-count limit exceeded" or "Expansion depth limit exceeded" anywhere in it.
  - A line of its limit report has a used number that's greater than its allowed one.

  Any other script error may be a timeout too, unless it begins "Lua error in". If the draft's page has
  one, the article broke if it has a new fault, and is otherwise inconclusive.

### Polling
- A page is *followed* once both sides of an article have rendered and only one lists it, whether or
  not it exists. It stays followed, and a part stays a part, until the draft's own page changes.
  - It's looked at as soon as it's found, and no render starts meanwhile. One that used it before that
    look, on either side, is done again, and other results are kept. After that, the followed pages
    are looked at as often as the draft, 50 to a request.
  - If that first look fails, results are shown with a warning. They're all redone once the wiki
    answers, which forgives no broken article.
  - If a render and the latest look disagree on whether it exists, the wiki is asked again and the
    article is redone. If they disagree a second time for that article, the render is believed.
  - `--once` looks again after its last render, and starts over if a page was edited. If it could never
    look at them, it warns and exits by its results.
  - While any article is broken, the draft's parts are saved, so an edit between runs makes a new
    draft. The other followed pages aren't saved, and are listed as "Other pages of the live template".
- While a poll is failing, the report keeps its results and warns that they may be out of date. If a
  poll after the first fails, `--once` exits by the results for the draft that it last read, so
  possibly with 0.

### The report
- The summary gives the revision of the draft's own page, even after a part is edited. After the
  patterns it counts the tested parameters out of those that some article fills, then any open and
  any dropped ones, and then any unread articles.
- "No longer read" lists the dropped parameters, with how many articles fill each. It waits for no
  render, and changes no verdict or exit code.
- "Titles to skip that match no article" comes just below "Chosen articles", once the articles have
  been read. It has each such title once, as it was matched, in the order given. It changes neither
  the summary nor the exit code.
- "Parameters" appears once the articles have been read. Touched ones come first, then the most
  filled, then by name. A value with an empty name, as in `|=x`, has the row "(no name)".
- A parameter's row names the earliest chosen of the compared articles that fill it, or else the first
  reason that applies: "no such article", "not rendered yet", "its comparison was inconclusive",
  "every such article is skipped", "over the limit on articles". A touched row does the same under
  "Blank in" and then "Omitted in". A pattern that no chosen article has gets one of the last two,
  unless it's "(through another template)".
