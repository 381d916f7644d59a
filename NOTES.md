# Notes

## Open questions about the spec
None.

## Rules that must always hold
1. Every way that articles use the template is either represented by an article that really was
   compared, or is listed as untested. A pattern is represented only if a compared article's own
   text has a call with it.
2. Both sides of a comparison use the same article revision.
3. Articles that broke under the previous draft are tried first.
4. A timeout never counts as unchanged, and nor does any other render that didn't finish. A page
   that's cut short never counts as changed or unchanged.
5. When the draft changes, work on the old one is canceled, and none of its results is shown as the
   new draft's. Once a poll has seen an edit to a page that only one side uses, no result from
   before that edit is shown as current.
6. Identical differences are shown once, with every article that has them.
7. A missing template breaks a compared article exactly when the draft's side has more links to it
   than the live side.
8. Every parameter that an article fills is shown either with a compared article whose own text
   fills it, or with the reason that there's none.
9. `--once` exits with 0 only if some article was compared, and each touched parameter was compared
   filled, blank and omitted, as far as there are such articles.
10. A skipped article is never picked for the parameters or patterns that it would add.

## Other rules that a user would notice
- The wiki and the rendering service speak MediaWiki's Action API, with the TemplateSandbox
  extension, and the draft is a page on the wiki.
- Up to 25 articles are chosen, unless `--articles` says otherwise.
- A filled, a blank and an absent parameter each make a different pattern.
- A title on the command line that has a colon is taken as it is, so a template whose name has one
  needs its `Template:` prefix.
- Only pages in the main namespace are articles. A call by a redirect's name counts, and so does one
  in a reference. One in a comment, or in a tag such as `<nowiki>`, doesn't.
- An opening tag ends at its first `>`, whatever its attributes hold. No article makes reading slow.
- In a call's name, a no-break or other Unicode space is a space, and direction marks are ignored.
  The name may have a leading colon, an alias for its namespace, or `safesubst:`, `msg:` or `raw:`.
- Articles with no call in their own text share the pattern "(through another template)". It counts
  in choosing articles, but is always listed as untested, because "its calls can't be read".
- An article whose text the wiki withholds is listed as unread, and is asked for again at each scan.
  It's only rendered if it broke, and then it goes first like any other.
- An article *fills* a parameter if some call in its own text gives it a value that isn't blank. It
  *leaves it blank* if some such call gives it a blank value, and *omits* it if some such call doesn't
  give it at all. It may do all three. Indirect and unread articles do none.
- The live text and the draft's are taken without their comments, and each line is trimmed. An
  unclosed comment runs to the end. A line *reads* a parameter wherever `{{{` is followed by a name
  and then `|` or `}}}`. The name is trimmed, isn't empty, and has no brace or bar.
- A parameter is *touched* if it's read by a line that occurs more often in one text than in the
  other, or if `--focus` names it. Those names are trimmed, and an empty one or one with `=` is a
  usage error. Trimming only removes ASCII whitespace, as the wiki's does.
- A parameter is *dropped* if some article fills it, and the live text reads it but the draft's
  doesn't. It's *tested* if a compared article fills it. A touched one is *open* while some article
  fills it, leaves it blank or omits it, and no compared one does the same.
- An article is *skipped* while its title in the latest scan is exactly one that `--skip` gives, in
  the same case. In those an underscore is a space, and each is then trimmed as `--focus` names are.
  An empty one is a usage error. They hold under all of a run's drafts, and aren't saved.
- Every `--skip` counts, and every `--focus`, as if they were joined by bars in the order given. A bad
  name in any of them is a usage error. Of any other option, the last one counts.
- A skipped article still counts in every weight and total, and as unread if its text is withheld.
  Passing over it uses up none of `--articles`.
- After the broken articles, skipped or not, each pick is the unskipped one that adds most to those
  already chosen, until none adds anything. Each measure settles ties in the one before:
  1. Touched parameters newly filled, each weighted by how many articles fill it.
  2. The number of touched parameters newly left blank, plus the number newly omitted.
  3. Other parameters newly filled, weighted likewise. Only those that either text reads count,
     unless neither reads any.
  4. New patterns, each weighted by how many articles have it, and then the lowest page id.
- The choice is made again when either text changes. A rescan leaves it and its order alone, unless an
  article came, went, was renamed, became read or unread, or had its patterns changed, which moving
  its calls doesn't do. A chosen article that was edited is still rendered again. An inconclusive
  article isn't replaced by another with its patterns or parameters.
- "Titles to skip that match no article" comes just below "Chosen articles", once the articles have
  been read. It has each such title once, as it was matched, in the order given. An unread article
  is a match. The list changes neither the summary nor the exit code.
- "No longer read" lists the dropped parameters, with how many articles fill each. It waits for no
  render, and changes no verdict or exit code.
- "Parameters" has a row for each filled or touched parameter: touched ones first, then the most
  filled, then by name. It appears once the articles have been read. A value with an empty name, as
  in `|=x`, has the row "(no name)".
- A row names the earliest chosen of the compared articles that fill it, or else the first reason
  that applies: "no such article", "not rendered yet", "its comparison was inconclusive", "every
  such article is skipped", "over the limit on articles". A touched row does the same under "Blank
  in" and then "Omitted in". A pattern that no chosen article has gets one of the last two, unless
  it's the indirect one.
- The summary counts the tested parameters out of those that some article fills, and then any open
  and any dropped ones. Those come after the patterns, and before any unread articles.
- A fault is an error message, a stray `{{` or `}}` outside code, or a link to a missing template.
  An article broke if the draft gives it some fault more often than the live template does.
  A render that times out or is refused is no result, so it breaks nothing.
- A link to a missing template is one whose whole text is a title that either render lists as
  missing. Each counts once on its side, and that name anywhere else doesn't count.
- A broken article goes first under every later draft and run, until it passes under another draft
  than the one that broke it. Such articles count toward `--articles`, but are all chosen even if
  they exceed it.
- Any difference in the HTML is a change. Two differences are identical if they remove and add the
  same text, wherever that is, apart from line breaks around its outer tags. An added or removed row
  is shown whole. The text shown around a difference is from its first article's live rendering.
- If a page's scripts time out with the live template, it's inconclusive. If they do only with the
  draft, it broke. That's recognized by the wiki's limit report, or by the English or the German
  message. The same goes for a page that's cut short.
- A page is *cut short* if it has a comment that begins `<!-- WARNING: template omitted` or
  `<!-- WARNING: argument omitted`, or an error message with "Node-count limit exceeded" or
  "Expansion depth limit exceeded" anywhere in it, or if any line of its limit report has a used
  number that's greater than its allowed one.
- Any other script error may be a timeout too, unless it begins "Lua error in". If the draft's page has
  one, the article broke if it has a new fault, and is otherwise inconclusive.
- Both sides are rendered afresh for each comparison.
- A page is part of the draft if an article's draft side lists it and its live side doesn't, whether
  or not it exists. Both sides have to render. It stays a part until the draft's own page changes.
- The parts are looked at as often as the draft, 50 to a request. Editing, creating or deleting one
  makes a new draft, though the summary still gives the revision of the draft's own page.
- A part is also looked at as soon as it's found, and no render starts meanwhile. One that used it
  before that look, on either side, is done again. Other results are kept.
- If that first look fails, results are shown with a warning. They're all redone once the wiki
  answers, which forgives no broken article.
- If a render and the latest look disagree on whether a part exists, the wiki is asked again and the
  article is redone. If they disagree a second time for that article, the render is believed.
- `--once` looks at the parts again after its last render, and starts over if one was edited. If it
  could never look at them, it warns and exits by its results.
- While any article is broken, the draft's parts are saved too, so an edit between runs makes a new draft.
- A page that an article's live side lists and its draft side doesn't is followed as a part is, for
  just as long, with the same looks and warnings. Editing, creating or deleting one starts over as an
  edit to the live template does, so the choice is made again, with the broken articles first. Unless
  the page is also part of the draft, that forgives no broken article, the page isn't saved, and the
  report has it under "Other pages of the live template".
- Inconclusive articles are tried again each minute, once no other is waiting, except with `--once`.
- While a poll is failing, the report keeps its results and warns that they may be out of date. With
  `--once`, the run ends if the first poll of the templates or of the articles fails. If a later
  poll fails, it exits by the results for the draft that it last read, so possibly with 0.
- One run at a time may use an output folder. Each starts a new report, and removes older previews.
  A damaged broken.json stops it from starting.
