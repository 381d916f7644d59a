# Reviews

Each review is as it was written. Since then, the first one's bugs 1 and 2 and the second one's bug 1
have been fixed. So have three of the first one's gaps: a second `--skip` or `--focus`, exit 0 with
nothing compared, and a blank value that counted as leaving out.

## 2027-01-07, at 7e5b67a
I ran the built program against a fake wiki. What a real wiki sends is from my knowledge of
MediaWiki, which bugs 1, 4 and 5 rely on.

These worked: the ticket's four cases; renaming skipped articles during a run; odd titles; editing
or deleting the draft, and editing its module, during a run; a kill and a restart while busy; a second
run on one folder, also through a link; a broken.json or a response that's cut short; 301, 429 and
504; a render of 130 s; 256 jobs; nested calls; a page with 8,000 calls, and one of 10 MB; and
200,000 articles (31 s, with the fake's time).

### Bugs, worst first
1. **A page that the wiki didn't finish counts as unchanged.**
   - Input: both renders of each article are
     `<p>Intro</p><span class="error">Node-count limit exceeded</span>`, and their limit report has
     `{"name":"limitreport-ppvisitednodes","0":1000207,"1":1000000}`. Run `--once`.
   - Right: inconclusive, and exit 3. The wiki gave up before it reached the template, and by rule 4
     in NOTES.md no render that didn't finish counts as unchanged.
   - Seen: "3 unchanged", "3 of 3 patterns represented; 4 of 4 parameters tested" and exit 0. It's
     the same with "Expansion depth limit exceeded", and with
     `<!-- WARNING: argument omitted, expansion size too large -->`.
2. **Once an article has broken, a rescan throws away finished comparisons, though nothing was
   edited.**
   - Input: the template reads a to f, one to a line, and the draft adds the line `Footer`. Articles
     1 to 5 fill `c d e`, `b d f`, `c`, `a b f` and `c`. Only article 3 shows an error with the draft.
     Run `--articles 3 --rescan 2s`, and leave the wiki alone.
   - Right: the report stays at articles 1, 4 and 3, with "6 of 6 parameters tested". NOTES.md has
     the choice made again "when either text or the articles change".
   - Seen: at the first rescan it turns to 3, 2 and 1, and stays at "5 of 6 parameters tested".
     Article 4's result and previews are deleted, and a is "over the limit on articles". With 2,000
     articles, a quarter of them breaking, the first rescan dropped 5 to 7 of the 25 results.
3. **One edit next to a value is shown as a separate difference for every article.**
   - Input: the live text is `<td>{{{length|}}} km</td>`, and the draft is
     `<td><span class="nowrap">{{{length|}}}&#160;km</span></td>`. 25 articles, each with its own
     pattern, have the lengths 10 to 34.
   - Right: a few groups, each with all 25 articles. Every page loses and gains the same text, no
     value changes, and SPEC.md has identical differences grouped.
   - Seen: 26 groups, 25 of them with one article, such as `10 ` to `<span class="nowrap">10&#160;`.
     Changing `{{{length|}}}km` to `{{{length|}}}&#160;km` gives 25 groups too.
4. **A value that's only a no-break or ideographic space is taken for blank.**
   - Input: Aire has `|name=a|image=`, and Bann has the same with U+00A0 or U+3000 as the image. The
     draft puts an error inside `{{#if:{{{image|}}}|…}}`.
   - Right: Bann is chosen and breaks, with exit 1. As NOTES.md says, the wiki only trims ASCII
     whitespace, so the template gets a value.
   - Seen: only Aire is compared, "1 of 1 pattern represented", image is filled in "no such article",
     and exit 0.
5. **An `=` in some of the wiki's own tags makes up a parameter.**
   - Input: `{{Infobox river|<langconvert from="sr-Latn" to="sr-Cyrl">Sava</langconvert>}}`.
   - Right: the pattern `|1`, since the wiki reads that tag whole, as it does `<ref>`.
   - Seen: the pattern `|<langconvert from`, and parameter 1 is filled in "no such article".
     `<phonos file="Avon.ogg" />` does likewise.

### For the owner to decide
I saw each of these. They may be deliberate, but could hurt a user.

Not yet in README.md or NOTES.md:
- `--skip "Blue Nile" --skip Congo` silently ignores the first, so Blue Nile is rendered, and isn't
  listed as unmatched. A second `--focus` does the same, which turned an exit 3 into 0.
- If both sides show only the same "Lua error in …" in place of the template, the article is
  unchanged, its parameters are "tested", and the exit is 0. If the message differs only by
  Module:River/sandbox for Module:River, it "broke".
- A run for another template in the same output folder takes over the first one's broken articles,
  and then forgets them.
- `--once` doesn't look at the draft's own page again before it ends. A bad edit made since the last
  poll gets exit 0, though the summary does name the older revision.

Already named there:
- `--once` exits with 0 having compared nothing if every article is skipped. So it does if no
  article uses the template.
- A skipped article that broke and now times out, or whose text is withheld, still gives exit 3.
- Broken articles use up `--articles` for a whole draft, even once they pass, so a touched parameter
  can stay open.
- A blank value counts as leaving out. A draft that turns `{{{length|}}}` into `{{{length}}}` got
  exit 0 with `--articles 2`, though it breaks each article with no length.
- Editing a label on the line above its value touches nothing, so it can pass with that value untested.
- After a bad edit to a module that both sides use, the running report kept "0 broke", with no
  warning. A fresh run said "3 broke".
- A draft that breaks only an indirect call can get exit 0. If that article has a direct call too,
  nothing is listed as untested.
- Without a limit report, a timeout that the template hides is "unchanged". In French, a script error
  on both sides always gives exit 3.
- `--once` warns but exits with 0 if the draft is deleted during the run, or its module can't be read.
- Two added rows are grouped differently where an article has nothing between them.

## 2027-01-07, a second review, at 21d9c7d
I ran the built program against a fake wiki, and looked where the review above didn't. I didn't
retry its bugs, since the code is the same.

These worked: 30,000 articles and 2,000 pairs of pages made of random markup and Unicode;
`--articles 10000` (6 s); 600 quick edits to the draft, with no growth in memory or open files; a
page of 10,000 rows that all change; gzip; a response that trickles past `--timeout`; a Retry-After
of 5 s; the retry after a minute; `nohup`; addresses with a query or an escape; and very large
numbers and times in the options.

### Bugs, worst first
Bugs 2 to 4 affect only "Differences". Their verdicts and exit codes were right.

1. **An edit to a module that only the live template uses leaves a wrong report, with no warning.**
   - Input: the live text is `{{#invoke:River|main}}`, and the draft is
     `{{#invoke:River/sandbox|main}}`. Each render lists its own module, and both modules print
     `Length 5 mi`. During a run with `--poll 200ms --rescan 1s`, edit Module:River to print
     `Length 8 km`.
   - Right: "1 changed", since the draft would now undo that edit. SPEC.md keeps the previews current,
     and README.md only excepts pages that both sides use.
   - Seen: still "1 unchanged" 70 s later, and a fresh run says "1 changed". If both modules show an
     error and the edit mends the live one, the report stays at "0 broke", and a fresh run exits with 1.
2. **A draft that adds a footnote is shown as rewriting the article's own sentences.**
   - Input: the live text is `<table><tr><td>{{{length}}}</td></tr></table>`, and the draft adds
     `<ref>Atlas</ref>` after the value. The call is followed by `<p>It rises in Malham.<ref>A</ref>
     Leeds lies on it.<ref>B</ref> Salmon returned.<ref>C</ref> Barges use it.<ref>D</ref></p>`, on one
     line. The wiki renders footnote N as `<sup id="cite_ref-N"><a href="#cite_note-N">[N]</a></sup>`.
   - Right: one new footnote, and the others renumbered. No sentence changes.
   - Seen: "It rises in Malham." is removed, "Leeds lies on it" becomes "It rises in Malham", "Salmon
     returned" becomes "Leeds lies on it", and so on. No difference shows the footnote added to the
     cell. 25 articles with 20 cited sentences each gave 1,789 groups, and none had over 8 articles.
3. **Swapping two rows is shown as changing each article's value.**
   - Input: the live table has `<tr><th>Type</th><td>River</td></tr>` and then
     `<tr><th>Length</th><td>{{{length}}}</td></tr>`, and the draft swaps them. 25 articles, each with
     its own pattern, have the lengths 10 to 34.
   - Right: the Type row removed and added, in two groups of 25. NOTES.md has such a row shown whole,
     and either half of that edit alone gives one group.
   - Seen: 52 groups, 50 of them with one article, such as `River` to `10` and `10` to `River`.
     README.md allows for neighboring rows landing in separate groups, but not for two groups an article.
4. **On a page with many calls, an added row is also shown as replacing others.**
   - Input: the live text is `<tr><th>Navigable</th><td>{{{v}}}</td></tr>`, and the draft appends
     `<tr><th>Status</th><td>Draft</td></tr>`. One article is a table of 100 calls. Every third has
     `v=Yes`, and the rest have `v=No`.
   - Right: one difference, the new row shown whole, as it is with 80 calls. Nothing is removed.
   - Seen: five differences, among them `Navigable` to `Status`, `No` to `Draft` and `Yes` to `Draft`.
     Adding a cell after each of 600 such values also showed `No` becoming `Yes`, unless each row had
     a name of its own.

### For the owner to decide
I saw each of these. They may be deliberate, but could hurt a user.

Not yet in README.md or NOTES.md:
- A draft that changes only an article's categories is "unchanged". They aren't asked for.
- If /sandbox redirects to the template, the template is compared with itself, with exit 0. The report
  names the same page twice, but there's no warning.
- A leftover `{{{color}}}` in an attribute, such as `style`, is no fault, so the exit is 0.
- If the wiki always refuses the batch that has one article's text, none of 500 articles is ever
  previewed. The report does warn, but doesn't name the batch.
- After a 429 with `Retry-After: 120`, which is longer than `--timeout`, the other articles are sent
  at once: 50 requests in under a second.
- If the output folder is removed and made again during a run, a second run may use it. The first
  then overwrites that run's report and deletes its previews. It doesn't restore its own previews or
  broken.json.
- If the template is named by a redirect that's then pointed elsewhere, the old template's articles
  are "unchanged" under the new one's draft until the next rescan.

Following from the rules there:
- A call that never runs, as in `{{#if:|…}}` or after an unclosed `<includeonly>`, represents its
  pattern and tests its parameters. The article with the real call, which breaks, wasn't chosen: exit 0.
- A draft that mends one stray `{{{a}}}` and adds another, `{{{lenght}}}`, is only "changed", with
  exit 0. So is one that leaves an empty page, `[[File:|thumb]]` or a `cs1-visible-error` message.
- A draft "breaks" an article by rewording an error that it already shows, or by showing
  `<kbd>{{convert}}</kbd>` on purpose.
- A draft that moves the template into a module has every parameter "dropped", though the page is
  unchanged. One that's really dropped isn't counted if `<noinclude>` help still has `{{{length}}}`.
- If only the draft reads the article's own text, the article becomes part of the draft. Mending a
  typo in it then redoes all 25 comparisons, and counts as a new draft.
