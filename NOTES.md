# Notes

## Open questions about the spec
- **Which encyclopedia, and which rendering service?** The spec names neither. Both are taken to
  speak MediaWiki's Action API, with the TemplateSandbox extension, and the draft is a page on the
  wiki. The program has only met fakes of that API, written from memory, and never a real wiki.
- **What is "broke"?** It's taken to mean that the draft's rendering has a fault that the live
  template's doesn't. A render that times out or is refused is no result, so it doesn't count.
- **Is a blank parameter supplied?** A template can tell `|image=` from both a filled and an absent
  `image`, so each of the three makes a different pattern.
- **How small is "a small set"?** 25 articles, unless the operator says otherwise.

## Rules that must always hold
1. Every way that articles use the template is either represented by an article that really was
   compared, or is listed as untested.
2. Both sides of a comparison use the same article revision.
3. Articles that broke under the previous draft are tried first.
4. A timeout never counts as unchanged, and nor does any other render that didn't finish.
5. When the draft changes, work on the old one is canceled, and none of its results is shown as the
   new draft's.
6. Identical differences are shown once, with every article that has them.
