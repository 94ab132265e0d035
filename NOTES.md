# Notes

## Open questions
None.

## Rules that must always hold
These hold for a search with `--loose` or without it. The only exceptions are the misread pages that
README.md lists among its limits.

1. A search finds exactly the matches that a plain scan on the same group boundaries would find. A
   loose one scans the rewritten pages, so two spellings that are rewritten alike give the same
   output. It never gives part of the answer, even on an index that an older program made.
2. Only the newest copy of a page is searched, and a merge never changes what a search finds.
3. A page that's withdrawn by hand, ahead of time or not, is never found until it's restored,
   whatever is built, updated or merged. A withdrawal that's refused changes nothing.
4. A page that had a noindex tag at the last build or update is never found, whatever has been
   merged since. No other page is withdrawn for a tag.
5. A search reads only the lists it needs, and changes nothing.
6. A command that's cut short, or runs beside another, leaves the old index or the new one, and
   never a mix.
7. A damaged index is reported, and never gives a wrong answer.
8. A script or a style that a browser hides isn't searched, and the visible text and the noindex tag
   after it count, whatever was left open inside an earlier `<noscript>`.
9. An excerpt is always the page's own text, with brackets around just what matched.
10. A page in TIS-620 that names its charset, in its head or its body, gives the same answers as
    that page in UTF-8.

## Other rules

### Files and encodings
- Links inside the site, and files and folders whose names start with a dot, aren't indexed.
- Encodings are never guessed. The first of these that applies decides how a file is read.
  1. A file whose bytes are all below 0x80 is left out if one of them is 0x0E, as in Thai that's in
     UTF-16 with no byte order mark.
  2. A file that's valid UTF-8 is read as that, whatever its `<meta>` says.
  3. A byte order mark gives the encoding. Only an HTML page has the remaining ways to name one.
  4. The first `<meta>` that names a known charset gives it, even in a template. `unknown` isn't a
     known charset.
  5. So does one that's only text, as in a `<title>` that's left open, if it's before the body.
  6. An XML declaration gives it.
- A page whose encoding can't be read is left out, tagged or not, and its old copy is no longer
  searched. A file or folder that can't be read at all fails the command, which then changes nothing.

### A page's text
- A page's text is its title and what's between its tags. Attributes, comments, scripts, styles,
  templates and what stands in for frames aren't searched. Text that CSS or `hidden` hides is.
- The edge of a paragraph, a cell or another block counts as a space, and inline markup doesn't.
- In pages and phrases alike, a run of spaces or control characters is one space, none counts at
  either end, and invisible characters such as the zero-width space are dropped.
- A drawing (SVG or MathML) that's left open ends at the end tag of an element around it. Where a
  browser leaves it open, so do we: at `</body>`, at `</form>`, and at an end tag that closes
  nothing, like the last in `<span><div><svg></span>`.
- Whatever starts inside a `<noscript>` ends at the next `</noscript>`, even a comment, a script or
  a tag that lacks its `>`, and no tag there closes an element outside it. Its text and its noindex
  tags count. A `<noscript>` that never ends, or that's part of a drawing, is an ordinary element.
  Anywhere else, an `<iframe>` with no end tag hides the rest of the page, even with a slash.

### Searching
- The attached vowels are those above or below a letter, and ำ. Those that stand beside a letter
  (เ แ โ ใ ไ ะ า) are groups of their own, so `กา` is found in `เกาะ`. The combining marks of other
  scripts are attached too, and a mark after a space joins the space.
- Overlapping matches all count, so `นานา` is in `นานานา` twice. No match crosses from page to page.
- An excerpt has up to 24 of the page's own groups on each side of its first match, spaces included.
- With `--loose`, the phrase and each page's text are compared as if rewritten once by these steps,
  in order. Nothing else is forgiven, and page names are never rewritten.
  1. A to Z become a to z, and ๐ to ๙ become 0 to 9.
  2. A space is dropped, unless it's between two digits, is between two of the letters a to z, or
     has a mark attached. Only the characters on each side count, so one after a mark is dropped.
  3. เ twice becomes แ, pairing from the left.
  4. ◌ํ, then any tone marks, then า, become those tone marks and ำ.
  5. Within a group, the order of the attached marks doesn't matter, and a repeated one counts once.
- Each place where the phrase starts in the rewritten text is one loose match. Its bracket covers
  the page's own groups from its first to its last, with any dropped spaces between them.

### Updating and withdrawing
- An update compares titles and text as they're spelled, not dates. It writes no file if nothing has
  changed, and adds no extra file if only the list of tagged pages has.
- A deleted page comes back when its file does. A withdrawal goes by name, so it doesn't follow a
  file that's renamed.
- In a page's name, a backslash, a control character and a byte that isn't UTF-8 are printed as
  `\xHH`. `withdraw` and `restore` read `\xHH` as that byte, and anything else as itself.
- Without `--ahead`, `withdraw` refuses a name that isn't indexed, withdrawn or tagged. `restore`
  refuses one that's tagged or isn't withdrawn. One such name refuses the whole command.
- `withdraw --ahead` reports a name that the index lacks on standard error, and exits with 0. It
  still needs an index, and counts each different name once. It refuses all of its names if no page
  could have one of them: if a part between slashes is empty or starts with a dot, or it doesn't end
  in `.html`, `.htm` or `.txt`, in any case of letters.

### Tagged pages
- A noindex tag is a `<meta>` anywhere in an HTML page, whose `name` is `robots` and
  whose `content` has the word `noindex` or `none`, in any case of letters. Spaces and slashes at
  either end of `name` don't matter, and `content` is split at commas, semicolons, slashes and
  spaces, which are as in a page's text. `none` doesn't count if it follows a colon with only spaces
  between. `googlebot: noindex` counts, but `googlebot:noindex` is one word, and doesn't. Nor
  does a tag in a part that isn't searched.
- A build or an update gives no warning of a tagged page, and doesn't count it as indexed. An update
  counts it as removed if it was indexed until then. It stays listed until one of them finds its tag
  or its file gone, and other commands go by that list.
- Builds and updates look for a tag in a page that's withdrawn by hand too, so such a page can show
  as `(noindex)`. If they can't read its file, they take it to have none, with no warning.

### The index's files
- Commands that change an index wait their turn. A search never waits.
- Damage is reported by the first command that reads it. A search may have printed some pages by
  then.
