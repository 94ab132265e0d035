# Reviews

## 2027-01-08, of 73b6a0c

### Bugs
No browser was run. What a browser shows is worked out from the HTML standard.

**1. After an `<iframe>` that's left open in a `<noscript>`, the rest of the page is lost, and so is
its noindex tag.** A tracking snippet looks like this if it's written in XHTML's style. Make three
pages, where SNIPPET is `<noscript><iframe src="ns.html"/></noscript>`:

| File | Contents |
|-|-|
| news.html | `<title>ข่าว</title><body>SNIPPET<p>ประกาศผลสอบ` |
| draft.html | `<title>รายชื่อลับ</title><body>SNIPPET<meta name="robots" content="noindex">` |
| js.html | `<body>SNIPPET<script>s="<iframe></iframe>รหัสลับ"</script>` |

- Right: a browser that runs scripts ends the snippet at `</noscript>`, and shows the rest as usual.
  So a build indexes 2 pages, `search ix ผลสอบ` finds news.html, and `search ix ลับ` finds nothing
  (NOTES.md's rules 8 and 13, and the ticket's "anywhere in the page"). Only a browser with scripts
  turned off loses the rest.
- Seen: `indexed 3 pages`, with exit code 0 and no warning. `ผลสอบ` isn't found. `ลับ` finds the
  tagged draft.html by its title, and js.html by its script. `status` lists no page as withdrawn.
  An `<iframe>` with no slash and no end tag loses the rest too. One with `</iframe>` is fine.

**2. A `<meta charset>` in the body is ignored if the page starts with an XML declaration.** Save
this in TIS-620:

    <?xml version="1.0" encoding="iso-8859-1"?><html><body><meta charset="tis-620"><p>น้ำท่วม

- Right: `search ix น้ำ` finds it. README.md says that a page may be in TIS-620 if a `<meta>` says
  so, and a browser puts that tag before the declaration. The program reads it rightly if the tag is
  in the head, or if there's no declaration.
- Seen: `indexed 1 page`, with exit code 0 and no warning. The text is indexed as `¹éÓ·èÇÁ`, and
  `น้ำ` isn't found. With `encoding="utf-8"` the page is left out, with a warning.

### For the owner to decide
Each of these follows README.md or NOTES.md, and each was tried.
- `content="noindex;nofollow"`, `name="robots "` and `content=noindex/>` don't count as tags, so
  those pages are searched. `content="max-image-preview: none"` does count, though it's only about
  pictures. Neither mistake gives a warning.
- A page in UTF-16 with no byte order mark, whose characters are all ASCII, is indexed with its
  markup as text. So it's found even if it has a noindex tag.
- A page that was withdrawn by hand for its tag stays out when the tag is taken out, until it's
  restored. This is the open question in NOTES.md.
- A TIS-620 page whose only Thai is `รถ` is indexed as `ö`, with no warning.
- An update from an empty folder, such as a disk that isn't mounted, removes every page and exits
  with 0. The next good update puts them back.
- A search for 100 dots took 10 s on 2,000 forms with 40 dotted lines each, even with `--limit 1`.
  That matters if the public can search.
- If an index from before `--loose` has just one file, `merge` says `nothing to merge`, and `--loose`
  is still refused. A build mends it, as the refusal says.

### Tried, with no other fault
- 300 random series of 60 edits and commands, some begun by the program from before noindex tags.
  Counts, exit codes, `status` and 22,000 exact or loose searches with their excerpts matched a
  separate model.
- About 40,000 searches beside builds, updates, merges and withdrawals, with about 1,400 kills. None
  failed, missed a page, or showed a withdrawn or tagged one.
- Each file of a small index cut short at every length, and with each byte changed. A page deleted
  during a build.
- About 80 pages of odd markup or encodings: tags in scripts, comments, templates and drawings,
  conditional comments, and charsets that are named late, twice or wrongly.
- An index or a site reached through a link, an index inside its site, and odd folder names.
- A page of 100 MB (built in 4 s), pages of 200,000 tags, attributes or marks, and 100,000 tagged
  pages (1 s).
- Not tried: files that the user may not read, a full disk and a power cut.

### What the claims allow
In a scratch copy with these six slips at once, `stet prove` still passed. The tests weren't run on
it. None of the slips is in the program.
- A build of an empty site succeeds without saving, so the old pages stay.
- A build stores the wrong text under a page's name.
- Only the last 100 bytes of each file are read, so a noindex tag is missed.
- An update writes the unchanged pages, and passes over the changed ones.
- `withdraw` takes only the first of its names.
- A build doesn't notice a lost manifest, and so forgets the withdrawals.
