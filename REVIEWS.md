# Reviews

## 2027-01-08, of 73b6a0c

### Bugs
No browser was run. What a browser shows is worked out from the HTML standard.

**1. After an `<iframe>` that's left open in a `<noscript>`, the rest of the page is lost, and so is
its noindex tag.** A tracking snippet looks like this if it's written in XHTML's style. Make three
pages, where SNIPPET is `<noscript><iframe src="ns.html"/></noscript>`:

| File | Contents |
|-|-|
| news.html | `<title>ข่าว</title><body>SNIPPET<p>ประกาศผลสอบ` |
| draft.html | `<title>รายชื่อลับ</title><body>SNIPPET<meta name="robots" content="noindex">` |
| js.html | `<body>SNIPPET<script>s="<iframe></iframe>รหัสลับ"</script>` |

- Right: a browser that runs scripts ends the snippet at `</noscript>`, and shows the rest as usual.
  So a build indexes 2 pages, `search ix ผลสอบ` finds news.html, and `search ix ลับ` finds nothing
  (NOTES.md's rules 8 and 13, and the ticket's "anywhere in the page"). Only a browser with scripts
  turned off loses the rest.
- Seen: `indexed 3 pages`, with exit code 0 and no warning. `ผลสอบ` isn't found. `ลับ` finds the
  tagged draft.html by its title, and js.html by its script. `status` lists no page as withdrawn.
  An `<iframe>` with no slash and no end tag loses the rest too. One with `</iframe>` is fine.

**2. A `<meta charset>` in the body is ignored if the page starts with an XML declaration.** Save
this in TIS-620:

    <?xml version="1.0" encoding="iso-8859-1"?><html><body><meta charset="tis-620"><p>น้ำท่วม

- Right: `search ix น้ำ` finds it. README.md says that a page may be in TIS-620 if a `<meta>` says
  so, and a browser puts that tag before the declaration. The program reads it rightly if the tag is
  in the head, or if there's no declaration.
- Seen: `indexed 1 page`, with exit code 0 and no warning. The text is indexed as `¹éÓ·èÇÁ`, and
  `น้ำ` isn't found. With `encoding="utf-8"` the page is left out, with a warning.

### For the owner to decide
Each of these follows README.md or NOTES.md, and each was tried.
- `content="noindex;nofollow"`, `name="robots "` and `content=noindex/>` don't count as tags, so
  those pages are searched. `content="max-image-preview: none"` does count, though it's only about
  pictures. Neither mistake gives a warning.
- A page in UTF-16 with no byte order mark, whose characters are all ASCII, is indexed with its
  markup as text. So it's found even if it has a noindex tag.
- A page that was withdrawn by hand for its tag stays out when the tag is taken out, until it's
  restored. This is the open question in NOTES.md.
- A TIS-620 page whose only Thai is `รถ` is indexed as `ö`, with no warning.
- An update from an empty folder, such as a disk that isn't mounted, removes every page and exits
  with 0. The next good update puts them back.
- A search for 100 dots took 10 s on 2,000 forms with 40 dotted lines each, even with `--limit 1`.
  That matters if the public can search.
- If an index from before `--loose` has just one file, `merge` says `nothing to merge`, and `--loose`
  is still refused. A build mends it, as the refusal says.

### Tried, with no other fault
- 300 random series of 60 edits and commands, some begun by the program from before noindex tags.
  Counts, exit codes, `status` and 22,000 exact or loose searches with their excerpts matched a
  separate model.
- About 40,000 searches beside builds, updates, merges and withdrawals, with about 1,400 kills. None
  failed, missed a page, or showed a withdrawn or tagged one.
- Each file of a small index cut short at every length, and with each byte changed. A page deleted
  during a build.
- About 80 pages of odd markup or encodings: tags in scripts, comments, templates and drawings,
  conditional comments, and charsets that are named late, twice or wrongly.
- An index or a site reached through a link, an index inside its site, and odd folder names.
- A page of 100 MB (built in 4 s), pages of 200,000 tags, attributes or marks, and 100,000 tagged
  pages (1 s).
- Not tried: files that the user may not read, a full disk and a power cut.

### What the claims allow
In a scratch copy with these six slips at once, `stet prove` still passed. The tests weren't run on
it. None of the slips is in the program.
- A build of an empty site succeeds without saving, so the old pages stay.
- A build stores the wrong text under a page's name.
- Only the last 100 bytes of each file are read, so a noindex tag is missed.
- An update writes the unchanged pages, and passes over the changed ones.
- `withdraw` takes only the first of its names.
- A build doesn't notice a lost manifest, and so forgets the withdrawals.

## 2027-01-08, second review, of 66f61c7

The code is the same as in the review above, so its two bugs are still open.

### Bugs
All three are in reading a page's encoding, and each needs an unusual page.

**1. A valid TIS-620 page is left out if its charset is in the body and a `<meta>` has a reference
such as `&rdquo;`.** Save this in TIS-620:

    <head><meta name="description" content="&ldquo;ข่าว&rdquo;"></head><body><meta charset="tis-620"><p>น้ำท่วม

- Right: `indexed 1 page`, and `search ix น้ำ` finds it. Every byte is valid in TIS-620, and NOTES.md
  takes a charset that's declared anywhere in the page. The program reads it rightly if the charset
  is in the head, or if the description has no references.
- Seen: `indexed 0 pages`, exit code 3, and the untrue warning `it isn't UTF-8, or valid in a charset
  that it names`. `น้ำ` isn't found. `content="&#3585;"`, which is ก, does the same, but `&copy;`
  doesn't.

**2. A noindex tag in a `<template>` withdraws a TIS-620 page whose charset is in the body.** Save
this in TIS-620, as p.html:

    <body><meta charset="tis-620"><template><meta name="robots" content="noindex"></template><p>น้ำท่วม

- Right: it's indexed, and `น้ำ` finds it. A template isn't searched, and the ticket says that a tag
  in such a part doesn't count. The program gets it right in UTF-8, or with the charset in the head.
- Seen: `indexed 0 pages`, with exit code 0 and no warning. `status` says
  `withdrawn: p.html (noindex)`, and `restore` refuses it.

**3. A page in little-endian UTF-32 is misread with no warning, and its noindex tag is missed.**
Save these with a byte order mark, as Python's `encode("utf-32")` does:

| File | Contents |
|-|-|
| p.txt | `น้ำท่วม` |
| p.html | `<meta name="robots" content="noindex"><p>ลับ` |

- Right: each is read rightly, or else left out with a warning and exit code 3, as NOTES.md says of
  a page whose encoding can't be read. Big-endian UTF-32 is left out in that way.
- Seen: each is indexed, with exit code 0. p.txt's text becomes `น ้ ำ ท ่ ว ม`, so `น้ำ` isn't found.
  `ลับ` finds the tagged p.html, with its markup in the excerpt. By the HTML standard a browser
  misreads these too, so this matters least.

### For the owner to decide
- Each new index file gets its mode from the umask, while `manifest` keeps its own. An index whose
  files were 0600 had all of its text in a 0644 file after an update and a merge. Protect the folder
  rather than its files.
- If the disk fails in a change's last steps, the command exits with 2 though the change has been
  made. README.md says so only of codes 101 and 141. After such a `restore`, the page is off the list.
- A TIS-620 page whose first `<meta>` says `iso-8859-1` is indexed as garbage with no warning, even
  if a second says `tis-620`. So is a UTF-8 page with that label and one stray byte.
- An end tag that a browser ignores still counts as a space, so an exact search for `กระทรวงศึกษา`
  misses `<p>กระทรวง</div>ศึกษา`. A loose one finds it.
- Thai that's copied from some PDFs has private characters for its tone marks, such as U+F70A for
  ◌่. Neither kind of search finds `ป่า` when it's written that way.

### Tried, with no other fault
- 4,565 runs of the built program, with one system call failing or a signal sent at it: permission
  denied, a disk error, a disk that's full once or from then on, SIGINT and SIGTERM. They covered
  each file operation of a build, an update, a withdrawal, a restore, both merges and a search. The
  index was always the old one or the new, and always the new after exit code 0. Repeating a change
  that hadn't been made always made it. The errors were injected by strace.
- 60,000 pages of random, badly nested markup and broken `<meta>` tags, each in UTF-8 and in TIS-620
  with its charset in the body. None panicked, and the two gave the same text. They had no noindex
  tags, and none of the references of bug 1.
- About 30 ways to name a charset, each byte above 0x7F in TIS-620, whether each of about 125
  elements parts words, and about 50 more pages of odd markup.
- About 30 pages made to be slow, each with 200,000 or more repeats. The slowest build took 4 s.
- 100,000 pages, with 50,000 withdrawn and restored at once, and then 700 extra files. No command
  took over 2 s.
- Phrases that look like options, huge limits, swapped arguments, a pipe or a folder that's named
  like a page, a lost index file, and output that's closed or full.
- Not tried: a real power cut, and a real browser.
