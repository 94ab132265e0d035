# thaisearch

Search for a Thai site that's made of plain files. Thai has no spaces between its words, so
`thaisearch` groups each letter with its attached vowel and tone marks, and indexes every pair of
neighboring groups. It finds any phrase with no dictionary, and doesn't take ปา for ป่า.

Build it with `stet release -o out/thaisearch`, and put `out` on your PATH.

```console
$ mkdir site
$ echo '<title>กรมน้ำ</title><p>ประหยัด<b>น้ำ</b>วันนี้' > site/index.html
$ echo 'ฝนตกน้ำท่วม' > site/rain.txt
$ thaisearch build ix site
indexed 2 pages
$ thaisearch search ix น้ำ
index.html (2 matches) กรมน้ำ
  กรม[น้ำ] ประหยัด[น้ำ]วันนี้
rain.txt (1 match)
  ฝนตก[น้ำ]ท่วม
$ thaisearch search --loose ix 'นํ้า ท่วม'
rain.txt (1 match)
  ฝนตก[น้ำท่วม]
$ echo 'น้ำลดแล้ว' > site/rain.txt
$ thaisearch update ix site
indexed 1 page
$ thaisearch withdraw ix index.html
withdrew 1 page
$ thaisearch merge ix
merged 3 files into one
$ thaisearch search ix น้ำ
rain.txt (1 match)
  [น้ำ]ลดแล้ว
```

| Command | What it does |
|-|-|
| `build INDEX SITE` | Indexes the folder SITE afresh, into the folder INDEX. This also mends a damaged index file. |
| `update INDEX SITE` | Puts new, changed and deleted pages in a small extra file. |
| `withdraw INDEX PAGE...` | Hides pages, named as a search prints them, even if their files stay on the site. With `--ahead` it also takes names that the index doesn't have, such as an embargoed page's, and says which those were. |
| `restore INDEX PAGE...` | Lets the next update or build index them again. It refuses a page that has a noindex tag. |
| `merge INDEX` | Merges the index's files into one. With `--extras` it leaves the main file alone, which is quicker. |
| `status INDEX` | Counts the pages and files, and lists the withdrawn pages. |
| `search INDEX PHRASE` | Prints the pages with the most matches first. `--limit N` limits the pages, and `--excerpts N` the excerpts of each (3 by default). With `--loose` it also finds other ways of typing the phrase. |

A loose search forgives capitals from A to Z, Thai digits, most spaces, เ typed twice for แ, ◌ํ and า
typed for ำ, and marks that are repeated or out of order. So `pm2.5` finds `PM ๒.๕`, and แห่ง finds
เเห่ง. Its excerpts keep the page's own spelling. An index from before there was `--loose` refuses
it until it's built again, and serves everything else as it did.

An HTML page keeps itself out with `<meta name="robots" content="noindex">`, or with `none` for
`noindex`. A build or an update withdraws it, and `status` lists it as `withdrawn: NAME (noindex)`.
Take the tag out and the next one puts the page back, unless it was withdrawn by hand too. An older
index needs only an update to lose its tagged pages. But a program from before this feature can't
read an index that this one has changed, and calls its manifest damaged.

The exit code is 0 for success, 1 if a search found nothing, 2 for a failure, and 3 if a build or
an update finished but left out a page whose encoding it couldn't read. It's 101 if the output
couldn't be written, or 141 if its pipe was closed, though a change has been made by then.

Pages are `.html`, `.htm` and `.txt` files in UTF-8. An HTML page may be in TIS-620 or Windows-874
if a `<meta>` tag anywhere in it says so, or with no such tag, its XML declaration. Thai in UTF-16
needs a byte order mark, and is left out with a warning if it has none. Two kinds of page are misread
with no warning, so save them as UTF-8:
- A TIS-620 page that's valid UTF-8 by chance, such as one whose only Thai is `รถ`, whatever its
  `<meta>` says.
- A page in little-endian UTF-32 with a byte order mark. It's taken for UTF-16, as it is by a
  browser, so its words may not be found, its markup is searched, and its noindex tag is missed.

An update reads every page afresh, so it puts right any that an older program misread.

Keep INDEX out of the public site: it has each page's text, and a withdrawn page's stays there until
a full merge or a build. Merge now and then, since the other commands keep every extra file open.
[NOTES.md](NOTES.md) has the finer rules, and [src/segment.stet](src/segment.stet) describes the
file format.

On a generated site of 50,000 pages (720 MB), a build took 38 s on two cores and 1.2 GB of memory,
and wrote 1.5 GB, a quarter of it for loose searches. An update took 4 s, and a full merge 32 s. A
search with `--limit`, loose or not, took 0.2 to 0.35 s for a word that's on every page, and 0.9 s
for the single letter า. On 10,000 pages, such a word took under 0.1 s.

A phrase that repeats itself is slow, since a pair's list is read again for each repeat. A search
for 100 dots took about 5 s on 2,000 pages of forms with dotted lines.

## What's proved
The proofs are about what a command finds or saves. They rely on these, which are only tested:
- That commands succeed, and that a build saves an index whenever it reports success.
- That a build or an update looks at every page, reads the whole of the right file, and stores that
  file's title and text under the page's name.
- Reading names and phrases from the command line, and printing the pages and their excerpts.
- That a command opens all of the index's files, and that they and the lists of withdrawn and tagged
  pages read back as they were saved.
- That a lost or damaged file is noticed, and that commands take turns to change the index.

Below, a *sound* index file is one that has its pages' text, and every position of each pair of
groups. [src/segment_layout.stet](src/segment_layout.stet) says that in full.

**A search finds exactly what a plain scan does.** [src/plain_scan.stet](src/plain_scan.stet) says
what a scan finds.
- A group ends just before the next character that isn't an attached mark. Which characters are
  marks is only tested.
- Each index file is sound as it's written, and has every page that was added to it.
- If the files are sound, a search finds each page whose newest copy has the phrase, once, with just
  the matches that a plain scan finds. It finds no other page, and no old or hidden copy.
- The pages with the most matches come first, and ties are in order of name.

**A loose search finds exactly what a plain scan of the rewritten pages does.**
[src/loose_steps.stet](src/loose_steps.stet) gives the five steps.
- Text is rewritten by just those steps, in order. They never add a Thai consonant or a tone mark
  that the text lacks, or remove the last of one that it has.
- All that's proved of a search holds for a loose one, on the rewritten phrase and pages.
- The phrase and the pages are both rewritten with `--loose`, and neither is without it. That an
  older index refuses `--loose`, and doesn't give part of the answer, is only tested.

**A search reads only what it needs, and writes no file.**
- It reads only the lists of the phrase's own pairs, and the text of no more pages than `--limit`.
  For a phrase of one group, those are all the pairs that start with it.
- In a list, it picks all the blocks that could continue a match, and no others. That it reads no
  other block, and only a small part of the dictionary, is only tested.

**A merge changes no page, and revives none.** If the old files are sound, the index has the same
pages afterwards, each with the title and text of its newest copy. A page that was gone stays gone.

**An update indexes the pages that have changed.** Only two parts of this are proved: if the files
are sound, its comparison tells rightly whether a page's title or text has changed, and it keeps the
older files. That it then writes each changed page, and hides none by mistake, is only tested.

**A withdrawn page stays gone.**
- After a withdrawal succeeds, with `--ahead` or without, each of its names is on the withdrawn
  list. It hides each page that wasn't on the list already, and keeps the older files.
- A withdrawal that's refused for one of its names writes no index file, and saves no list. Which
  names are refused is only tested.
- Only `restore` takes a name off the list. It takes off just the names that it's given, and changes
  no page.
- No build or update indexes a page that's on the list.

**A page that's found to have a noindex tag isn't searched.** Finding the tag is only tested.
- A build or an update indexes only pages that it has just read and found no tag in.
- No other page is left over: the index that a build saves has no older file, and an update hides
  each page that it didn't just read without a tag, including those that were deleted.
- No other command changes the list of tagged pages, and `restore` saves nothing if one of its names
  is on it. That the list has the right pages, and that a page comes back without its tag, is only
  tested.

**A change takes its steps in a safe order:** write the new file, switch to it, remove the old ones.
That this survives a crash is only tested.

## What's tested, or checked as it runs
- Whole searches are compared with a separate plain scan: on generated pages, after generated series
  of commands, and with the built program on a site of 2,000 pages. Those series check titles too.
  Loose searches are compared in the same ways.
- Those series also add and take out noindex tags. Finding a tag is tested on examples, on generated
  `content`, and after generated badly nested tags. An index that the program wrote before it heeded
  them is tested to lose its tagged page at the next update.
- An index that the program wrote before `--loose` is tested to serve the other commands, and to
  refuse a loose search until a build or a full merge.
- What a search reads is tested by watching its reads, and by spoiling the lists, blocks and pages
  that it shouldn't need.
- Excerpts are tested on generated pages: each is a run of the page's whole groups, with the phrase
  in each bracket. Loose ones are tested the same way on short pages, and on examples for their 24
  groups on each side.
- The text that's taken from HTML is tested on examples, and on generated pages with badly nested
  tags, drawings that are left open, things left open in a `<noscript>` or a late `<meta>`. What a
  browser shows of those is worked out from the HTML standard, and no browser is run.
- Generated pages in TIS-620, with their charset in the head, the body or an XML declaration, are
  tested to be read just as they are in UTF-8. An index of pages that an older program misread is
  tested to be put right by an update.
- Generated Thai in UTF-16 is tested to be read rightly or left out.
- A name that's printed is tested, on generated names, to withdraw and restore just its own page.
- A merge is tested to keep only a few files open, however many it merges.
- Each command that changes the index is tested with a kill, a power cut and a disk error at its
  file operations, and beside a search or another change.
- Every piece of the index is checked against its checksum as it's read. With each byte of a small
  index damaged in turn, a search is tested to be refused or to give the right answer.
