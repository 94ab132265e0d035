# thaisearch

`thaisearch` is a command that gives search to a Thai site that's made of plain files. The webmaster
builds an index of the site once, updates it as pages change, and searches it for any phrase.

Thai has no spaces between its words, so the program groups each letter with its attached vowel and
tone marks, and indexes every pair of neighboring groups. It needs no dictionary, and it doesn't take
ปา for ป่า.

## Getting started
Build the program from the top of this project, and put it on your PATH.

```sh
stet release -o out/thaisearch
export PATH="$PWD/out:$PATH"
```

Then try this in an empty folder. It indexes a site of two pages into the folder `ix` and searches
it. Then it changes one page, withdraws the other, and merges the index's files.

```console
$ mkdir site
$ echo '<title>กรมน้ำ</title><p>ประหยัด<b>น้ำ</b>วันนี้' > site/index.html
$ echo 'ฝนตกน้ำท่วม' > site/rain.txt
$ thaisearch build ix site
indexed 2 pages
$ thaisearch search ix น้ำ
index.html (2 matches) กรมน้ำ
  กรม[น้ำ] ประหยัด[น้ำ]วันนี้
rain.txt (1 match)
  ฝนตก[น้ำ]ท่วม
$ thaisearch search --loose ix 'นํ้า ท่วม'
rain.txt (1 match)
  ฝนตก[น้ำท่วม]
$ echo 'น้ำลดแล้ว' > site/rain.txt
$ thaisearch update ix site
indexed 1 page
$ thaisearch withdraw ix index.html
withdrew 1 page
$ thaisearch merge ix
merged 3 files into one
$ thaisearch search ix น้ำ
rain.txt (1 match)
  [น้ำ]ลดแล้ว
```

## Commands
| Command | What it does |
|-|-|
| `build INDEX SITE` | Indexes the folder SITE afresh, into the folder INDEX. This also mends a damaged index file. |
| `update INDEX SITE` | Puts new, changed and deleted pages in a small extra file. |
| `withdraw INDEX PAGE...` | Hides pages, named as a search prints them, even if their files stay on the site. With `--ahead` it also takes names that the index doesn't have, such as an embargoed page's, and says which those were. |
| `restore INDEX PAGE...` | Lets the next update or build index them again. It refuses a page that has a noindex tag. |
| `merge INDEX` | Merges the index's files into one. With `--extras` it leaves the main file alone, which is quicker. |
| `status INDEX` | Counts the pages and files, and lists the withdrawn pages. |
| `search INDEX PHRASE` | Prints the pages with the most matches first. `--limit N` limits the pages, and `--excerpts N` the excerpts of each (3 by default). With `--loose` it also finds other ways of typing the phrase. |

The exit code is 0 for success, 1 if a search found nothing, 2 for a failure, and 3 if a build or
an update finished but left out a page whose encoding it couldn't read. It's 101 if the output
couldn't be written, or 141 if its pipe was closed.

**Pages** are `.html`, `.htm` and `.txt` files in UTF-8, or in UTF-16 with a byte order mark. An HTML
page may also be in TIS-620 or Windows-874 if a `<meta>` tag anywhere in it says so, or with no such
tag, if its XML declaration does.

**A search** matches the spelling that you type, so `covid` doesn't find `COVID`. With `--loose`, it
forgives capitals from A to Z, Thai digits, most spaces, เ typed twice for แ, ◌ํ and า typed for ำ,
and marks that are repeated or out of order. So `pm2.5` finds `PM ๒.๕`, and แห่ง finds เเห่ง. Its
excerpts keep the page's own spelling.

**A page can keep itself out** with `<meta name="robots" content="noindex">` in its HTML, or with
`none` for `noindex`. A build or an update withdraws it, and `status` lists it as
`withdrawn: NAME (noindex)`. If you take the tag out, the next build or update puts the page back,
unless it was withdrawn by hand too.

[NOTES.md](NOTES.md) has the finer rules, and [src/segment.stet](src/segment.stet) describes the
file format.

## Limits

### Pages that are misread
These pages are misread with no warning, so save them as valid UTF-8.
- A TIS-620 page is misread if its first `<meta>` charset is iso-8859-1, even if its XML declaration
  is right. So is a UTF-8 page with that label and a stray byte.
- A TIS-620 page that's valid UTF-8 by chance, such as one whose only Thai is `รถ`, is read as UTF-8
  whatever its `<meta>` says.
- A page in UTF-16 with no byte order mark is misread if its characters are all ASCII, and its
  noindex tag is missed. If it has any Thai, it's left out with a warning instead.
- A page in little-endian UTF-32 with a byte order mark is taken for UTF-16, as it is by a browser.
  Its words may not be found, its markup is searched, and its noindex tag is missed.

### Text that a search misses
- An end tag that a browser ignores can count as a space. So a search for `กระทรวงศึกษา` misses
  `<p>กระทรวง</div>ศึกษา`, unless it's a loose one.
- Thai that's copied from some PDFs has private characters for its tone marks, such as U+F70A. These
  don't match the real marks in either kind of search.

### Looking after an index
- Keep INDEX out of the public site. It has each page's text, and a withdrawn page's stays there
  until a full merge or a build.
- New index files take their mode from the umask, so protect the folder rather than its files.
- An update from an empty folder, such as a disk that isn't mounted, removes every page and exits
  with 0. The next good update puts them back.
- A disk error in a change's last steps exits with 2, though the change has been made. It has also
  been made if the exit code is 101 or 141.
- Merge now and then. If an index has more files than the system lets a program open, a search,
  `status`, an update and a withdrawal fail, and say to merge it. A merge and a build work with any
  number of files.
- If the index's `manifest` is lost or damaged, even a build refuses, since that file lists the
  withdrawn pages. Build in a new folder, and withdraw them again.

### Older indexes and programs
- An index that an older program made still serves. An update reads every page afresh, so it takes
  out the tagged pages and puts right any that the older program misread.
- `--loose` is refused, with exit code 2, while the index has any file from before there was such a
  search. A build replaces those files, and so does a merge that takes them all in.
- A program from before noindex tags were heeded can't read an index that this one has changed, and
  calls its manifest damaged.

### Speed and size
- On a generated site of 50,000 pages (720 MB), a build took 38 s on two cores and 1.2 GB of memory,
  and wrote 1.5 GB. An update took 4 s, and a full merge 32 s.
- The lists for `--loose` were a quarter of that index. They may make a large Thai site's index grow
  by half, and a small or English site's by more.
- On that site, a search with `--limit`, loose or not, took 0.2 to 0.35 s for a word that's on every
  page, and 0.9 s for the single letter า. On 10,000 pages, such a word took under 0.1 s.
- A phrase that repeats itself is slow, since a pair's list is read again for each repeat. A search
  for 100 dots took about 5 s on 2,000 pages of forms with dotted lines.

## What's proved
The proofs are about what a command finds or saves. They rely on these, which are only tested:
- Commands succeed when they should.
- A build or an update looks at every page, reads the whole of the right file, and stores that file's
  title and text under the page's name.
- Names and phrases are read rightly from the command line, and the results are printed rightly.
- A command opens all of the index's files, and they and the lists of withdrawn and tagged pages read
  back as they were saved.
- A lost or damaged file is noticed, and commands take turns to change the index.

Below, a *sound* index file is one that has its pages' text, and every position of each pair of
groups. [src/segment_layout.stet](src/segment_layout.stet) says that in full.

**A search finds exactly what a plain scan does.** [src/plain_scan.stet](src/plain_scan.stet) says
what a scan finds.
- A group ends just before the next character that isn't an attached mark. Which characters are
  marks is only tested.
- Each index file is sound as it's written, and has every page that was added to it.
- If the files are sound, a search finds each page whose newest copy has the phrase, once, with just
  the matches that a plain scan finds. It finds no other page, and no old or hidden copy.
- The pages with the most matches come first, and ties are in order of name.

**A loose search finds exactly what a plain scan of the rewritten pages does.**
[src/loose_steps.stet](src/loose_steps.stet) gives the five steps.
- Text is rewritten by just those steps, in order. They never add a Thai consonant or a tone mark
  that the text lacks, or remove the last of one that it has.
- All that's proved of a search holds for a loose one, on the rewritten phrase and pages.
- The phrase and the pages are both rewritten with `--loose`, and neither is without it. That an
  older index refuses `--loose`, and doesn't give part of the answer, is only tested.

**A search reads only what it needs, and writes no file.**
- It reads only the lists of the phrase's own pairs, and the text of no more pages than `--limit`.
  For a phrase of one group, those are all the pairs that start with it.
- In a list, it picks all the blocks that could continue a match, and no others. That it reads no
  other block, and only a small part of the dictionary, is only tested.

**A merge changes no page, and revives none.** If the old files are sound, the index has the same
pages afterwards, each with the title and text of its newest copy. A page that was gone stays gone.

**An update indexes the pages that have changed.** Only two parts of this are proved: if the files
are sound, its comparison tells rightly whether a page's title or text has changed, and it keeps the
older files. That it then writes each changed page, and hides none by mistake, is only tested.

**A withdrawn page stays gone.**
- After a withdrawal succeeds, with `--ahead` or without, each of its names is on the withdrawn
  list. It hides each page that wasn't on the list already, and keeps the older files.
- A withdrawal that's refused for one of its names writes no index file, and saves no list. Which
  names are refused is only tested.
- Only `restore` takes a name off the list. It takes off just the names that it's given, and changes
  no page.
- No build or update indexes a page that's on the list.

**A page that's found to have a noindex tag isn't searched.** Finding the tag is only tested.
- A build or an update indexes only pages that it has just read and found no tag in.
- No other page is left over. A build that succeeds has saved an index with no older file, and an
  update hides each page that it didn't just read without a tag, including those that were deleted.
- No other command changes the list of tagged pages, and `restore` saves nothing if one of its names
  is on it. That the list has the right pages, and that a page comes back without its tag, is only
  tested.

**A change takes its steps in a safe order.** It writes the new file, switches to it, and then
removes the old ones. That this survives a crash is only tested.

## What's only tested
`stet prove` checks the proofs, and `stet test --scripts` runs the tests. A module's tests are beside
it in src/, those of whole commands are in src/commands/, and the scripts in test/ run the built
program.

**Searches** of both kinds are compared with a separate plain scan on generated pages, and with the
built program on a site of 2,000 pages. Each excerpt of a generated page is checked to be a run of
its whole groups, with the phrase in each bracket. Loose excerpts are checked in that way on short
pages, and on examples for their 24 groups on each side. What a search reads is tested by watching
its reads, and by spoiling the lists, blocks and pages that it shouldn't need.

**Changes to an index** are tested by generated series of commands, which also change titles and add
and take out noindex tags. After each step, the pages and the searches are compared with a model's.
A generated name is tested to withdraw and restore just its own page when it's typed as it was
printed. A merge is tested to keep only a few files open, however many it merges.

**Reading a page** is tested on examples, and on generated pages with badly nested tags, drawings
that are left open, and things that are left open in a `<noscript>`. A noindex tag is looked for in
those pages too, and with generated `content`. What a browser shows is worked out from the HTML
standard, and no browser is run.

**Encodings** are tested on generated pages. One in TIS-620 has to be read just as it is in UTF-8,
whether its charset is in the head, the body or an XML declaration. Thai in UTF-16 has to be read
rightly or left out.

**Faults** are tested by giving each command that changes the index a kill, a power cut and a disk
error at its file operations, and by running it beside a search or another change. Every piece of
the index is checked against its checksum as it's read. With each byte of a small index damaged in
turn, a search is tested to be refused or to give the right answer.

**Older indexes** are tested on three that earlier programs wrote, for what the limits above say of
them. The files of a fourth are compared byte for byte with what this program writes.
