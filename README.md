# thaisearch

Search for a Thai site that's made of plain files. Thai has no spaces between its words, so
`thaisearch` groups each letter with its attached vowel and tone marks, and indexes every pair of
neighboring groups. It finds any phrase with no dictionary, and doesn't take ปา for ป่า.

Build it with `stet release -o out/thaisearch`, and put `out` on your PATH.

```console
$ mkdir site
$ echo '<title>กรมน้ำ</title><p>ประหยัด<b>น้ำ</b>วันนี้' > site/index.html
$ echo 'ฝนตกน้ำท่วม' > site/rain.txt
$ thaisearch build ix site
indexed 2 pages
$ thaisearch search ix น้ำ
index.html (2 matches) กรมน้ำ
  กรม[น้ำ] ประหยัด[น้ำ]วันนี้
rain.txt (1 match)
  ฝนตก[น้ำ]ท่วม
$ echo 'น้ำลดแล้ว' > site/rain.txt
$ thaisearch update ix site
indexed 1 page
$ thaisearch withdraw ix index.html
withdrew 1 page
$ thaisearch merge ix
merged 3 files into one
$ thaisearch search ix น้ำ
rain.txt (1 match)
  [น้ำ]ลดแล้ว
```

| Command | What it does |
|-|-|
| `build INDEX SITE` | Indexes the folder SITE afresh, into the folder INDEX. This also mends a damaged index file. |
| `update INDEX SITE` | Puts new, changed and deleted pages in a small extra file. |
| `withdraw INDEX PAGE...` | Hides pages, named as a search prints them, even if their files stay on the site. |
| `restore INDEX PAGE...` | Lets the next update or build index them again. |
| `merge INDEX` | Merges the index's files into one. With `--extras` it leaves the main file alone, which is quicker. |
| `status INDEX` | Counts the pages and files, and lists the withdrawn pages. |
| `search INDEX PHRASE` | Prints the pages with the most matches first. `--limit N` limits the pages, and `--excerpts N` the excerpts of each (3 by default). |

The exit code is 0 for success, 1 if a search found nothing, 2 for a failure, and 3 if a build or
an update finished but left out a page whose encoding it couldn't read.

Pages are `.html`, `.htm` and `.txt` files in UTF-8. An HTML page may be in TIS-620 or Windows-874
if a `<meta>` tag says so. Keep INDEX out of the public site: it has each page's text, and a
withdrawn page's stays there until a full merge or a build. Merge now and then, since a command
opens every extra file. [NOTES.md](NOTES.md) has the finer rules, and
[src/segment.stet](src/segment.stet) describes the file format.

On a generated site of 50,000 pages (760 MB), a build took 21 s and 480 MB of memory, and wrote
940 MB. An update took 4 s, and a full merge 15 s. A search with `--limit` took 20 to 50 ms for a
phrase, 0.2 s for a word that's on every page, and 2 s for the single letter า.

## What's proved
- A group ends just before the next character that isn't an attached mark. Which characters are
  marks is only tested.
- A block of positions reads back as it was written.
- From a list's skip table, a search picks all the blocks that could continue a match, and no
  others. Given their positions, it keeps exactly the matches that do continue.
- A search only returns a page's copy if no newer index file replaces it or marks it as gone.
  Reading from the files which pages they mention is only tested.
- The plan for a merge gives every page the copy that it had before, and revives none that's gone.
  That the merged file follows the plan is only tested.
- The list of files that a build or an update indexes has no page that's on the withdrawn list.
  Keeping that list is only tested.
- A change takes its steps in a safe order: write the new file, switch to it, remove the old ones.
  What each step does is only tested.
- A search writes no file.

## What's tested, or checked as it runs
- That a whole search finds exactly what a plain scan does is tested: on generated pages, after
  generated series of commands, and with the built program on a site of 2,000 pages.
- That a search reads no other lists is tested, by spoiling them. So are the text that's taken
  from HTML, and the excerpts.
- Each command that changes the index is tested with a kill, a power cut and a disk error at its
  file operations, and beside a search or another change.
- Every piece of the index is checked against its checksum as it's read.
