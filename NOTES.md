# Notes

## Open questions
- **Should spellings that look alike match?** SPEC.md asks for exactly what a plain scan finds, so
  they don't: `covid` doesn't find `COVID`, and `สำนัก` doesn't find `สํานัก` (typed with ◌ํ and า).
- **Which vowels are "attached"?** We take it to mean those above or below a letter, and ำ. The
  vowels that stand beside a letter (เ แ โ ใ ไ ะ า) are groups of their own, so `กา` is found in `เกาะ`.
- **Does a withdrawn page come back if its file is still on the site?** We assume not, even if the
  file changes or the index is built again. The webmaster has to restore it by name.

## Rules that must always hold
1. A search finds exactly the matches that a plain scan on the same group boundaries would find.
2. Only the newest copy of a page is searched.
3. A withdrawn page stays gone after any merge, update or build, until I restore it.
4. A merge never changes what a search finds.
5. A search reads only the lists it needs, and changes nothing.
6. If a command is cut short, or runs beside another, I get the old index or the new one, never a mix.
7. A damaged index is reported, and never gives me a wrong answer.
