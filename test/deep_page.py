#!/usr/bin/env python3
# A page is read in good time however deeply its tags nest, and however many of them close nothing.
import os
import subprocess

COUNT = 300_000
ENDING = "<div><svg></div><script>'<p>ลับ'</script>ข่าว"
PAGES = {
    "blocked.html": "<span><div>" + "<i>" * COUNT + "</span>" * COUNT,
    "drawing.html": "<svg>" + "<g>" * COUNT + "</a>" * COUNT,
    "reopened.html": "<div>" * COUNT + "<b>" * COUNT + "</div><br>" * COUNT,
    "drawings.html": "<a><svg></a>" * COUNT,
    "noscripts.html": "<div>" * COUNT + "<noscript><b><iframe></noscript>" * COUNT,
    "endless.html": "<noscript></a>" * COUNT,
}


def run(*arguments):
    command = [os.environ["PROGRAM"], *arguments]
    return subprocess.run(command, capture_output=True, encoding="utf-8", timeout=30).stdout


os.mkdir("site")
for name, opening in PAGES.items():
    with open(f"site/{name}", "w", encoding="utf-8") as file:
        file.write(opening + ENDING)

assert run("build", "ix", "site") == "indexed 6 pages\n"
assert run("search", "ix", "ข่าว") == "".join(f"{name} (1 match)\n  [ข่าว]\n" for name in sorted(PAGES))
