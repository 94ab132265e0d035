#!/usr/bin/env python3
# Compares the built program with a plain scan, on a site whose lists have thousands of blocks.
import os
import random
import re
import subprocess

MARKS = "\u0e31\u0e33-\u0e3a\u0e47-\u0e4e"
WORDS = """กระทรวง การ กา ก่า ประกาศ ประชาชน น้ำ นำ ป่า ปา ไม้ ไม่ ที่ ที ผู้ ใหญ่ สิทธิ์ สิทธิ เกาะ
งบประมาณ ๒๕๗๐ นานา ข่าว ขาว ข้าว จัดซื้อ จัดจ้าง สำนักงาน PDF""".split() + [" "]
WEIGHTS = [1 / rank for rank in range(1, len(WORDS) + 1)]

rng = random.Random(1)
searched = {}


def run(*arguments):
    done = subprocess.run([os.environ["PROGRAM"], *arguments], capture_output=True, encoding="utf-8")
    assert done.stderr == "" and done.returncode == (0 if done.stdout else 1), (arguments, done)
    return done.stdout


def write_page(name, words):
    text = " ".join("".join(rng.choices(WORDS, WEIGHTS, k=words)).split())
    with open(f"site/{name}", "w", encoding="utf-8") as file:
        file.write(f"<p>{text}</p>")
    searched[name] = text


def scan(text, phrase):
    """Counts the places where the phrase starts and ends between groups."""
    count, at = 0, text.find(phrase)
    while at >= 0:
        end = at + len(phrase)
        count += not re.search(f"[{MARKS}]", text[at] + text[end : end + 1])
        at = text.find(phrase, at + 1)
    return count


def check(phrases):
    for phrase in phrases:
        counts = {name: scan(text, phrase) for name, text in searched.items()}
        names = sorted((name for name in counts if counts[name]), key=lambda n: (-counts[n], n))
        lines = [line.split() for line in run("search", "ix", phrase, "-e", "0").splitlines()]
        found = [(name, int(count[1:].replace(",", ""))) for name, count, _ in lines]
        assert found == [(name, counts[name]) for name in names], phrase[:40]


os.mkdir("site")
for number in range(2000):
    write_page(f"{number}.html", 300)
write_page("long.html", 300_000)
whole_page = searched["1999.html"]
phrases = ["น้ำ", "ป่", "ไม", "นานา", "สิทธิ", "การกา", whole_page]
phrases += ["".join(rng.choices(WORDS[:-1], k=length)) for length in [2, 2, 3, 3, 4]]
run("build", "ix", "site")
check(phrases)

for batch in range(3):
    for number in rng.sample(range(1000), 50):
        write_page(f"{number}.html", 300)
    os.remove(f"site/{1000 + batch}.html")
    run("update", "ix", "site")
    run("withdraw", "ix", f"{1100 + batch}.html")
    del searched[f"{1000 + batch}.html"], searched[f"{1100 + batch}.html"]
check(phrases)

assert run("merge", "ix", "--extras") == "merged 6 files into one\n"
check(phrases)
assert run("merge", "ix") == "merged 2 files into one\n"
check(phrases)
assert sorted(os.listdir("ix")) == ["000009.segment", "manifest"]
