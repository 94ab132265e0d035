#!/usr/bin/env python3
# Compares the built program with a plain scan, on a site whose lists have thousands of blocks.
import functools
import os
import random
import re
import subprocess

MARKS = "\u0e31\u0e33-\u0e3a\u0e47-\u0e4e"
WORDS = """กระทรวง การ กา ก่า ประกาศ ประชาชน น้ำ นำ ป่า ปา ไม้ ไม่ ที่ ที ผู้ ใหญ่ สิทธิ์ สิทธิ เกาะ
งบประมาณ ๒๕๗๐ นานา ข่าว ขาว ข้าว จัดซื้อ จัดจ้าง สำนักงาน PDF
นํ้า นำ้ ท่ี เเห่ง แห่่ง เ 2570 pdf""".split() + [" "]
WEIGHTS = [1 / rank for rank in range(1, len(WORDS) + 1)]

rng = random.Random(1)
searched = {}


def run(*arguments):
    done = subprocess.run([os.environ["PROGRAM"], *arguments], capture_output=True, encoding="utf-8")
    assert done.stderr == "" and done.returncode == (0 if done.stdout else 1), (arguments, done)
    return done.stdout


def write_page(name, words):
    text = " ".join("".join(rng.choices(WORDS, WEIGHTS, k=words)).split())
    with open(f"site/{name}", "w", encoding="utf-8") as file:
        file.write(f"<p>{text}</p>")
    searched[name] = text


def tag_page(name):
    with open(f"site/{name}", "a", encoding="utf-8") as file:
        file.write('<meta name="robots" content="noindex">')
    del searched[name]


def scan(text, phrase):
    """Counts the places where the phrase starts and ends between groups."""
    count, at = 0, text.find(phrase)
    while at >= 0:
        end = at + len(phrase)
        count += not re.search(f"[{MARKS}]", text[at] + text[end : end + 1])
        at = text.find(phrase, at + 1)
    return count


@functools.cache
def rewrite(text):
    """Takes the steps of a loose search."""
    text = text.encode().lower().decode().translate(str.maketrans("๐๑๒๓๔๕๖๗๘๙", "0123456789"))
    text = re.sub(f"((?<=[0-9]) (?=[0-9])|(?<=[a-z]) (?=[a-z])| (?=[{MARKS}]))| ", r"\1", text)
    text = re.sub("\u0e4d([\u0e48-\u0e4b]*)า", "\\1\u0e33", text.replace("เเ", "แ"))
    return re.sub(f"[{MARKS}]{{2,}}", lambda marks: "".join(sorted(set(marks[0]))), text)


def check(phrases):
    check_spelling(phrases, lambda text: text)
    check_spelling(phrases, rewrite, "--loose")


def check_spelling(phrases, spell, *options):
    for phrase in phrases:
        counts = {name: scan(spell(text), spell(phrase)) for name, text in searched.items()}
        names = sorted((name for name in counts if counts[name]), key=lambda n: (-counts[n], n))
        printed = run("search", "ix", phrase, "-e", "0", *options)
        lines = [line.split() for line in printed.splitlines()]
        found = [(name, int(count[1:].replace(",", ""))) for name, count, _ in lines]
        assert found == [(name, counts[name]) for name in names], (phrase[:40], options)


os.mkdir("site")
for number in range(2000):
    write_page(f"{number}.html", 300)
write_page("long.html", 300_000)
whole_page = searched["1999.html"]
phrases = ["น้ำ", "ป่", "ไม", "นานา", "สิทธิ", "การกา", "แห่ง", "เก", "2570 pdf", whole_page]
phrases += ["".join(rng.choices(WORDS[:-1], k=length)) for length in [2, 2, 3, 3, 4]]
run("build", "ix", "site")
check(phrases)

for batch in range(3):
    for number in rng.sample(range(1000), 50):
        write_page(f"{number}.html", 300)
    os.remove(f"site/{1000 + batch}.html")
    for number in range(1200 + 100 * batch, 1300 + 100 * batch):
        tag_page(f"{number}.html")
    write_page(f"{1200 + batch}.html", 300)  # This takes its tag out.
    run("update", "ix", "site")
    run("withdraw", "ix", f"{1100 + batch}.html")
    del searched[f"{1000 + batch}.html"], searched[f"{1100 + batch}.html"]
check(phrases)

assert run("merge", "ix", "--extras") == "merged 6 files into one\n"
check(phrases)
assert run("merge", "ix") == "merged 2 files into one\n"
check(phrases)
assert run("status", "ix").count(" (noindex)\n") == 297
assert sorted(os.listdir("ix")) == ["000009.segment", "manifest"]
