#!/bin/sh
# Runs the built program, $PROGRAM, on a small site. It starts in an empty folder.
set -eu

# Runs the program, and checks its exit code and all that it prints on standard output.
expect() {
  expected_code=$1
  expected_output=$2
  shift 2
  code=0
  output=$("$PROGRAM" "$@") || code=$?
  if [ "$code" != "$expected_code" ] || [ "$output" != "$expected_output" ]; then
    echo "$*: expected $expected_code and '$expected_output', but got $code and '$output'"
    exit 1
  fi
}

mkdir -p site/ข่าว
echo '<title>กรมน้ำ</title><p>ประหยัดน้ำวันนี้' > site/index.html
echo 'ฝนตกน้ำท่วม' > site/ข่าว/ฝน.txt

# A link isn't followed, and a named pipe isn't opened.
echo 'ความลับ' > secret.txt
ln -s ../secret.txt site/link.txt
mkfifo site/pipe.txt

expect 0 'indexed 2 pages' build ix site
expect 0 'ข่าว/ฝน.txt (1 match)
  ฝนตก[น้ำท่วม]' search ix น้ำท่วม
expect 1 '' search ix ความลับ

# A phrase in TIS-620 is refused, and isn't searched for without those bytes.
expect 2 '' search ix "$(printf 'ฝน\271\351\323')"

# A file's name needn't be UTF-8.
old_name=$(printf '\271\351\323.txt')
echo 'ชื่อเก่า' > "site/$old_name"
expect 0 'indexed 1 page' update ix site
expect 0 'withdrew 1 page' withdraw ix "$old_name"
expect 1 '' search ix ชื่อเก่า
expect 0 '2 pages in 3 files
withdrawn: \xb9\xe9\xd3.txt' status ix
expect 0 'restored 1 page, for the next update to index' restore ix '\xb9\xe9\xd3.txt'
rm "site/$old_name"

# The site may be named by a link, and the index may be inside it.
ln -s site current
expect 0 'indexed 2 pages' build current/search current
(cd site && expect 0 'indexed 0 pages' update search .)

# With its folders the wrong way round, a build makes nothing.
expect 2 '' build new-site new-index
test ! -e new-site
