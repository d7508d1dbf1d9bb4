#!/bin/sh
# Tests the output and exit codes of the built program, $PROGRAM. It runs in an empty folder.
set -eu

# Runs a command, saves what it prints in the files out and err, and checks its exit code.
expect_exit() {
  expected_code=$1
  shift
  code=0
  "$@" > out 2> err || code=$?
  if [ "$code" != "$expected_code" ]; then
    echo "$*: expected exit code $expected_code, but got $code: $(cat err)"
    exit 1
  fi
}

expect_text() {
  grep -qF -- "$2" "$1" || { echo "expected '$2' in $1, but got: $(cat "$1")"; exit 1; }
}

mkdir app elsewhere
echo 'CREATE TABLE parcelas (id int, año int);' > tablas.sql

# In Latin-1, the byte 361 (in octal) is ñ. If the file were run, it would end before the query.
printf '# coding: latin-1\nraise SystemExit\nc.execute("SELECT a\361o FROM parcelas")\n' > app/viejo.py
ln -s ../elsewhere app/linked
ln -s gone.py app/broken.py

expect_exit 0 "$PROGRAM" map --layout tablas.sql app
expect_text out 'reads     app/viejo.py:3 <module>'
expect_text out "app/linked:1 <file>: can't be read"
expect_text out "app/broken.py:1 <file>: can't be read"

# The application isn't run or changed, even from inside it, where its modules have names that the
# tool's own Python imports. If one were imported, there would be no report.
mkdir -p trap/reconstruct
for name in ast textwrap finder sitecustomize reconstruct/__init__; do
  printf 'import os\nos._exit(3)\nc.execute("SELECT id FROM parcelas")\n' > "trap/$name.py"
done
cp -R trap untouched
cd trap
"$PROGRAM" check --layout ../tablas.sql . > ../out
cd ..
expect_text out 'Found 5 queries, 0 with problems.'
diff -r trap untouched

expect_exit 2 "$PROGRAM" map --layout tablas.sql missing
expect_text err 'no such file or folder'

expect_exit 0 "$PROGRAM" --help
expect_text out usage
