#!/bin/sh
# Tests the output and exit codes of the built program, $PROGRAM. It runs in an empty folder.
set -eu

# Runs a command, saves what it prints in the files out and err, and checks its exit code.
expect_exit() {
  expected_code=$1
  shift
  code=0
  "$@" > out 2> err || code=$?
  if [ "$code" != "$expected_code" ]; then
    echo "$*: expected exit code $expected_code, but got $code: $(cat err)"
    exit 1
  fi
}

expect_text() {
  grep -qF -- "$2" "$1" || { echo "expected '$2' in $1, but got: $(cat "$1")"; exit 1; }
}

mkdir site
echo '<p>{{ name }}</p>' > site/page.html
echo '{"name": "<Ann>"}' > data.json
echo '<p>&lt;Ann&gt;</p>' > expected
expect_exit 0 "$PROGRAM" render site page.html --data data.json
diff expected out
expect_exit 0 "$PROGRAM" render site page.html --data data.json --out page.html
diff expected page.html

expect_exit 1 "$PROGRAM" render site page.html --out page.html
expect_text err 'page.html:1:'
diff expected page.html

# A link in the folder can't be used to read a file outside it.
echo secret > secret.txt
ln -s ../secret.txt site/link.html
expect_exit 2 "$PROGRAM" render site link.html

# A build leaves a page that is already right untouched. DIR itself may be a link.
echo '{% page "page.html" %}first{% endpage %}{% page "page.html" %}a/b{% endpage %}' > site/plan
build() { "$PROGRAM" build site plan --data data.json --out "$1"; }
umask 022
expect_exit 0 build www/new
diff expected www/new/a/b
ls -l www/new/a/b > listed
expect_text listed '-rw-r--r--'
touch -t 200001010000 www/new/a/b
ls -li www/new/a/b > listed
ln -s www/new linked
expect_exit 0 build linked
expect_text out 'same a/b'
ls -li www/new/a/b | diff listed -

# Two pages can be hard links to one file, and its other links are left alone.
echo old > kept
ln -f kept www/new/first
ln -f kept www/new/a/b
expect_exit 0 build www/new
diff expected www/new/first
diff expected www/new/a/b
expect_text kept old

# Builds into the folder `blocked`, which has to fail before the first page is written.
expect_blocked() {
  expect_exit "$1" build blocked
  expect_text err "$2"
  [ ! -e blocked/first ] || { echo "a page was written despite '$2'"; exit 1; }
  rm -r blocked
  mkdir -p blocked/a
}

mkdir blocked elsewhere
ln -s ../elsewhere blocked/a
expect_blocked 3 'blocked/a: '
ln -s ../../elsewhere/gone blocked/a/b
expect_blocked 3 'blocked/a/b: '
cp expected blocked/a/c
ln -s c blocked/a/b
expect_blocked 3 'blocked/a/b: '
mkfifo blocked/a/b
expect_blocked 3 'blocked/a/b: '
ln data.json blocked/a/b
expect_blocked 2 'blocked/a/b is one of the inputs'
rmdir elsewhere

expect_exit 0 "$PROGRAM" --help
expect_text out usage
