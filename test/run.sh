#!/bin/sh
# Tests the output and exit codes of the built program, $PROGRAM. It runs in an empty folder.
set -eu

# Runs a command, saves what it prints in the files out and err, and checks its exit code.
expect_exit() {
  expected_code=$1
  shift
  code=0
  "$@" > out 2> err || code=$?
  if [ "$code" != "$expected_code" ]; then
    echo "$*: expected exit code $expected_code, but got $code: $(cat err)"
    exit 1
  fi
}

expect_text() {
  grep -qF -- "$2" "$1" || { echo "expected '$2' in $1, but got: $(cat "$1")"; exit 1; }
}

mkdir site
echo '<p>{{ name }}</p>' > site/page.html
echo '{"name": "<Ann>"}' > data.json
echo '<p>&lt;Ann&gt;</p>' > expected
expect_exit 0 "$PROGRAM" render site page.html --data data.json
diff expected out
expect_exit 0 "$PROGRAM" render site page.html --data data.json --out page.html
diff expected page.html

expect_exit 1 "$PROGRAM" render site page.html --out page.html
expect_text err 'page.html:1:'
diff expected page.html

# A link in the folder can't be used to read a file outside it.
echo secret > secret.txt
ln -s ../secret.txt site/link.html
expect_exit 2 "$PROGRAM" render site link.html

expect_exit 0 "$PROGRAM" --help
expect_text out usage
