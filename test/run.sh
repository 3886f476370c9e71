#!/bin/sh
# Tests the output and exit codes of the built program, $PROGRAM. It runs in an empty folder.
set -eu

# Runs a command, saves what it prints in the files out and err, and checks its exit code.
expect_exit() {
  expected_code=$1
  shift
  code=0
  "$@" > out 2> err || code=$?
  if [ "$code" != "$expected_code" ]; then
    echo "$*: expected exit code $expected_code, but got $code: $(cat err)"
    exit 1
  fi
}

expect_text() {
  grep -qF -- "$2" "$1" || { echo "expected '$2' in $1, but got: $(cat "$1")"; exit 1; }
}

echo '<testsuite name="Cart"><testcase name="adds"><failure/></testcase></testsuite>' > first.xml
echo '<testsuites><testsuite><testcase classname="Cart" name="adds"/></testsuite></testsuites>' > retry.xml
head -c 70 retry.xml > cut.xml

expect_exit 1 "$PROGRAM" first.xml -o merged.xml
expect_text out 'FAILED: 1 test, 1 failed'

expect_exit 0 "$PROGRAM" first.xml retry.xml -o merged.xml
expect_text out 'PASSED: 1 test, 1 flaky'
expect_text merged.xml '<flakyFailure>'

expect_exit 3 "$PROGRAM" first.xml retry.xml cut.xml -o merged.xml
expect_text out 'cut.xml: XML syntax error on line 1: unexpected EOF'

expect_exit 3 "$PROGRAM" retry.xml lost.xml -o merged.xml
expect_exit 2 "$PROGRAM" retry.xml -o retry.xml

# A link out of a folder can't hide a failure.
mkdir shards elsewhere
cp retry.xml shards/
cp first.xml elsewhere/
ln -s retry.xml shards/latest
expect_exit 0 "$PROGRAM" shards -o merged.xml
ln -s ../elsewhere shards/more
expect_exit 3 "$PROGRAM" shards -o merged.xml
expect_text out "shards/more: it's a link that leads out of the folder"

# An ignored file beside such a link doesn't change the plan.
mkdir linked
ln -s ../elsewhere linked/more
expect_exit 3 "$PROGRAM" linked --baseline retry.xml -o merged.xml --retry without.json
echo '<coverage/>' > linked/coverage.xml
expect_exit 3 "$PROGRAM" linked --baseline retry.xml -o merged.xml --retry plan.json
expect_text out 'Ignored files (1):'
cmp without.json plan.json

# A pattern for --baseline is refused, even if it matches links to other folders.
mkdir old
ln -s ../elsewhere/first.xml old/a.xml
ln -s ../shards/retry.xml old/b.xml
expect_exit 2 "$PROGRAM" first.xml --baseline old/*.xml -o refused.xml
expect_text err 'old/b.xml comes straight after a baseline'
test ! -e refused.xml

expect_exit 0 "$PROGRAM" --help
expect_text out usage
