#!/bin/sh
# Tries the built program, $PROGRAM, on a real disk. It runs in an empty folder.
set -eu

# Runs the program, which has to exit with 1 and print this text as its error.
expect_refusal() {
  text=$1
  shift
  code=0
  "$PROGRAM" "$@" > out 2> err || code=$?
  if [ "$code" != 1 ] || ! grep -qF -- "$text" err; then
    echo "$*: expected exit code 1 and '$text', but got $code: $(cat err)"
    exit 1
  fi
}

mkdir -p p/default p/variants/short
printf 'Join us' > p/default/title.txt
printf 'Join' > p/variants/short/title.txt
echo '{"variants": {"short": {}}, "experiments": {}}' > p/experiments.json
"$PROGRAM" show p short | grep -qF 'title.txt  (from short)'

# Links and pipes are refused.
ln -s ../variants/short/title.txt p/default/link
expect_refusal 'default/link' show p default
rm p/default/link
mkfifo p/variants/short/pipe
expect_refusal 'short/pipe' show p default
rm p/variants/short/pipe
