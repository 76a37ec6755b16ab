#!/bin/sh
# Tries the built program, $PROGRAM, on a real disk. It runs in an empty folder.
set -eu

# Runs the program, which has to exit with 1 and print this text as its error.
expect_refusal() {
  text=$1
  shift
  code=0
  "$PROGRAM" "$@" > out 2> err || code=$?
  if [ "$code" != 1 ] || ! grep -qF -- "$text" err; then
    echo "$*: expected exit code 1 and '$text', but got $code: $(cat err)"
    exit 1
  fi
}

mkdir -p p/default/old p/default/new/empty/inside p/variants/short p/variants/long
printf 'Join us' > p/default/title.txt
printf 'Sale' > p/default/old/banner.txt
printf 'Join' > p/variants/short/title.txt
printf 'New' > p/variants/short/new
printf 'Join us today' > p/variants/long/title.txt
not_utf8=$(printf 'caf\351')
printf '\000\377' > "p/variants/short/$not_utf8"
chmod 640 p/default/title.txt
cat > p/experiments.json <<'END'
{
  "variants": {"short": {"hides": ["old/banner.txt"]}, "long": {}},
  "experiments": {"copy": {"status": "finished", "groups": ["short", "long"], "winner": "short"}}
}
END

# Links and pipes are refused.
ln -s ../variants/long/title.txt p/default/link
expect_refusal 'default/link' apply p
rm p/default/link
mkfifo p/variants/short/pipe
expect_refusal 'short/pipe' apply p
rm p/variants/short/pipe
mv p/variants/long long
ln -s ../default p/variants/long
expect_refusal 'variants/long' apply p
rm p/variants/long
mv long p/variants/long

# Looking changes nothing, and nor does a refused choice.
cp -R p before
"$PROGRAM" preview p | grep -qF 'replace   title.txt'
"$PROGRAM" show p short | grep -qF 'title.txt  (from short)'
expect_refusal 'no clash' choose p title.txt copy
diff -r before p

# The winner's files become the defaults, a replaced one keeps its mode, and nothing else is left.
"$PROGRAM" apply p > out
diff -r before/variants/short p/default
[ -n "$(find p/default/title.txt -perm 640)" ]
[ "$(ls -A p | tr '\n' ' ')" = 'default experiments.json variants ' ]
[ -z "$(ls -A p/variants)" ]

# A folder that the register doesn't name isn't read, or its pipe would be refused.
mkdir p/variants/stray
mkfifo p/variants/stray/pipe
"$PROGRAM" apply p > out
[ -p p/variants/stray/pipe ]

# A choice can name a file that isn't UTF-8, and is still about that file once it has been saved.
rm -rf p
mkdir -p p/default p/variants/a p/variants/b
printf 'A' > "p/variants/a/$not_utf8"
printf 'B' > "p/variants/b/$not_utf8"
chmod 600 "p/variants/b/$not_utf8"
cat > p/experiments.json <<'END'
{
  "variants": {"a": {}, "b": {}},
  "experiments": {
    "one": {"status": "finished", "groups": ["a"], "winner": "a"},
    "two": {"status": "finished", "groups": ["b"], "winner": "b"}
  }
}
END
"$PROGRAM" choose p "$not_utf8" two > out
(umask 022 && "$PROGRAM" apply p > out)
[ "$(cat "p/default/$not_utf8")" = B ]

# A new default gets the usual mode, and not the variant's.
[ -n "$(find "p/default/$not_utf8" -perm 644)" ]

# A promotion of such a file is noted on a running test, whose winner then waits for a choice.
mkdir p/variants/a p/variants/b
printf 'first' > "p/variants/a/$not_utf8"
printf 'late' > "p/variants/b/$not_utf8"
cat > p/experiments.json <<'END'
{
  "variants": {"a": {}, "b": {}},
  "experiments": {
    "one": {"status": "finished", "groups": ["a"], "winner": "a"},
    "two": {"status": "running", "groups": ["b"]}
  }
}
END
"$PROGRAM" apply p > out
sed 's/"running"/"finished", "winner": "b"/' p/experiments.json > edited
mv edited p/experiments.json
"$PROGRAM" apply p > out
grep -qF 'default, from one, has the file' out
"$PROGRAM" choose p "$not_utf8" default > out
"$PROGRAM" apply p > out
[ "$(cat "p/default/$not_utf8")" = first ]
[ -z "$(ls -A p/variants)" ]

# Hiding needs no variants folder. A winner that hides a folder waits. Otherwise it only removes
# files, even if it names a path below a file or one that's too long for the disk.
rm -rf p
mkdir -p p/default/img p/default/old
touch p/default/title.txt p/default/img/hero.svg p/default/old/banner.txt
cat > p/experiments.json <<END
{
  "variants": {"a": {"hides": ["old/banner.txt", "img", "title.txt/x/y", "$(printf '%0300d' 0)/x"]}},
  "experiments": {"one": {"status": "finished", "groups": ["a"], "winner": "a"}}
}
END
"$PROGRAM" apply p > out
grep -qF 'hides a folder at img: list its files instead' out
[ -f p/default/old/banner.txt ]
sed 's/"img", //' p/experiments.json > edited
mv edited p/experiments.json
"$PROGRAM" apply p > out
[ "$(cd p/default && find . | LC_ALL=C sort | tr '\n' ' ')" = '. ./img ./img/hero.svg ./title.txt ' ]

# A private folder stays private, even if all of its files are swapped for others.
rm -rf p
mkdir -p p/default/staff p/variants/a/staff
touch p/default/staff/old.txt p/variants/a/staff/new.txt
chmod 700 p/default/staff
cat > p/experiments.json <<'END'
{
  "variants": {"a": {"hides": ["staff/old.txt"]}},
  "experiments": {"one": {"status": "finished", "groups": ["a"], "winner": "a"}}
}
END
(umask 022 && "$PROGRAM" apply p > out)
[ "$(ls p/default/staff)" = new.txt ]
[ -n "$(find p/default/staff -prune -perm 700)" ]

# A report that can't be printed has an exit code of its own.
if [ -w /dev/full ]; then
  code=0
  "$PROGRAM" apply p > /dev/full 2> err || code=$?
  [ "$code" = 3 ]
fi
