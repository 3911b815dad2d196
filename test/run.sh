#!/bin/sh
# Tests the output and exit codes of the built program, $PROGRAM. It runs in an empty folder.
set -eu

# Runs a command, saves what it prints in the files out and err, and checks its exit code.
expect_exit() {
  expected_code=$1
  shift
  code=0
  "$@" > out 2> err || code=$?
  if [ "$code" != "$expected_code" ]; then
    echo "$*: expected exit code $expected_code, but got $code: $(cat err)"
    exit 1
  fi
}

expect_text() {
  grep -qF -- "$2" "$1" || { echo "expected '$2' in $1, but got: $(cat "$1")"; exit 1; }
}

mkdir -p shop/scores/duos
cat > shop/catalog.csv <<END
file,title,composer,instruments,period,difficulty
air.pdf,Air,Bach,Violin,Baroque,2
duos/duet.pdf,Duet,Bach,Violin;Cello,Baroque,2
jig.pdf,Jig,Bach,Cello,Baroque,2
END
for file in air.pdf duos/duet.pdf jig.pdf; do echo "music of $file" > "shop/scores/$file"; done

expect_exit 0 "$PROGRAM" shop/catalog.csv shop/scores shop/shelf -n 2
expect_text out 'Would add 4 links and 2 folders'
test ! -e shop/shelf

expect_exit 0 "$PROGRAM" shop/catalog.csv shop/scores shop/shelf -n 2 --apply

# The links still work when the whole shop is somewhere else.
mv shop moved
expect_text 'moved/shelf/Instrument - Cello/Duet - Bach.pdf' 'music of duos/duet.pdf'
expect_text 'moved/shelf/Instrument - Violin/Duet - Bach.pdf' 'music of duos/duet.pdf'
expect_exit 0 "$PROGRAM" moved/catalog.csv moved/scores moved/shelf
expect_text out 'No links need to change'

# They're mended when only the shelf has moved.
mv moved/shelf shelf
expect_exit 0 "$PROGRAM" moved/catalog.csv moved/scores shelf --apply
expect_text 'shelf/Instrument - Cello/Jig - Bach.pdf' 'music of jig.pdf'

# A catalog in a pipe can only be read once, whether the shelf is new or not.
for expected in 'Added 3 links' 'No links need to change'; do
  cat moved/catalog.csv | expect_exit 0 "$PROGRAM" /dev/stdin moved/scores piped --apply
  expect_text out "$expected"
done

expect_exit 1 "$PROGRAM" missing moved/scores shelf
expect_text err 'no such file or folder'

expect_exit 2 "$PROGRAM" moved/catalog.csv moved/scores shelf -n 1
expect_text err 'must be at least 2'

expect_exit 0 "$PROGRAM" --help
expect_text out usage
