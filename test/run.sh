#!/bin/sh
# Tests the output and exit codes of the built program, $PROGRAM. It runs in an empty folder.
set -eu

# Runs a command, saves what it prints in the files out and err, and checks its exit code.
expect_exit() {
  expected_code=$1
  shift
  code=0
  "$@" > out 2> err || code=$?
  if [ "$code" != "$expected_code" ]; then
    echo "$*: expected exit code $expected_code, but got $code: $(cat err)"
    exit 1
  fi
}

expect_text() {
  grep -qF -- "$2" "$1" || { echo "expected '$2' in $1, but got: $(cat "$1")"; exit 1; }
}

mkdir configs
printf 'interface e1\n description AB-1\n' > configs/r1
printf 'interface e2\n description AB-1\n' > configs/r2
printf 'AB-1\nAB-12\n' > ids
printf 'circuit_id,device_a,interface_a,device_b,interface_b\nAB-1,r1,e1,r2,e2\n' > expected
expect_exit 0 "$PROGRAM" configs ids -o links.csv
diff expected links.csv
expect_text out 'never found  AB-12'

# An option before the operands doesn't change which files may be read.
printf 'ZZ-100\n' > other-ids
mkdir typed
printf 'interface e1\n description zz 100\n' > typed/r1
expect_exit 0 "$PROGRAM" --near-misses typed other-ids -o links.csv
expect_text out 'near miss    ZZ-100: r1 e1 has "zz 100"'

# A second name for a dump doesn't make a second device, and a pipe doesn't hang the run.
ln -s r1 configs/latest
mkfifo configs/pipe
expect_exit 0 "$PROGRAM" configs ids -o links.csv
diff expected links.csv
expect_text err 'latest was skipped'
expect_text err 'pipe was skipped'

# An input is safe under another name too.
ln -s configs/r1 to-dump
ln -s ids to-ids
ln -s configs/new to-new
ln -s to-new to-link
ln ids hard-ids
for name in to-dump to-ids to-new to-link hard-ids; do
  expect_exit 2 "$PROGRAM" configs ids -o "$name"
  expect_text err "can't be the inventory"
  expect_exit 2 "$PROGRAM" configs ids -o links.csv --report "$name"
  expect_text err "--report can't be the inventory"
done

test ! -e configs/new

# So is a dump that the folder only links to, whatever the way to that link.
mkdir store
odd=$(printf 'bod\370')
printf 'interface e3\n' > store/z
ln -s ../store/z configs/z
ln -s "$PWD/store" "configs/$odd"
ln -s configs/z to-z
ln -s "$PWD/to-z" to-to-z
ln -s "configs/$odd" to-store
rm links.csv
for name in configs/z "$PWD/configs/z" "configs/$odd/z" "configs/$odd/new" to-z to-to-z to-store/z; do
  expect_exit 2 "$PROGRAM" configs ids -o "$name"
  expect_text err "--out can't be the inventory"
  expect_exit 2 "$PROGRAM" configs ids -o links.csv --report "$name"
  expect_text err "--report can't be the inventory"
done

expect_text store/z 'interface e3'
test ! -e store/new
test ! -e links.csv
expect_exit 0 "$PROGRAM" configs ids -o configs/../links.csv
diff expected links.csv

# A link to somewhere else is followed, and a dump's second name doesn't let the dump be changed.
ln -s elsewhere.csv to-elsewhere
expect_exit 0 "$PROGRAM" configs ids -o to-elsewhere
diff expected elsewhere.csv
ln configs/r1 hard-dump
expect_exit 0 "$PROGRAM" configs ids -o hard-dump
expect_text configs/r1 'interface e1'
"$PROGRAM" configs ids -o /dev/stdout 2> err | cat > out
expect_text out 'AB-1,r1,e1,r2,e2'

# The report can't replace the table under another name, even before either exists.
ln -s new.csv to-table
ln -s . here
for options in 'new.csv --report to-table' 'to-table --report new.csv' 'new.csv --report here/new.csv'; do
  expect_exit 2 "$PROGRAM" configs ids -o $options
  expect_text err "can't be the same file"
done

test ! -e new.csv

# The report can go through a link, to another folder, to a named pipe or to a device.
"$PROGRAM" configs ids -o links.csv > printed 2> err
tail -n 7 printed > counts
mkdir reports
ln -s reports/today latest
expect_exit 0 "$PROGRAM" --report latest configs ids -o links.csv
cmp printed reports/today
cmp counts out
mkfifo report-pipe
timeout 30 cat report-pipe > piped &
expect_exit 0 "$PROGRAM" configs ids -o links.csv --report report-pipe
wait $!
cmp printed piped
expect_exit 0 "$PROGRAM" configs ids -o /dev/null --report /dev/null
cmp counts out
expect_exit 0 "$PROGRAM" configs ids -o links.csv --report /dev/stdout
cat printed counts | cmp - out

# A link that leads nowhere can't be checked, but the table is still saved.
ln -s loop loop
expect_exit 3 "$PROGRAM" configs ids -o new.csv --report loop
expect_text err "can't save the report"
test ! -s out
diff expected new.csv

expect_exit 2 "$PROGRAM" missing ids --out links.csv
expect_text err 'no such file or folder'

expect_exit 0 "$PROGRAM" --help
expect_text out usage
expect_text out --near-misses
expect_text out '--report FILE'
