#!/bin/sh
# Tests the output and exit codes of the built program, $PROGRAM. It runs in an empty folder.
set -e

# Runs a command, saves what it prints in the files out and err, and checks its exit code.
expect_exit() {
  expected_code=$1
  shift
  code=0
  "$@" > out 2> err || code=$?
  if [ "$code" != "$expected_code" ]; then
    echo "$*: expected exit code $expected_code, but got $code: $(cat err)"
    exit 1
  fi
}

expect_text() {
  grep -qF -- "$2" "$1" || { echo "expected '$2' in $1, but got: $(cat "$1")"; exit 1; }
}

cat > in.csv <<END
school,year,grade,attended,enrolled
Oak,2024,6,760,800
Oak,2024,9,160,200
Oak,2025,6,192,200
Oak,2025,9,656,800
END
expect_exit 0 "$PROGRAM" in.csv --table
expect_text out 'fell while every grade improved'

# However the report is given, and by whatever name, -o may replace any file but that one.
cp in.csv kept.csv
ln -s in.csv link.csv
ln in.csv hard.csv
"$PROGRAM" in.csv > chart.svg
for operand in '' - /dev/stdin in.csv link.csv hard.csv; do
  for name in in.csv "$PWD/in.csv" link.csv hard.csv; do
    expect_exit 2 "$PROGRAM" $operand -o "$name" < in.csv
    expect_text err 'would overwrite the report'
    cmp "$name" kept.csv
  done

  cp in.csv copy.csv
  rm -f new.svg
  for name in copy.csv new.svg; do
    expect_exit 0 "$PROGRAM" $operand -o "$name" < in.csv
    cmp "$name" chart.svg
  done
done

expect_exit 2 "$PROGRAM" missing
expect_text err 'no such file or folder'

expect_exit 0 "$PROGRAM" --help
expect_text out usage
