#!/bin/sh
# Tests the output and exit codes of the built program, $PROGRAM. It runs in an empty folder.
set -e

# Runs a command, saves what it prints in the files out and err, and checks its exit code.
expect_exit() {
  expected_code=$1
  shift
  code=0
  "$@" > out 2> err || code=$?
  if [ "$code" != "$expected_code" ]; then
    echo "$*: expected exit code $expected_code, but got $code: $(cat err)"
    exit 1
  fi
}

expect_text() {
  grep -qF -- "$2" "$1" || { echo "expected '$2' in $1, but got: $(cat "$1")"; exit 1; }
}

cat > in.csv <<END
school,year,grade,attended,enrolled
Oak,2024,6,760,800
Oak,2024,9,160,200
Oak,2025,6,192,200
Oak,2025,9,656,800
END
expect_exit 0 "$PROGRAM" in.csv --table
expect_text out 'fell while every grade improved'

# However the report is given, and by whatever name, -o won't replace it. Nor will it replace a
# copy of a report that came on standard input.
cp in.csv kept.csv
ln -s in.csv link.csv
ln in.csv hard.csv
"$PROGRAM" in.csv > chart.svg
for operand in '' - /dev/stdin in.csv link.csv hard.csv; do
  for name in in.csv "$PWD/in.csv" link.csv hard.csv; do
    expect_exit 2 "$PROGRAM" $operand -o "$name" < in.csv
    expect_text err 'would overwrite the report'
    cmp "$name" kept.csv
  done

  cp in.csv copy.csv
  case $operand in
    *.csv)
      expect_exit 0 "$PROGRAM" $operand -o copy.csv < in.csv
      cmp copy.csv chart.svg ;;
    *)
      expect_exit 2 "$PROGRAM" $operand -o copy.csv < in.csv
      cmp copy.csv kept.csv ;;
  esac

  sed 's/Oak/Elm/' in.csv > other.csv
  rm -f new.svg
  for name in other.csv new.svg; do
    expect_exit 0 "$PROGRAM" $operand -o "$name" < in.csv
    cmp "$name" chart.svg
  done
done

# Each of these hides from the program which file the report is in.
{ echo 'Northside attendance'; cat in.csv; } > titled.csv
cp titled.csv kept_titled.csv
for operand in '' - /dev/stdin; do
  for command in \
    '{ read -r title; "$0" $1 --title "$title" -o titled.csv; } < titled.csv' \
    'tail -n +2 titled.csv | "$0" $1 -o titled.csv' \
    '"$0" $1 -o in.csv <> in.csv' \
    'cat in.csv | "$0" $1 -o in.csv' \
    'cat in.csv | "$0" $1 --table -o link.csv' \
    'cat in.csv | "$0" /dev/fd/3 -o in.csv 3<&0 < /dev/null'
  do
    expect_exit 2 sh -c "$command" "$PROGRAM" "$operand"
    expect_text err 'would overwrite the report'
    cmp in.csv kept.csv
    cmp titled.csv kept_titled.csv
  done
done

# An output that's a stream is just written, even if it leads to a file.
cat in.csv | "$PROGRAM" -o /dev/stdout | cmp - chart.svg
cp chart.svg twice.svg
cat in.csv | "$PROGRAM" -o /dev/stdout >> twice.svg
cat chart.svg chart.svg | cmp - twice.svg

expect_exit 2 "$PROGRAM" missing
expect_text err 'no such file or folder'

expect_exit 0 "$PROGRAM" --help
expect_text out usage
