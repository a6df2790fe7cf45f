#!/bin/sh
# Tests the output and exit codes of the built program, $PROGRAM. It runs in an empty folder.
set -eu

# Runs a command, saves what it prints in the files out and err, and checks its exit code.
expect_exit() {
  expected_code=$1
  shift
  code=0
  "$@" > out 2> err || code=$?
  if [ "$code" != "$expected_code" ]; then
    echo "$*: expected exit code $expected_code, but got $code: $(cat err)"
    exit 1
  fi
}

expect_text() {
  grep -qF -- "$2" "$1" || { echo "expected '$2' in $1, but got: $(cat "$1")"; exit 1; }
}

printf 'top 8\nscrew 3\n' > in
expect_exit 0 "$PROGRAM" in
expect_text out '0.01 to 1.99 m: the ground'

expect_exit 0 "$PROGRAM" in --svg /dev/null
expect_exit 3 "$PROGRAM" in --svg /dev/full

# The picture can go straight to another program.
mkfifo pipe
timeout 20 cat pipe > piped.svg &
expect_exit 0 "$PROGRAM" in --svg pipe
wait
expect_text piped.svg '</svg>'

# No name for the route's file lets the picture replace it, however the route is read.
cp in original
ln -s in soft
ln in hard
for name in in soft hard; do
  expect_exit 3 "$PROGRAM" in --svg "$name"
  expect_exit 3 "$PROGRAM" - --svg "$name" < in
  cat in | expect_exit 3 "$PROGRAM" - --svg "$name"
  cmp "$name" original
done

# Nor does a link let it replace any other file, unless that's empty or a picture.
ln -s other link
echo 'top 12' > other
expect_exit 3 "$PROGRAM" in --svg link
expect_text err '--svg would overwrite'
[ ! -s out ]
[ "$(cat other)" = 'top 12' ]
for contents in '' '<svg/>'; do
  printf %s "$contents" > other
  expect_exit 0 "$PROGRAM" in --svg link
  cmp other piped.svg
done

# A standard stream that goes to a file is added to, but that file's own name is refused.
for stream in /dev/stdout /dev/stderr /dev/fd/1 /dev/fd/2; do
  echo '<html>' > page
  "$PROGRAM" in --svg $stream >> page 2>&1
  expect_text page '<html>'
  expect_text page '</svg>'
done
expect_exit 3 sh -c '"$PROGRAM" in --svg page >> page'
expect_text page '<html>'

# Several runs can save one picture at once, since none of them sees a part of another's.
runs=
for run in 1 2 3 4 5 6; do
  "$PROGRAM" in --svg shared.svg > /dev/null &
  runs="$runs $!"
done
for run in $runs; do wait "$run"; done
cmp shared.svg piped.svg

# The charts are the same however many cores share the work.
for count in 1 3; do
  STET_CORES=$count "$PROGRAM" in --spacing 2 --slack 0 --svg "$count.svg" > "$count.txt"
  STET_CORES=$count "$PROGRAM" in --spacing 2 --slack 0 --zoom 5 --svg "zoomed$count.svg" > out
done
cmp 1.txt 3.txt
cmp 1.svg 3.svg
cmp zoomed1.svg zoomed3.svg

# The largest route: a screw at every centimeter, in the widest zigzag, and then a ledge at each too.
awk 'BEGIN {
  print "top 100"
  for (cm = 100; cm <= 10000; cm++) print "screw", cm / 100, (cm % 2 ? "left" : "right"), 2
}' > largest
began=$(date +%s%N)
expect_exit 0 "$PROGRAM" largest
survey_ms=$((($(date +%s%N) - began) / 1000000))
expect_text out 'ends on the rope'
expect_exit 0 "$PROGRAM" largest --spacing 1
expect_text out '100 m with 100 screws'

# --screws takes two surveys, where one for each screw would be 9,902. It gets 3 s, or the time of
# ten if that's more, as it is in a build that isn't optimized.
limit=$((survey_ms > 300 ? survey_ms * 10 / 1000 : 3))
expect_exit 0 timeout $limit "$PROGRAM" largest --screws
[ "$(grep -c 'new strikes on' out)" = 9901 ]
expect_exit 0 "$PROGRAM" largest --pull top --pull 99.97,99.98,99.99,100 --svg largest.svg
expect_text largest.svg 'With the screws at 99.97, 99.98, 99.99 and 100 m pulling out'

awk 'BEGIN { for (cm = 1; cm <= 10000; cm++) print "ledge", cm / 100 }' >> largest
expect_exit 0 "$PROGRAM" largest --svg largest.svg
expect_text out '100.00 to 100.00 m: the ledge at 99.99 m'
expect_text largest.svg '</svg>'
for zoom in 1 99.99; do
  expect_exit 0 "$PROGRAM" largest --zoom $zoom --pull top --screws --svg largest.svg
  expect_text out "Zoomed in on the first $zoom m"
  expect_text out '100.00 to 100.00 m: the ledge at 99.99 m'
  expect_text largest.svg 'as high as 100 m.'
done

expect_exit 2 "$PROGRAM" missing
expect_text err 'no such file or folder'

expect_exit 0 "$PROGRAM" --help
expect_text out usage
expect_text out '--pull WHICH'
expect_text out --screws
expect_text out '--zoom M'
expect_text out 'a real screw slows'
expect_text out 'the whole speed'
expect_text out 'A * by a lift'
expect_text out 'on the straight line between'
expect_text out 'begins with <svg'
