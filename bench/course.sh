#!/bin/sh
# The load that the program is tuned on: the charts for 40 routes of 60 m, in the folder tmp/course.
#   stet profile tmp/old tmp/main --command 'sh bench/course.sh'
set -eu

folder=${FOLDER:-tmp/course}
if [ ! -d "$folder" ]; then
  mkdir -p "$folder"
  awk -v folder="$folder" '
    function between(low, high) {
      seed = seed * 16807 % 2147483647
      return low + seed % (high - low + 1)
    }

    BEGIN {
      seed = 2027
      for (route = 1; route <= 40; route++) {
        file = folder "/" route ".route"
        print "top 60" > file
        for (cm = between(200, 500); cm <= 6000; cm += between(200, 500)) {
          print "screw", cm / 100, (between(0, 1) ? "left" : "right"), between(0, 60) / 100 > file
        }

        print "ledge", between(300, 2999) / 100 > file
        print "ledge", between(3000, 5800) / 100 > file
        print "climber", between(50, 100) > file
        print "belayer", between(50, 100) > file
        close(file)
      }
    }'
fi

for route in "$folder"/*.route; do
  "$PROGRAM" "$route" --spacing 1.5 --spacing 2 --spacing 3 --spacing 5 \
    --slack 0 --slack 1 --slack 2 --stretch 10 --stretch 25 --stretch 40 --svg "$route.svg"
done
