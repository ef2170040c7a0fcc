#!/bin/sh
# Runs the built program on a large warehouse, on a solera with far too many routes to list, and on
# bottlings with a great many young casks, top-ups, gaps and gains.
set -eu

# Prints the records. The awk program in $1 lists the movements, among $2 casks named C0, C1 and so on.
# They have the tolerance in $3, if there is one. There's also a tank, CT.
records() {
  awk -v casks="$2" -v tolerance="${3:+,\"tolerance\":$3}" '
    function move(type, year, rest) {
      printf "%s{\"type\":\"%s\",\"date\":\"%d-01-01\",%s}\n", comma, type, year, rest
      comma = ","
    }
    function fill(year, cask, litres) {
      move("fill", year, "\"into\":\"C" cask "\",\"litres\":" litres ",\"distillery\":\"A\",\"spirit\":\"malt\"")
    }
    function draw(cask, litres) { return "{\"from\":\"C" cask "\",\"litres\":" litres "}" }
    function blend(year, draws, cask) { move("blend", year, "\"into\":\"C" cask "\",\"draws\":[" draws "]") }
    function regauge(year, cask, litres) {
      move("regauge", year, "\"container\":\"C" cask "\",\"litres\":" litres)
    }
    function bottle(year, name, draws) {
      move("bottling", year, "\"name\":\"" name "\",\"draws\":[" draws "],\"label\":{\"age\":12,\"claims\":[\"single cask\"]}")
    }
    BEGIN {
      print "{\"container_types\":{\"oak\":{\"qualifies\":true" tolerance "},\"steel\":{\"qualifies\":false}},\"definitions\":{\"single cask\":[\"one_cask\"]},"
      print "\"distilleries\":{\"A\":{\"region\":\"Islay\",\"country\":\"Scotland\"}},\"containers\":{\"CT\":\"steel\""
      for (c = 0; c < casks; c++) printf ",\"C%d\":\"oak\"\n", c
      print "},\"movements\":["
      '"$1"'
      print "]}"
    }'
}

expect_refusals() {
  code=0
  "$PROGRAM" "$1" > out || code=$?
  [ "$code" = 1 ] || { echo "$1: expected exit code 1, but got $code"; exit 1; }
}

expect_count() {
  found=$(grep -cF -- "$2" out || true)
  [ "$found" = "$1" ] || { echo "expected '$2' $1 times, but got $found"; exit 1; }
}

# 200,000 casks go into 2,000 bottlings, each of which has one young cask.
records '
  for (c = 0; c < casks; c++) fill(c % 100 == 99 ? 2015 : 2000, c, 120)
  for (c = 0; c < casks; c += 100) {
    draws = draw(c, 90)
    for (i = 1; i < 100; i++) draws = draws "," draw(c + i, 90)
    bottle(2020, "batch " c, draws)
  }' 200000 > warehouse.json
expect_refusals warehouse.json
expect_count 2000 'gives spirit aged only 5 years and 0 days'
expect_count 2000 'Without it: 20 years old'
expect_count 2000 'Old enough on 2027-01-01'

# Two casks trade spirit 200,000 times, and both are married with a drop from a young one.
records '
  fill(2000, 0, 100); fill(2000, 1, 100); fill(2009, 2, 100)
  for (i = 0; i < 200000; i++) blend(2010, draw(i % 2, 10), 1 - i % 2)
  blend(2019, draw(0, 50) "," draw(1, 50) "," draw(2, 0.01), 3)
  bottle(2020, "solera", draw(3, 100))' 4 > solera.json
expect_refusals solera.json
expect_count 1 'C2 (since 2009-01-01) gives spirit aged only 11 years and 0 days'
expect_count 1 'Without it: 20 years old'
expect_count 1 'Old enough on 2021-01-01'

# One bottling draws on 200,000 casks that are all too young, and the youngest is in the middle.
records '
  for (c = 0; c < casks; c++) fill(c == casks / 2 ? 2019 : 2010 + c % 9, c, 1)
  printf ",{\"type\":\"bottling\",\"date\":\"2020-01-01\",\"name\":\"young\",\"label\":{\"age\":12},\"draws\":["
  for (c = 0; c < casks; c++) print (c ? "," : "") draw(c, 1)
  print "]}"' 200000 > young.json
expect_refusals young.json
expect_count 200000 'gives spirit aged only'
expect_count 1 'Old enough on '
expect_count 1 'Old enough on 2031-01-01'

# 100,000 casks are filled through a tank that's never emptied, so each has some of its first fill.
records '
  fill(2009, "T", 1)
  for (c = 0; c < casks; c++) { fill(2010, "T", 1); blend(2010, draw("T", 1), c) }
  printf ",{\"type\":\"bottling\",\"date\":\"2020-01-01\",\"name\":\"heel\",\"label\":{\"age\":12},\"draws\":["
  for (c = 0; c < casks; c++) print (c ? "," : "") draw(c, 1)
  print "]}"' 100000 > heel.json
expect_refusals heel.json
expect_count 100000 'That spirit came from the fill into CT on 2009-01-01'

# One cask is topped up 200,000 times.
records '
  fill(2010, 0, 1)
  for (i = 0; i < 200000; i++) fill(2011 + i % 9, 0, 1)
  bottle(2020, "top-ups", draw(0, 1))' 1 > top-ups.json
expect_refusals top-ups.json
expect_count 1 'C0 (since 2010-01-01) gives spirit aged only 1 year and 0 days'
expect_count 1 'That spirit came from the fill into C0 on 2019-01-01'
expect_count 1 'C0 (since 2011-01-01) was topped up with other spirit'

# 100,000 casks each have a fill of no origin and an overdraw, and all go into one bottling.
records '
  for (c = 0; c < casks; c++) move("fill", 2000, "\"into\":\"C" c "\",\"litres\":1")
  for (c = 1; c < casks; c++) blend(2010, draw(c, 2), 0)
  bottle(2020, "gaps", draw(0, 2 * casks))' 100000 > gaps.json
expect_refusals gaps.json
expect_count 200000 '  GAP: '
expect_count 0 'Old enough on '
expect_count 1 'GAP: C0 (since 2000-01-01): by 2020-01-01, more was drawn than was put in'

# 100,000 casks are each regauged twice, and all go into one vat. One in ten gains too much. The vat
# is regauged after each, and gains 0.01 litres every time.
records '
  for (c = 1; c < casks; c++) {
    fill(2000, c, 100); regauge(2005, c, 100.25); regauge(2006, c, c % 10 ? 100.5 : 100.51)
    blend(2010, draw(c, 100), 0); regauge(2010, 0, sprintf("%.2f", c * 100.01))
  }
  bottle(2020, "gains", draw(0, 100))' 100001 0.5 > gains.json
expect_refusals gains.json
expect_count 10000 '(since 2000-01-01): by 2006-01-01, more was found than the books showed'
expect_count 10000 '  GAP: '
expect_count 90000 '(since 2000-01-01): 0.50 litres, within tolerance'
expect_count 1 'GAIN: C0 (since 2010-01-01): 1,000.00 litres, within tolerance'
expect_count 90001 '  GAIN: '
