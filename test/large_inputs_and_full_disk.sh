#!/bin/sh
# Runs the built program, $PROGRAM, on a history far longer than a real one, on a whole institute,
# and with no room for its output. It starts in an empty folder.
set -eu

cat > fellowships.json <<'END'
[{
  "name": "Aurora", "limit": "50 years", "rounding": {"direction": "up", "unit": "days"},
  "rounds": ["2050-01-01", "2060-01-01", "9999-12-31"],
  "discounts": {"illness": {"documents": ["Note"]}, "part_time": {"documents": ["Contract"]}}
}]
END

# In each of 30 years: a month at half time, and 12 overlapping illnesses that cover 13 days.
jobs= leaves=
for year in $(seq 2000 2029); do
  jobs="$jobs,{\"title\":\"Job\",\"from\":\"$year-04-01\",\"to\":\"$year-04-30\",\"fraction\":0.5}"
  for day in $(seq 10 21); do
    leaves="$leaves,{\"kind\":\"illness\",\"from\":\"$year-01-$day\",\"to\":\"$year-01-$((day + 1))\"}"
  done
done
echo "[{\"name\":\"Long\",\"doctorate\":\"2000-01-01\",\"jobs\":[${jobs#,}],\"leaves\":[${leaves#,}]}]" \
  > long.json

# 18,263 days, less 30 times (15 + 13).
"$PROGRAM" fellowships.json long.json > out
grep -qF '= 17423  days of career age' out
grep -qF 'Last eligible round: 2050-01-01' out

# The 30 jobs leave 450 days to spare, and no illness is claimed for more.
"$PROGRAM" fellowships.json long.json --statement 2050-01-01 --spare 3650 > out 2> err
test "$(grep -cF -e '- Contract' out)" = 30
test "$(grep -cF illness out)" = 0
grep -qF 'only 450 of the 3650 days asked for are to spare' err

# With no papers for the jobs, the report is the same, and they leave no room.
sed 's/"fraction"/"papers":false,&/g' long.json > marked.json
test "$("$PROGRAM" fellowships.json marked.json)" = "$("$PROGRAM" fellowships.json long.json)"
"$PROGRAM" fellowships.json marked.json --statement 2050-01-01 --spare 3650 > out 2> err
test "$(grep -cF -e Job -e illness out)" = 0
grep -qF 'only 0 of the 3650 days asked for are to spare' err

seq 2000 | sed 's/.*/{"name":"&","doctorate":"2010-01-01"}/' | paste -sd, - | sed 's/.*/[&]/' > many.json
"$PROGRAM" fellowships.json many.json > out
test "$(grep -cF 'Last eligible round: 2060-01-01' out)" = 2000

code=0
"$PROGRAM" fellowships.json many.json > /dev/full 2> err || code=$?
test "$code" = 3
grep -qF 'the output is incomplete' err

code=0
"$PROGRAM" fellowships.json many.json --statement 2060-01-01 --researcher 1999 > /dev/full 2> err \
  || code=$?
test "$code" = 3
grep -qF 'the output is incomplete' err
