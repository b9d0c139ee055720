#!/bin/sh
# Runs the built program, $PROGRAM, on someone who's ill for three separate days a week, as on
# dialysis, and has two children. It starts in an empty folder.
set -eu

cat > fellowships.json <<'END'
[{
  "name": "Aurora", "limit": "5 years", "rounding": {"direction": "up", "unit": "days"},
  "rounds": ["2028-01-01", "2029-01-01", "2030-01-01", "2031-01-01"],
  "discounts": {"illness": {"documents": ["Note"]}, "parental": {}},
  "child_extension": {"birth_parent": "6 months"}
}]
END

leaves='{"kind":"parental","child":"Ada","from":"2028-01-01","to":"2028-09-30"},
  {"kind":"parental","child":"Ben","from":"2029-01-01","to":"2029-09-30"}'
for year in $(seq 2020 2027); do
  for month in 01 02 03 04 05 06 07 08 09 10 11 12; do
    for day in 01 03 05 08 10 12 15 17 19 22 24 26 28; do
      leaves="$leaves,{\"kind\":\"illness\",\"from\":\"$year-$month-$day\",\"to\":\"$year-$month-$day\"}"
    done
  done
done

cat > researchers.json <<END
[{
  "name": "Ines", "doctorate": "2020-01-01", "leaves": [$leaves],
  "children": [
    {"name": "Ada", "born": "2028-01-01", "role": "birth_parent"},
    {"name": "Ben", "born": "2029-01-01", "role": "birth_parent"}
  ]
}]
END

# This takes a few seconds.
timeout 60 "$PROGRAM" fellowships.json researchers.json > out

grep -qF 'Last eligible round: 2029-01-01' out

# To meet a limit of 1,827, those 3,288 days need Ada's leave of 274, Ben's extension of 181, and
# 1,006 of the 1,248 days of illness.
test "$(grep -cF -e '- Note (illness' out)" = 1006
