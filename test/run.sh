#!/bin/sh
# Runs the built program, $PROGRAM, in an empty folder, for what a simulated machine can't show.
set -eu

[ "$(echo 'الإمـــاراتُ' | "$PROGRAM" normalize)" = 'الامارات' ]

# Eight outlets deliver the same dispatch at once, through pipes.
"$PROGRAM" init news
for outlet in 1 2 3 4 5 6 7 8; do
  printf '{"id":"1","outlet":"%s","published":"2020-01-05T08:00:00Z","headline":"خَبَــر"}\n' $outlet |
    "$PROGRAM" add news > "report$outlet" &
done
wait

"$PROGRAM" story news S1 > story
[ "$(head -n 1 story)" = 'S1: 8 articles, 1 independent source' ]
[ "$(grep -cxF '    خَبَــر' story)" = 8 ]
[ "$(cat report? | grep -cx NEW)" = 1 ]

# A report that can't be written isn't a success.
if [ -w /dev/full ]; then
  code=0
  "$PROGRAM" report news > /dev/full 2> /dev/null || code=$?
  [ "$code" = 3 ]
fi
