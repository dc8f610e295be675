#!/bin/sh
# Runs the built program, $PROGRAM, in an empty folder.
set -eu

[ "$(echo 'الإمـــاراتُ' | "$PROGRAM" normalize)" = 'الامارات' ]

"$PROGRAM" init news
echo '{"id":"1","outlet":"a","published":"2026-12-14T08:00:00Z","headline":"خبر"}' > batch
"$PROGRAM" add news batch
