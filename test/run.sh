#!/bin/sh
# Runs the built program, $PROGRAM, in an empty folder.
set -eu

[ "$(echo 'الإمـــاراتُ' | "$PROGRAM" normalize)" = 'الامارات' ]
