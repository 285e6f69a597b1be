#!/bin/sh
# Takes tenants through their stages with the built program, $PROGRAM, on a real disk.
set -eu

mkdir -p srv/acme/docs
echo one > srv/acme/docs/a
ln -s acme srv/alias

if "$PROGRAM" srv retire alias; then exit 1; fi
"$PROGRAM" srv retire acme
test ! -e srv/acme
test "$(stat -c %a srv/.gently)" = 700
"$PROGRAM" srv status | grep -q '^1  *acme  *cooling until'
"$PROGRAM" srv restore acme
test "$(cat srv/acme/docs/a)" = one

"$PROGRAM" srv retire acme --cool-off 0s
"$PROGRAM" srv run --interval 10ms --until-idle
test -z "$(ls -A srv/.gently/deleting)"
"$PROGRAM" srv status | grep -q '^2  *acme  *deleted at'
