#!/bin/sh
# Runs test/run.py with eight unreadable labels at once, which takes over a minute. Run it from the
# project's top, after `stet build`.
set -e
top=$PWD
work=$(mktemp -d)
trap 'rm -rf "$work"' EXIT
cd "$work"
PROGRAM=$top/tmp/main PORT=${PORT:-9000} python3 "$top/test/run.py" 8
