#!/bin/sh
# --help ends the program before main returns, so src/main.tests can't look at what it prints.
set -e
"$PROGRAM" --help > help.txt
grep -q -- '--keep-present .*minimum.*present seats' help.txt
