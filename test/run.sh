#!/bin/sh
# Tries the built program, $PROGRAM, in an empty folder.
set -eu

printf '2027-01-04 away\n2027-01-05 home\n' > calendar
"$PROGRAM" book add sam calendar
"$PROGRAM" book days sam | diff calendar -
