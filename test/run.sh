#!/bin/sh
# Runs the built program, $PROGRAM, on real files. It starts in an empty folder.
set -eu

python3 "$(dirname "$0")/../examples/sample.py" jeans.pbm lettering.pbm

"$PROGRAM" pack jeans.pbm -o exact.dbp
"$PROGRAM" unpack exact.dbp -o exact.pbm
cmp jeans.pbm exact.pbm
