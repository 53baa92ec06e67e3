#!/bin/sh
# A hazard on a real pipe is shown, and saved, while the pipe is still open.
set -eu

"$PROGRAM" init alpha.log alpha
"$PROGRAM" init hq.log hq
"$PROGRAM" write alpha.log mill --access open > lost

mkfifo radio screen
"$PROGRAM" receive hq.log < radio > screen &
receiver=$!
exec 3> radio 4< screen

"$PROGRAM" write alpha.log mill --hazard gas >&3
timeout 30 head -n 3 <&4 > shown
diff - shown <<END
ALPHA:2 MILL held: waits for ALPHA:1
ALPHA:2 MILL hazard GAS present: AWAITING CONTEXT
NEED ALPHA:1
END
test "$("$PROGRAM" request hq.log)" = "NEED ALPHA:1"

exec 3>&-
wait "$receiver"
