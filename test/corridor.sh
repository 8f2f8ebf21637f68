#!/bin/sh
# A long, narrow room that's a near miss. It takes a few seconds, and once took over five minutes.
set -eu

cat > corridor.json <<END
{
  "walls": [[0, 0], [150, 0], [150, 600], [0, 600]],
  "drains": [{"at": [60, 600], "serves": ["toilet", "basin", "shower"]}],
  "door": {"from": [33, 0], "to": [115, 0]},
  "chair": {"width": 66, "length": 104, "axle": 30},
  "toilet": {"width": 40, "depth": 70, "outlet": 20, "front": {"width": 80, "depth": 80},
    "transfer": {"side": "left", "width": 80, "depth": 120}},
  "basin": {"width": 50, "depth": 40, "front": {"width": 76, "depth": 110}},
  "shower": {"width": 90, "depth": 90, "outlet": 45,
    "front": {"width": 120, "depth": 80, "may_shift": true}}
}
END

code=0
timeout 60 "$PROGRAM" corridor.json > out || code=$?
[ "$code" = 1 ] || { echo "expected exit code 1, but got $code (124 is a timeout)"; exit 1; }
grep -qx 'No plan fits. The closest attempt lacks 7 cm at worst, and 20 cm in all.' out
