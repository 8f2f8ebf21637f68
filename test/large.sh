#!/bin/sh
# Plans a square room that reaches $1 cm each way from the origin. slow/largest.sh passes the most
# that a survey allows.
set -eu
half=${1:-400}

# Takes the width of the doorway, the shower's first fields, and any obstacles.
survey() {
  cat <<END
{
  "walls": [[-$half, -$half], [$half, -$half], [$half, $half], [-$half, $half]],
  "obstacles": [${3:-}],
  "drains": [{"at": [0, $half], "serves": ["toilet", "basin", "shower"]}],
  "door": {"from": [0, -$half], "to": [$1, -$half]},
  "chair": {"width": 66, "length": 104, "axle": 30},
  "turning_circle": 150,
  "toilet": {"width": 40, "depth": 70, "front": {"width": 80, "depth": 80},
    "transfer": {"side": "right", "width": 80, "depth": 120}},
  "basin": {"width": 50, "depth": 40, "front": {"width": 76, "depth": 110}},
  "shower": {$2, "depth": 90, "front": {"width": 90, "depth": 90}}
}
END
}

survey 90 '"width": 90' > wide.json
"$PROGRAM" wide.json --svg plans.svg > out
grep -q '^Plan 3: ' out
[ "$(grep -c "on the sitter's right" out)" = 3 ]

survey 60 '"width": 90' > narrow.json
code=0
"$PROGRAM" narrow.json > out || code=$?
[ "$code" = 1 ]
grep -qx 'No plan fits. The closest attempt lacks 6 cm.' out

survey 90 '"entry": "roll_in", "screens": {"left": 4, "right": 1}, "width": 150' > roll_in.json
"$PROGRAM" roll_in.json --svg plans.svg > out
[ "$(grep -c '^  The chair parks inside: ' out)" = 3 ]
[ "$(grep -c '>roll-in shower<' plans.svg)" = 3 ]

# A row of cabinets, each 1 m wide, runs right across the room. The chair needs just one out.
row=$(for x in $(seq "-$half" 100 $((half - 100))); do
  echo "{\"from\": [$x, 0], \"to\": [$((x + 100)), 40], \"removable\": true}"
done | paste -sd ,)
survey 90 '"width": 90' "$row" > cabinets.json
"$PROGRAM" cabinets.json --svg plans.svg > out
[ "$(grep -c '^Take out the obstacle from ' out)" = 3 ]
[ "$(grep -c '>Take out the obstacle from ' plans.svg)" = 3 ]
