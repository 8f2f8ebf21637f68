#!/bin/sh
# Surveys that make the search work hard. Each takes a few seconds. The limit is on the processor's
# time, so that a busy machine doesn't fail it.
set -eu

# Plans survey.json, and checks its exit code and the lines that give its answer.
expect_answer() {
  code=0
  (ulimit -t 20; exec "$PROGRAM" survey.json) > out || code=$?
  answer=$(sed -n 's/^Plan .: \(.*\) cm of new pipe$/\1/p; s/^No plan fits. The closest attempt lacks //p' out |
    paste -sd ' ')
  if [ "$code $answer" != "$1 $2" ]; then
    echo "expected '$1 $2', but got '$code $answer' (above 128 is out of time) for:"
    cat survey.json
    exit 1
  fi
}

# Takes the room's width and depth, the shower's width and the thickness of its screens.
tight_shower() {
  cat > survey.json <<END
{
  "walls": [[0, 0], [$1, 0], [$1, $2], [0, $2]],
  "obstacles": [{"from": [0, 20], "to": [10, 80]}],
  "drains": [{"at": [60, 250], "serves": ["toilet", "basin", "shower"]},
    {"at": [280, 140], "serves": ["basin", "shower"]}],
  "door": {"from": [90, 0], "to": [172, 0], "leaf": 86},
  "chair": {"width": 66, "length": 104, "axle": 30},
  "toilet": {"width": 40, "depth": 70, "outlet": 20, "front": {"width": 80, "depth": 80},
    "transfer": {"side": "left", "width": 80, "depth": 120}},
  "basin": {"width": 50, "depth": 40, "front": {"width": 76, "depth": 110}},
  "shower": {"entry": "roll_in", "screens": {"left": $4, "right": $4}, "width": $3, "depth": 90,
    "outlet": 45, "front": {"width": 120, "depth": 80, "may_shift": true}}
}
END
}

# Takes the room's width and depth, the drain's x and y, and how much wider the front spaces are.
long_room() {
  cat > survey.json <<END
{
  "walls": [[0, 0], [$1, 0], [$1, $2], [0, $2]],
  "drains": [{"at": [$3, $4], "serves": ["toilet", "basin", "shower"]}],
  "door": {"from": [10, 0], "to": [92, 0]},
  "chair": {"width": 76, "length": 122, "axle": 35},
  "toilet": {"width": 40, "depth": 70, "outlet": 20,
    "front": {"width": $((80 + $5)), "depth": 80, "may_shift": true},
    "transfer": {"side": "left", "width": 80, "depth": 120}},
  "basin": {"width": 50, "depth": 40,
    "front": {"width": $((76 + $5)), "depth": 110, "may_shift": true}},
  "shower": {"width": 90, "depth": 90, "outlet": 45,
    "front": {"width": $((120 + $5)), "depth": 80, "may_shift": true}}
}
END
}

# A long, narrow room that's a near miss.
corridor() {
  cat > survey.json <<END
{
  "walls": [[0, 0], [150, 0], [150, 600], [0, 600]],
  "drains": [{"at": [60, 600], "serves": ["toilet", "basin", "shower"]}],
  "door": {"from": [33, 0], "to": [115, 0]},
  "chair": {"width": 66, "length": 104, "axle": 30},
  "toilet": {"width": 40, "depth": 70, "outlet": 20, "front": {"width": 80, "depth": 80},
    "transfer": {"side": "left", "width": 80, "depth": 120}},
  "basin": {"width": 50, "depth": 40, "front": {"width": 76, "depth": 110}},
  "shower": {"width": 90, "depth": 90, "outlet": 45,
    "front": {"width": 120, "depth": 80, "may_shift": true}}
}
END
}

corridor
expect_answer 1 '7 cm at worst, and 20 cm in all.'
tight_shower 280 250 120 4
expect_answer 1 '11 cm at worst, and 20 cm in all.'
tight_shower 400 400 120 4
expect_answer 1 '11 cm at worst, and 20 cm in all.'
long_room 510 225 230 100 0
expect_answer 0 '374 374 400'

# Others like them, with thinner and thicker screens, and with spaces that can't be centered.
tight_shower 330 300 114 1
expect_answer 1 '11 cm at worst, and 20 cm in all.'
tight_shower 450 280 124 5
expect_answer 1 '9 cm at worst, and 18 cm in all.'
long_room 450 220 230 100 0
expect_answer 0 '369 375 390'
long_room 510 225 230 100 1
expect_answer 0 '374 374 400'
