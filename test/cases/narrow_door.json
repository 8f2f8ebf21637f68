{
  "walls": [[0, 0], [280, 0], [280, 230], [260, 250], [0, 250]],
  "obstacles": [{"from": [0, 20], "to": [10, 80]}],
  "drains": [
    {"at": [60, 250], "serves": ["toilet", "basin", "shower"]},
    {"at": [280, 140], "serves": ["basin", "shower"]}
  ],
  "door": {"from": [90, 0], "to": [152, 0]},
  "chair": {"width": 66, "length": 104, "axle": 30},
  "toilet": {
    "width": 40, "depth": 70, "outlet": 20,
    "front": {"width": 80, "depth": 80},
    "transfer": {"side": "left", "width": 80, "depth": 120}
  },
  "basin": {"width": 50, "depth": 40, "front": {"width": 76, "depth": 110}},
  "shower": {
    "width": 90, "depth": 90, "outlet": 45,
    "front": {"width": 120, "depth": 80, "may_shift": true}
  }
}
