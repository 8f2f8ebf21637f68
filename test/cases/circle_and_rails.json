{
  "walls": [[0, -200], [280, -200], [280, 250], [0, 250]],
  "obstacles": [
    {"from": [0, -100], "to": [15, -40], "removable": true},
    {"from": [0, -30], "to": [15, 60], "removable": true},
    {"from": [265, -100], "to": [280, 60], "removable": true}
  ],
  "drains": [
    {"at": [60, 230], "serves": ["toilet"]},
    {"at": [280, 110], "serves": ["basin"]},
    {"at": [235, 205], "serves": ["shower"]}
  ],
  "door": {"from": [90, -200], "to": [172, -200], "swings": ["sliding"]},
  "chair": {"width": 66, "length": 104, "axle": 30},
  "toilet": {
    "width": 40, "depth": 70, "outlet": 20,
    "front": {"width": 80, "depth": 80},
    "transfer": {"side": "left", "width": 80, "depth": 120}
  },
  "basin": {"width": 50, "depth": 40, "front": {"width": 76, "depth": 110}},
  "shower": {
    "width": 90, "depth": 90, "outlet": 45,
    "front": {"width": 120, "depth": 80, "may_shift": true}
  },
  "turning_circle": 260
}
