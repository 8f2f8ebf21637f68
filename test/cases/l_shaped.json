{
  "walls": [[-150, -120], [170, -120], [170, 90], [80, 90], [80, 170], [-150, 170]],
  "drains": [
    {"at": [-20, 170], "serves": ["toilet", "basin", "shower"]},
    {"at": [170, -20], "serves": ["basin"]}
  ],
  "door": {"from": [-150, -90], "to": [-150, -5], "swings": ["sliding"]},
  "chair": {"width": 66, "length": 104, "axle": 30},
  "toilet": {
    "width": 40, "depth": 70, "outlet": 20,
    "front": {"width": 80, "depth": 80},
    "transfer": {"side": "right", "width": 80, "depth": 120}
  },
  "basin": {"width": 50, "depth": 40, "front": {"width": 76, "depth": 110}},
  "shower": {
    "width": 90, "depth": 90, "outlet": 45,
    "front": {"width": 120, "depth": 80, "may_shift": true}
  }
}
