{
  "alloy": "steel",
  "cell_mm": 10,
  "shapes": [
    {"form": "cylinder_z", "from_mm": [0, 0, 0], "to_mm": [70, 70, 50]},
    {"form": "box", "from_mm": [60, 20, 0], "to_mm": [160, 50, 20]},
    {"form": "cylinder_z", "from_mm": [150, 10, 0], "to_mm": [200, 60, 30]}
  ],
  "allowed": [{"from": [0, 0], "to": [6, 6]}, {"from": [15, 1], "to": [19, 5]}],
  "riser_sizes": [
    {"diameter_mm": 40, "height_mm": 60},
    {"diameter_mm": 50, "height_mm": 75},
    {"diameter_mm": 70, "height_mm": 100}
  ],
  "max_risers": 2,
  "margin_seconds": 10
}
