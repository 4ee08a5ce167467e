{
  "alloy": "steel",
  "cell_mm": 20,
  "shapes": [{"form": "box", "from_mm": [0, 0, 0], "to_mm": [800, 400, 40]}],
  "allowed": [{"from": [0, 0], "to": [39, 19]}],
  "riser_sizes": [{"diameter_mm": 120, "height_mm": 180}],
  "max_risers": 8,
  "margin_seconds": 10,
  "feeding": {"distance_mm": 180, "shrinkage_percent": 3, "usable_percent": 14}
}
