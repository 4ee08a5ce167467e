#!/bin/sh
# Each of these jobs gets a plan without its existing risers, and the search from them finds none in
# over a thousand simulations. It still has to get a plan, at the usual --sweep.
set -eu
. "$(dirname "$0")/helpers.sh"

cat > limited_bar.json <<'END'
{
  "alloy": "steel",
  "cell_mm": 20,
  "shapes": [{"form": "box", "from_mm": [0, 0, 0], "to_mm": [900, 80, 20]}],
  "allowed": [{"from": [0, 0], "to": [44, 3]}],
  "riser_sizes": [{"diameter_mm": 60, "height_mm": 90}, {"diameter_mm": 80, "height_mm": 120}],
  "max_risers": 3,
  "margin_seconds": 0,
  "feeding": {"distance_mm": 140, "shrinkage_percent": 3, "usable_percent": 14},
  "existing_risers": [
    {"at": [22, 2], "diameter_mm": 60, "height_mm": 90},
    {"at": [35, 2], "diameter_mm": 60, "height_mm": 90},
    {"at": [39, 2], "diameter_mm": 60, "height_mm": 90}
  ]
}
END
expect_exit 0 limited_bar.json

cat > three_bosses.json <<'END'
{
  "alloy": "steel",
  "cell_mm": 20,
  "shapes": [
    {"form": "box", "from_mm": [0, 0, 0], "to_mm": [540, 80, 20]},
    {"form": "box", "from_mm": [280, 0, 0], "to_mm": [380, 80, 60]},
    {"form": "box", "from_mm": [140, 0, 0], "to_mm": [220, 100, 60]},
    {"form": "box", "from_mm": [400, 0, 0], "to_mm": [480, 100, 40]}
  ],
  "allowed": [{"from": [0, 0], "to": [26, 3]}],
  "riser_sizes": [{"diameter_mm": 120, "height_mm": 180}],
  "max_risers": 3,
  "margin_seconds": 30,
  "existing_risers": [
    {"at": [17, 3], "diameter_mm": 120, "height_mm": 180},
    {"at": [3, 1], "diameter_mm": 120, "height_mm": 180},
    {"at": [10, 0], "diameter_mm": 120, "height_mm": 180}
  ]
}
END
expect_exit 0 three_bosses.json
