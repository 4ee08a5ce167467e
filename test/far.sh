#!/bin/sh
# A part that's drawn far from the origin has to get its report about as soon as it would there.
set -eu
. "$(dirname "$0")/helpers.sh"

cat > job.json <<'END'
{
  "alloy": "steel",
  "cell_mm": 10,
  "shapes": [
    {"form": "cylinder_z", "from_mm": [1900, 1900, 1900], "to_mm": [1970, 1970, 1950]},
    {"form": "box", "from_mm": [1960, 1920, 1900], "to_mm": [2060, 1950, 1920]},
    {"form": "cylinder_z", "from_mm": [2050, 1910, 1900], "to_mm": [2100, 1960, 1930]}
  ],
  "allowed": [{"from": [191, 191], "to": [195, 195]}, {"from": [206, 192], "to": [208, 194]}],
  "riser_sizes": [{"diameter_mm": 70, "height_mm": 100}, {"diameter_mm": 40, "height_mm": 15}],
  "max_risers": 1,
  "margin_seconds": 10
}
END

cat > expected <<'END'
No plan: every allowed layout was tried, in 60 simulations.
Risers that don't reach the top of the part, at 1950 mm, were left out.
The best layout has 1 riser.
  on cell [193, 193, 194]: 70 mm wide and 100 mm high, freezes at 335.9 s, 55.5 s after the last cell it feeds
    neck: [191-195, 191] [191-195, 192] [191-195, 193] [191-195, 194] [191-195, 195]
Hot spots that were fed only by giving up other cells:
  cell [207, 193, 191] freezes at 111.1 s, with 81 cells cut off
END

# It takes a second at the origin. The limit leaves room for a slow and busy machine.
time_limit=30
expect_exit 1 job.json
diff expected out

# The same with cuts that reach back to the origin, and take out nothing.
under='{"form": "box", "from_mm": [0, 0, 0], "to_mm": [2100, 1970, 1900], "cut": true}'
beside='{"form": "cylinder_z", "from_mm": [0, 0, 0], "to_mm": [2100, 1900, 1950], "cut": true}'
sed "s/\[2100, 1960, 1930\]}/&, $under, $beside/" job.json > cut.json
expect_exit 1 cut.json
diff expected out
