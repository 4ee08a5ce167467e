#!/bin/sh
# Runs the built program, $PROGRAM, with the real model. It starts in an empty folder.
set -eu
. "$(dirname "$0")/helpers.sh"
link="$(dirname "$0")/../examples/link.json"

for alloy in steel aluminum bronze; do
  sed "s/steel/$alloy/" "$link" > job.json
  expect_exit 0 job.json
  expect_text out 'Plan: every cell is fed'
done

sed 's/"max_risers": 2/"max_risers": 1/' "$link" > job.json
expect_exit 1 job.json
expect_text out 'No plan: every allowed layout was tried'
expect_text out 'cell [17, 3, 1] freezes at'

# A plate needs its risers spread out, and has to get its plan within two minutes.
(time_limit=120; expect_exit 0 "$(dirname "$0")/../examples/plate.json")
expect_text out 'Plan: every cell is fed, by 6 risers.'
expect_text out 'Yield: 51%.'

expect_exit 2 missing.json
expect_text err 'no such file or folder'

# A plan that couldn't be written doesn't count.
if [ -e /dev/full ]; then
  (report_file=/dev/full; expect_exit 2 "$link")
fi

# The largest grid, with a block in two opposite corners. Only the taller riser fits on the low one.
cat > job.json <<'END'
{
  "alloy": "steel",
  "cell_mm": 10,
  "shapes": [
    {"form": "box", "from_mm": [0, 0, 0], "to_mm": [30, 30, 30]},
    {"form": "box", "from_mm": [4970, 1970, 970], "to_mm": [5000, 2000, 1000]}
  ],
  "allowed": [{"from": [0, 0], "to": [2, 2]}, {"from": [497, 197], "to": [499, 199]}],
  "riser_sizes": [{"diameter_mm": 50, "height_mm": 75}, {"diameter_mm": 50, "height_mm": 970}],
  "max_risers": 2,
  "margin_seconds": 10
}
END
expect_exit 0 job.json
expect_text out 'on cell [498, 198, 99]: 50 mm wide and 75 mm high'
expect_text out 'on cell [1, 1, 2]: 50 mm wide and 970 mm high'

# The same with feeding limits, at the longest distance.
limits='"feeding": {"distance_mm": 100000, "shrinkage_percent": 0.1, "usable_percent": 100}'
sed "s/\"max_risers\"/$limits, &/" job.json > limited.json
expect_exit 0 limited.json
expect_text out 'zone: 27 cells, up to 20 mm away, with metal for 1,902,685 cells'
expect_text out 'Yield: 3%.'

# The same with existing risers, one of which is taller than it has to be.
low='{"at": [0, 1], "diameter_mm": 50, "height_mm": 970}'
high='{"at": [498, 198], "diameter_mm": 50, "height_mm": 970}'
sed "s/\"max_risers\"/\"existing_risers\": [$high, $low], &/" limited.json > existing.json
expect_exit 0 existing.json
expect_text out 'The existing risers are kept.'
expect_text out 'on cell [0, 1, 2]: 50 mm wide and 970 mm high'
expect_text out 'on cell [498, 198, 99]: 50 mm wide and 970 mm high'

# The largest grid again, with a lost cell in its very last corner.
cat > job.json <<'END'
{
  "alloy": "steel",
  "cell_mm": 10,
  "shapes": [
    {"form": "box", "from_mm": [0, 0, 0], "to_mm": [30, 30, 30]},
    {"form": "box", "from_mm": [4990, 1990, 990], "to_mm": [5000, 2000, 1000]},
    {"form": "box", "from_mm": [4990, 1990, 990], "to_mm": [5000, 2000, 996], "cut": true}
  ],
  "allowed": [{"from": [0, 0], "to": [2, 2]}],
  "riser_sizes": [{"diameter_mm": 50, "height_mm": 75}],
  "max_risers": 1,
  "margin_seconds": 10
}
END
expect_exit 2 job.json
expect_text err 'cell [499, 199, 99] is too thin to mesh, so use a smaller cell_mm'
[ ! -s out ] || { echo "a lost cell: expected no report, but got: $(cat out)"; exit 1; }
