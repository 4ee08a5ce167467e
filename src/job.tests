const sample = """
  \{
    "alloy": "steel",
    "cell_mm": 10,
    "shapes": [
      \{"form": "box", "from_mm": [0, 0, 0], "to_mm": [45, 30, 20]},
      \{"form": "cylinder_z", "from_mm": [0, 0, 0], "to_mm": [20, 20, 90], "cut": true}
    ],
    "allowed": [\{"from": [2, 1], "to": [4, 2]}],
    "riser_sizes": [\{"diameter_mm": 40, "height_mm": 60}],
    "max_risers": 2,
    "margin_seconds": 7.5
  }
  """

// Returns the message for the sample with one thing changed.
fn complaint(before: Str, after: Str) -> Text {
  _ = Job.parse(sample.replace(before, after)) catch e { return e.message }
  "accepted"
}

test "the grid covers the metal, and not the cuts" {
  expect Job.parse(sample).grid() == Grid { width: 5, depth: 3, height: 2 }
}

test "a patch includes both of its corners, and nothing beyond them" {
  job = Job.parse(sample)
  expect job.allows(2, 1) and job.allows(4, 2)
  expect not job.allows(1, 1) and not job.allows(2, 0)
  expect not job.allows(5, 2) and not job.allows(4, 3)
}

test complaint {
  "7.5", "0"                                  => "accepted"
  "7.5", "-1"                                 => `"margin_seconds": must be 0 or more seconds`
  "7.5", `"NaN"`                              => `"margin_seconds": must be 0 or more seconds`
  `"max_risers": 2`, `"max_risers": -1`       => `"max_risers": must be at least 0, and not too large`
  `"cell_mm": 10`, `"cell_mm": 0`             => `"cell_mm": must be 1 to 100000`
  `"cut"`, `"cutt"`                           => `"shapes[1]": line 6: cutt isn't allowed here. Did you mean cut?`
  "steel", "cheese"                           => `"alloy": must be steel, aluminum or bronze`
  "[45, 30, 20]", "[45, 0, 20]"               => `"shapes[0]": to_mm must be above from_mm on each axis`
  "[45, 30, 20]", `[45, 30, 20], "cut": true` => "no shape adds any metal"
  "[45, 30, 20]", "[100000, 100000, 100000]"  => "the grid would have over 10,000,000 cells, so raise cell_mm"
  "[45, 30, 20]", "[5000, 2000, 1000]"        => "accepted"
  "[45, 30, 20]", "[5000, 2000, 1001]"        => "the grid would have over 10,000,000 cells, so raise cell_mm"
  "[4, 2]", "[1, 2]"                          => `"allowed[0]": to must not be below from`
  "[4, 2]", "[5, 2]"                          => "allowed[0] goes past the grid's last column, [4, 2]"
  "[4, 2]", "[4, 3]"                          => "allowed[0] goes past the grid's last column, [4, 2]"
  "40", "9"                                   => "riser_sizes[0] is smaller than a cell, so lower cell_mm"
  "40", "10"                                  => "accepted"
  "60", "9"                                   => "riser_sizes[0] is smaller than a cell, so lower cell_mm"
}

const limits = `{"distance_mm": 180, "shrinkage_percent": 3, "usable_percent": 14}`

// Returns the message for the sample with those limits, and one thing changed in them.
fn feeding_complaint(before: Str, after: Str) -> Text {
  complaint("7.5", `7.5, "feeding": ` + limits.replace(before, after))
}

test feeding_complaint {
  "180", "1"                     => "accepted"
  "180", "100000"                => "accepted"
  "180", "0"                     => `"feeding.distance_mm": must be 1 to 100000`
  "180", "100001"                => `"feeding.distance_mm": must be 1 to 100000`
  "180", "180.5"                 => `"feeding.distance_mm": must be a whole number`
  "180", `"180"`                 => `"feeding.distance_mm": must be a whole number`
  "3", "0.1"                     => "accepted"
  "3", "0.09"                    => `"feeding.shrinkage_percent": must be 0.1 to 100`
  "3", `"NaN"`                   => `"feeding.shrinkage_percent": must be 0.1 to 100`
  "3", `"3"`                     => `"feeding.shrinkage_percent": must be a number`
  "3", "13.999"                  => "accepted"
  "3", "14"                      => `"feeding": usable_percent must be above shrinkage_percent`
  "3", "15"                      => `"feeding": usable_percent must be above shrinkage_percent`
  "14", "100"                    => "accepted"
  "14", "100.01"                 => `"feeding.usable_percent": must be 0.1 to 100`
  "14", "1e999"                  => `"feeding.usable_percent": is out of range`
  "14", "null"                   => `"feeding.usable_percent": is null`
  `"distance_mm": 180, `, ""     => `"feeding.distance_mm": is needed`
  `"shrinkage_percent": 3, `, "" => `"feeding.shrinkage_percent": is needed`
  `, "usable_percent": 14`, ""   => `"feeding.usable_percent": is needed`
  "14", `14, "usable_percnt": 1` => `"feeding": line 11: usable_percnt isn't allowed here. Did you mean usable_percent?`
  limits, "null"                 => `"feeding": is null`
  limits, "180"                  => `"feeding": must be an object`
  limits, "[180, 3, 14]"         => `"feeding": must be an object`
}

const risers = `[{"at": [3, 1], "diameter_mm": 40, "height_mm": 60}]`

// Returns the message for the sample with those existing risers, and one thing changed in them.
fn existing_complaint(before: Str, after: Str) -> Text {
  complaint("7.5", `7.5, "existing_risers": ` + risers.replace(before, after))
}

test existing_complaint {
  "40", "40"                  => "accepted"
  risers, "[]"                => "accepted"
  risers, "null"              => `"existing_risers": is null`
  risers, "[null]"            => `"existing_risers[0]": is null`
  risers, "3"                 => `"existing_risers": must be a list`
  `"at": [3, 1], `, ""        => `"existing_risers[0].at": is needed`
  `"diameter_mm": 40, `, ""   => `"existing_risers[0].diameter_mm": is needed`
  `, "height_mm": 60`, ""     => `"existing_risers[0].height_mm": is needed`
  "[3, 1]", "[3]"             => `"existing_risers[0].at": has the wrong number of items`
  "[3, 1]", "[3, 1, 1]"       => `"existing_risers[0].at[2]": has the wrong number of items`
  "[3, 1]", "[-1, 1]"         => `"existing_risers[0].at[0]": must be 0 to 100000`
  "40", "0"                   => `"existing_risers[0].diameter_mm": must be 1 to 100000`
  "60", "60.5"                => `"existing_risers[0].height_mm": must be a whole number`
  "60", `60, "color": 1`      => `"existing_risers[0]": line 11: the name at column 97 isn't allowed here`
  "60", `60, "height_mm": 60` => `"existing_risers[0].height_mm": appears twice`
}
