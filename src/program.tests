import ./samples { cased_heron_json, round_well, round_well_json }

// Why the sample is refused once `from` has become `to` in it.
fn objection(from: Str, to: Str, sample: Str = round_well_json) -> Text {
  _ = json.decode<Program>(sample.replace(from, to)) catch e { return "{e}" }
  "accepted"
}

expect json.decode<Program>(json.encode(round_well())) == round_well()

test "layers and sections leave no gap, don't overlap and start at the surface" {
  expect objection(`"top_m": 100`, each(`"top_m": 99.9`, `"top_m": 100.1`)).contains("no gap")
  expect objection(`"top_m": 200`, each(`"top_m": 199`, `"top_m": 201`)).contains("no gap")
  expect objection(`"top_m": 0`, `"top_m": 1`).contains("from 0 m")
  expect objection(`"bottom_m": 1000`, `"bottom_m": 200`).contains("must be deeper")
}

test "every meter of the hole is in some layer" {
  expect objection(`"bottom_m": 1200`, `"bottom_m": 1000`) == "accepted"
  expect objection(`"bottom_m": 1200`, `"bottom_m": 999.9`).contains("must reach")
}

test "no name is used twice" {
  (from, to) = each(
    (`"spare"`, `"mix"`),
    (`"spare"`, `"active"`),
    (`"name": "bentonite"`, `"name": "barite"`),
    (`"salt"`, `"sand"`),
    (`"lower"`, `"upper"`),
  )
  expect objection(from, to).contains("its own name")
}

test "a quantity in the wrong unit is refused" {
  expect objection(`"density": 4000`, `"density": 4.2`).contains("products[0].density")
  expect objection("356.82", "12.25").contains("sections[0].diameter_mm")
}

test "a section's mud has a range, and uses the well's products" {
  expect objection("1320", "1280").contains("must be above")
  expect objection(`"weighting": "barite"`, `"weighting": "lead"`).contains("among the products")
  expect objection(`"product": "bentonite"`, `"product": "lime"`).contains("among the products")
}

// A repeat's key is compared by this JSON, so a program from before casing has to keep it.
expect not json.encode(round_well()).contains("casing")

test "a casing has a wall, starts no deeper than its section, and fits through all that's above" {
  (from, to, why) = each(
    ("157.1", "177.79", "accepted"),
    ("157.1", "177.8", "less than its outer"),
    ("157.1", "0", "inner_diameter_mm"),
    (`"top_m": 150`, `"top_m": 200`, "accepted"),
    (`"top_m": 150`, `"top_m": 200.1`, "can't be deeper"),
    ("177.8", "215.89", "accepted"),
    ("177.8", "215.9", "must be narrower"),
    ("244.48", "311.15", "must be narrower"),
    ("220.5", "177.81", "accepted"),
    ("220.5", "177.8", "must be narrower"),
  )
  expect objection(from, to, cased_heron_json()).contains(why)
}

test "a casing has to pass a narrow section or casing that's far above its own top" {
  (upper, why) = each(
    (`"diameter_mm": 200.01`, "accepted"),
    (`"diameter_mm": 200`, "must be narrower"),
    (
      `"diameter_mm": 400, "casing": {"outer_diameter_mm": 220, "inner_diameter_mm": 200}`,
      "must be narrower",
    ),
  )
  third = """
    , \{
      "name": "third", "top_m": 1000, "bottom_m": 1200, "diameter_mm": 250, "spare_liters": 0,
      "mud": \{"min_density": 1050, "max_density": 1100, "weighting": "barite"},
      "casing": \{"outer_diameter_mm": 200, "inner_diameter_mm": 180, "top_m": 1000}
    }]}
    """
  deeper = round_well_json.cut_last(']').0 + third
  expect objection(`"diameter_mm": 356.82`, upper, deeper).contains(why)
}
