import ./samples { heron, heron_json }

// Why the sample is refused once `from` has become `to` in it.
fn objection(from: Str, to: Str) -> Text {
  _ = json.decode<Program>(heron_json.replace(from, to)) catch e { return "{e}" }
  "accepted"
}

expect json.decode<Program>(json.encode(heron())) == heron()

test "layers and sections leave no gap, don't overlap and start at the surface" {
  expect objection(`"top_m": 100`, each(`"top_m": 99.9`, `"top_m": 100.1`)).contains("no gap")
  expect objection(`"top_m": 200`, each(`"top_m": 199`, `"top_m": 201`)).contains("no gap")
  expect objection(`"top_m": 0`, `"top_m": 1`).contains("from 0 m")
  expect objection(`"bottom_m": 1000`, `"bottom_m": 200`).contains("must be deeper")
}

test "every meter of the hole is in some layer" {
  expect objection(`"bottom_m": 1200`, `"bottom_m": 1000`) == "accepted"
  expect objection(`"bottom_m": 1200`, `"bottom_m": 999.9`).contains("must reach")
}

test "no name is used twice" {
  (from, to) = each(
    (`"spare"`, `"mix"`),
    (`"spare"`, `"active"`),
    (`"name": "bentonite"`, `"name": "barite"`),
    (`"salt"`, `"sand"`),
    (`"lower"`, `"upper"`),
  )
  expect objection(from, to).contains("its own name")
}

test "a quantity in the wrong unit is refused" {
  expect objection(`"density": 4000`, `"density": 4.2`).contains("products[0].density")
  expect objection("356.82", "12.25").contains("sections[0].diameter_mm")
}

test "a section's mud has a range, and uses the well's products" {
  expect objection("1320", "1280").contains("must be above")
  expect objection(`"weighting": "barite"`, `"weighting": "lead"`).contains("among the products")
  expect objection(`"product": "bentonite"`, `"product": "lime"`).contains("among the products")
}
