import ./samples { cased_heron, json_with, round_well }

// Why a sample is refused once it has this JSON at this path.
fn objection(path: Str, value: Str, sample: Program = round_well()) -> Text {
  _ = json.decode<Program>(json_with(sample, path, value)) catch e { return "{e}" }
  "accepted"
}

expect json.decode<Program>(json.encode(round_well())) == round_well()

test "layers and sections leave no gap, don't overlap and start at the surface" {
  expect objection("layers.1.top_m", each("99.9", "100.1")).contains("no gap")
  expect objection("sections.1.top_m", each("199", "201")).contains("no gap")
  expect objection(each("layers.0.top_m", "sections.0.top_m"), "1").contains("from 0 m")
  expect objection("sections.1.bottom_m", "200").contains("must be deeper")
}

test "every meter of the hole is in some layer" {
  expect objection("layers.2.bottom_m", "1000") == "accepted"
  expect objection("layers.2.bottom_m", "999.9").contains("must reach")
}

test "no name is used twice" {
  (path, name) = each(
    ("reserve_tanks.1.name", "mix"),
    ("reserve_tanks.1.name", "active"),
    ("products.1.name", "barite"),
    ("layers.1.name", "sand"),
    ("sections.1.name", "upper"),
  )
  expect objection(path, json.quote(name)).contains("its own name")
}

test "a quantity in the wrong unit is refused" {
  expect objection("products.0.density", "4.2").contains("products[0].density")
  expect objection("sections.0.diameter_mm", "12.25").contains("sections[0].diameter_mm")
}

test "a section's mud has a range, and uses the well's products" {
  expect objection("sections.1.mud.max_density", "1280").contains("must be above")
  path = each(
    "sections.0.mud.weighting",
    "sections.1.mud.weighting",
    "sections.1.mud.additives.0.product",
  )
  expect objection(path, `"lead"`).contains("among the products")
}

// A repeat's key is compared by this JSON, so a program from before casing has to keep it.
expect not json.encode(round_well()).contains("casing")

test "a casing has a wall, starts no deeper than its section, and fits through all that's above" {
  (section, field, value, why) = each(
    (1, "inner_diameter_mm", "177.79", "accepted"),
    (1, "inner_diameter_mm", "177.8", "less than its outer"),
    (1, "inner_diameter_mm", "0", "inner_diameter_mm"),
    (1, "top_m", "200", "accepted"),
    (1, "top_m", "200.1", "can't be deeper"),
    (1, "outer_diameter_mm", "215.89", "accepted"),
    (1, "outer_diameter_mm", "215.9", "must be narrower"),
    (0, "outer_diameter_mm", "311.15", "must be narrower"),
    (0, "inner_diameter_mm", "177.81", "accepted"),
    (0, "inner_diameter_mm", "177.8", "must be narrower"),
  )
  expect objection("sections.{section}.casing.{field}", value, cased_heron()).contains(why)
}

// The round well, with a third section whose casing begins at 1,000 m and is 200 mm across.
fn with_deep_liner() -> Program {
  var program = round_well()
  program.sections.push(Section {
    ..program.sections[0],
    name: "third",
    top_m: 1_000,
    bottom_m: 1_200,
    diameter_mm: 250,
    casing: Casing { outer_diameter_mm: 200, inner_diameter_mm: 180, top_m: 1_000 },
  })

  program
}

test "a casing has to pass a narrow section or casing that's far above its own top" {
  var program = with_deep_liner()
  expect objection("sections.0.diameter_mm", "200.01", program) == "accepted"
  expect objection("sections.0.diameter_mm", "200", program).contains("must be narrower")

  program.sections[0].casing = Casing { outer_diameter_mm: 220, inner_diameter_mm: 210 }
  expect objection("sections.0.casing.inner_diameter_mm", "200", program)
    .contains("must be narrower")
}
