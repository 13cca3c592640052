import ./samples { round_well }

// Keys last for good, and a repeat gets `key_reused` unless this JSON is what it first was.
test "a revision that doesn't mention the past has the JSON that its key was saved with" {
  sent = "\{\"revision\":1,\"program\":{json.encode(round_well())}}"
  expect json.encode(json.decode<Revised>(sent)) == sent
}
