import ./scene

// The lines that are indented under a crossing.
fn near_repeats(seams: Str, ant: Str) -> List<Text> {
  var lines = List<Text>()
  tell(scene.parse("sheets A\n{seams}\nant A at {ant}"), line => {
    if line.strip_prefix("   It passes its starting point, ") is some(rest) { lines.push(rest) }
  })

  lines
}

test "passing the starting point says what didn't repeat" {
  band = "glue A.left A.right twist"
  expect near_repeats(band, "1/2 1/3 slope 0") == []
  expect near_repeats(band, "1/2 1/2 slope 0") == ["but mirrored, so the path hasn't closed yet."]
  expect near_repeats("glue A.right A.top", "1/3 1/3 slope 0/2")
    == ["but heading another way, so the path hasn't closed yet."]
  expect near_repeats("glue A.right A.top twist", "2/3 1/3 slope 0")
    == ["but mirrored and heading another way, so the path hasn't closed yet."]
}
