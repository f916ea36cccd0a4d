import ./sweep { Sweeper }

const kestrel: Str = embed "../examples/kestrel.json"

fn drawn(source: Str) -> Text {
  described = design.parse(source)
  svg(described, 1, plan.plan(Sweeper(described.satellite), 1, described.motors), View {})
}

test "the frames follow each other, from 10% of the loop to 80%" {
  picture = drawn(kestrel)
  expect picture.count("class='first'") == 1 and picture.count("class='last'") == 1
  expect picture.count("class='middle'") == 140
  for slot in 20..160 { expect picture.contains("animation-delay:{slot * 50}ms") }
  expect picture.contains(">0.00 s<") and picture.contains(">14.00 s<")
}

test "if nothing moves, the picture is a still" {
  picture = drawn(kestrel.replace(`"lift": 4`, `"lift": 2`))
  expect picture.contains("url(#cells)") and not picture.contains("class='middle'")
}

test "a name can't add markup" {
  expect not drawn(kestrel.replace("Kestrel", "<script>").replace("north", "<script>"))
    .contains("<script>")
}
