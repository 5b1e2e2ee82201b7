import ./helpers { plant }
import ./screens { Screen }

fn plant_screen(columns: Int = 80) -> Screen {
  Screen.of_files([("plant.md", plant)], (columns, 24))
}

test "a result's row has its trail, with the matches marked" {
  var screen = plant_screen()
  expect screen.press("boiler seal").lines()[3..11] == [
    "▌ Boiler seal kit  Plant › Spares · plant.md",
    "▌ Boiler seal kit · Order early.",
    "",
    "  Seal  Plant › Boiler · plant.md",
    "  Seal · Check for drips.",
    "",
    "  Flue  Plant › Boiler · plant.md",
    "  Inspect the seal.",
  ]
  marked = screen.frame().runs()[6].filter(run => run.style == styles.found)
  expect marked.map(run => run.text) == ["Seal", "Boiler"]
}

test "phrases, starts of words and matches that overlap are marked in a trail" {
  var screen = Screen.new(["# Café main inlet valve\n## Pumps\n### Seal"], (80, 24))
  _ = screen.press(`seal cafe "main inlet valve" inlet pu`)
  expect screen.in_style(styles.found) == ["Seal", "Café", "main inlet valve", "Pumps", "Seal"]
}

test "a trail that's too wide loses its outermost headings, but never the nearest" {
  (columns, row) = each(
    (80, "Bearings  Plant › Pump › Motor · plant.md"),
    (44, "Bearings  Plant › Pump › Motor · plant.md"),
    (43, "Bearings  … › Pump › Motor · plant.md"),
    (41, "Bearings  … › Pump › Motor · plant.md"),
    (40, "Bearings  … › Pump › Motor · plant.md"),
    (35, "Bearings  … › Motor · plant.md"),
    (29, "Bearings  … › Motor · pla…"),
  )

  var screen = plant_screen(columns)
  expect screen.press("grease").lines()[3] == "▌ {row}"
}

test "a row is never cut while it has a heading to drop, with wide characters or a scrollbar" {
  count = each(1, 20)
  var screen = Screen.new(["# 锅炉房\n## A\n### Pump\n#### Motor\n{"##### Oil\n".repeat(count)}"])
  _ = screen.press("oil")
  rows = ["锅炉房 › A › Pump", "… › A › Pump", "… › Pump", "…"].map(
    outer => "▌ Oil  {outer} › Motor · 0.md"
  )
  for columns in 24..45 {
    screen.session.resize((columns, 12))
    expected =
      rows.first_where(row => tui.display_width(row) <= columns - 1) else panic("the shortest fits")
    expect screen.press("").lines()[3].starts_with(expected)
  }
}

test "a long heading in a trail is cut at the edge, and marked as far as that" {
  var screen = Screen.new(["# {"main valve ".repeat(500)}\n## Seal"], (28, 12))
  expect screen.press(`seal "main valve"`).lines()[3] == "▌ Seal  main valve main va…"
  expect screen.in_style(styles.found).map(text => text.trim_suffix("…"))
    == ["Seal", "main valve", "main va", "Seal"]
}

test "with no trail, or none that has any text, a row has only its file" {
  var screen = Screen.new(["# Pump\n{each("# Seal", "# ![](logo.png)\n## Seal")}"])
  expect screen.press("seal").lines()[3] == "▌ Seal  0.md"
  screen.session.resize((12, 12))
  expect screen.press("").lines()[3] == "▌ Seal  0.…"
}

test "a row doesn't put a top section under its page's first heading" {
  parts = "# Boiler\n## Flue\nSeal it.\n# Pump A\nSeal kit."
  var screen = Screen.of_files([("parts.md", parts)], (100, 40))
  expect screen.press("seal").lines().filter(row => row.ends_with(".md"))
    == ["▌ Flue  Boiler · parts.md", "  Pump A  parts.md"]
}

test "a row names the headings that its section is under, and no others" (
  earlier: List<(u8, Bool)>,
  level: u8,
) {
  // Each heading has a level from 1 to 4, and may have no text.
  headings = earlier.first_items(6).map(((number, has_text)) => (1 + Int(number % 4), has_text))
  var source = "", trail = List<Text>(), inner = 1 + Int(level % 4)
  for place, (depth, has_text) in headings {
    source.add("{"#".repeat(depth)} {if has_text { "H{place}" } else { "![](a.png)" }}\n")
  }

  source.add("{"#".repeat(inner)} Seal")
  for place, (depth, has_text) in reverse headings {
    if depth < inner and has_text { trail.insert(0, "H{place}") }
    inner = min(inner, depth)
  }

  var screen = Screen.new([source], (100, 40))
  expect screen.press("seal").lines()[3]
    == if trail.is_empty() { "▌ Seal  0.md" } else { "▌ Seal  {trail.join(" › ")} · 0.md" }
}

test "a section with no heading of its own goes by its page's title" {
  var screen = Screen.new(["Seal it.\n# Pump"])
  expect screen.press("seal").lines()[3] == "▌ Pump  0.md"
}

test "two sections that are alike are told apart by their trails" {
  venting = "## Venting\nVent the boiler loop.\n"
  var screen = Screen.of_files([("twins.md", "# Pump\n{venting}# Boiler\n{venting}")], (80, 24))
  expect screen.press("boiler loop").lines().filter(row => row.ends_with(".md"))
    == ["▌ Venting  Boiler · twins.md", "  Venting  Pump · twins.md"]
}

test "a text file has trails, and a file's name is never part of one" {
  fan = "Fan\n===\nBelt\n---\nTension\n~~~\nPress it 10 mm."
  var screen = Screen.of_files([("fan.txt", fan), ("loose.txt", "Spare belt")], (80, 24))
  expect screen.listed("fan belt tension") == ["Tension"]
  expect screen.press("").lines()[3] == "▌ Tension  Fan › Belt · fan.txt"
  expect screen.listed("loose belt") == []
}
