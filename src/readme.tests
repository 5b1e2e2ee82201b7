// Checks what README.md shows of the sample.
import ./screens { Screen }
import ./styles

test "the first search goes from a question to its passage" {
  var screen = Screen.of_sample((80, 24))
  expect screen.press("how do I replace the filter").lines()[..6] == [
    "Search: how do I replace the filter",
    "1 section  (skipped: how, do, I, the)",
    "─".repeat(80),
    "▌ Replacing the filter  Booster pump: routine care · pump/care.md",
    "▌ Replace the filter every 2,000 hours, or sooner if the pressure across it",
    "▌ rises above 0.5 bar. · Shut the main valve, and open…",
  ]
  expect screen.press("\r").lines()[..7] == [
    " Booster pump: routine care  pump/care.md                     match 2 of 3 · 97%",
    "─".repeat(80),
    " Replacing the filter",
    " ────────────────────",
    "",
    " Replace the filter every 2,000 hours, or sooner if the pressure across it",
    " rises above 0.5 bar.",
  ]
  expect screen.in_style(styles.focused_match) == ["Replace"]
}

test "each query to try finds something, or draws its suggestion" {
  var screen = Screen.of_sample()
  for typed in [
    "valve pressure",
    "boiler relief valve",
    "calib",
    `"main valve"`,
    "E-02",
    `"main"-valve`,
    `valve -boiler -"main valve"`,
  ] {
    expect not screen.listed(typed).is_empty()
  }

  expect screen.listed("presure").is_empty() and screen.app.suggestion == "pressure"
}
