// Runs the built program on 100,000 sections under one heading of 200,000 words. If a section cost
// as much as its trail is long, no step would finish in the time that the driver waits.
import io
import ./terminal_driver { Driver }

fn main() {
  sections = List.filled_by(100_000, number => "### Seal {number}\nCheck for drips.\n")
  source = "# Plant\n## {"boiler room ".repeat(100_000)}annex\n{sections.join("")}"
  io.make_folders("help")
  io.save("help/plant.md", source, durable: false)

  var driver = Driver.start()
  driver.check("", "1 page")
  driver.check("s", "100,000 sections")
  driver.check(" -annex", "No section matches.")
  driver.check("\x15b", "1 section")
  driver.check("oiler d", "100,000 sections")
  driver.check("\x1b[B".repeat(50), "▌ Seal 50  … › boiler room boiler")
  driver.check("\x15annex 54321", "▌ Seal 54321")
  driver.check("\r", "match 2 of 2")
  driver.check("o", "▌     Seal 54321")
  driver.check("\x1b[H\x1b[B", "▌   boiler room")
  driver.check("\x1b[F\r", "\n Seal 99999")
  driver.finish("q")
}
