// Checks that the built program is quick to load markup that's meant to be slow to read.
import io
import ./terminal_driver { Driver }

fn main() {
  io.make_folders("help")
  io.save("help/ticks.md", "# Ticks\n{"\\``".repeat(50_000)}", durable: false)

  start = Clock.monotonic()
  var driver = Driver.start()
  driver.check("", "1 page")
  if Clock.monotonic() - start >= 1s { panic("one page took a second to load") }
  driver.finish("\x1b")
}
