// Searches, takes a suggestion, opens a result and follows a link in the built program.
import io
import ./terminal_driver { Driver }

fn main() {
  io.make_folders("help")
  io.save("help/pump.md", "# Pump\nPrime it before the [first start](start.md).")
  io.save("help/start.md", "# Starting\nPress the green button.")

  var driver = Driver.start()
  driver.check("", "2 pages")
  driver.check("pirme", "Did you mean prime?")
  driver.check("\t", "Prime it before")
  driver.check("\r", "match 1 of 1")
  driver.check("\t\r", "Press the green button.")
  driver.finish("q")
}
