// Runs the built program on a thousand pages, which hold two million words, and on a few that are
// meant to be slow to read. It prints how long each step took.
import io
import random
import ./terminal_driver { Driver }

const page_count = 1000

// Makes up a word from about 60,000, of which a few are very common, as in real text.
fn made_up_word(edit rng: random.Rng) -> Text {
  syllables = ["ka", "to", "mi", "ren", "sul", "pa", "dor", "vi", "lu", "nes", "ba", "ti"]
  var number = rng.below(1 << (1 + rng.below(16))), word = ""
  loop {
    word.add(syllables[number % syllables.size])
    number /= syllables.size
    if number == 0 { return word }
  }
}

fn sentence(edit rng: random.Rng, count: Int) -> Text {
  List.filled_by(count, _ => made_up_word(edit rng)).join(" ")
}

fn write_manuals() {
  var rng = random.new(1)
  for number in 0..page_count {
    sections = List.filled_by(20, _ => {
      "## {sentence(edit rng, 3)}\n{sentence(edit rng, 50)}\n\n- {sentence(edit rng, 47)}\n"
    })

    io.save("help/{number}.md", sections.join(""), durable: false)
  }

  io.save("help/one-line.md", "{sentence(edit rng, 200_000)} torque wrench", durable: false)
  io.save("help/log.txt", "{"  no fault\n".repeat(200_000)}check the impeller", durable: false)
  io.save("help/rules.txt", "x\n---\n\n===\n".repeat(50_000), durable: false)
  io.save("help/codes.md", "101. x\n".repeat(50_000), durable: false)
  for number, mark in [
    "[", "[a](", "*a ", "a* ", "> ", "- ", "<a", "` `` ", "a|b\n-|-\n", "#\n", "z",
  ] {
    io.save("help/marks-{number}.md", "{mark.repeat(50_000)} marks", durable: false)
  }
}

fn main() {
  io.make_folders("help")
  write_manuals()

  var driver = Driver.start()
  driver.check("", "1,015 pages")
  driver.check("k", "20,001 sections")
  driver.check("\x15\"ka to\" -mi ", "Search: \"ka to\" -mi")
  driver.check("\x15marks", "11 sections")
  for _ in 0..11 {
    driver.check("\r", "match 1 of 1")
    driver.check("/\x1b[B", "11 sections")
  }

  question = "how do I ".repeat(20_000)
  driver.check(
    "\x15\x1b[200~{question}check the impeller?\x1b[201~",
    "1 section  (skipped: how, do, I, the)",
  )
  driver.check("\x15impeller\r", "\n check the impeller")
  driver.check("/\x15101\r", "match 1 of 50000")
  driver.check("/\x15torqeu wrench", "Did you mean torque wrench?")
  driver.check("\t", "1 section")
  driver.check("\r", "match 1 of 2")
  driver.check("/", "Enter open")
  driver.check(" ka\r", "Esc search")
  driver.finish("q")
}
