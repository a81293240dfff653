// The command: it reads a sentence, and prints what the guards did with it.
import cli
import io
import system
import ./notation
import ./receipt
import ./score { Score }

// Turns a sentence into a tune. A slash is a border post, and past it the guards take every E.
data Options {
  words: List<Text>,  // the sentence, which is read from standard input if it's left out
}

Options is cli.Cli { words as "WORD" }

table Refusal | message: LogLine {
  not_utf8    | "the sentence isn't UTF-8"
  blank       | "there's no sentence. Try \"we were here / we were free\""
}

fn read_sentence(words: [Text]) -> List<notation.Mark> {
  bytes = if words.is_empty() { io.read_stdin() } else { system.raw_name_bytes(words.join(" ")) }
  marks = notation.read(bytes.utf8() else fail Refusal.not_utf8)
  if marks.is_empty() { fail Refusal.blank }
  marks
}

fn main() -> u8 {
  options = cli.read<Options>("confiscated-note") catch e { return cli.report(e) }
  marks = read_sentence(options.words) catch e {
    return match e {
      Refusal(refusal) => io.report(2, "confiscated-note: {refusal.message}")
      io.Error(error) => io.report(2, "confiscated-note: {error}")
    }
  }

  Console.print(receipt.text(Score.of(marks)))
  0
}
