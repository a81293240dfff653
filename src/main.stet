// The command: it reads a sentence or a poem, saves its tune and its packet, and prints a receipt.
import cli
import io
import sockets
import system
import tasks
import ./destination { Destination }
import ./packet
import ./poem { Poem }
import ./receipt
import ./sound
import ./wav

// Turns a sentence or a poem into a tune. A slash is a border post, and past it the guards take
// every E. A blank line ends a verse, and the next begins at home. There's no E in œ or æ, so write
// oe or ae if you want one. The last letter or digit before a question mark rises one step, unless
// it's an E or already at the top.
data Options {
  words: List<Text>,  // the text, which is read from standard input if it's left out
  out: cli.File?,     // where to save tune.wav and packet.svg, in place of ./note
}

Options is cli.Cli { words as "WORD", out as "-o --out FOLDER" }

table Refusal | message: LogLine {
  not_utf8    | "the sentence isn't UTF-8"
  blank       | "there's no sentence. Try \"we were here / we were free\""
  too_long    | "the tune would be too long for a WAV file, which holds about 13 hours"
}

// Files are only written whole, after a lock is taken, and the tune goes first. That the lock is
// still held is only tested.
claim never uses files except [
  files.read,
  io.read_stdin,
  io.Folder.open_or_create,
  io.Folder.lock,
  io.Folder.save_with,
  io.Folder.save,
]

claim before io.Folder.save_with { io.Folder.lock returned _ }
claim before io.Folder.save { io.Folder.save_with returned _ }

fn read_poem(words: [Text]) -> Poem {
  // However long the text is, no more of it is kept than a WAV has time for.
  claim if succeeds { result.beats * sound.beat_samples <= wav.max_samples }

  bytes = if words.is_empty() { io.read_stdin() } else { system.raw_name_bytes(words.join(" ")) }
  text = bytes.utf8() else fail Refusal.not_utf8
  poem = Poem.read(text, wav.max_samples / sound.beat_samples) catch _ { fail Refusal.too_long }

  if poem.verses.is_empty() { fail Refusal.blank }
  poem
}

fn save_tune(out: Destination, poem: Poem, samples: wav.SampleCount) {
  proved require samples == poem.beats * sound.beat_samples

  out.folder.save_with(out.tune.below, add => {
    add(wav.header(sound.sample_rate, samples))
    sound.play(poem, beat => {
      if not tasks.yield_now() { fail out.folder.error(out.tune.below, :canceled) }
      add(wav.encode(beat))
    })
  })
}

fn save(folder: Path, poem: Poem) {
  proved require poem.beats * sound.beat_samples <= wav.max_samples

  out = Destination.open(folder)
  save_tune(out, poem, poem.beats * sound.beat_samples)

  // Once the tune is saved, it's too late for Ctrl-C to keep its packet from following.
  as_cleanup(() => out.folder.save(out.packet.below, packet.draw(poem)))
  out.check_unmoved(folder)
}

fn run(options: Options) {
  // A text that's refused leaves nothing behind, and no receipt is given for unsaved files.
  claim if fails Refusal(_) {
    io.Folder.open_or_create never called and io.Folder.save_with never called
  }

  claim before Console.print(_) { io.Folder.save returned _ }

  poem = read_poem(options.words)
  folder: Path = if options.out is some(out) { out.path() } else { "note" }
  save(folder, poem)
  Console.print(receipt.text(poem))
  Console.print("Saved tune.wav and packet.svg in {options.out?.text() else "note"}")
}

fn run_and_report(options: Options) -> u8 {
  run(options) catch e {
    return match e {
      Refusal(refusal) => io.report(2, "confiscated-note: {refusal.message}")
      io.Error { reason: :canceled, .. } => 1  // Only a signal cancels, and main then ends by it.
      io.Error(error) => io.report(1, "confiscated-note: {error}")
    }
  }

  0
}

fn main() -> u8 {
  options = cli.read<Options>("confiscated-note") catch e { return cli.report(e) }

  // A signal cancels the run, so that a tune that's partly written is removed.
  (exit_code, received) =
    sockets.until_signal([:int, :term, :hup], 5s, () => run_and_report(options))
  if received is some(signal) { Signals.exit_with_signal(signal) }
  exit_code
}
