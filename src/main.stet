// The command: it reads a sentence or a poem, saves its tune and its packet, and prints a receipt.
import cli
import file_changes { PendingFile }
import io
import system
import unix { SignalKind }
import ./packet
import ./pair
import ./poem { Poem }
import ./receipt
import ./signals
import ./sound
import ./wav

// Turns a sentence or a poem into a tune. A slash is a border post, and past it the guards take
// every E. A blank line ends a verse, and the next begins at home. There's no E in œ or æ, so write
// oe or ae if you want one. The last letter or digit before a question mark rises one step, unless
// it's an E or already at the top.
data Options {
  words: List<Text>,  // the text, which is read from standard input if it's left out
  out: cli.File?,     // where to save tune.wav and packet.svg, in place of ./note
}

Options is cli.Cli { words as "WORD", out as "-o --out FOLDER" }

table Refusal | message: LogLine {
  not_utf8    | "the sentence isn't UTF-8"
  blank       | "there's no sentence. Try \"we were here / we were free\""
  too_long    | "the tune would be too long for a WAV file, which holds about 13 hours"
}

// Files are only written as drafts, after a lock is taken. That the lock is still held is only
// tested.
claim never uses files except [
  files.read,
  io.read_stdin,
  io.Folder.open_or_create,
  io.Folder.lock,
  file_changes.with_uncommitted_file_in,
  system.OpenFile.write_at,
  system.OpenFile.sync,
  pair.Draft.commit,
]

claim before file_changes.with_uncommitted_file_in { io.Folder.lock returned _ }

// The tune is replaced before the packet, so the packet is never the newer of the two.
claim before pair.Draft.commit(draft) {
  draft.file is :tune or any pair.Draft.commit(earlier) returned _ { earlier.file is :tune }
}

// Once a file has been replaced, there's nothing left to draw or write, however long the text is.
claim before packet.draw { PendingFile.commit never called }
claim before system.OpenFile.write_at { PendingFile.commit never called }

fn read_poem(words: [Text]) -> Poem {
  // However long the text is, no more of it is kept than a WAV has time for.
  claim if succeeds { result.beats * sound.beat_samples <= wav.max_samples }

  bytes = if words.is_empty() { io.read_stdin() } else { system.raw_name_bytes(words.join(" ")) }
  text = bytes.utf8() else fail Refusal.not_utf8
  poem = Poem.read(text, wav.max_samples / sound.beat_samples) catch _ { fail Refusal.too_long }

  if poem.verses.is_empty() { fail Refusal.blank }
  poem
}

// Writing each beat by itself makes a long tune about a seventh slower.
const batch_bytes = 256 * 1024

fn write_tune(poem: Poem, add: fn([u8]) fails io.Error) {
  claim before wav.header(_, samples) { samples == poem.beats * sound.beat_samples }

  var batch = wav.header(sound.sample_rate, poem.beats * sound.beat_samples)
  sound.play(poem, beat => {
    batch.append(wav.encode(beat))
    if batch.size >= batch_bytes {
      add(batch)
      batch.clear()
    }
  })

  add(batch)
}

// Returns any signal that came too late to stop it. signals.stet says what one does at each stage.
fn save(folder: Path, poem: Poem) -> SignalKind? {
  picture = packet.draw(poem)
  signals.cancelable(() => pair.save(folder, picture, add => write_tune(poem, add)))
}

fn run(options: Options) {
  // A text that's refused leaves nothing behind, and no receipt is given for unsaved files.
  claim if fails Refusal(_) {
    io.Folder.open_or_create never called and file_changes.with_uncommitted_file_in never called
  }

  claim before Console.print(_) { pair.replace_both returned _ and pair.save returned _ }

  poem = read_poem(options.words)
  folder: Path = if options.out is some(out) { out.path() } else { "note" }
  late_signal = save(folder, poem)
  Console.print(receipt.text(poem))
  Console.print("Saved tune.wav and packet.svg in {options.out?.text() else "note"}")
  if late_signal is some(signal) { signals.end_by(signal) }
}

fn main() -> u8 {
  options = cli.read<Options>("confiscated-note") catch e { return cli.report(e) }
  run(options) catch e {
    return match e {
      Refusal(refusal) => io.report(2, "confiscated-note: {refusal.message}")
      io.Error { reason: :canceled, .. } => 1  // See `signals.cancelable`.
      io.Error(error) => io.report(1, "confiscated-note: {error}")
    }
  }

  0
}
