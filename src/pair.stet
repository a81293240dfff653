// Saves a tune and its packet as a pair. Both are written in full, under hidden names, before
// either takes its place, so a run that stops or fails on the way leaves the old pair.
import file_changes { PendingFile, SaveOptions }
import io
import system
import ./destination { Destination, File }
import ./signals

// A hidden file that's been written in full, and the file that it's to replace.
pub type Draft { pub readonly file: File, pending: PendingFile }

// It's durable when this returns, so not even a power cut can reorder two commits.
fn Draft.commit(self) {
  claim if succeeds { PendingFile.commit(@pending) returned _ }

  @pending.commit()
}

// Writes and syncs the bytes that `fill` adds. It looks for a signal before each piece, so that a
// long tune stops soon. It looks again after the sync, which can be the slowest step, so that a
// signal during that still leaves the old pair.
fn write_draft(
  pending: PendingFile,
  out: Destination,
  below: Str,
  fill: fn(fn([u8]) fails io.Error) fails io.Error,
) {
  var size = 0
  fill(bytes => {
    if signals.should_stop() { fail out.folder.error(below, :canceled) }
    pending.file.write_at(size, bytes) catch reason { fail out.folder.error(below, reason) }
    size += bytes.size
  })

  pending.file.sync() catch reason { fail out.folder.error(below, reason) }
  if signals.should_stop() { fail out.folder.error(below, :canceled) }
}

// Passes `finish` a draft of `file`, which is removed afterward unless that commits it.
fn with_draft(
  out: Destination,
  file: File,
  fill: fn(fn([u8]) fails io.Error) fails io.Error,
  finish: fn(Draft) fails io.Error,
) {
  // The draft takes the place of the file that it says it does.
  claim before file_changes.with_uncommitted_file_in(_, path) {
    path == out.slot(file).below
  } except [fill, finish]

  below = out.slot(file).below
  file_changes.with_uncommitted_file_in(out.folder, below, SaveOptions { mode: 0o666 }, pending => {
    write_draft(pending, out, below, fill)
    finish(Draft { file, pending })
  })
}

fn with_both_drafts(
  out: Destination,
  write_tune: fn(fn([u8]) fails io.Error) fails io.Error,
  packet: [u8],
  finish: fn(Draft, Draft) fails io.Error,
) {
  with_draft(out, :tune, write_tune, new_tune => {
    with_draft(out, :packet, add => add(packet), new_packet => finish(new_tune, new_packet))
  })
}

fn replace_both(tune: Draft, packet: Draft) {
  claim if succeeds {
    Draft.commit(tune) returned _ and Draft.commit(packet) returned _
  }

  tune.commit()
  packet.commit()
}

// `write_tune` passes on the tune a piece at a time. Fails if the folder is moved meanwhile.
pub fn save(folder: Path, packet: [u8], write_tune: fn(fn([u8]) fails io.Error) fails io.Error) {
  // It only succeeds if both files were replaced. main.stet has the rule on their order.
  claim if succeeds {
    (any Draft.commit(draft) returned _ { draft.file is :tune })
      and any Draft.commit(draft) returned _ { draft.file is :packet }
  }

  // It only succeeds if the folder still had its name when both files were in it.
  claim if succeeds {
    after replace_both returned _ { Destination.check_unmoved(path: folder) returned _ }
  }

  out = Destination.open(folder)
  with_both_drafts(out, write_tune, packet, (new_tune, new_packet) => {
    // Whoever has moved the folder may have meant to keep the pair that's in it.
    out.check_unmoved(folder)
    signals.uninterrupted(() => replace_both(new_tune, new_packet))
  })

  out.check_unmoved(folder)
}
