// Saves a tune and its packet as a pair. Both are written in full, under hidden names, before
// either takes its place, so a run that stops or fails on the way leaves the old pair.
import file_changes { PendingFile, SaveOptions }
import io
import system
import ./destination { Destination, Slot }
import ./signals

// Writes and syncs a hidden file with the bytes that `fill` adds, and passes it to `finish`. It's
// removed unless that commits it.
fn with_draft(
  out: Destination,
  slot: Slot,
  fill: fn(fn([u8]) fails io.Error) fails io.Error,
  finish: fn(PendingFile) fails io.Error,
) {
  file_changes.with_uncommitted_file_in(
    out.folder,
    slot.below,
    SaveOptions { mode: 0o666 },
    draft => {
      var size = 0
      fill(bytes => {
        if signals.should_stop() { fail out.folder.error(slot.below, :canceled) }
        draft.file.write_at(size, bytes) catch reason { fail out.folder.error(slot.below, reason) }
        size += bytes.size
      })

      draft.file.sync() catch reason { fail out.folder.error(slot.below, reason) }
      if signals.should_stop() { fail out.folder.error(slot.below, :canceled) }
      finish(draft)
    },
  )
}

// Each commit is durable before the next, so not even a power cut leaves the packet the newer one.
fn replace_both(tune: PendingFile, packet: PendingFile) {
  claim before PendingFile.commit(draft) { draft == tune or PendingFile.commit(tune) returned _ }
  claim if succeeds { PendingFile.commit(packet) returned _ }

  tune.commit()
  packet.commit()
}

// `write_tune` passes on the tune a piece at a time. Fails if the folder is moved meanwhile.
pub fn save(folder: Path, packet: [u8], write_tune: fn(fn([u8]) fails io.Error) fails io.Error) {
  // It only succeeds if the folder still had its name when both files were in it.
  claim if succeeds {
    after replace_both returned _ { Destination.check_unmoved(path: folder) returned _ }
  }

  out = Destination.open(folder)
  with_draft(out, out.slot(:tune), write_tune, new_tune => {
    with_draft(
      out,
      out.slot(:packet),
      add => add(packet),
      new_packet => {
        // Whoever has moved the folder may have meant to keep the pair that's in it.
        out.check_unmoved(folder)
        signals.uninterrupted(() => replace_both(new_tune, new_packet))
      },
    )
  })

  out.check_unmoved(folder)
}
