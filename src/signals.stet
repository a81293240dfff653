// What Ctrl-C, SIGTERM and SIGHUP do to a run. It depends on how far the run has got.
//
// 1. While the text is read and the packet is drawn, there's nothing on the disk to remove. So no
//    signal is caught, and any of them ends the program at once.
// 2. While the drafts are written, inside `cancelable`, a signal cancels the save, which removes
//    them and fails. A second Ctrl-C ends the program at once, and can leave them behind.
// 3. While the drafts replace the old files, inside `uninterrupted`, nothing stops the run, since
//    that could leave the new tune beside the old packet.
// 4. A signal that came too late to cancel the save lets the run print its receipt.
//
// In each case the program ends by the signal and not with an exit code, as a shell expects.
import io
import sockets
import tasks
import unix { SignalKind }

// Runs `work`, and cancels it at a signal. If it then fails, the program ends by that signal
// whatever main returns. If it finishes anyway, this returns the signal, to be passed to `end_by`.
// Cleaning up has no deadline, since a large file is slow to sync.
pub fn cancelable(work: fn() fails io.Error) -> SignalKind? {
  (_, late_signal) = sockets.until_signal([:int, :term, :hup], forever, work)
  late_signal
}

// Whether the work inside `cancelable` should stop. A signal only cancels it at a wait, and writing
// or syncing a file blocks without one. So this yields, to let in any signal that came meanwhile.
pub fn should_stop() -> Bool { not tasks.yield_now() }

// Has the program end by `signal` once main returns.
pub fn end_by(signal: SignalKind) { Signals.exit_with_signal(signal) }

// Whether the program was started with Ctrl-C ignored, as a script's background job is. `catch`
// leaves out any signal that was ignored at startup, and returns those that it did catch. It's only
// called for that list, so it's released at once.
fn ignores_ctrl_c() -> Bool {
  :held(level, caught) = Signals.catch([:int], mutes: true, ms: 0) else return false
  _ = Signals.release(level, failed: false)
  caught.is_empty()
}

// Runs `work` to its end, whatever signals come. A second Ctrl-C would have `cancelable` end the
// program at once, so presses are kept from it, and a queue remembers them. The queue even gets
// those that the program was started to ignore, which mustn't end it.
pub fn uninterrupted(work: fn() fails io.Error) {
  was_pressed = sockets.ignore_signals([:int], () => sockets.receive_signals([:int], presses => {
    tasks.uncanceled(forever, work)
    presses.next(wait: 0s) is not none
  }))

  if was_pressed and not ignores_ctrl_c() { end_by(:int) }
}
