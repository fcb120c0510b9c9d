// What it takes, beyond terminal.full_screen, for the editor to return when it's told to stop.
import sockets
import tasks
import unix { SignalKind }

// terminal.full_screen catches the first four of these, and the rest don't end a program.
fn is_left_alone(signal: SignalKind) -> Bool {
  signal is :term | :int | :hup | :quit | :winch | :chld | :cont | :urg | :tstp
}

// Cancels the work at any other signal, such as SIGUSR1, and exits by it once main has returned.
pub fn until_other_signal(work: fn() -> u8) -> u8 {
  // Other systems lack some of these signals, and asking for those would panic.
  if Process.system() is not :linux { return work() }

  others = SignalKind.all.filter(signal => signal.can_be_received and not is_left_alone(signal))
  sockets.receive_signals(others, signals => tasks.cancel_when(work, () => {
    if signals.next() is some(signal) { Signals.exit_with_signal(signal) }
  }))
}

// Keys that were read together are handled with no wait between them, and each may start a search.
// So a held key could use up all the time that a signal allows. Quick ones fit in this much of it.
const time_for_last_keys = 200ms

pub type LastKeys { deadline: MonotonicTime? = none }

pub fn LastKeys.new() -> LastKeys { LastKeys {} }

// Lets a signal arrive, and returns whether the next key has to be dropped.
pub fn LastKeys.is_too_late(edit self) -> Bool {
  if tasks.yield_now() { return false }
  deadline = @deadline else (Clock.monotonic() + time_for_last_keys)
  @deadline = deadline
  Clock.monotonic() > deadline
}

// An output that a signal can always interrupt, even if the terminal has stalled. A plain write
// would block the whole program, so it's held back for the next frame. Any that no frame follows
// are dropped, but they're only a last frame and a reset that terminal.full_screen repeats.
pub data InterruptibleOutput {}

shared port Unsent = Backlog { add, take_all }

type Backlog { bytes: List<u8> = [] }

default Unsent = Backlog {}

fn Backlog.add(edit self, bytes: [u8]) { @bytes.extend(bytes) }
fn Backlog.take_all(edit self) -> List<u8> { replace(edit @bytes, []) }

const ms_to_finish_frame = 200

pub InterruptibleOutput is Stdout {
  forward flush

  fn write(self, data: [u8]) { Unsent.add(data) }

  fn write_unbuffered(self, data: [u8], _more_ms: Int) -> Stdout.write_unbuffered {
    // Whatever stops this also stops the frame's own write, which reports it.
    _ = Stdout.write_unbuffered(Unsent.take_all(), ms_to_finish_frame)
    Stdout.write_unbuffered(data, ms_to_finish_frame)
  }
}
