// Carries the server's limit and its back-offs from one run to the next.
//
// The server doesn't know when a run ends. So runs take turns under a lock, and each leaves a
// record of what the next one has to wait for.
import io
import json { Json }
import settings
import time
import ./weather { Owed }

// `ended` is none while a run is going on, and stays so if the run is killed.
data Record { back_off_until: Moment, ended: Moment? }
Record is Json { is_saved = true }

const no_earlier_run = Record { back_off_until: Moment.epoch(), ended: Moment.epoch() }

pub type Turn { lock: io.Lock, file: Path, record: Record, pub readonly owed: Owed }

pub type TurnError = another_run | damaged(file: Text)

TurnError is Shown {
  fn text(self) -> LogLine {
    match self {
      :another_run => "another run is using the weather server's limit"
      :damaged(file) => "{file} is damaged, so remove it once any back-off has passed"
    }
  }
}

pub fn state_folder() -> Path fails settings.Invalid {
  settings.path("XDG_STATE_HOME/overload")
    else settings.path("HOME/.local/state/overload")
    else fail settings.invalid("HOME", "it isn't set")
}

// `cool_down` is how long the server may go on counting a request.
fn Record.owed(self, now: Moment, cool_down: Duration) -> Owed {
  claim result.back_off >= @back_off_until - now
  claim if @ended is some(ended) and ended <= now {
    now - ended + result.cool_down >= cool_down
  } else {
    result.cool_down >= cool_down
  }

  // A run that was killed may have sent a request a moment ago. So may one that ended "later than
  // now", before the clock was put back.
  since_last_request = if @ended is some(ended) { max(now - ended, 0s) } else { 0s }
  Owed {
    back_off: max(@back_off_until - now, 0s),
    cool_down: max(cool_down - since_last_request, 0s),
  }
}

fn read_record(file: Path) -> Record {
  saved = io.read(file) catch io.Error { reason: :missing, .. } { return no_earlier_run }
  json.decode_saved<Record>(saved) catch _ { fail TurnError.damaged("{file}") }
}

pub fn begin(folder: Path, cool_down: Duration) -> Turn {
  // What this run owes is worked out from the saved record, and it passes that back-off on.
  claim if succeeds {
    any read_record(_) returned saved {
      result.record.back_off_until == saved.back_off_until
        and any Clock.now() returned now { result.owed == saved.owed(now, cool_down) }
    }
  }

  io.make_private_folders(folder)
  lock = io.lock("{folder}/", wait: 0s) catch io.Error { reason: :busy, .. } {
    fail TurnError.another_run
  }

  file: Path = "{folder}/pace.json"
  earlier = read_record(file)
  record = Record { ..earlier, ended: none }
  io.save(file, json.encode(record))
  Turn { lock, file, record, owed: earlier.owed(Clock.now(), cool_down) }
}

pub fn Turn.record_back_off(edit self, back_off: Duration) {
  // The record then covers this back-off, as well as any earlier one.
  claim @record.back_off_until >= old @record.back_off_until
  claim any Clock.now() returned now {
    @record.back_off_until >= min(now + back_off, Moment.from_ms(time.max_millis))
  }

  // The file can't hold a year after 9999.
  until = min(Clock.now() + back_off, Moment.from_ms(time.max_millis))
  @record.back_off_until = max(@record.back_off_until, until)
  @save()
}

pub fn Turn.end(edit self) {
  @record.ended = Clock.now()
  @save()
}

// A failure here isn't worth the hours of fetching that giving up would lose.
fn Turn.save(self) {
  as_cleanup(() => io.save(@file, json.encode(@record))) catch e {
    Log.line("the next run may not know how long to wait: {e}")
  }
}
