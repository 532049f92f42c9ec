// A message that stays until there's been time to read it.
import bytes { encode_to, try_decode }
import extra/term_ui as ui
import extra/tui { Run, Style }

const reading_time = 4s

// Time is counted from one beat to the next. A single timer would run from before the keys that led
// to the message, however long they took, but a second beat can't come until a frame is drawn.
const beat = 50ms

// How long the message has been readable, and the last beat, if it's been readable ever since.
data Stopwatch { time: Duration = 0s, last_beat: Duration? = none }

// A widget keeps its state as bytes between frames. `Stopwatch is Bytes` would do that, but would
// also enter it in saved/, as a format that every later version has to read. It never reaches a
// file, so its fields are written by hand.
fn write_watch(watch: Stopwatch, edit to: List<u8>) {
  encode_to((watch.time, watch.last_beat), edit to)
}

fn read_watch(written: [u8]) -> Stopwatch? {
  (time, last_beat) = try try_decode<(Duration, Duration?)>(written)
  Stopwatch { time, last_beat }
}

// A late beat counts for no more than any other, since the program may have been stopped.
fn Stopwatch.count_beat(edit self, now: Duration) {
  if @last_beat is some(last) { @time += min(now - last, beat) }
  @last_beat = now
}

// Returns true once the whole message has been on the screen for its time. A new message starts
// from nothing.
pub fn show(name: Str, message: Str, style: Style, may_be_covered: Bool) -> Bool {
  var has_been_read = false
  ui.with_state(name, message, Stopwatch {}, read_watch, write_watch, (edit watch) => {
    ui.with_size(height: :fit, (columns, rows) => {
      ui.text(message, style: style)
      is_whole = columns > 0 and tui.wrap([Run { text: message }], columns).size <= rows
      if may_be_covered or not is_whole {
        watch.last_beat = none
      } else if ui.every("beat", beat) {
        watch.count_beat(ui.elapsed())
        has_been_read = watch.time >= reading_time
        if has_been_read { watch = Stopwatch {} }
      }
    })
  })

  has_been_read
}
