// A message that stays until there's been time to read it.
import bytes { encode_to, try_decode }
import extra/term_ui as ui
import extra/tui { Run, Style }

const reading_time = 4s

// Time is counted from one beat to the next. A single timer would run from before the keys that led
// to the message, however long they took, but a second beat can't come until a frame is drawn.
const beat = 50ms

// How long the message has been readable, and the last beat, if it's been readable ever since.
// Stet would take a record that's kept as bytes for saved data.
type Reading = (Duration, Duration?)

const unread: Reading = (0s, none)

// Returns true once the whole message has been on the screen for its time. A new message starts
// from nothing.
pub fn show(name: Str, message: Str, style: Style, may_be_covered: Bool) -> Bool {
  var has_been_read = false
  ui.with_state(name, message, unread, try_decode<Reading>, encode_to<Reading>, (edit reading) => {
    ui.with_size(height: :fit, (columns, rows) => {
      ui.text(message, style: style)
      is_whole = columns > 0 and tui.wrap([Run { text: message }], columns).size <= rows
      (time, last_beat) = reading
      if may_be_covered or not is_whole {
        reading = (time, none)
      } else if ui.every("beat", beat) {
        // A late beat counts for no more than any other, since the program may have been stopped.
        now = ui.elapsed()
        total = if last_beat is some(last) { time + min(now - last, beat) } else { time }
        has_been_read = total >= reading_time
        reading = if has_been_read { unread } else { (total, now) }
      }
    })
  })

  has_been_read
}
