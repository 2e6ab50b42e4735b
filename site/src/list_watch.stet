// A project's ticks only mean something beside the list that they were made on. The page puts back
// a form's fields after Back or a reload, but its vars start over. So while there's unsaved work, a
// stamp of that list is kept in fields too, and comes back with the ticks.
import calls
import fnv
import form_state
import ../../src/circumstances { Circumstance }

// The form has to have this id, and to draw `StampFields`.
pub const form_id = "project"

// A stamp is in hex. It has the last time that a circumstance joined the list, and then a digest.
const time_size = 12
const stamp_size = time_size + 8

fn time_of(circumstance: Circumstance) -> Text { circumstance.offered_since.ms().hex(time_size) }

// New words come with a new time, so they needn't be in the digest.
fn stamp_of(list: [Circumstance]) -> Text {
  newest = list.map(it => time_of(it)).max() else "0".repeat(time_size)
  lines = list.map(it => "{it.id} {time_of(it)} {it.wording.theme.name} {it.is_retired}")
  "{newest}{fnv.hash_32(lines.join("\n")).hex(stamp_size - time_size)}"
}

pub helper list_watch(list: List<Circumstance>) {
  pub var began = stamp_of(list)  // when the work began
  var opened = stamp_of(list)     // when the form appeared this time

  pub fn put_back(place: Int, digit: Str) {
    @began = "{@began[..place]}{digit}{@began[place + 1..]}"
  }

  pub fn is_new(circumstance: Circumstance) -> Bool { time_of(circumstance) > @began[..time_size] }

  // Stops one press if the list changed while the form was away. If it has changed again since,
  // `deciding_on` stops that press.
  pub fn check_press() {
    if @began[time_size..] == @opened[time_size..] { return }

    // The new digest goes in by its fields, since work isn't put back once a press changes a var.
    for place in time_size..stamp_size { await enter(place, @opened[place..place + 1]) }
    if stamp_of(list) == @opened {
      fail calls.invalid("The list of circumstances has changed. Check your ticks, and save again.")
    }
  }
}

fn enter(place: Int, digit: Str) { await form_state.enter(form_id, "stamp{place}", digit) }

pub view StampFields(watch: list_watch) {
  <div hidden>
    for place in 0..stamp_size { <DigitField watch={watch} place={place}/> }
  </div>
}

// This is a select because the page keeps one just as it does a checkbox. It sometimes puts ticks
// back without the text beside them, and then quotes that text to the person.
view DigitField(watch: list_watch, place: Int) {
  live is_dirty = form_state.is_dirty(form_id)

  task keep {
    restart on @is_dirty

    await enter(place, if @is_dirty { watch.began[place..place + 1] } else { "" })
  }

  <select
    name="stamp{place}"
    aria-label="Stamp"
    on.change={if value != "" { watch.put_back(place, value) }}
  >
    <option value="">""</option>
    for digit in 0..16 { <option value={digit.hex(1)}>{digit.hex(1)}</option> }
  </select>
}
