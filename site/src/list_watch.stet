// A project's ticks only mean something beside the list that they were made on. So one press is
// stopped after the list has changed, whether the form was on the screen or away.
import calls { Seen }
import ../../share/list_changed { list_has_changed }
import ../../src/circumstances { Circumstance }
import ./kept_number { KeptFields, kept_number }
import ./list_stamp { joined_ms, stamp_of }

// The form has to have this id, and to draw `StampFields`.
pub const form_id = "project"

// Don't rename these, since unsaved work on people's devices has them. They're never sent, so a
// scene that saves the form notes that nothing read the field "stamp0". Stet takes that for a
// misspelling of the form's first part, "name", but it's as it should be.
const time_fields: List<HtmlName> = List.filled_by(12, i => "stamp{i}")
const digest_fields: List<HtmlName> = List.filled_by(8, i => "stamp{time_fields.size + i}")

pub helper list_watch(list: List<Circumstance>) {
  // This catches a change while the form is on the screen, and the server one that it hasn't had.
  live decision = calls.deciding_on(list)

  var opened = stamp_of(list)  // as the form appeared this time

  // Whatever joined the list after this time is new since the work began.
  pub live newest_at_start = kept_number(form_id, time_fields, @opened.last_joined)

  // The digest of the list that the work began on, or else that a press was last stopped for.
  pub live known_digest = kept_number(form_id, digest_fields, @opened.digest)

  pub fn is_new(circumstance: Circumstance) -> Bool {
    joined_ms(circumstance) > @newest_at_start.value
  }

  // Fails once if the list changed while the form was away. Otherwise it returns what to send with
  // the save.
  pub fn check_press() -> Seen<List<Circumstance>> {
    if @known_digest.value != @opened.digest {
      await @known_digest.set(@opened.digest)

      // If it has changed again since, `decision` stops this same press.
      if stamp_of(list) == @opened { fail calls.invalid(list_has_changed) }
    }

    @decision.seen
  }
}

pub view StampFields(watch: list_watch) {
  <div hidden>
    <KeptFields number={watch.newest_at_start}/>
    <KeptFields number={watch.known_digest}/>
  </div>
}
