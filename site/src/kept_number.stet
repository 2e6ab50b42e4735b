// A number that comes back with a form's unsaved work. After Back or a reload the page puts back a
// form's fields, but its vars start over. So while there's unsaved work, the number is also in
// hidden fields, with a hex digit in each.
import form_state

// `fields` has their names. The number is `first` until one is put back or set.
pub helper kept_number(form_id: Text, fields: List<HtmlName>, first: Int) {
  // This can't be a list of digits, since work isn't put back once a field has changed a list.
  pub var value = first

  pub live names = fields
  pub live has_work = form_state.is_dirty(form_id)

  // This goes by way of the fields, since work isn't put back once a press has changed a var.
  pub fn set(number: Int) {
    for place in 0..fields.size { await fill(place, number) }
  }

  // Gives one field its digit of the number, or makes it blank.
  pub fn fill(place: Int, number: Int?) {
    digit = if number is some(it) { digits_of(it)[place] } else { "" }
    await form_state.enter(form_id, fields[place], digit)
  }

  pub fn follow_field(place: Int, digit: Str) {
    var digits = digits_of(@value)
    digits[place] = digit
    @value = digits.join("").parse_digits(16) else panic("each is a hex digit")
  }

  fn digits_of(number: Int) -> List<Text> { number.hex(fields.size).bytes.map(it => "{Char(it)}") }
}

// The form has to draw this, out of sight.
pub view KeptFields(number: kept_number) {
  for place, name in number.names key name { <DigitField number={number} place={place}/> }
}

// This is a select because the page keeps one just as it does a checkbox. It sometimes puts ticks
// back without the text beside them, and then quotes that text to the person.
view DigitField(number: kept_number, place: Int) {
  // It's blank while there's no other work, or else it would count as unsaved work itself.
  task keep {
    restart on number.has_work

    await number.fill(place, if number.has_work { number.value } else { none })
  }

  <select
    name={number.names[place]}
    aria-label="Stamp"
    on.change={if value != "" { number.follow_field(place, value) }}
  >
    <option value="">""</option>
    for digit in 0..16 { <option value={digit.hex(1)}>{digit.hex(1)}</option> }
  </select>
}
