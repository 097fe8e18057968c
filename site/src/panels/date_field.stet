// The field in which a favor's day is entered.
import browser { HTMLInputElement, document }
import time
import ../rules/date_input { day_in }
import ../rules/favor { Day }
import ../rules/refusal { Refusal }

// It's tied to no var. A var would have none for a mistyped date, just as for an empty field, and
// the next click that changed the page would then wipe the mistake.
pub view DateField(id: HtmlName, start: time.Date?, ...input) {
  <input type="date" id={id} on.mount={if start is some(date) { element.value = "{date}" }} .../>
}

// Returns none only if the field is wholly empty.
pub fn entered_day(id: HtmlName) -> Day? fails Refusal {
  field =
    document.get_element_by_id(id)?.as<HTMLInputElement>() else panic("no date field is drawn")
  day_in(field.value, field.validity.bad_input) catch refusal {
    Window.focus(id)
    fail refusal
  }
}
