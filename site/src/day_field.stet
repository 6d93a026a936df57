// A field for a day, which suggests today, and never moves on to the next day once it's begun.
import time { Date }
import ./layout { Field }

// The day that was typed, or else the one on which the form was begun, if it has been. A form keeps
// this in its draft, so that it comes back with whatever else was typed.
pub data FormDay { day: Date? = none, is_typed: Bool = false }

pub view DayField(label: Str, name: HtmlName, given: FormDay, today: Date, on.enter: FormDay) {
  // If midnight passes while the form is being filled in, either day could be the right one.
  live suggested: Date? = if (given.day else today) == today { today } else { none }
  live shown = if given.is_typed { given.day } else { @suggested }

  <Field
    label={label}
    name={name}
    type="date"
    value={@shown.map(it => "{it}") else ""}
    max="{today}"
    required
    on.input={on.enter(FormDay { day: Date.parse(value), is_typed: true })}
  />
}
