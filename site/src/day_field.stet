// A field for a day, which suggests today, and never moves on to the next day once it's begun.
import time { Date }
import ./layout { Field }

// What a form keeps in its draft about its day, so that it comes back with whatever else was typed:
// the day that was typed, or else the one on which the form was begun, if it has been.
//
// A variant or an optional would be plainer. But the drafts on people's devices have these two
// fields, and a draft doesn't come back into a form whose type has another shape.
pub data FormDay { day: Date? = none, is_typed: Bool = false }

pub const not_begun = FormDay {}

// A field that has been cleared has no day, but was typed in.
pub fn FormDay.is_begun(self) -> Bool { @is_typed or @day is not none }

// Begins the form on this day, unless it's already begun.
pub fn FormDay.begun_by(self, day: Date) -> FormDay {
  if @is_begun() { self } else { FormDay { day } }
}

fn FormDay.shown(self, today: Date) -> Date? {
  begun = @begun_by(today)

  // If midnight passes while the form is being filled in, either day could be the right one.
  if begun.is_typed or begun.day == today { begun.day } else { none }
}

pub view DayField(label: Str, name: HtmlName, given: FormDay, today: Date, on.enter: FormDay) {
  <Field
    label={label}
    name={name}
    type="date"
    value={given.shown(today).map(it => "{it}") else ""}
    max="{today}"
    required
    on.input={on.enter(FormDay { day: Date.parse(value), is_typed: true })}
  />
}
