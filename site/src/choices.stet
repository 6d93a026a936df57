// Choosing from the lists of machines and symptoms.
import ../../src/evidence { Problem }
import ../../src/lists { Listed, Lists }

pub fn in_use(entries: [Listed]) -> List<Listed> { entries.filter(listed => not listed.is_retired) }

// Whether to offer a symptom, given the machine that has been chosen so far.
pub fn is_offered(known: Lists, symptom: Listed, chosen: Int?) -> Bool {
  not symptom.is_retired
    or (chosen is some(machine_id)
      and known.still_offered.has(Problem { machine_id, symptom_id: symptom.id }))
}

// Nothing is chosen at first unless `initial` is, so nobody logs the wrong machine by default.
pub view EntrySelect(
  label: Str,
  name: HtmlName,
  entries: [Listed],
  initial: Int? = none,
  on.choose: Int?,
) {
  <div>
    <label>
      {label}
      <select
        name={name}
        value={initial.map(id => "{id}") else ""}
        required
        on.change={on.choose(value.to_int())}
      >
        <option value="">"Choose…"</option>
        for listed in entries { <option value="{listed.id}">{listed.name}</option> }
      </select>
    </label>
  </div>
}
