// Choosing from the lists of machines and symptoms.
import ../../src/lists { Listed }

pub fn in_use(entries: [Listed]) -> List<Listed> { entries.filter(listed => not listed.is_retired) }

// Nothing is chosen at first unless `initial` is, so nobody logs the wrong machine by default.
pub view EntrySelect(label: Str, name: HtmlName, entries: [Listed], initial: Int? = none) {
  <div>
    <label>
      {label}
      <select name={name} value={initial.map(id => "{id}") else ""} required>
        <option value="">"Choose…"</option>
        for listed in in_use(entries) { <option value="{listed.id}">{listed.name}</option> }
      </select>
    </label>
  </div>
}
