// Where a quality manager keeps the lists of machines and symptoms.
import editing { Draft }
import ../../src/entry { Kind }
import ../../src/lists { Listed }
import ./layout { Shell }

view ListsScreen() at "/lists" in Shell {
  live known = await Server.lists.all()
  live used = await Server.lists.used()

  <title>"Lists"</title>
  <header>
    <hgroup>
      <h1>"Lists"</h1>
      <p>"What operators choose from when they log a batch."</p>
    </hgroup>
  </header>
  <div class="columns">
    <EntryList
      kind={:machine}
      title="Machines"
      example="Tablet press 1"
      used={@used}
      entries={@known.machines}
    />
    <EntryList
      kind={:symptom}
      title="Symptoms"
      example="Chipped edges"
      used={@used}
      entries={@known.symptoms}
    />
  </div>
}

view EntryList(kind: Kind, title: Str, example: Str, entries: [Listed], used: Set<Int>) {
  <section id="list-{kind.name}">
    <h2>{title}</h2>
    <form
      class="row"
      on.submit={
        _ = await Server.lists.add(kind, form)
        form.reset()
      }
    >
      <div>
        <input
          name="name"
          aria-label="New {kind.name}"
          placeholder="Such as {example}"
          autocomplete="off"
          required
        />
      </div>
      <button>"Add {kind.name}"</button>
    </form>
    if entries.is_empty() { <p class="empty">"There are no {kind.name}s yet."</p> }
    <ul class="list">
      for listed in entries {
        <EntryRow listed={listed} may_rename={not used.has(listed.id)}/>
      }
    </ul>
  </section>
}

view EntryRow(listed: Listed, may_rename: Bool) {
  var is_renaming = false
  live verb = if listed.is_retired { "Restore" } else { "Retire" }

  <li tabindex="-1">
    if @is_renaming {
      <RenameForm listed={listed} on.close={@is_renaming = false}/>
    } else {
      <div class="name" class.muted={listed.is_retired}>{listed.name}</div>
      if listed.is_retired { <span class="badge">"Retired"</span> }
      if may_rename {
        <button
          class="ghost small"
          aria-label="Rename {listed.name}"
          on.click={@is_renaming = true}
        >
          "Rename"
        </button>
      }
      <button
        class="ghost small"
        aria-label="{@verb} {listed.name}"
        on.click={await Server.lists.set_retired(listed.id, not listed.is_retired)}
      >
        {@verb}
      </button>
    }
  </li>
}

view RenameForm(listed: Listed, on.close) {
  var draft = Draft.of(listed.name)

  <form
    class="row"
    edits={edit @draft}
    key={listed.id}
    on.submit={
      await Server.lists.rename(listed.id, form)
      on.close()
    }
  >
    <div><input aria-label="Name" value={edit @draft} required autofocus/></div>
    <button class="primary">"Save"</button>
    <button type="button" on.click={on.close()}>"Cancel"</button>
  </form>
}
