// Where a quality manager keeps the lists of machines and symptoms.
import ../../src/entry { Kind }
import ../../src/lists { Listed }
import ./layout { Shell }

view ListsScreen() at "/lists" in Shell {
  live known = await Server.lists.all()

  <title>"Lists"</title>
  <header>
    <hgroup>
      <h1>"Lists"</h1>
      <p>"What operators choose from when they log a batch."</p>
    </hgroup>
  </header>
  <div class="columns">
    <EntryList kind={:machine} title="Machines" example="Tablet press 1" entries={@known.machines}/>
    <EntryList kind={:symptom} title="Symptoms" example="Chipped edges" entries={@known.symptoms}/>
  </div>
}

view EntryList(kind: Kind, title: Str, example: Str, entries: [Listed]) {
  <section id="list-{kind.name}">
    <h2>{title}</h2>
    <form
      class="row"
      on.submit={
        _ = await Server.lists.add(kind, form)
        form.reset()
      }
    >
      <div>
        <input
          name="name"
          aria-label="New {kind.name}"
          placeholder="Such as {example}"
          autocomplete="off"
          required
        />
      </div>
      <button>"Add {kind.name}"</button>
    </form>
    if entries.is_empty() { <p class="empty">"There are no {kind.name}s yet."</p> }
    <ul class="list">
      for listed in entries { <li><span class="name">{listed.name}</span></li> }
    </ul>
  </section>
}
