// A walk's sections, as a steward edits them.
import editing { Draft }
import icons { Icon }
import locale
import text_search
import extra/sortable { Sortable }
import widgets/combobox
import widgets/dialog
import ../../src/planning { PlannedSection }
import ./layout { Field }

pub view SectionList(walk_id: Text, sections: List<PlannedSection>) {
  var edited_id: Text? = none

  // A row stays where it was dropped while its move is being saved.
  var unsaved: sortable.Move<Text>? = none
  live shown = after_move(sections, @unsaved)

  action save_move(move: sortable.Move<Text>) {
    queue if running

    @unsaved = move
    await Server.planning.move_section(walk_id, move.id, move.before) catch refusal {
      @unsaved = none
      fail refusal
    }

    @unsaved = none
  }

  if sections.is_empty() { <p class="empty">"Add the walk's first section below."</p> }
  <Sortable
    items={@shown}
    id={it => it.id}
    name={it => it.details.name}
    label="Sections"
    on.move={save_move(value)}
  >
    view row(section) {
      <SectionRow walk_id={walk_id} section={section} on.open={@edited_id = section.id}/>
    }
  </Sortable>
  if sections.first_where(it => it.id == @edited_id) is some(section) {
    <SectionDialog section={section} on.close={@edited_id = none}/>
  }
}

fn after_move(
  take sections: List<PlannedSection>,
  move: sortable.Move<Text>?,
) -> List<PlannedSection> {
  if move is some(made) { made.apply(edit sections, section => section.id) }
  sections
}

view SectionRow(walk_id: Text, section: PlannedSection, on.open) {
  live name = section.details.name

  <div class="about">
    <strong>{@name}</strong>
    <small class="muted">
      "{section.details.length} km"
      if not section.other_walks.is_empty() { " · also in {locale.list(section.other_walks)}" }
    </small>
  </div>
  <button class="ghost icon" aria-label="Edit {@name}" on.click={on.open()}>
    <Icon name={icons.pencil}/>
  </button>
  <button
    class="ghost icon"
    aria-label="Take out {@name}"
    on.click={
      detail = "Its trouble will no longer show on this walk. Its reports are kept, in case you add it back."
      if await dialog.confirm(
        "Take {@name} out of this walk?",
        detail: detail,
        accept: "Take it out",
      ) {
        await Server.planning.drop_section(walk_id, section.id)
      }
    }
  >
    <Icon name={icons.x}/>
  </button>
}

view SectionDialog(section: PlannedSection, on.close) {
  var draft = Draft.of(section.details)

  <dialog.Dialog aria-label="Edit a section" on.close={on.close()}>
    <form
      edits={edit @draft}
      key={section.id}
      on.submit={
        await Server.planning.change_section(section.id, form)
        on.close()
      }
    >
      <h2>"Edit a section"</h2>
      <Field label="Name" value={edit @draft.name} required/>
      <Field label="Length in km" inputmode="decimal" value={edit @draft.length} required/>
      if not section.other_walks.is_empty() {
        <p class="muted">"This changes it in {locale.list(section.other_walks)} too."</p>
      }
      <footer>
        <button type="button" on.click={on.close()}>"Cancel"</button>
        <button class="primary">"Save"</button>
      </footer>
    </form>
  </dialog.Dialog>
}

pub view AddSection(walk_id: Text) {
  <form
    class="row"
    key={walk_id}
    on.submit={
      _ = await Server.planning.add_section(walk_id, form)
      form.reset()
      Window.focus("new-section")
    }
  >
    <Field label="New section" id="new-section" name="name" required autocomplete="off"/>
    <Field label="Kilometers" name="length" inputmode="decimal" required autocomplete="off"/>
    <button class="primary">"Add section"</button>
  </form>
}

pub view ReuseSection(walk_id: Text, spare: List<PlannedSection>) {
  var typed = ""
  live options = spare.map(as_option).filter(option => text_search.contains(option.label, @typed))

  // allow(unchecked-edit): this only adds a section, and its field starts out blank.
  <form
    class="row"
    key={walk_id}
    on.submit={
      await Server.planning.reuse_section(walk_id, form)
      form.reset()
      @typed = ""
    }
  >
    <div>
      <label>
        "Or share one that's already listed"
        <combobox.SearchableSelect
          name="section_id"
          options={@options}
          on.search={@typed = value}
          required
        />
      </label>
    </div>
    <button>"Share section"</button>
  </form>
}

fn as_option(section: PlannedSection) -> combobox.Option {
  walks = if section.other_walks.is_empty() { "no walk" } else { section.other_walks.join(", ") }
  combobox.Option { value: section.id, label: "{section.details.name} (in {walks})" }
}
