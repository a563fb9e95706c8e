// Where a steward adds a walk, and edits one.
import calls
import editing { Draft }
import router
import widgets/dialog
import widgets/toasts
import ../../src/planning { Outline, Plan, WalkDetails }
import ./layout { Field, FormLayout }
import ./section_list { AddSection, ReuseSection, SectionList }

pub view NewWalkDialog(on.close) {
  var draft = Draft<WalkDetails>.blank()

  <dialog.Dialog aria-label="A new walk" on.close={on.close()}>
    <form
      edits={edit @draft}
      key={1}
      on.submit={
        id = await Server.planning.add_walk(form)
        router.push("/walks/{id}/edit")
      }
    >
      <h2>"A new walk"</h2>
      <WalkFields walk={edit @draft}/>
      <footer>
        <button type="button" on.click={on.close()}>"Cancel"</button>
        <button class="primary">"Next: its sections"</button>
      </footer>
    </form>
  </dialog.Dialog>
}

view PlanScreen(id: Text) at "/walks/{id}/edit" in FormLayout {
  live plan = await Server.planning.plan(id)

  <title>"Edit {@plan.details.name}"</title>
  <div class="row">
    <h1>{@plan.details.name}</h1>
    <a class="button end" href="/walks/{id}">"See its strip"</a>
  </div>
  <div class="card stack">
    <hgroup>
      <h2>"Sections"</h2><p>"List them in walking order, and drag one to move it."</p>
    </hgroup>
    <SectionList walk_id={id} sections={@plan.sections}/>
    <AddSection walk_id={id}/>
    if not @plan.spare.is_empty() { <ReuseSection walk_id={id} spare={@plan.spare}/> }
  </div>
  <DetailsForm id={id} details={@plan.details}/>
  <div class="row"><RemoveWalk id={id} plan={@plan}/></div>
}

view DetailsForm(id: Text, details: WalkDetails) {
  var draft = Draft.of(details)

  <form
    class="card"
    edits={edit @draft}
    key={id}
    on.submit={
      await Server.planning.change_walk(id, form)
      toasts.show("Saved", kind: :success)
    }
  >
    <h2>"Details"</h2>
    <WalkFields walk={edit @draft}/>
    <footer><button>"Save details"</button></footer>
  </form>
}

view WalkFields(edit walk: Draft<WalkDetails>) {
  <Field label="The walk's name" value={edit @walk.name} required/>
  <div><label>"Description" <textarea value={edit @walk.about}></textarea></label></div>
}

view RemoveWalk(id: Text, plan: Plan) {
  live decision = calls.deciding_on(Outline {
    name: plan.details.name,
    section_ids: plan.sections.map(it => it.id),
  })

  <button
    class="ghost danger"
    on.click={
      detail = "Its sections and their reports are kept, and can be added to another walk."
      if await dialog.confirm(
        "Remove {plan.details.name}?",
        detail: detail,
        accept: "Remove",
        is_destructive: true,
      ) {
        await Server.planning.remove_walk(id, @decision.seen)
        router.replace("/")
      }
    }
  >
    "Remove this walk"
  </button>
}
