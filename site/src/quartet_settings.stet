// Where the arranger renames or deletes a quartet.
import calls
import editing { Draft }
import router
import widgets/dialog
import widgets/toasts
import ../../share/requests { new_request }
import ../../src/quartets { Membership }

pub view QuartetSettings(quartet: Membership) {
  live decision = calls.deciding_on(quartet.name)
  var draft = Draft.of(quartet.name)

  action delete() {
    skip if running

    detail = "Its songs and everyone's marks will be deleted too. This can't be undone."
    if await dialog.confirm("Delete {quartet.name}?", detail, "Delete", is_destructive: true) {
      await Server.quartets.delete(quartet.id, @decision.seen)
      router.replace("/")
    }
  }

  <section>
    <h2>"The quartet"</h2>
    <form
      class="row"
      edits={edit @draft}
      key={quartet.id}
      on.submit={
        await Server.quartets.rename(quartet.id, form, _request: new_request())
        toasts.show("Renamed.", kind: :success)
      }
    >
      <div><input aria-label="Quartet's name" value={edit @draft} required/></div>
      <button>"Rename"</button>
      <button type="button" class="ghost danger" on.click={delete()}>"Delete the quartet"</button>
    </form>
  </section>
}
