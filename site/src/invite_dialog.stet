// The form that invites one player to a hit.
import router
import widgets/dialog
import widgets/toasts
import ../../src/invitations
import ../../src/partners { Partner }
import ./layout { Field, Times }

pub view InviteDialog(guest: Partner, on.close) {
  var is_past = false

  <dialog.Dialog aria-label="New invitation" on.close={on.close()}>
    <form
      key={guest.id}
      on.submit={
        if @is_past {
          _ = await Server.invitations.record(guest.id, form)
        } else {
          _ = await Server.invitations.send(guest.id, form)
        }

        toasts.show("We've asked {guest.name}.", kind: :success)
        router.push("/")
        on.close()
      }
    >
      <hgroup>
        <h2>"Have a hit with {guest.name}"</h2>
        if not guest.times.is_empty() { <p>"Usually plays: " <Times times={guest.times}/></p> }
      </hgroup>
      <div class="segmented">
        <button type="button" aria-pressed={not @is_past} on.click={@is_past = false}>
          "Plan a hit"
        </button>
        <button type="button" aria-pressed={@is_past} on.click={@is_past = true}>
          "We've already played"
        </button>
      </div>
      <Field label="When" name="starts" type="datetime-local" required autofocus/>
      <Field label="Where (optional)" name="place" placeholder="Court 3"/>
      <div>
        <label>
          "Note (optional)" <textarea name="note" placeholder="Rallies, and then a set?"></textarea>
        </label>
      </div>
      <footer>
        <button type="button" on.click={on.close()}>"Cancel"</button>
        <button class="primary">
          if @is_past { "Ask them to confirm" } else { "Send invitation" }
        </button>
      </footer>
    </form>
  </dialog.Dialog>
}
