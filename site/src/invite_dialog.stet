// The form that invites one player to a hit.
import router
import widgets/dialog
import widgets/toasts
import ../../src/invitations
import ../../src/partners { Partner }
import ./layout { Field, Times }

pub view InviteDialog(guest: Partner, on.close) {
  <dialog.Dialog aria-label="New invitation" on.close={on.close()}>
    <form
      key={guest.id}
      on.submit={
        _ = await Server.invitations.send(guest.id, form)
        toasts.show("Your invitation has gone to {guest.name}.", kind: :success)
        router.push("/")
        on.close()
      }
    >
      <hgroup>
        <h2>"Have a hit with {guest.name}"</h2>
        if not guest.times.is_empty() { <p>"Usually plays: " <Times times={guest.times}/></p> }
      </hgroup>
      <Field label="When" name="starts" type="datetime-local" required/>
      <Field label="Where (optional)" name="place" placeholder="Court 3"/>
      <div>
        <label>
          "Note (optional)" <textarea name="note" placeholder="Rallies, and then a set?"></textarea>
        </label>
      </div>
      <footer>
        <button type="button" on.click={on.close()}>"Cancel"</button>
        <button class="primary">"Send invitation"</button>
      </footer>
    </form>
  </dialog.Dialog>
}
