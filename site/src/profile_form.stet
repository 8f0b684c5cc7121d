// What the rest of the club is told about a player.
import editing { Draft }
import widgets/toasts
import ../../share/play_time { PlayTime }
import ../../src/profile { Profile }
import ./layout { Field }

pub view ProfileForm(saved: Profile) {
  var draft = Draft.of(saved)

  <form
    class="card"
    edits={edit @draft}
    key={1}
    on.submit={
      await Server.profile.save(form)
      toasts.show("Your profile has been saved.", kind: :success)
    }
  >
    <h2>"Profile"</h2>
    <Field label="Name" value={edit @draft.name} required/>
    <fieldset>
      <legend>"When do you usually play?"</legend>
      for time in PlayTime.all {
        <label>
          <input type="checkbox" value={time.name} checked={edit @draft.times}/>{time.label}
        </label>
      }
    </fieldset>
    <label>
      <input type="checkbox" role="switch" checked={edit @draft.is_available}/>
      "I'm open to invitations"
    </label>
    <label>
      <input type="checkbox" role="switch" checked={edit @draft.wants_mail}/>
      "Email me about my hits"
    </label>
    <button class="primary">"Save profile"</button>
  </form>
}
