// The form that introduces any two free players.
import text_search
import widgets/combobox { Option }
import widgets/toasts
import ../../share/pair { Pair }
import ../../src/introductions
import ../../src/round { FreePlayer }

pub view ByHandForm(free: List<FreePlayer>) {
  fn introduce(pair: Pair) { await Server.introductions.send([pair]) }

  // allow(unchecked-edit): this adds an introduction, and its fields start empty.
  <form
    class="card"
    on.submit={
      await introduce(form)
      form.reset()
      toasts.show("They've been introduced.", kind: :success)
    }
  >
    <hgroup>
      <h2>"By hand"</h2>
      <p>"Any two who are free, whether or not they'd be proposed."</p>
    </hgroup>
    <PlayerField label="One player" name="one" free={free}/>
    <PlayerField label="The other" name="other" free={free}/>
    <footer><button>"Introduce"</button></footer>
  </form>
}

view PlayerField(label: Str, name: HtmlName, free: List<FreePlayer>) {
  var search = ""
  live options = free
    .filter(player => text_search.contains(player.name, @search))
    .sorted_by(player => text_search.fold(player.name))
    .map(player => Option { value: player.id, label: player.name })

  <div>
    <label>
      {label}
      <combobox.SearchableSelect
        name={name}
        options={@options}
        required
        no_options="Nobody of that name is free."
        not_an_option="Choose a player who is free."
        on.search={@search = value}
      />
    </label>
  </div>
}
