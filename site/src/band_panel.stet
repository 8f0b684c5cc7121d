// A player's own band, and whom in it they might try next.
import locale
import ../../src/partners { MyBand, Partner, Suggestion }
import ./invite_dialog { InviteDialog }
import ./layout { NameTag, Times }

const first_few = 4

pub view BandPanel(band: MyBand) {
  var shows_all = false
  live shown_count = if @shows_all {
    band.suggestions.size
  } else {
    min(band.suggestions.size, first_few)
  }

  var guest: Partner? = none

  <aside class="stack groups">
    <div class="court">
      <h2>"Your band"</h2>
      if band.mates.is_empty() {
        <p>
          "It's just you so far. When you and a partner both call a hit about even, your bands become one."
        </p>
      } else {
        <p>"Even games link you to {band.mates.size.with_noun("player", "players")}."</p>
        <ul class="bare mates">
          for i, name in band.mates key i { <li>{name}</li> }
        </ul>
      }
    </div>
    if not band.mates.is_empty() {
      <div class="stack">
        <h2>"Try next"</h2>
        if band.suggestions.is_empty() {
          <p class="empty">
            "There's nobody new to try in your band just now. A hit outside it may make it grow."
          </p>
        }
        <ul class="bare stack" id="suggestions">
          for suggestion in band.suggestions[..@shown_count] key suggestion.partner.id {
            <SuggestionCard suggestion={suggestion} on.invite={@guest = suggestion.partner}/>
          }
        </ul>
        if @shown_count < band.suggestions.size {
          <button on.click={@shows_all = true}>
            "Show {band.suggestions.size - @shown_count} more"
          </button>
        }
      </div>
    }
  </aside>
  if @guest is some(guest) { <InviteDialog guest={guest} on.close={@guest = none}/> }
}

view SuggestionCard(suggestion: Suggestion, on.invite) {
  live partner = suggestion.partner

  <li class="card suggestion">
    <strong><NameTag name={@partner.name}/></strong>
    <button class="small" aria-label="Invite {@partner.name}" on.click={on.invite()}>
      "Invite"
    </button>
    <p class="muted">
      if suggestion.through.is_empty() {
        "A chain of even games links you."
      } else {
        "You're both even with {locale.list(suggestion.through)}."
      }
    </p>
    if not suggestion.shared_times.is_empty() {
      <p class="muted">"You both play: " <Times times={suggestion.shared_times}/></p>
    }
  </li>
}
