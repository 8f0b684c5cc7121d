// A player's open introduction, at the top of their home screen.
import ../../src/partners { Partner }
import ../../src/recommendations { Recommendation }
import ./invite_dialog { InviteDialog }
import ./layout { Times }

// The dialog is outside the card, since sending an invitation takes the card away.
pub view RecommendationCard(recommended: Recommendation?) {
  var guest: Partner? = none

  if recommended is some(shown) {
    <div class="card" id="recommendation">
      <div class="about">
        <h2>"Your coach recommends a hit with {shown.partner.name}"</h2>
        if not shown.shared_times.is_empty() {
          <p>"You both play: " <Times times={shown.shared_times}/></p>
        }
      </div>
      <div class="row">
        <button
          class="primary"
          aria-label="Invite {shown.partner.name}"
          on.click={@guest = shown.partner}
        >
          "Invite"
        </button>
        <button on.click={await Server.recommendations.pass(shown.id)}>"No thanks"</button>
      </div>
    </div>
  }
  if @guest is some(guest) { <InviteDialog guest={guest} on.close={@guest = none}/> }
}
