// The first screen: what's waiting for this player, and what they have coming up.
import icons { Icon }
import ../../src/hits { ShownHit }
import ../../src/partners
import ./band_panel { BandPanel }
import ./hit_cards { HitCard }
import ./layout { Shell }

view HomeScreen() at "/" in Shell {
  live agenda = await Server.hits.agenda()
  live band = await Server.partners.my_band()

  <title>"Your hits"</title>
  <header>
    <h1>"Your hits"</h1>
    <a class="button" href="/partners"><Icon name={icons.plus}/>"Invite someone"</a>
  </header>
  <div class="home">
    <div class="stack groups">
      if not @agenda.my_turn.is_empty() {
        <HitGroup id="my-turn" title="Your turn" hits={@agenda.my_turn}/>
      }
      <HitGroup id="coming-up" title="Coming up" hits={@agenda.coming_up}/>
      if not @agenda.lately.is_empty() {
        <HitGroup id="lately" title="Lately" hits={@agenda.lately}/>
      }
    </div>
    <BandPanel band={@band}/>
  </div>
}

view HitGroup(title: Str, hits: [ShownHit], ...div) {
  <div class="stack" ...>
    <h2>{title}</h2>
    if hits.is_empty() {
      <p class="empty">"Nothing is planned. Invite someone for a hit."</p>
    } else {
      <ul class="stack bare">
        for hit in hits { <HitCard hit={hit}/> }
      </ul>
    }
  </div>
}
