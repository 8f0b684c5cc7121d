// The first screen: what's waiting for this player, and what they have coming up.
import icons { Icon }
import ../../src/hits { Agenda, ShownHit }
import ../../src/partners
import ../../src/recommendations
import ./band_panel { BandPanel }
import ./hit_cards { HitCard }
import ./layout { Shell }
import ./recommendation_card { RecommendationCard }

view HomeScreen() at "/" in Shell {
  live agenda = await Server.hits.agenda()
  live band = await Server.partners.my_band()
  live recommended = await Server.recommendations.mine()

  <title>"Your hits"</title>
  <header>
    <h1>"Your hits"</h1>
    <a class="button" href="/partners"><Icon name={icons.plus}/>"Invite someone"</a>
  </header>
  <RecommendationCard recommended={@recommended}/>
  <div class="home">
    <div class="stack groups">
      if not @agenda.my_turn.is_empty() {
        <HitGroup id="my-turn" title="Your turn" hits={@agenda.my_turn}/>
      }
      if @agenda == Agenda {} {
        <FirstSteps/>
      } else {
        <HitGroup id="coming-up" title="Coming up" hits={@agenda.coming_up}/>
      }
      if not @agenda.lately.is_empty() {
        <HitGroup id="lately" title="Lately" hits={@agenda.lately}/>
      }
    </div>
    <BandPanel band={@band}/>
  </div>
}

view FirstSteps() {
  <div class="card stack">
    <h2>"Three steps to an even game"</h2>
    <ol class="steps">
      <li>
        <a href="/account">"Say when you usually play"</a>
        <p class="muted">"That helps others to pick a time. You never rate your own level."</p>
      </li>
      <li>
        <a href="/partners">"Have a hit with anyone"</a>
        <p class="muted">"Send an invitation, or record a hit from the last week."</p>
      </li>
      <li>
        <strong>"Say how it felt"</strong>
        <p class="muted">"If you both found it even, we'll suggest the others in their band."</p>
      </li>
    </ol>
  </div>
}

view HitGroup(title: Str, hits: [ShownHit], ...div) {
  <div class="stack" ...>
    <h2>{title}</h2>
    if hits.is_empty() {
      <p class="muted">"Nothing is planned. Invite someone for a hit."</p>
    } else {
      <ul class="stack bare">
        for hit in hits { <HitCard hit={hit}/> }
      </ul>
    }
  </div>
}
