// One band, on the ladder or in a loop.
import icons { Icon }
import locale
import ../../src/ladder { Band }
import ./layout { NameTag }

pub view BandCard(band: Band) {
  <article class="card band">
    <div class="row">
      <h3>
        if band.players.size == 1 {
          <NameTag name={band.name}/>
        } else {
          <span class="name">{band.name}</span>
        }
      </h3>
      if band.span is some(span) and span.highest < span.lowest {
        <span class="badge end">"Could be rung {span.highest} to {span.lowest}"</span>
      }
    </div>
    if band.players.size > 1 { <Names names={band.players}/> }
    <div class="muted compared">
      if not band.weaker_than.is_empty() {
        <p><Icon name={icons.arrow_up}/>"Weaker than {locale.list(band.weaker_than)}"</p>
      }
      if not band.stronger_than.is_empty() {
        <p><Icon name={icons.arrow_down}/>"Stronger than {locale.list(band.stronger_than)}"</p>
      }
    </div>
  </article>
}

pub view Names(names: [Text]) {
  <ul class="bare names">
    for i, name in names key i { <li><NameTag name={name}/></li> }
  </ul>
}
