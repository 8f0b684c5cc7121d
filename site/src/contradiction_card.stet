// One of a loop's contradictions at a time, with buttons to replay each result or set it aside.
import icons { Icon }
import locale
import widgets/toasts
import ../../src/contradictions { Contradiction, Leg }
import ../../src/introductions
import ./circle_drawing { CircleDrawing }
import ./set_aside_button { SetAsideButton }

pub view ContradictionCard(found: [Contradiction]) {
  var turned = 0
  live at = @turned.floor_mod(max(found.size, 1))

  legs = found.get(@at)?.legs else return
  oldest = legs.map(leg => leg.played_at).min()

  <div class="card stack">
    <div class="row">
      <h3>"These results can't all be right"</h3>
      if found.size > 1 {
        <div class="row end">
          <button class="icon ghost" aria-label="Previous contradiction" on.click={@turned -= 1}>
            <Icon name={icons.chevron_left}/>
          </button>
          <span role="status">"{@at + 1} of {found.size}"</span>
          <button class="icon ghost" aria-label="Next contradiction" on.click={@turned += 1}>
            <Icon name={icons.chevron_right}/>
          </button>
        </div>
      }
    </div>
    <div class="explained">
      <CircleDrawing legs={legs}/>
      <ul class="list">
        for leg in legs { <LegRow leg={leg} is_oldest={oldest == leg.played_at}/> }
      </ul>
    </div>
  </div>
}

view LegRow(leg: Leg, is_oldest: Bool) {
  <li class="leg">
    <div>
      <p>{leg.summary}</p>
      <small class="row">
        <time>{locale.moment_date(leg.played_at)}</time>
        if is_oldest { " " <span class="badge warning">"Oldest"</span> }
        if leg.is_cure { " " <span class="badge success">"Would end the loop"</span> }
      </small>
    </div>
    <div class="row remedies">
      <button
        class="small"
        aria-label="Recommend a rematch: {leg.summary}"
        on.click={
          await Server.introductions.send([leg.pair])
          toasts.show("You've recommended a rematch.", kind: :success)
        }
      >
        "Recommend a rematch"
      </button>
      <SetAsideButton hit_id={leg.hit_id} summary={leg.summary}/>
    </div>
  </li>
}
