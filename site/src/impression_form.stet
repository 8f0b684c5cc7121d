// The question that each player is asked after a hit.
import icons { Icon }
import ../../share/impression { Impression }
import ../../src/hits { ShownHit }
import ../../src/impressions

// An impression is final, so it takes a choice and then a press. `children` go beside the button.
pub view ImpressionForm(hit: ShownHit, children: view()) {
  // allow(unchecked-edit): an impression is given once, and nothing is chosen to begin with.
  <form on.submit={await Server.impressions.give(hit.id, form)}>
    <fieldset name="said">
      <legend>"Compared with you, {hit.partner} was…"</legend>
      <div class="choices">
        for choice in Impression.all {
          <label class="choice">
            <input class="sr-only" type="radio" name="said" value={choice.name} required/>
            <ImpressionIcon said={choice}/>
            {choice.label}
          </label>
        }
      </div>
    </fieldset>
    <div class="row">
      <small class="muted promise">
        "It's final, and hidden until they've answered too. The coach only sees it if you both agree."
      </small>
      children()
      <button class="primary" aria-label="Seal my answer about {hit.partner}">
        <Icon name={icons.lock}/>"Seal my answer"
      </button>
    </div>
  </form>
}

view ImpressionIcon(said: Impression) {
  match said {
    :weaker => <Icon name={icons.chevrons_down}/>
    :even => <Icon name={icons.equal}/>
    :stronger => <Icon name={icons.chevrons_up}/>
  }
}
