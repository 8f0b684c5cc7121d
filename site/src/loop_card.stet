// Bands that are flagged, because their results contradict each other.
import icons { Icon }
import ../../src/ladder { Loop }
import ./band_card { BandCard }
import ./contradiction_card { ContradictionCard }

pub view LoopCard(flagged: Loop) {
  <div class="loop stack">
    <hgroup>
      <h2>
        <Icon name={icons.flag}/>
        if flagged.bands.size == 1 {
          "This band contradicts itself"
        } else {
          "These {flagged.bands.size} bands form a loop"
        }
      </h2>
      <p>
        "Nobody here is ranked until a pair agrees on a new result, or you set an old one aside."
      </p>
    </hgroup>
    <div class="bands">
      for i, band in flagged.bands key i { <BandCard band={band}/> }
    </div>
    <ContradictionCard found={flagged.contradictions}/>
    if flagged.contradiction_count > flagged.contradictions.size {
      <p class="more">
        "Those are the {flagged.contradictions.size} shortest of {flagged.contradiction_count.with_commas()} contradictions. "
        <a href="/results">"See every result that you can set aside."</a>
      </p>
    }
  </div>
}
