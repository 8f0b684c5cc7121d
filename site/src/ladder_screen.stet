// The coach's view of the whole club.
import ../../src/ladder { Ladder, Ranking }
import ./band_card { BandCard, Names }
import ./layout { Shell }
import ./loop_card { LoopCard }

view LadderScreen() at "/ladder" in Shell {
  live club = await Server.ladder.standings()

  <title>"The ladder"</title>
  <header>
    <hgroup>
      <h1>"The ladder"</h1>
      <p>"Even games make bands, and uneven ones order them. Only coaches see this."</p>
    </hgroup>
  </header>
  <Totals club={@club}/>
  for flagged in @club.loops { <LoopCard flagged={flagged}/> }
  if @club.result_count == 0 {
    <p class="empty">"The ladder begins when two players agree on how a hit went."</p>
  }
  for i, ranked in @club.ladders key i { <Rungs ranked={ranked} is_main={i == 0}/> }
  if not @club.unplaced.is_empty() {
    <section id="unplaced">
      <hgroup><h2>"Not placed yet"</h2><p>"These players have no result in use."</p></hgroup>
      <Names names={@club.unplaced}/>
    </section>
  }
}

view Totals(club: Ranking) {
  live ranked = club.ladders.sum(each => each.rungs.sum(rung => rung.bands.size))
  live flagged = club.loops.sum(each => each.bands.size)

  <dl class="stats">
    <div><dt>"Bands ranked"</dt><dd>"{@ranked}"</dd></div>
    <div><dt>"Bands flagged"</dt><dd class.warning={@flagged > 0}>"{@flagged}"</dd></div>
    <div><dt>"Results in use"</dt><dd>"{club.result_count}"</dd></div>
    <div><dt>"Players not placed"</dt><dd>"{club.unplaced.size}"</dd></div>
  </dl>
}

view Rungs(ranked: Ladder, is_main: Bool) {
  <section>
    <hgroup>
      if is_main {
        <h2>"Strongest first"</h2>
        <p>"Bands that share a rung haven't been compared yet."</p>
      } else {
        <h2>"A separate group"</h2>
        <p>
          "No result links these players to the other ladders, so their rungs aren't comparable."
        </p>
      }
    </hgroup>
    <ol class="bare">
      for rung in ranked.rungs {
        <li class="rung rung-{rung.number}">
          <div class="rails"><span>"{rung.number}"</span></div>
          <div class="bands">
            for i, band in rung.bands key i {
              <BandCard band={band}/>
            }
          </div>
        </li>
      }
    </ol>
  </section>
}
