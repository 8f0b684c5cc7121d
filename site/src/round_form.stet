// The pairs that the app proposes, for the coach to untick and send.
import widgets/toasts
import ../../share/pair { Pair }
import ../../src/introductions
import ../../src/round { FreePlayer, Proposal, Round }

pub view RoundForm(latest: Round) {
  // Once the coach has begun to choose, a new pair mustn't slip in among those that are ticked.
  var held: Round? = none
  var unticked: List<Pair> = []
  live shown = @held else latest
  live ticked = @shown.pairs.filter(pair => not @unticked.has(key_of(pair))).map(ids_of)

  fn set_ticked(pair: Pair, is_ticked: Bool) {
    if @held is none { @held = latest }
    if is_ticked { @unticked.retain(other => other != pair) } else { @unticked.push(pair) }
  }

  <form
    class="card"
    id="round"
    on.submit={
      pairs = copy @ticked
      await Server.introductions.send(pairs)
      @held = none
      toasts.show(
        "You've sent {pairs.size.with_noun("introduction", "introductions")}.",
        kind: :success,
      )
    }
  >
    <hgroup>
      <h2>"The next round"</h2>
      <p>
        "The numbers are standings: how many players the results put below someone, minus how many they put above."
      </p>
    </hgroup>
    if @shown.pairs.is_empty() {
      <p class="empty">"No pair can be proposed just now."</p>
    } else {
      <ul class="list">
        for pair in @shown.pairs key pair.one.id {
          <li>
            <label class="pair">
              <input
                type="checkbox"
                aria-label="{pair.one.name} with {pair.other.name}"
                checked={not @unticked.has(key_of(pair))}
                on.change={set_ticked(key_of(pair), checked)}
              />
              <span><Standing player={pair.one}/> " with " <Standing player={pair.other}/></span>
            </label>
          </li>
        }
      </ul>
    }
    if not @shown.left_over.is_empty() {
      <h3>"Left over"</h3>
      <ul class="bare left-over">
        for player in @shown.left_over { <li><Standing player={player}/></li> }
      </ul>
    }
    if @shown != latest {
      <div class="alert warning row" role="status">
        "The club has changed since you began."
        <button type="button" class="small" on.click={@held = none}>"Show the new round"</button>
      </div>
    }
    if not @shown.pairs.is_empty() {
      <footer>
        <button class="primary" disabled={@ticked.is_empty()}>
          "Send {@ticked.size.with_noun("introduction", "introductions")}"
        </button>
      </footer>
    }
  </form>
}

fn ids_of(pair: Proposal) -> Pair { Pair { one: pair.one.id, other: pair.other.id } }

// A new name can put the other player first, so a pair is remembered in the order of its ids.
fn key_of(pair: Proposal) -> Pair { Pair.in_id_order(pair.one.id, pair.other.id) }

view Standing(player: FreePlayer) {
  <strong>{player.name}</strong>
  " "
  <span class="badge">"{player.standing}"</span>
}
