// A hit as it's shown on the home screen, with the buttons that suit its stage.
import locale
import widgets/dialog
import ../../src/hits { ShownHit }
import ../../src/invitations
import ./impression_form { ImpressionForm }

pub view HitCard(hit: ShownHit) {
  live plan = hit.plan

  <li class="card hit" tabindex="-1">
    <p class="day">
      <small>{locale.moment_date(@plan.starts, :short_weekday)}</small>
      " "
      <strong>{locale.moment_date(@plan.starts, :month_and_day)}</strong>
    </p>
    <div class="about">
      <h3>{hit.partner}</h3>
      <p class="muted when">
        {locale.moment_time(@plan.starts)}
        if not @plan.place.is_blank() { " · {@plan.place}" }
      </p>
      if not hit.is_recorded and hit.stage is :to_answer {
        <p>"{hit.partner} invites you to a hit."</p>
      }
      if hit.is_recorded and hit.stage is :to_answer {
        <p>"They say that you've played this. Accept if that's right."</p>
      }
      if hit.is_recorded and hit.stage is :sent {
        <p>"You'll be asked how it felt once they confirm that you played."</p>
      }
      if hit.stage.expects_to_meet() and not @plan.note.is_blank() {
        <p class="note">"“{@plan.note}”"</p>
      }
      if hit.i_said is some(mine) {
        <p class="said">
          "You found them {mine.label.lower_ascii()}."
          if hit.they_said is some(theirs) { " They found you {theirs.label.lower_ascii()}." }
        </p>
      }
    </div>
    if hit.stage is :to_rate {
      <ImpressionForm hit={hit}><CallOff hit={hit} label="We didn't play"/></ImpressionForm>
    } else {
      <NextStep hit={hit}/>
    }
  </li>
}

view NextStep(hit: ShownHit) {
  <div class="row">
    match hit.stage {
      :to_answer => {
        <button
          aria-label="Decline {hit.partner}"
          on.click={await Server.invitations.decline(hit.id)}
        >
          "Decline"
        </button>
        <button
          class="primary"
          aria-label="Accept {hit.partner}"
          on.click={await Server.invitations.accept(hit.id)}
        >
          "Accept"
        </button>
      }
      :sent => {
        <HitBadge hit={hit}/>
        <button
          class="ghost small"
          aria-label="Withdraw the invitation to {hit.partner}"
          on.click={await Server.invitations.withdraw(hit.id)}
        >
          "Withdraw"
        </button>
      }
      :booked => {
        <HitBadge hit={hit}/>
        <CallOff hit={hit} label="Call off"/>
      }
      else => <HitBadge hit={hit}/>
    }
  </div>
}

pub fn badge_text(hit: ShownHit) -> Text {
  hit.usage?.label
    else if hit.stage is :finished { "You saw it differently" } else { hit.stage.label }
}

pub view HitBadge(hit: ShownHit) {
  <span class="badge {hit.usage?.tone else hit.stage.tone}">{badge_text(hit)}</span>
}

view CallOff(hit: ShownHit, label: Str) {
  <button
    class="ghost small"
    aria-label="{label}: {hit.partner}"
    on.click={
      if await dialog.confirm(
        "Call off the hit with {hit.partner}?",
        detail: "It won't count for either of you.",
        accept: "Call it off",
        decline: "Keep it",
        is_destructive: true,
      ) {
        await Server.invitations.call_off(hit.id)
      }
    }
  >
    {label}
  </button>
}
