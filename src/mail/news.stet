// What a mail can tell a player. It never has an impression in it, and leaves the time of a hit to
// the page, which knows the reader's time zone.
import json { Json }

pub table News | subject: Str {
  invited      | "You're invited to a hit"
  recorded     | "Did you play?"
  accepted     | "Your hit is confirmed"
  declined     | "An invitation was declined"
  withdrawn    | "An invitation was withdrawn"
  called_off   | "A hit was called off"
  rated        | "How was your hit?"
  introduced   | "Your coach recommends a hit"
  reminded     | "How did your hit go?"
  left         | "Your planned hits are off"
  back         | "Your planned hits are on again"
}

pub fn News.sentence(self, partner: Str) -> Text {
  match self {
    :invited => "{partner} has invited you to a hit."
    :recorded => "{partner} asks you to confirm that you've had a hit."
    :accepted => "{partner} has confirmed your hit."
    :declined => "{partner} has declined your invitation."
    :withdrawn => "{partner} has withdrawn their invitation."
    :called_off => "{partner} has called off a hit with you."
    :rated => "{partner} has sealed their impression, so it's your turn."
    :introduced => "Your coach recommends a hit with {partner}."
    :reminded => "Your coach would like to know how your hit with {partner} went."
    :left => "{partner} has left the club, so your planned hits together are off."
    :back => "{partner} is back at the club, so your planned hits together are on again."
  }
}

pub News is Json { is_saved = true }

// The partner whom a mail is about, and its reader. Their names and addresses are looked up when
// it's sent.
pub data Envelope { from: Text, to: Text }
pub Envelope is Json { is_saved = true }

// News that has been waiting in a line since it happened.
pub data Unsent { news: News, since: Moment }
