# Notes

## Open questions
- Should someone who is enabled be told of a partner who left while they were away? Someone who has left gets no mail, and nothing is made up for afterward. So if Ann is disabled, then Ben, and then Ann is enabled, only her card says that their hit is off.

## Rules that always hold
Who may see and do what:
- A visitor sees nothing of the club.
- A player sees the other players' names and usual times, their own hits and open introduction, and who is in their own band. They don't see the ladder or anyone else's hits, except that a suggestion names the partners whom both players found even. When someone drops out of their band, they can guess that a result has changed.
- A coach also sees the ladder and every agreed result, sets results aside and restores them, introduces players, and invites or disables them. An admin is a coach who also gives out roles. Both may play.
- Someone who hasn't joined gets no mail about hits, and no hit can be sent to them or recorded with them, whenever a coach invited them.
- A player is never removed, even after they've left.

Names:
- Nobody can choose a name that another account has, even if two try at once. Someone who is disabled or still invited keeps theirs.
- Nobody can choose "Head coach", or a name with a slash (/), or with a dot followed directly by two letters.

Hits:
- Nobody sends an invitation from my account, and nobody but me accepts or declines one that I was sent.
- The players, the time and the place of a hit never change after the invitation is sent.
- No hit is ever accepted less than 6 hours from another accepted hit of the same pair, going by when they begin.
- Only a hit's two players can call it off, and neither can once they've given their impression.
- An accepted hit stays on my home screen until its time, even if it has fallen through.

Impressions:
- Only a hit's two players give an impression of it, once each, after it was accepted and has begun.
- I don't see my partner's impression before I've given mine, and I can't change mine afterward.
- Nobody else sees an impression, not even the coach, apart from what an agreed result says.

Results:
- A hit has a result exactly when both impressions agree: both say even, or one says stronger and the other weaker.
- Only a pair's latest agreed result is used. If that's set aside, an earlier one doesn't come back, so they have none until they agree on a new one.
- Only a coach sets a result aside, and only while it's part of a contradiction. It's saved under their account. No result is ever edited or deleted.

Bands:
- Two players are in one band exactly when a chain of even results joins them, however long it is.
- A band is never ranked level with or below one that it was agreed to be stronger than.
- Bands that form a loop are flagged and get no rank. A band that contradicts itself is a loop of one. Nothing is flagged unless the results really contradict each other.
- I'm only suggested players from my own band whom I haven't tried.

Introductions:
- Nobody ever has two open introductions, even if two coaches send at once.
- Only a coach introduces players, and an introduction never creates or changes a hit, a result or a band.
- The app never proposes a pair of whom just one reaches the other. One player reaches another if a chain of results in use leads from the first to the second, with each step even or from stronger to weaker.
- An introduction that has ended never reopens. Lapsing goes by the server's clock, as an invitation's does.
- Only its two players and coaches see an introduction. It gives the players no reason, standing or rung. A coach may learn that two players have played or planned a hit, but nothing more about their impressions.
- A pair that the coach has unticked isn't sent with the round, unless they tick it again or leave the screen. It's the same two players, whatever they're called and whichever comes first.
- An Arranged introduction follows the hit whose acceptance arranged it, whatever the pair play later.

Reminders:
- Only a coach sees the list of introductions or sends a reminder.
- Nobody gets two reminders for one hit, or one for an impression that they had already given.
- A reminder changes no hit, result or introduction's state.

Mail:
- I'm never sent older news of my hits with a partner after newer news of them. The coach's introductions and reminders are outside this order.
- An address that the relay refuses holds up nobody else's mail.

## Other rules that a user would notice
- Anyone with an email address may join, and can then see the players' names and usual times. share/joining.stet makes the club invitation-only.
- Someone whom a coach invites has joined once they've chosen a password by a mailed link. Until then they aren't listed in Partners, though the coach sees them on People and on the ladder. A hit that an earlier release sent them stays, and can be withdrawn, or answered if they join in time.
- An invitation is for a time in the next 90 days, and lapses if it isn't answered by then.
- A hit from the last 7 days can be recorded afterward. The partner has 7 days to confirm it.
- Sending, recording or accepting a hit too close to another is refused with the reason, whatever anyone's impression was. Exactly 6 hours is allowed, and a hit that was called off blocks nothing.
- Closer hits that an earlier release accepted stay, with their results. An invitation from then that's too close can be declined or withdrawn, but not accepted.
- A pair has one unanswered invitation at a time. Clashes with other partners aren't checked, and no court is booked.
- A player can send or record 20 invitations in 24 hours.
- An invitation's card tells its guest who invites them. Partners says "No times given" for someone who has none, and an empty "Coming up" is one line.
- An invitation is nowhere on its guest's home screen once it's withdrawn or declined, or while it's unanswered and its sender has left, even if it has lapsed. That goes for a recorded hit too. History keeps it, and its sender has it under "Coming up" until its time.
- Times are shown in the device's time zone.
- An impression has no deadline. A player can say "We didn't play" instead, and the other's impression then stays sealed.
- "Latest" goes by when a hit began, and not by when it was answered. A later hit that the two disagree on changes nothing.
- A partner is tried once an accepted hit with them has begun, whatever was said of it, unless it's called off. Nobody is suggested while a hit with them is planned.
- Suggestions begin with those who share a usual time, and then go by how many partners both found even. A flagged band still gets them, and its players aren't told of the flag.
- Someone who isn't open to invitations can't be invited and isn't suggested. They keep their band and their hits, and can still invite others.
- Someone who is disabled has left. Their unfinished hits are closed, but their results still count, and the coach sees them marked "(left)". Enabling them opens those hits again.
- When someone is disabled, each partner who has an accepted hit with them that hasn't begun gets one mail that their planned hits are off. When they're enabled, each who then has such a hit gets one that they're on again. Someone who has left or turned mail off gets neither, even if they're back before it would have gone. Disabling or enabling someone who is already so sends nothing.
- Groups that no result connects get separate ladders. Bands that haven't been compared may be on the same rung or on different ones. A band that fits several rungs goes on the middle one, and says so.
- A loop takes up no rung, and the bands above it stay above those below it.
- A contradiction is an uneven result with the shortest chain of others that denies it. The ladder draws a loop's 12 shortest, and Results has a button for every result that's on any of them. An even result that's only on another way round can't be set aside yet, since everything that's denied would still be denied without it.
- The ring shows a first name whole if it fits, and otherwise its beginning and "…".
- "An old result" has no minimum age. The coach is shown which is the oldest, and decides.
- A coach's screens may slow down with the square of the club's size, which is fast enough.
- Both players see that their result was set aside. A coach may set aside one of their own, and the other coaches see who did it.
- A player is emailed when a partner invites them, answers, withdraws, calls off or gives the first impression, unless they turn that off.
- Such a mail waits for the earlier ones about the same partner, and isn't dropped for a later one. It's given up if the relay refuses it for good, or still won't take it when it's three days old, and the next is then tried.
- A name is shown on one line, with single spaces and no direction controls. One with nothing visible in it is shown as "Unnamed player".
- A name is judged when someone joins, changes it or is invited by a coach, and a refusal's reason is shown beside it. It's judged as it's shown, ignoring case and invisible characters. A blank such as U+3164 is read both as a space and as nothing. Accents count.
- Someone who is joining learns that a name is taken only once they've given the right code, and can then try any number of others with that code. They're told of the other refusals at once.
- A name is free again once its owner changes it, or their invitation from a coach is withdrawn. A coach can send the same person's invitation again.
- Every admin who is added at start-up is called "Head coach", and is never refused for that. One who takes another name can't change it back.
- Names that are already saved stay, even if they'd now be refused, and their owners can save their other details. Changing such a name at all, even its case, is choosing a new one.
- A coach can introduce two different players who are both free and have no hit planned together. A player is free if they've joined, aren't disabled, are open to invitations and have no open introduction. That may be the coach, and it may cross bands.
- A hit is planned while its invitation awaits an answer, even if it was recorded afterward, and from when it's accepted until it begins.
- Each of the two gets one email, unless they've turned mail off, and a card on their home screen with the usual times that they share, "Invite" and "No thanks". While an invitation between them awaits an answer, its card replaces that one.
- An introduction is open until the first of these: a hit between the two is accepted, even a recorded one (Arranged); either says "No thanks" or stops being open to invitations (Passed); a coach withdraws it or disables either player (Withdrawn); or 14 days have passed (Lapsed). Its ending sends no mail, and nobody is told who passed.
- A player's standing is how many others they reach, minus how many reach them. Those who've left count too.
- A round only proposes free players who are untried, have no hit planned together and weren't introduced to each other in the last 90 days, however that ended. Each has to reach the other, or neither, and they have to share a usual time, unless one has given none.
- A round takes pairs by the smallest difference in standing, skipping any with a player who's already paired. Ties go alphabetically, ignoring case, by the pair's earlier name and then its other. "Émile" goes among the Es, and "Court 10" before "Court 2". Those who are left over are listed alphabetically. Looking saves nothing.
- The coach unticks any pairs, and sends the rest in one step. If one of those can no longer be introduced, nothing is sent, and the coach is told the first such pair and why. A pair that would merely no longer be proposed is still sent.
- The round on the screen follows the club until the coach ticks or unticks a pair. It then stays as it is until they send it or ask for the new one.
- A coach can also introduce any two who can be introduced by hand, or by "Recommend a rematch" beside a result in a contradiction on the ladder. The players can't tell which way it was done.
- Any coach sees every introduction, newest first, with its players, coach, date and state, and can withdraw an open one.
- Only an Arranged introduction has an outcome. That's "Called off", or the hit's result as on Results, even if that's been replaced or set aside. Otherwise it's "Closed, as a player has left" while either is disabled, even before the hit begins. Otherwise it's "Booked for" and a date until the hit begins, and then "Waiting for an agreed result", whoever has answered.
- An introduction that an earlier release saved as Arranged follows the pair's first accepted hit of those sent after it, even if that was called off.
- A coach doesn't learn that a pair disagreed, so their hit goes on waiting, and its "Remind" mails nobody.
- A hit that's waiting has "Remind", which any coach can use once. The row then says "Reminded" for as long as it waits. A closed hit can't be reminded, since neither player can answer.
- A reminder goes to each player who still owes their impression when the mail is sent, unless they've turned mail off. Nobody owes one for a hit that's been called off or closed. The coach isn't told who got one.
- A reminder is tried for three days while the mail relay won't take it. If it may have gone, as when the server crashes while sending it, it isn't sent again.
