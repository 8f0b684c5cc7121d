# Notes

## Rules that always hold
Who may see and do what:
- A visitor sees nothing of the club.
- A player sees the other players' names and usual times, their own hits and open introduction, and who is in their own band. They don't see the ladder or anyone else's hits, except that a suggestion names the partners whom both players found even. When someone drops out of their band, they can guess that a result has changed.
- Only a coach sees the ladder, every agreed result and every introduction. Only a coach sets results aside and restores them, introduces and reminds players, and invites them to the club or disables them. An admin is a coach who also gives out roles. Both may play.
- Someone who hasn't joined gets no mail about hits, and no hit can be sent to them or recorded with them.
- A player is never removed, even after they've left.

Names:
- Nobody can choose a name that another account has, even if two try at once. Someone who is disabled or still invited keeps theirs.
- Nobody can choose "Head coach", or a name with a slash (/), or with a dot followed directly by two letters.

Hits:
- Nobody sends an invitation from my account, and nobody but me accepts or declines one that I was sent.
- The players, the time and the place of a hit never change after the invitation is sent.
- No hit is ever accepted less than 6 hours from another accepted hit of the same pair, going by when they begin.
- Only a hit's two players can call it off, and neither can once they've given their impression.
- An accepted hit stays on my home screen until its time, even if it has fallen through.

Impressions:
- Only a hit's two players give an impression of it, once each, after it was accepted and has begun.
- I don't see my partner's impression before I've given mine, and I can't change mine afterward.
- Nobody else sees an impression, apart from what an agreed result says. A coach may learn that two players have played or planned a hit, but not who has answered, or that they disagreed.

Results and bands:
- A hit has a result exactly when both impressions agree: both say even, or one says stronger and the other weaker. No result is ever edited or deleted.
- Only a pair's latest agreed result is used. If that's set aside, an earlier one doesn't come back, so they have none until they agree on a new one.
- A result is only set aside while it's part of a contradiction, and that's saved under the coach's account.
- Two players are in one band exactly when a chain of even results joins them, however long it is.
- A band is never ranked level with or below one that it was agreed to be stronger than.
- Bands that form a loop are flagged and get no rank. A band that contradicts itself is a loop of one. Nothing is flagged unless the results really contradict each other.
- I'm only suggested players from my own band whom I haven't tried.

Introductions and reminders:
- Nobody ever has two open introductions, even if two coaches send at once, and one that has ended never reopens. Lapsing goes by the server's clock, as an invitation's does.
- An introduction or a reminder never creates or changes a hit, a result or a band, and a reminder changes no introduction's state.
- An introduction gives its players no reason, standing or rung.
- The app never proposes a pair of whom just one reaches the other. One player reaches another if a chain of results in use leads from the first to the second, with each step even or from stronger to weaker.
- A pair that the coach has unticked isn't sent with the round, unless they tick it again or leave the screen. It's the same two players, whatever they're called and whichever comes first.
- An Arranged introduction follows the hit whose acceptance arranged it, whatever the pair play later.
- Nobody gets two reminders for one hit, or one for an impression that they had already given.

Mail:
- I'm never sent older news of my hits with a partner after newer news of them. The coach's introductions and reminders are outside this order.
- An address that the relay refuses holds up nobody else's mail.

## Other rules that a user would notice
Joining and leaving:
- Anyone with an email address may join, unless share/joining.stet makes the club invitation-only. Someone whom a coach invites has joined once they've chosen a password by a mailed link. Until then they aren't listed in Partners, though the coach sees them on People and on the ladder, and can send the link again.
- Someone who isn't open to invitations can't be invited and isn't suggested. They keep their band and their hits, and can still accept and send invitations.
- Someone who is disabled has left. Their unfinished hits are closed until they're enabled, but their results still count, and the coach sees them marked "(left)". As they leave or come back, each partner who has an accepted hit with them that hasn't begun gets one mail, that their planned hits are off or on again. A partner who has left or turned mail off at that moment never gets it, so someone who is enabled isn't mailed about what they missed.

Names:
- A name is shown on one line, with single spaces and no direction controls. One with nothing visible in it is shown as "Unnamed player".
- A name is judged when someone joins, changes it or is invited by a coach, and a refusal's reason is shown beside it. It's judged as it's shown, ignoring case and invisible characters. A blank such as U+3164 is read both as a space and as nothing. Accents count.
- Someone who is joining learns that a name is taken only once they've given the right code, with which they can try any number of others. They're told of the other refusals at once.
- A name is free again once its owner changes it, or their invitation from a coach is withdrawn.
- Every admin who is added at start-up is called "Head coach". They, and anyone else whose saved name would now be refused, can keep it while they save their other details. Changing it at all, even its case, is choosing a new one, so a head coach who takes another can't change it back.

Hits:
- An invitation is for a time in the next 90 days, and lapses if it isn't answered by then. A hit from the last 7 days can be recorded afterward, and the partner has 7 days to confirm it. Its place can have 60 characters, and its note 300.
- A pair has one unanswered invitation at a time, and a player can send or record 20 in 24 hours. Clashes with other partners aren't checked, and no court is booked.
- Sending, recording or accepting a hit too close to another is refused with the reason, whatever anyone's impression was. Exactly 6 hours is allowed, and a hit that was called off blocks nothing.
- A hit is planned while its invitation awaits an answer, even if it was recorded afterward, and from when it's accepted until it begins. A partner is tried once an accepted hit with them has begun, whatever was said of it, unless it's called off.
- An invitation's card tells its guest who invites them. It's nowhere on their home screen once it's withdrawn or declined, or while it's unanswered and its sender has left, even if it has lapsed or was recorded. History keeps it, and its sender has it under "Coming up" until its time.
- An impression has no deadline. A player can say "We didn't play" instead, and the other's impression then stays sealed.
- Times are shown in the device's time zone. Partners says "No times given" for someone who has no usual times, and an empty "Coming up" is one line.

Suggestions and the ladder:
- "Latest" goes by when a hit began, and not by when it was answered. A later hit that the two disagree on changes nothing.
- Suggestions begin with those who share a usual time, and then go by how many partners both found even. Nobody is suggested while a hit with them is planned. A flagged band gets suggestions too, and its players aren't told of the flag.
- Groups that no result connects get separate ladders. Bands that haven't been compared may be on the same rung or on different ones. A band that fits several rungs goes on the middle one, and says so. A loop takes up no rung, and the bands above it stay above those below it.
- A contradiction is an uneven result with the shortest chain of others that denies it. The ladder draws a loop's 12 shortest as rings, with each first name whole if it fits, and otherwise its beginning and "…". Results has a button for every result that's on any contradiction. An even result that's only on another way round can't be set aside yet, since everything that's denied would still be denied without it.
- The coach is shown which result is the oldest, and may set aside one of any age, even their own. Both players see that it was set aside, and the other coaches see who did it.

Introductions:
- A coach can introduce two different players who are both free and have no hit planned together. A player is free if they've joined, aren't disabled, are open to invitations and have no open introduction. That may be the coach, and it may cross bands. It's done in a round, by hand, or by "Recommend a rematch" beside a result in a contradiction, and the players can't tell which.
- Each of the two gets a card on their home screen with the usual times that they share, "Invite" and "No thanks". While an invitation between them awaits an answer, its card replaces that one.
- An introduction is open until the first of these: a hit between the two is accepted, even a recorded one (Arranged); either says "No thanks" or stops being open to invitations (Passed); a coach withdraws it or disables either player (Withdrawn); or 14 days have passed (Lapsed). Nobody is told who passed.
- A round only proposes free players who are untried, have no hit planned together and weren't introduced to each other in the last 90 days, however that ended. They have to share a usual time, unless one has given none.
- A player's standing is how many others they reach, minus how many reach them, counting those who've left. A round takes pairs by the smallest difference in standing, skipping any with a player who's already paired. Ties go alphabetically, ignoring case, by the pair's earlier name and then its other. "Émile" goes among the Es, and "Court 10" before "Court 2". Those who are left over are listed alphabetically.
- The round on the screen follows the club until the coach ticks or unticks a pair, and then stays as it is until they send it or ask for the new one. If a ticked pair can no longer be introduced, nothing is sent, and the coach is told the first such pair and why. A pair that would merely no longer be proposed is still sent.
- Any coach sees every introduction, newest first, with its players, coach, date and state, and can withdraw an open one.
- Only an Arranged introduction has an outcome. That's "Called off", or the hit's result as on Results, even if that's been replaced or set aside. Otherwise it's "Closed, as a player has left" while either is disabled, even before the hit begins. Otherwise it's "Booked for" and a date until the hit begins, and then "Waiting for an agreed result", whoever has answered.
- Only a hit that's waiting has "Remind", which any coach can use once. The row then says "Reminded" whenever it's waiting. The reminder goes to each player who still owes their impression when the mail is sent, and nobody owes one for a hit that's called off or closed. The coach isn't told who got one.

Mail:
- A player is mailed when a partner invites them, answers, withdraws, calls off or gives the first impression, and when a coach introduces or reminds them. The end of an introduction sends no mail.
- A mail has the partner's name as it is when the mail goes. It's dropped if by then its reader has left or turned mail off.
- A mail is tried for three days while the relay won't take it, and is given up at once if the relay refuses it for good. News of a partner waits for the earlier news of them, isn't dropped for later news, and counts its three days from when it happened.

What an earlier release saved:
- A hit that it sent to someone who hadn't joined can be withdrawn, or answered if they join in time. Hits that it accepted less than 6 hours apart count, and an invitation that's too close can only be declined or withdrawn.
- An introduction that it saved as Arranged follows the pair's first accepted hit of those sent after it, even if that was called off.
