# An Even Game

A partner finder for a tennis club, in which nobody rates their own level. Players invite each other to a hit, and afterward each says in secret whether the other was stronger, weaker or about even. Even games that both agree on join players into bands, and each player is shown whom in their band they haven't tried. The coach sees the bands as a ladder. Where results go round in a loop, the app draws it, and the coach can set an old one aside. The coach can also introduce players who might be close, a round at a time, see what came of each introduction, and remind a pair to give their impressions.

NOTES.md has the rules.

## Starting it
    ADMIN_EMAIL=you@example.com ADMIN_PASSWORD=a-long-password stet run

Open http://127.0.0.1:8080, and sign in with those to be the head coach. Players create their own accounts, with a code that's mailed to them. Until mail is set up, `stet run` prints it instead. The server also starts with no settings, but then has no coach. An admin makes other coaches on the People screen, and any admin can demote or disable another.

To try it without waiting for a hit, choose "We've already played" when you invite someone.

    stet prove --thorough             # proves the claims
    stet test --thorough --scripts    # runs the tests, which need Node 22.15 or later, Python and Chromium
    stet accept                       # records the saved types, after they change

## What it can't stop
- A pair's hits have to begin at least 6 hours apart, so that they can't enter one twice and answer again. Two players who agree on a false time can't be stopped.
- Nobody can choose another account's name, "Head coach" or a name like a web address. Look-alike letters and disguised addresses aren't caught.
- A nuisance can invite and withdraw 20 times a day. That leaves nothing on their guest's home screen, but each step sends a mail. The cure is for a coach to disable them, though mail that's already waiting still goes.
- An introduction lapses by the server's clock, and that's only saved later, as when either player is introduced again. Until then, setting the clock back can bring its card back, though never beside another.
- A hit that its players disagree on goes on waiting in the coach's list, since anything else would tell of their impressions.
- Mail about your hits with one partner is given to the relay in the order that things happened, but that order can't be promised beyond the relay. After a crash or a lost reply, a mail may go twice in a row. The coach's introductions and reminders can come before or after any other mail. What an earlier release left unsent is put in order at start-up, to the millisecond, though that release may already have sent something newer.
- A reminder is better lost than repeated, so one that's being sent as the server crashes, or as it's stopped while the mail relay is slow, may never arrive. One that's already on its way can't be stopped by giving the impression.
- An earlier release didn't save which hit arranged an introduction, so that's worked out from the order of the pair's hits. If the clock was set back so that a lapsed invitation could be accepted, it may show another hit of theirs, or no outcome.

## What's proved
Of every change that's saved (src/state.stet and src/rules.stet). These are also checked as it's saved:
- Only a coach changes another player's details, and no player is ever removed.
- Nobody is given a new name that another account has, or that's ruled out for everyone, except that an admin who is added at start-up is "Head coach". Which names count as the same, and which are ruled out, are only tested.
- Nobody invites from another's account. Only the guest accepts or declines, only the host withdraws, and only a player who hasn't given their impression calls a hit off. Its players, time and place never change.
- No hit is sent to, or recorded with, someone whom a coach has invited to the club and who hasn't joined yet.
- No hit is accepted that begins less than 6 hours from another accepted hit of the same pair.
- A player gives only their own impression, of an accepted hit of theirs that has begun, and it's final.
- A hit has a result exactly when both impressions agree, and the result says what they said.
- Only a coach sets a result aside or restores it. It's only set aside while it's in use and on a circle of results that can't all be true, and the record of who did that and when is true.
- Nobody is given a second open introduction.
- Only a coach introduces players, and the record of who did and when is true. Both players have joined, haven't left and are open to invitations, and they have no hit planned together. That a round is sent whole or not at all is only tested.
- Making or ending an introduction changes no result or band. It changes no hit either, except that accepting a hit can end one.
- An introduction's players, coach and date never change, and it's never removed. Once its ending is saved, that's final.
- An open introduction ends when a hit between its players is accepted, or when either leaves or stops taking invitations.
- An introduction only becomes Arranged as a hit between its players is accepted, and it then stays tied to that hit. Only its players can make it Passed, and only a coach Withdrawn. After 14 days it can only become Lapsed.
- Only a coach sends a reminder, and only once for a hit, after it has begun and while it has no result. That changes no hit, impression, result or introduction.
- News of a partner that's waiting to be mailed to you only joins the back of its line, and only leaves from the front. That it's mailed from the front, and so reaches the relay in order, is only tested.

Of what a player is shown (src/partners.stet, src/hits.stet, src/recommendations.stet and src/name.stet):
- You're suggested exactly those in your band who haven't left, are open to invitations, and have neither an accepted hit nor an open invitation with you. Your band is everyone whom a chain of even results in use joins you to.
- History lists all of your hits, and nobody else's. Apart from its time, place and note, what it says of each is only tested.
- An accepted hit is on your home screen until its time, even if it's been called off or your partner has left. An invitation to you is nowhere on it once it's withdrawn or declined, or while it's unanswered and its sender has left. Every other invitation, to you or from you, is there until its time. Which heading a card is under, and which past hits are shown, are only tested.
- You're only shown an introduction of your own, which hasn't ended and is less than 14 days old. That you're shown it when you should be is only tested.
- Tidying a name for display can't crash or hang, whatever was typed.

Of impressions (src/sealed.stet, src/main.stet, src/hits.stet, src/impressions.stet and src/introductions.stet):
- Nobody can read an impression of a hit without having given their own, though a coach sees an agreed result. Until you've given yours, your list of hits is the same whatever your partner said.
- The answer that's saved is the one that you gave.
- Your answer is never refused after the server has looked at your partner's, so a refusal gives nothing away. The server can still fail to save it.
- The coach's list of introductions and "Remind" never use the function that says who has answered. That a coach can't find that out in some other way is only tested.

Of mail (src/hit_mail.stet, src/introductions.stet and src/main.stet). That a mail goes to the right person, and isn't sent if they've turned mail off, is only tested:
- Someone who hasn't joined yet is sent no mail about a hit or an introduction. The only other mail is the codes and links for getting into an account.
- When someone is disabled or enabled, the partners who are found to be told are exactly those who have an accepted hit with them that hasn't begun. That each then gets one mail, and none if they've left or nothing has changed, is only tested.
- A hit's reminders are only queued when it's first marked as reminded. That each player then gets at most one, even after a crash or a lost reply from the relay, is only tested.
- A reminder is only sent after a check that the player it's meant for hasn't given their impression. That the check sees the latest answers, and that those who owe one are reminded, are only tested.

Of each step from results to the ladder (src/result.stet, src/ranking/ and src/review.stet). Putting the steps together for the Ladder screen is only tested:
- A pair has at most one result in use, even if two of their hits began together. Their latest is used unless it's set aside, and an earlier one never is.
- Two players share a band exactly when a chain of even results joins them.
- A player is left unranked exactly when they're in a loop. If the results could all be true, nobody is. Another player shares that loop exactly when chains of results lead both ways between the two.
- Even players share a rung. A ranked player is above every ranked player whom the results say is weaker, even by way of others.
- A coach can set aside any uneven result in use that a chain of the others denies. Results marks all of those as contradicted, and marks nothing that isn't in a contradiction. Which even results can be set aside is only tested.

Of a round (src/round.stet and src/ranking/reach.stet):
- Two players are never proposed if the results in use put one above the other, even by way of others, unless they also say the opposite. Which of the other pairs are proposed is only tested.

Of an introduction's outcome (src/outcome.stet). That the list shows it for the right hit, and in the right words, is only tested:
- A hit is never booked or waiting while either player has left, or once it's called off or has a result. It's closed exactly while either has left, unless it's called off or has a result.

Where the proofs stop:
- Most say what can't happen. That what's allowed succeeds is only tested, unless it's listed above.
- "Left" means that a player is marked as having left. That disabling their account marks them, and so ends their introduction and stops them being suggested, is only tested.
- They cover calls that return, so they don't rule out a crash or a search that never ends.
- They trust the store to keep what's saved, and sign-in to say who is calling.
- The rules are about changes. What an earlier release saved isn't checked against them.
- They end at the server's replies, and say nothing of the page, or of how long a reply takes.

## What's only tested
- That the ladder's steps are put together rightly. src/ladder_model.tests compares drawn clubs with a plain model: the bands, their rungs and spans, "Stronger than" and "Weaker than", the separate ladders and loops, and which results say "Counts".
- The contradictions that the coach is shown, and which result "would end the loop", by that model too. It also checks that an even result can be set aside if fewer results would be denied without it. src/ranking/circles.tests checks on drawn clubs that each contradiction is the shortest.
- The standings, the round's pairs and their order, and who is left over. src/round_model.tests compares drawn clubs with a plain model.
- The rest of each introduction's outcome, and when it has "Remind". src/outcome_upgrade.tests checks on drawn seasons that an earlier release's introduction gets the hit that would be saved today.
- The order of mail, and that a refused address holds up nobody else's. src/mail_order.tests draws players' turns among outages, refusals and restarts, and simulates crashes and lost replies.
- Who is mailed when someone is disabled or enabled. src/leaving.tests compares drawn clubs with a plain model.
- That an unticked pair stays unticked and isn't sent. src/unticking.tests draws the coach's clicks among new names and other changes.
- That Partners leaves out those who haven't joined, and nobody else who is at the club. The list that it starts from is proved to have them all.
- The list of a player's bandmates, and the suggestions' order, names and reasons. src/suggestion_model.tests plays drawn seasons through the mutations.
- That a player can't see the ladder, the round or others' introductions, or tell that two others had an uneven game unless it splits the player's band, and that the server as a whole gives no hint of a sealed impression (src/access.tests).
- That case and invisible characters don't make a name another, and that "Head coach" and names like a web address are ruled out (src/name.tests). Also that a visitor needs the right code to learn that a name is taken, and that a withdrawn invitation frees its name (src/naming.tests).
- That the rest of what's allowed succeeds, and that refusals are explained, including with two people at once, a lost reply and a crash.
- How the work grows. test/growth.py doubles clubs of nine shapes. The home screen's work about doubles, and that of a coach's screens is at most about four times as much. With 1,000 players and 19,000 results, we measured 30 ms for the home screen and 0.4 s for the ladder. Setting a result aside took 0.5 s, and other saves wait for it. test/large_club.py sends a whole round with 300 players and 3,000 results, and we measured 16 ms to propose it and 14 ms to send it. It then reminds every pair. Listing their outcomes took 1 ms, and so did a reminder. Last, it disables and enables a player who has hits to come with 299 others, which took 2 ms each.
- Deadlines, limits, mail, accounts and everything on the page.

## What's checked at run time
- The server library checks on each call that the user is signed in, and is a coach if the call is for coaches.
- The types check the lengths of names, places and notes, and that a hit or a result has two different players.
- Outside the state's module, a name can only be read as a `ShownName`, which is checked to be visible, on one line, and free of direction controls.

## Finding your way
- src/ is the server. Begin at state.stet, for the data, and access.stet, for who may see and do what. sealed.stet guards the impressions, and routes.stet lists the files that the page calls.
- src/ranking/ works out bands, loops, rungs and standings, as pure functions. None of that is saved.
- round.stet proposes introductions, introductions.stet has the coach's side of them, and recommendations.stet has the player's. outcome.stet works out what came of one.
- hit_mail.stet queues and sends the mail about hits. news.stet has its words, and unsent.stet the lines that keep it in order.
- site/src/ is the page, which starts in app.stet. share/ has the types that both sides use.

The page uses Stet's look, data_table, combobox, dialog, menus, toasts, avatar and icons. A player chooses a partner from a table and not a combobox, since that shows their times. The round is a list of checkboxes and not a data_table, since its order is fixed, and a search or a page would hide pairs that are about to be sent. It leaves out tabs, since each section has its own address. It has no tooltips, since its hints have to be readable on a phone. The ladder and the ring are drawn by hand, as Stet has no part for either.

## Putting it online
Stet's pages are experimental.

For a hosting service, run `stet release --verify --target x86_64-linux-gnu` and then `stet deploy docker`, which adds a Dockerfile and out/backup. Ship everything in out/, and give it these settings. `stet doc DEPLOY BACKUPS` has the rest.
- HOST=0.0.0.0 serves other machines, and PORT is 8080 by default. HOSTS lists the names that people call it by, separated by commas, such as notes.example.com or a router's nas.lan or nas.fritz.box. The server refuses any other, apart from an address or a local name such as localhost.
- STET_BEHIND_PROXY=https says that a proxy in front of it handles TLS. With no proxy, as on a local network, set it to `none`. Passwords and cookies then travel unencrypted.
- DATA is the folder that it saves in, which has to be on a disk that lasts. After the first start, set DATA_THERE=1, so that it won't start empty if that disk is missing. Back it up with `out/backup --from FOLDER --to NEW_FOLDER`, and never with cp.
- Once anyone has been introduced, a release from before introductions refuses to start on that data. So does one from before outcomes, once an introduction has been arranged or reminded by a later one, and one from before mail was kept in order, while any news is waiting to go. Its log says how to go back and lose them.
- ADMIN_EMAIL and ADMIN_PASSWORD add an admin. Use an address that's yours, since its mail can reset the password. If no admin can sign in, a new address adds another.
- SMTP is the mail relay's HOST:PORT, and SMTP_LOGIN is user:password@HOST if it needs a login. MAIL_FROM is the sender's address, and SITE_URL is where a mail's links lead.
