# An Even Game

An Even Game helps the players at a tennis club to find partners who are about as good as they are, without anyone rating their own level. It's a web app with its own server, which the players and their coaches sign in to.

- A **hit** is a practice session for two players. One invites the other, or records it afterward, and the other accepts.
- An **impression** is what each says after a hit: that the other was stronger, weaker or about even. Neither sees the other's before giving their own. If the two agree, the hit has a **result**, and each pair's latest result is the one that's used.
- A **band** is a group of players whom a chain of even results joins. The app suggests to each player those in their band whom they haven't tried. Uneven results put the bands in order, and the coach sees them as a **ladder**.
- A **loop** is made by results that can't all be true, as when Ann was stronger than Cy, but each was even with Ben. Its bands are flagged and get no place on the ladder, until a pair agree on a new result or the coach sets an old one aside.

The coach can also introduce players who might be close, one pair or a whole round at a time, and remind them to give their impressions. NOTES.md has the detailed rules.

## Trying it
Start the server from this folder. It saves the club in data/, which is empty the first time.

    ADMIN_EMAIL=you@example.com ADMIN_PASSWORD=a-long-password stet run

Then open http://127.0.0.1:8080. You'll play every part, so choose "Sign out" whenever you become someone else.

1. Choose "Create an account", and join as Ann, with ann@example.com and a password of your own. Until mail is set up, the code that she's asked for is printed in the terminal, under "Your code to join". Do the same for Cy, and then for Ben.
2. As Ben, choose "Invite someone", and then "Invite" beside Ann. Choose "We've already played", set "When" to a time yesterday, and choose "Ask them to confirm". Do the same for Cy.
3. Sign in as Ann, and choose "Accept", then "About even", and then "Seal my answer". Do the same as Cy.
4. Sign in as Ben, and seal "About even" for each of his two hits.
5. Sign in as Ann. Under "Try next" is her first suggestion, which is Cy, with the reason "You're both even with Ben."
6. Sign in as you@example.com with a-long-password, which makes you the head coach, and choose "Ladder". Its one rung has "Ann's band", with Ann, Ben and Cy in it. You're under "Not placed yet".

The head coach is an admin, who can make other coaches and admins on the People screen. Any admin can demote or disable another. The server also starts with no settings, but then has no coach.

## Limits
Playing:
- A pair's hits have to begin at least 6 hours apart, so that they can't enter one twice and answer again. Two players who agree on a false time can't be stopped.
- Nobody can choose another account's name, "Head coach" or a name like a web address, but look-alike letters and disguised addresses aren't caught.
- A nuisance can invite and withdraw 20 times a day. That leaves nothing on their guest's home screen, but each step sends a mail. A coach can disable them, though mail that's already waiting still goes.

Coaching:
- Inviting someone to the club again gives them the form's role, which starts as "player".
- A few odd results can flag most of a large club, and the coach sets them aside one at a time.
- A large band or round is listed whole, and a search of the introductions doesn't find "Reminded".
- An introduction can lapse while its invitation awaits an answer. That hit then gets no outcome and no "Remind" in the coach's list.
- A hit that its players disagree on goes on waiting in that list, since anything else would tell of their impressions. Its "Remind" mails nobody.
- An introduction lapses by the server's clock, and that's only saved later, as when either player is introduced again. Until then, setting the clock back can bring its card back, though never beside another.
- An earlier release didn't save which hit arranged an introduction, so that's worked out from the order of the pair's hits. If the clock was set back so that a lapsed invitation could be accepted, it may show another hit of theirs, or no outcome.

Mail:
- Mail about one partner is given to the relay in the order that things happened, but that order can't be promised beyond the relay. After a crash or a lost reply, a mail may go twice in a row.
- After an outage, "it's your turn" can reach someone who has answered.
- A reminder is better lost than repeated, so one that's being sent as the server crashes, or as it's stopped while the relay is slow, may never arrive. One that's already on its way can't be stopped by giving the impression.
- News that an earlier release left unsent is put in order at start-up, to the millisecond, though that release may already have sent something newer.

## What's proved and what's tested
These are proved:
- **Every saved change keeps the rules** in src/state.stet, which are also checked as it's saved. For example, nobody invites, answers or gives an impression for someone else, an impression is final, and a hit has a result exactly when both impressions agree. Only a coach sets a result aside, introduces players or reminds them, and nobody is given a second open introduction.
- **Nobody can read an impression** of a hit without having given their own, though a coach sees an agreed result. Until you've given yours, your list of hits is the same whatever your partner said. That a coach can't find out who has answered is only tested.
- **A player is suggested** exactly those in their band who haven't left, are open to invitations, and have neither an accepted hit nor an open invitation with them. Their history has all of their hits and nobody else's, and an accepted hit stays on their home screen until its time. The suggestions' order and reasons are only tested.
- **Each step from the results to the ladder** is right in these ways. A pair have at most one result in use, which is their latest. Two players share a band exactly when a chain of even results in use joins them, and a player with a result in use is unranked exactly when they're in a loop. A ranked player is above every ranked player whom the results say is weaker. Putting the steps together for the Ladder screen is only tested.
- **A round never proposes two players** if the results in use put one above the other, unless they also say the opposite. Which of the other pairs it proposes is only tested.
- **Waiting news keeps its order,** and someone who hasn't joined gets no mail about hits or introductions. A reminder is only sent after a check that its reader hasn't answered. That mail reaches the right person, in that order, and not if they've turned it off, is only tested.

Most of the proofs say what can't happen, so it's only tested that what's allowed succeeds. They cover calls that return, and end at the server's replies. They trust the store to keep what's saved, and sign-in to say who is calling, and they don't check what an earlier release saved. "Left" means that a player is marked so, and it's only tested that disabling their account marks them.

Take anything else as only tested, including accounts, deadlines, which names count as the same, and the whole page. The tests compare the ladder, the suggestions and the round with slow, plain models of drawn clubs. They also try strangers on the server's calls, two people acting at once, crashes, lost replies and a failing mail relay. The server checks on each call that the user is signed in, and is a coach if the call is for coaches.

Speed is only tested too. When a club doubles, the home screen's work about doubles, and a coach's screens take up to about four times as much. With 1,000 players and 19,000 results, we measured 30 ms for the home screen, 0.4 s for the ladder, and 0.5 s to set a result aside, which other saves wait for.

## Working on it
    stet prove --thorough             # proves the claims
    stet test --thorough --scripts    # runs the tests, which need Node 22.15 or later, Python and Chromium
    stet accept                       # records the saved types, after they change

- src/ is the server. Begin with state.stet, for the data and its rules, and access.stet, for who may see and do what. sealed.stet guards the impressions, and routes.stet lists the files that the page calls.
- src/ranking/ works out bands, loops, rungs and standings, as pure functions. None of that is saved.
- round.stet proposes introductions. introductions.stet has the coach's side of them, recommendations.stet has the player's, and endings.stet ends them.
- src/mail/ has a file for each kind of mail. The queues about hits and introductions all send through letter.stet, in the words of news.stet.
- site/src/ is the page, which starts in app.stet. share/ has what both sides use.

The page uses Stet's look, data_table, combobox, dialog, menus, toasts, avatar and icons. A player chooses a partner from a table and not a combobox, since that shows their times. The round is a list of checkboxes and not a data_table, since its order is fixed, and a search or a page would hide pairs that are about to be sent. The page has no tabs, since each section has its own address, and no tooltips, since its hints have to be readable on a phone. The ladder and the ring are drawn by hand, as Stet has no part for either.

## Putting it online
Stet's pages are experimental.

For a hosting service, run `stet release --verify --target x86_64-linux-gnu` and then `stet deploy docker`, which adds a Dockerfile and out/backup. Ship everything in out/, and give it these settings. `stet doc DEPLOY BACKUPS` has the rest.
- HOST=0.0.0.0 serves other machines, and PORT is 8080 by default. HOSTS lists the names that people call it by, separated by commas, such as notes.example.com or a router's nas.lan or nas.fritz.box. The server refuses any other, apart from an address or a local name such as localhost.
- STET_BEHIND_PROXY=https says that a proxy in front of it handles TLS. With no proxy, as on a local network, set it to `none`. Passwords and cookies then travel unencrypted.
- DATA is the folder that it saves in, which has to be on a disk that lasts. After the first start, set DATA_THERE=1, so that it won't start empty if that disk is missing. Back it up with `out/backup --from FOLDER --to NEW_FOLDER`, and never with cp.
- Going back to an older release has limits. One from before introductions refuses to start once anyone has been introduced. So does one from before outcomes, once a later one has arranged or reminded an introduction, and one from before mail was kept in order, while any news is waiting to go. Its log says how to go back and lose them. One from before src/mail/ can't send this release's waiting introductions and reminders, which go when this one is back.
- ADMIN_EMAIL and ADMIN_PASSWORD add an admin. Use an address that's yours, since its mail can reset the password. If no admin can sign in, a new address adds another.
- SMTP is the mail relay's HOST:PORT, and SMTP_LOGIN is user:password@HOST if it needs a login. MAIL_FROM is the sender's address, and SITE_URL is where a mail's links lead.
