# An Even Game

A partner finder for a tennis club, in which nobody rates their own level. Players invite each other to a hit, and afterward each says in secret whether the other was stronger, weaker or about even. Even games that both agree on join players into bands, and each player is shown whom in their band they haven't tried. The coach sees the bands as a ladder. Where results go round in a loop, the app draws it, and the coach can set an old one aside.

NOTES.md has the rules, and the questions that the brief leaves open.

## Starting it
    ADMIN_EMAIL=you@example.com ADMIN_PASSWORD=a-long-password stet run

Open http://127.0.0.1:8080, and sign in with those to be the head coach. Players create their own accounts, with a code that's mailed to them. Until mail is set up, the server prints it instead. The server also starts with no settings, but then has no coach. An admin makes other coaches on the People screen, and any admin can demote or disable another.

To try it without waiting for a hit, choose "We've already played" when you invite someone.

    stet prove --thorough             # proves the claims
    stet test --thorough --scripts    # runs the tests, which need Node 22.15 or later, and Python
    stet accept                       # records the saved types, after they change

## What's proved
Of every mutation (src/state.stet and src/rules.stet), and also checked as each change is saved:
- Nobody invites in another's name. Only the guest accepts or declines, only the host withdraws, and only a player who hasn't given their impression calls a hit off. Its players, time and place never change.
- A player gives only their own impression, of an accepted hit of theirs that has begun, and it's final.
- A hit has a result exactly when both impressions agree, and the result says what they said.
- Only a coach sets a result aside or restores it. It's only set aside if it's on a contradiction that the app found. Finding those is only tested.

Of what's shown (src/access.stet and src/hits.stet):
- No query can read an impression of a hit for someone who hasn't given their own.
- Until you've given yours, your list of hits is the same whatever your partner said.

Of each step from results to the ladder (src/result.stet and src/ranking/):
- A pair's latest result is used unless it's set aside, and an earlier one never is.
- Two players share a band exactly when a chain of even results joins them.
- A player is left unranked exactly when they're in a loop. If some levels would fit all of the results, nobody is.
- Even players share a rung. A ranked player is above every ranked player whom the results say is weaker, even by way of others.

The proofs cover calls that return, and take the store's word for what it saves.

## What's only tested
- That those steps are put together rightly, and end. src/ladder_model.tests compares the whole ladder with a plain model.
- The suggestions, the contradictions that the coach is shown, and which result "would end the loop".
- That a player can't see the ladder or others' hits, and that no other reply hints at a sealed impression.
- That what's allowed succeeds, and that refusals are explained, including with two people at once, a lost reply and a crash.
- Deadlines, limits, mail, accounts and everything on the page.
- Size. test/large_club.py runs 200 players and 1,600 hits through the built server.

## Finding your way
- src/ is the server. Begin at state.stet, for the data, and access.stet, for who may see and do what. routes.stet lists the files that the page calls.
- src/ranking/ works out bands, loops and rungs, as pure functions. None of that is saved.
- site/src/ is the page, which starts in app.stet. share/ has the types that both sides use.

The page uses Stet's look, data_table, dialog, menus, toasts, avatar and icons. It leaves out combobox, since a partner is chosen from a table that shows their times, and tabs, since each section has its own address. It has no tooltips, since its hints have to be readable on a phone. The ladder and the ring are drawn by hand, as Stet has no part for either.

## Putting it online
Stet's pages are experimental.

For a hosting service, run `stet release --verify --target x86_64-linux-gnu` and then `stet deploy docker`, which adds a Dockerfile and out/backup. Ship everything in out/, and give it these settings. `stet doc DEPLOY BACKUPS` has the rest.
- HOST=0.0.0.0 serves other machines, and PORT is 8080 by default. HOSTS lists the names that people call it by, separated by commas, such as notes.example.com or a router's nas.lan or nas.fritz.box. The server refuses any other, apart from an address or a local name such as localhost.
- STET_BEHIND_PROXY=https says that a proxy in front of it handles TLS. With no proxy, as on a local network, set it to `none`. Passwords and cookies then travel unencrypted.
- DATA is the folder that it saves in, which has to be on a disk that lasts. After the first start, set DATA_THERE=1, so that it won't start empty if that disk is missing. Back it up with `out/backup --from FOLDER --to NEW_FOLDER`, and never with cp.
- ADMIN_EMAIL and ADMIN_PASSWORD add an admin. Use an address that's yours, since its mail can reset the password. If no admin can sign in, a new address adds another.
- SMTP is the mail relay's HOST:PORT, and SMTP_LOGIN is user:password@HOST if it needs a login. MAIL_FROM is the sender's address, and SITE_URL is where a mail's links lead.
