# Reviews

## 2027-01-08, of a43db67

One small bug, and some gaps for the owner to decide on. I found no wrong band, rung or result, and no way to see or change what's someone else's.

### Bugs
1. **A pair that the coach unticked is ticked again after one of them changes their name.**
   - Input: ann, ben, cy and di are free and have no results. The coach, who isn't open to invitations, opens Introductions and unticks "ann with ben". Ann changes her name to "Beth Ann", which comes after "ben". Without leaving the screen, the coach chooses "Show the new round", and then sends it.
   - Right answer: the pair is still unticked, and only cy and di are introduced. NOTES.md says "A pair stays unticked until they leave the screen."
   - What it did: "ben with Beth Ann" was ticked, and the button said "Send 2 introductions". Both pairs were introduced, and Ben and Beth Ann each got a card.

### For the owner to decide
I saw each of these, and none is plainly against the rules.
- **An ordinary restart can lose reminders for good.** The relay takes the connection, but waits 10 seconds or more to say hello. The coach chooses "Remind", and a second later the server is stopped by SIGTERM and started again. Neither player is ever reminded, though none of the mail had gone, and an invitation's mail from the same moment arrives. The row says "Reminded", and a second try is refused. Nothing was lost with a relay that took 3 seconds. Two crashes during 484 reminders lost 7. May a hit be reminded again once its reminder has been given up?
- **A hit that its players disagree on waits for ever,** and its "Remind" mails nobody. The coach can't tell from the list that a round is over, which is what the ticket wanted it for. This is NOTES.md's open question.
- **An introduction lapses while its invitation awaits an answer.** Ann invites Ben on day 13, and he accepts on day 14. The coach sees "Lapsed", so that hit gets no outcome and no "Remind".
- **"Booked for" stays after a player has left.** Ann and Ben book March 3, and Ben is disabled. Ann sees "They've left the club", but the coach sees "ann with ben (left)" and "Booked for Mar 3, 2027".
- **"It's your turn" can be mailed to someone who has answered.** The relay is down, Ann gives her impression, and Ben gives his a minute later. When the relay is back, Ben gets "ann has sealed their impression, so it's your turn." The coach's reminder is dropped in that case.
- **A name can pass for another.** Beside Ben, a player could choose "Bеn" with a Cyrillic е, "Ｂｅｎ" or "Ben (left)". "Head-coach", "10.0.0.1" and "evil。com" were allowed too, and names go into the club's mail. Anyone with an email address can join and do that.
- **A pair can answer again by giving another time.** Two who disagreed on a hit from 7 hours ago entered one for now, and its result counts.
- **Setting the clock back reopens a lapsed introduction.** Just after 14 days, an hour was enough to bring back both cards and "Open".
- **Searching the introductions for "Reminded" finds nothing,** though a row shows that word.

### What I tried
- **Strangers and races,** on the built server: a visitor and a third player on the coach's calls and on others' hits, 16 reminders at once, answering while the partner calls off, crossed invitations, and three introductions of one player at once. Also odd names and dates, joining with an invited address, and ADMIN_EMAIL set to a player's.
- **A club of 1,000,** with 3,990 results in use, upsets, and older hits answered later. The bands, flags, order of rungs, a sample of the suggestions and the round's 484 pairs matched a model of my own. The ladder was the slowest screen that I timed, at 0.1 s. I then reminded every pair across five restarts, and nobody got two.
- **A failing relay:** down, silent, hanging up, refusing at each step, and losing its last reply. Each reminder arrived once, also after a simulated outage of 71 hours.
- **Old data:** a club saved by the build from before outcomes, with declined, called-off and backdated hits. Its outcomes were right, and the old build then refused the data, as README.md says.
- **The page:** two players on one device, a hit called off beside a half-chosen answer, introducing by hand, a change of daylight saving, Hebrew names, the longest note on a phone, and random steps on five screens.

## 2027-01-08, of 5bb196b

A second look, at what the review above left: accounts, the order of mail, the data folder, the oldest saved data, and the coach's other screens. I found one small bug, and some more gaps for the owner to decide on.

### Bugs
1. **After the mail relay has been down, a player's last mail can say that a hit is confirmed when it's been called off.**
   - Input: Ann invites Ben for tomorrow. The relay answers "421" for two minutes, and Ben accepts as that begins. Two seconds after it's back, he calls the hit off.
   - Right answer: the last that Ann hears is that it's off. NOTES.md has her mailed about both, and keeps a hit that has fallen through on her screen, so she isn't meant to turn up to one. The mails don't say which hit or when, so their order is all that she has to go by.
   - What it did: Ann got "ben has called off a hit with you", and 13 seconds later "Your hit is confirmed: ben has confirmed your hit", which also had the later Date. With six more pairs and an outage of 65 seconds, all six were out of order, by up to 50 seconds. The server had the hit as called off, so following the link would tell her.

### For the owner to decide
I saw each of these, and none is plainly against the rules.
- **A nuisance can fill someone's home screen, and disabling them doesn't clear it.** One player invited Ann and withdrew, 20 times on each of two days, and was then disabled. She got 80 mails, and her one real hit was the 41st card under "Coming up". She can't dismiss the cards, which stay until their time, up to 90 days ahead. She can only stop new ones by refusing everyone's invitations. Anyone with an email address can join and do this.
- **Nobody tells Ann that tomorrow's hit is off when Ben is disabled.** Her card says "They've left the club", but she gets no mail, as NOTES.md says.
- **Sending an invitation again can take away its role.** An admin invites Bo as a coach. His row's menu can't send it again, so they use "Add someone" with the same address, where the role starts as "player". Bo becomes a player, with no warning.
- **A few odd results can leave a large club with no ladder.** I gave 1,000 players 25 true levels and 17,419 results, and drew one result in 50 at random. No band was ranked, and one had 640 players. That follows from SPEC.md, but the coach can only set results aside one at a time.
- **Long lists bury what follows them.** In that club, the home screen names all 639 bandmates above "Try next", and is 12,000 pixels high. Introductions lists the whole round above "Sent so far", and is 23,000.
- **README.md's case of old data with the clock set back is real.** An introduction that was arranged by accepting a lapsed invitation had no outcome, and then followed the pair's next hit. I tried this in a test, by removing its saved hit, and not with the old build.

### What I tried
- **Accounts,** on the built server and in scenes: joining with a member's address, a disabled one, an expired invitation or someone else's code, and odd addresses. Also a reset link after being disabled, a coach inviting over an admin's invitation, two admins demoting each other at once 30 times, one idempotency key from two users, and ADMIN_EMAIL set to an invited or disabled address.
- **Bad mail among good:** a round of 20 pairs and their reminders, with 7 addresses refused for now or for good. The other 33 got theirs at once.
- **The data folder:** each file removed, the journal cut short or overwritten in the middle, the folder missing, linked or replaced while in use, and a second server on it. Each time it kept every result, or refused with the reason.
- **Data from the first release** (f73b47e), with namesakes, names that are now refused, close hits, a sealed impression and queued mail. Its hits, results and rungs were the same under today's build, and a page that was left open kept working.
- **The page:** a profile saved from two tabs or with lost replies, a session that ends over a half-typed invitation, being demoted or disabled with a screen open, a loop that changes while "Set aside" is being confirmed, searching and sorting Results and History, a ring of 20, and nine windows of one browser.
- **The club of 1,000 in Chromium.** Each of the six screens that I timed was drawn in about half a second or less, and 200 players' bands at once took 0.2 s.
- **Not tried:** the Dockerfile and out/backup, since `stet deploy docker` needs tools that aren't installed here. `stet release` passed, but couldn't verify, for the same reason.
