# Reviews

## 2027-01-08, of a43db67

One small bug, and some gaps for the owner to decide on. I found no wrong band, rung or result, and no way to see or change what's someone else's.

### Bugs
1. **A pair that the coach unticked is ticked again after one of them changes their name.**
   - Input: ann, ben, cy and di are free and have no results. The coach, who isn't open to invitations, opens Introductions and unticks "ann with ben". Ann changes her name to "Beth Ann", which comes after "ben". Without leaving the screen, the coach chooses "Show the new round", and then sends it.
   - Right answer: the pair is still unticked, and only cy and di are introduced. NOTES.md says "A pair stays unticked until they leave the screen."
   - What it did: "ben with Beth Ann" was ticked, and the button said "Send 2 introductions". Both pairs were introduced, and Ben and Beth Ann each got a card.

### For the owner to decide
I saw each of these, and none is plainly against the rules.
- **An ordinary restart can lose reminders for good.** The relay takes the connection, but waits 10 seconds or more to say hello. The coach chooses "Remind", and a second later the server is stopped by SIGTERM and started again. Neither player is ever reminded, though none of the mail had gone, and an invitation's mail from the same moment arrives. The row says "Reminded", and a second try is refused. Nothing was lost with a relay that took 3 seconds. Two crashes during 484 reminders lost 7. May a hit be reminded again once its reminder has been given up?
- **A hit that its players disagree on waits for ever,** and its "Remind" mails nobody. The coach can't tell from the list that a round is over, which is what the ticket wanted it for. This is NOTES.md's open question.
- **An introduction lapses while its invitation awaits an answer.** Ann invites Ben on day 13, and he accepts on day 14. The coach sees "Lapsed", so that hit gets no outcome and no "Remind".
- **"Booked for" stays after a player has left.** Ann and Ben book March 3, and Ben is disabled. Ann sees "They've left the club", but the coach sees "ann with ben (left)" and "Booked for Mar 3, 2027".
- **"It's your turn" can be mailed to someone who has answered.** The relay is down, Ann gives her impression, and Ben gives his a minute later. When the relay is back, Ben gets "ann has sealed their impression, so it's your turn." The coach's reminder is dropped in that case.
- **A name can pass for another.** Beside Ben, a player could choose "Bеn" with a Cyrillic е, "Ｂｅｎ" or "Ben (left)". "Head-coach", "10.0.0.1" and "evil。com" were allowed too, and names go into the club's mail. Anyone with an email address can join and do that.
- **A pair can answer again by giving another time.** Two who disagreed on a hit from 7 hours ago entered one for now, and its result counts.
- **Setting the clock back reopens a lapsed introduction.** Just after 14 days, an hour was enough to bring back both cards and "Open".
- **Searching the introductions for "Reminded" finds nothing,** though a row shows that word.

### What I tried
- **Strangers and races,** on the built server: a visitor and a third player on the coach's calls and on others' hits, 16 reminders at once, answering while the partner calls off, crossed invitations, and three introductions of one player at once. Also odd names and dates, joining with an invited address, and ADMIN_EMAIL set to a player's.
- **A club of 1,000,** with 3,990 results in use, upsets, and older hits answered later. The bands, flags, order of rungs, a sample of the suggestions and the round's 484 pairs matched a model of my own. The ladder was the slowest screen that I timed, at 0.1 s. I then reminded every pair across five restarts, and nobody got two.
- **A failing relay:** down, silent, hanging up, refusing at each step, and losing its last reply. Each reminder arrived once, also after a simulated outage of 71 hours.
- **Old data:** a club saved by the build from before outcomes, with declined, called-off and backdated hits. Its outcomes were right, and the old build then refused the data, as README.md says.
- **The page:** two players on one device, a hit called off beside a half-chosen answer, introducing by hand, a change of daylight saving, Hebrew names, the longest note on a phone, and random steps on five screens.
