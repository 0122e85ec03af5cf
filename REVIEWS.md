# Reviews

## 8 January 2027, of commit 52361ec
Two bugs, both in the page. I found no lost data, no panic, and no wrong match, status or plan. Week 0 is this week.

### Bugs, worst first
**1. Season is slow in a large garden, once stages have passed.**
- **Input.** Offer 2,000 plants, each with its bud in weeks *n* to *n*+2, its flower in *n*+3 to *n*+6 and its fruit in *n*+14 to *n*+20, for a random *n* from 1 to 39. One artist claims 300 stages. Move the other plants' dates 30 weeks earlier, as if that time had gone by, so that 2,838 stages have passed with no artist. Open Season as a gardener, in Chromium.
- **Right answer.** NOTES.md says that Season has to stay quick with 2,000 plants and an artist who has 300 claims, and that it draws only the rows near those in view. With 6,000 stages and 300 claims, most stages will pass undrawn.
- **What it did.** It drew all 2,838 rows of "Waiting for new dates", which made 100,000 elements, and took 4 to 6 s on each opening. With the processor slowed four times, as for a phone, it took 20 to 23 s, while Plants took 1.9 s. Season took 0.3 to 0.5 s before any stage had passed, and 1.9 s after 15 weeks. It's the staff's first screen.

**2. The page refuses to release a claim because it has become overbooked.**
- **Input.** Gus offers a rose whose bud and flower are both in week 0 alone. Ann visits in week 0, and claims both. Gus opens the rose's page. Ann sets her pace to 1, and his page soon shows the flower as "Overbooked". He presses its Release button, and confirms.
- **Right answer.** The claim is released. NOTES.md says that a release isn't refused "for a claim that has become overbooked".
- **What it did.** It said "That wasn't saved, because this has changed since you opened it", and the claim stayed. A second try worked. The same happens if the question is already open, and if a revision overbooks the claim.

### For the owner to decide
README.md or NOTES.md allows each of these, or leaves it open. I tried them all.
- **One illustrator can pass for another.** Beside "Ann Lee", Bo could take the name "Ann Lee" with two spaces in the middle, and the journal then showed their notes under the very same name. That takes no special keyboard. "Ann" with a no-break or zero-width space after it is accepted beside "Ann" too.
- **Another illustrator can tell when an artist has left.** Ann visits in week 0 alone, and claims a bud of weeks 0–1. Bo sees it turn "At risk" as week 1 begins.
- **A picture gives away its file's name, as well as what's inside it.** Another illustrator was sent the exact bytes, and the name "Ann at 12 Home St.png". The upload button warns of a saved location, but doesn't mention the name.
- **Disabling an artist by mistake can't be undone.** After being enabled again they have no visits, and must enter them all anew.
- **A drawing that's over a year old can't be recorded from the page.** After 53 weeks the artist's only button is Release, though the server still accepts that week.

### What I tried, and found sound
- 1,300 random steps on the built server, against a model written from NOTES.md: statuses, planned weeks for each kind of reader, journals' weeks, room and urgent notices.
- Strangers and illustrators on the staff's calls, invitations over other people's accounts, and weeks at and past each limit.
- Eight claims at once for one plant, two gardeners revising one plant, and a restart after `kill -9`.
- A relay that refuses one artist's 24 letters, which didn't hold up another's, and plant names with line breaks, a NUL and emoji.
- Pictures that were empty, not images, just under 8 MB and just over.
- In Chromium: double clicks, a release of a claim that had just been rescued, the preview, the search on Plants, and a tablet's width. With 2,000 plants, the other screens that I timed opened within a second, as did Matches and Plants with 60 more artists.

I didn't try upgrading older data, a damaged data folder, or the limit of 1,000 pictures.

## 8 January 2027, of commit 9fa81fc
A second look at the same code, where the first didn't go. Two small bugs, both about pictures. I found no lost data and no panic. The two bugs above haven't been mended.

### Bugs, worst first
**1. An artist's own upload is taken for someone else's change, and her next action is refused.**
- **Input.** In Chromium, Ann opens a plant whose bud she has claimed. She records the drawing, adds a picture, and sees it appear. She realizes that it's the wrong stage, presses "Take back", and confirms. Nobody else is using the app.
- **Right answer.** The drawing is taken back. Rule 7 of NOTES.md lets her do that, her screen is up to date, and the only change was her own.
- **What it did.** It said "That wasn't saved, because this has changed since you opened it", and the bud stayed drawn. A second try worked, and so does the first if she has added no picture. "Remove picture" is refused in the same way, if she opens a page that has a picture, removes it, adds another and removes that.

**2. An artist who reaches her 1,000 pictures is told that the site is full, and to wait.**
- **Input.** Ann has 1,000 pictures, of under 100 bytes each. She adds one to another of her drawings, from the plant's page.
- **Right answer.** A refusal which says that she has reached her own limit, the one in NOTES.md. At her other limit, of 1 GB, the server answers "You don't have enough storage left for that."
- **What it did.** It showed the file as being sent, and then said "This site has no room to save that. Please try again later.", with a "Try again" button. The site had room, and waiting can't help. It was accepted once one of her pictures had gone.

### For the owner to decide
README.md or NOTES.md allows each of these, or leaves it open. I tried them all.
- **In a large garden, another illustrator can work out someone's coming visit to the week.** NOTES.md says "roughly". With 2,000 plants, Ann crossed off the weeks of every open stage that didn't suggest Bo. That left weeks 3 to 12, which was exactly his visit.
- **Plates downloads whole scans for its thumbnails.** With 30 plates whose pictures were 4 MB each, opening it fetched 119 MB, or 71 MB at a phone's width, where each is 93 pixels wide.
- **Plates is slow when it's long.** With 2,000 finished plates and no pictures, it drew 158,000 elements and took 3 to 4.5 s, or 15 s with the processor slowed four times. It isn't among the screens that NOTES.md says have to stay quick.
- **A gardener can enable an illustrator whom a coordinator has disabled,** and they can then sign in. NOTES.md says only that a gardener invites and disables them.
- **Nobody on the staff is told that an invitation couldn't be mailed.** Inviting é@example.com succeeded, but the relay couldn't take that address. The mail was given up after one try, and only the server's log said so.
- **Reloading "Offer a plant" empties the form.** The page quotes the text that was typed, but the six chosen weeks are gone.

### What I tried, and found sound
- Upgrading data that was saved by builds of 639506d, bc0cdaa and a426601. Plants, claims, drawings, journals, notices, visits, accounts, sessions and an open invitation all survived, as did a picture from the oldest. An older claim kept its earliest week through a revision.
- A data folder whose log was cut short, altered or missing, where the server refused to start and said why. A picture that was missing or cut short got an error, and the rest were served.
- Both limits on pictures, replacing one at the limit, and 1,100 replacements and 1,100 refused files, which used up no allowance.
- In Chromium, an upload that fails or goes offline after the artist has moved to another screen.
- Two coordinators demoting each other at once, 30 times, and ADMIN_EMAIL naming an illustrator, a gardener, an invited account or a disabled one.
- Invitations while the relay was down or deferring, and an urgent letter queued while SITE_URL was missing. All arrived after restarts.
- Two gardeners on one revision form, Cancel and Back in forms, a note written from a journal's earlier page, and double clicks on Matches and Notices as their rows move.
- Scrolling to all 2,000 rows of Matches and Season at a phone's width, and keeping one's place on Matches through a colleague's save and Back. At that width the other screens fit, apart from a plant's page whose text had words of 80 letters or more.

I couldn't try out/backup, since `stet deploy docker` doesn't run on this machine.
