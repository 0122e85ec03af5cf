# An Artist for Each Plant

A botanical garden's matcher. Gardeners offer plants, with the weeks when each is expected in bud, flower and fruit, and illustrators enter the weeks they'll be visiting. Each illustrator sees which plants they could finish alone, which need a second artist, and who that could be. They claim as many stages as they have room for, get a plan of their weeks at their own pace, record their drawings and add pictures to the plate. The staff and a stage's own artist read its planned week on the plant's page and on Plants, and the journal keeps the week that it first had. When a gardener revises the dates, they see whose claims would be at risk or overbooked before they save, and those artists get a notice and an email.

## Starting it
    ADMIN_EMAIL=you@example.com ADMIN_PASSWORD=… stet run --watch

Open http://127.0.0.1:8081 and sign in with those, as the coordinator. Offer a plant, and invite gardeners and illustrators from People, in the account menu. Nobody can join without an invitation. `stet run` prints the mail that it would send, including an invitation's link. It needs Node 22.15 or later, and so do the tests.

NOTES.md has the rules, the open questions, and who may see and do what. Any coordinator can demote or disable another.

A name that another account has is refused, ignoring the case of A to Z and spaces at either end. Names that only look alike aren't caught, such as "Ann" with a Cyrillic A, or "Émile" and "émile".

## What's proved
`stet prove --thorough` proves these, for calls that don't panic. It takes the word of Stet's libraries that they store rows, and say who is calling, as they should. Here an artist *can see* a stage if it shares a week, from the clock's current one on, with one of their own saved visits.

**What the server says of each plant.** The list has every plant, and both there and for a single plant:
- It's finishable alone exactly when it has undrawn stages, and each is within the artist's reach: it's free or their own, and they can see it.
- It needs a second artist exactly when they've drawn one stage or have one within reach, and an undrawn one is neither within their reach nor held by someone who can see it.
- A claim is at risk exactly when it's undrawn and its own artist can't see it, and it carries that artist's name.
- A claim is overbooked exactly when it's undrawn, isn't at risk and has no week in its artist's plan, and it's that artist or the staff who are asking.
- A stage has a planned week exactly when its artist's plan now gives it one, and it's that artist or the staff who are asking. It's that very week. So it hasn't passed, the stage is undrawn and expected then, and the artist is here. How the page shows it, and picks and sorts by the earliest for "Next drawing", is only tested.
- The artists suggested for a stage that's open or at risk are exactly the others who can see it.

**An artist's plan.** It's made from just their own saved pace, visits, undrawn claims and drawings of this week.
- It puts a stage only in a week, from this one on, when it's expected and they're here.
- No week has more than their pace, less this week's drawings.
- No other plan that keeps to those limits places more of their claims.

Which stage wins a tie is only tested, and so is how the page shows the plan. So is "No room in your plan", which share/room.stet works out by a quicker method than the server's, and that a claim is accepted whenever there's room.

**Recording a drawing.** An artist's own undrawn stage is accepted for a week exactly when that week has begun, they were visiting, and it's at most four weeks before the stage's first, as that is now or as it was when they claimed. The daily limit on journal entries can still refuse it. Which weeks the page offers is only tested, and so is filling in the first week of a claim from an earlier release. No test sees main.stet do that as it starts, since a scene can't save such a claim.

**What no call to the server can do.** These are also checked at run time, on every change.
- add anyone to the list of people's names, as each new account is, unless staff do it;
- give someone a name that another account has, apart from the coordinator that ADMIN_EMAIL adds;
- give a stage that has an artist to another one;
- revise dates and also remove or alter a claim, a drawing or a picture;
- move an artist's undrawn stage, release someone else's claim, take back someone else's drawing or remove their picture, without saving that artist a new, unread notice about that very plant and stage. It has to be urgent, except for a move that doesn't newly put the claim at risk. Its wording is only tested;
- save a note or give up a stage without an unread notice about that plant for its gardener or, while they're disabled or off the staff, for every enabled coordinator, apart from whoever did it. That nobody else on the staff gets one is only tested;
- claim a stage for someone else, or one that the artist can't see;
- save a new claim that has no week in its artist's plan, or that leaves none for a claim of theirs that had one;
- revise a plant's dates so that one of its artists has a claim, on any plant, that had a week and now has none, without saving them a new, unread, urgent notice about that very plant and stage. That it's their only notice about it, and says which plant moved, is only tested;
- set or remove someone else's pace;
- record someone else's drawing, or one for a week that hasn't begun or in which they weren't visiting;
- record a drawing more than four weeks early, or change the first week that a claim was made with;
- let anyone but its artist or a coordinator undo a drawing or remove its picture, or anyone but those and the plant's gardener release a claim;
- leave a picture on an undrawn stage, put one on someone else's drawing, or save one whose type isn't an image's;
- let an illustrator change a plant, or anyone but its gardener or a coordinator edit its details or withdraw it;
- let anyone but a coordinator hand a plant on, or hand it to anyone but enabled staff, or without a journal entry and a notice for its new gardener, unless that's who did it;
- withdraw a plant that has a claim, rewrite a journal, enter someone else's visits or change their notices;
- make or release a claim, or record or take back a drawing, without adding to that plant's journal. What the entry says is only tested;
- add a journal entry for a claim without saving, for each stage that it names, the week that the artist's plan then gives it;
- change an entry's weeks, give any to an older entry, remove them while the plant stays, or remove the entry and leave them. That the journal shows each entry with its own weeks is only tested;
- remove someone else's picture without a journal entry which says that they removed that stage's;
- save a visit for someone who is on the staff by then.

**Mail.** Sending an urgent notice queues one letter, with its words, to its reader's address, unless their account is disabled. Delivering it is only tested.

**Long lists.** Each read of a journal, or of one kind of someone's notices, returns at most 50 rows. That the rest can be reached, and that they're counted correctly, is only tested.

**A revision's preview.** For any dates, share/preview.stet gives each of the plant's stages the status that the server would, overbooked included, and a revision that succeeds saves the dates that were sent. That supposes that no claim, visit, pace or other plant changes meanwhile, and that the week doesn't turn. Its list of the claims on other plants that would be overbooked is only tested, as are how the page calls it, the names that it shows and its wording.

**Visits, paces and plans stay private.** Changing other people's visits or paces, or the weeks that were saved with their journal entries, makes no difference to a reply or a refusal that an illustrator gets, as long as the same artists can see the same stages. Who can see a stage does itself say something as the weeks pass, which NOTES.md allows.

**Notices stay private.** Changing other people's notices, or how many they have, makes no difference to a reply or a refusal that anyone gets, staff included. That the list of one's own is fetched without regard to anyone else's is only tested. A journal does show the events that send notices, though not whether those have been read.

Both cover the twelve queries in src/privacy.stet, which today are all but the staff's list of people. That list, the line in which `garden.care` fetches the State, mutations, what they save, and the route for pictures are only tested for leaks, and timing isn't checked.

The compiler checks the lists in src/main.stet: which functions can look inside saved visits, paces, journal entries' weeks and notices, which exports can ask whether someone else can see a stage, and which functions can write such a private row.

## What's only tested
`stet test --thorough --scripts` tests the rest: what the screens show, that fair requests are accepted, that visits are saved as they were entered and cleared when someone leaves, that a pace is saved as it was entered, the limits on dates and uploads, other notices, whether a plant is shown as needing a gardener, a plate's credits, and accounts. Three rules are checked at run time: only staff can set someone else's name, an illustrator makes at most 500 journal entries a day, and their visits are cleared only if they've been disabled or have joined the staff.

It also tries races, stale screens, lost replies, crashes, piles of notes and a failing mail relay. It plays random seasons, with two plants and three artists who each have several visits, and compares the outlooks, statuses, plans, planned weeks, journals' weeks, room, suggestions, previews, notices and number of letters with a plain model. For three pairs of different visits, and one of different paces, it checks that another illustrator is sent the same replies. It checks the same of an illustrator, a gardener and a coordinator, on every route, when others have read their notices or not, and when they have one more or one fewer. A second model covers which of the staff get a plant's news as they come and go. A third fills the weeks in order, as NOTES.md describes, and is compared with the plan and with the room that's left in it. test/large_garden.py times the built server with 2,000 plants and an artist who has 300 claims. No test times the page in a browser. An older claim, whose entry has no weeks, is tested only by calling the queries as its artist, since a scene can't save one.

## Finding your way
- share/ has weeks, seasons, the matching and the plan, for both the server and the page. Start at share/matching.stet and share/plan.stet.
- src/ is the server. state.stet has the saved data, rules.stet what every change has to keep, and access.stet who may see and do what. brief.stet says what the brief's words mean, for the proofs.
- site/ is the page, which starts in site/src/app.stet.
- After changing a saved type, run `stet accept`. `stet release` writes a release to out/.

The page uses Stet's look, data tables, dialogs, menus, toasts, tooltips, uploads and zoomable pictures. It leaves out these:
- **range_slider and combobox, for weeks.** A slider with 157 steps is too fine to set, and a plain select shows the neighboring weeks and is better on a phone.
- **combobox, for a plant's new gardener.** A garden's staff fit in a plain select.
- **tabs, for the groups of matches.** Artists compare across the groups, and search them all at once.
- **data_table, for the timelines.** They're charts whose rows share an axis, with no columns to sort.
- **data_table, for a plan.** It's a list in the order of its weeks, which sorting or filtering would spoil.

## Putting it online
Stet's pages are experimental, and `stet doc KNOWN.pages` lists their known bugs.

For a hosting service, run `stet release --verify --target x86_64-linux-gnu` and then `stet deploy docker`, which adds a Dockerfile and out/backup. Ship everything in out/, and give it these settings. `stet doc DEPLOY BACKUPS` has the rest.
- HOST=0.0.0.0 serves other machines, and PORT is 8080 by default. HOSTS lists the names that people call it by, separated by commas, such as notes.example.com or a router's nas.lan or nas.fritz.box. The server refuses any other, apart from an address or a local name such as localhost.
- STET_BEHIND_PROXY=https says that a proxy in front of it handles TLS. With no proxy, as on a local network, set it to `none`. Passwords and cookies then travel unencrypted.
- DATA is the folder that it saves in, which has to be on a disk that lasts. After the first start, set DATA_THERE=1, so that it won't start empty if that disk is missing. Back it up with `out/backup --from FOLDER --to NEW_FOLDER`, and never with cp. Do that before each upgrade, since an earlier release may refuse what a later one has saved.
- ADMIN_EMAIL and ADMIN_PASSWORD add a coordinator. Use an address that's yours, since its mail can reset the password. If no coordinator can sign in, a new address adds another.
- SMTP is the mail relay's HOST:PORT, and SMTP_LOGIN is user:password@HOST if it needs a login. MAIL_FROM is the sender's address, and SITE_URL is where a mail's links lead.
