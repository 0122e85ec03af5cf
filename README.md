# An Artist for Each Plant

A botanical garden's matcher. Gardeners offer plants, with the weeks when each is expected in bud, flower and fruit, and illustrators enter the weeks they'll be visiting. Each illustrator sees which plants they could finish alone, which need a second artist, and who that could be. They claim as many stages as they have room for, get a plan of their weeks at their own pace, record their drawings and add pictures to the plate. The staff and a stage's own artist read its planned week on the plant's page and on Plants, and the journal keeps the week that it first had. When a gardener revises the dates, they see whose claims would be at risk or overbooked before they save, and those artists get a notice and an email.

## Starting it
    ADMIN_EMAIL=you@example.com ADMIN_PASSWORD=… stet run --watch

Open http://127.0.0.1:8081 and sign in with those, as the coordinator. Offer a plant, and invite gardeners and illustrators from People, in the account menu. Nobody can join without an invitation. `stet run` prints the mail that it would send, including an invitation's link. It needs Node 22.15 or later, and so do the tests.

NOTES.md has the rules, and who may see and do what. Any coordinator can demote or disable another.

A name that another account has is refused. That ignores the case of A to Z, the zero-width characters U+200B to U+200D, U+2060 and U+FEFF, white space at either end, and the kind and amount of it between words. Other look-alikes aren't caught, such as "Ann" with a Cyrillic A or a soft hyphen, or "Émile" and "émile".

## What's proved
`stet prove --thorough` proves these, for calls that don't panic. It trusts Stet's libraries to store rows and to say who is calling. The proofs are about what the server sends and saves. How the page shows that, what its buttons do and the wording of notices and journal entries are only tested.

An artist *can see* a stage if it's expected during one of their visits, this week or later. A stage is *within their reach* if it's undrawn, it's free or their own, and they can see it. Visits are whatever the artist has entered, and they can enter past ones.

**What the server says of each plant.** The list has every plant. Both there and for a single plant:
- An artist can finish it alone exactly when it has undrawn stages, and all of those are within their reach.
- It needs a second artist exactly when two things hold. The artist has drawn a stage or has one within reach, and some other undrawn stage is neither within their reach nor held by someone who can see it.
- A claim carries its artist's name. It's at risk exactly when it's undrawn and that artist can't see it.
- To its artist and the staff, a claim is overbooked exactly when it's undrawn, isn't at risk and has no week in that artist's plan. To anyone else it's simply claimed.
- To its artist and the staff, a stage's planned week is exactly the one that the plan now gives it, if any. Nobody else is sent it. Picking the earliest for "Next drawing", and sorting by it, are only tested.
- A stage that's open or at risk suggests exactly the artists who can see it, apart from whoever is asking.

**An artist's plan.** It's made from just their own pace, visits, undrawn claims and drawings of this week.
- It puts a stage only in a week when it's expected and they're here, and never in one that has passed.
- No week has more stages than their pace, and this week's drawings use up this week's room.
- No other plan that keeps to those limits places more of their claims.

Three things are only tested: which stage wins a tie, that a claim is accepted whenever there's room, and the page's "No room in your plan".

**Recording a drawing.** An artist can record their own undrawn stage for a week exactly when that week has begun, they were visiting, and it's no more than four weeks early. Early is measured from the stage's first expected week, now or when they claimed it, whichever is sooner. The daily limit on journal entries can still refuse it.

That the drawing is then saved with the chosen week is only tested. So is giving a first week to a claim from an earlier release, and no test sees the server do that as it starts.

**What no call to the server can do.** These are also checked at run time, on every change. They don't say that a fair request succeeds, which is only tested.

With claims and drawings, no call can:
- claim a stage for someone else, or one that the artist can't see;
- give a stage that has an artist to another one;
- save a new claim that has no week in its artist's plan, or that leaves another of their claims with no week when it had one;
- revise dates and also remove or alter a claim, a drawing or a picture;
- record someone else's drawing, or one for a week that the rule above forbids;
- change the first week that a claim was made with;
- let anyone but its artist or a coordinator undo a drawing or remove its picture, or anyone but those and the plant's gardener release a claim;
- leave a picture on an undrawn stage, put one on someone else's drawing, or save one whose type isn't an image's;
- add a picture that takes its artist past 1,000. Counting their pictures, and the words of the refusal, are only tested.

With notices, no call can do any of these without saving the artist a new, unread notice about that very plant and stage:
- move their undrawn stage. The notice is urgent if that newly puts the claim at risk;
- revise a plant's dates so that a claim of theirs, on any plant, is left with no week when it had one. The notice is urgent. That it's their only one about that claim is only tested;
- let someone else release their claim, take back their drawing or remove their picture. The notice is urgent.

Nor can a call save a note, or give up a stage, without an unread notice for the plant's gardener. While the gardener is disabled or off the staff, every enabled coordinator gets it instead. Whoever made the change needn't be told. That nobody else on the staff is told is only tested.

With plants and journals, no call can:
- let an illustrator change a plant, or anyone but its gardener or a coordinator edit its details or withdraw it;
- withdraw a plant that has a claim;
- let anyone but a coordinator hand a plant on, or hand it to anyone but enabled staff;
- hand a plant on without a journal entry, or without a notice for its new gardener if someone else did it;
- make or release a claim, or record or take back a drawing, without adding to that plant's journal. Which stages the entry names is only tested;
- remove someone else's picture without a journal entry that says so;
- change a journal entry, or remove one while its plant stays. An entry does show its author's current name;
- add a claim's entry without saving the week that the artist's plan then gives each stage in it;
- change an entry's weeks, give any to an older entry, remove them while the plant stays, or remove the entry and leave them. That each entry is shown with its own weeks is only tested.

With people, no call can:
- add a person to the list of names, unless staff do it. That there's no other way to get an account is only tested;
- give someone a name that another account has, apart from the coordinator that ADMIN_EMAIL adds. Which names count as the same is only tested, on every character and on generated names;
- enter someone else's visits, set or remove their pace, or change their notices;
- save a visit for someone who is on the staff by then.

**Mail.** Sending an urgent notice queues one letter, with its words, to its reader's address, unless their account is disabled. Delivering it is only tested.

**Long lists.** Each read of a journal, or of one kind of someone's notices, returns no more than a fixed number of rows. That the number is 50, that the rest can be reached and that they're counted correctly are only tested.

**A revision's preview.** For any dates, the preview works out the status that the server would give each of the plant's stages, overbooked included. A revision that succeeds saves the dates that were sent. The preview holds only until the week turns, or a claim, visit, pace or other plant changes. Its artists' names, and its list of the claims on other plants that would be overbooked, are only tested.

**Visits, paces and plans stay private.** An illustrator can learn which stages another artist can see. Beyond that, no query's answer to them depends on other people's visits or paces, or on the weeks saved with their journal entries. In a large garden, the stages that someone can see are enough to give away their visit's exact weeks, and watching them as the weeks pass can show when someone left. NOTES.md allows both.

**Notices stay private.** No query's answer to anyone, staff included, depends on other people's notices or on how many they have. The step that fetches one's own notices is only tested for this. A journal does show the events that send notices, though not whether those have been read.

Both privacy proofs cover the twelve queries in src/privacy.stet, refusals included. These are only tested for leaks: the staff's list of people, the line in which `garden.care` fetches the saved data, the route for pictures, and every call that changes something, with what it saves. Timing isn't checked.

The compiler also checks the lists in src/main.stet. They say which functions can look inside or save visits, paces, journal entries' weeks and notices, and which exports can ask whether someone else can see a stage.

## What's only tested
`stet test --thorough --scripts` tests the rest: what the screens show, that fair requests are accepted, that visits are saved as they were entered and cleared when someone leaves, that a pace is saved as it was entered, the limits on dates and uploads, other notices, whether a plant is shown as needing a gardener, a plate's credits, and accounts. Three rules are checked at run time: only staff can set someone else's name, an illustrator makes at most 500 journal entries a day, and their visits are cleared only if they've been disabled or have joined the staff.

It also tries races, stale screens, lost replies, crashes, piles of notes and a failing mail relay. It plays random seasons, with two plants and three artists who each have several visits, and compares the outlooks, statuses, plans, planned weeks, journals' weeks, room, suggestions, previews, notices and number of letters with a plain model. For three pairs of different visits, and one of different paces, it checks that another illustrator is sent the same replies. It checks the same of an illustrator, a gardener and a coordinator, on every route, when others have read their notices or not, and when they have one more or one fewer. A second model covers which of the staff get a plant's news as they come and go. A third fills the weeks in order, as NOTES.md describes, and is compared with the plan and with the room that's left in it. test/large_garden.py times the built server with 2,000 plants and an artist who has 300 claims. No test times the page in a browser, but scenes in Chromium check that Season has few elements and that its last rows can be reached, with 2,000 plants and with a smaller garden full of each status. Which changes stop a release, a take-back or a picture's removal on the page is tested by random presses from one artist, and by each run of three statuses that a claim can go through. An older claim, whose entry has no weeks, is tested only by calling the queries as its artist, since a scene can't save one.

## Finding your way
- share/ has weeks, seasons, the matching and the plan, for both the server and the page. Start at share/matching.stet and share/plan.stet.
- src/ is the server. state.stet has the saved data, rules/ what every change has to keep, and access.stet who may see and do what. brief.stet says what the brief's words mean, for the proofs.
- site/ is the page, which starts in site/src/app.stet.
- After changing a saved type, run `stet accept`. `stet release` writes a release to out/.

The page uses Stet's look, data tables, dialogs, menus, toasts, tooltips, uploads and zoomable pictures. It leaves out these:
- **range_slider and combobox, for weeks.** A slider with 157 steps is too fine to set, and a plain select shows the neighboring weeks and is better on a phone.
- **combobox, for a plant's new gardener.** A garden's staff fit in a plain select.
- **tabs, for the groups of matches.** Artists compare across the groups, and search them all at once.
- **data_table, for the timelines.** They're charts whose rows share an axis, with no columns to sort.
- **data_table, for a plan.** It's a list in the order of its weeks, which sorting or filtering would spoil.
- **calls.deciding_on, for a claim's buttons.** It stops a decision for any change, including a claim's becoming overbooked, the page's own upload and what releasing one stage does to another. site/src/claim_decisions.stet takes its place.

## Putting it online
Stet's pages are experimental, and `stet doc KNOWN.pages` lists their known bugs.

For a hosting service, run `stet release --verify --target x86_64-linux-gnu` and then `stet deploy docker`, which adds a Dockerfile and out/backup. Ship everything in out/, and give it these settings. `stet doc DEPLOY BACKUPS` has the rest.
- HOST=0.0.0.0 serves other machines, and PORT is 8080 by default. HOSTS lists the names that people call it by, separated by commas, such as notes.example.com or a router's nas.lan or nas.fritz.box. The server refuses any other, apart from an address or a local name such as localhost.
- STET_BEHIND_PROXY=https says that a proxy in front of it handles TLS. With no proxy, as on a local network, set it to `none`. Passwords and cookies then travel unencrypted.
- DATA is the folder that it saves in, which has to be on a disk that lasts. After the first start, set DATA_THERE=1, so that it won't start empty if that disk is missing. Back it up with `out/backup --from FOLDER --to NEW_FOLDER`, and never with cp. Do that before each upgrade, since an earlier release may refuse what a later one has saved.
- ADMIN_EMAIL and ADMIN_PASSWORD add a coordinator. Use an address that's yours, since its mail can reset the password. If no coordinator can sign in, a new address adds another.
- SMTP is the mail relay's HOST:PORT, and SMTP_LOGIN is user:password@HOST if it needs a login. MAIL_FROM is the sender's address, and SITE_URL is where a mail's links lead.
