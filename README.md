# An Artist for Each Plant

This web app helps a botanical garden get its plants drawn. A botanical plate shows one plant in bud, in flower and in fruit, each drawn from life, and a visiting illustrator is seldom there for all three.

Gardeners offer plants, with the weeks when each stage is expected, and illustrators enter the weeks of their visits. Each illustrator then sees which plants they could finish alone, and which need a second artist. They claim stages, get a week-by-week plan at their own pace, and record their drawings. When a plant runs early or late, a gardener revises its dates, and the app shows whose claims that would harm and tells those artists.

An artist *can see* a stage if it's expected during one of their visits, this week or later. An undrawn claim is *at risk* if its artist can't see it. It's *overbooked* if they can, but their plan has no week for it.

## Try it
You need Stet, and Node 22.15 or later. Start the server from this folder. It saves its data in data/, and prints its mail instead of sending it.

    ADMIN_EMAIL=you@example.com ADMIN_PASSWORD=grow-and-draw stet run

1. Once it prints `ready 8080`, open http://127.0.0.1:8080 and sign in as `you@example.com`, with the password `grow-and-draw`. You're the coordinator, who can do all that a gardener can.
2. Press **Offer a plant**. Enter `Rosa canina` as its botanical name and `Hedge` as where it grows, leave all three stages in this week, and press **Offer this plant**.
3. Choose **People** from the account menu, at the top right. Enter `Ann` and `ann@example.com`, and press **Invite**. The server prints her invitation, with a link.
4. Open that link in a private window, to be Ann. Set the password `pencil-and-ink`, press **Sign in with it**, and sign in as `ann@example.com`.
5. As Ann, open **My visits** and press **Add visit**, which enters this week. **Matches** now lists the rose under "You could finish alone". Press **Claim all three**.
6. As the coordinator, open the rose from **Season**, and press **Revise dates** and then **A week later**. The preview says "Ann's claim on the bud would be at risk.", and the same of the flower and the fruit. Press **Save dates**.

Season now lists three claims at risk. They're still Ann's. She has a notice about each, under the bell, and the server has printed her three emails.

NOTES.md has the app's rules, and says who may see and do what.

## What's proved
`stet prove --thorough` proves the following about what the server sends and saves, for calls that don't panic. It trusts Stet's libraries to store rows and to say who is calling.

- **Matches are right.** An artist is told that they could finish a plant alone exactly when it has undrawn stages, and they can see each of those, and nobody else has claimed any. Which plants need a second artist, who is suggested, which claims are at risk or overbooked, and each stage's planned week are exact too.
- **Plans are as full as they can be.** A plan puts a stage only in a coming or current week when it's expected and the artist is here, and never exceeds their pace. No other such plan places more of their claims.
- **Claims are safe.** Artists claim only for themselves, only what they can see, and never so as to overbook themselves. No call gives a claimed stage to another artist, or withdraws its plant. A revision never removes or alters a claim, a drawing or a picture.
- **Drawings are from life.** Only its artist records a drawing, for a week that has begun, in which they were visiting, and which is at most four weeks early.
- **Only the right people change things.** Only its artist, the plant's gardener or a coordinator releases a claim, and only its artist or a coordinator undoes a drawing or removes its picture. Only staff change plants, and nobody enters another's visits or pace.
- **Artists are told.** An artist gets a notice about that very plant and stage if a revision moves their undrawn stage or takes away a claim's week, or if someone else releases their claim, takes back their drawing or removes their picture. Each urgent notice queues an email, unless their account is disabled.
- **The preview is true.** For any dates, it works out the status that the server would give each of that plant's stages, so long as nothing else changes first.
- **Journals last.** Each claim, release, drawing and take-back adds an entry. None is changed, or removed while its plant stays.
- **Visits, plans and notices are private.** In the twelve queries in src/privacy.stet, an illustrator learns nothing of another's visits, pace or planned weeks beyond which stages they can see, though in a large garden that can give away a visit's exact weeks. Nobody learns of another's notices, beyond the events that a journal shows. Timing isn't checked.

src/rules/ has every rule about what may be saved, including smaller ones on pictures, names and handing a plant on. Each is checked on every change, and each that's followed by `proved require` is proved as well.

## What's only tested
`stet test --thorough --scripts` runs the real page against the real server, and tests the rest:

- It tests all that the page shows and does, including which changes stop a release, a take-back or a picture's removal.
- It tests that fair requests are accepted and saved as they were entered, which stage wins a tie in a plan, and the preview's list of claims on other plants.
- It tests the words of notices and journal entries, the delivery of mail, accounts, and the limits on dates and uploads.
- It looks for leaks in the staff's list of people, the route for pictures, the calls that change something, and the steps that fetch one's own notices and a plant's gardener.
- It tries races, stale screens, lost replies and crashes, and compares random seasons with a plain model.
- It times the server with 2,000 plants and an artist who has 300 claims.

No test times the page in a browser, or starts the server on data from an earlier release.

## Look-alike names
A name that another account has is refused. The comparison, which is only tested, ignores the case of A to Z, the zero-width characters U+200B to U+200D, U+2060 and U+FEFF, Unicode white space at either end, and the kind and amount of it between words. Other look-alikes aren't caught, such as "Ann" with a Cyrillic A or a soft hyphen, or "Émile" and "émile".

## Finding your way
- share/ has weeks, seasons, the matching and the plan, for both the server and the page. Start at share/matching.stet and share/plan.stet.
- src/ is the server. state.stet has the saved data, rules/ has what every change has to keep, and access.stet says who may see and do what. brief.stet says what SPEC.md's words mean, for the proofs.
- site/ is the page, which starts in site/src/app.stet. `stet run --watch` serves it on port 8081, and shows each edit as you make it.
- After changing a saved type, run `stet accept`. AGENTS.md has more advice on changing the code.

The page uses Stet's look, data tables, dialogs, menus, toasts, tooltips, uploads and zoomable pictures. It leaves out these:
- **range_slider and combobox, for weeks.** A slider with 157 steps is too fine to set, and a plain select shows the neighboring weeks and is better on a phone.
- **combobox, for a plant's new gardener.** A garden's staff fit in a plain select.
- **tabs, for the groups of matches.** Artists compare across the groups, and search them all at once.
- **data_table, for the timelines.** They're charts whose rows share an axis, with no columns to sort.
- **data_table, for a plan.** It's a list in the order of its weeks, which sorting or filtering would spoil.
- **calls.deciding_on, for a claim's buttons.** It stops a decision for any change, including a claim's becoming overbooked, the page's own upload and what releasing one stage does to another. site/src/claim_decisions.stet takes its place.

## Putting it online
Stet's pages are experimental, and `stet doc KNOWN.pages` lists their known bugs.

For a hosting service, run `stet release --verify --target x86_64-linux-gnu` and then `stet deploy docker`, which adds a Dockerfile and out/backup. Ship everything in out/, and give it these settings. `stet doc DEPLOY BACKUPS` has the rest.
- HOST=0.0.0.0 serves other machines, and PORT is 8080 by default. HOSTS lists the names that people call it by, separated by commas, such as notes.example.com or a router's nas.lan or nas.fritz.box. The server refuses any other, apart from an address or a local name such as localhost.
- STET_BEHIND_PROXY=https says that a proxy in front of it handles TLS. With no proxy, as on a local network, set it to `none`. Passwords and cookies then travel unencrypted.
- DATA is the folder that it saves in, which has to be on a disk that lasts. After the first start, set DATA_THERE=1, so that it won't start empty if that disk is missing. Back it up with `out/backup --from FOLDER --to NEW_FOLDER`, and never with cp. Do that before each upgrade, since an earlier release may refuse what a later one has saved.
- ADMIN_EMAIL and ADMIN_PASSWORD add a coordinator. Use an address that's yours, since its mail can reset the password. If no coordinator can sign in, a new address adds another.
- SMTP is the mail relay's HOST:PORT, and SMTP_LOGIN is user:password@HOST if it needs a login. MAIL_FROM is the sender's address, and SITE_URL is where a mail's links lead.
