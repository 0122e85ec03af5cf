# An Artist for Each Plant

A botanical garden's matcher. Gardeners offer plants, with the weeks when each is expected in bud, flower and fruit, and illustrators enter the weeks they'll be visiting. Each illustrator sees which plants they could finish alone, which need a second artist, and who that could be. They claim stages, record their drawings and add pictures to the plate. When a gardener revises the dates, they see whose claims would be at risk before they save, and those artists get a notice and an email.

## Starting it
    ADMIN_EMAIL=you@example.com ADMIN_PASSWORD=… stet run --watch

Open http://127.0.0.1:8081 and sign in with those, as the coordinator. Offer a plant, and invite gardeners from People, in the account menu. Illustrators create their own accounts. `stet run` prints the mail that it would send, including the code to join. It needs Node 22.15 or later, and so do the tests.

NOTES.md has the rules, the open questions, and who may see and do what. Any coordinator can demote or disable another.

## What's proved
`stet prove --thorough` proves these. It takes the word of Stet's libraries that they store rows as they say.

- A plant is called finishable alone exactly when it has undrawn stages, and each is free or the artist's own, and shares a week that isn't past with one of their visits.
- A claim is called at risk exactly when it's undrawn and has no such week.
- No call to the server can:
  - give a stage that has an artist to another one;
  - revise dates and also remove or alter a claim or a drawing;
  - move an artist's undrawn stage, or release someone else's claim, without saving a notice for them;
  - claim a stage for someone else, or one that the artist can't see;
  - record someone else's drawing, or one for a week that hasn't begun or in which they weren't visiting;
  - let anyone but its artist or a coordinator undo a drawing, or anyone but those and the plant's gardener release a claim;
  - let an illustrator change a plant, or anyone but its gardener or a coordinator edit its details or withdraw it;
  - withdraw a plant that has a claim, rewrite a journal, enter someone else's visits or change their notices.

Those take an artist's visits and the current week as given. Looking up the visits, and working out the week from the clock, are only tested. The compiler checks that only four functions, all in src/access.stet, can look inside saved visits and notices.

## What's only tested
`stet test --thorough --scripts` tests the rest: what the screens show, which plants need a second artist and who is suggested, what notices say and that they're mailed, pictures, accounts, and that one illustrator can't learn another's exact dates. It also tries races, stale screens, lost replies and crashes, and compares random seasons with a plain model.

## Finding your way
- share/ has weeks, seasons and the matching, for both the server and the page. Start at share/matching.stet.
- src/ is the server. state.stet has the saved data, rules.stet what every change has to keep, and access.stet who may see and do what.
- site/ is the page, which starts in site/src/app.stet.
- After changing a saved type, run `stet accept`. `stet release` writes a release to out/.

The page uses Stet's look, data tables, dialogs, menus, toasts, tooltips, uploads and zoomable pictures. It leaves out these:
- **range_slider and combobox, for weeks.** A slider with 157 steps is too fine to set, and a plain select shows the neighboring weeks and is better on a phone.
- **tabs, for the groups of matches.** Artists compare across the groups, and search them all at once.
- **data_table, for the timelines.** They're charts whose rows share an axis, with no columns to sort.

## Putting it online
Stet's pages are experimental, and `stet doc KNOWN.pages` lists their known bugs.

For a hosting service, run `stet release --verify --target x86_64-linux-gnu` and then `stet deploy docker`, which adds a Dockerfile and out/backup. Ship everything in out/, and give it these settings. `stet doc DEPLOY BACKUPS` has the rest.
- HOST=0.0.0.0 serves other machines, and PORT is 8080 by default. HOSTS lists the names that people call it by, separated by commas, such as notes.example.com or a router's nas.lan or nas.fritz.box. The server refuses any other, apart from an address or a local name such as localhost.
- STET_BEHIND_PROXY=https says that a proxy in front of it handles TLS. With no proxy, as on a local network, set it to `none`. Passwords and cookies then travel unencrypted.
- DATA is the folder that it saves in, which has to be on a disk that lasts. After the first start, set DATA_THERE=1, so that it won't start empty if that disk is missing. Back it up with `out/backup --from FOLDER --to NEW_FOLDER`, and never with cp.
- ADMIN_EMAIL and ADMIN_PASSWORD add a coordinator. Use an address that's yours, since its mail can reset the password. If no coordinator can sign in, a new address adds another.
- SMTP is the mail relay's HOST:PORT, and SMTP_LOGIN is user:password@HOST if it needs a login. MAIL_FROM is the sender's address, and SITE_URL is where a mail's links lead.
