# Notes

## Rules that always hold
"I" am an illustrator.

1. A plant counts as one that I can finish alone only if every undrawn stage overlaps one of my visits. An overlap that has passed doesn't count, and nor does a stage that another artist has.
2. Each stage has at most one artist. Nobody gets my stage until it has been released.
3. Revised dates never remove my claim or undo my drawing.
4. I get a notice about that very plant and stage whenever revised dates move a stage that I've yet to draw or take away a claim's week in my plan, and whenever someone else releases my claim, takes back my drawing or removes my picture. It's urgent, and is mailed too, unless the stage has just moved without newly falling at risk or losing its week.
5. Only I can claim a stage for myself, and only one that I can still see on a visit.
6. No new claim overbooks me. Nothing but a new claim is ever refused for lack of room.
7. Only I, the plant's gardener or a coordinator can release my claim. Once it's drawn nobody can, unless the drawing is first taken back, which only I or a coordinator can do.
8. Only I can record my drawing, and only for a week that has begun and in which I was visiting. No drawing is recorded more than four weeks early, and a revision never keeps me from recording a week that was allowed when I claimed.
9. Only a drawn stage has a picture. Only I can add one to my drawing, and only I or a coordinator can remove it.
10. Only I can enter or change my visits, or set my pace. Staff can clear my visits only by disabling my account or giving it another role, and can enter none of their own.
11. Only I and the staff can see my visits, my pace and my plan, including my planned weeks on a plant's page, on Plants and in a journal. Other illustrators learn just my claims, the week in which I drew each, and which stages I could see. That last can give away my exact weeks in a large garden, and can show when I left.
12. Only I can see my notices, and nobody else learns how many I have, not even the staff.
13. My plan puts a stage only in a week when it's expected and I'm here, never exceeds my pace, and places as many of my claims as any such plan could.
14. A week that's shown as planned, on a plant's page or on Plants, is the one that the plan now gives that stage. The weeks in a claim's journal entry are those that the plan gave when the claim was made.
15. Each claim, release, drawing and take-back adds to its plant's journal, and so does removing someone else's picture. A journal is never rewritten, and goes only when the plant is withdrawn.
16. Only gardeners and coordinators offer plants and revise dates. Only a plant's own gardener or a coordinator can describe it differently or withdraw it, and not while any of its stages is claimed or drawn. Only a coordinator can hand it on, and only to another enabled gardener or coordinator.
17. While a plant's gardener is disabled or off the staff, their new notices about it go to every enabled coordinator instead, and its page says that it needs a gardener.
18. Nobody gets an account unless staff invite them, or ADMIN_EMAIL names them.
19. No rename or invitation gives someone a name that another account has, even a disabled or invited one. README.md says which names count as the same.
20. Nobody is told that something has changed because of what they did on that page, even if that was an upload, or gave another claim a week.
21. A claim's becoming overbooked never stops its release, even if the question is already open. Going from at risk to overbooked is a rescue, and does.

| Who | Sees | Does |
|-|-|-|
| Someone who isn't signed in | Nothing | Signs in, or chooses a password by a mailed link |
| An illustrator | Every plant, plate and journal, and their own visits, pace, plan, matches and notices | Enters visits, sets their pace, claims and releases stages, records drawings, writes in journals |
| A gardener | Every plant, plate, journal, visit, pace and plan, and every account | Offers plants, revises any plant's dates, looks after their own plants, writes in journals, invites, disables and enables illustrators |
| A coordinator | The same as a gardener | What a gardener does, for every plant. Hands plants on, gives out roles, and can demote or disable another coordinator |

## Other rules

### Weeks and visits
- Every plate has three stages: bud, flower and fruit. So a plant that never fruits can't be completed. They may overlap and come in any order, so that a missed bud can be moved to next spring.
- A week runs from Monday to Sunday, and turns at midnight UTC. One shared week is enough to draw a stage.
- A stage or a visit lasts at most 52 weeks. New weeks for one have to end within 104 weeks from now, and no more than 52 weeks ago, which lets an artist enter a past visit to record a drawing late.
- An illustrator's visits can't overlap each other, and they can have up to 100. "Add a visit" starts on the first week, from this one on, that's in none of them.
- Illustrators lists only the artists who have a visit that isn't over, so it doesn't link to the others' paces.

### Matches and claims
- A plant needs a second artist when the illustrator can draw or has drawn some of it, and another stage has no artist who can see it. It's out of their reach if they can draw none of it, and have drawn none.
- A stage that's open or at risk suggests every other illustrator who can see it, in order of name.
- A claim for several stages gets all of them or none, and is refused if the plant's dates have changed since the artist saw them.
- A claim is refused unless the plan would then have a week for each new stage, and for every claim that has one now, though those may move. The page then shows "No room in your plan" in place of its button. On Matches, whose button claims all that the artist could draw of a plant, such plants come last in their group.
- A claim can fall at risk by revised dates, a changed visit or time passing, and that ends as soon as the artist can see the stage again.
- An overbooked claim stays its artist's, and can be drawn or released. To them and the staff it's flagged wherever a claim at risk would be, including a revision's preview and the warning before a visit is changed, and it's counted apart from those on course. To other illustrators it's simply claimed. It still counts as covered, and suggests no second artist.
- A release is refused, just once, if the claim has changed hands, fallen at risk or been rescued since it was shown, whether from risk or from being overbooked. Being planned for another week doesn't count. Its question stays open if the claim's row moves or goes, and from then on only how the claim stands at the answer counts.
- Matches, Season and Plants have to stay quick with 2,000 plants, and an artist who has 300 claims. For Season that's whatever state the stages are in, and every stage that it lists can be reached by scrolling. So Matches, Season and the groups on My claims draw only the rows near those in view, which are all that a screen reader or a phone's Find gets.

### Plans
- An illustrator's pace is from 1 to 7 stages a week, and is 3 until they set it.
- A plan has each week of the artist's visits from this one on, and always follows today's dates, visits, claims and pace. The weeks are filled in order, each up to their pace, from their undrawn claims that are expected that week and have no week yet. The stage whose expected weeks end soonest goes first, then the plant that was offered first, and then bud, flower, fruit. Drawings recorded for this week use up its room.
- Empty weeks that follow one another are shown as one row of a plan. A gap between visits ends the row.
- On a plant's page, a claimed stage that has a week says "Planned for 8–14 Mar 2027". On Plants, "Next drawing" is the earliest such week that the reader may see, or else is blank. It sorts by date, with the blanks last when the earliest are first, and the search ignores it. A journal entry from before weeks were recorded gives none.

### Drawings and pictures
- A drawing can be recorded for any week from four before the stage's first expected one, however late. That first week is the earlier of the stage's now and the one that it had when it was claimed, even after a take-back. A claim that was saved without one goes by its stage's dates when the server first started with this rule. The refusal names the earliest week, and the page offers only the past year's weeks that are allowed.
- A take-back or a picture's removal is refused, just once, if the drawing or its picture has changed since it was shown, even by the same person in another tab. A take-back deletes the picture, and cancels any upload for that stage from its own page. "Remove picture" is disabled while a take-back is being saved.
- A picture can be up to 8 MB. Each artist can keep 1,000 pictures, and 1 GB in all. A 1,001st is refused with "You've reached your limit of 1,000 pictures. Remove one to add another."
- Everyone who can see a picture gets the file exactly as it was sent, with its name and any location that a camera saved in it. The upload button warns only of the location. Plates fetches pictures at full size, so opening it can download many megabytes.

### Notices and journals
- One change gives an artist one notice about a claim. If the stage itself moved, that says whether it ends up overbooked. If it lost its week to another stage, it says which plant moved. If someone else's take-back deleted a picture, it tells of both, and the journal records both.
- There's no notice of a plan that only shifts, or of a claim that falls at risk or becomes overbooked other than by a revision. Removing or replacing one's own picture makes no notice or entry.
- A plant's gardener gets a routine notice when it's handed to them, and when an artist gives up one of its stages. A journal note goes to the gardener and to the plant's artists. Nobody gets one of these twice, or for what they did themselves.
- If a letter can't be sent, or the relay refuses it, it's tried again for two to four weeks.
- Notices shows the latest 50 urgent ones that are unread, the latest 50 other unread ones, and the latest 50 that have been read. Older unread ones appear as those are marked as read. A journal is shown 50 entries at a time.
- An illustrator can make 500 journal entries in a day, by UTC. Each claim, release, drawing, take-back and note is one. The staff have no limit.

### People
- When a plant is handed on, the journal records it, and its new gardener gets the old one's rights over it. It's refused if the plant has changed hands since it was shown. Its page then names both who offered it and who looks after it.
- Staff who haven't yet accepted their invitation count as enabled. A plant can be handed to them, and its news waits until they sign in. If the invitation is withdrawn, the plant needs a gardener again.
- When an illustrator is disabled or joins the staff, their claims, drawings and pace stay. Their visits don't come back if they're enabled again.
- A name is saved as it was typed. Namesakes from older data keep their names, and can save them unchanged or be invited again by them. A plate credits each of them. ADMIN_EMAIL always adds its coordinator as "Coordinator", even if that name is taken.
