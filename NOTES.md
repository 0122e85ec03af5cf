# Notes

## Open questions
There are none.

## Rules that always hold
1. A plant counts as one that I can finish alone only if every undrawn stage overlaps one of my visits. An overlap that has passed doesn't count, and nor does a stage that another artist has.
2. Each stage has at most one artist. Nobody gets my stage until it has been released.
3. Revised dates never remove my claim or undo my drawing.
4. If the dates of a stage that I've yet to draw are revised, or someone else releases my stage or takes back my drawing, I get a notice about that plant and stage.
5. Only I can claim a stage for myself, and only one that I can still see on a visit.
6. Only I can record my drawing, and only for a week that has begun and in which I was visiting. No drawing is recorded more than four weeks early, and a revision never keeps me from recording a week that was allowed when I claimed.
7. Only I, the plant's gardener or a coordinator can release my claim. Once it's drawn nobody can, unless the drawing is first taken back, which only I or a coordinator can do.
8. A plant can't be withdrawn while any of its stages is claimed or drawn.
9. Only gardeners and coordinators offer plants and revise dates. Only a plant's own gardener or a coordinator can describe it differently or withdraw it. Only a coordinator can hand it on, and only to another enabled gardener or coordinator.
10. Only I can enter or change my visits. Staff can clear them only by disabling my account or giving it another role, and can enter none of their own.
11. Only I and the staff can see my visits. Other illustrators learn just which stages I could see, which can give away my exact weeks, and the week in which I drew one. Only I can see my notices, and nobody else learns how many I have, not even the staff.
12. Each claim, release, drawing and take-back adds to its plant's journal, which is never rewritten. It goes only when the plant is withdrawn.
13. Only a drawn stage has a picture. Only I can add one to my drawing, and only I or a coordinator can remove it. Nobody else removes my picture without my being told, by an urgent notice about that plant and stage, and the journal records who did.
14. Nobody gets an account unless staff invite them, or ADMIN_EMAIL names them.
15. While a plant's gardener is disabled or off the staff, their new notices about it go to every enabled coordinator instead, and its page says that it needs a gardener.
16. No rename or invitation gives someone a name that another account has, even a disabled or invited one. Names are compared without U+200B to U+200D, U+2060 and U+FEFF. Each run of Unicode white space then counts as one space, or as none at either end, and the case of A to Z is ignored.
17. My plan puts a stage only in a week when it's expected and I'm here, never exceeds my pace, and places as many of my claims as any such plan could.
18. No new claim overbooks me. Nothing but a new claim is ever refused for lack of room.
19. Revised dates never take away a claim's place in my plan without my being told, by an urgent notice about that plant and stage.
20. Only I can set my pace. Only I and the staff can see it or my plan. Other illustrators learn nothing of either, beyond the claims that they see. That includes the weeks that a journal records.
21. A week that's shown as planned, on a plant's page or on Plants, is the one that the artist's plan now gives that stage.
22. The weeks in a journal entry are those that the plan gave when the claim was made.
23. I'm never told that something has changed because of what I did on that page, even if that was an upload, or gave another claim a week.
24. A claim's becoming overbooked never stops its release, even if the question is already open. Going from at risk to overbooked is a rescue, and does.

| Who | Sees | Does |
|-|-|-|
| Someone who isn't signed in | Nothing | Signs in, or chooses a password by a mailed link |
| An illustrator | Every plant, plate and journal, without other artists' planned weeks, and their own visits, pace, plan, matches and notices | Enters visits, sets their pace, claims and releases stages, records drawings, writes in journals |
| A gardener | Every plant, plate, journal, visit, pace and plan, and every account | Offers plants, revises any plant's dates, looks after their own plants, writes in journals, invites and disables illustrators |
| A coordinator | The same as a gardener | What a gardener does, for every plant, and hands plants on and gives out roles |

## Other rules
- Every plate has three stages: bud, flower and fruit. So a plant that never fruits can't be completed.
- A week runs from Monday to Sunday, and turns at midnight UTC. One shared week is enough to draw a stage.
- Stages may overlap and come in any order, so that a missed bud can be moved to next spring.
- A stage or a visit lasts at most 52 weeks. New weeks for one have to end within 104 weeks from now, and no more than 52 weeks ago, which lets an artist enter a past visit to record a drawing late.
- An illustrator's visits can't overlap each other, and they can have up to 100.
- A claim is at risk when it's undrawn, and no week from this one on is in both the stage and one of the artist's visits. That can come from revised dates, a changed visit or time passing, and it ends as soon as they overlap again.
- An illustrator's pace is from 1 to 7 stages a week, and is 3 until they set it. It stays if they're disabled or join the staff.
- A plan has each week of the artist's visits from this one on. The weeks are filled in order, each up to their pace, from their undrawn claims that are expected that week and have no week yet. The stage whose expected weeks end soonest goes first, then the plant that was offered first, and then bud, flower, fruit. Drawings recorded for this week use up its room. A plan always follows today's dates, visits, claims and pace.
- Empty weeks that follow one another are shown as one row of a plan. A gap between visits ends the row.
- A claim is refused unless the plan would then have a week for each new stage, and for every claim that has one now, though those may move. The page then shows "No room in your plan" in place of its button. On Matches, whose button claims all that the artist could draw of a plant, such plants come last in their group.
- A claim is overbooked when it's undrawn and isn't at risk, but has no week in its artist's plan. It stays theirs, and can be drawn or released. To them and the staff it's flagged wherever a claim at risk would be, including the warning before a visit is changed, and it's counted apart from those on course. To other illustrators it's simply claimed. It still counts as covered, and suggests no second artist. Claims from before there were plans all stay, even if they're overbooked.
- On a plant's page, a claimed stage that has a week in its artist's plan says "Planned for 8–14 Mar 2027". On Plants, "Next drawing" is the earliest such week among a plant's stages, or else is blank. It sorts by date, with the blanks last when the earliest are first, and the search ignores it. A plan that shifts sends no notice, unless a revision takes a claim's week away.
- An illustrator doesn't read another artist's planned weeks, on a plant's page, on Plants or in a journal. Their "Next drawing" goes by their own claims alone.
- A new claim's journal entry gives the week that each of its stages got. Those weeks stay when the plan shifts, the claim is released or the artist leaves, and go when the plant is withdrawn. An entry from before they were recorded gives none.
- Illustrators lists only the artists who have a visit that isn't over, so it doesn't link to the others' paces.
- A revision's preview names each claim, on any plant, that has a week and would become overbooked. On saving, its artist gets an urgent notice about it, which says which plant moved. A stage that itself moved gets just one notice, which says so if it ends up overbooked. That one is routine if the claim had no week before either, unless it's newly at risk.
- Matches, Season and Plants have to stay quick with 2,000 plants, and an artist who has 300 claims. For Season that's whatever state the stages are in, and every stage that it lists can be reached by scrolling. So Matches, Season and the groups on My claims draw only the rows near those in view, which are all that a screen reader or a phone's Find gets.
- "Add a visit" starts on the first week, from this one on, that's in none of the artist's visits.
- A drawing can be recorded for any week from four before the stage's first expected one, however late. That first week is the earlier of the stage's now and the one that it had when it was claimed, even after a take-back. The refusal names the earliest week, and the page offers only weeks that are allowed. A drawing that's already recorded stays, however early it was.
- A claim that was saved before that rule counts as made on the dates that its stage had when the server first started with the rule.
- A claim for several stages gets all of them or none, and is refused if the plant's dates have changed since the artist saw them.
- A release is refused if the claim has changed hands, fallen at risk or been rescued since it was shown, whether from risk or from being overbooked. It's refused just once, and not for a claim that has been planned for another week. Its question stays open if the claim's row moves or goes, and from then on only how the claim stands at the answer counts.
- A take-back or a picture's removal is refused, just once, if the drawing or its picture has changed since it was shown. What was done in another tab counts as such a change. A take-back cancels any upload for that stage from its own page, and "Remove picture" is disabled while one is being saved.
- A plant needs a second artist when the illustrator can draw or has drawn some of it, and another stage has no artist who can see it. It's out of their reach if they can draw none of it, and have drawn none.
- A stage that's open or at risk suggests every other illustrator who can see it, in order of name.
- Suggestions can give away a visit's exact weeks. In a large garden, another illustrator can cross off the weeks of every open stage that doesn't suggest an artist, and be left with just their visit. If an artist leaves while a stage is still on, the week in which they stop being suggested for it, or their claim falls at risk, shows when they left.
- A notice is mailed too when revised dates newly put a claim at risk or take away its week, or when someone else releases a claim, takes back a drawing or removes a picture. A claim that falls at risk or becomes overbooked in any other way is flagged on the screens, with no notice.
- If a letter can't be sent, or the relay refuses it, it's tried again for two to four weeks.
- A plant's gardener gets a notice when an artist gives up one of its stages. A journal note goes to the gardener and to the plant's artists. Nobody gets either twice, or for what they did themselves.
- Staff who haven't yet accepted their invitation count as enabled. A plant can be handed to them, and its news waits until they sign in. If the invitation is withdrawn, the plant needs a gardener again.
- When a plant is handed on, the journal records it, and its new gardener gets a routine notice, unless they did it themselves. They get the old gardener's rights over it, and its dates, claims, drawings and pictures stay. It's refused if the plant has changed hands since it was shown. Its page then names both who offered it and who looks after it.
- An illustrator can make 500 journal entries in a day, by UTC. Each claim, release, drawing, take-back and note is one. The staff have no limit.
- A journal is shown 50 entries at a time. Notices shows the latest 50 urgent ones that are unread, the latest 50 other unread ones, and the latest 50 that have been read. Older unread ones appear as those are marked as read.
- A picture is kept and shown exactly as it was sent, with any location that a camera saved in it, and the upload button warns of that. Its file name goes with it, to everyone who can see it, and the button doesn't warn of that.
- Plates fetches pictures at full size, however small it shows them, so opening it can download many megabytes.
- A picture can be up to 8 MB. Each artist can keep 1,000 pictures, and 1 GB in all. A 1,001st is refused with "You've reached your limit of 1,000 pictures. Remove one to add another." Taking back a drawing deletes its picture. If someone else took it back, the journal records both, and one notice tells the artist of both. Removing or replacing one's own picture makes no notice or entry.
- When an illustrator is disabled or joins the staff, their claims and drawings stay. Their visits don't come back if they're enabled again.
- A name is saved as it was typed. Namesakes from older data keep their names, and can save them unchanged or be invited again by them. A plate credits each of them. ADMIN_EMAIL always adds its coordinator as "Coordinator", even if that name is taken.
