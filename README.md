# Parade Formation Painter

A samba school's director paints the formations for one section of the parade, with a color for each costume, and says how many beats separate them. The page finds a route for every dancer, plays the changes as the section marches down the avenue, and prints a card of moves for each dancer.

It's written in Stet, whose pages are experimental, and it has only been tried in Chromium. There's no server. The parade is saved in the browser, and the File menu keeps it in a file.

    stet run --watch                  # serves it at http://127.0.0.1:8080
    stet prove --thorough
    stet test --thorough --scripts    # needs Chromium
    stet release                      # writes the site to site/dist

## Using it

1. **Paint.** Pick a costume and drag across the grid. Tap a dancer in that costume to take them away.
2. **Add a formation.** It starts as a copy of the selected one. *Move* and *Arrange as…* keep the counts. If you paint, each costume shows how many it has too many or too few.
3. **Set the beats.** Each change says that it fits, how many beats it needs, or which counts differ.
4. **Play.** *Routes* draws everyone's way, and pressing a dancer, or picking their number, follows them.
5. **Print** from *Cards*, for everyone, one costume or one dancer, and once there's an edition, for its new cards or the drafts.
6. **Hand out.** That records the cards as an edition. From then on, an edit keeps the routes that it can, and the page says which cards to reprint. *Plan afresh* forgets all editions.
7. **Drop out.** The button on a card takes that dancer out of every formation, and needs no hand-out.

Press `?` for the keys.

## The rules that it keeps

- Dancers never change costume, appear or vanish.
- If two formations that follow each other have different counts, each costume that differs is reported with both numbers.
- No two dancers share a cell or pass through each other. One may step into a cell as another leaves it.
- Nobody exceeds the pace.
- A change is accepted if it has a plan that fits in its beats. With all else the same, more beats never undo an acceptance.
- With no edition, and unless dancers get in each other's way, a change asks for the fewest beats that any safe plan needs. Where they do, it may last longer, and the shortest plan isn't promised.
- The stage shows each dancer where their card puts them.
- A card that's printed again, after a reload or from the downloaded file, matches those already handed out, as long as the parade hasn't been edited. The latest edition is saved with its routes. Any other card relies on the planner giving the same answer each time.
- The director's work isn't lost without a question. The browser keeps one parade, so the page asks before another replaces it, unless it's the untouched sample or blank. If edits couldn't be saved, the browser asks before the page is left.
- A double click or tap counts as one press on anything that closes a question or a menu, and on *Delete formation*. Quick presses on the grid, Undo, Redo and the beat buttons each count.
- Each edit is saved at once, where a killed browser doesn't lose it. A field that's being typed in is saved when the page is hidden or left.

Once cards have been handed out:

- If just the listed cards are reprinted, and everyone else dances the card they hold, they dance exactly the show on the stage.
- Handing out changes nobody's steps, and a change that would be accepted with no edition is still accepted.
- **Routes.** A route of the latest edition stands, in the change into the same formation, while both its ends hold its costume. The other dancers get short routes around those, within the change's beats. If the standing routes fit, none changes when nobody needs a new route, or when just one dancer does and can get round them. Otherwise the planner tries to disturb few dancers. Neither the fewest nor the shortest plan is promised, and there's no cap on the cards that an edit costs.
- If a formation that was added since the latest edition has the position in the running order that a deleted one had, it counts as that one, repainted.
- Keeping routes comes before finishing early, but never before fitting. A late change asks for no more beats than it would with no edition, and those beats get it accepted.
- Routes depend only on the parade and its latest edition, with any show that a dropout has left. So moving a dancer back brings back the old cards.
- **Numbers.** A dancer who starts in the same cell and costume keeps their number. The others of each costume, from the front left, take its leftover numbers, lowest first. Any more get new numbers, above all that were ever handed out. Numbers still left over are withdrawn.
- **Marks.** A card is a "Draft", to be reprinted, if its dancer is new, or its start or its moves differ from the latest edition, beat for beat. Any other is marked with the edition in which it last changed. Until every change is accepted, all cards are drafts, and the page says that it can't tell what to reprint.
- *Hand out* is enabled when there are cards, every change is accepted, and there's no edition yet or something to reprint or withdraw. *Plan afresh* asks first. Undo takes back either.
- Dancers' and editions' numbers go up to 1,000,000,000. Where either would pass that, *Hand out* is disabled, and the page says that the numbers have run out and that planning afresh starts them again.
- A file with a damaged or unsafe edition is refused. Saves and files from before there were editions open with none.

When a dancer drops out:

- Just that dancer is erased from every formation, at the places on their card, and nobody else is moved in any of them.
- A handed-out number that has dropped out is never given to anyone else, unless that's undone or the director plans afresh.
- If there's an edition, everyone else keeps the places and steps that they had just before. So every change still fits, and no card joins the list. That's saved, and goes in the file. It holds for each change while its position, its two formations, its beats and the rhythm are as the dropout left them, and comes before the rules for standing routes.
- If nobody else's card is a draft, the show as it then stands becomes the latest edition, with the same edition number and marks. So there's nothing to reprint or hand out, and the withdrawn list is cleared too.
- If someone else's card is a draft, the edition only loses the card of the dancer who left, and the show is saved beside it. What has to be reprinted or withdrawn is listed until *Hand out*, and moving a dancer back still brings back their old card.
- With no edition it only erases. The others are numbered and planned afresh, which may make a change late.
- *Drop out* doesn't ask, isn't printed, and one Undo takes it all back. It's disabled until every change is accepted, and for the only dancer left.

The brief and the tickets left these open, so they're decisions:

- The section is 21 ranks by 13 lanes, and routes stay inside it. A step is one cell forward, back, left or right. There are six costumes, up to 16 formations, and 1 to 128 beats for a change.
- **The march counts toward the pace.** The pace is 1, 2 or 3 steps a beat. Every 2, 4 or 8 beats, everyone spends one of those steps going forward together. Each change is counted from 1, and marches on its first beat.
- **Who goes where,** in a change that's planned afresh. Dancers are matched to places so that the longest walk, over all costumes, is as short as it can be. Within that length, everyone's walks are kept short, and several short ones are preferred to one long one. So nobody is matched to a further place when it saves the change no steps, though they may trade places or go round someone to avoid a collision.
- Dancers are in each other's way if the walks that they were matched to collide, even where another matching's wouldn't. If that lengthens the change enough for a matching with shorter walks, the planner goes over to that one.
- The planner doesn't try other matchings that are just as good.
- Skirts may brush as one dancer follows another round a corner.
- A dancer who arrives early holds their place in the formation.
- A change that needs more time is played running over, at the set pace.
- The show stops before a change that has no plan, and the cards stop before the first that isn't accepted. Both say so.
- No cards are shown while the change that they'd stop at is still being planned, as it may be just after a reload. A show that reaches that change ends there, and says that it's being planned.
- Cards are laid out for A4. A long card goes on to another sheet, so each of its changes has the dancer's number and the card's mark. On smaller paper, a very long change may be cut in two.
- Beats are compared within each change, as a card numbers them. So moving beats from one change to another reprints every card.
- A formation stays the same one when it's renamed, repainted or moved. A deleted one's position is the one that it had in the latest edition. An edition from an older version doesn't name its first formation, so that counts as added if it's moved to such a position.
- An added formation has 16 beats, even if it's a copy of one that has others. To replace that one and keep its cards, give it the same beats.
- With just one formation there are no cards, so the page can't tell what to reprint. With no dancers, every number is withdrawn, and there's nothing to hand out.
- "New in edition 2" prints the cards that are marked so, and not those that have become drafts since.
- A newcomer who drops out before their card is handed out doesn't use up its number, so later newcomers each move down one.
- If the holder of an edition's last card drops out, leaving only newcomers, the edition stays with no cards, so that its numbers aren't given again.
- A double click on *Drop out* counts as one press, since the next card slides under the pointer. So does one on any button that its first press takes away, such as a notice's.
- A saved parade that can't be read stays as it is, with no download. The page says so and opens another, and the next edit moves the unreadable text to the storage key "parade.unread".
- With a mirror on, tapping a dancer away clears the mirrored cell too, whatever its costume, as the eraser does.
- Undo goes back 200 edits, and opening another parade counts as one. It lasts until the page is left or reloaded, or another tab edits the parade.
- "Needs 14" is for the shortest plan that was found, and the report says so. Giving it those beats always gets it accepted. With an edition, it's the shortest of a fresh plan and, if both formations are untouched, the handed-out one and the one that a dropout left. A way round the standing routes is only looked for within the beats that a change has, so fewer may turn out to do.
- If nothing else fits, that way round is looked for with each smaller number of beats too, and the change is danced to the first that's found, from the least.
- In a very crowded section, such as one with no empty cell, the planner may give up, which can take half a minute. The change then says "No route found", and that there may be one. Nothing on the page says that there's no way through.
- Once such a section has been handed out, giving up takes up to 5 seconds more for each of the change's beats, since each smaller number is tried. That's about 40 seconds in all with 16 beats, and may be over ten minutes with 128. The page can be used meanwhile.
- There's no "try longer". The same two formations always get the same answer, or with an edition, the same parade does.

## What's proved

The planner isn't proved. Its routes are checked on every call, and it's proved that the check passes just the safe ones, and that there's no other way to make a plan. Below, a change's plan is the one that the planner found. It may miss a shorter one, or give up where there is one. The files are in site/src/rules.

For every plan, at every pace and march:

- It starts with exactly the dancers of one formation and ends with exactly those of the next, each in one costume. So no plan joins formations whose counts differ. (`plan.stet`)
- On the avenue itself, with the march included, two dancers are never in one cell, never trade cells, and never meet halfway through a step. Nobody covers more cells in a beat than the pace. (`change.stet`)
- The section advances in every change, and everyone is in their place from the beat that it says it needs. An accepted change ends within its beats. (`change.stet`)
- It never asks for too few beats for a dancer to walk straight to their place. (`change.stet`)
- The beats that a change asks for are the fewest that hold its plan, and never more than 128. It's accepted just when it has that many. (`rhythm.stet`, `change.stet`, `rehearsal.stet`)

For every parade, however far the planner has got:

- **The verdicts.** A change is called mismatched just when some costume's counts differ, and its report has each such costume once, with the counts before and after. It says "no route found" only if the planner gave up, and "planning" only until it has answered. (`rehearsal.stet`, `headcount.stet`)
- **More beats.** With all else the same, an accepted change that's given more beats is accepted once the planner has answered, whatever it finds or misses with each number of them. (`rehearsal.stet`)
- **The cast** is exactly the dancers of the first formation, each once. With no edition they're numbered by costume and then from the front left. They keep their costumes, and each begins a change at the spot on the avenue where they ended the last. (`show.stet`)
- **The show.** Each change joins its own two formations, with the later one's beats and the parade's rhythm. The show stops early only at a change that has no plan, and putting it together never panics. (`answers.stet`, `rehearsal.stet`)
- **What's played and printed.** A change is played just if it and all before it have plans, and it's on the cards just if they all fit. It's played in the beats that it has, or if it's late, in those that it asks for. (`rehearsal.stet`)
- **The cards.** A dancer has one move for each count, and wherever they stop reading, those moves have taken them to where the plan has them. "Samba in place" comes only once they have no steps left. (`card.stet`)
- **The stage.** At any time, the frame is of the right change and count, and has everyone where their card's moves put them, all equally far through their next move. Any two are at least a cell apart, adding the gaps along and across the avenue. Both hold to a millionth of a cell. Round a corner that's 0.7 of a cell in a straight line, so skirts can brush. (`frame.stet`, `glide.stet`)

For every edition:

- **It's sound,** whether it was just handed out or read from a file. Its changes are safe and accepted, no two of its cards have one number, and no number is over the limit. That *Hand out* stays enabled up to the limit is only tested. (`edition.stet`)
- **Handing out** records the show that's on the stage, with its numbers. Each change then has the very same routes, whatever the planner says, for as long as its two formations are untouched and it fits, unless a dropout has left it others. (`roll.stet`, `rehearsal.stet`)
- **Having one costs no beats.** Once the planner has answered, a change that would be accepted with no edition is still accepted. A late one asks for no more beats than it would with none, and those beats get it accepted. (`rehearsal.stet`)
- **Numbers.** No two dancers have one number. Whoever starts in the same cell and costume keeps theirs. Anyone else gets a leftover number of their own costume, or a number higher than all that were ever handed out. Which they get is only tested. (`numbering.stet`, `roll.stet`)
- **What to reprint.** Every dancer is listed once, by number. Once every change is accepted, a card is a draft, and is listed for reprinting, just if the edition has no card with its number, start and moves. Until then all are drafts. A card of the edition is withdrawn just if nobody has its number. (`roll.stet`)
- **Held cards.** Whoever dances a card that isn't a draft is where the show has them, on every count of every change. (`roll.stet`)

For every dropout:

- **Who goes.** Each formation loses the one cell that's on the dancer's card, which holds their costume. Every other cell keeps its costume, the names and beats stay, and no edition is made or forgotten. (`dropout.stet`)
- **Everyone else.** With an edition, every change is still accepted, with the same beats and rhythm, and each route in it is one that another dancer had just before, step for step, whatever the planner says later. That they keep their numbers, so that no card joins the list, is only tested. (`dropout.stet`, `rehearsal.stet`)
- **Their number,** if it was ever handed out, is retired. Nobody is given a retired number, whatever is painted. It stays retired through any hand-out or dropout, though not through Undo or *Plan afresh*. (`dropout.stet`, `numbering.stet`, `roll.stet`)
- **No reprint is hidden.** The edition keeps its number, and each card in it was there before, with the same number, mark, start and moves. That it keeps all the others' cards is only tested. (`dropout.stet`, `edition.stet`)

It's also proved that *Move* keeps the counts (`stroke.stet`), and the compiler checks that the planner reads no clock and uses no unseeded random numbers.

And it's proved that the page opens another parade over this one only after the director has said yes to a question, or it has found no work of theirs to lose (`app.stet`, in site/src). *Plan afresh* too takes effect only after a yes. What the questions say, and what counts as their work, are only tested.

The proofs are about what the page works out. They rule out a panic only in judging a change and putting the show together. What the page draws and prints is only tested, and so is that each *Drop out* button takes the dancer on its own card. The claims that the page keeps each plan under its own formations, and asks before replacing a parade or planning afresh, also assume that Stet's vars and tasks behave as its model says.

## What's checked as it runs

- That the planner's routes are safe, and that they're at most 60 steps long, or within the change's beats if they go round standing routes. If they weren't, the page would report an error, and the change would be neither accepted nor played.
- That the others' routes are still safe once a dancer has dropped out of an edition.
- That a saved parade or a file is within the limits above, and that its edition is sound. One that isn't is refused.

## What's only tested

- That the planner finds a plan. Every claim would hold of one that always gave up. It's tried on up to 140 scattered dancers, and on solid bands of up to 104 that trade places.
- That a change asks for the fewest beats, and keeps the walks short. The matching's longest walk is compared with a plain model's for up to 273 dancers, and its other walks with every possible matching for up to six in each costume. A hundred scattered crowds in one costume are planned in just that many steps.
- That standing routes are kept once a formation has been touched. One dancer's way round them is compared with a plain model's, among up to 100 dancers. A hundred touch-ups of the sample each disturb at most 3 dancers in a change, and 24 in solid crowds of 104 at most 10.
- That an edition reads back from its file, with any show that a dropout has left, and which edition a card's mark names. A small crowded parade is edited and handed out at random, and the list is compared with the cards that its dancers would hold.
- That a dropout leaves nothing to reprint or withdraw, unless someone else's card is a draft. Dancers drop out of that small parade between its random edits, and its list is compared in the same way. In crowds with drafts and no beat to spare, six drop out in turn, and nobody else's card may change or join the list.
- Which formation an added one counts as. Two parades get the same random edits, and have to give the same cards though one has its formations replaced by their copies.
- That a double click or tap is one press. Sixteen ways to close or delete something are each compared with a single press, in three windows.
- That the page keeps planning until every change has an answer.
- That a reprinted card matches when there's no edition. A crowded parade's 24 cards are compared after a reload, in a fresh browser from the downloaded file, and after many edits have been undone. They're also compared with a recording in site/src/views/handed_out, and the routes of eight more changes are pinned in site/src/planner/search.tests. A change to the planner that alters only other routes would pass.
- Painting, the ready-made shapes, undo, saving and files.
- How a step eases between its two cells, the camera's speed, and the beat in the caption.
- All that the page draws and says, including the signs and words on the cards. One test reads the sample's 77 cards off the page and dances them, without using the rules' code. Two more measure the crowd on the stage against those cards, on every count and between counts.

No test listens to the drums. Where a printout breaks between sheets, and what's left after the browser is killed, have only been checked by hand.

## The code

| In site/src | |
|-|-|
| rules/ | Plain types and functions, with the claims |
| planner/ | Matches dancers to places, and then has those who collide choose again until nobody does. `mending.stet` does that around an edition's routes |
| state/ | The open parade, the stroke in progress, the planning, the handouts, the player and double clicks |
| views/ | The stage, the panels and the cards |

It uses Stet's look, icons, tabs, menus, dialog, toasts, tooltips, shortcuts, uploads, sortable and undo. It leaves out extra/data_table, since a card is a strip of beats to print and nothing here is a table, and extra/zoomable, since a drag on the stage has to paint and not pan.
