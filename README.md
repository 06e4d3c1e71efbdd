# Parade Formation Painter

This page is for the director of a samba school. You paint the formations that one section of the parade will make, with a color for each costume, and say how many beats separate them. The page finds a way for every dancer to reach their next place, plays it all as the section marches down the avenue, and prints a card of moves for each dancer. When you edit the parade later, it says which cards to print again.

It runs in the browser, with no server. It's written in Stet, whose pages are experimental, and it has only been tried in Chromium.

## Starting it

Run this in the project's folder, and open http://127.0.0.1:8080.

    stet run --watch

A first visit opens a sample, in which 77 dancers make five formations: Butterfly, Jewel, Wave, Heart and Garland. These steps take it to printed cards, and through one edit.

1. Wait until all four arrows between the formations say "✓ fits". You can press *Play* to watch the dancers.
2. Open *Cards*, and press *Print 77 cards*.
3. Press *Hand out*, to record that the dancers now hold these cards. Each card is marked "Edition 1", and the page says "No cards to reprint."
4. Go back to *Avenue*, select Jewel, and choose *Move*. Drag the dancer at F5 to F4, by the letters and numbers along the grid's edges. The avenue says "1 card to reprint."
5. Open *Cards* again. It says "1 card to reprint: No. 46." That card is marked "Draft", and now says "Jewel: go to F4". The other 76 haven't changed.
6. Under *Cards to print*, choose *Drafts*, and press *Print 1 card*.
7. Press *Hand out*, and choose *All* again. No. 46 is marked "Edition 2", and there are no cards to reprint.

To make your own parade, choose *New blank parade* in the *File* menu. Pick a costume and drag across the grid, and then press *Add formation*, rearrange the dancers and set the beats. Press `?` for the keys.

## The rules

### Formations and painting

The section is a grid of cells, with 13 lanes lettered from the dancers' left and 21 ranks numbered from the front. So F5 is in lane F and rank 5. A **formation** puts dancers in some of those cells, each in one of six costumes. A parade has 1 to 16 formations, in a running order, and a **change** leads from each to the next.

- Dancers never change costume, appear or vanish. If a change's two formations have different counts, each costume that differs is reported with both numbers, and its brush shows how many it has too many or too few.
- *Move* and *Arrange as…* keep the counts. Moving a dancer onto another swaps them.
- Tapping a dancer with their own costume's brush takes them away. With a mirror on, that clears the mirrored cell too, whatever its costume, as the eraser does.
- An added formation starts as a copy of the selected one. The change into it has 16 beats, however many its original's has.

### Beats and steps

A **step** is one cell forward, back, left or right. The **pace** is 1, 2 or 3 steps a beat, and the time for one step is a **count**. Every 2, 4 or 8 beats, everyone spends one count going forward together, which is the **march**. The pace and the march make up the parade's **rhythm**.

- Nobody exceeds the pace, and the march counts toward it.
- A change has 1 to 128 beats. They're numbered from 1 in each change, and the section marches on the first.
- The tempo is from 60 to 160 beats a minute, and any other is refused. It only sets how fast the page plays.

### Planning a change

A **route** is one dancer's steps and waits in a change, and a **plan** has a route for everyone. The **planner** is the part of the page that looks for plans. A plan that it makes from the two formations alone is **fresh**, and every plan is fresh until cards have been handed out.

- In any plan, no two dancers share a cell or pass through each other. One may step into a cell as another leaves it, so skirts may brush at a corner. Routes stay inside the section, and a dancer who arrives early holds their place.
- A change is **accepted** if the page has a plan that fits in its beats. With all else the same, more beats never undo an acceptance.
- A change whose plan doesn't fit is **late**. It says, for instance, "needs 14", which is for the shortest plan that was found. Giving it those beats always gets it accepted.
- In a fresh plan, dancers are matched to places so that the longest walk, over all costumes, is as short as it can be. Within that length, walks are kept short, and several short ones are preferred to one long one. So nobody is matched to a further place when that saves the change no steps. Other matchings that are just as good aren't tried.
- A fresh plan takes the fewest beats that any safe plan needs, unless the walks that were matched collide, even where another matching's wouldn't. Dancers then wait, go round someone or trade places, and the shortest plan isn't promised. If that lengthens the change enough for a matching with shorter walks, the planner goes over to that one.
- In a very crowded section, such as one with no empty cell, the planner may give up. The change then says "No route found", and that there may be one. The page never says that there's no way through. Giving up can take half a minute, and once cards have been handed out, up to 5 seconds more for each of the change's beats. That's about 40 seconds with 16 beats, and may be over ten minutes with 128. The page can be used meanwhile.
- There's no "try longer". The same two formations always get the same fresh plan, or always get none.

### The show and the cards

The **show** is the changes' plans, danced one after another. A **card** has one dancer's number, their start, and a move for each count of the show.

- The stage shows each dancer where their card puts them. *Routes* draws everyone's way, and pressing a dancer or picking their number follows them.
- A late change is played running over, at the set pace.
- The show stops before a change that has no plan, and the cards stop before the first that isn't accepted. Both say so. If that change is still being planned, as it may be just after a reload, the page says that instead, and shows no cards meanwhile.
- Until cards have been handed out, dancers are numbered by costume, and then from the front left.
- You can print the cards of everyone, one costume or one dancer. They're laid out for A4. A long card goes on to another sheet, so each of its changes has the dancer's number. On smaller paper, a very long change may be cut in two.
- A card that's printed again, after a reload or from the downloaded file, is the same as before if the parade hasn't been edited. Handed-out routes are saved with the parade. Any others rely on the planner giving the same answer each time.

### Handing out and reprinting

*Hand out* records the cards as they stand, with their routes, as the next **edition**. After that, a card is a **draft**, which has to be printed again, if its dancer is new, or its start or its moves differ from the latest edition. A handed-out number that nobody has any more is **withdrawn**.

- The page lists the drafts and the withdrawn numbers. If just the drafts are reprinted, and everyone else dances the card that they hold, they dance exactly the show on the stage.
- Moves are compared beat for beat within each change. So moving beats from one change to another makes every card a draft.
- A card is marked "Draft", or else with the edition in which it last changed. On paper, each of its changes has that mark too. You can print just the drafts, or just the cards that are marked with the latest edition.
- Until every change is accepted, all cards are drafts, and the page says that it can't tell what to reprint. It says so too if there's just one formation, and so no cards. With no dancers, every number is withdrawn.
- *Hand out* is enabled when there are cards, every change is accepted, and there's no edition yet or something to reprint or withdraw. It changes nobody's steps.
- *Plan afresh* asks first, and then forgets all editions. Undo takes back either button.
- A dancer who starts in the same cell and costume as in the latest edition keeps their number. The others of each costume, from the front left, take its leftover numbers, lowest first. Any more get new numbers, above all that were ever handed out.
- Dancers' and editions' numbers go up to 1,000,000,000. Where either would pass that, *Hand out* is disabled, and the page says that the numbers have run out and that planning afresh starts them again.

### Keeping routes through an edit

A route of the latest edition is a **standing route**, in the change into the same formation, while both its ends still hold its costume.

- The other dancers get short routes round the standing ones, within the change's beats. Keeping routes comes before finishing early, but never before fitting.
- If the standing routes fit, none changes when nobody needs a new route, or when just one dancer does and can get round them. Otherwise the planner tries to disturb few dancers. Neither the fewest dancers nor the shortest plan is promised, and there's no cap on the cards that an edit costs.
- A formation stays the same one when it's renamed, repainted or moved. One that has been added since the latest edition counts as a deleted one, repainted, while it has the position in the running order that the deleted one had in that edition. So a copy that replaces its original keeps the cards, if it's given the same beats. An edition from an older version of the page doesn't name its first formation, so that counts as added if it's moved to such a position.

### Dropping out

*Drop out*, on a card, erases that dancer from every formation, at the places on their card. Nobody else is moved in any formation.

- The button doesn't ask, isn't printed, and one Undo takes it all back. It's disabled until every change is accepted, and for the only dancer left.
- With no edition, it only erases. The others are numbered and planned afresh, which may make a change late.
- With an edition, everyone else keeps the places and steps that they had just before. So every change still fits, and no card becomes a draft. That's saved, and goes in the file.
- If nobody else's card is a draft, the show as it then stands becomes the latest edition, with the same edition number and marks. So there's nothing to reprint, withdraw or hand out.
- If someone else's card is a draft, the edition only loses the card of the dancer who left, and the show is saved beside it. The drafts and the withdrawn numbers stay listed until *Hand out*.
- A handed-out number that has dropped out is never given again, unless that's undone or you plan afresh. For that reason, an edition stays even when it has lost its last card.
- A newcomer who drops out before being handed a card doesn't use up a number, so later newcomers each move down one.

### Which plan is danced

A change is danced to the first of these that applies. With no edition, there's only the fresh plan.

1. It keeps the plan that a dropout left beside the edition, if its position, two formations, beats and rhythm are as they were then.
2. It keeps the handed-out plan, if both its formations are untouched and that plan fits.
3. It takes a way round the standing routes, if one is found within its beats.
4. It takes the plan that a dropout left, if only its beats or rhythm differ, and that plan fits.
5. It takes a fresh plan, if that fits.
6. It takes a way round the standing routes that's found with fewer beats. Each smaller number is tried, from the least.
7. It's late, with the shortest of the fresh plan and, if both formations are untouched, the handed-out one and the one that a dropout left. A way round is only looked for within the beats that it has, so fewer than it asks for may turn out to do.

So a change that would be accepted with no edition is still accepted, and a late one asks for no more beats than it would with none. The routes depend only on the parade and its latest edition, with any show that a dropout has left. That's why moving a dancer back brings back the old cards.

### Saving, files and Undo

- The browser keeps one parade. Each edit is saved at once, where a killed browser doesn't lose it, and a field that's being typed in is saved when the page is hidden or left. If edits couldn't be saved, the browser asks before the page is left.
- The page asks before another parade replaces yours, unless yours is the untouched sample or blank. If you open the parade that's already open, it only says so.
- A downloaded file is named after the section, or parade.json if that has no name.
- A file is refused, and nothing changes, if it has more than 6,000,000 bytes, isn't a parade, breaks a limit above, or has a damaged or unsafe edition. Saves and files from before there were editions open with none.
- A saved parade that can't be read stays as it is, with no download. The page says so and opens another, and the next edit moves the unreadable text to the storage key "parade.unread".
- Undo goes back 200 edits, and opening another parade counts as one. It lasts until the page is left or reloaded, or another tab edits the parade.

### Double clicks

A double click or tap counts as one press on *Delete formation*, on *Drop out*, on anything that closes a question or a menu, and on any button that its first press takes away. Quick presses on the grid, Undo, Redo and the beat buttons each count.

## What's proved

The planner isn't proved, and may miss a shorter plan or give up where there is one. Its routes are checked on every call. It's proved that this check passes just the safe ones, and that there's no other way to make a plan. The files named here are in site/src/rules.

These hold for every plan, at every pace and march:

- It starts with exactly the dancers of one formation and ends with exactly those of the next, each in one costume. So no plan joins formations whose counts differ. (`plan.stet`)
- With the march included, two dancers are never in one cell of the avenue, never trade cells, and never meet halfway through a step. Nobody exceeds the pace. (`change.stet`)
- The section advances in every change, and everyone is in their place from the beat that it says it needs. An accepted change ends within its beats. (`change.stet`)
- A change asks for the fewest beats that hold its plan, and is accepted just when it has them. It never asks for more than 128, or for too few for a dancer to walk straight to their place. (`rhythm.stet`, `change.stet`, `rehearsal.stet`)

These hold for every parade, however far the planner has got:

- A change says "counts differ" just when some costume's do, and its report has each such costume once, with both counts. It says "no route found" only if the planner gave up, and "planning" only while an answer is missing. (`rehearsal.stet`, `choice.stet`, `headcount.stet`)
- With all else the same, an accepted change that's given more beats is accepted once the planner has answered, whatever it finds or misses with each number of them. (`guarantees.stet`)
- The show has exactly the dancers of the first formation, each once, and with no edition they're numbered as the rules say. They keep their costumes, and each begins a change where they ended the last. (`show.stet`, `numbering.stet`)
- Each change of the show joins its own two formations, with its own beats and the parade's rhythm. It's played just if it and all before it have plans, and it's on the cards just if they all fit. If it's late, it's played in the beats that it asks for. (`answers.stet`, `rehearsal.stet`)
- A card has one move for each count, and wherever its dancer stops reading, those moves have taken them to where the plan has them. "Samba in place" comes only once they have no steps left. (`card.stet`)
- At any time, the stage is given the right change and count, with everyone where their card puts them, all equally far through their next move. Any two are at least a cell apart, adding the gaps along and across the avenue. Round a corner, that's 0.7 of a cell in a straight line. These hold to a millionth of a cell. (`frame.stet`, `glide.stet`)

These hold for every edition:

- Whether it was just handed out or read from a file, its changes are safe and accepted, no two of its cards have one number, and no number is over the limit. (`edition.stet`)
- Handing out records the show that's on the stage, with its numbers. Each change then has the very same routes, whatever the planner says, while its two formations are untouched and it fits, unless a dropout has left it others. (`roll.stet`, `guarantees.stet`)
- Once the planner has answered, a change that would be accepted with no edition is still accepted. A late one asks for no more beats than it would with none, and those beats get it accepted. (`guarantees.stet`)
- No two dancers have one number, and whoever starts in the same cell and costume keeps theirs. Anyone else gets a leftover number of their own costume, or one above all that were ever handed out. (`numbering.stet`, `roll.stet`)
- Every dancer has one card, in order of number. Once every change is accepted, it's listed as a draft just if the edition has no card with its number, start and moves, and until then all are drafts. A number is withdrawn just if nobody has it. (`roll.stet`)
- Whoever dances a card that isn't a draft is where the show has them, on every count. (`roll.stet`)

These hold for every dropout:

- Each formation loses the one cell that's on the dancer's card, which holds their costume. Every other cell, the names and the beats stay, and no edition is made or forgotten. (`dropout.stet`)
- With an edition, every change is still accepted, with the same beats and rhythm. Each route is one that another dancer had just before, step for step, whatever the planner says later. (`dropout.stet`, `guarantees.stet`)
- If the dancer's number was ever handed out, nobody is given it again, whatever is painted, handed out or dropped out, short of Undo or *Plan afresh*. (`dropout.stet`, `numbering.stet`, `roll.stet`)
- No reprint is hidden. The edition keeps its number, and each card in it was there before, with the same number, mark, start and moves. (`dropout.stet`, `edition.stet`)

It's also proved that *Move* keeps the counts (`stroke.stet`), and the compiler checks that the planner reads no clock and uses no unseeded random numbers. In site/src/app.stet, it's proved that *Plan afresh* takes effect only after a yes, and that a parade is replaced only after a yes or after the page has found no work of yours to lose. Those two claims, and the one that the page keeps each plan under its own formations, assume that Stet's vars and tasks behave as its model says.

The proofs are about what the page works out, and not what it draws or prints. They rule out a panic only in judging a change and putting the show together.

## What's checked as it runs

- The planner's routes have to be safe, and at most 60 steps long, or within the change's beats if they go round standing routes. If they weren't, the page would report an error, and the change would be neither accepted nor played.
- The others' routes have to be safe still, once a dancer has dropped out of an edition.
- A saved parade or a file has to be within the limits, and its edition's routes go through the same check as the planner's. Otherwise it's refused.

## What's only tested

- **Finding a plan.** Every claim would hold of a planner that always gave up. It's tried on up to 140 scattered dancers, and on solid bands of up to 104 that trade places. Tests also show that the page keeps planning until every change has an answer.
- **The fewest beats, and short walks.** The longest walk is compared with a plain model's for up to 273 dancers, and the others with every possible matching for up to six in each costume. A hundred scattered crowds in one costume are planned in the fewest steps.
- **Keeping standing routes** once a formation has been touched. One dancer's way round is compared with a plain model's, among up to 100 dancers. A hundred touch-ups of the sample each disturb at most 3 dancers in a change, and 24 in solid crowds of 104 at most 10.
- **The rest of an edition's rules.** These are the order of preference among plans, which number a dancer gets, which edition a mark names, that *Hand out* is enabled up to the limit, and that an edition reads back from its file. A small crowded parade is edited and handed out at random, and the list is compared with the cards that its dancers would hold.
- **The rest of a dropout's rules.** These are that each button takes its own card's dancer, that the others keep their numbers and cards, and what's left to reprint or withdraw. Dancers drop out between those random edits, and six in turn from crowds that have drafts and no beat to spare.
- **Which formation an added one counts as.** Two parades get the same random edits, and have to give the same cards though one has its formations replaced by their copies.
- **Printing a card again with no edition.** A crowded parade's 24 cards are compared after a reload, from its file in another browser, after many edits have been undone, and with a recording in site/src/views/handed_out. The routes of eight more changes are pinned in site/src/planner/search.tests. A change to the planner that alters only other routes would pass.
- **Double clicks.** Sixteen ways to close or delete something are each compared with a single press, in three windows.
- **Everything that the page draws and says.** One test reads the sample's 77 cards off the page and dances them, without the rules' code. Two more measure the crowd on the stage against those cards. Another follows the example above.
- **Editing and playing.** That covers painting, the ready-made shapes, the tempo, Undo, saving, files, what counts as your own work, how a step eases between cells, the camera's speed and the beat in the caption.

No test listens to the drums. Where a printout breaks between sheets, and what's left after the browser is killed, have only been checked by hand.

## The code

    stet prove --thorough             # proves the claims
    stet test --thorough --scripts    # runs the tests, and needs Chromium
    stet release                      # writes the site to site/dist

| In site/src | |
|-|-|
| rules/ | These are plain types and functions, with the claims. `choose`, in `choice.stet`, says which plan is danced. |
| planner/ | It matches dancers to places, and then has those who collide choose again until nobody does. `mending.stet` does that around standing routes. |
| state/ | It holds the open parade, the stroke in progress, the planning, the handouts, the player and the guard on double clicks. |
| views/ | They draw the stage, the panels and the cards. |

Helpers that tests share are in the files whose names end in `helpers.tests`. The slow models stay beside the tests that use them, and `views/performers.tests`, which dances the cards, imports nothing from the rules.

The page uses Stet's look, icons, tabs, menus, dialog, toasts, tooltips, shortcuts, uploads, sortable and undo. It leaves out extra/data_table, since a card is a strip of beats to print and nothing here is a table, and extra/zoomable, since a drag on the stage has to paint and not pan.
