# Parade Formation Painter

A samba school's director paints the formations for one section of the parade, with a color for each costume, and says how many beats separate them. The page finds a route for every dancer, plays the changes as the section marches down the avenue, and prints a card of moves for each dancer.

It's written in Stet, whose pages are experimental, and it has only been tried in Chromium. There's no server. The parade is saved in the browser, and the File menu keeps it in a file.

    stet run --watch                  # serves it at http://127.0.0.1:8080
    stet prove --thorough
    stet test --thorough --scripts    # needs Chromium
    stet release                      # writes the site to site/dist

## Using it

1. **Paint.** Pick a costume and drag across the grid. Tap a dancer in that costume to take them away.
2. **Add a formation.** It starts as a copy of the selected one. *Move* and *Arrange as…* keep the counts. If you paint, each costume shows how many it has too many or too few.
3. **Set the beats.** Each change says that it fits, how many beats it needs, or which counts differ.
4. **Play.** *Routes* draws everyone's way, and pressing a dancer follows them.
5. **Print** from *Cards*, for everyone, one costume or one dancer.

Press `?` for the keys.

## The rules that it keeps

- Dancers never change costume, appear or vanish.
- If two formations that follow each other have different counts, each costume that differs is reported with both numbers.
- No two dancers share a cell or pass through each other. One may step into a cell as another leaves it.
- Nobody exceeds the pace.
- A change is accepted if it has a plan that fits in its beats.

The brief left these open, so they're decisions:

- The section is 21 ranks by 13 lanes, and routes stay inside it. A step is one cell forward, back, left or right. There are six costumes, up to 16 formations, and 1 to 128 beats for a change.
- **The march counts toward the pace.** The pace is 1, 2 or 3 steps a beat. Every 2, 4 or 8 beats, everyone spends one of those steps going forward together. Each change is counted from 1, and marches on its first beat.
- A dancer who arrives early holds their place in the formation.
- A change that needs more time is played running over, at the set pace.
- The show stops before a change that has no plan, and the cards stop before the first that isn't accepted. Both say so.
- "Needs 14 beats" is for the plan that was found, and a shorter one may exist. Giving it those beats always gets it accepted, since a plan doesn't depend on its beats.
- In a very crowded section, such as one with no empty cell, the planner may give up after several seconds. The change then says "No route found".

## What's proved

The planner isn't proved. Its routes are checked on every call, and it's proved that the check passes just the safe ones, and that there's no other way to make a plan. For every plan, at every pace and march:

- It starts with exactly the dancers of one formation and ends with exactly those of the next, each in one costume. (`plan.stet`)
- On the avenue itself, with the march included, two dancers are never in one cell, never trade cells, and never meet halfway through a step. Nobody covers more cells in a beat than the pace. (`change.stet`)
- The section advances in every change, and everyone is in their place when it ends. An accepted change ends within its beats. (`change.stet`)
- The beats that a change asks for are the fewest that hold its plan, and it's accepted only if it has that many. (`rhythm.stet`, `rehearsal.stet`)
- Through a whole show, the same dancers keep their costumes, and each begins a change where they ended the last. (`show.stet`)
- Each move worked out for a card takes its dancer to where the plan has them next, and the changes chosen for printing are just those before the first that isn't accepted. (`card.stet`)

It's also proved that a change is called mismatched just when some costume's counts differ, and that the list of mismatches has each such costume once, with the right numbers. (`rehearsal.stet`, `headcount.stet`)

## What's only tested

- That the planner finds a plan, and a short one. It's tried on up to 140 scattered dancers, and on solid bands of up to 104 that trade places.
- That each change is given the plan for its own two formations.
- Painting, the ready-made shapes, undo, saving and files.
- All that the page draws and says, including the motion between counts and the signs and words on the cards. One test reads the sample's 77 cards off the page and dances them, without using the rules' code.

No test listens to the drums, or checks where a printout breaks between sheets.

## The code

| In site/src | |
|-|-|
| rules/ | Plain types and functions, with the claims |
| planner/ | Matches dancers to places, and then has those who collide choose again until nobody does |
| state/ | The open parade, the stroke in progress, the planning and the player |
| views/ | The stage, the panels and the cards |

It uses Stet's look, icons, tabs, menus, dialog, toasts, tooltips, shortcuts, uploads, sortable and undo. It leaves out extra/data_table, since a card is a strip of beats to print and nothing here is a table, and extra/zoomable, since a drag on the stage has to paint and not pan.
