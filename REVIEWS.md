# Reviews

## 2027-01-09, at d7c800e

I drove the release build in Chromium with the mouse, the keys and touch.

- **Cards.** I made 126 random moves, newcomers, dropouts, hand-outs and reloads, in parades of 8 to 160 dancers. After each, a separate script danced the cards as the page shows them. Nobody collided or missed a place, the drafts were just the cards that nobody held, and no dropped number came back.
- **Dropouts.** I tried several thousand through the rules' code, in the sample and in 1,500 small crowded parades, and then repeated the cases below on the page.
- **Saving.** Two tabs, a killed browser, painting while a field is being typed in, odd names and numbers, and files that are cut short, empty, unsafe, opened twice, or have a BOM or CRLF. Nothing went wrong. Nor did a double tap or a held Enter on *Drop out*.
- **Size.** With 240 dancers, 16 formations, 128 beats and pace 3, planning took 6 s, opening the cards 6 s, a dropout 1 s, and swapping two dancers after a hand-out 14 s.

I didn't check the drums, or where a printout breaks between sheets.

### Bugs

Both need an edition, and a draft among the other cards. The pace is a step a beat, with a march every 4 beats.

**1. A dropout costs other dancers their cards, and sends some to other places.**

- *Input.* Hand out the sample. In Heart, move C14 to B6. The page says "2 cards to reprint: No. 55, No. 71." Drop out No. 73.
- *Right answer.* No more than those two cards to reprint, and everyone else with the places that they had. The ticket says that "a dropout costs no cards", and README.md that "nobody else is moved" in any formation. The show on the stage is still safe without No. 73. README.md's exception warns that the list may change, but its reason is only to keep drafts listed, and that needs no new ones.
- *What it did.* "6 cards to reprint: No. 3, No. 16, No. 55, No. 57, No. 63, No. 71." Four cards that were good are now drafts. In Garland, No. 63 goes to B15 in place of B14, No. 55 to B8 in place of B15, and No. 71 to B14 in place of B8. So those two drafts are wrong too, if they were printed already.
- *Another.* Hand out the sample, move H11 to E6 in Butterfly, and drop out No. 2. No. 24's card was good, and now has another place in all four later formations.
- *How often.* After each of 70 random moves in the sample, I tried up to 20 dropouts. For 12 of the moves, one of them made the list longer.

**2. A dropout makes an accepted change late, and takes away all the cards.**

- *Input.* Paint these, and hand them out. In Formation 1, move B20 to B18. Both changes fit, with 5 cards to reprint. Drop out No. 2.

  | Formation | Beats | Gold | Green | Blue |
  |-|-|-|-|-|
  | 1 | | A21 B21 C20 D17 | A19 C19 C18 | B20 C21 C17 |
  | 2 | 6 | A19 A17 B20 C20 | A21 A20 D20 | B21 C19 D21 |
  | 3 | 4 | B20 B17 C18 D17 | B19 C20 D21 | A18 C21 D20 |

- *Right answer.* Both changes still fit, and there are nine cards. The other nine can walk just as they did a moment before, and README.md says that a change is accepted if it has a plan that fits.
- *What it did.* The first change says "needs 7". Cards says "No cards yet" and "Can't tell yet what to reprint." Giving it the seventh beat would alter every card. This is rare: I saw it in 1 of the 1,500 small parades, whose beats had none to spare, and never in the sample.

### For the owner to decide

1. **May a dropout make a change late when there's no edition?** The ticket has the others "planned as after any edit", and that did it in about 1 in 100 of the small parades. Take gold A21 C20 C19, green B21 B19 and blue C21 D18. Go in 3 beats to gold B20 C21 D20, green A20 A18 and blue A21 C19. It fits until No. 2 drops out, and then "needs 6".
2. **May a change ask for twice the beats that it needs?** Gold A21 D20 and green B20, going to gold B20 C21 and green D20, "needs 6". Three would do, with two steps each: A21 forward and right, D20 back and left, and B20 right twice.
3. **Is "No route found" good enough for a full section?** With all 273 cells in stripes of costumes, swapping two neighbors gets that answer after 29 s. README.md says "several seconds". The other changes that it gave up on took 21 to 30 s each.
4. **How many cards may one edit cost?** Among 200 scattered dancers in 8 formations, swapping two who were far apart in one formation cost 33 cards. README.md says that "few dancers are disturbed".
5. **Should Undo stop at 200 edits?** README.md, and the notice after a parade is replaced, say that it lasts until the page is left. I opened a file and made 206 edits, and the parade before it couldn't be brought back.
6. **Should a dropout clear someone else's withdrawal?** In the ticket's trio, erase No. 3 by hand, and the page says "Withdrawn: No. 3." Drop out No. 1, and that's gone, whether or not the card was taken back. The ticket asks for this.
7. **Should an unreadable save be offered as a download?** The page says that it couldn't be read, and opens the sample. Only the browser's own tools can reach the text.

## 2027-01-09, a second review, at fa1eed5

I drove the release build in Chromium, and looked where the first review didn't. The code hasn't changed since, so its two bugs stand.

- **Paper.** I printed to PDF and looked at the first sheets: the sample, and cards of 11 changes, on A4, and changes of 128 beats at pace 3 with long names, on A4 and A5. On A4, sheets broke between changes, and each had its dancer's number and mark. The 77 longest cards that there can be took 46 s to print.
- **Drums and playing.** Over 6 s, all 125 notes were set ahead of time, and within 8 ms of their quarter beat. I didn't listen to them. The slider and following a dancer work by the keys.
- **Editing.** A half-typed field followed by a tile, Add, Delete, Undo, Play, a stroke or a drag. Reordering by mouse and by touch, Ctrl+Z after *Hand out* and *Drop out*, odd titles as file names, and double clicks.
- **A stale tab.** One that was frozen, one brought back by the Back button, and one left with a field half typed. None wrote over the other tab's edits.
- **Planning.** On the page, ready-made shapes of 120 to 220 dancers, before and after a hand-out, took at most 4 s. Through the rules' code, 2,500 short moves in the handed-out sample cost at most 10 cards each, apart from two that made a change late. I also tried a range of beats after one move, in 8,000 handed-out parades and 300 times in the sample.

### Bugs

Both are small. The pace is a step a beat, with a march every 4 beats.

**1. One more beat makes an accepted change late.**

- *Input.* Paint these in lanes A to F and ranks 21 to 14, where Y is gold, G green, B blue and W white. Give the change 8 beats, and hand out. In Formation 2, move C20 to F20. Set the beats to 6, and it says "Accepted. Everyone is in place after 6 of 6 beats." Press *One beat more*.

      Formation 1    Formation 2
      WWYBGYG.       .GG...WY
      ..W..B.G       .B.YY..B
      YB.G.G.Y       WBW.WWGB
      .W..YWBG       BBY....W
      .B.B.GW.       GYW...BY
      WBYGY.YB       YGGGYBG.

- *Right answer.* Accepted. The plan that was on the stage a moment before fits in 7 beats, and README.md says that a change is accepted if it has a plan that fits. It warns that fewer beats than a change asks for may do, but not that more can undo an acceptance.
- *What it did.* "Needs more time. The shortest plan found takes 8 beats, and it has 7." Cards says "No cards yet", and a reload doesn't help.
- *How often.* In 2 of 2,000 crowded parades of 24 to 47 dancers, and I repeated both on the page. Never in 6,000 smaller ones, or in the sample.

**2. A double click on the answer to "Replace this parade?" paints on the formation behind it.**

- *Input.* In a window of 1400 by 900, rename the sample's section, and stay on Butterfly with the gold brush. Choose *File*, *New blank parade*, and double-click *Cancel*.
- *Right answer.* The parade is as it was. The director cancelled in order to keep it, and never pressed on the grid.
- *What it did.* The blue dancer at J5 turned gold, and that was saved. The only warning is that the first change says "counts differ". Undo takes it back until the page is reloaded. At 1920 by 1080 it erased the dancer at I7, and at 1366 by 768 it added one at K4.
- *Another.* Edit the sample, choose *Open the sample*, and double-click *Replace*. It opens with 78 dancers. Undo, which the notice says "brings back the last one", then takes away only the stray dancer.

### For the owner to decide

1. **Should a copy of a formation keep its routes?** Hand out the sample, select Heart, add a formation, and delete Heart in place of its copy. The page says "No cards to reprint.", and *Hand out* is disabled, so nothing shows that two changes have lost their standing routes, and they can't be recorded again. Moving C14 to B14 in the copy then costs 62 cards, where in Heart it costs 1. README.md says that an added formation is never taken for a deleted one.
2. **Should a double click on *Delete formation* count as one press,** as it does on *Drop out*? On Heart in the sample it deletes Wave too, with no notice, and the remaining changes still fit. Two Undos bring both back.
3. **Does paper smaller than A4 matter?** On A5, a change of 128 beats at pace 3 is taller than a sheet. It's cut through a row of beats, and the rest is on a sheet with no dancer's number or mark.
