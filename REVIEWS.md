# Reviews

## 2027-01-09, at d7c800e

I drove the release build in Chromium with the mouse, the keys and touch.

- **Cards.** I made 126 random moves, newcomers, dropouts, hand-outs and reloads, in parades of 8 to 160 dancers. After each, a separate script danced the cards as the page shows them. Nobody collided or missed a place, the drafts were just the cards that nobody held, and no dropped number came back.
- **Dropouts.** I tried several thousand through the rules' code, in the sample and in 1,500 small crowded parades, and then repeated the cases below on the page.
- **Saving.** Two tabs, a killed browser, painting while a field is being typed in, odd names and numbers, and files that are cut short, empty, unsafe, opened twice, or have a BOM or CRLF. Nothing went wrong. Nor did a double tap or a held Enter on *Drop out*.
- **Size.** With 240 dancers, 16 formations, 128 beats and pace 3, planning took 6 s, opening the cards 6 s, a dropout 1 s, and swapping two dancers after a hand-out 14 s.

I didn't check the drums, or where a printout breaks between sheets.

### Bugs

Both need an edition, and a draft among the other cards. The pace is a step a beat, with a march every 4 beats.

**1. A dropout costs other dancers their cards, and sends some to other places.**

- *Input.* Hand out the sample. In Heart, move C14 to B6. The page says "2 cards to reprint: No. 55, No. 71." Drop out No. 73.
- *Right answer.* No more than those two cards to reprint, and everyone else with the places that they had. The ticket says that "a dropout costs no cards", and README.md that "nobody else is moved" in any formation. The show on the stage is still safe without No. 73. README.md's exception warns that the list may change, but its reason is only to keep drafts listed, and that needs no new ones.
- *What it did.* "6 cards to reprint: No. 3, No. 16, No. 55, No. 57, No. 63, No. 71." Four cards that were good are now drafts. In Garland, No. 63 goes to B15 in place of B14, No. 55 to B8 in place of B15, and No. 71 to B14 in place of B8. So those two drafts are wrong too, if they were printed already.
- *Another.* Hand out the sample, move H11 to E6 in Butterfly, and drop out No. 2. No. 24's card was good, and now has another place in all four later formations.
- *How often.* After each of 70 random moves in the sample, I tried up to 20 dropouts. For 12 of the moves, one of them made the list longer.

**2. A dropout makes an accepted change late, and takes away all the cards.**

- *Input.* Paint these, and hand them out. In Formation 1, move B20 to B18. Both changes fit, with 5 cards to reprint. Drop out No. 2.

  | Formation | Beats | Gold | Green | Blue |
  |-|-|-|-|-|
  | 1 | | A21 B21 C20 D17 | A19 C19 C18 | B20 C21 C17 |
  | 2 | 6 | A19 A17 B20 C20 | A21 A20 D20 | B21 C19 D21 |
  | 3 | 4 | B20 B17 C18 D17 | B19 C20 D21 | A18 C21 D20 |

- *Right answer.* Both changes still fit, and there are nine cards. The other nine can walk just as they did a moment before, and README.md says that a change is accepted if it has a plan that fits.
- *What it did.* The first change says "needs 7". Cards says "No cards yet" and "Can't tell yet what to reprint." Giving it the seventh beat would alter every card. This is rare: I saw it in 1 of the 1,500 small parades, whose beats had none to spare, and never in the sample.

### For the owner to decide

1. **May a dropout make a change late when there's no edition?** The ticket has the others "planned as after any edit", and that did it in about 1 in 100 of the small parades. Take gold A21 C20 C19, green B21 B19 and blue C21 D18. Go in 3 beats to gold B20 C21 D20, green A20 A18 and blue A21 C19. It fits until No. 2 drops out, and then "needs 6".
2. **May a change ask for twice the beats that it needs?** Gold A21 D20 and green B20, going to gold B20 C21 and green D20, "needs 6". Three would do, with two steps each: A21 forward and right, D20 back and left, and B20 right twice.
3. **Is "No route found" good enough for a full section?** With all 273 cells in stripes of costumes, swapping two neighbors gets that answer after 29 s. README.md says "several seconds". The other changes that it gave up on took 21 to 30 s each.
4. **How many cards may one edit cost?** Among 200 scattered dancers in 8 formations, swapping two who were far apart in one formation cost 33 cards. README.md says that "few dancers are disturbed".
5. **Should Undo stop at 200 edits?** README.md, and the notice after a parade is replaced, say that it lasts until the page is left. I opened a file and made 206 edits, and the parade before it couldn't be brought back.
6. **Should a dropout clear someone else's withdrawal?** In the ticket's trio, erase No. 3 by hand, and the page says "Withdrawn: No. 3." Drop out No. 1, and that's gone, whether or not the card was taken back. The ticket asks for this.
7. **Should an unreadable save be offered as a download?** The page says that it couldn't be read, and opens the sample. Only the browser's own tools can reach the text.
