# Reviews

These record the page as it was. The owner has since answered their questions, in README.md, and bugs 1 to 4, 6 and 8 are mended. Bug 5 still stands. So do the headlines and drawings in 7, 9 and 10, since no loaf or headline was to change, though the explanations under them are now true.

## 2027-01-08, of a54cd26

I drove the built page in Chromium. "The good recipe" is the one in TICKET.md, and weights are in the order flour, water, salt, yeast.

**Tried, with nothing wrong in the sums or the saving**
- The ticket's cases A to H, odd and huge text in the Dough field, and about 400 drawn scalings against a separate model. The good recipe still wins at every weight from 699 to 1136 g.
- 900 drawn recipes of up to 16 cards, with each timetable, clash, lateness and weight worked out separately. None broke the page, and the slowest bake took a quarter of a second. I also read what Len says of about 200 single changes to the good recipe.
- Baking twice, Undo, "Lay out again", "Start again" and a journal of 36 bakes. Dragging, removing and reloading with a weight half typed. Two tabs, a frozen tab, the Back button, and storage that's full or blocked.

### Bugs, worst first

1. **"Bland" gives advice that does nothing for a recipe that goes by the clock.**
   - Input: on a fresh page, set the salt to 10 g and the yeast to 5 g, and bake. Then try 3 g of yeast, and 1 g.
   - It did: January says "Flavour takes time. A longer rest gives it that, and so does less yeast", all three times. The ripeness is 19 each time, and following the advice takes January from 1 of 5 to 0 of 5.
   - Right: Len offers less yeast only where it would help. His explanations are the puzzle's clues, and every player starts from these cards.
2. **With two Mix cards, Len gives her own amount as the one that's too much.**
   - Input: the good recipe, with a 5 min Mix of 160, 115, 3 and 0 g after step 2.
   - It did: "Too big. … She used less flour than this. Step 1, Mix, left the flour at 500 g." With just 50 g of water on that card, it's "A puddle. Dough this wet runs outward … Step 1, Mix, left the water at 72% of the flour." "Salty" (2%) and "Tastes of yeast" (0.8%) do the same.
   - Right: whichever card is named, the criticism gives the amount that's at fault, here 660 g or 82%. Her card says 500 g, and all four numbers are those of the winning recipe.
3. **Yeast that never had a minute to work is praised for the flavour.**
   - Input: Mix 500, 360, 10 and 0 g until smooth, Rest 20 min, Fold until it pulls back, Rest 3 h, Mix in 4 g of yeast for 5 min, Shape until taut, and then the good recipe's steps 7 to 9.
   - It did: both kitchens say "Nutty and rounded. A little yeast had long enough to make flavour as well as gas", beside "Squat" at 1.0×.
   - Right: no such praise. Dough only ferments while it rests (README.md), this yeast never rested, and it made no gas.
4. **"Thick and dull" says that there was no steam at the start, when there was.**
   - Input: the good recipe, with step 7 (lid on) lasting 10 min.
   - It did: "With no steam around it at the start, the crust dried hard."
   - Right: that the lid came off too soon. It was on from the start, so the player is told to do what they already did.
5. **The finished loaf's strength still shows as two numbers.**
   - Input: the good recipe, with Rest 30 min and Fold until it pulls back added twice after step 3.
   - It did: August's chart ends at "Strength 85", and "Rubbery" says "The finished loaf's strength is 86".
   - Right: one number, since TICKET.md says that "one measure shouldn't show as two numbers".
6. **On a narrow phone, a Bake card's temperature can't be read.**
   - Input: the good recipe, in a window 320 px wide.
   - It did: the oven menu shows "at …", and "lid on" is drawn over the + button. A card's 1000 g shows as "10…". At 360 px, the oven menu shows "at 23…".
   - Right: the numbers can be read, and the controls don't overlap.

### For the owner to decide

These follow README.md's rules, but could hurt a player.

- **Should "too much" name the card that tipped the loaf over?** It names the one that added most. Add a 10 min Bake (230 °C, lid off) after the good recipe's step 8, and "Burnt" names step 8, which stopped at conker brown as she did. The added card isn't named, and nor is it in bug 2.
- **Should blame reach the yeast?** In bug 3's recipe, "Squat" names step 4, which has no yeast in it and leaves the size at 1.0× whether it lasts 10 min, 3 h or 24 h. Nothing mentions the late yeast. And the good recipe with 2 g of yeast gets three criticisms in January, all of step 6, and none of them mentions yeast.
- **Should the Dough field warn when rounding changes the recipe?** It's silent in each of these, though Undo mends them until the page is reloaded.
  - The good recipe at 100 g and then at 874 g again is 498, 358, 9 and 9 g, which "Tastes of yeast". Turning to another tab with "105" of "1050" typed rounds it in the same way.
  - 600, 390, 7 and 3 g at 100 g has no salt.
  - The yeast that's kept may be dead. With 500, 360, 10 and 1 g and kettle water on step 1, and 4 g of yeast on a later Mix, 150 g keeps only the scalded gram.

## 2027-01-08, a second review, of 9e7cf12

I drove the built page in Chromium, and looked where the review above didn't. The code hasn't changed since, so its six bugs stand, and these are numbered on from them.

**Tried, with nothing wrong but what's listed below**
- About 1,300 recipes that are up to four changes from the good one, reading each kind of criticism that they brought. I also set the drawings of about 20 loaves beside Len's words.
- The puzzle as the clues give it. All 36 readings win (352 to 375 g of water, 3 or 4 g of yeast, and 10 to 30 min for the tea), and each day can be met by following its hint.
- The keyboard, dragging by touch, a phone on its side, dark mode, and printing a day's clean card of 9 and 16 cards on A4 and Letter.
- "Wind back" through a stalled step. Editing, baking again and reloading while a bake plays. Sorting a journal of two pages. Recipes built to be slow, of which the worst took a second.

### Bugs, worst first

7. **A splash of water leaves "Streaks of flour" in a dough that was already smooth.**
   - Input: the good recipe, with a 3 min Mix of 0, 10, 0 and 0 g after step 2. Holding the salt back for that card does the same.
   - It did: "Streaks of flour. The mixing stopped while there were still dry pockets", with white streaks drawn on the slice. Both loaves are 4 of 5, so it costs the win.
   - Right: no dry flour. All of it went in at step 1, which ran until it turned smooth. If the water or salt isn't mixed in, Len should say that.
8. **Len speaks of a rise, and of yeast at work, in a loaf that had neither.**
   - Input: the good recipe with 0 g of yeast.
   - It did: "Steam kept it supple while it rose", under "A brick. With no live yeast, it came out the size that it went in."
   - With 5 g of salt as well, it's "the yeast had little to hold it back", and with 20 g, "it slowed the yeast as well". A fresh page shows the first of those once its yeast is set to 0 g.
   - With 7 g of yeast and kettle water on step 1, and 1 g of yeast on a 5 min Mix after step 2, January says "So much yeast hurries the rise". Both rises stalled, the loaf is "Squat", and nothing mentions the scalding.
   - Right: explanations that are true of this loaf, and don't contradict each other.
9. **A loaf with almost no water is "Moist and well set".**
   - Input: the good recipe with 36 g of water, as a slip for 360 g, or with 1 g.
   - It did: ticks the crumb as "Moist and well set", and scores the loaf 4 of 5.
   - Right: 500 g of flour with 1 g of water isn't moist, so the crumb isn't as he remembers.
10. **A loaf that's praised as "Tall and round" is drawn flatter than one that's faulted as "Sprawling".**
    - Input: Mix 500, 360, 10 and 4 g (blood warm) until no dry flour is left, Shape until taut, Rest until it has risen by half, and then the good recipe's steps 7 to 9.
    - It did: "Tall and round. A tight skin sent the rise upward instead of outward", of a slice that's plainly lower and wider than her outline. January's is drawn 333 wide by 126 high, and hers 294 by 167. The good recipe with a 2 min Shape is 338 by 145, and is "Sprawling".
    - Right: the drawing and the verdict agree, since SPEC.md has the slice explained beside his recollection.

### For the owner to decide

- **Should a win be announced while "Away from home" is showing?** Turn to it on a fresh page, and bake the good recipe with step 8 lasting 20 min. That's the first win, but the page says "Neither loaf is hers yet", has no ending, and opens the diary without a word. The reverse happens with step 9 by the boiler: "It's her loaf in both kitchens", though August stalled and it's no win.
- **Are cards that read the same "the same cards"?** Bake the good recipe, remove step 9, and add a Rest that waits until the loaf is cool. The page says "The cards have changed", and baking adds a second row. README.md says that baking the same cards twice running adds only one.
