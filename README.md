# Her Bread Recipe

Ida baked the same loaf every Saturday. Len has her stained card, and what he remembers. This page is a puzzle: find one recipe that makes her loaf in both a January and an August kitchen.

- Read her card down its eight numbered lines, and press the stains for clues.
- Arrange Mix, Fold, Rest, Shape and Bake cards, and end each by the clock or by a sign.
- Type a weight in the Dough total, and every Mix card is weighed out again to make that much.
- Bake. Both kitchens follow the cards, and each loaf is sliced and set against Len's memory. Every criticism links to a card.
- "Wind back" replays any moment, and "Away from home" tries two more kitchens.
- Once her loaf is found, Len's diary has three days to fit it around.

It's written in Stet, whose pages are experimental. It has only been tried in Chromium.

    stet run --watch                  # serves it on port 8080, and needs Node 22.15 or later
    stet prove --thorough
    stet test --thorough --scripts    # needs Chromium

## The rules, and what's proved

The proofs cover the game's rules, and not the page around them. **What the page reads, words, shows, draws and saves is only tested,** and so is Undo. That includes all of Len's explanations, praise and advice, which are tested against a replay of the dough on some thousands of drawn recipes.

It's proved that judging a recipe always ends. That scaling ends, and that nothing panics, are only tested. The ranges of weights, times and oven dials are checked at run time, as they're typed or read from storage.

**A step that waits for a sign ends when the dough first shows it, or reports that it never will** (waiting.stet, stages.stet). It's proved that the step ends in the first minute that shows the sign, and that "never" is reported only if no wait, however long, would show it. Len is then proved to give up after just the time that's given below. What each sign means, such as how large "doubled" is, is only tested.

**Ingredient totals are exact in whole grams** (recipe.stet, stages.stet, dough.stet). It's proved that the recipe's totals, and the dough in every kitchen, are the sums of the Mix cards. It's also proved that a loaf and its steam add up to the dough, and that a loaf never gains weight or loses more than its water.

**A typed dough weight changes only the weights on Mix cards, and a refused one changes nothing** (scaling.stet, shares.stet). It's proved that:

- every card keeps its place and all but its weights, and 0 g stays 0 g;
- the dough then weighs just what was asked for, and each weight and each ingredient's total is less than a gram from its exact share;
- a dough that had yeast still has some, though it may be on a card whose kettle water kills it;
- a new weight is refused just when there's no dough, it's under 100 g, or a card would need more than 1000 g, and the reason is a true one;
- a refusal, or the weight that the dough already has, leaves the cards as they were.

A gram is a lot of salt or yeast, so a small dough may be far from the recipe's proportions, and scaling it up again keeps the error. Apart from that gram of yeast, which weights are rounded up is only tested.

**Every criticism points to a step that contributed to the fault** (blame.stet, fairness.stet, ranking.stet, hindsight.stet). A fault is too much or too little of a *gauge*, such as salt, air or strength. It's proved that a loaf gets one criticism for each fault that it has and for no other, and that the card is chosen by the rules below. It isn't proved that this card is the player's mistake, or that changing it would help, since the rules follow only the fault's own gauge. So when too little yeast makes a Rest run long, Len names the Rest for the sour loaf, and not the Mix.

For **too much**, he names the card that added most, not counting what later cards took away again. That may be a card that's just as she had it, when a later one tipped the loaf over.

For **too little**, he asks three things of each card:

- Did it *stop short?* It did if raising the gauge was its job, and the loaf would have had more with the card's best ending. That's the one that leaves the gauge highest, so a Rest that runs past its peak counts too. For an ingredient, it stopped short if it could have put more in, and no later card made up the lack.
- Did it *take some away?* It did if it lowered the gauge, and no later card raised that to enough.
- Did it *do harm?* It did if it stopped short, or if it took some away and the loaf would have had more without the card.

When he imagines another ending, or no card, the later steps keep their times. Only a card's own jobs count, so a Mix isn't named for the air that a weak dough can't hold. Flour that goes in after a Fold counts as taking strength away and doing harm if the dough is weak from then on, even where kneading hides the loss.

He works back from the end of the recipe. He stops at a card that stopped short, or at one, other than a Rest, that did harm to a dough that had enough. Of the cards that he has seen stop short or take some away, he chooses in this order:

1. One that did harm. A harmless card is never named while any card did harm.
2. For a weak loaf, anything but a Rest of 20 min or less. Such a Rest is never named while any card stopped short.
3. The one that left most undone or took most away, and the later one in a tie.

If no card stopped short or took any away, he names the last card that had the job, or else the first Bake. That card may have taken 0 min, or done all that it could, as with a Rest before the yeast goes in.

These proofs take as given the dough model, the endings that each card offers, and the table of faults with its gauges, limits and order. Those are only tested. So is that the earliest of equally good endings counts as the best.

**Which criticisms Len gives, and his score, follow from the loaf's faults** (trial.stet). It's proved that he criticizes each of shape, holes, crumb, crust and taste just when it has a fault, and that he picks the first such fault in the table. The score counts those of the five that have none. A loaf is hers just when it has no fault and every sign came. The news away from home rests on a check that's proved to pass just for her loaf in both January and August. The news's words, the turning of the page, and that the ending takes both those kitchens are only tested.

**When Len faults the finished loaf's strength or ripeness, its number is outside her range** (her_range.stet). It's proved that just "Crumbly, like cake", "Rubbery", "Bland" and "Sour" have such a number, that it's the loaf's own, rounded away from hers, and that her range is just where a loaf has neither too much nor too little. That doesn't cover a step's numbers, or the chart's, which always round down.

**Len says that a kind of step is missing only when it is** (omissions.stet). It's proved that a step is found missing for a fault just when the owner's table below says so.

**A recipe is refused only for a true reason** (recipe.stet). It's proved that a recipe is followed just when it begins by mixing flour and water, has a Bake card, and after that only rests or bakes. It's also proved that a card can be added just when there are fewer than 16 (sheet.stet).

**A step is marked as a clash just when it needs Len while he's away** (schedule.stet, punctuality.stet). That's proved for any steps on any day. So are each step's start and end, which clash is the first, whether a loaf is late and by how much, and which step is named for that. It's also proved that steps which fit a day never leave a loaf in the oven, or a step to be ended, while he's away.

**The diary never changes a kitchen's loaf or its steps' lengths** (schedule.stet). It's proved that the timetable gives each step just the minutes that it took, with no gaps. That the loaves are the same whichever day is chosen is only tested.

**A day is ticked just when some bake has met it** (journal.stet). It's proved that a new bake meets a day just when its cards give her loaf in both of that day's kitchens, with no clash and in time, and that the tick is for the newest bake that did. The ticks aren't saved, but worked out from the journal, so bakes from before there was a diary count.

**No number of bakes removes the newest win from the journal, or the newest bake that met a day** (journal.stet). It's proved that the journal keeps just those and the last 30, in order, once each and unchanged. A win is her loaf in both January and August. It's also proved that a new row has each kitchen's own result, and that baking the same cards twice running adds only one row. Numbering the rows is only tested.

**Also only tested:** that the puzzle can be solved from the clues, that January's times fail in August and the reverse, and how the model behaves. The model is made up for the game, and hasn't been measured against real bread.

## Decided by the owner

- **A recipe that's missing a kind of step has its cards ranked like any other.** No card can stand for the missing one, so Len says it in the explanation, whichever card is named, and only when it's true. He calls it by the name on the button that adds it.

  | Criticism | He says that the recipe has |
  |-|-|
  | Crumbly, like cake | no Fold |
  | Sprawling | no Shape |
  | Squat, Close and heavy, or Bland | no Rest before the first Bake |
  | Smeared by the knife | no Rest after the first Bake |

- **"Too much" names the card that added most,** and not the one that tipped the loaf over. Blame follows only the fault's own gauge.
- **The journal keeps the last 30 bakes, the newest win, and the newest bake that met each day,** and lists none twice. A win is her loaf in both January and August. A kept row has its number, its marks and "Lay out again". Once a newer bake has done the same, the older is a bake like any other. "Start again" forgets everything, and so shuts the diary.
- **The diary opens once the journal holds a win.** Choosing a day shows the latest bake in that day's kitchens, with a timetable for each.

  | Day | Kitchens | He starts | He's away | Loaf wanted by |
  |-|-|-|-|-|
  | Jo comes to lunch | January, August | 07:00 | never | 13:00 |
  | Market day | January, August | 08:00 | at the market, 09:00 to 13:00 | 19:00 |
  | The picnic | Jo's flat, the cottage | 18:00 | in bed, 22:00 to 06:30 next day | 12:00 next day |

  - Steps follow without a gap and never wait for Len. He's away just once, however long the recipe runs.
  - He's needed all through a Mix, Fold, Shape or Bake, and at the moment that a Rest ends. A step *clashes* if it needs him while he's away. He's there at the minute that he leaves, and at the minute that he's back. Every clash is marked, and he speaks of the first.
  - A loaf is *late* if its last step ends after the deadline. He names the step that took most minutes, not counting those while he was away, and a tie goes to the later step. Neither a clash nor lateness is a fault of the loaf.
  - A day is *met* by her loaf in both of its kitchens, with no clash and in time. Every bake counts for all three days, even one from before the diary opened. The diary ticks the day, and the bake's clean card has both timetables.
  - A step that takes no time still needs Len at that moment, so it can clash.
  - The chosen day isn't saved. "Put the day aside", pressing the day again, or turning to the other two kitchens puts it aside. While a day is chosen, the ending and its clean card are for meeting that day.
  - While a bake plays, the diary stays as it was and the timetables are hidden, so that they don't give away the ending.
- **The journal's first win turns the page to "At home",** and shows the ending, once it has played or been skipped. No other bake turns the page.
- **Away from home, with no day chosen, the news names its kitchens,** and says whether the bake makes her loaf in both January and August. Nothing gives that away while a bake plays.
- **"Crumbly, like cake", "Rubbery", "Bland" and "Sour" give the finished loaf's number and hers,** which is a strength of 54 to 84 or a ripeness of 27 to 90. The loaf's is rounded away from hers, and the step's numbers are rounded the same way: up for "Rubbery" and "Sour", and down for the other two.
- **Any other criticism of too much gives the finished loaf's amount, if that differs from the named step's.** It's worded and rounded as the step's is, so "Sunken" and "Ragged" give the strength that's left. Len never gives her amounts of water, salt or yeast, since they're the puzzle.
- **"Bland" offers less yeast just when** a Rest before the first Bake spent time waiting for a sign that came, and the dough has more than 1 g of yeast. Less yeast only gives flavour by making such a wait longer.
- **What Len says happened to a loaf did happen,** in praise or blame. A headline goes by the fault alone, but its explanation has to be true of that loaf.
- **The Dough total is a field.** A weight that's typed there has all the Mix cards weighed out again in proportion, so that the dough weighs that much. Nothing is baked.
  - Only the weights on Mix cards change, and 0 g stays 0 g. One Undo takes it all back, and leaving the field as it was changes nothing.
  - A weight is typed as on a card. It's refused if it's under 100 g, or if a card would need more than 1000 g of anything. A refusal says why, and leaves the recipe as it was.
  - While no card weighs anything out, the field can't be used.
- **A typed dough weight is met to the gram,** with no warning of rounding. Each ingredient's total is its exact share, rounded up or down, and so is each weight on a card. The totals are settled first, and then shared among the cards.
  - The spare grams go first to what would otherwise be 0 g, beginning with the yeast, and with the earliest card. After that they go to the largest fractions.
  - So a share of under 1 g can still become 0 g, if the spare grams run out, and scaling up again won't bring it back. If that's step 1's flour or water, the recipe can't be baked until it's mended or undone.
  - The 1000 g limit is on the exact share, so 1000.2 g is refused, and is called 1001 g.
  - Typing the weight that the dough already has is never refused, even if it's under 100 g.
- **A card that's removed and made again is a new card,** even if it reads the same. The page says that the cards have changed, and baking them adds a row to the journal.
- **From 320 px up, every weight and choice on a card shows whole,** with nothing overlapping and no sideways scrolling. Cards grow taller on a phone.
- **A limit: when Len weighs a card, later steps keep their times,** and don't wait for their signs again. So very rarely he names a card on which no ending helps, because a stronger dough would then rest for longer.
- **A limit: saves stay in the browser's local storage.** A browser that's killed can lose the last minute of them.

## Decided here, where the brief is silent

- A recipe has at most 16 cards. It begins by mixing flour and water, has a Bake card, and after that only rests or bakes. Shape is a fifth kind of card.
- If a sign will never come, Len gives up and goes on, so there's still a loaf to cut. He gives a Mix 20 min, a Fold or a Shape 10 min, a Rest 8 h and a Bake 1 h. That loaf can't count as hers.
- A sign that already shows takes no time. Sizes are measured from the freshly mixed dough.
- Dough only ferments while it rests. Water from the kettle kills the yeast on the same card.
- Len mentions one fault for each of shape, holes, crumb, crust and taste, so mending one may uncover another.
- Where his usual explanation wouldn't be true, Len says less, or says what did happen.
  - He says that a loaf rose in the oven, or spread as it rose, only if it isn't squat. One that had risen and then lost it has "hardly risen again".
  - He says that yeast was slowed, unchecked or hurried only if a Rest added a tenth to the dough's size while it had that much salt, or live yeast. It's never unchecked or hurried if a Rest stalled before the oven.
  - Yeast gets the credit or the blame for ripeness only if the Rests that it was alive for gave enough by themselves.
  - "Streaks of flour" names what wasn't mixed in, if all the flour was. "Thick and dull" says that the lid came off too soon, if the first Bake had one. "Tall and round" admits that a weak dough is weak.
- Any recipe with no faults in January and August wins. The other two kitchens don't count toward that.
- A bake that's cut short by pressing Bake again is in the journal, but hasn't been tasted, so the diary stays as it was until the new one ends. If it was the first win, the new bake takes its place, and turns the page if it wins too.
- A day's clean card takes one sheet for a recipe of nine cards, and two for the longest.
- The recipe and the journal are kept in the browser. A typed weight is saved at Enter, or on leaving its field or the page.

## The code

It's all in site/src. The rules have no vars or views: besides those above, they're in weights, kitchens, days, signs, faults and gauges, and timeline, slice, what_happened, wording, remarks and measurements work out what's shown. Fairness, hindsight, ranking and punctuality hold only definitions for the claims, and are never built into the page. The state is in bench and baking, and the rest are views. The tests are beside them, except for test/cards_fit.mjs, which measures the built page's cards in Chromium.

The page uses Stet's look, sortable, data_table, undo, icons, dialog, menus, tabs, toasts and tooltips. The comparison with Len's memory isn't a data_table, since it's five passages of prose with nothing to sort. The diary's days aren't tabs, since all three show at once and none need be chosen. It has no shortcuts widget, since its few commands are all buttons in view.
