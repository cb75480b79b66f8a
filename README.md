# Her Bread Recipe

Ida baked the same loaf every Saturday. Her husband Len has only her stained card, and what he remembers. This page is a puzzle, in which you arrange step cards until one recipe makes her loaf in both a January and an August kitchen. Once you've found it, Len's diary has three days to fit it around.

## Run it, and bake a first loaf

The page is written in Stet, and needs Node 22.15 or later. Run this, and open http://127.0.0.1:8080.

    stet run --watch

1. The five cards on the table are Len's first guess. Press **Bake in both kitchens**, and then watch, or press **Skip to the loaves**.
2. January's loaf is "1 of 5 as he remembers", and August's is "0 of 5". August's shape is "Sunken", and Len says why: "It rose further than its strength could bear, and fell in." Each criticism links to a card.
3. Set step 2 to **for 1 h** and step 4 to **for 45 min**, and bake again. August's loaf is now "Tall and round", and both are "1 of 5".

The rest is up to you. Press the stains on her card for clues, and try ending a step by a sign in place of the clock. **Wind back** replays any moment of a bake, and **Away from home** tries two more kitchens.

## What's proved, and what's only tested

The proofs cover the game's rules, which are given in full further down. These commands check the proofs and run the tests, which need Chromium.

    stet prove --thorough
    stet test --thorough --scripts

- **Steps.** It's proved that a step ends in the first minute that shows its sign, that "never" is reported only if no wait would show it, and that Len then gives up on time. What each sign means is only tested.
- **Recipes.** It's proved that a recipe or a new card is refused just when the rules say so, and that the reason given for a recipe is true. It's also proved that judging a recipe always ends.
- **Weights.** It's proved that the totals, and the dough in every kitchen, are the sums of the Mix cards to the gram. So is that a loaf and its steam add up to the dough, and that a loaf never gains weight or loses more than its water.
- **The Dough field.** It's proved that it changes only weights, meets the typed weight with everything less than a gram from its share, and leaves some yeast if there was any. So are when it refuses a weight, that its reason is true, and that a refusal changes nothing. Which other weights are rounded up, and that scaling ends, are only tested.
- **The verdict.** It's proved that a loaf has one criticism for each of its faults and no other, and which of those Len mentions. So are the score, whether the loaf is hers, and which kind of step is missing.
- **Strength and ripeness.** It's proved that the finished loaf's number in a criticism is its own and is outside her range, and that her range is just where a loaf has neither fault. A step's numbers and the chart's are only tested.
- **Blame.** It's proved that every criticism names a step that contributed to the fault, chosen by the rules below. That takes as given the dough model, the endings that each card offers and the table of faults, which are only tested. So is the choice between equally good endings.
- **Winning.** It's proved that the check behind the ending, and behind the news away from home, passes just for her loaf in both January and August. That the page gives it the latest bake's loaves is only tested.
- **The journal.** It's proved which bakes it keeps, in order and unchanged, that a new row has each kitchen's own result, and that a repeat adds no row. Numbering the rows is only tested.
- **The diary.** It's proved, for any steps on any day, when each starts and ends, which clash and which does so first, how late the loaf is, and which step is named for that. So are when a bake meets a day, which bake gets the tick, and that steps which fit a day never leave a loaf in the oven, or a step to be ended, while Len is away. That the loaves are the same whichever day is chosen is only tested.

**What the page reads, words, shows, draws and saves is only tested,** and so is Undo. That includes Len's explanations, praise and advice, which are held to a replay of the dough on some thousands of drawn recipes. It's also only tested that nothing panics, that the clues are enough to solve the puzzle, and that January's times fail in August and the reverse. The ranges of weights, times and oven dials are checked as they're typed or read from storage.

## The rules

### Cards

- There are Mix, Fold, Rest, Shape and Bake cards, and a recipe has at most 16. It begins by mixing flour and water, has a Bake card, and after that only rests or bakes.
- A card weighs out 0 to 1000 whole grams of each ingredient. Water from the kettle kills the yeast on the same card.
- A step ends by the clock, or when the dough first shows a sign. A sign that already shows takes no time. Sizes are measured from the freshly mixed dough, which only ferments while it rests.
- If a sign will never come, Len says so, gives up and goes on. He gives a Mix 20 min, a Fold or a Shape 10 min, a Rest 8 h and a Bake 1 h.
- A card that's removed and made again is a new card, even if it reads the same, so the recipe counts as changed.
- From 320 px up, every weight and choice on a card shows whole, with nothing overlapping and no sideways scrolling.
- The recipe and the journal are kept in the browser. A typed weight is saved at Enter, or on leaving its field or the page.

### The Dough field

A weight that's typed in the Dough total has all the Mix cards weighed out again in proportion, so that the dough weighs just that much. Nothing else changes, nothing is baked, and one Undo takes it all back. The field can't be used while no card weighs anything out.

- A weight is typed as on a card. It's refused, with the reason, if it's under 100 g, or if a card's exact share of anything would be over 1000 g. So 1000.2 g is refused, and is called 1001 g.
- The weight that the dough already has is never refused, even under 100 g, and changes nothing.
- Each ingredient's total is its exact share, rounded up or down, and is then shared among the cards in the same way. So 0 g stays 0 g.
- The spare grams go first to what would otherwise be 0 g, beginning with the yeast, and with the earliest card. After that they go to the largest fractions.

### Len's verdict

A *gauge* is something that can be read in a dough, such as its salt, air or strength, and a *fault* is too much or too little of one. Len judges shape, holes, crumb, crust and taste. For each, he mentions the first fault in the table in faults.stet, so mending one may uncover another. The score counts those of the five that have none. A loaf is *hers* if it has no fault and every sign came.

A headline goes by the fault alone, but the explanation has to be true of that loaf, in praise or blame. Where his usual words wouldn't be, he says less, or says what did happen.

- He says that a loaf rose in the oven, or spread as it rose, only if it isn't squat. One that had risen and then lost it has "hardly risen again".
- He says that yeast was slowed, unchecked or hurried only if a Rest added a tenth to the dough's size while it had that much salt, or live yeast. It's never unchecked or hurried if a Rest stalled before the oven.
- Yeast gets the credit or the blame for ripeness only if the Rests that it was alive for gave enough by themselves.
- "Bland" offers less yeast just when a Rest before the first Bake spent time waiting for a sign that came, and the dough has more than 1 g of yeast. Less yeast only gives flavour by making such a wait longer.
- "Streaks of flour" names what wasn't mixed in, if all the flour was. "Thick and dull" says that the lid came off too soon, if the first Bake had one. "Tall and round" admits that a weak dough is weak.

If the recipe has none of the kind of step that would mend a fault, he says so, whichever card is named.

| Criticism | He says that the recipe has |
|-|-|
| Crumbly, like cake | no Fold |
| Sprawling | no Shape |
| Squat, Close and heavy, or Bland | no Rest before the first Bake |
| Smeared by the knife | no Rest after the first Bake |

Each criticism gives the named step's numbers, and some give the finished loaf's too.

- "Crumbly, like cake", "Rubbery", "Bland" and "Sour" give the loaf's number and hers, which is a strength of 54 to 84 or a ripeness of 27 to 90. The loaf's and the step's are rounded away from hers: up for "Rubbery" and "Sour", and down for the other two.
- Any other criticism of too much gives the loaf's amount if that differs from the step's, worded and rounded in the same way. "Sunken" and "Ragged" count as too much, and give the strength that's left.
- Len never gives her amounts of water, salt or yeast, since they're the puzzle.

### Which card is named

Blame follows only the fault's own gauge, and a recipe that lacks a kind of step has its cards ranked like any other.

For **too much**, Len names the card that added most, not counting what later cards took away again. That may be a card that's just as she had it, when a later one tipped the loaf over.

For **too little**, he asks three things of each card.

- Did it *stop short?* It did if raising the gauge was its job, and the loaf would have had more with the card's best ending. That's the earliest that leaves the gauge highest, so a Rest that runs past its peak counts too. For an ingredient, it stopped short if it could have put more in, and no later card made up the lack.
- Did it *take some away?* It did if it lowered the gauge, and no later card raised that to enough.
- Did it *do harm?* It did if it stopped short, or if it took some away and the loaf would have had more without the card.

Only a card's own jobs count, so a Mix isn't named for the air that a weak dough can't hold. Flour that goes in after a Fold counts as taking strength away and doing harm if the dough is weak from then on, even where kneading hides the loss.

He works back from the end of the recipe. He stops at a card that stopped short, or at one, other than a Rest, that did harm to a dough that had enough. Of the cards that he has seen stop short or take some away, he chooses in this order.

1. He prefers one that did harm. A harmless card is never named while any card did harm.
2. For a weak loaf, he prefers anything to a Rest of 20 min or less. Such a Rest is never named while any card stopped short.
3. He takes the one that left most undone or took most away, and the later one in a tie.

If no card stopped short or took any away, he names the last card that had the job, or else the first Bake. That card may have taken 0 min, or done all that it could.

### Winning

- A *win* is any recipe that makes her loaf in both January and August. The other two kitchens don't count toward it.
- The journal's first win turns the page to "At home" and shows the ending, once it has played or been skipped. No other bake turns the page.
- Away from home, with no day chosen, the news names its kitchens, and says whether the bake is a win.
- While a bake plays, nothing gives away how it ends, so the diary doesn't change and the timetables are hidden.
- A bake that's cut short by pressing Bake again goes in the journal, but the diary waits until the new one ends. If it was the first win, the new bake takes its place, and turns the page if it wins too.

### The journal

- The journal keeps the last 30 bakes, the newest win, and the newest bake that met each day, and lists none twice. Once a newer bake has done the same, the older is a bake like any other.
- Each row has its number, its marks and "Lay out again". Baking the same cards twice running adds only one row.
- "Start again" forgets everything, and so shuts the diary.

### The diary

The diary is open while the journal holds a win. Choosing a day shows the latest bake in that day's kitchens, with a timetable for each.

| Day | Kitchens | He starts | He's away | Loaf wanted by |
|-|-|-|-|-|
| Jo comes to lunch | January, August | 07:00 | never | 13:00 |
| Market day | January, August | 08:00 | at the market, 09:00 to 13:00 | 19:00 |
| The picnic | Jo's flat, the cottage | 18:00 | in bed, 22:00 to 06:30 next day | 12:00 next day |

- Steps follow without a gap and never wait for Len, so a day never changes a loaf or a step's length. He's away just once, however long the recipe runs, and he's there at the minutes that he leaves and comes back.
- He's needed all through a Mix, Fold, Shape or Bake, and at the moment that a Rest ends. A step *clashes* if it needs him while he's away, even if it takes no time. Every clash is marked, and he speaks of the first.
- A loaf is *late* if its last step ends after the deadline. He names the step that took most minutes, not counting those while he was away, and a tie goes to the later step. Neither a clash nor lateness is a fault of the loaf.
- A day is *met* by her loaf in both of its kitchens, with no clash and in time, and is ticked for the newest bake that met it. The ticks are worked out from the journal, so every bake counts for all three days, even one from before the diary opened.
- While a day is chosen, the ending is for meeting that day, and its clean card has both timetables. That card takes one sheet for a recipe of nine cards, and two for the longest.
- The chosen day isn't saved. "Put the day aside", pressing the day again, or turning to the other two kitchens puts it aside.

## Limits

- The named card may not be the player's mistake, and changing it may not help. When too little yeast makes a Rest run long, Len names the Rest for the sour loaf, and not the Mix.
- When Len imagines another ending, or no card, later steps keep their times, and don't wait for their signs again. So very rarely he names a card on which no ending helps, because a stronger dough would then rest for longer.
- The Dough field gives no warning of rounding. A gram is a lot of salt or yeast, so a small dough may be far from the recipe's proportions, and scaling it up again keeps the error. The yeast that's kept may be on a card whose kettle water kills it.
- A share of under 1 g becomes 0 g if the spare grams run out. If that's step 1's flour or water, the recipe can't be baked until it's mended or undone.
- The chart always rounds down, so it can end at a strength of 85 where "Rubbery" says 86.
- A late splash of water or salt that isn't mixed in is headed "Streaks of flour", and drawn with white streaks, though no flour is dry.
- A crumb can be ticked as "Moist and well set" though the dough had just 1 g of water.
- A weak loaf can be "Tall and round", and yet be drawn flatter than one that's "Sprawling".
- Saves stay in the browser's local storage, so a browser that's killed can lose the last minute of them.
- The dough model is made up for the game, and hasn't been measured against real bread.
- Stet's pages are experimental, and this one has only been tried in Chromium.

## The code

It's all in site/src. The rules have no vars or views, and the files that aren't listed here are views.

| For | See |
|-|-|
| The cards and their weights | recipe, sheet, weights, scaling, shares |
| Following a recipe | dough, kitchens, signs, waiting, stages |
| Judging a loaf | gauges, faults, trial, her_range, omissions |
| Choosing the card to name | blame, effort |
| Len's words | remarks, what_happened, measurements, wording |
| The journal and the diary | journal, days, schedule |
| What's drawn | timeline, slice |
| The page's state | bench, baking |
| Definitions for the claims, which are never built into the page | fairness, ranking, hindsight, punctuality |

The tests are beside the code, and share helpers.tests and drawn_recipes.tests. The one script, test/cards_fit.mjs, measures the built page's cards in Chromium.

The page uses Stet's look, sortable, data_table, undo, icons, dialog, menus, tabs, toasts and tooltips. The comparison with Len's memory isn't a data_table, since it's five passages of prose with nothing to sort. The diary's days aren't tabs, since all three show at once and none need be chosen. It has no shortcuts widget, since its few commands are all buttons in view.
