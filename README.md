# The Reef Wash

A game about raising Pip and Nori, two cleaner wrasses who would rather nibble their customers than clean them. You have ten days to make a name for their station. It's a web page made of HTML and SVG, written in Stet. Stet's pages are experimental, and this one has only been tried in Chromium.

    stet run    # serves it at http://127.0.0.1:8080, and needs Node 22.15 or later

- **In the morning,** you have three feeding plates. Pull one away just as your pupil goes for the prawn, to teach patience or poise. If you'd rather not test your reflexes, the hermit crab will teach. Then choose the breakfasts: a hungry cleaner cheats, and a full one naps.
- **By day,** the customers line up and watch. Locals wait and travelers leave, so click a fish to wave it to the front. P pauses, F hurries, and ? opens the guide.
- **At dusk,** see who's healthier and who went to the shrimp. Click a regular for every visit that it has to go on.

The season is saved in the browser after every move. A lesson that's left half done isn't, and costs no plate.

## The rules that it keeps

The rules are in site/src/rules/, which has no vars or views. Nor do reef/standing.stet, which has the memories, and advice.stet, which has the tip.

**A cleaner decides whether to cheat from its hunger, training and audience.** Those three set the odds for each bite, and a seeded roll of the dice decides it.
- Proved: a bite is a nibble exactly when that rule says so, given the cleaner's hunger and training and the length of the line, whoever the customer is. Otherwise it takes a parasite, if there's one left.
- Proved: less hunger, more training or more watchers never raises the odds, which stay between 1% and 31%.
- Only tested: how much each of the three counts, and that lessons use the same rule.

**Customers judge a cleaner only by visits that they experienced or saw.** To see a visit is to be in line as it ends.
- Proved: two histories give a fish the same opinion of a cleaner if they agree on the visits to that cleaner that it had or saw.
- Proved: a beat of the day leaves the earlier visits as they were. Any that it adds names a fish that this cleaner was cleaning, and its witnesses are exactly those who were in line.
- Proved: a nibble never raises an opinion, and honest work never lowers one. When a cleaner calls the next customer, it never gets one that distrusts it.
- Only tested: that every visit is recorded, how much each counts, and where distrust begins. Generated seasons are compared with a separate tally that's kept by watching the fish.
- Only tested: the picture's lines of sight. While a visit goes on, they come from the line. On the beat that it ends, they come from exactly the fish that saw it, wherever those now are.

**An opinion moves from where the player sees it,** visit by visit in the order that they ended, and stops at +100 and −100. A visit's figure is how far it really moved that opinion. One that moved nothing has no figure in the picture, and a 0 in the memories.
- Proved: each visit adds its worth to the opinion as it stood, and nothing is stored beyond either end. A nibble that a fish had or saw lowers any opinion above −100, and honest work raises any below +100.
- Proved: a fish's memories are just the visits that it had or saw, latest first, and its opinion of a cleaner is the sum of the figures in its memories of that cleaner.
- Only tested: each memory's own figure, that the page prints them, and that each figure in the picture is how far the fish's card moved.

Opinions aren't saved, so an older save gets them by this rule as soon as it's opened. The days that are already in its logbook stay as written, which is tested.

**Every parasite eaten is removed from exactly one customer.**
- Proved: eating one takes one from that customer, none from any other, and adds one to that cleaner's count. In a beat, only a fish that's being cleaned loses any.
- Proved: the cleaners have always eaten just what the customers have lost at the station, and each parasite that a fish ever caught is still on it, or was eaten here or by the shrimp.
- Only tested: that a save whose counts don't balance isn't loaded.

**Locals wait, and travelers leave.**
- Proved: when the line moves on at the end of a beat, a local who trusts either cleaner keeps its place until closing time, and no traveler stays once it has waited seven beats.

**The hermit crab's tip is true of the day, and advises only what the player can still do.** It offers a bigger or smaller breakfast, or a hungrier cleaner, only where that cleaner has such a breakfast to go to. It speaks of lost faith only if a fish stayed away or left for that reason, and of winning one back only if it will look in again before the season ends. If the only mishap is that fish were still in line at closing time, it names them. On day 10 it gives no advice.
- Only tested, for every pair of breakfasts with every mix of mishaps, on days 1, 8, 9 and 10.

Everything else is only tested: the order of the line, health, reputation, the phases of a day, that every day ends, and all that the page shows. The page tests read back its figures, lists and drawings, and try double clicks, reloads, hidden tabs, two tabs and a phone's screen.

    stet prove --thorough
    stet test --thorough --scripts

## Choices that the brief left open

- Each customer has a separate opinion of each cleaner, and lets others go ahead to one that it distrusts.
- A fish that trusts neither goes to the shrimp. Every other day it joins the line for seven beats to watch, which is the only way to win it back. Even a local leaves after that.
- Fish don't gossip, so newcomers arrive on set days, whatever the reputation is.

## The code

In site/src/, game.stet holds the saved season, art/ has the drawings, scene/ the station, lesson/ the feeding plate, panels/ the controls, and reef/ the regulars, the map and the logbook.

It uses Stet's look, icons, dialogs, tabs, tooltips, shortcuts and data table. It leaves out toasts, since news comes every few seconds and has a fixed place under the picture. The chart is drawn by hand, since there's no part for one.
