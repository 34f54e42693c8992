# The Reef Wash

A game about raising Pip and Nori, two cleaner wrasses who would rather nibble their customers than clean them. You have ten days to make a name for their station. It's a web page made of HTML and SVG, written in Stet. Stet's pages are experimental, and this one has only been tried in Chromium.

    stet run    # serves it at http://127.0.0.1:8080, and needs Node 22.15 or later

- **In the morning,** you have three feeding plates. Pull one away just as your pupil goes for the prawn, to teach patience or poise. If you'd rather not test your reflexes, the hermit crab will teach. Then choose the breakfasts: a hungry cleaner cheats, and a full one naps.
- **By day,** the customers line up and watch. Locals wait and travelers leave, so click a fish to wave it to the front. You can also send one to Pip or Nori, put a cleaner on a break, give it a snack, or let unfinished locals line up again. P pauses, F hurries, and ? opens the guide.
- **At dusk,** see who's healthier and who went to the shrimp. Click a regular for every visit that it has to go on.

The season is saved in the browser after every move. A lesson that's left half done isn't, and costs no plate. It starts over if the page is hidden. A move in another tab pauses this one, and closes any question or lesson that's open in it.

If the save can't be read, the page starts a new season and says "Your saved season couldn't be read, so this is a new one." The notice doesn't block play, and goes when it's dismissed or a move is made. A reload before any move shows it again. The first move keeps the old text under the key "reef-wash.unread", or "reef-wash.unread.2" and so on if that one is taken. A page that already has a season when its save is damaged goes on with that season, and shows no notice.

The hermit crab's switch and Fast outlast a reload and a new season. Each is off for a new player, or if what was stored for it can't be read. Changing one isn't a move, so it leaves the save and any other tab alone. An open tab keeps its own settings, and a page that's opened later gets the last choice that was made for each. If the browser's storage is full, a choice lasts only until the page is reloaded. A reloaded day still opens paused.

## Stray presses

- In a lesson, Space and Enter take the next step wherever the player last clicked. If "Cancel" or "Done" has been tabbed to, they press that. A click on the picture doesn't pull the plate.
- A double click or tap on "Snack", or on "Teach" while the crab is teaching, spends one plate. That's a second click on the same button within half a second, or within 0.9 seconds if the browser counts it as a double click. Quick presses on different buttons each spend one, and so do quick presses of a key.
- When a day that's playing reaches dusk by itself, "Sleep until morning" or "Watch the full moon rise" ignores presses for one second, since it appears where "Pause" was. There's no wait after "Skip to dusk", on a page that opens at dusk, or in another tab.
- A press that changes nothing isn't a move, such as on the breakfast that's already chosen, or a wave for the fish that's already at the front. It saves nothing, and leaves the notice and any other tab alone.

These are only tested, and the 0.9 seconds has only been tried by hand. The compiler checks that every move but starting over goes through `make_move`, which is what leaves an unchanged season unsaved.

## Orders

There are three orders, which are given while the station is open, paused or not. Each is a saved move, and takes no beat. They outlast a reload, and "Skip to dusk" plays on with them as they stand. An older save loads with none.

- **Send** a fish in line to Pip or Nori. It goes to the front, as in a wave, and then only that cleaner may call it. It goes on watching, and gains no patience. Sending it again replaces the order, "Either" cancels the order and leaves the fish in its place, and waves keep all orders. The order ends when the fish leaves the line. A fish can't be sent to a cleaner that it distrusts. If it loses that trust while waiting, the order ends for good, and the other cleaner may call it in that same beat.
- **A break** lets a cleaner finish with its customer, and then call nobody until it's called back, or until dusk. It gets hungry as usual, and fish leave when they would have. Both may be on a break at once.
- **A snack** is one of the morning's unused plates, and keeps for that day only. It lowers a cleaner's hunger by 20 at once, to no less than 0, even during a visit or a break. It teaches nothing, and isn't a parasite. A cleaner whose hunger is below 12 refuses it, and it's kept. Opening asks about unused plates only if all three are unused.

When the hermit crab names fish that couldn't wait or were in line at closing time, one may have left on a beat when only an order kept a cleaner that it trusted idle. Then he says "Your orders kept Nori idle." in place of any advice, on day 10 too. For a cleaner that got too full on no breakfast, he advises a break between customers, except on day 10.

## Second turns

The switch "Second turns" is beside the orders, and can be changed while the station is open, paused or not. That's a saved move, and takes no beat. It stays as set from day to day, and is off in a new season and in an older save.

- While it's on, a local whose first visit of the day ended unfinished joins the back of the line, on the beat when it would have swum off. Travelers, and fish that were nibbled or left spotless, leave as usual. There's no third turn.
- From there it's like any other fish in line, and its card says "second turn". If it leaves uncalled, it goes to the shrimp and counts under "Went elsewhere". Turning the switch off doesn't send it away.
- Each turn is a visit of its own, in the news, the memories and the day's figures. So the hermit crab still counts an unfinished visit that a second turn made good.
- There's no line to join once the station has closed. A local that would rejoin at beat 48 or later swims home, as it does with the switch off, and doesn't count under "Went elsewhere".

## The rules that it keeps

A day is counted in beats, and a working cleaner takes one bite in each. A move is anything that changes the season, such as a lesson, an order or a beat.

What's proved below holds whatever orders are given, and however "Second turns" is set. Skipping to dusk is proved to be the same as watching each beat. The proofs stop at the moves: that each button makes the right one, and all that the page draws, is only tested.

**A cleaner decides whether to cheat from its hunger, training and audience.** Those three set the odds for each bite, and a seeded roll of the dice decides it.
- Proved: a bite is a nibble exactly when that rule says so, given the cleaner's hunger and training and the length of the line, whoever the customer is. Otherwise it takes a parasite, if there's one left. The rolls come from the seed, the day and the beat alone, and no move changes the seed.
- Proved: the odds stay between 1% and 31%. Less hunger, more training or more watchers never raises them, and never turns an honest bite into a nibble.
- Proved: a feeding plate uses the same rule, with two watchers for poise and none for patience.
- Only tested: how much each of the three counts, that the odds are the share of rolls on which it cheats, that the dice are fair, how hunger and training change, and that the page gives a plate the right pupil and roll.

**Customers judge a cleaner only by visits that they experienced or saw.** To see a visit is to be in line as it ends.
- Proved: a fish's opinion of a cleaner depends only on the visits to that cleaner that it had or saw. A visit that it neither had nor saw never changes whom it trusts or avoids, what it thinks of the station, or the days on which it comes.
- Proved: a local distrusts a cleaner just when its opinion is −30 or below, and a traveler at −20. From its first day on the reef, a fish comes every day if it trusts either cleaner, and every other day if it trusts neither.
- Proved: a beat records just the visits that it ends, once each, with the right cleaner, customer, ending, time and number of parasites. The witnesses are exactly those who were in line.
- Proved: no move changes or forgets a visit or a day in the logbook, and only a beat adds one.
- Proved: the page starts over only after the player has said yes to a question. That it's the right question, and that no other button overwrites the save, is only tested.
- Proved: a nibble never raises an opinion, and honest work never lowers one. No fish is called to a cleaner that it distrusts.
- Only tested: how much each visit counts, the beat at which each fish is due, and the face that it makes. Generated seasons are compared with a separate tally that's kept by watching the fish.
- Only tested: the picture's lines of sight. While a visit goes on, they come from the line. On the beat that it ends, they come from exactly the fish that saw it, wherever those now are.

**An opinion moves from where the player sees it,** visit by visit in the order that they ended, and stops at +100 and −100. A visit's figure is how far it really moved that opinion. One that moved nothing has no figure in the picture, and a 0 in the memories.
- Proved: each visit adds its worth to the opinion as it stood, and nothing is stored beyond either end. A nibble that a fish had or saw lowers any opinion above −100, and honest work raises any below +100.
- Proved: a fish's memories are just the visits that it had or saw, latest first. Each one's figure is how far it moved the opinion, and the figures for a cleaner add up to the opinion of that cleaner.
- Only tested: that the page prints them, and that each figure in the picture is how far the fish's card moved.

Opinions aren't saved, so an older save gets them by this rule as soon as it's opened. The days that are already in its logbook stay as written, which is tested.

**Every parasite eaten is removed from exactly one customer.**
- Proved: in a beat, each cleaner's count goes up by just what its own customer loses. No other fish loses any, except that at dusk the shrimp take half, rounded down, from each that missed its turn. No other move takes a parasite or changes a cleaner's count.
- Proved: the cleaners have always eaten just what the customers have lost at the station, and each parasite that a fish ever caught is still on it, or was eaten here or by the shrimp.
- Only tested: how many a fish catches in a night.

**Locals wait, and travelers leave.**
- Proved: a local who trusts either cleaner keeps its place until it's called or the station closes, at beat 48. Any other fish that isn't called leaves once it has waited seven beats, or at closing time, and no sooner. A traveler's countdown ends on the beat when it leaves.
- Proved: a cleaner calls a customer only if it's free, awake and not on a break. It's awake if its hunger is 12 or more. It then calls the first fish in line that trusts it, leaving out any that's sent to the other cleaner or that the other calls.
- Proved: a wave puts a fish in line at the front, and leaves the others in their order. It gives nobody more patience, and moves no fish that isn't in line. For the fish that's already at the front, it changes nothing.
- Only tested: which cleaner picks first, and the order of fish that arrive together.

**Orders are obeyed, and do nothing else.**
- Proved: no cleaner calls a fish that's sent to the other, or calls anyone while on a break.
- Proved: a send is taken just if the station is open, and the fish is in line and trusts that cleaner. It then moves the line as a wave does, and sets that fish's order. "Either" clears one fish's order, and moves nobody.
- Proved: a beat ends a fish's order just if it leaves the line or distrusts that cleaner, and never gives it one. A break lasts until the player ends it, or until dusk. Waves and snacks keep all orders, and a morning has none.
- Proved: a snack is taken just if the station is open, a plate is left and the cleaner's hunger is 12 or more. It takes 20 off that hunger, to no less than 0, and changes nothing else at the station.
- Proved: each snack or finished lesson costs one of the day's three plates, nothing else does, and none comes back until the next morning.
- Proved: giving an order changes no seed, day, beat, visit or parasite, and so no opinion and no roll for a bite.
- Only tested: that with no orders a season plays as it did before there were any. Sixteen seasons were recorded then, and are played again.

**No fish has more than two visits in a day, and only a local whose first ended unfinished has a second.**
- Proved: that holds of a new season, and after any moves that are made from there. A save that's been edited can break it, as below.
- Proved: on the beat after its visit, a fish joins the line just if the switch is on, it's a local whose only visit that day ended unfinished, and it's before beat 48. It joins just as an arrival at that beat would. Any other fish swims off.
- Proved: the switch is off in a new season, and only the player's move changes it. That move is taken just if the station is open, and changes nothing else there.
- Only tested: that joining puts a fish at the back, and that with the switch off a season plays as it did before there was one. Sixteen more seasons were recorded for that, under orders.

**A cleaner has one customer at most, and a day is over by beat 61.** That's the beat at which a fish swims off if it was called at closing time with twelve parasites.
- Proved: both hold after every move. Each beat moves the clock on by one, nothing turns it back during a day, and skipping to dusk always ends.
- Proved: morning is before a day's first beat, dusk waits until every fish has gone, and the season doesn't end before day 10. The logbook has one entry for each day that has reached dusk, in order.

**Every season that play has saved still loads, and a save that loads can be played to its end.**
- Checked as a save is read: its parasites balance, each cleaner has one customer at most, the day will be over by beat 61, and the logbook has the right days.
- Checked as a save is read: no count of parasites is negative, or more than 12 for a visit, 120 for one customer or 1,440 for anything else. There must also be room under those limits for the most that play could still add, including a second turn, even if the switch is off.
- Checked as a save is read: a fish is only sent if it's in line and trusts that cleaner, and there's no break unless the station is open.
- Not checked: whether the save's story could have happened. Its visits, who's in line, the figures in its logbook and its notes of who was kept idle are taken as written. So an edited save can give a fish a third visit, or a traveler a second.
- Proved: a new season passes those checks, and so does any season after a move. No move panics, whatever numbers the save held.
- Only tested: that a save from an earlier version of the game passes them, and that any save reaches the season's end. An open day is proved to reach dusk, and a night to bring the next day, but opening in the morning and ending on day 10 aren't proved.
- Only tested: that a season is read back from its text as it was written, and that the page can draw a save that loads. Each number in a save is tried at both extremes.
- Only tested: the notice, which is in a live region but hasn't been tried with a real screen reader, and the two settings.

**The hermit crab's tip is true of the day, and advises only what the player can still do.** It offers a bigger or smaller breakfast, or a hungrier cleaner, only where that cleaner has such a breakfast to go to. It speaks of lost faith only if a fish stayed away or left for that reason, and of winning one back only if it will look in again before the season ends. If the only mishap is that fish were still in line at closing time, it names them. On day 10 it gives no advice.
- Only tested, for every pair of breakfasts with every mix of mishaps, on days 1, 8, 9 and 10.
- Proved: when a fish gives up, the game notes which cleaners only an order kept idle. That's any that the fish trusted, and that was free and awake but called nobody, while it was on a break or the fish was sent to the other. The note stands for the rest of the day. That the crab's words follow the notes is only tested.

**The crab says that no fish can be won back just when all twelve distrust both cleaners.** At each such dusk, on day 10 too, he gives his report and then says "No fish trusts Pip or Nori any more, so none can be won back this season." in place of any advice. Each later morning shows just that sentence in place of its forecast. The season can still be played to its end.
- Proved: whenever all twelve distrust both, his tip ends with that sentence.
- Proved: if they all do and none is in the middle of a visit, as none is at dusk, that stays so, and no move brings about a visit.
- Only tested: that he says it at no other time, that his report stays as it was, and the forecast.

Everything else is only tested. Generated seasons are compared with a plain model (rules/model.tests) of hunger, training, the line and its orders, second turns, the nights, health, reputation and the logbook. The page tests read back its figures, lists and drawings, and try double clicks, reloads, hidden tabs, two tabs, a line of twelve and a phone's screen.

    stet prove --thorough
    stet test --thorough --scripts

## Choices that the brief left open

- Each customer has a separate opinion of each cleaner, and lets others go ahead to one that it distrusts.
- A fish that trusts neither goes to the shrimp. Every other day it joins the line for seven beats to watch, which is the only way to win it back. Even a local leaves after that. So once every fish trusts neither, there's nothing to watch, and the season is lost.
- Fish don't gossip, so newcomers arrive on set days, whatever the reputation is.
- An abandoned lesson is free, since an interruption shouldn't cost a plate. The next try has the same rolls.
- Sending a fish to the same cleaner again brings it back to the front. A send that's refused moves nothing, and keeps any earlier order.
- The crab doesn't blame an order for a nap, even one that followed a snack, or for the beat in which a customer swims off.
- In the picture, a sent fish's "for Nori" takes the place of its "avoids Pip". The line shows both. A cleaner's break is drawn once its customer has gone, even if it's full enough to nap.
- A fish that rejoins the line on the beat when others arrive takes its place among them, as one of them would. "second turn" is on its card, and not in the picture.
- A first morning isn't saved until a move is made, so an untouched one may be dealt again on a reload.

## Known limits

- A browser that's killed can lose up to a minute of moves.
- The news has two lines, so a third thing in one beat isn't shown.
- A wave button's name for a screen reader leaves out "second turn" and "leaves in 3".
- The crab may advise lessons after a nibble at 1%, though no lesson could lower those odds.

## The code

The rules are in site/src/rules/, which has no vars or views. Nor do reef/standing.stet, which has the memories, and advice.stet, which has the tip. What's proved of a beat is proved of `Season.tick`, which the page calls, and bite.stet, waiting.stet and turns.stet spell it out.

In site/src/, game.stet holds the saved season, settings.stet stores the crab's switch and Fast, art/ has the drawings, scene/ the station, lesson/ the feeding plate, panels/ the controls, and reef/ the regulars, the map and the logbook.

It uses Stet's look, icons, dialogs, tabs, tooltips, shortcuts and data table, and a toast for the notice. The news isn't in toasts, since it comes every few seconds and has its own place under the line. The line is a row of cards and not a data table, since it mustn't be sorted, and has to fit on the screen with the picture. The chart is drawn by hand, since there's no part for one.
