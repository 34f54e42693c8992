# The Reef Wash

This is a game about raising Pip and Nori, two cleaner wrasses who would rather nibble their customers than clean them. You have ten days to make a name for their station, while everyone in line is watching.

It's a web page made of HTML and SVG, and is written in Stet. To play, run this command and open http://127.0.0.1:8080. It needs Node 22.15 or later.

    stet run

## Play a first day

Each season has its own luck, but these figures are the same in all of them.

1. Pip's card says "20% chance of a nibble with each bite". You have three feeding plates with which to lower that.
2. Turn on "Let the hermit crab teach". Press "Teach" beside Pip's patience, Nori's patience and Pip's poise. Pip's chance falls to 16%.
3. Choose "Hearty" for Pip's breakfast, and it falls to 11%. A hungry cleaner cheats, but a full one naps.
4. Press "Open for business", and six customers arrive. Locals wait and travelers leave, so if Paloma or Tango is in line, click that fish to wave it to the front.
5. Watch the day, or press "Skip to dusk". The report shows how the visits ended, and the hermit crab gives you a tip. Click a regular's name to see every visit that it has to go on.
6. Press "Sleep until morning" to begin day 2.

With the crab's switch off, you teach by hand, and pull the plate away just as your pupil goes for the prawn. By day you can also give orders. You can send a fish to Pip or Nori, put a cleaner on a break, or give it an unused plate as a snack. "Second turns" lets a local that was left unfinished line up again. P pauses, F hurries, and ? opens the guide.

## What is proved, and what is only tested

Stet proves the game's main rules for every season, whatever the player does:

- A cleaner cheats by its hunger, its training, its audience and the dice, whoever the customer is.
- A customer judges a cleaner only by the visits that it had or saw.
- Every parasite that's eaten is removed from exactly one customer.
- Locals wait, travelers leave, and orders are obeyed.
- A day that has opened always reaches dusk, and no move panics.

The proofs stop at the moves. That each button makes the right move, and all that the page draws, is only tested. So are most of the game's figures, such as how fast a cleaner learns. The tests compare generated seasons with a plain model, replay 32 recorded ones, and read the page back in a browser. These commands check it all:

    stet prove --thorough
    stet test --thorough --scripts

The rest of this file is the fine print. Any rule that it doesn't call proved or checked is only tested.

## The rules

A day is counted in beats, and a working cleaner takes one bite in each. A move is anything that changes the season, such as a lesson, an order or a beat.

### Cheating and lessons

- Proved: a bite is a nibble exactly when a roll of the dice says so, at odds that are set by the cleaner's hunger and training and the length of the line. Otherwise it takes a parasite, if there's one left. The rolls come from the seed, the day and the beat alone, and no move changes the seed.
- Proved: the odds stay between 1% and 31%. Less hunger, more training or more watchers never raises them, and never turns an honest bite into a nibble.
- Proved: a feeding plate uses the same rule, with two watchers for poise and none for patience.
- Proved: each finished lesson or snack costs one of the day's three plates, nothing else does, and none comes back until the next morning.
- A lesson that's left half done isn't saved and costs no plate, and the next try has the same rolls. It starts over if the page is hidden.
- Opening asks about unused plates only if all three are unused.
- Only tested: how much hunger, training and the audience each count, that the odds are the share of rolls on which a cleaner cheats, that the dice are fair, how hunger and training change, and that the page gives a plate the right pupil and roll.

### Opinions

Each customer has a separate opinion of each cleaner. To see a visit is to be in line as it ends. Fish don't gossip, so newcomers arrive on set days, whatever the reputation is.

- Proved: a fish's opinion of a cleaner depends only on the visits to that cleaner that it had or saw. No other visit changes whom it trusts or avoids, what it thinks of the station, or the days on which it comes.
- Proved: each visit adds its worth to the opinion as it stood, in the order that they ended, and nothing is stored beyond +100 or −100. A nibble that a fish had or saw lowers any opinion above −100, and honest work raises any below +100.
- Proved: a local distrusts a cleaner just when its opinion is −30 or below, and a traveler at −20. From its first day on the reef, a fish comes every day if it trusts either cleaner, and every other day if it trusts neither.
- A fish that trusts neither goes to the shrimp. On the days when it comes, it first joins the line to watch, which is the only way to win it back.
- Proved: a beat records just the visits that it ends, once each, with the right cleaner, customer, ending, time, number of parasites and witnesses. No move changes or forgets a visit or a day in the logbook, and only a beat adds one.
- Proved: a fish's memories are just the visits that it had or saw, latest first. Each one's figure is how far it really moved the opinion, even if that's 0, and the figures for a cleaner add up to the opinion of that cleaner.
- Only tested: how much each visit counts, the faces that the fish make, and that the page prints the memories.

### Parasites

- Proved: in a beat, each cleaner's count goes up by just what its own customer loses. No other fish loses any, except that at dusk the shrimp take half, rounded down, from each that missed its turn. No other move takes a parasite or changes a cleaner's count.
- Proved: the cleaners have always eaten just what the customers have lost at the station, and each parasite that a fish ever caught is still on it, or was eaten here or by the shrimp.
- Only tested: how many a fish catches in a night.

### The line

- Proved: a local who trusts either cleaner keeps its place until it's called or the station closes, at beat 48. Any other fish that isn't called leaves once it has waited seven beats, or at closing time, and no sooner. A traveler's countdown ends on the beat when it leaves.
- Proved: a cleaner calls a customer only if it's free, awake and not on a break. It's awake if its hunger is 12 or more. It then calls the first fish in line that trusts it, leaving out any that's sent to the other cleaner or that the other calls.
- Proved: a wave puts a fish in line at the front, and leaves the others in their order. It gives nobody more patience, and moves no fish that isn't in line. For the fish that's already at the front, it changes nothing.
- Only tested: the beat at which each fish is due, the order of fish that arrive together, and which cleaner picks first.

### Orders

An order can be given whether or not the day is paused. Orders outlast a reload, and "Skip to dusk" plays on with them as they stand.

- Proved: **a send** is taken just if the station is open, and the fish is in line and trusts that cleaner, and otherwise it changes nothing. It moves the line as a wave does, and replaces any order that the fish had. "Either" clears one fish's order, and moves nobody.
- Proved: a beat ends a fish's order just if it leaves the line or distrusts that cleaner, and never gives it one. If the fish loses that trust while waiting, the other cleaner may call it in that same beat.
- Proved: **a break** lasts until the player ends it, or until dusk. The cleaner finishes with its customer first. Both may be on a break at once, and fish leave when they would have. That it gets hungry as usual is only tested.
- Proved: **a snack** is taken just if the station is open, a plate is left and the cleaner's hunger is 12 or more, even during a visit or a break. It takes 20 off that hunger, to no less than 0, and changes nothing else at the station. One that's refused is kept, for that day only.
- Proved: giving an order changes no seed, day, beat, visit or parasite, and so no opinion and no roll for a bite. Waves and snacks keep all orders, and a morning has none.

### Second turns

- Proved: the switch "Second turns" is off in a new season, and only the player changes it, so it lasts from day to day. That move is taken just if the station is open, and changes nothing else there. So turning it off sends nobody away.
- Proved: on the beat after its visit, a fish joins the line just if the switch is on, it's a local whose only visit that day ended unfinished, and it's before beat 48. It joins just as an arrival at that beat would. Any other fish swims off.
- Proved: no fish has more than two visits in a day, and only a local whose first ended unfinished has a second. That holds from a new season on, but an edited save can break it.
- A fish that rejoins goes to the back, among any that arrive on that beat. If it leaves uncalled, it goes to the shrimp and counts under "Went elsewhere". One that swims home because the station has closed doesn't.
- Each turn is a visit of its own, in the news, the memories and the day's figures. So the crab still counts an unfinished visit that a second turn made good.

### Days

- Proved: a cleaner has one customer at most, and a day is over by beat 61. That's when a fish swims off if it was called at closing time with twelve parasites.
- Proved: each beat moves the clock on by one, and nothing turns it back during a day. Skipping to dusk always ends, and is the same as watching each beat. A night brings the next day.
- Proved: morning is before a day's first beat, dusk waits until every fish has gone, and the season doesn't end before day 10. The logbook has one entry for each day that has reached dusk, in order.
- Only tested: opening in the morning and ending on day 10, and so that every season reaches its end.

### The hermit crab's tip

The tip is true of the day, and advises only what the player can still do. On day 10 it gives no advice.

- He offers a bigger or smaller breakfast, or a hungrier cleaner, only where that cleaner has such a breakfast to go to. For one that got too full on no breakfast, he advises a break between customers.
- He speaks of lost faith only if a fish stayed away or left for that reason, and of winning one back only if it will look in again before the season ends. If the only mishap is that fish were still in line at closing time, he names them.
- Proved: when a fish gives up, the game notes for the rest of the day which cleaners only an order kept idle. That's any that the fish trusted, and that was free and awake but called nobody, while it was on a break or the fish was sent to the other. So no order is blamed for a nap, even after a snack, or for the beat in which a customer swims off.
- If he names such a fish as one that couldn't wait or was in line at closing time, he says "Your orders kept Nori idle." in place of any advice, on day 10 too.
- Proved: whenever all twelve fish distrust both cleaners, his tip ends with "No fish trusts Pip or Nori any more, so none can be won back this season." From such a dusk that stays so, and no move brings about a visit.
- He says that at no other time. It follows his usual report, in place of any advice, and each later morning shows it in place of the forecast. The season can still be played to its end.

### The picture

- While a visit goes on, the lines of sight come from the line. On the beat that it ends, they come from exactly the fish that saw it, wherever those now are.
- The figure over a fish is how far its opinion just moved, and there's none if that's 0.
- A sent fish's "for Nori" takes the place of its "avoids Pip". Its card in the line shows both, and only the card says "second turn".
- A cleaner's break is drawn once its customer has gone, even if it's full enough to nap.

## Saves and settings

The season is saved in the browser after every move, and a reloaded day opens paused. A first morning isn't saved until a move is made, so an untouched one may be dealt again. A move in another tab pauses this one, and closes any question or lesson that's open in it.

- Proved: the page starts over only after the player has said yes to a question. That it's the right question, and that no other button overwrites the save, is only tested.
- Checked as a save is read: its parasites balance, each cleaner has one customer at most, the day will be over by beat 61, and the logbook has the right days. A fish is only sent if it's in line and trusts that cleaner, and there's no break unless the station is open.
- Checked as a save is read: no count of parasites is negative, or more than 12 for a visit, 120 for one customer or 1,440 for anything else. There must also be room under those limits for the most that play could still add, including a second turn, even if the switch is off.
- Not checked: whether the save's story could have happened. Its visits, who's in line, the figures in its logbook and its notes of who was kept idle are taken as written.
- Proved: a new season passes those checks, and so does any season after a move. No move panics, whatever numbers the save held.
- Only tested: that a season is read back as it was written, and that the page can draw any save that loads and play it to its end.
- A save from an earlier version still loads. If it's from before orders or second turns, it has none. Opinions aren't saved, so it gets them by today's rule, but the days in its logbook stay as written.

If the save can't be read, the page starts a new season and says "Your saved season couldn't be read, so this is a new one." The notice doesn't block play, and goes when it's dismissed or a move is made. A reload before any move shows it again. The first move keeps the old text under the key "reef-wash.unread", or "reef-wash.unread.2" and so on if that one is taken. A page that already has a season when its save is damaged goes on with that season, and shows no notice.

The crab's switch and Fast outlast a reload and a new season. Each is off for a new player, or if what was stored for it can't be read. Changing one isn't a move. An open tab keeps its own settings, and a page that's opened later gets the last choice that was made for each. If the browser's storage is full, a choice lasts only until the page is reloaded.

## Stray presses

- In a lesson, Space and Enter take the next step wherever the player last clicked. If "Cancel" or "Done" has been tabbed to, they press that. A click on the picture doesn't pull the plate.
- A double click or tap on "Snack", or on "Teach" while the crab is teaching, spends one plate. That's a second click on the same button within half a second, or within 0.9 seconds if the browser counts it as a double click. Quick presses on different buttons each spend one, and so do quick presses of a key.
- When a day that's playing reaches dusk by itself, "Sleep until morning" or "Watch the full moon rise" ignores presses for one second, since it appears where "Pause" was. There's no wait after "Skip to dusk", on a page that opens at dusk, or in another tab.
- A press that changes nothing, such as on the breakfast that's already chosen, isn't a move. The compiler checks that every move but starting over goes through `make_move`, which is what leaves an unchanged season unsaved.

## Known limits

- A browser that's killed can lose up to a minute of moves.
- The news has two lines, so a third thing in one beat isn't shown.
- A wave button's name for a screen reader leaves out "second turn" and "leaves in 3".
- The crab may advise lessons after a nibble at 1%, though no lesson could lower those odds.
- Stet's pages are experimental, and this one has only been tried in Chromium. The notice is in a live region, but hasn't been tried with a real screen reader, and the 0.9 seconds has only been tried by hand.

## The code

It's all in site/src/, where most tests are beside the code that they try.

- rules/ has no vars or views, so that its claims can be proved. Begin with season.stet, which has the moves, and station.stet, which plays a beat. What a beat promises is spelled out in bite.stet, waiting.stet and turns.stet, and what a save is checked for in soundness.stet. The plain model is model.tests.
- game.stet has the moves that the controls make, save/ keeps the season, and day_clock.stet plays the day. presses.stet guards against stray presses, settings.stet stores the crab's switch and Fast, and advice.stet has the tip.
- art/ has the drawings, scene/ the station, lesson/ the feeding plate, panels/ the controls, and reef/ the regulars, the map and the logbook.
- helpers/ has what the tests share, which is a `Plan` to play a season, a `Save` to edit one, a made-up `visit`, and steps on the page.

The page uses Stet's look, icons, dialogs, tabs, tooltips, shortcuts and data table, and a toast for the notice. The news isn't in toasts, since it comes every few seconds and has its own place under the line. The line is a row of cards and not a data table, since it mustn't be sorted, and has to fit on the screen with the picture. The chart is drawn by hand, since there's no part for one.
