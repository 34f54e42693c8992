# Reviews

## 2027-01-09, at 629b8ad

Two small bugs, both to do with saving. Neither loses a season. I found none in the game's rules.

### What I tried

I ran the built page in Chromium.

- Fourteen whole seasons, with random lessons, breakfasts, orders, second turns and reloads. A separate script checked about 5,700 beats against the rules for waiting, calls, witnesses, parasites and second turns. At each pause it checked the line, the opinions, the reputation and the figures at dusk. All agreed, and I read a sample of the crab's tips.
- 200 saves that were played by four earlier versions, back to the first. All loaded, and each open day reached dusk.
- Saves that were cut short, edited, or damaged or removed while the page was open, and full storage, which gives a warning.
- Lessons by hand, double clicks and taps, the keyboard, two tabs playing at once, a hidden tab, a line of nine and a phone's screen.

### Bugs

**1. A press that changes nothing is partly treated as a move.**
- Input: cut the text under "reef-wash" short, and open the page. Press "Light" for Pip, which is already chosen, or click Dotty in the picture.
- Right answer: "Your saved season couldn't be read, so this is a new one." stays. README.md says that it goes when it's dismissed or a move is made, and that such a press isn't a move.
- What happened: the notice went. Nothing was saved, and a reload brought it back.
- Second input: with nothing saved, open two tabs. Press "Teach Pip patience" in one, and then "Light" for Pip in the other.
- Right answer: the lesson stays open and nothing is saved, since "a first morning isn't saved until a move is made".
- What happened: the morning was saved, and the lesson closed. If there's a save already, the same press leaves the lesson open.

**2. A second unreadable save isn't kept where README.md says.**
- Input: cut a save short, open the page and press "Feast" for Pip. Then do the same with another save.
- Right answer: README.md says that the first move keeps the old text under "reef-wash.unread". Someone who wants that season back will look there.
- What happened: that key still held the first save. The second was under "reef-wash.unread.2", and a third under "reef-wash.unread.3". Nothing is lost, so it may be README.md that should change.

### For the owner to decide

- **No second turn at closing time.** The ticket has no such exception, though README.md and the guide give it. With seed 0, no lessons, Feasts every day and the switch on, Pip leaves Morris unfinished at beat 47 of day 5. He swims home with all 4 parasites that were left, and isn't under "Went elsewhere". Had he rejoined and been turned away, the shrimp would have taken 2. This happened to 3 of the 64 locals who were owed a turn in my seasons.
- **An edited save can break the rule on two visits.** One that gives Duchess three visits in a day loads with no notice. So does one that puts Tango, a traveler, back in line after a visit, and he's then cleaned again. Play didn't produce either.
- **A double click on "Snack" spends two of the day's three plates,** and so does one on "Teach" while the crab is teaching. Neither can be undone. A lesson's own button ignores the second click.
- **The name of a fish's button in line is only "Wave Duchess to the front".** It leaves out "second turn" and "leaves in 3", so someone who tabs along the line with a screen reader may not hear them. I saw this in Chromium's accessibility tree, and not with a real screen reader.

## 2027-01-09, a second look, at 293de1b

One small bug, in the hermit crab's tip. The code hasn't changed since the review above, and I didn't try its findings again.

### What I tried

I ran the built page in Chromium, and looked where the last review didn't.

- Seasons that go badly. A caller that I didn't commit searched the tips of 2,000 seasons with no lessons, and 200 with the crab's. I played one of the bad seasons on the page.
- The picture at 386 paused beats. Each fish had the right number of parasites, and the middle of each fish in line, and of its name, would have taken a click for that fish. Each visit was in the news, and the map's standings were right at dusk.
- Shortcuts while a dialog is open, a held key, Caps Lock, and where the focus goes after a lesson and at opening.
- Sorting the logbook, the season's totals, and starting over from a finished season and from an unreadable save.
- Storage that's blocked, which gives a warning, a browser that's killed, and Back after another tab has played on.
- A phone on its side, a screen 320 pixels wide, forced colors, and skipping day 10 with the processor slowed six times.

### Bugs

**1. The crab advises honest work when no fish will ever be cleaned again.**
- Input: seed 2, with no lessons or orders, and "None" for both breakfasts. Open and skip to dusk each day. By dusk on day 7, all twelve cards say "Prefers the shrimp".
- Right answer: on days 8 and 9 he says that they've lost faith, and doesn't advise showing them honest work. README.md says that the tip "advises only what the player can still do". No fish is called to a cleaner that it distrusts, and only a visit moves an opinion, so no move can bring about another visit.
- What happened: at dusk on day 8 he named all twelve, and said that they "will look in again, so let the line see honest work." On day 9 he said the same of six. Both of the next mornings said "Expect 6 customers today", and nobody was cleaned.
- How often: in 168 of seeds 0 to 999, played that way. With the Light breakfasts that a season starts with, it's 5 of them, such as seed 581 on day 8.

### For the owner to decide

- **A season can be lost for good, and the page doesn't say so.** In the season above, nothing that the player does on days 8 to 10 can win back a fish. The guide still says that each "looks in every other day".
- **A click on the lesson's picture stops Space and Enter from pulling the plate.** On seed 7, teach Pip patience by hand, lower the plate with Space, and click the plate in the picture. When Pip is at the prawn, neither key does anything, so it's "Too slow!" and the plate is spent. Without the click, Space catches Pip for +20. A click outside the dialog also stops Space.
- **A late click on "Pause" skips the report at dusk.** "Sleep until morning" appears in the same place. On seed 7 with Fast on, a click there about 0.2 seconds after dusk began day 2. The logbook keeps the figures, but the crab's tip can't be seen again.
- **A browser that's killed can lose the last moves, with no notice.** I killed it on the morning of day 7, and it came back at beat 8 of day 6, about ten seconds earlier. README.md says only that the season is saved after every move. `stet doc storage -v` says that up to a minute can be lost.
- **The crab advises lessons or a bigger breakfast for a nibble that neither could have stopped.** Take seed 10 and Light breakfasts, with the crab teaching Pip patience, Nori patience and Pip poise each morning. On day 8 he gives that advice for Pip, whose odds at that bite were 1%, "as low as it goes". So it was for 27 of the 1,151 tips about nibbling in 200 such seasons. I saw this through my caller, and not on the page.
- **The news can leave out a fish that gave up.** It has two lines, so a third thing in one beat is never shown. With seed 7, those lessons and Hearty breakfasts, Luna leaves at beat 9 of day 6 with no word. She's still counted at dusk.
