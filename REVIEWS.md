# Reviews

## 2027-01-09, at 629b8ad

Two small bugs, both to do with saving. Neither loses a season. I found none in the game's rules.

### What I tried

I ran the built page in Chromium.

- Fourteen whole seasons, with random lessons, breakfasts, orders, second turns and reloads. A separate script checked about 5,700 beats against the rules for waiting, calls, witnesses, parasites and second turns. At each pause it checked the line, the opinions, the reputation and the figures at dusk. All agreed, and I read a sample of the crab's tips.
- 200 saves that were played by four earlier versions, back to the first. All loaded, and each open day reached dusk.
- Saves that were cut short, edited, or damaged or removed while the page was open, and full storage, which gives a warning.
- Lessons by hand, double clicks and taps, the keyboard, two tabs playing at once, a hidden tab, a line of nine and a phone's screen.

### Bugs

**1. A press that changes nothing is partly treated as a move.**
- Input: cut the text under "reef-wash" short, and open the page. Press "Light" for Pip, which is already chosen, or click Dotty in the picture.
- Right answer: "Your saved season couldn't be read, so this is a new one." stays. README.md says that it goes when it's dismissed or a move is made, and that such a press isn't a move.
- What happened: the notice went. Nothing was saved, and a reload brought it back.
- Second input: with nothing saved, open two tabs. Press "Teach Pip patience" in one, and then "Light" for Pip in the other.
- Right answer: the lesson stays open and nothing is saved, since "a first morning isn't saved until a move is made".
- What happened: the morning was saved, and the lesson closed. If there's a save already, the same press leaves the lesson open.

**2. A second unreadable save isn't kept where README.md says.**
- Input: cut a save short, open the page and press "Feast" for Pip. Then do the same with another save.
- Right answer: README.md says that the first move keeps the old text under "reef-wash.unread". Someone who wants that season back will look there.
- What happened: that key still held the first save. The second was under "reef-wash.unread.2", and a third under "reef-wash.unread.3". Nothing is lost, so it may be README.md that should change.

### For the owner to decide

- **No second turn at closing time.** The ticket has no such exception, though README.md and the guide give it. With seed 0, no lessons, Feasts every day and the switch on, Pip leaves Morris unfinished at beat 47 of day 5. He swims home with all 4 parasites that were left, and isn't under "Went elsewhere". Had he rejoined and been turned away, the shrimp would have taken 2. This happened to 3 of the 64 locals who were owed a turn in my seasons.
- **An edited save can break the rule on two visits.** One that gives Duchess three visits in a day loads with no notice. So does one that puts Tango, a traveler, back in line after a visit, and he's then cleaned again. Play didn't produce either.
- **A double click on "Snack" spends two of the day's three plates,** and so does one on "Teach" while the crab is teaching. Neither can be undone. A lesson's own button ignores the second click.
- **The name of a fish's button in line is only "Wave Duchess to the front".** It leaves out "second turn" and "leaves in 3", so someone who tabs along the line with a screen reader may not hear them. I saw this in Chromium's accessibility tree, and not with a real screen reader.
