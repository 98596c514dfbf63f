# Reviews

## 2027-01-09, after "One more minute" (18754a1)

I drove the built page in Chromium, with real key presses and a set clock. I tried the ticket's cases
1, 2 and 7; a minute within the leeway, overdue and a week late; a double click, a held Enter, Undo,
Redo and a reload; two tabs; keys in each menu; short stop and fixer bottles; a full storage; and a
phone's width. On the rules alone, I played the sample and 280 generated evenings of 2 to 6 tanks,
trying minutes as they went. None stalled, overdrew a bottle or ran a developer off its time. Thirty
ordinary tanks take about 30 ms a tick, and twelve with four 240-minute baths take about 2 s.

A plain tank is one-shot: develop 4:00, shaken every minute, stop 1:00, fix 3:00 and wash 5:00. The
pace is 20 s with 5 s of leeway.

### Bugs

**1. While a menu is open, a tank's number records no pour, and can make Space fail too.**

- Input: one plain tank. Press Space at 0:00. At 3:55 open the tank's menu, as when deciding on one
  more minute, and leave it open. At 4:00 press 1. Half a second later, press Space.
- Right answer: the 1 records the stop bath, and the card reads "Stopping 1:00". README.md says that
  a tank's number moves it on, and stops the keys only in a form or a question. It also says that
  "Space means a pour even on a button or in a menu".
- What it did: neither key did anything, and there was no message. At 4:30 the card read
  "Developing, over by 0:30". So someone who presses and turns to pour has the later baths timed from
  the wrong moment.
- The number is lost in another tank's menu, a bottle's and Settings too. Space works by itself, or
  a second after the number. But when it followed the number every 0.4 s, all eight presses were lost.

**2. A developer's minute is refused for a job of an overdue tank that can't happen then.**

- Input: tank 1 is plain, and tank 2 is plain but for develop 11:35 and stop 0:30. Press Space at
  0:00, 0:25, 4:00 and 5:00, and leave tank 1 in its fixer. At 8:40, when that's over by 0:40, choose
  "One more minute" for tank 2.
- Right answer: tank 2's developer ends at 13:00. README.md refuses a minute only if another tank is
  in the way. Tank 1 has yet to begin its 5:00 wash, so it can't be hung up at 13:00 as first planned,
  or before 13:40. README.md's limit about keeping old times is for a film that waits for its fixer,
  and this one doesn't.
- What it did: "No minute was added to tank 2. Its developer's end or a shake would collide with
  another tank." After pressing 1 in that same second, the same choice was accepted.

### For the owner to decide

README.md gives the first three as a question, a limit or a rule. I saw each happen.

- **A cold developer can be denied its minute by a job that could wait.** With the tanks of bug 2 and
  nothing overdue, tank 2's minute is refused at 5:30, only because tank 1 is to be hung up at 13:00.
  There's no way to ask for two minutes instead. In the generated evenings, from none to 5% of
  developers' minutes were refused, and more with more tanks.
- **A minute can cost another film its stop bath, with no warning when it's chosen.** Two plain tanks
  of 600 ml share 1000 ml of Citric stop, and start at 0:00 and 1:25. Give tank 1 a minute at 2:30,
  and at 5:25 tank 2 is told to use water. Likewise, two minutes in a shared fixer kept another film in
  its stop bath for 2:55 in place of 1:00.
- **A minute that's chosen a second after the pour is due has no shake.** Chosen at 4:01, a plain
  developer goes unshaken from 3:10 until 5:00. Chosen by 4:00, it's shaken at 4:00.
- **A press within 1.5 s of the last pour is ignored with no message, even for another tank.** With two
  developers overdue, 1 and then 2 recorded only the first.
- **The card of a tank that was stopped in water still reads "Stop Citric stop".** Once that pour is
  over, nothing on the page says that it had water.
- **On a phone, scrolling to a tank's menu takes the cue off the screen.** At 390 by 800 that's so for
  the sample's second tank, and the page makes no sound.

## 2027-01-09, a second look at the same code (59d76be)

I drove the built page in Chromium with a set clock, and left minutes and menus to the review above.
I tried odd numbers, times and names in the forms; removing rolls; keys in forms, after the focus was
lost and on other keyboards; a double click on Save; a killed browser; blocked storage; an unreadable
board; 100 finished tanks; and windows from 320 to 1920 wide. I also played 136 generated evenings on
the page, mixing edits to bottles and the pace with off-time presses, removals, Undo and reloads. None
panicked or stalled, and no cued pour had a wrong count, too little time or an overdrawn bottle.

A plain tank and the pace are as above. Each bottle adds no time, unless it's said to.

### Bugs

**1. On a phone, a form's cue cuts off the bottle and the amount for a shared tank.**

- Input: the window is 360 by 800. One plain tank of 1500 ml has rolls from Margaret Hughes, Kenji
  Watanabe and Noor Rahman. It develops in ID-11 stock and stops in Citric stop, each of 2000 ml. Press
  Space at 0:00, open "Add a tank" at 3:55, and read the form's cue at 4:00.
- Right answer: "1500 ml from Citric stop", and then "Drain into ID-11 stock". README.md says that the
  cue gives the amount, and that each form has the cue's job at its top. The ticket on volumes asked
  for the amount and its bottle "in forms too".
- What it did: one line ended "1500 ml from", and the next was "Drain into ID-11 stock". So the only
  bottle that the cue named for the stop bath was the developer. Nothing showed that text was missing,
  and it can't be scrolled to. With Ben Okafor's roll too, the amount was gone as well.
- At 390 wide it takes five such names to lose the bottle, and at 320 the text is cut with two.

**2. From tank 10 on, a tank's number records nothing, or pours another tank.**

- Input: finish nine plain tanks and don't clear them. Add another, which is tank 10, and press Space.
  At 4:00, type 1 and 0.
- Right answer: its stop bath is recorded, or the page says that this tank has no key. README.md says
  to press "a tank's number to move that tank on", and gives no limit. The page says "A tank's number
  is its key. Press it first, and then pour."
- What it did: nothing, with no message, and at 4:30 the card read "Developing, over by 0:30". The only
  hint is that its button shows no key. Space and the button aren't affected.
- With ten waiting tanks, typing 1 and 0 started tank 1, with no question.

**3. While the list of keys is open, the keys that it lists don't pour.**

- Input: one plain tank. Press Space at 0:00. At 3:55 open Settings and then Keys. At 4:00 press 1, and
  then Space.
- Right answer: the stop bath is recorded. README.md stops the keys only in a form or a question, and
  says of this list only that it may cover the cue. It says that Space means a pour even on a button.
- What it did: 1 did nothing, and Space closed the list. The film was still "Developing", and there was
  no message. It's like the first bug of the review above, but here Space fails by itself.

**4. A member's name in Hebrew or Arabic parts the cue's amount from its unit.**

- Input: one plain tank of 500 ml develops in ID-11, and its member is שרה or فاطمة.
- Right answer: from left to right, "Tank 1", the name, and "500 ml from ID-11".
- What it did: it drew "Tank 1 · 500 ·", the name, and "ml from ID-11". The page's text is in the right
  order, so this shows only in a picture.

### For the owner to decide

- **A number that's pressed a second before the leeway is dropped.** Press 1 at 3:55 of a 4:00
  developer, and turn to pour. The question about an early pour goes by itself at 3:56, as README.md
  says, and leaves no message. At 4:30 the card reads "Developing, over by 0:30".
- **A start that says "Now" can go with no warning or leeway.** With two plain tanks, start the first at
  0:00. The cue says "It's time" for the second from 0:25 to 0:35, and at 0:36 Space and 2 are both
  refused. If the developer is already going in, that film can't be timed from its pour.
- **Undo doesn't say what it took back.** Space at 3:50 records nothing, as no pour is due. Ctrl+Z for
  that slip undoes the tank's start, and the cue says "Pour the developer" for a film that's in it.
- **A fresh batch is accepted while some of the old one is in a tank.** The shelf then has "0 of 20
  rolls treated" and "600 of 1000 ml out", and the cue says to drain the used developer into it. The
  next tank is timed as for fresh developer. It asks no question, and a reload loses the old count.
- **"Empty the board" doesn't say that a film is in a bath,** though taking one tank off does. After a
  reload, Undo can't bring back its times or the bottles' counts.
- **A film that's left in its wash stops every start.** With tank 1 overdue to be hung up, tank 2 stays
  at "in 0:25", and its number is refused as colliding. It has to be recorded as hung up first.
- **A bottle's adjustment has no ceiling, and can freeze the page.** With 100% for each of 997 rolls,
  two 240:00 developers got no answer in a minute, on Save or on opening that board. Two of 10:00 took
  2 s. No club has such a bottle, so I haven't counted it as a bug.
