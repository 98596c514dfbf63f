# Reviews

## 2027-01-09, after "One more minute" (18754a1)

I drove the built page in Chromium, with real key presses and a set clock. I tried the ticket's cases
1, 2 and 7; a minute within the leeway, overdue and a week late; a double click, a held Enter, Undo,
Redo and a reload; two tabs; keys in each menu; short stop and fixer bottles; a full storage; and a
phone's width. On the rules alone, I played the sample and 280 generated evenings of 2 to 6 tanks,
trying minutes as they went. None stalled, overdrew a bottle or ran a developer off its time. Thirty
ordinary tanks take about 30 ms a tick, and twelve with four 240-minute baths take about 2 s.

A plain tank is one-shot: develop 4:00, shaken every minute, stop 1:00, fix 3:00 and wash 5:00. The
pace is 20 s with 5 s of leeway.

### Bugs

**1. While a menu is open, a tank's number records no pour, and can make Space fail too.**

- Input: one plain tank. Press Space at 0:00. At 3:55 open the tank's menu, as when deciding on one
  more minute, and leave it open. At 4:00 press 1. Half a second later, press Space.
- Right answer: the 1 records the stop bath, and the card reads "Stopping 1:00". README.md says that
  a tank's number moves it on, and stops the keys only in a form or a question. It also says that
  "Space means a pour even on a button or in a menu".
- What it did: neither key did anything, and there was no message. At 4:30 the card read
  "Developing, over by 0:30". So someone who presses and turns to pour has the later baths timed from
  the wrong moment.
- The number is lost in another tank's menu, a bottle's and Settings too. Space works by itself, or
  a second after the number. But when it followed the number every 0.4 s, all eight presses were lost.

**2. A developer's minute is refused for a job of an overdue tank that can't happen then.**

- Input: tank 1 is plain, and tank 2 is plain but for develop 11:35 and stop 0:30. Press Space at
  0:00, 0:25, 4:00 and 5:00, and leave tank 1 in its fixer. At 8:40, when that's over by 0:40, choose
  "One more minute" for tank 2.
- Right answer: tank 2's developer ends at 13:00. README.md refuses a minute only if another tank is
  in the way. Tank 1 has yet to begin its 5:00 wash, so it can't be hung up at 13:00 as first planned,
  or before 13:40. README.md's limit about keeping old times is for a film that waits for its fixer,
  and this one doesn't.
- What it did: "No minute was added to tank 2. Its developer's end or a shake would collide with
  another tank." After pressing 1 in that same second, the same choice was accepted.

### For the owner to decide

README.md gives the first three as a question, a limit or a rule. I saw each happen.

- **A cold developer can be denied its minute by a job that could wait.** With the tanks of bug 2 and
  nothing overdue, tank 2's minute is refused at 5:30, only because tank 1 is to be hung up at 13:00.
  There's no way to ask for two minutes instead. In the generated evenings, from none to 5% of
  developers' minutes were refused, and more with more tanks.
- **A minute can cost another film its stop bath, with no warning when it's chosen.** Two plain tanks
  of 600 ml share 1000 ml of Citric stop, and start at 0:00 and 1:25. Give tank 1 a minute at 2:30,
  and at 5:25 tank 2 is told to use water. Likewise, two minutes in a shared fixer kept another film in
  its stop bath for 2:55 in place of 1:00.
- **A minute that's chosen a second after the pour is due has no shake.** Chosen at 4:01, a plain
  developer goes unshaken from 3:10 until 5:00. Chosen by 4:00, it's shaken at 4:00.
- **A press within 1.5 s of the last pour is ignored with no message, even for another tank.** With two
  developers overdue, 1 and then 2 recorded only the first.
- **The card of a tank that was stopped in water still reads "Stop Citric stop".** Once that pour is
  over, nothing on the page says that it had water.
- **On a phone, scrolling to a tank's menu takes the cue off the screen.** At 390 by 800 that's so for
  the sample's second tank, and the page makes no sound.
