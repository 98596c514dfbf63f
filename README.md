# Darkroom Bath Board

One volunteer often develops several members' films in an evening. This page carries each film tank
through its developer, stop bath, fixer and wash, and staggers the starts so that one person can do
every pour and shake. It also counts the rolls that each reusable bottle has treated, and lengthens
the times as a bottle is used. It has no server, and saves the board in the browser.

## Develop a film

The page is written in Stet, whose pages are experimental. Run `stet run` in this folder, and open
http://127.0.0.1:8080. The page makes no sound, so keep it in sight, and away from film that isn't
yet in a closed tank. These times are made up.

1. A first visit shows a sample evening. Choose **Start my own** to clear it.
2. Choose **Add a bottle**. Type `ID-11` for its name and `20` for its capacity, and choose
   **Save**.
3. Choose **Add a tank**, and type `Ada` for whose roll it is. Type `4:00` for Develop, `1:00` for
   Stop, `3:00` for Fix and `5:00` for Wash. Beside Develop, choose **ID-11 (20 free)**. The other
   baths stay one-shot, which means that they come from no bottle. Choose **Save**.
4. Follow the large cue at the top of the page. Shake the tank when it says to, and press **Space**
   as you begin each pour.

| At    | The cue says       | After Space, the tank's card says |
|-------|--------------------|-----------------------------------|
| 0:00  | Pour the developer | Developing 4:00                   |
| 4:00  | Pour the stop bath | Stopping 1:00                     |
| 5:00  | Pour the fixer     | Fixing 3:00                       |
| 8:00  | Start the wash     | Washing 5:00                      |
| 13:00 | Hang up the film   | Done                              |

The bottle then says "1 of 20 rolls treated". For a real evening, add a card for every tank, and the
cue says when to start each. A tank's **number** moves that tank on, and **Ctrl+Z** undoes a slip.

## Four terms

- A **job** is a pour or a shake.
- The **leeway** is the few seconds that are kept free after each job. A press that's off by less
  counts as on time, and a pour is overdue once its leeway has gone.
- A pour is **in hand** while it's being made.
- A bottle is **short** when more than its volume would be out in the tanks.

## What's proved, and what's only tested

The three rules in [SPEC.md](SPEC.md) are proved:

1. **A plan never asks for hands on two tanks at once.** No planned job of one tank overlaps a job
   of another. That includes the pour in hand, if it was pressed on time.
2. **A late pour shifts no other tank that has started.** Nor does an early one. Only that tank's
   own remaining baths move, and the tanks that haven't started.
3. **A bottle is never assigned more rolls than its capacity.** That counts the rolls that it has
   treated, and those that are reserved for it.

Most of what a press or an edit does to the times, the counts and the volumes is proved too, and so
is that a refused change changes nothing. The keys, reading what's typed in a form, saving, Undo,
two tabs at once and all that's drawn are only tested. So is which bottles a card or a refusal
names. Each rule below says which it is.

The proofs are in site/src/rules, and are about calls that return. They share three gaps:

- They're about recorded times. A press within the leeway is recorded at its planned time, and the
  page can't know how long a pour really takes.
- They say what a press does, but not that every key press is heard, since the page may ask a
  question first or ignore the press.
- They count a tank as in the way wherever its timetable has a job, even if it's now too far behind
  to do that job then. So they don't rule out a needless wait or refusal.

`stet prove --thorough` runs the proofs, and `stet test --thorough` runs the tests.

## The rules in detail

### The pace

A pour is given 20 s, and each job 5 s of leeway. Both can be changed in Settings.

Proved:

- The board's leeway is 2 to 10 s, and a tank starts with no more.
- Each of a tank's own pours is over before its next is due. So a stop, fix or wash is planned to
  last at least a pour and its leeway. A card or a pace that makes a developer shorter is refused.

Limits:

- A developer can be off by nearly twice the leeway with no warning. That's about 8 s as the page
  comes, and 18 s at the most for a tank that starts now.
- If the device's clock is changed, every countdown jumps with it. That isn't tested.

### Starting a tank

Proved:

- A waiting tank starts if its start is due, or if nothing is in the way of its developer's jobs, so
  long as no bottle is expected to be short. Otherwise it's refused.
- The next tank in the queue always starts if it's pressed on time, with the pours that were shown.
- Planning and editing move no started tank.

Only tested:

- The queue starts in order. Each tank gets the first start at which hands are free and none of its
  bottles is short, and is delayed or refused no more than it has to be. A missed start moves on.
- On-time presses keep the whole plan, until a bath has to be lengthened.

### Moving a tank on

Proved:

- A press moves a started tank on by exactly one bath, whatever is short, and is refused only if the
  tank is done. If it's on time, none of the tank's times change, unless its bottle now calls for a
  longer bath.
- After a late or early press, the tank's remaining baths run from the real pour. Its stop, fix or
  wash runs long only for its own pour, or while another tank is in the way.

Only tested:

- The page asks before an early pour. That question goes by itself when the pour comes due.
- A press within 1.5 s of the last pour is ignored.
- A pour or a minute more is timed from its press, even if the browser has held its timers back.

Limits:

- A pour that's pressed late or early, such as a late developer's end, can run into another tank's
  job, since that tank may not move.
- A wait in the stop bath, fixer or wash has no limit.

### Bath times and shakes

Proved:

- A bath's time is the supplied one, plus its bottle's percentage for each full batch of rolls,
  rounded up to a second. The plan counts the rolls of every tank that starts first.
- If the bottle's count calls for more when the bath is poured, as when a quicker tank got to the
  fixer first, the bath is made that long. The tank's later baths follow, as after a late press.
- No bath is planned shorter than its time, and the developer is planned exactly. An early press
  still cuts a bath short, and a late one or a minute more lengthens it.
- However far out of turn a tank starts, its developer gets every shake of its card's rhythm, on the
  beat, and no other. A beat is left out only if it would run into the tank's own pour, with leeway,
  or had passed when a minute more made room for it.
- The fixer is planned a shake each minute in the same way. When a tank's baths are planned again,
  those shakes stay on the beat unless another tank is in the way of one.

Only tested:

- A fixer's shake that has another tank in its way is put off, or dropped.
- A started tank's times never get shorter, even if it reaches a bottle sooner than was counted on,
  or a fresh batch is mixed.
- Each rhythm's label matches its seconds.

### One more minute

While a film is in any bath, its tank's menu has **One more minute**.

Proved:

- Any film that's in a bath gets it, unless it's developing and another tank is in the way of its
  new end or a new shake. A waiting or finished tank is refused.
- The bath ends 1:00 after it was due, or 1:00 from now if it's overdue. A developer ends exactly
  then, and any other bath runs on to the next gap if another tank is in the way.
- The later baths follow as after a late press, and no other started tank moves. No bath that has
  begun is shortened, and no later one is left less than its time.
- The bath keeps its shakes, and gains one on each new beat that's still to come, counted from its
  pour, and no other. The exception is a fixer's new shake that has another tank in its way.
- No bottle's treated or reserved rolls change.

Only tested:

- The waiting tanks are planned afresh.
- The bath's row shows its new length, and its tip gives the minutes that were added. Any time that
  it was already overdue is given apart, as waiting for your hands.
- It can be chosen again. Undo takes back one choice, and a reload keeps them.

Limits:

- A developer's minute is refused by the other tank's timetable, even when that tank is overdue and
  can't do the job then. Moving the overdue tank on may make room.
- A minute is given even if another started tank was counting on that bottle. That tank then uses
  water, or waits for its fixer.

### Cards and bottles

Proved:

- A pour adds exactly its tank's rolls to that bath's bottle. A count changes in no other way,
  except by a fresh batch, by Undo, or by typing another in the bottle's form.
- No two tanks have one number. Each bottle that a tank has yet to use is on the shelf, and holds
  that bath's chemical. A card is accepted if it keeps all the rules here.
- A bottle's form that's up to date is refused only for the bottle's capacity or volume.
- Emptying the board removes every tank and bottle, and keeps your pace.

### Volumes

A bottle may have a volume of 100 to 20000 ml, and with none it's never short. A tank may have one
of 100 to 5000 ml, and with none it takes the whole of any bottle that has a volume. A tank has its
volume out of a bottle from the pour that begins that bath until the pour that ends it, however
overdue that is. One-shot baths and the wash draw on nothing.

Proved:

- Each bottle holds enough for any one tank that has yet to be filled from it. A card or a bottle's
  volume that would break this is refused.
- No waiting tank is planned a bath in which its bottle is short, by the timetables of the started
  tanks and those ahead of it. No tank starts on such a timetable beside the started ones, even out
  of turn.
- No start is due, or is accepted, while its developer is short. No fixer is called for while it's
  short.
- No shortage moves a started tank, or holds a film in its developer. A developer's end stays on the
  cue's list.
- A stop bath is recorded as water if its bottle is short, so no press overdraws that bottle. The
  rolls are counted as ever. Such a tank has nothing out of the bottle, now or by its timetable, and
  so makes it short for no other.

Only tested:

- No other tank is counted as having had water. The rules for the stop bottle and for a fresh batch
  rely on this.
- The plan expects an overdue tank to be moved on now, and one that waits for its fixer when all of
  that is back. Each of its baths that's left holds its bottle that much longer.
- If hands alone would allow a sooner start, a tank's card says "Waiting for" the bottles that would
  be short then. A start that's refused for a bottle names it.
- If the stop bath is short, the cue says "Use water", and names water in place of the bottle. That
  tank isn't drained into the stop bottle afterwards.
- If the fixer is short, the film waits in its stop bath. It's "Waiting for" the fixer as soon as
  that can't be back in time, even before the pour is due. The cue doesn't count down to that pour,
  Space passes over it, and it holds up no other job.
- The tank's own key or button records a short fixer, but asks first. A press that's both early and
  short asks about each.
- A bottle with no volume shows nothing out.

Limits:

- A film that waits for its fixer can miss shakes. It keeps the times that were planned for its
  jobs, so no other tank is planned into those.

### A fresh batch

A bottle's menu has **Mix a fresh batch**, which sets its count to 0.

Proved:

- It's refused just when a tank is in a bath that was poured from that bottle, whether or not the
  bottle has a volume. A tank that has yet to reach the bottle, or is stopping in water, doesn't
  stand in the way.
- While a tank is in such a bath, only a typed count or Undo can lower the bottle's count.
- A fresh batch keeps the bottle's volume.

Only tested:

- The refusal names the lowest such tank.
- A count can still be typed, and a bottle discarded, while its chemical is in a tank.

Limits:

- A bath counts as drained from the press that ends it. So a fresh batch is accepted during that
  pour, while the cue still says to drain into the bottle.

### The cue

The cue shows the first job on a list.

Proved:

- Only a pour that was pressed late or early puts two tanks' work at the same time on the list.
- The list has each tank's next pour and, unless that's overdue, all of its shakes to come. The
  exception is a film in its stop bath whose fixer is short.
- An overdue pour heads the list only when there's time for it before the next job, unless it ends a
  developer. You can still make it sooner, with the tank's number.
- Of two pours in hand, the one that was pressed last is listed first. If an earlier version
  recorded a pour, its recorded time stands for the press.
- A pour in hand is never listed ahead of an overdue developer. Nor is it ahead of an earlier shake
  that's still under way, or an earlier pour that's still due.

Only tested:

- The rest of the list is in order of urgency, and it shows both jobs in a clash.
- The cue gives the amount to pour, if the card has one, and the bottle to drain the last bath into.
  The wash is given no amount.
- Here and in a form, members' names get only the rest of the tank's line, so they hide nothing in
  five sizes of window from 320 wide. The tank's card has them in full. They end in "…" if they need
  more, which has only been looked at.

Limits:

- A question, or the list of keys, may cover the cue.

### Keys

Only tested:

- Space records the pour that's due, even on a button or in a menu, so use **Enter** for those.
- Only tanks 1 to 9 have keys, and a digit always means that one tank, at once. So typing 10 moves
  tank 1. From tank 10 on, use Space or the card's button, as the card says.
- A digit that's no unfinished tank's number changes nothing, and says so. A finished tank keeps its
  number until it's cleared.
- The keys work as ever in a menu, which stays open, and in the list of keys, which they close.
  Enter and **Escape** only close that list.
- No key pours while a form or a question is open.

### Forms

Proved:

- A card's form is refused if that card has changed since it opened, or its tank has started. The
  pace's form is refused if the pace has changed. A typed count is refused if the bottle's count
  has.

Only tested:

- While any film is in a bath, each form has the cue's job at its top, however it's scrolled, and a
  button for the pour that Space would record. The form stays open, and keeps what you've typed.
- With no film in a bath, a form shows no job and no button, even if a start is due.
- That button can get its own form refused, by starting the tank whose card it is, or by pouring
  from the bottle whose count has been retyped. The form says to save first.

Limits:

- A form's cue may not stay in sight above a real phone's keyboard. A short window is tested, but
  some browsers slide the page up instead.

### Undo, and two tabs

Undo replaces the whole board, counts and all. It's proved that the board it puts there keeps the
rules, and only tested that it's the right one.

It's only tested that a form or a question is refused if another tab has since changed its tank,
bottle or pace. So is a press or a minute more, if another tab has just poured that tank or given it
a minute. If two tabs save within a few milliseconds, one change may be lost, which isn't tested.

### The sample

It's proved that no press or edit takes the sample's mark off a board. **Keep this board** does, and
changes nothing else, and an emptied board has none.

It's only tested that the sample has the mark, and so a warning, which outlasts a reload and comes
back with Undo. Once the sample has been changed, **Start my own** asks first.

### Saved boards

A saved board is checked as it's read, for capacity, volumes, overlaps, bath lengths, numbers and
bottles. If it fails, the page says so and shows the sample.

Proved:

- A board that was saved with a leeway of more than 10 s opens with 10, and its started tanks keep
  their own pace and times. For a board from the very first version, that's only tested.

Only tested:

- A board that an earlier version saved is your own, and not a sample. If that version had no
  volumes, its bottles and tanks have none.
- In a board from the first version, a bath whose bottle had been discarded is read as one-shot.

Limits:

- Shakes and a tank's own pours aren't checked as a board is read, so a tank from an earlier version
  may break those rules.

## Stet's parts

The page uses the look, icons, dialog, toasts, menus, tooltips, shortcuts and undo. It leaves
data_table, as there's no table, and MultiSelect, as a roll has two fields. It leaves sortable, as
the queue can't yet be reordered, though a tank's key starts it out of turn if there's room. Each
menu is wrapped in BoardMenu, since Stet's would take a tank's number for the start of an item's
name.