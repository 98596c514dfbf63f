# Darkroom Bath Board

A page that carries several film tanks through develop, stop, fix and wash, and staggers their
starts so that one person can do every pour and shake. It saves the board in the browser. It's
written in Stet, whose pages are experimental. Serve it with `stet run`.

Add your bottles, and then a card for each tank. Follow the large cue: press **Space** as you begin
the pour that's due, or a tank's **number** to move that tank on. **Ctrl+Z** undoes a slip. Space
means a pour even on a button or in a menu, so use **Enter** for those. The keys work as ever in a
menu, which stays open, and in the list of keys, which they close. Enter and **Escape** only close
that list. No key pours while a form or a question is open. The page makes no sound, so keep it in
sight, and away from film that isn't yet in a closed tank.

Only tanks 1 to 9 have keys, and a digit always means that one tank, at once. So typing 10 moves
tank 1. From tank 10 on, use Space or the card's button, as the card says. A digit that's no
unfinished tank's number changes nothing, and says so. A finished tank keeps its number until it's
cleared.

While any film is in a bath, each form has the cue's job at its top, however it's scrolled, and a
button for the pour that Space would record. The form stays open, and keeps what you've typed.

A first visit shows a sample evening. Its warning stays, through presses, edits and reloads, until
you empty the board or choose **Keep this board**, and Undo brings it back. Once the sample has been
changed, **Start my own** asks first. A board that an earlier version saved is your own.

## One more minute

- While a film is in any bath, its tank's menu has **One more minute**. The bath then ends 1:00 later
  than it was due, or 1:00 from now if it's overdue. Within the leeway, it isn't yet overdue.
- The later baths follow on, each with its own time, and waiting tanks are planned afresh.
- Shaking carries on at the bath's rhythm, counted from its pour. A beat that has passed isn't made
  up.
- No other started tank moves. If one is in the way, a stop, fix or wash ends at the next gap, and a
  fixer's shake is put off or dropped, as after a late press. A developer's minute is refused, and
  is never put off.
- The bath's row shows its new length, and its tip gives the minutes that were added. Any time that
  it was already overdue is given apart, as waiting for your hands.
- It can be chosen again. Undo takes back one choice, and a reload keeps them.

## Volumes

- A bottle may have a volume of 100 to 20000 ml, and with none it's never short. A tank may have one
  of 100 to 5000 ml, and with none it takes the whole of any bottle that has a volume. A board that
  an earlier version saved has neither.
- A tank has its volume out of a bottle from the pour that begins that bath until the pour that ends
  it, however overdue that is. A bottle is short when more than its volume would be out. One-shot
  baths and the wash draw on nothing.
- A waiting tank gets the first start at which hands are free and none of its bottles is short,
  counting the started tanks and those ahead of it. If hands alone would allow a sooner one, its card
  says "Waiting for" the bottles that would be short then. A start out of turn is refused, naming
  the bottle, if it would leave one short beside the started tanks.
- No shortage moves a started tank, or holds a film in its developer. If the stop bath is short, the
  cue says to use water, and the rolls are counted as ever. Once that's recorded, the tank has
  nothing out of the stop bottle, and isn't drained into it.
- If the fixer is short, the film waits in its stop bath. The cue and Space pass over that pour, and
  it holds up no other job. The tank's own key or button records it, but asks first.
- A card is refused if its tank takes more than one of its bottles holds. A bottle's volume is
  refused if it's less than one tank takes that has yet to be filled from it. A fresh batch keeps it.
- The cue gives the amount to pour, if the card has one, and the bottle to drain the last bath into.
  Beside "Use water", it names water in place of the bottle.
- In either cue, members' names get only the rest of the tank's line, and end in "…" if they need
  more. So they hide nothing in a window from 320 wide. The tank's card has them in full.

## A fresh batch

- It's refused while any tank is in a bath that was poured from that bottle, whether or not the
  bottle has a volume. The refusal names the lowest such tank.
- A tank that has yet to reach the bottle, or is stopping in water, doesn't stand in the way.
- A count can still be typed, and a bottle discarded, while its chemical is in a tank.

## Limits

- A bath counts as drained from the press that ends it. So a fresh batch is accepted during that
  pour, while the cue still says to drain into the bottle.
- A late developer's end may run into another tank's job, and that tank doesn't move.
- A developer's minute is refused by the other tank's timetable, even when that tank is overdue and
  can't do the job then. Moving the overdue tank on may make room.
- A minute more is given even if another started tank was counting on that bottle. That tank then
  uses water, or waits for its fixer.
- A wait in the stop, fixer or wash has no limit, and a waiting fixer can miss shakes.
- A film that waits for its fixer keeps the times that were planned for its jobs, so no other tank
  is planned into those.
- A question, or the list of keys, may cover the cue.
- A shake that falls inside the tank's own pour is skipped.

## The rules

These are proved, in site/src/rules, for calls that return. Each says where its proof stops. A job is
a pour or a shake, and a pour is "in hand" while it's being made. Three gaps are shared:

- The rules are about recorded times. A press within the leeway is recorded at its planned time, and
  the page can't know how long a pour really takes.
- What a press does is proved, but not that every key press is heard. The page may ask a question
  first, and it ignores a press within 1.5 s of the last pour.
- The proofs count a tank as "in the way" wherever its timetable has a job, even if it's now too far
  behind to do that job then. So they don't rule out a needless wait or refusal.

**Hands**

- No planned pour or shake of one tank overlaps one of another. That includes the pour in hand, if
  it was pressed on time.
- A pour that's pressed late, or early, can run into another tank's job, since that tank may not
  move. Nothing else puts two tanks' work at the same time on the cue's list.
- That list has each tank's next pour and, unless the pour is overdue, all of its shakes to come.
  The exception is a film in its stop bath whose fixer is short.
- An overdue pour heads the list only when there's time for it before the next job, unless it ends a
  developer. You can still make it sooner, with the tank's number.
- Of two pours in hand, the one that was pressed last is listed first. If an earlier version recorded
  a pour, its recorded time stands for the press.
- A pour in hand is never listed ahead of an overdue developer. Nor is it ahead of an earlier shake
  that's still under way, or an earlier pour that's still due.
- Each of a tank's own pours is over before its next is due. So a stop, fix or wash is planned to
  last at least a pour and its leeway. A card or a pace that makes a developer shorter is refused.

**Presses**

- A press moves a started tank on by exactly one bath, and is refused only if the tank is done.
  If it's on time, none of the tank's times change, unless its bottle now calls for a longer bath.
- The board's leeway is 2 to 10 s, and a tank starts with no more. A board that was saved with more
  opens with 10, and its started tanks keep their own pace and times. For a board from the very
  first version, that's only tested.
- After a late or early press, that tank's own remaining baths run from the real pour, and no other
  started tank moves. Its stop, fix or wash runs long only for its own pour, or while another tank
  is in the way.
- A waiting tank starts if its start is due, or if nothing is in the way of its developer's pours and
  shakes, so long as no bottle is expected to be short. Otherwise it's refused.
- The next tank in the queue always starts if it's pressed on time, with the pours that were shown.
- Planning and editing move no started tank. A change that's refused changes nothing.

**Baths and shakes**

- A bath's time is the supplied one, plus its bottle's percentage for each full batch of rolls,
  rounded up to a second. The plan counts the rolls of every tank that starts first.
- If the bottle's count calls for more when the bath is poured, as when a quicker tank got to the
  fixer first, the bath is made that long. The tank's later baths follow, as after a late press.
- No bath is planned shorter than its time, and the developer is planned exactly. That's the plan:
  an early press still cuts a bath short, and a late one or a minute more lengthens it.
- However far out of turn a tank starts, its developer gets every shake of its card's rhythm, on the
  beat, and no other. A beat is left out only if it would run into the tank's own pour, with leeway,
  or had passed when a minute more made room for it.
- The fixer is planned a shake each minute in the same way. When a tank's baths are planned again,
  those shakes stay on the beat unless another tank is in the way of one. How they're then put off
  or dropped is only tested.

**A minute more**

- Any film that's in a bath gets it, unless it's developing and another tank is in the way of its new
  end or a new shake. A waiting or finished tank is refused, and a refusal changes nothing.
- The bath ends 1:00 after it was due, or 1:00 from now if it's overdue. A developer ends exactly
  then, and any other bath runs on only while another tank is in the way. The later baths follow as
  after a late press, and no other started tank moves.
- It shortens no bath that has begun, and leaves no later one less than its time. No bottle's treated
  or reserved rolls change.
- The bath keeps its shakes, and gains one on each new beat that's still to come, and no other. If
  another tank is in the way of a fixer's new shake, how it's put off or dropped is only tested.

**Bottles and cards**

- A bottle's treated and reserved rolls never exceed its capacity.
- A pour adds exactly its tank's rolls to that bath's bottle. A count changes in no other way, except
  by a fresh batch, or by typing another in the bottle's form. A typed count is refused if the
  bottle's has changed since the form opened.
- A fresh batch is refused just when a tank is in a bath from that bottle. While one is, only a
  typed count or Undo can lower the bottle's count. That only a tank that was told to use water is
  counted as having it is only tested, and so is which tank the refusal names.
- No two tanks have one number. Each bottle that a tank has yet to use is on the shelf, and holds
  that bath's chemical. A card is accepted if it keeps all the rules here.
- A card's form is refused if that card has changed since it opened, or its tank has started.
- Emptying the board removes every tank and bottle, and keeps your pace.
- No press or edit takes the sample's mark off a board. Keeping it does, and changes nothing else,
  and an emptied board has none. That the sample has the mark, and shows a warning, is only tested.
- Undo replaces the whole board, counts and all. The one that it puts there keeps the rules too, but
  that it's the right one is only tested.

**Enough in each bottle**

- No waiting tank is planned a bath in which its bottle is short, by the timetables of the started
  tanks and those ahead of it. No tank starts on such a timetable beside the started ones, even out
  of turn. Allowing for a tank that's running behind its timetable is only tested. So is that a tank
  is delayed or refused no more than it has to be.
- No start is due, or is accepted, while its developer is short. No fixer is called for while it's
  short. That the cue doesn't count down to one either, and says to use water for a short stop bath,
  is only tested.
- A stop bath is recorded as water if its bottle is short, so no press overdraws that bottle. Such a
  tank has nothing out of it, now or by its timetable, and so makes it short for no other. That no
  other tank is counted as having water is only tested, and all the stop bottle's rules rely on it.
- Whatever is short, a developer's end stays on the cue's list, and a press moves a started tank on
  just as the rules above say.
- Each bottle holds enough for any one tank that has yet to be filled from it. A bottle's form that's
  up to date is refused only for that, or for its capacity. A fresh batch keeps the volume.

**Checked as the page runs.** A saved board is checked for capacity, volumes, overlaps, bath lengths,
numbers and bottles as it's read. If it fails, the page says so and shows the sample. Shakes and a
tank's own pours aren't checked then, so a tank from an earlier version may break those rules. In
such a board, a bath whose bottle had been discarded is read as one-shot.

**Only tested:**

- The queue starts in order and as soon as it can. On-time presses keep its whole plan, until a bath
  has to be lengthened.
- The rest of the cue's order, its amounts and drains, and that it shows both jobs in a clash.
- Which tank a key means, and the questions before an early pour and a short fixer.
- That the keys do the same in each menu, and in the list of keys, as with nothing open.
- A pour or a minute more is timed from its press, even if the browser has held its timers back.
- Reading what's typed in a form, and the cue and the button at its top.
- That no names hide a cue's tank, amount, bottle or water, in five sizes of window. The "…" has
  only been looked at.
- Each rhythm's label matches its seconds.
- Which bottles a card or a refusal names, and all that's drawn.
- Saving, Undo, and two tabs at once.

**Neither:** that a form's cue stays in sight above a real phone's keyboard. A short window is
tested, but some browsers slide the page up instead. If the device's clock is changed, every
countdown jumps with it. If two tabs save within a few milliseconds, one change may be lost.

Where the brief is silent:

- A pour is given 20 s, and each job 5 s of leeway. A press that's off by less counts as on time.
  Both are in Settings. So a developer can be off by nearly twice the leeway with no warning: about
  8 s as it comes, and 18 s at the most for a tank that starts now.
- A missed start moves on.
- A started tank's times never get shorter, even if it reaches a bottle sooner than was counted on,
  or a fresh batch is mixed.
- The plan expects an overdue tank to be moved on now, and one that waits for its fixer when all of
  that is back. Each of its baths that's left holds its bottle that much longer.
- A film is "Waiting for" its fixer as soon as that can't be back in time, even before the pour is
  due. A press that's both early and short asks about each.
- The wash is given no amount, and a bottle with no volume shows nothing out.
- A form or a question is refused if another tab has since changed its tank, bottle or pace. So is a
  press or a minute more, if another tab has just poured that tank or given it a minute.
- With no film in a bath, a form shows no job and no button, even if a start is due.
- A form's own button can get it refused in two ways: by starting the tank whose card it is, or by
  pouring from the bottle whose count has been retyped. The form says to save first.
- The question before an early pour goes by itself when that pour comes due.

## Stet's parts

It uses the look, icons, dialog, toasts, menus, tooltips, shortcuts and undo. It leaves data_table,
as there's no table, and MultiSelect, as a roll has two fields. It leaves sortable, as the queue
can't yet be reordered, though a tank's key starts it out of turn if there's room. Each menu is
wrapped in BoardMenu, since Stet's would take a tank's number for the start of an item's name.
