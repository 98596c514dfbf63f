# Darkroom Bath Board

A page that carries several film tanks through develop, stop, fix and wash, and staggers their
starts so that one person can do every pour and shake. It saves the board in the browser. It's
written in Stet, whose pages are experimental. Serve it with `stet run`.

Add your bottles, and then a card for each tank. Follow the large cue: press **Space** as you begin
the pour that's due, or a tank's **number** to move that tank on. **Ctrl+Z** undoes a slip. The page
makes no sound, so keep it in sight, and away from film that isn't yet in a closed tank.

## An open question

Does "shifts only the tanks that haven't started" cover the late tank itself? Keeping its old times
would cut its next bath short. So its remaining baths run from the real pour, and where another
started tank is in the way, its stop, fix or wash runs long, and a shake is put off or dropped.

## The rules

These are proved, in site/src/rules, for calls that return:

- No planned pour or shake of one tank overlaps one of another.
- A pour, however late, changes no other started tank. Planning the queue changes none at all.
- No bath is planned shorter than its adjusted time, and the developer is planned exactly.
- A bottle's treated and reserved rolls never exceed its capacity, and a queue that fits is accepted.

These are only tested: working out the adjusted times and when shakes fall, which rolls count
against which bottle, that on-time presses keep the whole plan, the cue's order, and all that's drawn.

Where the brief is silent:

- A pour is given 20 s, and each job 5 s of leeway. A press that's off by less counts as on time.
  Both are in Settings. The fixer is shaken each minute, and the developer as its card says.
- A start is refused if either of its developer's pours would collide. A missed start moves on.
- A bottle adds a percentage for each full batch of rolls, counted in the order that tanks start.
  A tank's times are fixed when it starts. A bottle is taken to hold enough for several tanks at once.

## Stet's parts

It uses the look, icons, dialog, toasts, menus, tooltips, shortcuts and undo. It leaves data_table,
as there's no table, and MultiSelect, as a roll has two fields. It leaves sortable, as the queue
can't yet be reordered, though a tank's key starts it out of turn if there's room.
