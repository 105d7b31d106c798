# Horse Board

A riding school's daily board, which matches riders with horses and saddles. It runs in the browser, with no server, and saves there. It's written in Stet, whose pages are experimental, and has only been tried in Chromium.

    stet run --watch    # serves it at http://127.0.0.1:8080 (needs Node 22.15 or later)
    stet prove          # proves the claims
    stet test           # runs the tests, some of them in Chromium
    stet release        # writes the site to site/dist

## Questions for the owner

1. **Will the board be edited after lessons begin?** Settle this before a release. The board is a plan, so a ride that comes off it stops counting toward its horse's work and rest, even if it has been ridden. In the sample at 14:00, make Yusuf a beginner, and Juniper is offered to Callum at "360 of 400 pts", though her day would come to 495. Removing a rider, or changing their horse, can do the same. Mark lame and Find horses also find horses for lessons that are over, and that counts as work. The alternative is to keep a record of finished lessons that no edit changes, with a way to say that a ride didn't happen.
2. **Should a remembered ride return unasked?** It does, as soon as there's room. So moving one rider off a horse can put another on it, and the chain doesn't list that. The alternative is to leave that rider waiting, with their old horse offered first.
3. **Does being saddled count as rest?** It does, so the list can have a horse saddled in the last ten minutes of its rest. The alternative adds ten minutes to every rest.
4. **Should a page that's left open overnight turn to the new day?** It doesn't, so it prints yesterday's list, with yesterday's date, until someone chooses Back to today.

## Using it

A first visit shows a sample school. Try marking Bramble lame, and then choose **Start my own school**.

1. Enter your **Horses**, **Saddles** and **Riders**.
2. On the **Board**, add the day's lessons, or copy an earlier day's.
3. Choose a rider to see the horses that they can have, and why not the others. **Find horses** does that for all who are waiting, and moves nobody who already has one.
4. **Mark lame** offers each of that horse's riders chains of up to three moves.
5. Print the **Yard list**, which says what to saddle, when, and where each saddle goes next.

The top bar has Undo, Redo and Backups. Keep a backup, since clearing the browser's data erases the school.

## The rules

### Proved

Whatever has been entered, saved or restored, on every day's board:

- The rider and the saddle together are within the horse's carrying limit, and the saddle fits that horse.
- No saddle, horse or rider is in two places at once. A saddle has ten minutes to change backs, and a horse has ten to change saddles.
- Nobody has a horse above their level.
- Each horse gets its rest after a lesson, and stays within its daily allowance. Jumping uses more of that than a walk of the same length.
- A lesson ends by midnight, and a rest ends before the next day's first lesson, even when the clocks go forward.
- No horse works while it's lame or on its day off, or jumps if it can't.
- A saved ride is left off only if it would break a rule, and no ride appears that wasn't saved. Each booked rider either has a horse or is counted as waiting.

When the manager makes a change:

- **Choosing a horse or a chain** is refused exactly when it would break a rule, and then nothing changes. Otherwise the board reads back with those moves, and with every other ride as it was. All that it can gain besides is a waiting rider's remembered ride. The yard, the lessons and the other days stay as they were.
- **A horse that's offered as free** keeps all of the rules, with nobody else moved.
- **Find horses** moves nobody who already has a horse, and the board reads back with every ride that it found.
- **Mark lame** makes the horse lame from that day on. **Mark sound** makes it sound from that day on, except for a lameness that was marked to begin later. Neither changes whether another horse is lame, or an earlier day. Editing a horse, or removing another, ends no lameness.

On the yard list:

- Each lesson is there once, in order of time, to be saddled ten minutes before it starts. It has one line for each of its rides on the board, with that ride's horse, saddle and rider, and no other line.
- The horses that it names as lame are just those that are.
- Riders' weights stay off it: for the same rides, all that the printed sheet is given is the same whatever the riders weigh.

### Checked on every call

The search for chains isn't proved. Each chain that it finds goes through a proved check, and is dropped if it fails. So a chain that's offered:

- keeps all of the board's rules, and never gives a rider a horse above their level or cuts into a horse's rest;
- has at most three moves, mounts the rider that it's for, and leaves nobody else without a horse;
- on today's board, moves nobody in another lesson that has begun, and takes no other rider's horse out of its own lesson once that has begun. Telling it the day and the time is only tested.

The limits on weights, times and rests are checked as a form, a backup or the saved school is read.

### Where the proofs stop

They cover site/src/rules, and not state.stet or the views, which call the rules and draw their answers. They cover calls that return, and don't rule out a panic.

### Only tested

- That the search finds a chain when there is one, and the shortest first. It's compared with brute force in a small yard. It gives up after 100,000 checks. That's enough on ten generated days of 30 horses and 112 rides, but it can miss one on a harder day.
- That **Find horses** mounts someone when a horse is free, and that every free horse is offered. Find horses may miss a plan that mounts everyone.
- That removing something, or moving a lesson, takes off only the rides that it's about, and that a ride which returns pushes no other off. That when a horse's limits are cut, it's the later ride that gives way.
- Telling the day of the week, and writing a time as 08:50.
- The yard list's headings, saddle handovers and waiting riders. That the sheet draws every line that it's given and adds no weight, and that it's all that prints, from any screen.
- All else that the page draws, and its forms, saving, Undo, backups and use in two tabs.

## Where the brief was silent

- **The rules bind the manager too.** There's no override: to allow a ride, change the rider's level or the horse's limits.
- **Temperament sets the level.** Steady horses take anyone, willing ones novices and up, forward ones intermediates and up, and sharp ones only advanced riders.
- **Work is in points a minute:** walking 1, flatwork 2, poles 3 and jumping 4. It starts afresh each day. Weights are in kilograms, and lessons start between 05:00 and 21:00.
- **An edit that breaks a rule takes the ride off the board,** which says why. The ride returns if that's put right and nothing has taken its place.
- **The board is a plan, and not a log.** Lameness covers whole days, so marking it at noon takes the horse off that morning's lessons too. Past days are judged by today's weights and limits.
- **A lesson that has begun can still swap its riders,** since a horse may go lame during it. On a day other than today, a chain may move any lesson's riders.
- **The board shows no weights,** since riders can often see it. They're on the Riders screen, in the dialog for choosing a horse, and in backups.

## The code

- site/src/rules has the rules, with no vars or views. Start at safety.stet, then board.stet and harms.stet. kept.stet says which saved rides are on a board.
- site/src/state.stet has what's saved, and every change to it. site/src/views draws it.
- saved/ records the saved types, and proofs/ keeps the proofs that took a long search.

It uses Stet's look, data_table, undo, uploads, icons, avatar, dialog, toasts, tabs, tooltips, shortcuts and MultiSelect. It leaves sortable, since lessons are ordered by time and a horse isn't a row that moves between lists, and menus, since each choice needs a line of explanation. The timeline is a drawing to scale, and so isn't a data_table.
