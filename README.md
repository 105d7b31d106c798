# Horse Board

A riding school's daily board, which matches riders with horses and saddles. It runs in the browser, with no server, and saves there. It's written in Stet, whose pages are experimental, and has only been tried in Chromium.

    stet run --watch    # serves it at http://127.0.0.1:8080 (needs Node 22.15 or later)
    stet prove          # proves the claims
    stet test           # runs the tests, some of them in Chromium
    stet release        # writes the site to site/dist

## Using it

A first visit shows a sample school. Try marking Bramble lame, and then choose **Start my own school**.

1. Enter your **Horses**, **Saddles** and **Riders**.
2. On the **Board**, add the day's lessons, or copy an earlier day's.
3. Choose a rider to see the horses that they can have, and why not the others. **Find horses** does that for all who are waiting, and moves nobody who already has one.
4. **Mark lame** offers each of that horse's riders chains of up to three moves.
5. Print the **Yard list**, which says what to saddle, when, and where each saddle goes next.

The top bar has Undo, Redo and Backups. Keep a backup, since clearing the browser's data erases the school.

## The rules

### Proved

Whatever has been entered, saved or restored, on every day's board:

- The rider and the saddle together are within the horse's carrying limit, and the saddle fits that horse.
- No saddle, horse or rider is in two places at once. A saddle has ten minutes to change backs.
- Nobody has a horse above their level.
- Each horse gets its rest after a lesson, and stays within its daily allowance. Jumping uses more of that than a walk of the same length.
- No horse works while it's lame or on its day off, or jumps if it can't. A horse that's marked lame is lame from that day on. Marking it sound again, and telling the day of the week, are only tested.

Also:

- The check on a single ride refuses nothing that those rules allow.
- A suggested chain keeps all of those rules, so it never gives a rider a horse above their level or cuts into a horse's rest. It has at most three moves, mounts the rider that it's for, and leaves nobody else without a horse. The search itself isn't proved: each chain that it finds is checked on every call, by the proved check, before it's offered.
- Riders' weights stay off the list: for the same rides, its lines are the same whatever the riders weigh.

The proofs cover calls that return, and don't rule out a panic.

### Only tested

- That the search finds a chain when there is one, and the shortest first. It's compared with brute force in a small yard. It gives up after 20,000 checks, so it can miss one on a crowded day. **Find horses** may likewise miss a plan that mounts everyone.
- That a chain leaves alone today's earlier lessons once they've begun, and that every saved ride that's still allowed is on the board.
- That the yard list has the right rides, times and handovers, and that it's all that prints, from any screen.
- All that the page draws, and its forms, saving, Undo, backups and use in two tabs.

## Where the brief was silent

- **The rules bind the manager too.** There's no override: to allow a ride, change the rider's level or the horse's limits.
- **Temperament sets the level.** Steady horses take anyone, willing ones novices and up, forward ones intermediates and up, and sharp ones only advanced riders.
- **Work is in points a minute:** walking 1, flatwork 2, poles 3 and jumping 4. It starts afresh each day. Weights are in kilograms, and lessons start between 05:00 and 21:00.
- **An edit that breaks a rule takes the ride off the board,** which says why. The ride returns if that's put right and nothing has taken its place.
- **The board is a plan, and not a log.** Lameness covers whole days, so marking it at noon takes the horse off that morning's lessons too. Past days are judged by today's weights and limits.
- **The board shows no weights,** since riders can often see it. They're on the Riders screen, in the dialog for choosing a horse, and in backups.

## The code

- site/src/rules has the rules, with no vars or views. Start at safety.stet, then board.stet and harms.stet.
- site/src/state.stet has what's saved, and every change to it. site/src/views draws it.
- saved/ records the saved types, and proofs/ keeps a proof that took a long search.

It uses Stet's look, data_table, undo, uploads, icons, avatar, dialog, toasts, tabs, tooltips, shortcuts and MultiSelect. It leaves sortable, since lessons are ordered by time and a horse isn't a row that moves between lists, and menus, since each choice needs a line of explanation. The timeline is a drawing to scale, and so isn't a data_table.
