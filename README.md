# Horse Board

A riding school's daily board, which matches riders with horses and saddles. It runs in the browser, with no server, and saves there. It's written in Stet, whose pages are experimental, and has only been tried in Chromium.

    stet run --watch    # serves it at http://127.0.0.1:8080 (needs Node 22.15 or later)
    stet prove          # proves the claims
    stet test           # runs the tests, some of them in Chromium
    stet release        # writes the site to site/dist

## Using it

A first visit shows a sample school. Try marking a horse lame, and then choose **Start my own school**. The sample suggests a horse only if it has an unfinished ride on the day on show.

1. Enter your **Horses**, **Saddles** and **Riders**.
2. On the **Board**, add the day's lessons, or copy an earlier day's.
3. Choose a rider to see the horses that they can have, and why not the others. **Find horses** does that for all who are waiting, and moves nobody who already has one.
4. **Mark lame** offers each of that horse's remaining riders chains of up to three moves.
5. If a ride didn't happen, choose its rider, and then **Didn't ride**.
6. Print the **Yard list**, which says what to saddle, when, and where each saddle goes next.
7. **Week** shows each horse's work from Monday to Sunday. To cap it, give the horse a **Seven-day limit**.

The top bar has Undo, Redo and Backups. Keep a backup, since clearing the browser's data erases the school. **Make room,** in Backups, forgets the lessons from before the days that you choose to keep. While the page warns that the saved school can't be read, Download gives the damaged text exactly, with "unreadable" in the file's name.

If a save fails, the page says so, and keeps the changes until one works. But once another tab has saved, a tab with unsaved changes saves nothing more, by Undo, Redo or any change, even if it was asleep at the time. It says that another tab has changed the school, and its yard list says that it's out of date. Download still gives its own version. **Use the saved school** drops its unsaved changes and its Undo, and it then saves as usual. That reloads the page if the saved school is damaged, gone or from another version.

A page that's showing today turns to the new day when the date changes, once any open dialog has closed. If it's showing another day, it stays there.

## The rules

### Work that's done stays done

- **A lesson is under way from its start time, and over from its end time,** even if the page was closed then. Earlier days' lessons are over. The board shows which is which.
- **The rides on the board when a lesson ends are ridden.** They keep their rider, horse and saddle, and count toward work and rest, through any edit to the yard, lameness or removal. A removed name still shows wherever that ride is mentioned.
- **A lesson that's over is left alone** by Mark lame, Find horses, chains and remembered rides, and nobody in it is waiting.
- **A horse that leaves a lesson under way** still counts all of its points, once, and gets its rest after the lesson's end.
- **Didn't ride** takes back the points and the rest of any work in a lesson that has begun. A rider on that horse comes off and stays booked, but isn't waiting.
- **A free horse can be given by hand** to anyone without one, even once the lesson is over, under the usual rules. It counts as work.
- **A lesson that has work counted** can't be removed, or have its time, length or activity changed, and a ridden ride's rider can't be unbooked. The form says why.
- **If a horse's limits are cut** below what it has done, its true total shows, and only unfinished rides give way.
- **A copied day is a fresh plan,** under today's limits. In an older save or backup, the rides that finished lessons show are ridden.
- **Undo, Redo, restoring, emptying and forgetting old days** apply to work that's done as they do to the rest of the school.

### Seven days' work

- **A horse may have a seven-day limit,** of 1 to 35,000 points. It applies to any seven days in a row, alongside the daily allowance, and may be reached exactly.
- **It counts work that's done, and the unfinished rides on every day's board,** earlier or later. A remembered ride counts nothing.
- **Choosing a horse, chains and Find horses keep it,** and never make room by taking a horse off another day.
- **When a day is copied or a lesson is edited,** only those rides give way, even in the past. Among copied rides, earlier ones are kept first.
- **When a limit is set or cut,** work that's done stays, and the true total shows. The horse's unfinished rides are taken by date and time, and each stays if it fits. The page says who lost a horse, and on which days.
- **A ride that gave way is remembered.** It returns when any day makes room, earliest day first, and pushes off no ride on any day. Once its lesson is over it doesn't return, and isn't ridden.
- **Horses are offered in this order:** the rider's favourite, then those nearest their level, and of those the one that has used the smallest share of its limit, in its busiest seven days that include the day on show. For this order only, a horse with no limit is measured against seven daily allowances.
- **The board shows those busiest seven days** for a horse with a limit, and the **Week** screen shows every horse's Monday to Sunday, with no weights.
- **Undo** takes back a change together with its effects on other days.

### Losing a horse

- **An edit says who loses a horse by it, and on which days,** whichever day is on show. That goes for any edit to a horse, a rider or a saddle, any removal, and any change to what a saddle fits.
- **It leaves out** lessons that are over, rides that were already off the board, and a rider who has just been removed.
- **A long list isn't shortened.** It begins with the rider whose loss is earliest, and scrolls.

### Making room

- **Days to keep,** in Backups, is a whole number from 0 to 365. It's 28 each time the dialog opens, and isn't saved. For anything else, the dialog says what's allowed, and nothing can be forgotten.
- **It counts calendar days before today,** whichever day is on show. With 10, on March 20, March 10 is kept and March 9 is old. Today and later days are never forgotten.
- **A day stays while its work counts toward a seven-day limit:** that is, if it's one of the last six, and a horse with a limit worked on it. Forgetting it would let that horse be overworked. The dialog says how many days stay for that reason. A limit that's set later can't count work that has been forgotten.
- **The button says how many days with lessons it will forget,** and forgets just those. If one of them is no longer there to forget, as when another tab has got there first, it forgets nothing and says so.
- **A forgotten day has no lessons,** and isn't offered for copying. Horses, riders, saddles and lameness stay, and one Undo brings all of the days back.

### Proved

Whatever has been entered, saved or restored, every unfinished ride on every day's board keeps these rules, counting the work already done that day:

- The rider and the saddle together are within the horse's carrying limit, and the saddle fits that horse.
- No saddle, horse or rider is in two places at once. A saddle has ten minutes to change backs, and a horse has ten to change saddles.
- Nobody has a horse above their level.
- Each horse gets its rest after a lesson, and stays within its daily allowance. Jumping uses more of that than a walk of the same length.
- A lesson ends by midnight, and a rest ends before the next day's first lesson, even when the clocks go forward.
- No horse works while it's lame or on its day off, or jumps if it can't.
- No ride falls in seven days in a row in which its horse's saved work, done and planned, is over its seven-day limit.

Of who has a horse:

- No unfinished ride appears that wasn't saved.
- A booked rider with no horse is counted as waiting, unless the lesson is over or they didn't ride.
- After each change, a saved ride whose lesson isn't over is on its board, or would break a rule. That includes remembered rides, with or without a seven-day limit, and it stays true as time passes.
- Bringing remembered rides back forgets none, unless its rider has a horse in that lesson. That the other changes go on remembering a ride is only tested.

Of the work that's done:

- Recording a day adds the work of each ride that has begun, makes those that have ended ridden, and adds no other work. No remembered ride can then return to a lesson that's over.
- Recorded work keeps its rest and any ridden ride, whatever is changed in the yard.
- Choosing a horse or a chain, Find horses, taking a rider off, editing a lesson and removing a horse, a rider or a saddle all leave the record of that work as it was. Its points come from the lesson's length and activity, and it isn't proved that an unrelated edit or removal leaves those alone.
- Changing or removing a lesson is refused exactly when it would rewrite that work, and then nothing changes. It isn't proved that removing one lesson leaves the others' work alone.
- Didn't ride takes out just that horse's work, in that lesson.

When the manager makes a change:

- **Choosing a horse or a chain** is refused exactly when it would break a rule, and then nothing changes. Otherwise the board has those moves, and every other ride as it was. All that it can gain besides is a waiting rider's remembered ride.
- **A horse that's offered as free** keeps all of the rules, with nobody else moved.
- **Find horses** moves nobody who already has a horse, and the board has every ride that it found.
- **No ride is taken off another day's board** by choosing a horse or a chain, Find horses, copying a day, editing a lesson or a remembered ride's return.
- **Mark lame** makes the horse lame from that day on. **Mark sound** makes it sound from that day on, except for a lameness that was marked to begin later. Neither changes whether another horse is lame, or an earlier day. Editing a horse, or removing another, ends no lameness.
- **The riders who lose a horse by an edit,** and their days, are found exactly: each who had a horse for an unfinished ride on any day's board, no longer has it, and hasn't been removed. That every edit asks, that lessons which have just ended are left out, and the message itself, are only tested.
- **Make room** never forgets today, a later day or a day that's to be kept. In any seven days that reach today, a horse with a limit keeps all of its work.
  - It counts the old days with lessons, apart from those that a limit needs. It forgets all of those, no other day with lessons, and nothing in the yard.
  - It's refused exactly when a counted day can no longer be forgotten, and then nothing changes.
  - Reading the field, and showing the count on the button, are only tested.

On the yard list:

- Each lesson is there once, in order of time, to be saddled ten minutes before it starts. It has one line for each of its rides on the board, with that ride's horse, saddle and rider, and no other line.
- The horses that it names as lame are just those that are.
- Riders' weights stay off it: for the same rides, the list is the same whatever the riders weigh.

### Checked on every call

The search for chains isn't proved. Each chain that it finds goes through a proved check, and is dropped if it fails. So a chain that's offered:

- keeps all of the board's rules, and never gives a rider a horse above their level or cuts into a horse's rest;
- has at most three moves, mounts the rider that it's for, and leaves nobody else without a horse;
- moves nobody in another lesson that has begun, and takes no other rider's horse out of its own lesson once that has begun. Telling it the day and the time is only tested.

The limits on weights, points, times and rests are checked as a form, a backup or the saved school is read.

### Where the proofs stop

- **They cover the rules, in site/src/rules, and not the page.** Drawing, saving, Undo and use in two tabs aren't proved, and nor is it proved that nothing panics. The compiler does check that the page writes to the browser's storage only by its one function for saving, and by Use the saved school.
- **Each change is proved by itself.** The page records the work before a change, by the clock, and brings remembered rides back after it. That it always does both, and that they disturb nothing else, is only tested.
- **They suppose that the device's clock is right.** If it's put back, a ride that was recorded as ridden stays so, even if its horse then goes lame.
- **An older save with a seven-day limit is covered in full from its first change to the yard, restore or Make room.** Until then, two proofs are weaker: remembered rides return for just six days either side of a change, and other days keep their rides only if those were within the limits.
- **Those two proofs leave out a backup that was edited by hand** to record the same work twice, or work for a lesson that's missing.

### Only tested

- That the search finds a chain when there is one, and the shortest first. It's compared with brute force in a small yard. It gives up after 100,000 checks. That's enough on the ten generated days of 30 horses and 112 rides that are tested, but not on every such day.
- That **Find horses** mounts someone when a horse is free, and that every free horse is offered. Find horses may miss a plan that mounts everyone.
- That Find horses mounts only those who are waiting. That the passing of time alone changes no ride and no horse's points, and that a lesson counts once for a horse that leaves and comes back. The record is compared with a diary, over generated days of changes.
- Which rides give way to a seven-day limit, that they return earliest day first, and that the seven-day figure leaves out remembered rides. These are compared with sums done on paper, over generated changes to nine days. That earlier copied rides are kept first, the order in which horses are offered, and the Week screen are tested by example.
- Keeping removed names, what Didn't ride does to the rider, copying a day, and turning to the new day. That a copy keeps the board's rides ahead of remembered ones is tested on generated days.
- That every screen and dialog draws, with every booked rider's row, whichever of a ridden ride's rider, horse and saddle are removed.
- That a tab whose save failed writes nothing over another's, awake or asleep. A browser has no lock on its storage, so two saves within a few milliseconds can still lose one.
- That removing something, or moving a lesson, takes off only the rides that it's about, and that a ride which returns pushes no other off. That when a horse's limits are cut, it's the later ride that gives way.
- Telling the day of the week, and writing a time as 08:50.
- The yard list's headings, saddle handovers and waiting riders. That the sheet draws every line that it's given and adds no weight, and that it's all that prints, from any screen.
- All else that the page draws, and its forms, saving, Undo, backups and use in two tabs.

## Limits

- If the device's clock is put back, rides that were recorded as ridden stay so, even on a horse that then goes lame, and the page doesn't warn of it.
- While the saved school can't be read, any change to the sample is saved in its place without a question, and the page then no longer offers the damaged text, which stays in the browser as "school.unread".
- Make room spares a recent day for a seven-day limit, even if you asked to keep fewer days.
- A seven-day limit that's set after Make room can't count the work that was forgotten.
- A late Undo can take away work that has been done since the change, without asking or saying so.
- On a very busy day the search for a replacement can give up and miss one, and the page then says only that none was found.
- Mark sound on a past day also puts the horse back to work today, with no warning.
- Undo and Redo go to the day that was on show for their change, so they can change which day prints, even on a screen that shows no date.
- A ride that returns to a lesson that's under way, even in its last minute, is recorded as ridden, with no message, until you choose Didn't ride.

## Where the brief was silent

- **The rules bind the manager too.** There's no override: to allow a ride, change the rider's level or the horse's limits.
- **Temperament sets the level.** Steady horses take anyone, willing ones novices and up, forward ones intermediates and up, and sharp ones only advanced riders.
- **Work is in points a minute:** walking 1, flatwork 2, poles 3 and jumping 4. The daily allowance starts afresh each day. Weights are in kilograms, and lessons start between 05:00 and 21:00.
- **An edit that breaks a rule takes the ride off the board,** which says why. The ride returns unasked if that's put right and nothing has taken its place, unless its lesson is over.
- **Being saddled counts as rest,** so the list can have a horse saddled in the last ten minutes of it.
- **A rest that has been earned can't be shortened.** A shorter one applies to lessons that begin afterward, and a longer one applies at once.
- **Rides that are copied or moved into the past count as ridden,** if the rules allow them.
- **A lesson that has begun can still swap its riders,** since a horse may go lame during it. On a later day, a chain may move any lesson's riders.
- **A day's own rules come before the seven-day limit.** If a ride breaks both, the day's rule is the reason given. If two copied rides clash with each other, the one that was on the board stays, however it got there, and whether or not its lesson is over.
- **On the Week screen, a lesson that's under way is done,** since its points already count in full.
- **Two horses, riders or saddles can't share a name.** Capitals don't count, and any run of white space counts as one space. A school that already has such a pair still opens, and the form of either asks for a new name before it saves.
- **The board shows no weights,** since riders can often see it. They're on the Riders screen, in the dialog for choosing a horse, and in backups.

## The code

- site/src/rules has the rules, with no vars or views. Start at safety.stet, then board.stet and harms.stet. kept.stet says which saved rides are on a board, and record.stet holds the work that's done. seven_days.stet counts the other days' work, and other_days.stet proves that a change spares them. returns.stet and passing_time.stet prove that a remembered ride doesn't wait without cause. old_days.stet has Make room, and losses.stet finds who loses a horse by an edit.
- site/src/state.stet has what's saved, and every change to it. site/src/views draws it.
- saved/ records the saved types, and proofs/ keeps the proofs that took a long search.

It uses Stet's look, data_table, undo, uploads, icons, avatar, dialog, toasts, tabs, tooltips, shortcuts and MultiSelect. It leaves sortable, since lessons are ordered by time and a horse isn't a row that moves between lists, and menus, since each choice needs a line of explanation. The timeline is a drawing to scale, and so isn't a data_table.
