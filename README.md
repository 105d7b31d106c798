# Horse Board

Horse Board helps a riding school's manager find every rider a suitable horse and saddle for the day's lessons. It watches each horse's carrying limit, temperament and work, offers replacements when one goes lame, and prints a list that tells the yard what to saddle and when.

It runs in the browser, with no server, and saves the school there. It's written in Stet, whose pages are experimental, and it has only been tried in Chromium.

## Start it

You need Stet, and Node 22.15 or later. Run this in the project's folder, and open http://127.0.0.1:8080.

    stet run --watch

## Plan a day

A first visit shows a sample school, with lessons today. Some of those may be over already, so this example plans the same day next week.

1. Choose the arrow to the right of the week's days, and then the **Copy** button, which names today's date. The page says, "3 of 17 rides still without a horse".
2. Choose **Callum Frost**. Maple and Fern are free, and the page says why each other horse isn't. Choose **Fern**.
3. Choose **Find horses**, which mounts the other two. The page says, "Every rider has a horse".
4. Choose **Mark lame** beside Bramble. His riders, Noor and Helen, are offered replacements. Choose **Use Domino** for each, and then **Done**. For Helen, that also moves Marcus to Juniper and Priya to Maple.
5. Open **Yard list**, and choose **Print**. The list names Bramble as lame, and its first lesson is:

   Saddle at 08:50. Lead rein, 09:00–09:45 · Walking

   | Horse | Saddle | Where it is | Rider | Afterwards |
   |-|-|-|-|-|
   | Pip | Pony cub | Tack room | Poppy Hale | Put it away |
   | Toffee | Pony GP | Tack room | Arlo Reid | Put it away |
   | Domino | Wide cob | Tack room | Noor Aziz | Put it away |

For your own yard, choose **Start my own school**. Enter your **Horses**, **Saddles** and **Riders**, and then add lessons on the **Board**. **Week** shows each horse's work from Monday to Sunday. If a ride didn't happen, choose its rider, and then **Didn't ride**.

The top bar has Undo, Redo and Backups. Keep a backup, since clearing the browser's data erases the school. If the browser runs out of space, **Make room,** in Backups, forgets old days.

## Words used here

- A **ride** is one rider on one horse, in one saddle, in one lesson. It's **unfinished** until that lesson ends, and is then **ridden**.
- A day's **board** has its lessons, and the rides that the rules allow. A booked rider who needs a horse is **waiting**.
- A ride that the rules no longer allow, as when its horse goes lame, leaves the board. It's **remembered**, so that it can return.
- **Points** measure a horse's work. A minute of walking is 1 point, of flatwork 2, of poles 3 and of jumping 4. Each horse has a daily **allowance** of points, and may have a **seven-day limit** too.
- A **chain** is up to three moves that find a rider a horse, with other riders changing horses or saddles to allow it.

## What is proved

These hold whatever has been entered, saved or restored. The next section ends with what the proofs take for granted.

- **Every unfinished ride on every board keeps the rules under [Every ride](#every-ride).** So none overloads or overworks a horse, cuts into its rest or gives it to a rider below its level, and no saddle is in two lessons at once. No unfinished ride appears that wasn't saved.
- **No rider is overlooked.** One with no horse is counted as waiting, unless the lesson is over or they didn't ride. An edit's lost horses are found exactly, by rider and day.
- **Remembered rides return.** Once they've been brought back, each saved ride whose lesson isn't over is on its board or would break a rule, and that stays true as time passes. Bringing them back forgets none, unless its rider has a horse in that lesson.
- **Work that's done stays done.** Recording a day adds the work of just the rides that have begun, and makes those that have ended ridden. No change to the yard or choice of horses takes any of it off the record, and Didn't ride takes off just that horse's work in that lesson. Changing or removing a lesson is refused exactly when it would rewrite that lesson's work.
- **A choice does what it says.** A horse that's offered as free keeps the rules. Choosing a horse or a chain is refused exactly when it would break one. Otherwise the board has those moves and every other ride as it was, and can gain only a waiting rider's remembered ride besides. Find horses moves nobody who has a horse. A refusal changes nothing.
- **No ride is taken off another day's board** by choosing horses, copying a day, editing a lesson or a remembered ride's return.
- **Mark lame and Mark sound** change just that horse, from that day on.
- **Make room forgets just the old days that it counts,** and never today, a later day or a day that's to be kept. In any seven days that reach today, a horse with a limit keeps all of its work.
- **The yard list has just the board's rides,** under their lessons in order of time, and names just the horses that are lame. For the same rides, it's the same whatever the riders weigh.

Two things are checked on every call. Each chain that the search finds goes through a proved check, and is dropped if it breaks a rule, leaves a rider without a horse or undoes work. Weights, times, rests and points are checked for range as a form, a backup or the saved school is read.

## What is only tested

- **The page is only tested.** That means its forms, messages, saving, Undo, backups, use in two tabs, and all that it draws and prints. The compiler does check that only two functions write to the browser's storage.
- **So is the way that the proved steps fit together.** Each change records the work that's done, makes its edit and brings remembered rides back. Tests check that this always happens, at the right day and time, and disturbs nothing else.
- **Finding horses is only tested.** That covers which are offered, in what order, and whom Find horses mounts. The search for chains is compared with brute force in a small yard.
- **Which rides give way, are remembered and return first is only tested.** The seven-day figures are compared with sums done on paper, over generated changes to nine days.
- **A horse's points through the day are only tested,** against a diary of generated changes. That covers time passing, a horse that leaves and comes back, and edits or removals that shouldn't touch a lesson's work.
- **So are the details,** such as removed names, what Didn't ride does to the rider, weekdays and times, and the yard list's headings, saddle handovers and waiting riders.

The proofs take it for granted that the device's clock is right and that nothing panics. Those about remembered rides and other days' boards also suppose that no backup was edited by hand to record work twice, or for a missing lesson. For an older save with a seven-day limit, they hold in full only from its first change to the yard, restore or Make room. Until then, remembered rides return for just six days either side of a change, and other days keep their rides only if those were within the limits.

## The rules

### Every ride

These bind the manager too. There's no override, so to allow a ride, change the rider's level or the horse's limits. They count the work that's already done.

- The rider and the saddle together are within the horse's carrying limit, in kilograms, and the saddle fits that horse.
- Nobody has a horse above their level. Steady horses take anyone, willing ones novices and up, forward ones intermediates and up, and sharp ones only advanced riders.
- No saddle, horse or rider is in two places at once. A saddle has ten minutes to change backs, and a horse has ten to change saddles.
- Each horse gets its rest after a lesson. Being saddled counts as rest, so it may be saddled in the last ten minutes of it.
- Each horse stays within its allowance, which starts afresh each day.
- No ride falls in seven days in a row in which its horse's work, done and planned, is over its seven-day limit.
- No horse works while it's lame or on its day off, or jumps if it can't.
- A lesson starts between 05:00 and 21:00, and ends by midnight. A rest ends before the next day's first lesson, even when the clocks go forward.

### Finding horses

- **Horses are offered in this order:** the rider's favourite, then those nearest their level, and of those the one that has used the smallest share of its seven-day limit. For this order only, a horse with no limit is measured against seven daily allowances.
- **Find horses** mounts only those who are waiting.
- **Mark lame** makes a horse lame from the day on show, and offers chains to each of its remaining riders. **Mark sound** ends that from the day on show, apart from a lameness that was marked to begin later. Editing a horse, or removing another, ends no lameness.
- **A chain mounts the rider that it's for,** and leaves nobody else without a horse. It moves nobody in another lesson that has begun. Once its own lesson has begun, those riders can still swap, since a horse may go lame during it, but the other riders' horses stay in it. On a later day, it may move any lesson's riders.
- **A copied day is a fresh plan,** under today's limits. If two copied rides clash, the one that was on the board stays, however it got there, and whether or not its lesson is over.

### Losing a horse

- **An edit that breaks a rule takes the ride off the board,** which says why. If the ride breaks both a day's rule and the seven-day limit, the day's rule is the reason given.
- **A remembered ride returns unasked** once that's put right, if nothing has taken its place. It pushes off no ride on any day, and room goes to the earliest day first. Once its lesson is over it doesn't return, and isn't ridden.
- **If a horse's limits are set or cut,** only its unfinished rides give way. They're taken by date and time, and each stays if it fits. Its true total shows, even if that's over the limit.
- **An edit to the yard says who loses a horse by it, and on which days,** whichever day is on show. That goes for editing or removing a horse, a rider or a saddle, and for changing what a saddle fits. It leaves out lessons that are over, rides that were already off the board, and a rider who has just been removed. The list begins with the earliest loss, and a long one scrolls, and isn't shortened.

### Work that's done

- **A lesson is under way from its start time, and over from its end time,** even if the page was closed then. Earlier days' lessons are over. The board shows which is which.
- **The rides on the board when a lesson ends are ridden.** They keep their rider, horse and saddle, and count toward work and rest, through any edit to the yard, lameness or removal. A removed name still shows wherever that ride is mentioned.
- **Rides that are copied or moved into the past are ridden too,** if the rules allow them. So are those that an older save or backup shows in its finished lessons.
- **A lesson that's over is left alone** by Mark lame, Find horses and chains, and nobody in it is waiting. A free horse can still be given by hand to anyone without one, under the usual rules, and that counts as work.
- **A horse that leaves a lesson under way** still counts all of its points, once, and gets its rest after the lesson's end.
- **A rest that has been earned can't be shortened.** A shorter one applies to lessons that begin afterward, and a longer one applies at once.
- **Didn't ride** takes back the points and the rest of any work in a lesson that has begun. A rider on that horse comes off and stays booked, but isn't waiting.
- **A lesson that has work counted** can't be removed, or have its time, length or activity changed, and a ridden ride's rider can't be unbooked. The form says why.

### The seven-day limit

- **A limit is from 1 to 35,000 points.** It applies alongside the daily allowance, and may be reached exactly.
- **It counts work that's done, and the unfinished rides on every day's board,** earlier or later. A remembered ride counts nothing.
- **Room is never made by taking a horse off another day.** When a day is copied or a lesson is edited, only those rides give way, even in the past. Among copied rides, earlier ones are kept first.
- **A horse's figure is for its busiest seven days** that include the day on show. The board shows it if the horse has a limit, and the order of horses goes by it.
- **The Week screen** shows every horse's Monday to Sunday. There, a lesson that's under way is done, since its points already count in full.

### Making room

- **Days to keep** is a whole number from 0 to 365. It's 28 each time the dialog opens, and isn't saved. For anything else, the dialog says what's allowed, and nothing can be forgotten.
- **It counts calendar days before today,** whichever day is on show. With 10, on March 20, March 10 is kept and March 9 is old. Today and later days are never forgotten.
- **One of the last six days stays if a horse with a seven-day limit worked on it,** even if you asked to keep fewer. Forgetting it would let that horse be overworked. The dialog says how many days stay for that reason.
- **The button says how many days with lessons it will forget,** and forgets just those. If one of them is no longer there to forget, as when another tab has got there first, it forgets nothing and says so.
- **A forgotten day has no lessons,** and isn't offered for copying. Horses, riders, saddles and lameness stay.

### Saving and Undo

- **One Undo takes back a whole change,** with its effects on other days, or all of the days that Make room forgot. Undo, Redo, restoring, emptying and Make room can all change work that's done.
- **If a save fails,** the page says so, and keeps the changes until one works.
- **If another tab saves meanwhile,** the tab with unsaved changes saves nothing more, by Undo, Redo or any change, even if it was asleep at the time. It says that another tab has changed the school, and its yard list says that it's out of date. Download gives its own version.
- **Use the saved school** drops that tab's unsaved changes and its Undo, and it then saves as usual. The page reloads if the saved school is damaged, gone or from another version.
- **If the saved school can't be read,** the page warns of that and shows the sample. Download then gives the damaged text exactly, with "unreadable" in the file's name.

### The page

- **Riders' weights stay off the yard list, the Week screen and the board,** which riders can often see. They're on the Riders screen, in the dialog for choosing a horse, and in backups.
- **The yard list is all that prints,** from any screen. It has each lesson saddled ten minutes before it starts, and says where each saddle goes next.
- **Two horses, riders or saddles can't share a name.** Capitals don't count, and any run of white space counts as one space. A school that already has such a pair opens, and the form of either asks for a new name before it saves.
- **A page that's showing today turns to the new day** when the date changes, once any open dialog has closed. If it's showing another day, it stays there.
- **The sample suggests marking a horse lame** only if that horse has an unfinished ride on the day on show.

## Limits

- The search for a chain gives up after 100,000 checks. That's enough on the ten tested days of 30 horses and 112 rides, but on another such day it can miss one, and the page then says only that none was found.
- Find horses may miss a plan that mounts everyone.
- If the device's clock is put back, rides that were recorded as ridden stay so, even on a horse that then goes lame, and the page doesn't warn of it.
- A ride that returns to a lesson that's under way, even in its last minute, is recorded as ridden, with no message, until you choose Didn't ride.
- Mark sound on a past day also puts the horse back to work today, with no warning.
- A seven-day limit that's set after Make room can't count the work that was forgotten.
- A late Undo can take away work that has been done since the change, without asking or saying so.
- Undo and Redo go to the day that was on show for their change, so they can change which day prints, even on a screen that shows no date.
- A browser has no lock on its storage, so if two tabs save within a few milliseconds, one save can be lost.
- While the saved school can't be read, any change to the sample is saved in its place without a question. The page then no longer offers the damaged text, which stays in the browser as "school.unread".

## The code

    stet test      # runs the tests
    stet prove     # proves the claims
    stet release   # writes the site to site/dist

The code is in site/src, and a module's tests are beside it.

- **rules/** has the rules, with no vars or views. Start at safety.stet, and then read board.stet and harms.stet.
  - plan.stet has a day's saved rides, and follows a remembered one through its life. record.stet has the work that's done.
  - school.stet has all that's saved, and reads a board from it. Its parts, in school/, make the changes, in the order that school/change.stet gives.
  - choices.stet, chains.stet and fill.stet find horses. seven_days.stet counts the other days' work, old_days.stet has Make room, and losses.stet finds who loses a horse.
  - school_specs.stet, kept.stet, other_days.stet, returns.stet and passing_time.stet are only for the prover.
- **state/** has the clock in calendar.stet, saving in store.stet, Undo in history.stet, every other change in commands.stet, and what's said after one in messages.stet.
- **views/** and app.stet draw the page, from what state.stet works out for the day on show.
- **page_tests/** has the tests that span several screens, including the example above. The page tests' helpers are in its steps.tests, and the rules' are in small_yard.tests, large_yard.tests and picks.tests.

Spec functions, harms.stet and the tests' slow models repeat parts of the code on purpose. Keep them apart from it, or one slip would change both. At the project's top, saved/ records the saved types, and proofs/ keeps the proofs that took a long search.

The page uses Stet's look, data_table, undo, uploads, icons, avatar, dialog, toasts, tabs, tooltips, shortcuts and MultiSelect. It leaves sortable, since lessons are ordered by time and a horse isn't a row that moves between lists, and menus, since each choice needs a line of explanation. The timeline is a drawing to scale, and so isn't a data_table.
