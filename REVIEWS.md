# Reviews

Bugs 1 to 4 and question 9 have since been fixed. The owner has left the other questions as they are, and README.md gives each under Limits.

## January 8, 2027, at 04f1ffa

I read the rules, the state and the views, and drove the built page in Chromium. I tried removals, lameness and Undo as lessons begin and end, three time zones, odd numbers in the forms and in Days to keep, double clicks, Ctrl+Z in a form, a phone's screen, a damaged save, and a full store with one tab and with two. I also tried twelve random sessions of 1,500 steps, an overbooked day, and 335 days of 112 rides with seven-day limits. The slowest step took 2.5 seconds. I found two bugs.

Each case starts from the sample school, on Monday, March 1, 2027.

### Bugs

**1. After a failed save, Undo erases another tab's saved work, and puts a lame horse back on the yard list.**

1. In tab A, copy Monday to Tuesday, and Tuesday to Wednesday. At 07:00 on Wednesday, change Arlo's weight to 32.
2. Fill the browser's storage. (I added other keys to localStorage until no more would fit.)
3. In A, give Callum Fern. A warns that it couldn't save.
4. Open tab B. In Backups, keep 1 day and choose "Forget 1 day". Then mark Raven lame. Both are saved.
5. In A, which still shows Raven as sound, choose Undo.

- **Right:** Raven stays lame. Undo in A was to take back Callum's horse, and nobody marked Raven sound. When no save has failed, Undo can't erase another tab's work, and state.tests requires that.
- **Seen:** Raven is sound in both tabs, and after a reload, and the yard list has him for both of Tomas's lessons. Neither tab shows a warning. B's Undo is disabled, so all that B saved is lost.
- **Also seen:** if at step 5 A follows its warning and makes room ("Forget 2 days", with 0 to keep), it still can't save, then or at its next two changes, though its school is now smaller than the saved one. It goes on saying to make room, and never says that another tab has changed the school. With one tab, Make room does get it saving again.

**2. Removing a rider or a horse that has ridden makes the page panic, and can hide a waiting rider's row.**

- **On the board.** At 09:00, move Pole clinic to 11:35. Freya's row says "Needs a horse", and "Maple needs the Brown GP, which is on Fern at 10:30–11:30". At 11:31, remove Fern.
  - **Right:** Freya's row stays, with that reason. README.md says that a ridden ride keeps its horse through a removal, and that a removed name still shows.
  - **Seen:** "Something went wrong", and Pole clinic's card lists just Tomas and Yusuf. It's the same after a reload. The line above the board still names Freya as waiting.
- **In choosing a horse.** At 16:00, remove Elsie, and choose Callum in Show jumping.
  - **Right:** "Why not the others" includes "Otter has Elsie Tran at 14:30–15:30".
  - **Seen:** a panic, "key not found". The page says "Something went wrong", and Otter is in neither list. It's the same after a reload, and for Zara on Monday's board if Theo is removed on Tuesday. Four of the twelve random sessions ended up with this same error.

### For the owner to decide

These may be deliberate, and README.md names or implies each. I tried them, and each could hurt.

1. **A clock that's put back leaves rides ridden before they happen.** With the device's clock wrongly at 17:00, edit any rider. Correct it to 09:05, and mark Raven lame. The dialog says that he has no more lessons, and the yard list has both "Lame, and not to be ridden: Raven" and his 12:30 and 14:30 rides. Should the page warn when the clock is behind what it has recorded?
2. **One change to the sample puts a damaged school out of reach.** While the page warns that the saved school can't be read, choose Find horses. The sample is saved in its place without a question, the warning goes, and Undo doesn't bring it back. The text is still in the browser, as "school.unread", but nothing on the page offers it. Should Download go on offering it?
3. **A limit that's set after Make room can't count the forgotten work.** Copy Monday to Tuesday. At 07:00 on Tuesday, keep 0 days and forget Monday. Then set Raven's limit to 400. He keeps both rides, at "375 of 400 in 7 days", though the two days come to 750. Should the dialog warn when it forgets any of the last six days?
4. **Make room can keep more than you asked.** If Raven has any limit, even 35,000, then on Tuesday with 0 to keep the button is "Forget 0 days", and the dialog says why. The ticket would have Monday forgotten. That protects the horse, but you have yet to confirm it.
5. **A late Undo takes away work that was done.** At 08:00, mark Bramble lame and give Noor Domino. At noon, choose Undo. Domino drops from 165 points to 120, though he gave that lesson, and nothing says so. Should Undo ask first when it would change a ridden ride?

## January 8, 2027, again, at fe4eb02

I looked where the review above didn't, in the built page in Chromium. I printed to PDF, with a dialog open, just after waking on a new day, and for lessons of 60 riders. I tried backups that were cut short, doubled or restored twice, odd names, numbers in three locales, sorting the tables, blocked storage, a frozen tab, the Back button, a double click on every rider and lesson, days of up to 192 rides, and 55 edits to a school of 300 days. In the rules, I ran 1,200 random sessions of 120 steps, with and without an idle change between the steps, and compared the search for chains with one that never gives up. I found two small bugs, and another way into bug 2 above. None loses data.

Each case starts from the sample school, at 08:00 on Monday, March 1, 2027.

### Bugs

**3. Copying a day can drop a ride that's on the board, for one that isn't.**

1. Move Pole clinic to 11:35. Freya needs a horse, since Ines has the Brown GP on Fern until 11:30.
2. Give Fern Monday off. Ines now needs a horse, and Freya is back on Maple, in the Brown GP.
3. Copy Monday to Tuesday.

- **Right:** on Tuesday Freya has Maple, and Ines waits. README.md says, "If two copied rides clash with each other, the one that was on the board stays."
- **Seen:** Ines has Fern, and Freya needs a horse. If Arlo's weight is changed to 32 just before step 3, the same Monday board gives the right Tuesday.

**4. A doubled space gets past the check on names, so the yard list has one saddle's name on two horses at once.**

1. Add a saddle of 6 kg that fits Otter. The form refuses "Brown GP", since "the yard couldn't tell the two apart". Type it with two spaces between the words, and it's saved.
2. Give Callum Fern. Choose Elsie, and then "Use the Brown GP".

- **Right:** the second name is refused too, since it's drawn just like the first.
- **Seen:** the Saddles screen has two rows called "Brown GP". At 14:20 the yard list has "Brown GP" for both Fern and Otter, and doesn't say which is which. A second Arlo Reid is accepted in the same way.

**More on bug 2: removing a saddle that has been ridden in panics too.** Set Fern's rest to 5 minutes, and move Pole clinic to 11:35. At 11:31, remove the Brown GP, and choose Freya.

- **Right:** "Why not the others" says that Fern wears the Brown GP at 10:30–11:30, with no time to change.
- **Seen:** "Something went wrong", and Fern is in neither list. It's the same after a reload.

### For the owner to decide

These may be deliberate. I tried each, and each could hurt.

6. **The search misses a replacement on a day like those that it's tested on.** README.md says that 100,000 checks are enough on ten generated days of 30 horses and 112 rides. On the next sixty such days, with two horses lame, it missed a chain for 2 of the 636 waiting riders. For one, take `busy_day(15)` from large_yard.tests, fill it, and mark Horse 0 and Horse 1 lame. The page tells Rider 36, "No safe replacement was found in 3 moves or fewer". But the board accepts Rider 36 on Horse 6 in Saddle 6, Rider 27 on Horse 16 in Saddle 18, and Rider 63 on Horse 29 in Saddle 23. Should the page say when it gave up, and offer to look further?
7. **Mark sound on a past day puts a lame horse back to work today.** At 17:00, copy Monday to Tuesday and Wednesday, and mark Raven lame. On Wednesday morning, show Monday and mark him sound, as you might to correct the day that it began. Wednesday's yard list loses its warning and has both of his rides, and nothing says so. Should it ask first?
8. **Undo can change which day prints, on a screen that shows no date.** At 17:00, copy Monday to Tuesday, go back to Monday, and change Arlo's weight. At 07:00 on Tuesday, choose Undo on the Riders screen. The list that would print is now Monday's. Should undoing a change to the yard leave the day alone?
9. **An edit warns only about the day on show.** With Tuesday on show, change Poppy's weight to 44. She loses Pip for today's 09:00 lesson, with no message. With Monday on show, the page says that she'll need another horse. Should it name every day, as it does when a seven-day limit is cut?
10. **A ride that returns in a lesson's last minute is recorded as ridden.** Mark Raven lame, and at 15:29 mark him sound. At 15:31 Tomas has ridden him in Show jumping, for 240 points, though he was lame for 59 of its 60 minutes. Didn't ride takes that back, if you notice it. Should the page say when a ride returns to a lesson that's under way?
