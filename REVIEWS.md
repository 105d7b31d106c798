# Reviews

## January 8, 2027, at 04f1ffa

I read the rules, the state and the views, and drove the built page in Chromium. I tried removals, lameness and Undo as lessons begin and end, three time zones, odd numbers in the forms and in Days to keep, double clicks, Ctrl+Z in a form, a phone's screen, a damaged save, and a full store with one tab and with two. I also tried twelve random sessions of 1,500 steps, an overbooked day, and 335 days of 112 rides with seven-day limits. The slowest step took 2.5 seconds. I found two bugs.

Each case starts from the sample school, on Monday, March 1, 2027.

### Bugs

**1. After a failed save, Undo erases another tab's saved work, and puts a lame horse back on the yard list.**

1. In tab A, copy Monday to Tuesday, and Tuesday to Wednesday. At 07:00 on Wednesday, change Arlo's weight to 32.
2. Fill the browser's storage. (I added other keys to localStorage until no more would fit.)
3. In A, give Callum Fern. A warns that it couldn't save.
4. Open tab B. In Backups, keep 1 day and choose "Forget 1 day". Then mark Raven lame. Both are saved.
5. In A, which still shows Raven as sound, choose Undo.

- **Right:** Raven stays lame. Undo in A was to take back Callum's horse, and nobody marked Raven sound. When no save has failed, Undo can't erase another tab's work, and state.tests requires that.
- **Seen:** Raven is sound in both tabs, and after a reload, and the yard list has him for both of Tomas's lessons. Neither tab shows a warning. B's Undo is disabled, so all that B saved is lost.
- **Also seen:** if at step 5 A follows its warning and makes room ("Forget 2 days", with 0 to keep), it still can't save, then or at its next two changes, though its school is now smaller than the saved one. It goes on saying to make room, and never says that another tab has changed the school. With one tab, Make room does get it saving again.

**2. Removing a rider or a horse that has ridden makes the page panic, and can hide a waiting rider's row.**

- **On the board.** At 09:00, move Pole clinic to 11:35. Freya's row says "Needs a horse", and "Maple needs the Brown GP, which is on Fern at 10:30–11:30". At 11:31, remove Fern.
  - **Right:** Freya's row stays, with that reason. README.md says that a ridden ride keeps its horse through a removal, and that a removed name still shows.
  - **Seen:** "Something went wrong", and Pole clinic's card lists just Tomas and Yusuf. It's the same after a reload. The line above the board still names Freya as waiting.
- **In choosing a horse.** At 16:00, remove Elsie, and choose Callum in Show jumping.
  - **Right:** "Why not the others" includes "Otter has Elsie Tran at 14:30–15:30".
  - **Seen:** a panic, "key not found". The page says "Something went wrong", and Otter is in neither list. It's the same after a reload, and for Zara on Monday's board if Theo is removed on Tuesday. Four of the twelve random sessions ended up with this same error.

### For the owner to decide

These may be deliberate, and README.md names or implies each. I tried them, and each could hurt.

1. **A clock that's put back leaves rides ridden before they happen.** With the device's clock wrongly at 17:00, edit any rider. Correct it to 09:05, and mark Raven lame. The dialog says that he has no more lessons, and the yard list has both "Lame, and not to be ridden: Raven" and his 12:30 and 14:30 rides. Should the page warn when the clock is behind what it has recorded?
2. **One change to the sample puts a damaged school out of reach.** While the page warns that the saved school can't be read, choose Find horses. The sample is saved in its place without a question, the warning goes, and Undo doesn't bring it back. The text is still in the browser, as "school.unread", but nothing on the page offers it. Should Download go on offering it?
3. **A limit that's set after Make room can't count the forgotten work.** Copy Monday to Tuesday. At 07:00 on Tuesday, keep 0 days and forget Monday. Then set Raven's limit to 400. He keeps both rides, at "375 of 400 in 7 days", though the two days come to 750. Should the dialog warn when it forgets any of the last six days?
4. **Make room can keep more than you asked.** If Raven has any limit, even 35,000, then on Tuesday with 0 to keep the button is "Forget 0 days", and the dialog says why. The ticket would have Monday forgotten. That protects the horse, but you have yet to confirm it.
5. **A late Undo takes away work that was done.** At 08:00, mark Bramble lame and give Noor Domino. At noon, choose Undo. Domino drops from 165 points to 120, though he gave that lesson, and nothing says so. Should Undo ask first when it would change a ridden ride?
