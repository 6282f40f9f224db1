# Reviews
Bugs 1 to 6 below have all been fixed. The questions for the owner stand.

## 2027-01-09, of 24d75a5
I drove the built page in Chromium: keys in sliders and lists, drags that end off the floor, six
window sizes with touch, the cleaning ticket's three trials, heavy trials (2.2 s at most), two tabs
at once, and some 3,900 random moves with the GPU on. In test tabs I tried full and damaged storage.
I also ran 24,000 random turns of edits on running floors, and checked the belts' times, each
booth's cleaning and the pencils drawn after each. Nothing panicked, and the ledger always added up.
No real phone or GPU was tried.

A ledger is given as on belts and in booths, waiting, shipped, swept up, and poured in.

### Bugs, worst first
**1. Two tabs whose trials end together share a number, and one trial is lost without warning.**
- Input: open "2. There and back" in two tabs of one browser, and pause both. Set the pour to 40 in
  one and 41 in the other, and press "Try for five days" in both at once. I pressed by a timer in
  each tab, and repeated it with other designs.
- Right: two trials with two numbers. README.md says "No trial leaves unless it's removed, and no
  number is used twice, even when two tabs try at once."
- Seen: both tabs said "Trial 19 is “Calm”." After a reload, trial 19 had a pour of 40. The trial at
  41 and its design were gone, with no notice. It happened in 8 of 188 pairs. In the five that I
  timed, the two trials ended within 12 ms of each other, so it will be rare by hand. These were
  real tabs on the real clock. The project's own test of two tabs doesn't show it.

**2. The strip says "Hardly a pencil has to wait." when every pencil has to.**
- Input: "2. There and back". Give the dryer "Nearest to finished first", and both booths 10 minutes
  of cleaning. Let it run to Day 3 or later. This is the third design of the ticket's case 4.
- Right: "Calm", with a sentence that's true. Cleaning is there so that students see what a short
  stop does to a calm floor, and the strip tells them that it does nothing.
- Seen: it says that sentence all through the hour, even with 91 waiting in the ledger and only 38
  on belts and in booths. I followed 2,400 pencils in a row, from Day 5, 00:00. Every one waited
  for five minutes or more, and the mean was 20. The notebook agrees, with 77 minutes beside 56.
  With no cleaning, the mean wait is 3 seconds.

**3. A booth is marked "Starved" at the moment that it's first given work.**
- Input: "5. Too much work", paused at its opening. For Paint booth 1's "Coat 1", choose "Hand to
  Paint booth 2". That's the lesson's own cure.
- Right: no mark. README.md says that a booth is starved after some minutes with under a third of
  the work that its load calls for, while a pencil needs it. Until this second its load was 0%, and
  no pencil needed it.
- Seen: its tag says "Starved" and its lamp turns violet at once, with 364 pencils heaped at its
  door. That lasts as long as the pause, and then for 15 of the factory's seconds. Likewise, let
  "6. Empty floor" run for three hours, pause, and draw a visit to a booth. It's "Starved" at once.

### For the owner to decide
README.md allows each of these, but a student could be hurt or misled.
- **Pencils can pass a new stop by, and make an old visit twice.** At the opening of "2. There and
  back", choose "Stop first at Dryer" for the dryer's first visit. The 674 pencils that were waiting
  for Coat 2 move back to the dryer's 2-second visit, which they've had, and never make the new one.
  That's because any drying counts as any other. The help says that pencils past a change are swept
  up, and SPEC.md says that none skips a step.
- **One click on the hopper in Draw belts wipes the route.** At the opening of "1. Seven coats" that
  sweeps up 1,316 pencils, which Undo doesn't bring back. In Arrange, that click tips in a barrow.
- **Remove booth and Undo end a cleaning,** though the ticket says that no change cuts one short. In
  its case 5, do both while paused at 06:00. The tag stops saying "Cleaning", ten minutes early.
- **"Worked" and "Load" are shares of different times.** In the third trial of case 4, each booth
  does all of its work and reads "Worked 67% of day 5" beside "Load 80%", as if it fell short.
- **A saved figure that's damaged is believed.** I changed a saved 1678 to 9678. The notebook showed
  9,678 shipped on a day when 2,700 were poured, and trying the design again just showed that trial.

## 2027-01-09, a second review, of dbe47ed
The code hasn't changed since the review above, so its bugs are still open. I looked elsewhere, and
found nothing wrong in these:
- **Trials' figures in the browser.** I made 20 random designs on the lessons' floors in Chromium,
  with all eight preferences, cleaning, and pours of 1 to 160. A separate model in Python, given
  only the belts' times from the program, had the same days, mean times and shares for each.
- **The notebook,** with the server down and then back, a frozen tab, a tab that's left and brought
  back by Back (during a trial too), a restart of the browser, and storage blocked.
- **Interruptions:** shortcuts while the notebook or the help is open, and Undo while a slider, a
  dragged visit or a visit's list is held.
- **Long and slow runs:** nine days at 10× with nothing drawn, and five lessons at 16 steady pours
  of 1 to 40, where no booth was starved once the floor had settled.

Nothing panicked. No real phone or GPU was tried. A ledger is given as above.

### Bugs, worst first
**4. Drawing a new route from the hopper sweeps up pencils that suit it.**
- Input: "5. Too much work", paused at its opening, where 364 sanded pencils wait for Coat 1. In
  Draw belts, drag from the hopper to the Sander. Lift there, or go on to Paint booth 1.
- Right: the sanded pencils stay, since the new route begins with a sanding too. README.md lists as
  proved that "Changing the route keeps just the pencils whose history is how the new route begins",
  and says of the pen that "the old route runs until the new one has a step". Making the same
  one-step route by removing Paint booth 1 and the Dryer gives 22, 364, 206, 108 and 700.
- Seen: 8, 0, 206, 486 and 700, after either stroke. So 378 pencils that suit the route are swept
  up, and Undo doesn't bring swept pencils back. Only bare cedar is kept.

**5. Undoing that stroke gives "No route", and the waiting cedar is shipped unpainted.**
- Input: "2. There and back", paused at its opening. In Draw belts, drag from the hopper to the
  paint booth, and lift. Undo once, let it run for a moment, and Undo again.
- Right: the first Undo brings back the lesson's route, which is the design that ran before. The 71
  bare pencils still wait for their first coat. The student never had a floor with no route, and
  ecfab05 counted it as a fault when the pen shipped bare cedar in this way.
- Seen: after one Undo the strip says "No route". The ledger then goes from 14, 71, 83, 732 and 900
  to 23, 0, 154, 732 and 909, so all 71 are counted as shipped. It takes the second Undo to get the
  route back.

**6. On a phone held sideways, the floor fills the screen and the page can't be scrolled past it.**
- Input: open the page at 844 by 390, with touch, and swipe up to reach the panel.
- Right: the page scrolls, or the floor leaves room to scroll it by. The tickets ask for trials and
  cleaning to work on a phone, and the lessons, preferences and sliders are all in that panel.
- Seen: the floor is 574 pixels tall and as wide as the screen, and no swipe on it scrolls the page,
  even unzoomed or at its edges. The panel begins 843 pixels down. A swipe from the Sander's tag to
  the top of the screen scrolled 184. That left only the floor and two tags in view, and swipes on
  the floor then went neither down nor back up to Pause. Turning the phone upright is a way out. A
  hard flick from the toolbar or a tag may be another, which my emulated touches couldn't settle.

### For the owner to decide
- **Add can set a booth down on the belts, though there's clear floor.** Add two dryers to "1. Seven
  coats", and lead no belt to either. Its trial's time with no waiting goes from 331 minutes to 341,
  and day 5 ships 1,637 in place of 1,809. Drag the second to the clear floor below the hopper, and
  the old figures come back. README.md allows it, but the notebook shows only two idle dryers, so a
  student would think that they made the difference.
- **A shortcut can change a preference.** Choose one in a booth's list, which keeps the focus, and
  press `N`, `M` or `B`. The booth gets "Newest coat first", "My own order" or "Barest first", in
  place of the next machine, the mop or a barrow, and `F` starts no trial. That's how a browser's
  list works, but choosing a preference and then pressing `N` is the plain way to set each booth.
- **A belt that's dropped on a booth's tag does nothing,** and nothing says so. In "5. Too much
  work" at 1100 by 700, the spare's tag is some four times the size of the booth.
