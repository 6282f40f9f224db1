# Seven Coats of Yellow

This web page simulates a factory, for students of production. It shows that a factory can choke
while every machine has time to spare, and lets you cure it by changing who goes first.

- A **pencil** is what the factory makes. It's poured from the hopper as bare cedar, and rides belts
  along one route to the crate, where it's shipped.
- A **booth** is a machine that paints, dries or sands one pencil at a time.
- A **visit** is one step of the route, at one booth. A pencil returns to the same few booths for
  coat after coat, so most booths have several visits.
- A **heap** is the pencils that are waiting for one visit. When a booth is free, its *preference*
  decides which pencil it takes from its heaps.
- A **load** is the share of a booth's time that the steady pour of cedar asks for.

The booths, the route and their settings make up a *design*. On the page, each booth has a *tag*
with its load. The *strip* under the floor gives a verdict on the factory, and the *ledger* in the
panel counts its pencils.

## Cure a factory
You need Stet, and a browser that has WebGPU. Run this, and open http://127.0.0.1:8080.

    stet run

1. Press Pause, and choose the lesson "3. Fair shares". The loads are only 89%, 87% and 92%, but 671
   pencils are waiting, and the strip says "Sloshing".
2. Press "Try for five days". That runs a *trial* of the design out of sight, and a notice soon says
   "Trial 1 is “Sloshing”."
3. Click the paint booth's tag, and change its preference in the panel to "Nearest to finished
   first". Give the dryer "Quickest job first" in the same way.
4. Press "Try for five days" again. The notice says "Trial 2 is “Calm”."
5. Press Notebook, and then Compare. Both charts have a top of 1,500, and the figures are these.

| | Trial 1 | Trial 2 |
|-|-|-|
| Most waiting on each day | 673, 831, 1,034, 1,206, 1,376 | 315, 92, 11, 10, 9 |
| Shipped on each day | 1,987, 2,138, 2,253, 2,182, 2,235 | 2,431, 2,495, 2,399, 2,400, 2,402 |
| Hopper to crate, day 5 | 826 min | 104 min |
| With no waiting | 103 min | 103 min |

No booth works any faster, but a pencil now takes an eighth of the time. To watch the heaps drain,
close the notebook and press 10×.

Preferences alone can calm each of the first four lessons. The fifth is simply overloaded, and the
sixth is an empty floor. You can also do these things:
- Give a booth any of eight preferences, drag its visits into your own order, or change their times.
- Draw belts, or drag one onto a booth. Add, move, turn or remove booths, and the belts find their
  own way.
- Change the pour, or tip in a barrow of 300 pencils. In Arrange, tapping the hopper tips one in.
- Change the speed, zoom in, mop the floor, or press `?` for the keys. In Draw belts, Enter on a tag
  adds a last step, and `F8` goes to the button of a notice.

## The rules
Each subject lists what's **proved**, and then what's **only tested**. A proof covers every input,
but says nothing of a call that panics. It ends at what the page is given to show, so the page
itself, with its picture, mouse, keys and fingers, is only tested.

### Pencils and booths
Proved:
- Every pencil that was poured is on the floor, shipped or swept up, and the ledger has those
  figures. There are never more than 5,000 on the floor.
- The factory runs the design's own plan. The hopper pours bare cedar at its rate, with the barrows
  on top, a pencil a second at most. It holds back only while the floor is full.
- No pencil skips a step or gets the same coat twice. Its *history* is always just the steps before
  its own, in order. It's shipped at the end of the last belt, and never with a step still to come.
- A free booth takes the waiting pencil that its preference's title calls for. A tie goes to the
  earlier step, and then to the longer wait. A heap's size leaves out the belt, and only paint counts
  as a coat. While the factory runs, no pencil leaves a visit's heap in any other way, and no booth
  is idle while one waits for it, unless it's being cleaned.
- A pencil is in a booth for its step's seconds, and joins the next heap as soon as it has ridden
  for its belt's. A booth is busy only while it has a pencil in hand, and takes no other meanwhile.

Only tested:
- "My own order" is the order that the booth's panel lists, and bare cedar has the oldest coat.
- A belt's seconds follow from its length. It goes round machines, but runs under one if it has no
  other way, which does nothing to its pencils.
- Each lesson behaves as it says over 60 to 80 hours, and the factory agrees with a plain model.

### Loads and the strip
Proved:
- A load is an hour's work as a share of the time that cleaning leaves, rounded up. Barrows don't
  count. So 40 minutes of work is 67% with no cleaning, 80% with 10 minutes, and too much with 21.
- A booth is overloaded just when its load is over 100%. Just those booths get stripes, and the
  verdict is "Overloaded" just when there is one.
- "Sloshing" and "Choked" say that every booth has time to spare only when each is asked for less
  than all of its time, even if that's rounded up to 100%. Otherwise they end with "and a booth has
  no time to spare".
- The strip's N is the most pencils counted waiting in the last four hours, whatever has been edited
  since. The ledger never has more waiting than N. The floor is "Calm" only if N is under 150, and
  "Sloshing" only if it isn't. A calm floor's sentence begins "No more than N", or "No pencil has
  waited" if N is 0.

Only tested:
- Every second is counted for N, and "Sloshing" says "Up to N". The chart has a sample every five
  minutes, so its peak can be lower.
- An overloaded booth's tag says "Too much work". Loads, stripes and the strip follow a slider at
  once.

### Cleaning
Each booth's design gives it 0 to 30 minutes of cleaning an hour.

Proved:
- As each hour strikes, from Day 1, 01:00 on, a booth is due the minutes that it's then set to, even
  if it has nothing to do. At 0 it's due none.
- The minutes begin once it has no pencil in hand, and it takes its next at the second that they're
  up. So it never works while it's being cleaned, though its belts run on.
- No change makes a cleaning shorter or longer, and it's over before the next hour. Only removing
  the booth ends it early.

Only tested:
- If the pencil in hand is swept up, the cleaning begins at once. A booth that Undo brings back is
  next cleaned on the hour.
- The slider sweeps nothing up, and can be undone. A booth that's being cleaned has suds, and its
  tag says "Cleaning", even beside "Too much work". The notebook lists each booth's minutes.

### Starving
A booth is *starved* when it stands idle for want of pencils, and the floor under it turns violet.

Proved:
- A booth is starved only if some pencil on the floor needs it now, and one did at each of the last
  240 seconds that were counted. A second when none did never brings it nearer to starving.
- A booth that's being cleaned isn't starved.
- While the factory runs, every starved booth has a wet stain under it. An edit changes no stain,
  and none is forgotten while there are under 40, unless the floor is mopped.

Only tested:
- Every second is counted, and a booth starves once it has had under about a third of its load for
  some minutes. At a pour of 1 to 29 an hour, that takes as long as two pencils do to come, or less
  if pencils are waiting in heaps.
- Cleaning, and idle time when no pencil needs the booth, count neither toward starving nor against
  it, and stain no floor. Adding or removing another booth doesn't end starving.
- A stain spreads while its booth starves. The floor keeps 40, and then forgets the faintest that's
  dry.

### Changing the design
Proved:
- No edit takes a design past seven coats, seven visits to a booth, 28 steps or nine booths, or past
  the check for room. A new preference, time or cleaning changes no other booth or step.
- Changing the route keeps just the pencils whose history is how the new route begins. The others
  are swept up and counted. A history has only coats, dryings and sandings, and not where or how
  long they were. So if a step is added before another of its kind, a pencil that's past both may
  miss the new visit and make the old one twice.
- Through any change, a booth finishes the pencil in hand when it would have, even if that visit is
  handed to another. A new booth, or one whose pencil is swept up, is free at once.

Only tested:
- A route can have any order. An edit within the limits is allowed and does what it says, and the
  check for room is right.
- At each edit, Undo and Redo, every booth is matched with the one that it was. The proofs about its
  pencil and its cleaning rely on that.
- A belt that's dropped on another booth of its visit's kind hands that booth the visit. Any other
  booth, or its own, becomes a stop before the visit. A visit's name opens a list of booths that
  does the same, and the focus stays with the visit.
- If a booth is removed and its pencil isn't swept up, the pencil leaves when it would have. A booth
  that Undo or Redo brings back is new, and doesn't have that pencil in hand.
- If the route is cut short, a heap that has had all of it is shipped in the next second, without
  riding a belt. With no route at all, that's the bare cedar.
- A booth that no belt visits changes nothing for any pencil, unless it stands where a belt would
  run, and so moves the belts.
- Undo goes back 100 changes, but doesn't bring back swept pencils. It goes back through Start over
  or a change of lesson, and the design then opens afresh, with the hours of head start that its
  lesson has. A slider's moves are undone together, but only within one opening of a lesson.

### The pen
Draw belts gives you a pen. A stroke from the hopper draws a new route, and any other adds steps.

Proved:
- A new route asks for no edit while the pen is down, and just one when it's lifted. Any
  interruption that the page reports ends it.

Only tested:
- A stroke is a new route just when it begins on the hopper. The old route runs meanwhile, and the
  new one is chalked over it. A visit past a limit is refused as it's drawn, and the rest stands.
- Lifting the pen makes the route that was drawn, as one step of Undo, and sweeps up just the
  pencils that don't suit it. If the stroke reached no booth, there's then no route.
- Nothing comes of a new route if it's interrupted by the device, a second finger anywhere on the
  page, another edit, Undo, Redo, a change of tool or lesson, the help or the notebook.
- Any other stroke adds each step as it's drawn. It acts on the booth that it was pressed on only
  when it goes on to another visit, or is lifted, so a pinch that begins before then draws nothing.
- A pass through a booth is one visit, and ends when the pen is more than a cell away. A booth
  counts as wide as it stands, or as it's chalked if that's wider.

### Trials
A trial runs a design for 120 hours of its pour, from an empty floor with one barrow. It takes up to
two seconds or so on a desktop.

Proved:
- Its figures are just what that floor would do, counting every second. They are the most waiting in
  each hour and day, and each day's number shipped. For day 5 they also have the most on the floor,
  each booth's work, and the mean time from leaving the hopper to reaching the crate.
- Its times are to the nearest minute, with halves going up. The time with no waiting is the route's
  belts and steps. There's no mean time just when nothing was shipped on day 5.
- A booth's "Worked" is a share of the whole day, rounded up, and leaves out cleaning.
- Its verdict is the first that fits: "Overloaded" if a booth is, "Choked" if the floor held over
  4,850 on day 5, "Sloshing" if 150 or more waited at once that day, or else "Calm".

Only tested:
- The page tries the design as it was at the press, runs all 120 hours in a worker, and saves and
  shows those figures. Cleaning is the pale end of a booth's bar.
- Trying while a trial runs does nothing. One that ends gives its verdict in a notice, and doesn't
  open the notebook.
- A lesson opens from the same start as a trial, but for "6. Empty floor", which has no head start
  and no barrow. To see what its trial did, put that on the floor while paused, and tip one in.
- A reload opens the first lesson, and ends a trial that's running. To keep a design, try it.

### The notebook
Proved:
- It lists its trials from the highest number down, with no number twice, and each one's design is
  within the floor's limits. Every saved trial is either listed or counted as left out. It's listed
  just as it was saved, and only takes a new number if another is listed under its own.
- A design is refused just when it has no route, or it's new and the notebook has 20 or more. A
  design that it already has, from the same lesson, is never new. One with another lesson, pour,
  preference or cleaning is never taken for it.
- Any two trials can be compared, and a chart's scale has room for all the trials on it.

Only tested:
- Two designs are the same if they look the same, in their routes, times and places too. A booth's
  own order counts only while that's its preference.
- A trial's chart has the most that waited in each hour. The list's charts share a scale, and a
  comparison has one for just its two, which begin as the newest two.
- "Put on the floor" opens the trial's lesson afresh with its design, and one Undo goes back.
  Trying, comparing and removing change nothing on the floor, in its ledger or in Undo, and Undo
  never changes the notebook.
- A new trial takes the next number, and outlasts a reload. It never leaves unless it's removed,
  which asks first, even when two tabs try at once.
- If two tabs' trials end before either has heard of the other's, both may be announced with one
  number. One then takes the next, in every tab, and is announced again. Otherwise no number changes
  or is used twice. Such a tie can leave more than 20 trials.
- A trial is saved under its number and a hash of itself. One that's under its bare number opens
  too, and one that has no cleaning saved opens with none.
- A saved trial is damaged only if it can't be read, doesn't match its key, or has a design that
  couldn't be tried. It's left out, with a notice at each reload, and takes none of the 20 places.
  It stays saved until it's discarded in the notebook.

Saved figures aren't worked out again. So one changed digit isn't noticed, and a change to how the
factory or its belts run would put them out of date.

### Small windows
Only tested:
- On a phone, or in any window that's short and wide, the panel is below the floor. No two tags
  overlap as a lesson opens on a phone, upright or sideways.
- A swipe on the floor never scrolls the page. So sideways, the whole floor fits under the toolbar,
  with room beside it to scroll by. On the smallest screens it stays 240 pixels tall, and the
  toolbar has to be scrolled away to see all of it.

## Open questions for the owner
- Should a pencil be able to miss a new visit, though SPEC.md says that none skips a step?
- Should one tap of the pen on the hopper clear the route, and sweep up its pencils for good?
- Should removing a booth and undoing that end its cleaning?
- Should "Worked" and "Load" be shares of the same time, and should saved figures be checked?
- Should Add keep off the belts? It can set a booth down on them, which changes a trial's figures.
- Should `N`, `M` or `B` choose a preference while that list has the focus, as they do now?
- Should a belt that's dropped on a booth's tag do something? It now does nothing.

## The code
    stet prove    # proves the claims
    stet test     # runs the tests, some of them in Chromium

It's all in site/src. Start with rules/factory.stet, and then world.stet.

| Place | What it has |
|-|-|
| rules/ | The factory, in whole numbers. second.stet says what a second has to do |
| floor/ | Designs and their edits, the belts' router, heaps and stains |
| draw/ | The shaders, which cut each shape out of a quad, with no images |
| ui/ | The page's state and its views. The layouts are in site/style.css |
| hand.stet, pen.stet | What the pointer holds, what interrupts it, and the pen's strokes |
| report.stet, verdict.stet | The figures that the page shows, and the verdict on a floor or a trial |
| trial.stet, notebook.stet, trial_key.stet | Trials. The project's saved/ records their types |

Tests share helpers.tests, ui/page_helpers.tests and ui/book_helpers.tests, and app.tests looks at
the picture. Spec functions, and the tests' plain models and onlookers, repeat the code on purpose,
so keep them apart from it. ui/trials.stet and ui/session.stet don't import each other, which keeps
a trial from changing the floor. The program checks as it runs that each step names a booth that
exists, each booth has a place, and each belt has a time.

The page has only been run on Chromium's software GPU, with emulated touch. Proofs are of the
source, and most tests run as native code, but the browser runs JavaScript. Stet 56 can get
`x == some(:case)` wrong there, when other cases of that type hold values, so write
`x is some(:case)`. `stet test --js` runs those tests as JavaScript, and isn't part of the gate.

The page uses Stet's look, icons, menus, dialog, tabs, toasts, tooltips, shortcuts, sortable,
gestures and undo, and extra/data_table for a trial's days. It leaves that elsewhere, because the
ledger is five fixed figures, visits are put in order by dragging, and each trial is a page with a
chart. It leaves extra/zoomable, which enlarges markup, so that the floor is redrawn sharply at each
zoom. It leaves extra/panes, because the panel has one useful width.
