# Seven Coats of Yellow

A pencil factory, seen from above, that can choke while every machine has time to spare. Pencils
ride belts back to the same few booths for coat after coat, and each booth has a preference for who
goes first. With the wrong ones, heaps of deepening yellow slosh from booth to booth and grow, and
the floor turns violet wherever a booth stood starved.

It's written in Stet, and needs a browser that has WebGPU.

    stet run      # serves it at http://127.0.0.1:8080
    stet prove    # proves the claims
    stet test     # runs the tests, some of them in Chromium

## What you can do
- **Choose a lesson.** Four choke with time to spare, and preferences alone can calm them. One is
  simply overloaded, and one is an empty floor.
- **Click a booth** to give it one of eight preferences, drag its visits into an order of your own,
  change how long each takes, or have it cleaned for up to 30 minutes an hour.
- **Draw belts** from the hopper through the booths to the crate, or drag a belt onto a booth. Add,
  move, turn and remove booths, and the belts find their own way. Undo brings a design back.
- **Lead a belt by the keys.** A visit's name opens a list of the booths, and choosing one is the
  same as dropping the visit's incoming belt on it. Another booth of its kind is handed the visit.
  Any other, or its own, becomes a stop before it. The focus stays with the visit.
- **Pour in cedar,** steadily or by the barrow. Tapping the hopper tips one in too.
- **Try a design for five days,** on an unseen floor, while you go on working. Each trial goes in
  the notebook, where any two can be compared, and any can be put back on the floor. `F` tries, `O`
  opens the notebook, and `F8` goes to the button of a notice.
- Pause, slow down, speed up, zoom in, or mop the floor. `?` lists the keys. `N` selects the next
  machine, Shift and an arrow moves it, and in Draw belts, Enter on a tag adds a last step.

## Its rules
These are proved of the factory in site/src/rules, whatever the page asks of it. As with any claim,
they say nothing of a call that panics. At every edit, Undo and Redo, each booth has to be matched
with the one that it was, so that it keeps its own pencil and cleaning. That matching is only
tested, here and in the rules of cleaning.
- **The count balances.** Every pencil that was poured is on the floor, shipped or swept up. There
  are never more than 5,000 on the floor.
- **No pencil skips a step or gets the same coat twice.** Each carries its history, which is always
  just the steps of the route before its own, in order. A pencil is shipped when it reaches the end
  of the last belt, and never with a step still to come.
- **A free booth takes the waiting pencil that it prefers,** in the sense of its preference's title.
  A tie goes to the earlier step, and then to the longer wait. A heap's size leaves out the belt,
  and only paint counts as a coat. No booth is left idle while a pencil waits for it, unless it's
  being cleaned, and no pencil leaves a step's heap in any other way while the factory runs. That
  "My own order" is the order that the booth's panel lists is only tested.
- **A pencil takes its time.** It's in a booth for its step's seconds, and joins the next heap as
  soon as it has ridden for its belt's. Working out a belt's seconds is only tested.
- **A booth is busy only while it has a pencil in hand,** and takes no other until that one's done.
  Through any change it carries on with just that work, and finishes when it would have. A new
  booth, or one whose pencil is swept up, is free at once.
- **The hopper pours bare cedar at the planned rate,** with the barrows on top, a pencil a second at
  most. It holds back only while the floor is full.
- **A booth counts as overloaded just when** an hour's steady pour asks it for more work than its
  cleaning leaves time for. Its load is the work's share of that time, rounded up, so it's over 100%
  just then.
- **Changing the route keeps just the pencils whose history is how the new route begins.** The
  others are swept up and counted. A history has only coats, dryings and sandings, and not where
  they were done or for how long. So if a drying is added before another, a pencil that's past both
  may miss the new visit and make the old one twice. The same goes for the other kinds.

These are proved of what the page is given to show. That it then shows it is only tested.
- **The factory runs the design's own plan,** and the ledger has its figures, which add up.
- **Just the overloaded booths are given stripes,** and the verdict is "Overloaded" just when there
  is one. A tag's "Too much work" is only tested.
- **The strip says that every booth has time to spare only when each is asked for less than all of
  its time.** A load that's only rounded up to 100% still has some. While a booth is asked for
  exactly all of it, "Sloshing" and "Choked" end with "and a booth has no time to spare" instead.
- **The strip's N is the most pencils counted waiting in the last four hours,** whatever has been
  edited since. The ledger never has more waiting than N, and the floor is never "Calm" if N is 150
  or more. A "Calm" floor's sentence begins "No more than N", or "No pencil has waited" if N is 0.
  That every second gets counted, and that "Sloshing" prints its "Up to N", are only tested.
- **While the factory runs, every starved booth has a wet stain under it.** An edit changes no
  stain, and none is forgotten while there are under 40, unless the floor is mopped. A stain's size
  is only tested.
- **A booth is starved only if a pencil needs it now, and did at each of the last 240 seconds that
  were counted.** A second when none did never brings it nearer to starving. That every second gets
  counted, and the rest of deciding which booths are starved, are only tested.
- **No edit takes a design past its limits** on coats, visits, steps and booths, or past the check
  for room. A new preference, time or cleaning changes no other booth or step. That an edit within
  the limits is allowed, that the check for room is right, and what the other edits do, are only
  tested.
- **A stroke from the hopper asks for no edit while the pen is down, and just one when it's
  lifted.** Telling that it began on the hopper is only tested. So is that the edit is the route
  that was drawn, that it sweeps up just the pencils that don't suit that, and its one Undo.

Checked as it runs: that each step names a booth that exists, each booth has a place, and each belt
has a time.

The rest is only tested: the belts' ways, how stains spread, the chart, that each lesson behaves as
it says over 60 to 80 hours, and the page with its mouse, keys and fingers. A visit's list is
compared with dragging, for each visit and booth of two lessons. The factory is also compared with a
plain model, on routes of up to 28 steps. Tests with a GPU look in the picture for belts, booths,
pencils, heaps, stains, stripes, spray, suds and the red outline of a move that has no room, and see
that no two tags overlap as a lesson opens on a phone, upright or at three sizes sideways. It has
only been run on Chromium's software GPU, with emulated touch.

Proofs are of the source, and most tests run as native code, but the browser runs JavaScript. Stet
56 can get `x == some(:case)` wrong there, when other cases of that type hold values, so write
`x is some(:case)`. `stet test --js` runs those tests as JavaScript. It takes some minutes, and
isn't part of the gate.

## Cleaning
Each booth has 0 to 30 minutes of cleaning an hour, which is part of the design. These are proved of
the factory:
- **As each hour strikes, from Day 1, 01:00 on, a booth is due the minutes that it's then set to.**
  They begin once it has finished any pencil in hand, and it takes its next at the second that
  they're up. Its belts run on, and a booth with nothing to do is cleaned too.
- **A booth never works on a pencil while it's being cleaned.** It takes none while any of its
  minutes are left, and none of them count while it has one in hand.
- **No change cuts a cleaning short,** or makes it longer, and it's over before the next hour.
  Removing the booth does end it, even if that's undone.
- **A booth that's set to 0 is due no cleaning.** That the lessons then run just as they did before
  there was cleaning is only tested.

It's also proved that a booth that's being cleaned isn't starved. The slider, its Undo, that it
sweeps nothing up, the tag's "Cleaning", the suds and the notebook's words are only tested. So is
that a trial from before there was cleaning still opens, with none.

## Trials and the notebook
A trial runs the design as it was at the press, on an empty floor, with one barrow of 300 and 120
hours of its pour. It runs in a worker, one at a time, and takes up to two seconds or so on a
desktop. These are proved:
- **A trial's figures are just what an empty floor would do** with its design and one barrow. They
  count every second. They are the most waiting in each hour and day, and each day's number shipped.
  For day 5 they also have the most on the floor, each booth's work, and the time from the hopper to
  the crate. That a lesson opens from that same start is only tested. So is that the page tries the
  design as it was at the press, runs all 120 hours, and saves and shows those figures.
- **Its times are to the nearest minute,** with halves going up, and a booth's share is rounded up.
  The time with no waiting is the route's belts and steps. There's no mean time just when nothing
  was shipped on day 5.
- **Its verdict is the first that fits:** "Overloaded" if a booth is, "Choked" if the floor held
  over 4,850 on day 5, "Sloshing" if 150 or more waited at once that day, or else "Calm".
- **The notebook lists its trials from the highest number down,** with no number twice, and each
  one's design is within the floor's limits. Every trial that's in storage is either listed or
  counted as left out. It's listed just as it was saved, and only takes a new number if another is
  listed under its own. That a sound one isn't taken for damaged is only tested, and so is giving a
  new trial its number and saving it.
- **A design is refused just when** it has no route, or it's new and the notebook has 20 or more. A
  design that it already has, from the same lesson, is never new. One with another lesson, pour,
  preference or cleaning is never taken for it. Telling designs apart by their routes, times,
  visits' order or places is only tested.
- **Any two trials can be compared,** and a chart's scale has room for all the trials on it.

These are only tested:
- **Trying, comparing and removing change nothing** on the floor, in its ledger or in Undo, and Undo
  never changes the notebook. ui/trials.stet and ui/session.stet don't import each other, and only a
  var's own file can change it.
- The notebook outlasts a reload. No trial leaves unless it's removed, even when two tabs try at
  once, since each is saved under its number and a hash of itself.
- If two tabs' trials end before either has heard of the other's, both may be announced with the
  same number. One then takes the next number, in every tab, and is announced again. Otherwise no
  number changes, or is used twice. Such a tie can leave more than 20 trials, and a new design is
  then refused until there are under 20.
- "Put on the floor" opens the trial's lesson afresh with its design, and one Undo goes back.
- A saved trial that can't be read, or that breaks the floor's limits, is left out with a notice.

The saved figures aren't worked out again. So damage that leaves a sound trial, such as one changed
digit, isn't noticed, and a change to how the factory or its belts run would put them out of date.

## Where the brief was silent
- **Cleaning is time that a booth doesn't have for work.** The ticket for cleaning doesn't mention
  loads, but the brief marks any booth that's asked for more work than it has time for. So a load is
  a share of what cleaning leaves of the hour: 40 minutes of work is 67% with no cleaning, 80% with
  10 minutes, and too much with 21. It follows the slider at once, as do the stripes and the strip.
  A trial's "Worked" is still a share of the whole day, and leaves out cleaning, which is the pale
  end of its bar.
- A booth isn't starved while it's being cleaned, and stains no floor. Those minutes count neither
  toward starving nor against it. A tag can say both "Too much work" and "Cleaning".
- If the pencil that a booth is finishing is swept up, its cleaning begins at once. A booth that's
  removed takes its cleaning with it, so if Undo brings it back, it's next cleaned on the hour.
- A booth is starved when, for some minutes, it has had under about a third of the work that its
  load calls for, and some pencil on the floor has needed it throughout the last four. Idle time
  when none needs it counts neither toward starving nor against it. Adding or removing another booth
  doesn't end starving. At a pour of 1 to 29 an hour it takes as long as two pencils do to come, or
  less if pencils are waiting in heaps.
- A booth whose visit is handed to another finishes the pencil in hand. If a booth is removed and
  its pencil isn't swept up, the pencil leaves when it would have. A booth that Undo or Redo brings
  back is new, so it's free. The pencil that it had is no longer in its hand.
- If the route is cut short, a heap that has had all of the new route moves to the crate, and is
  shipped in the next second without riding a belt. With no route at all, that's the bare cedar.
- A booth that no belt visits moves the belts only if it stands where one would run. Otherwise,
  adding or removing it changes nothing for any pencil. That's only tested.
- "Sloshing" only gives way to "Calm" once the heaps have stayed under 150 pencils for four hours.
  With either, the strip gives the most that have waited at once in the last four. Both go by every
  second. The chart has a sample every five minutes, so its top can be lower.
- A barrow is a single load, so it doesn't count toward overloading. While the floor is full, the
  hopper holds back.
- Bare cedar has the oldest coat.
- On a crowded floor, a belt with no other way runs under a machine, which does nothing to its
  pencils.
- A stroke from the hopper is one change, made when the pen is lifted. Until then the old route
  runs, and the new one is chalked over it. A visit past a limit is refused as it's drawn, and the
  rest stands. If the stroke reaches no booth, it leaves no route. Nothing comes of it if it's
  interrupted: by the device, a second finger anywhere on the page, another edit, Undo, Redo, a
  change of tool or lesson, the help or the notebook.
- Any other stroke adds each step as it's drawn. It acts on the booth that it was pressed on only
  when it goes on to another visit, or is lifted, so a pinch that begins before then draws nothing.
- A pass through a booth is one visit, and ends when the pen is more than a cell away. A booth
  counts as wide as it stands, or as it's chalked if that's wider.
- A swipe on the floor never scrolls the page. So on a phone held sideways, or in any window that's
  short and wide, the whole floor fits under the toolbar with room beside it to scroll by, and the
  panel is below. On the smallest screens the floor stays 240 pixels tall, and the toolbar has to be
  scrolled away to see all of it.
- A route can have any order, with up to seven coats, seven visits to a booth, 28 steps and nine
  booths. The floor keeps 40 stains, and then forgets the faintest that's dry.
- Undo goes back 100 changes, and through Start over or a change of lesson. A design from before one
  of those opens afresh, with its lesson's head start. A slider's moves are undone together, but
  only within one opening of a lesson.
- Undo doesn't bring back the pencils that a change swept up.
- A reload opens the first lesson, and ends a trial that's running. To keep a design, try it.
- A trial that ends gives its verdict in a notice, and doesn't open the notebook over the student's
  work. Trying while one runs does nothing.
- Two designs are the same if they look the same. So a booth's own order counts only while that's
  its preference, and a machine that has been moved makes a new design.
- A pencil's time begins as it leaves the hopper, so it leaves out any wait in there.
- A trial's chart has the most that waited in each hour. The list's charts all share a scale, and a
  comparison has one for just its two, which begin as the newest two.
- Removing a trial asks first. A damaged one takes none of the 20 places, and stays saved, with its
  notice at each reload, until it's discarded in the notebook.
- "6. Empty floor" has no head start, and so no barrow. To see what its trial did, put it on the
  floor while paused, and tip one in.

## The code
It's all in site/src. Start with rules/factory.stet, and then world.stet. Trials are in trial.stet
and notebook.stet. They're saved in the browser, so saved/ records their types and a design's.

| | |
|-|-|
| rules/ | The factory, in whole numbers, with its claims. second.stet says what a second has to do |
| floor/ | Where things stand: designs and their edits, the belts' router, heaps and stains |
| draw/ | The shaders. There are no images, since each shape is cut out of a quad |
| ui/ | The page's state and its views |

The page uses Stet's look, icons, menus, dialog, tabs, toasts, tooltips, shortcuts, sortable,
gestures and undo, and extra/data_table for a trial's days. It leaves that elsewhere, because the
ledger is five fixed figures, a booth's visits are put in order by dragging, and each trial is a
page with a chart, which is the same when two are compared. It leaves extra/zoomable, which enlarges
markup, for extra/gestures, so that the floor is redrawn sharply at each zoom. It leaves extra/panes
because the panel has one useful width, and goes under the floor on a phone.
