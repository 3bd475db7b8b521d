# Starlings Before the Roost

A hundred thousand starlings wheel over a reed bed at sunset, each watching its seven nearest
neighbors. You are the falcon. Birds that see you dive roll sideways and show more wing, their
neighbors copy them, and dark ripples run through the cloud ahead of you. They roll only at a falcon
that's diving. One that's cruising just makes them swerve, or leave their reeds.

As the birds tire, the boldest dip toward the reeds and think again. After a minute and a half or so
some go through with it, and the rest pour after them in a funnel. You can break up the funnel, or
skim the reeds to put up the birds that have settled, until it's too dark to hunt. Then another
evening begins.

A window of any shape shows every place where a bird can roost, and at least 95% of the flock while
the falcon is left alone. The reeds that run on past its edges are only scenery. In a window that's
at least 320 wide and half again as tall, the toolbar lies below the roost, on nearer reeds, and the
close-up lies above it. Where the close-up is in the corner beside the toolbar, the buttons drop their
icons, or else their words, to keep clear of it, but never both.
The close-up moves down or shrinks to keep clear of the title, the line under
it and the counts.

    stet run    # serves it at http://127.0.0.1:8080, for a browser that has WebGPU

| To | Use |
|-|-|
| Fly anywhere in the picture | The pointer or the arrow keys. Left alone, the falcon hunts by itself until sunset |
| Dive | A press, or Space unless you've tabbed to a button. Hold it to keep diving |
| Show or hide a close-up of one starling and its seven | Binoculars, or B |
| Watch a warning spread | Slow motion, or S |
| Go straight to the landing | Skip to sunset, or T |
| Start again | New evening, or N |
| Open or close the evening's reports | Field notes, or F. Escape closes them too |
| Have 2,000, 10,000, 30,000 or 100,000 birds | Flock size, or the keys 1 to 4 |

Skip to sunset hurries one evening. While an evening is fading out, at your asking or at the end of
the night, it hurries the one that follows. At any other time after sunset it does nothing. New evening
cancels any skip that came before it.

An address can ask for any number of birds, as in `/?birds=20000`, in plain digits, and gets the nearest
size from 1,000 to 100,000. `/?dusk=0.6` opens later in the evening, on a scale from 0 to 1. If the device
asks for reduced motion, the page starts slow.

If the browser takes its GPU away, exactly one evening begins on its return, and the counts follow that
evening. If an evening was fading out, or you ask for a new one while the GPU is away, it's that new one.
It has the sun up, the size that you chose last, and any skip that you asked for it. Otherwise it begins
at the address's `dusk`, at its usual pace. While a lost GPU is away, Skip to sunset counts only for a new
evening that's on its way. Before the page's first GPU, it hurries the opening evening.

## The size of the flock

Flock size opens a list of the four sizes, and marks the one that's chosen. At first that's the size that
the page opened with, so none may be marked. Choosing closes the list, and so does Escape. Nothing that
you do in the list starts a dive, not even a double click. The keys 1 to 4 work whether or not it's open.
While it's open the other keys are the list's, and a press outside it only closes it. Escape closes Field
notes as well.

Choosing another size brings on a new evening, just as New evening does. Choosing the marked one only
closes the list. Every evening begins with the size that you chose last, whatever begins it. The address
has your choice at once, as `birds=2000`. The rest of it stays as it was, and Back gains no step.

## Dives and field notes

The aim is to warn as many birds as you can without their seeing you, and the page says so until you
have a best for the size of the flock in the sky.

A dive lasts from when the falcon starts diving until it stops, which is 1.2 seconds after you let go.
A press before then is part of the same dive. Each evening numbers its dives from 1, the falcon's own
included, and a dive is yours if you pressed at any time during it. A roll at the sight of the falcon
belongs to the dive under way, and a copy belongs to the same dive as the roll that it copied, even if a
later one has begun.

Every dive gets a report, once its last warning has had time to fade. That's 1⅓ seconds after its end,
at normal speed. Reports come in order and never change. The latest stays beside the counts, where it
doesn't block a press, and a screen reader announces only yours. A bird counts once in a figure.

| Figure | What it counts |
|-|-|
| Saw it | Birds that saw the dive while flying, even if they were too busy to roll |
| Warned | Birds that rolled for it, and never saw it |
| Unmoved | All the others, flying or roosting |
| Longest chain | The most times that one of its rolls was passed on |
| Put up | Birds that left a reed while it was under way. Each is also among the first three |

Your best is the dive of yours that warned the most birds, and at least one. The earlier wins a tie. A
report that sets a new best for the visit is marked "Best yet". Each size of flock has its own best for
the visit, and a dive is compared only with dives at a flock of the same size. The page goes by the flock
in the sky, which is still the old one while its evening fades out.

Field notes has the evening's latest twenty reports, newest first, and how many there have been. It also
has your best of the evening, your best of the visit and the size that it's for, and how many birds have
seen none of the reported dives. The evening goes on while it's open, and a press on it doesn't dive. In
a window that's taller than it's wide, the report and the notes stay above the roost.

In any window of at least 320 by 260, the notes show whole, or are at least 80 pixels tall and scroll.
Where there's no room for everything, the invitation and then the latest report give way until the notes
close, and your reports are still announced. With larger text than usual, the title and the line under it
give way too in a very small window, and the invitation is left out where it could cover the counts.

When an evening begins, for whatever reason, the report goes, the notes start afresh, and any dive that
hasn't been reported is dropped. Only each size's best of the visit is kept, until the page is
reloaded.

## Limits

- A press while the GPU is away may dive in the evening that follows.
- A second tap is part of a double tap on a size only within half a second and 20 pixels.
- With larger text than usual, the toolbar may not fit a narrow window.
- In a window under about 410 wide, the toolbar can overlap a close-up that's in the corner.
- With the notes closed, the report can run under the invitation or the toolbar in a very small window,
  such as 320 by 260, or with larger text.
- The close-up may hide the falcon.
- Back, over a fragment typed by hand, may leave an older size in the address.

## The rules

The rules in bold are proved, for any flock that the page can start. The proofs trust the browser and
its GPU to run the code as written, and they all have these limits:

- They're about the program's records, such as who rolled when and who sits where. It's only tested
  that the picture and the words on the page show what those records say.
- Anything that depends on where a bird is, or on how it feels, is only tested, since a proof can't
  follow a GPU's floating-point sums.
- They say that a count, a report or a new evening is right when it comes. That it does come is only
  tested, which includes crashing the GPU of a browser that's running in real time.

**A bird begins a roll only while it's flying, and only if it sees the falcon or a neighbor that it
watches began a harder roll one instant earlier. A rested bird that's flying and sees the falcon does
roll.** An instant is the time that a bird takes to react. These are claims of `Flock.step`, in
[flock.stet](site/src/flock.stet).

- [alarm.stet](site/src/alarm.stet) also proves, of each instant, that a rested bird never ignores a
  warning that's strong enough to pass on. That the flock hands it every warning is only tested.
- Who is watched, and who sees the falcon, are only tested. A flying bird watches the seven nearest
  that are flying, nobody watches a sitting bird, and only a dive that's close by is seen.
  [flock.tests](site/src/flock.tests) checks each step of a hunt against a plain model.
- It's only tested that a flock starts calm, that a warning outruns the falcon, and that a roll tires a
  bird and makes it wary.

**Flying and roosting birds always total the number that their evening started with, and so do the page's
two counts of them. Each count that's read from the GPU is right for the moment when it was taken.** The
proof runs from [roost.stet](site/src/roost.stet) to `show_counts` in [readout.stet](site/src/readout.stet).

- It's only tested that the counts are right before an evening's first one is taken, and that none from
  an earlier evening shows. The count of birds in a roll is only tested too.

**When one evening fades into the next, the new one has the size that you chose. Choosing another size
starts that fade and cancels Skip to sunset, and choosing the same one changes nothing.** These
are in [playback.stet](site/src/playback.stet).

- It's only tested that the list and the keys make that choice, and that the address follows it. So are
  the list's mark, its keys and focus, and that it starts no dive.

**The evening on a new GPU has the size that you chose, and leaves no fade to bring on a second. If one was
fading out, it has the sun up and keeps your skip. After any other loss it begins at the opening dusk, and
any skip is dropped. The fade at the end of a night also drops any skip that came before it.** These are
in playback.stet too.

- It's only tested that the page begins that evening when the GPU returns, tells it of the loss and gives
  it the address's `dusk`. So is that a skip hurries the sun, that nothing else does, and that New evening
  cancels one.

**No reed holds more birds than its 16 places, and no two birds share a place. No bird is put where it
didn't ask to be, or pushed off a place that it asks to keep.** These are in
[roost.stet](site/src/roost.stet).

- It's only tested that a bird sits just when it has a place, and comes to rest on that very spot.
- What a bird asks for is only tested, and so is that a free place goes to one of those that ask.

**The bed has places for a full flock.** This is a claim of the type `Flock`.

- That every bird finds one is only tested: in a whole evening with 1,500 birds, and with all 100,000
  in a landing that leaves out neighbors and warnings to save time.
- It's only tested that tired birds follow sooner than they lead, and that a new evening doesn't
  begin by itself until the last bird is down.

**In every report that reaches the page, Saw it, Warned and Unmoved total the starting number, and a dive
that nobody saw warns nobody. No bird is in two of those figures.** The proof runs from
[alarm.stet](site/src/alarm.stet) to `show_report` in readout.stet.

**A copied roll is traced to the same moment as the roll that it copies, when a bird first saw the
falcon. A dive counts a roll just if that moment lies between the dive's recorded start and end.** These
are in alarm.stet and [dive.stet](site/src/dive.stet).

- It's only tested that the recorded start and end are the real ones, and that a dive is followed at
  every step until its last warning has died. So Saw it and Warned are proved to add up with Unmoved,
  but it's only tested that they miss no bird.
- The dives' numbers, whose they are, their order and timing, Longest chain, Put up, and the birds that
  have seen no dive are only tested. Random runs of dives, and two hunts of a real flock, are compared
  with a plain model in which each roll carries its dive's number.
- A test checks that keeping these records changes nothing that the flock or the falcon does.
- It's only tested that a new evening, or a new GPU, drops the dives that have no report yet, and any
  report that's on its way from the GPU just then.

**Field notes holds the latest twenty reports, unchanged and newest first, and counts them all. Starting
it afresh keeps only the visit's bests.**

**A dive becomes a best just when it's yours and warned more birds than the best so far. Each size of
flock has its own best for the visit, which only a better dive at that size can replace. A report is
marked "Best yet" just when it sets that best.** These are in [notes.stet](site/src/notes.stet).

- That a report is of a flock of the right size is checked on every call, before it's compared.
- It's only tested that the page starts the notes afresh with each evening, and never throws them away
  with their bests. So is what it announces, and no real screen reader has been tried.

What's in the picture is only tested, and so is the layout.

- Every roosting place is checked in windows of many shapes. In tall ones it's also checked against the
  close-up and the toolbar, with and without a touch screen, at the browser's usual size of text. So are
  the report and the field notes. The open list is checked on two phones, and the toolbar against the
  close-up in windows from 480 to 1,400 wide.
- That each button shows an icon or words, and that the counts and open notes can be read, is checked in
  hundreds of windows, with text of 12 to 24 pixels. The close-up's place is checked against the captions
  in sixty windows, and its pixels on four small phones. Only one set of fonts has been tried.
- The cloud is checked through a whole evening with 1,500 birds, and all along its route with 1,000.
- Any order of skips, new evenings, choices of size, fades and losses of the GPU is compared with a plain
  model of the rule.

In windows of many shapes, tests check that the falcon comes to the pointer, and that the viewer can't
fly it out of the picture for as long as three seconds. Tests also check that the page draws the sky,
reeds, flock, ripples, falcon, funnel, roost, mist and close-up. Some indexes, sums and `require`
lines are checked at run time, and `stet check -v` lists them. It isn't proved that the page never
panics.

It has only been run on a software GPU, so its frame rate on a real one hasn't been measured.

## The code

It's all in site/src. Start with world.stet and flock.stet for what moves, and picture.stet for what's
drawn. The world takes 30 steps a second, and a full flock has nine instants of warning in each.

Warnings pass only between a bird and its seven, which also steer it and draw it down to land. The
cloud's large shapes also owe a lot to three things that all birds share: a looping route with gusts
(wheeling.stet), a sense of how thick the flock is (crowding.stet), and the funnel's path
(landing.stet). The falcon never catches anything, since no bird may be lost.

The scripts in test/ need Python and Chromium. They do what a test's tab can't, which is to run in real
time, crash the GPU and change the size of text. To run one alone, `stet build` and then give it the site,
as in `SITE=site/tmp/site test/layout.py`.

A roll doesn't carry its dive's number. A warning loses one of its strength with each copy, and each
copy takes an instant, so a roll's age and strength say when its warning set out. dive.stet goes by
that, dive_log.stet follows the dives that are open, and reports.stet shows the results.

The page uses Stet's look, icons, tooltips, shortcuts, menu and data table. The flying keys have handlers
of their own, because a shortcut reports a press and not how long a key is held. The field notes aren't a
dialog, which would block the sky, or a popover, which would close at a dive. A report isn't a toast,
since toasts pile up, take presses and are all announced. The router only reads the address, since its
way of changing one parameter would respell the others and drop the fragment.

    stet prove --thorough
    stet test --thorough --scripts    # can take half an hour, since it draws in software
