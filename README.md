# Starlings Before the Roost

This is a web page on which you play a falcon. A hundred thousand starlings wheel over a reed bed at
sunset, each watching its seven nearest neighbors. Birds that see you dive roll sideways and show more
wing, their neighbors copy them, and dark ripples run through the cloud ahead of you. The aim is to warn
as many birds as you can without their seeing you.

## Running it

You need Stet, node 22.15 or later, and a browser that has WebGPU. Run this in the project's folder, and
it serves the page until you stop it:

    stet run

1. Open <http://127.0.0.1:8080/?birds=2000>, which asks for a small flock.
2. Point at the flock, and the falcon flies toward it.
3. Press for half a second to dive, and let go.
4. Within three seconds a report appears beside the counts. It's headed "Dive 1 yours", or has a later
   number if the falcon has already dived by itself.

This command makes such a dive in a test's tab, which needs Chromium:

    stet eval site/src/app.stet --for 2m <<'END'
    tab = open_marsh("/?birds=2000", for_words); dive_into_flock(tab); wait(3s); announced(tab)
    END

It prints the report. Here 340 birds saw the falcon, and all the others learned of it from a neighbor.
Another GPU's figures may differ a little.

    "Your dive 1: Saw it 340, Warned 1,660, Unmoved 0, Longest chain 51, Put up 0. Best yet."

## What is proved

These rules are proved for any flock that the page can start. The proofs are about the program's records,
such as who rolled when and who sits where, and they trust the browser and its GPU to run the code as
written.

1. **Rolls.** A bird begins a roll only while it's flying, and only if it sees the falcon or a neighbor
   that it watches began a harder roll one instant earlier. An instant is the time that a bird takes to
   react. A rested bird that's flying and sees the falcon does roll, and no rested bird ignores a warning
   that it's handed, if that's strong enough to pass on. (flock.stet, alarm.stet)
2. **Counts.** Flying and roosting birds always total the number that their evening started with, and so
   do the page's two counts of them. Each that's read from the GPU is right for the moment when it was
   taken. (roost.stet to readout.stet)
3. **Reeds.** The bed has places for a full flock. No reed holds more birds than its 16 places, and no two
   birds share a place. No bird is put where it didn't ask to be, or pushed off a place that it asks to
   keep. (flock.stet, roost.stet)
4. **Reports.** In every report that reaches the page, Saw it, Warned and Unmoved total the starting
   number, no bird is in two of them, and a dive that nobody saw warns nobody. A copied roll is traced to
   the same moment as the roll that it copies, when a bird first saw the falcon. A dive counts a roll just
   if that moment lies between its recorded start and end, even if a later dive has begun. (alarm.stet to
   readout.stet)
5. **Field notes.** They hold the latest twenty reports, unchanged and newest first, and count them all.
   Starting them afresh keeps only the visit's bests. (notes.stet)
6. **Bests.** A dive becomes a best just when it's yours, warned at least one bird, and warned more than
   the best so far, so the earlier wins a tie. Each size of flock has its own best for the visit, which
   only a better dive at that size can replace. A report is marked "Best yet" just when it sets that best.
   (notes.stet)
7. **New evenings.** Every evening begins with the size that you chose last. Choosing another size starts
   the fade to a new one, and choosing the same size changes nothing. That fade, and the one at the end of
   a night, drop any skip to sunset that came before them. (schedule.stet, playback.stet)
8. **A lost GPU.** The evening on a new GPU leaves no fade to bring on a second. If the old one was fading
   out, or you asked for another meanwhile, the new one has the sun up and keeps any skip that you asked
   for it. After any other loss it begins at the opening dusk, with no skip. (schedule.stet, playback.stet)

That a report is of a flock of the right size is checked on every call, before it's compared with a best.
So are some indexes, sums and `require` lines, which `stet check -v` lists. It isn't proved that the page
never panics.

## What is only tested

Every other rule in this file is only tested. So are these, which the proofs stop short of:

- **The page's part.** The picture and the words show what the records say. Counts, reports and new
  evenings do come, even after a real crash of the GPU. The page tells the proved code of your choices, of
  a lost GPU and of the address's `dusk`. It starts the notes afresh with each evening, and keeps the bests.
- **Where a bird is, and how it feels,** since a proof can't follow a GPU's floating-point sums. A flying
  bird watches the seven nearest that are flying, and nobody watches a sitting bird. Only a dive that's
  close by is seen. A flock starts calm, a warning outruns the falcon, and a roll tires a bird and makes
  it wary. Each step of a hunt is compared with a plain model, in which a bird is handed every warning.
- **Landing.** Tired birds follow sooner than they lead. The tests check which place a bird asks for, and
  that a free place goes to one of those that ask. A bird sits just when it has a place, and comes to rest
  on that very spot. Every bird finds one, which is tried in a whole evening with 1,500, and with all
  100,000 in a landing that leaves out neighbors and warnings to save time.
- **The rest of the counts.** They're right before an evening's first is taken, and none from an earlier
  evening shows. The count of birds in a roll is right.
- **The rest of a report.** A dive's recorded start and end are the real ones, and it's followed until its
  last warning has died, so Saw it and Warned miss no bird. Random runs of dives, and two hunts of a real
  flock, are compared with a plain model for that, and for the other figures, the dives' numbers, whose
  they are and their order. Keeping these records changes nothing that the flock or the falcon does.
- **Skips.** A skip hurries the sun, and nothing else does. Any order of skips, new evenings, choices of
  size, fades and losses of the GPU is compared with a plain model.
- **The layout.** It's checked in windows of many shapes, with and without a touch screen. Only the
  buttons, the counts and open notes are also checked with text of 12 to 24 pixels. The cloud is followed
  through a whole evening with 1,500 birds, and all along its route with 1,000.

## The page's rules

| To | Use |
|-|-|
| Fly anywhere in the picture | The pointer or the arrow keys |
| Dive | A press, or Space unless you've tabbed to a button. Hold it to keep diving |
| Show or hide a close-up of one starling and its seven | Binoculars, or B |
| Watch a warning spread | Slow motion, or S. The page starts slow if the device asks for reduced motion |
| Go straight to the landing | Skip to sunset, or T |
| Start again | New evening, or N |
| Open or close the evening's reports | Field notes, or F. Escape closes them too |
| Have 2,000, 10,000, 30,000 or 100,000 birds | Flock size, or the keys 1 to 4 |

An address can ask for any number of birds, as in `/?birds=20000`, in plain digits, and gets the nearest
size from 1,000 to 100,000. `/?dusk=0.6` sets the opening dusk, which runs from 0 with the sun up to 1 at
nightfall.

### An evening

Birds roll only at a falcon that's diving. One that's cruising just makes them swerve, or leave their
reeds. Left alone, the falcon hunts by itself until sunset. You can't fly it out of the picture for as
long as three seconds, and it never catches anything.

As the birds tire, the boldest dip toward the reeds and think again. After a minute and a half or so some
go through with it, and the rest pour after them in a funnel. You can break up the funnel, or skim the
reeds to put up the birds that have settled, until it's too dark to hunt. Another evening then begins by
itself, but not until the last bird is down.

Skip to sunset hurries one evening. While an evening is fading out, at your asking or at the end of the
night, it hurries the one that follows. At any other time after sunset it does nothing. New evening
cancels any skip that came before it.

If the browser takes its GPU away, exactly one evening begins on its return, as rule 8 says, and the
counts follow that evening. While a lost GPU is away, Skip to sunset counts only for a new evening that's
on its way. Before the page's first GPU, it hurries the opening evening.

### The size of the flock

Flock size opens a list of the four sizes, and marks the one that's chosen. At first that's the size that
the page opened with, so none may be marked. Choosing any size closes the list. So does Escape, which
closes Field notes along with it. Nothing that you do in the list starts a dive, not even a double click.
The keys 1 to 4 work whether or not it's open. While it's open the other keys are the list's, and a press
outside it only closes it.

The address has your choice at once, as `birds=2000`. The rest of it stays as it was, and Back gains no
step.

### Dives and field notes

A dive lasts from when the falcon starts diving until it stops, which is 1.2 seconds after you let go. A
press before then is part of the same dive. Each evening numbers its dives from 1, the falcon's own
included, and a dive is yours if you pressed at any time during it.

Every dive gets a report, once its last warning has had time to fade. That's 1⅓ seconds after its end, at
normal speed. Reports come in order and never change. The latest stays beside the counts, where it doesn't
block a press, and a screen reader announces only yours. A bird counts once in a figure.

| Figure | What it counts |
|-|-|
| Saw it | Birds that saw the dive while flying, even if they were too busy to roll |
| Warned | Birds that rolled for it, and never saw it |
| Unmoved | All the others, flying or roosting |
| Longest chain | The most times that one of its rolls was passed on |
| Put up | Birds that left a reed while it was under way. Each is also among the first three |

The page shows the aim until you have a best for the size of the flock in the sky. The bests go by that
flock too, which is still the old one while its evening fades out.

Besides their reports, the field notes show your best of the evening, your best of the visit and the size
that it's for, and how many birds have seen none of the reported dives. The evening goes on while they're
open, and a press on them doesn't dive.

When an evening begins, for whatever reason, the report goes and the notes start afresh. Any dive that
hasn't been reported is dropped, even if its report is on its way from the GPU. The visit's bests last
until the page is reloaded.

### Where things lie

- A window of any shape shows every place where a bird can roost, and at least 95% of the flock while the
  falcon is left alone. The reeds that run on past its edges are only scenery.
- In a window that's taller than it's wide, the report and the notes stay above the roost. In one that's
  at least 320 wide and half again as tall, so does the close-up, and the toolbar lies below the roost, on
  nearer reeds.
- Where the close-up is in the corner beside the toolbar, the buttons drop their icons, or else their
  words, to keep clear of it, but never both.
- The close-up moves down or shrinks to keep clear of the title, the line under it and the counts.
- In any window of at least 320 by 260, the notes show whole, or are at least 80 pixels tall and scroll.
  Where there's no room for everything, the invitation and then the latest report give way until the
  notes close, and your reports are still announced.
- With larger text in a very small window, the title and its line give way to open notes. With larger
  text, the invitation is also left out wherever it could cover the counts.

## Limits

- In a window under about 410 wide, the toolbar can overlap a close-up that's in the corner.
- With the notes closed, the report can run under the invitation or the toolbar in a very small window,
  such as 320 by 260, or with larger text.
- With larger text than usual, the toolbar may not fit a narrow window.
- The close-up may hide the falcon.
- A press while the GPU is away may dive in the evening that follows.
- A second tap is part of a double tap on a size only within half a second and 20 pixels.
- Back, over a fragment typed by hand, may leave an older size in the address.
- The page has only been run on a software GPU, so its frame rate on a real one hasn't been measured. No
  real screen reader has been tried, and only one set of fonts.

## The code

It's in site/src. The world takes 30 steps a second, and a full flock has nine instants of warning in each.

| For | Start with |
|-|-|
| The page, its input and its frames | app.stet, and readout.stet for what it shows of an evening |
| What moves | world.stet and flock.stet |
| Skips and new evenings | schedule.stet, which playback.stet carries out |
| Reports | dive.stet, dive_log.stet and reports.stet |
| What's drawn | picture.stet |
| The layout | site/style.css, which first names the kinds of window, with Tailwind's `@custom-variant` |
| Tests of the page | app.tests and page_tests, with what they share in test_helpers |

Warnings pass only between a bird and its seven, which also steer it and draw it down to land. The cloud's
large shapes also owe a lot to three things that all birds share: a looping route with gusts
(wheeling.stet), a sense of how thick the flock is (crowding.stet), and the funnel's path (landing.stet).

A roll doesn't carry its dive's number. A warning loses one of its strength with each copy, and each copy
takes an instant, so a roll's age and strength say when its warning set out.

The page uses Stet's look, icons, tooltips, shortcuts, menu and data table. The flying keys have handlers
of their own, because a shortcut reports a press and not how long a key is held. The field notes aren't a
dialog, which would block the sky, or a popover, which would close at a dive. A report isn't a toast,
since toasts pile up, take presses and are all announced. The router only reads the address, since its way
of changing one parameter would respell the others and drop the fragment.

A change has to pass these two commands. The second can take half an hour, since it draws in software.

    stet prove --thorough
    stet test --thorough --scripts

The scripts in test/ need Python and Chromium. They do what a test's tab can't, which is to run in real
time, crash the GPU and change the size of text. To run one alone, `stet build` and then give it the site,
as in `SITE=site/tmp/site test/layout.py`.
