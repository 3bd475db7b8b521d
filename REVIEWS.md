# Reviews

Of the six bugs below, only the third is still open. README.md has the answers to the questions for the owner.

## 2027-01-08, at b4c26f3

Three bugs. None is in the flock, the roost, the reports or the choice of size.

### 1. After the GPU is lost, the counts can freeze and the night never ends

**Input.** Open `/?birds=1000&dusk=1` in Chromium, running in real time. While the birds are landing,
crash its GPU process, with the DevTools command `Browser.crashGpuProcess`. Let the GPU come back.

**Right answer.** README.md says that the evening starts again. So the counts go back to 1,000 flying and
follow the birds down, and then another evening begins.

**What it did.** The page went on running, but the counts stayed at 918 flying and 82 roosting, from
before the crash. Four minutes later it still said "Another evening is on its way", and none had come.
N began a new evening, but that too had the old counts and "It's too dark to hunt". Choosing another
size of flock set it right. The page showed no error.

It depends on the moment. It happened at two of three crashes on the software GPU, the other time at
`/?birds=1000&dusk=0.9`, where the counts stuck at 9 and 991. How often it would on a real GPU is unknown.
A test's `tab.lose_gpu` didn't show it, at any of four moments.

### 2. On a small phone held sideways, Field notes can't be read

**Input.** Open `/?birds=1000` in a window of 640 by 280 with a touch screen, which is about what a 640
by 360 phone leaves below its browser's bars. Wait seven seconds for the falcon's first report, without
touching the sky, and have Field notes open.

**Right answer.** The notes can be read, if need be by scrolling. They can at 667 by 300, where they're
133 pixels tall.

**What it did.** They're a strip 18 pixels tall, which shows the top half of their title and nothing
else. It's the same at 568 by 260, and they're 29 pixels tall at 360 by 350. At 640 by 280 they grew to
73 pixels once I had dived and set a best.

### 3. In a narrow window that isn't tall, the toolbar covers part of the close-up

**Input.** Open the page at 360 by 480, or at 320 by 440, with or without a touch screen.

**Right answer.** README.md says that where the close-up is in the corner, the toolbar keeps clear of it.

**What it did.** With a touch screen it runs 20 pixels into the close-up at 360 by 480, and 47 at 320 by
440. Without one, it's 4 and 31. Windows that were 412 wide or more were clear.

### For the owner to decide

- **Should a lost GPU go back to the address's `dusk`?** At `/?birds=1000&dusk=0.9`, I pressed N for an
  evening with the sun up. After a loss of the GPU, it started again at 0.9, and the birds began to land.
- **Should a press count while the GPU is away?** A click on the sky then became a dive two seconds
  later, in the next evening, and was marked "Best yet".
- **Should a loose double tap on a size dive?** Two taps on the marked size, 150 ms and 25 pixels apart,
  made a dive of mine. At 5 pixels apart they didn't.

### What else I tried, and found right

- **The list:** closing it by Escape, a size's key, its button and a size, and then pressing Space. Opening
  it with Space or an arrow held, holding Enter or Space in it, and the page's other keys while it's open.
  It fitted twelve windows from 320 by 240 to 568 by 260, with and without a touch screen.
- **Other input:** letting go of a dive over the toolbar or the notes, the keys after a focused button is
  disabled, and 40 random steps.
- **The address:** `birds` repeated, escaped, negative and padded with zeros, a bad escape, a fragment
  that has `?birds=` in it, and a `dusk` of `nan`, `1e400` and -1. Each kept my choice through a reload.
- **A test's loss of the GPU** with the list open, during a fade, and with a size chosen while it was away.
- **The proved rules,** on the CPU: random dives at a landing of 1,235, 2,000, 10,000 and 30,000 birds. The
  counts always added up, no place was shared, and every report matched the tests' plain model.
- **Whole evenings,** on the CPU: 24 with 2,000 birds, three with 10,000, and a hurried one each with
  30,000 and 100,000. Every bird landed, and at least 95% stayed inside the tightest shape of window.

I had no real GPU, phone or screen reader.

## 2027-01-08, at f135b62

A second review of the same code, which looked where the first didn't. It found three more bugs, and
none is in the flock, the roost or the reports. The three above are still open.

### 4. In windows 737 to 768 wide, all six buttons can be blank

**Input.** Open `/?birds=1000` in a window of 740 by 360 or 750 by 342, as on a phone held sideways, or
of 744 by 1133, as on a small tablet held upright.

**Right answer.** Each button shows its icon, its words or both. README.md says that the buttons "drop
their icons, or else their words".

**What it did.** They had neither. The toolbar was a dark strip of six empty buttons, each 14 pixels wide.
They still take a press, but nobody could tell Flock size from New evening, and a phone has no keys to use
instead. A test's tab shows it too: at 740 by 360 every button's text is "", and no icon is visible.

It happened from 737 to 768 wide at heights of 280, 360, 400 and 1,133, and at some of those widths at
450 to 520 and 1,060. It didn't at 736 or 769 wide, or at heights of 600, 800 and 1,024. A touch screen
isn't needed. With the browser's text at 20 pixels, it happened at 940 by 450.

### 5. One Skip to sunset hurries a second evening, if the GPU is lost

**Input.** Open `/?birds=1000` and press T. Twenty seconds later, long after the skip has reached sunset,
take the GPU away with `tab.lose_gpu(missing_for: 1s)`. Press nothing more.

**Right answer.** The evening that then begins runs at its usual pace, and takes 99 seconds to reach
sunset. README.md says that "Skip to sunset hurries one evening", and it counts the evening on a new GPU
as another one, with fresh notes and dives numbered from 1.

**What it did.** That evening was hurried too. Seven and a half seconds after the loss it was at sunset,
and Skip to sunset was disabled. With the same steps and no T, the button was still enabled.

### 6. On a small upright phone, a count is printed over the close-up

**Input.** Open `/?birds=2000` at 320 by 520 with a touch screen, and wait for the falcon's first report.

**Right answer.** The counts can be read, and stand clear of the close-up, as they do at 360 by 640.

**What it did.** "In a roll" and its number lay on the close-up, in cream on pale orange among its birds,
and could hardly be read. At 320 by 568 only the label did. At 375 by 553 and 360 by 560, the close-up's
rim ran through the label.

### For the owner to decide

- **Should the buttons fit a phone whose browser has larger text?** README.md checks only the usual size.
  With text of 24 pixels and a touch screen, Flock size runs from 333 to 391 pixels across. So it's half
  outside a window 360 wide, and wholly outside one 320 wide, where a touch can't reach it.
- **May the close-up hide the falcon?** At 375 by 553 and 360 by 560, the falcon was behind it just after
  its first report, with nothing to show where it was.
- **Should Back be able to undo my choice in the address alone?** I went from `/?birds=1000` to
  `/?birds=1000#a`, pressed 1, and went Back. The address had `birds=1000` with 2,000 in the sky, and
  pressing 1 again didn't mend it. The page has no links, so it takes a fragment that's typed by hand.

### What else I tried, and found right

- **The list, in real time:** a tap, a right click and a long press outside it, a press on another button
  while it's open, a drag from it to the sky, Tab, and opening it while the mouse holds a dive.
- **The keys:** digits with Shift, Ctrl, Alt or Meta, the number pad, a capital F, and closing the notes
  while their table has the focus.
- **Reports on their way from the GPU,** which README.md calls neither proved nor tested. I held back the
  GPU's answers through three dives, and then pressed N, or chose a size. None reached the new evening.
- **The proved totals, on the software GPU:** a dive at a landing of 1,023, 1,025, 1,235 and 4,097 birds,
  and two dives with 100,000. The counts and the reports added up. Five-digit figures fit 320 pixels.
- **A full flock, on the CPU:** left alone, it began to land after 100 seconds and was down by 140, with no
  bird outside the picture at any check. Hunted over the reeds until dark, it all landed too.
- **A warning's speed,** at eight times of the evening with six sizes from 1,000 to 30,000. It always
  outran the falcon, and by about half again at the least.
- **A long visit:** memory stayed level through a whole evening and into the next. The page also came
  through 24 new evenings in a row, 80 resizes, a window of 1 by 1, and leaving it and coming Back.

I had no real GPU, phone or screen reader.
