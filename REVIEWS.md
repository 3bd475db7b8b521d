# Reviews

## 2027-01-08, at b4c26f3

Three bugs. None is in the flock, the roost, the reports or the choice of size.

### 1. After the GPU is lost, the counts can freeze and the night never ends

**Input.** Open `/?birds=1000&dusk=1` in Chromium, running in real time. While the birds are landing,
crash its GPU process, with the DevTools command `Browser.crashGpuProcess`. Let the GPU come back.

**Right answer.** README.md says that the evening starts again. So the counts go back to 1,000 flying and
follow the birds down, and then another evening begins.

**What it did.** The page went on running, but the counts stayed at 918 flying and 82 roosting, from
before the crash. Four minutes later it still said "Another evening is on its way", and none had come.
N began a new evening, but that too had the old counts and "It's too dark to hunt". Choosing another
size of flock set it right. The page showed no error.

It depends on the moment. It happened at two of three crashes on the software GPU, the other time at
`/?birds=1000&dusk=0.9`, where the counts stuck at 9 and 991. How often it would on a real GPU is unknown.
A test's `tab.lose_gpu` didn't show it, at any of four moments.

### 2. On a small phone held sideways, Field notes can't be read

**Input.** Open `/?birds=1000` in a window of 640 by 280 with a touch screen, which is about what a 640
by 360 phone leaves below its browser's bars. Wait seven seconds for the falcon's first report, without
touching the sky, and have Field notes open.

**Right answer.** The notes can be read, if need be by scrolling. They can at 667 by 300, where they're
133 pixels tall.

**What it did.** They're a strip 18 pixels tall, which shows the top half of their title and nothing
else. It's the same at 568 by 260, and they're 29 pixels tall at 360 by 350. At 640 by 280 they grew to
73 pixels once I had dived and set a best.

### 3. In a narrow window that isn't tall, the toolbar covers part of the close-up

**Input.** Open the page at 360 by 480, or at 320 by 440, with or without a touch screen.

**Right answer.** README.md says that where the close-up is in the corner, the toolbar keeps clear of it.

**What it did.** With a touch screen it runs 20 pixels into the close-up at 360 by 480, and 47 at 320 by
440. Without one, it's 4 and 31. Windows that were 412 wide or more were clear.

### For the owner to decide

- **Should a lost GPU go back to the address's `dusk`?** At `/?birds=1000&dusk=0.9`, I pressed N for an
  evening with the sun up. After a loss of the GPU, it started again at 0.9, and the birds began to land.
- **Should a press count while the GPU is away?** A click on the sky then became a dive two seconds
  later, in the next evening, and was marked "Best yet".
- **Should a loose double tap on a size dive?** Two taps on the marked size, 150 ms and 25 pixels apart,
  made a dive of mine. At 5 pixels apart they didn't.

### What else I tried, and found right

- **The list:** closing it by Escape, a size's key, its button and a size, and then pressing Space. Opening
  it with Space or an arrow held, holding Enter or Space in it, and the page's other keys while it's open.
  It fitted twelve windows from 320 by 240 to 568 by 260, with and without a touch screen.
- **Other input:** letting go of a dive over the toolbar or the notes, the keys after a focused button is
  disabled, and 40 random steps.
- **The address:** `birds` repeated, escaped, negative and padded with zeros, a bad escape, a fragment
  that has `?birds=` in it, and a `dusk` of `nan`, `1e400` and -1. Each kept my choice through a reload.
- **A test's loss of the GPU** with the list open, during a fade, and with a size chosen while it was away.
- **The proved rules,** on the CPU: random dives at a landing of 1,235, 2,000, 10,000 and 30,000 birds. The
  counts always added up, no place was shared, and every report matched the tests' plain model.
- **Whole evenings,** on the CPU: 24 with 2,000 birds, three with 10,000, and a hurried one each with
  30,000 and 100,000. Every bird landed, and at least 95% stayed inside the tightest shape of window.

I had no real GPU, phone or screen reader.
