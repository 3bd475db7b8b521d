# Starlings Before the Roost

A hundred thousand starlings wheel over a reed bed at sunset, each watching its seven nearest
neighbors. You are the falcon. Birds that see you dive roll sideways and show more wing, their
neighbors copy them, and dark ripples run through the cloud ahead of you.

As the birds tire, the boldest dip toward the reeds and think again. After a minute and a half or so
some go through with it, and the rest pour after them in a funnel. You can break up the funnel, or
skim the reeds to put up the birds that have settled, until it's too dark to hunt. Then another
evening begins.

    stet run    # serves it at http://127.0.0.1:8080, for a browser that has WebGPU

| To | Use |
|-|-|
| Fly | The pointer or the arrow keys. Left alone, the falcon hunts by itself |
| Dive | A press or Space. Hold it to keep diving |
| Show or hide a close-up of one starling and its seven | Binoculars, or B |
| Watch a warning spread | Slow motion, or S |
| Go straight to the landing | Skip to sunset, or T |
| Start again | New evening, or N |

A slow device can ask for fewer birds with `/?birds=20000`, and `/?dusk=0.6` opens later in the
evening, on a scale from 0 to 1. If the device asks for reduced motion, the page starts slow.

## The rules

These are proved of the loops that run on the GPU, for a flock of any size. The proofs trust the
browser and its GPU to run those loops as written.

- **A bird rolls only if it sees the falcon, or a neighbor that it watches began a roll in the
  instant before.** It never begins in the same instant as the neighbor that it copies, and its roll
  is weaker than that one. A rested bird never ignores the falcon, or a warning that's strong enough
  to pass on. These are in [alarm.stet](site/src/alarm.stet).
- **Flying and roosting birds always total the starting number.**
- **No reed holds more birds than its 16 places,** and no two birds share a place. No bird is put
  where it didn't ask to be, or pushed off a place that it wants to keep. These and the total are in
  [roost.stet](site/src/roost.stet).

These are only tested, mostly on smaller flocks:

- The birds that each one watches are its seven nearest, and only a dive that's close by counts as
  seeing the falcon.
- A warning outruns the falcon.
- A free place goes to one of the birds that ask for it. Tired birds follow sooner than they lead,
  and in the end every bird lands, on the reed that the roost has for it.
- The page shows the right counts, and draws the sky, reeds, flock, ripples, falcon, funnel, roost,
  mist and close-up.

It has only been run on a software GPU, so its frame rate on a real one hasn't been measured.

## The code

It's all in site/src. Start with world.stet and flock.stet for what moves, and picture.stet for what's
drawn. The world takes 30 steps a second, and a full flock has nine instants of warning in each.

A bird's seven neighbors pass it every warning, steer it, and draw it down to land. The cloud's large
shapes also owe a lot to three things that all birds share: a looping route with gusts
(wheeling.stet), a sense of how thick the flock is (crowding.stet), and the funnel's path
(landing.stet). The falcon never catches anything, since no bird may be lost.

The page uses Stet's look, icons, tooltips and shortcuts. The flying keys have handlers of their own,
because a shortcut reports a press and not how long a key is held.

    stet prove --thorough
    stet test --thorough --scripts    # takes some minutes, since it draws in software
