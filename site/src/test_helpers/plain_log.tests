// The plain model that dives and their reports are compared with.
import ../dive { Figures }
import ../dive_log { Pending }
import ../neighbors { Nearest }

// A roll that carries its dive's number with it, and how many times it has been passed on.
data PlainRoll { began_at: Int, dive: Int, chain: Int }

data PlainDive {
  is_mine: Bool = false,
  saw_it: Set<Int> = Set(),
  rolled: Set<Int> = Set(),
  put_up: Set<Int> = Set(),
  longest_chain: Int = 0,
}

// A slow model of an evening's dives. It works out every roll for itself, and never closes a dive.
pub type PlainLog {
  instants: Int,
  now: Int = 0,
  was_diving: Bool = false,
  were_sitting: List<Bool>,
  rolls: List<PlainRoll>,
  dives: List<PlainDive> = [],
}

pub fn PlainLog.new(size: Size, instants: Int) -> PlainLog {
  PlainLog {
    instants,
    were_sitting: List.filled(size, false),
    rolls: List.filled(size, PlainRoll { began_at: -1000, dive: 0, chain: 0 }),
  }
}

pub fn PlainLog.step(
  edit self,
  is_diving: Bool,
  is_pressed: Bool,
  watched: [Nearest],
  sightings: [Bool],
  perches: [u32?],
) {
  if is_diving and not @was_diving { @dives.push(PlainDive {}) }
  if is_diving {
    edit current = @dives[@dives.size - 1]
    if is_pressed { current.is_mine = true }
    for bird, perch in perches {
      if sightings[bird] { _ = current.saw_it.add(bird) }
      if @were_sitting[bird] and perch is none { _ = current.put_up.add(bird) }
    }
  }

  (@was_diving, @were_sitting) = (is_diving, perches.map(perch => perch is not none))
  for _ in 0..@instants {
    @now += 1
    @rolls = List.filled_by(@rolls.size, bird => @next_roll(bird, watched[bird], sightings[bird]))
    for bird, roll in @rolls {
      if roll.began_at < @now { continue }
      edit owner = @dives[roll.dive - 1]
      _ = owner.rolled.add(bird)
      owner.longest_chain = max(owner.longest_chain, roll.chain)
    }
  }
}

// A bird copies the freshest warning, which is the one that has been passed on least.
fn PlainLog.next_roll(self, bird: Int, watched: Nearest, sees_falcon: Bool) -> PlainRoll {
  own = @rolls[bird]
  if @now - own.began_at <= @instants * 10 { return own }
  if sees_falcon {
    return PlainRoll { began_at: @now, dive: @dives.size, chain: 0 }
  }

  copied = watched
      .filter(other => other < @rolls.size)
      .map(other => @rolls[other])
      .filter(roll => roll.began_at == @now - 1 and roll.chain + 1 < @instants * 40)
      .min_by(roll => roll.chain)
    else return own
  PlainRoll { began_at: @now, dive: copied.dive, chain: copied.chain + 1 }
}

pub fn PlainLog.expect_reports(self, reports: [Pending]) {
  expect reports.size == @dives.size
  birds = List.filled_by(@rolls.size, bird => bird)
  for k, plain in @dives {
    expect (reports[k].number, reports[k].is_mine) == (k + 1, plain.is_mine)
    expect reports[k].figures.get() == Figures {
      saw_it: u32(plain.saw_it.size),
      warned: u32(birds.count(bird => plain.rolled.has(bird) and not plain.saw_it.has(bird))),
      unmoved: u32(birds.count(bird => not plain.rolled.has(bird) and not plain.saw_it.has(bird))),
      longest_chain: u32(plain.longest_chain),
      put_up: u32(plain.put_up.size),
    }

    expect reports[k].unaware.get()
      == birds.count(bird => not @dives[..k + 1].any(earlier => earlier.saw_it.has(bird)))
  }
}
