// Groups the day's minutes into spells, and adds up the lit and the dark ones.
import ./chains { Chain }
import ./day { Day, Slot }
import ./sun { minutes_per_day }

// `shade` is daytime when no chain works.
pub type State = night | shade | lit(Chain)

// The minutes from `start` up to `end`, which are all in one state.
pub data Spell { start: Size, end: Size, state: State }

pub data Totals { lit: Int, dark: Int }

fn state_of(slot: Slot) -> State {
  claim (result is :lit(_)) == (slot.duty is not none)

  if slot.duty is some(duty) {
    :lit(duty.chain)
  } else if slot.sun is none {
    :night
  } else {
    :shade
  }
}

pub fn Spell.minutes(self) -> Int { @end - @start }

pub fn of_day(day: Day) -> List<Spell> {
  // The spells run from midnight to midnight, with no gap and no overlap.
  claim result.size > 0 and result[0].start == 0 and result[result.size - 1].end == 1440
  claim every i in 1..result.size { result[i].start == result[i - 1].end }

  // Each spell is true of every minute in it.
  claim every spell in result {
    spell.start < spell.end <= 1440
      and every minute in spell.start..spell.end { state_of(day[minute]) == spell.state }
  }

  var spells = List<Spell>(), start: Size = 0
  while start < minutes_per_day {
    state = state_of(day[start])
    var end: Size = start + 1
    while end < minutes_per_day and state_of(day[end]) == state { end += 1 }
    spells.push(Spell { start, end, state })
    start = end
  }

  spells
}

pub fn totals(day: Day) -> Totals {
  claim result.lit + result.dark == 1440
  claim result.lit == day.count(slot => slot.duty is not none)

  var lit = 0, dark = 0
  for minute, slot in day {
    invariant lit + dark == minute

    if slot.duty is none { dark += 1 } else { lit += 1 }
  }

  Totals { lit, dark }
}
