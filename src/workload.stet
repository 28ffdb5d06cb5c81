// What the residents do, which is either made up or played from a history.
import random { Rng }
import ./city { City }
import ./history { History }
import ./percent { Percent }
import ./residents { Residents }

pub type Workload = made_up(Residents) | recorded(History)

// A stretch of the office's time.
pub data Period {
  start: Moment,
  end: Moment,       // A history's events are played up to this.
  visits: Size,      // Made-up residents visit this many times,
  spread: Duration,  // evenly over this long from the start.
} where spread >= 0s

// If there's a history, it takes the place of made-up residents.
pub fn Workload.new(take history: History?, take rng: Rng, withdrawn: Percent) -> Workload {
  match take history {
    some(recorded) => :recorded(recorded)
    none => :made_up(Residents(rng, withdrawn))
  }
}

pub fn Workload.play(edit self, edit city: City, period: Period) {
  claim @has_reached(period.end)
  claim every since: Moment {
    if since <= period.start and (old self).has_reached(since) {
      @has_reached(since) and city.follows(old city, since)
    }
  }

  match edit self {
    :recorded(history) => history.play_until(edit city, period.end)
    :made_up(residents) => for visit in 0..period.visits {
      residents.visit(edit city, period.start + period.spread / period.visits * visit)
    }
  }
}

// Whether no event from before `time` is still to be played.
pub spec fn Workload.has_reached(self, time: Moment) -> Bool {
  if self is :recorded(history) { history.has_reached(time) } else { true }
}
