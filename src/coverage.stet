// How soon each square of the map could be reached, if it called now.
import ./calls { CallKind }
import ./clock { Seconds }
import ./county { County }
import ./engine { suits }
import ./land { Place }
import ./response { Target, Verdict }
import ./roads { Drives }

// `seconds` is for the engines as they are, and `best_case` for all of them idle at home. Each is
// none if there would be no engine to send.
pub data Reach { seconds: Seconds?, best_case: Seconds? }

data Start { turnout: Seconds, drives: Drives }
pub type Coverage { free: List<Start>, at_home: List<Start> }

pub fn Reach.verdict(self, target: Target) -> Verdict {
  response.judge(@seconds, @best_case, target)
}

pub fn Coverage.new(running: County, kind: CallKind) -> Coverage {
  (fleet, now) = (running.fleet, running.now)
  var free = List<Start>(), at_home = List<Start>()
  for engine in fleet.engines {
    if not suits(engine.kind, kind) { continue }
    home = fleet.station(engine.home)
    at_home.push(Start { turnout: home.turnout(now), drives: running.roads.drives_to(home.place) })
    if engine.is_free() {
      drives = running.roads.drives_to(fleet.place_of(engine, now))
      free.push(Start { turnout: fleet.turnout_of(engine, now), drives })
    }
  }

  Coverage { free, at_home }
}

fn soonest(starts: [Start], place: Place) -> Seconds? {
  starts.map(start => Seconds(start.turnout + start.drives.seconds_from(place))).min()
}

pub fn Coverage.at(self, place: Place) -> Reach {
  Reach { seconds: soonest(@free, place), best_case: soonest(@at_home, place) }
}
