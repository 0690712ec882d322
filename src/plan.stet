// All that the planner decides about a county, and none of what's going on in it.
import ./calls { CallKind }
import ./engine { Engine, EngineKind, suits }
import ./fleet { Fleet }
import ./land { Land }
import ./response { Target }
import ./station { Station }

pub type Plan { pub readonly map: Land, pub readonly fleet: Fleet, pub readonly target: Target }
  claim every engine in @fleet.engines { engine.post == engine.home and engine.duty is :parked }

// The engines are put at rest, so that two plans are equal whatever their engines were doing.
pub fn Plan.new(map: Land, fleet: Fleet, target: Target) -> Plan {
  Plan { map, fleet: fleet.at_rest(), target }
}

// Whether the other plan lacks this station, or gives it another site, settings or engines.
pub fn Plan.differs_at(self, letter: Char, other: Plan) -> Bool {
  @fleet.stations.get(letter) != other.fleet.stations.get(letter)
    or @fleet.engines_of(letter) != other.fleet.engines_of(letter)
}

pub fn Plan.letters_not_in(self, other: Plan) -> List<Char> {
  @fleet.letters().filter(letter => not other.fleet.stations.has(letter))
}

pub fn Plan.count_ground_differences(self, other: Plan) -> Size {
  land.places.count(place => @map.square(place).ground != other.map.square(place).ground)
}

pub fn Plan.count_mark_differences(self, other: Plan) -> Size {
  land.places.count(place => @map.square(place).zone != other.map.square(place).zone)
}

pub fn Plan.unsuited_kinds(self) -> List<CallKind> {
  // They're just those that would wait even with every engine idle.
  claim every kind in CallKind.all { result.has(kind) == not @fleet.can_answer(kind) }

  CallKind.all.filter(kind => not @fleet.engines.any(engine => suits(engine.kind, kind)))
}

// A plan as it's saved.
pub data SavedEngine { number: Int, kind: EngineKind, home: Char }

pub data SavedPlan {
  map: Land,
  stations: Map<Char, Station>,
  engines: List<SavedEngine>,
  target: Target = 10,  // Older files have none, and were all judged by 10 minutes.
}

pub Plan is StandIn {
  fn stand_in(self) -> SavedPlan {
    engines = @fleet.engines.map(each => SavedEngine {
      number: each.number,
      kind: each.kind,
      home: each.home,
    })

    SavedPlan { map: @map, stations: @fleet.stations, engines, target: @target }
  }

  fn from_stand_in(take saved: SavedPlan) -> Plan? {
    engines = saved.engines.map(each => Engine(each.number, each.kind, each.home))
    Plan(saved.map, try Fleet.of(saved.stations, engines), saved.target)
  }
}
