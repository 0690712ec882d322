// All that the planner decides about a county, and none of what's going on in it.
import ./fleet { Fleet }
import ./land { Land }

pub type Plan { pub readonly map: Land, pub readonly fleet: Fleet }

// The engines are put at rest, so that two plans are equal whatever their engines were doing.
pub fn Plan.new(map: Land, fleet: Fleet) -> Plan { Plan { map, fleet: fleet.at_rest() } }
