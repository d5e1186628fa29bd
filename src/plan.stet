// All that the librarian has entered. Everything else is worked out from it.
import json { Json }
import ./collection { Subject }
import ./floor { Floor }
import ./grid { Room }
import ./settings { Settings }

pub data Plan { floor: Floor, subjects: List<Subject> = [], settings: Settings = Settings {} }

pub Plan is Json { is_saved = true }

pub fn Plan.new() -> Plan { Plan { floor: Floor.new(Room {}) } }
