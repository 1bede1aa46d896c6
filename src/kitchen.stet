// Everything that the supervisor has loaded.
import ./days { Day }

pub data Event { name: Text, day: Day }

pub data Kitchen { events: List<Event> }
