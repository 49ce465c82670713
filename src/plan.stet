// What a teacher has chosen to drill, and how much. Nothing here reads the database.
import sql { Row }
import ./facts { Family }
import ./topics { Topics }

pub type PerDay = Int where 1 <= it <= 66

// What's in force. With no `families_per_day`, there's no daily number.
pub data Plan is Row { topics: Topics?, families_per_day: PerDay?, time_limit_ms: Int }

// In teaching order.
pub fn Plan.families(self) -> List<Family> {
  claim result == if @topics is some(chosen) { topics.families_of(chosen) } else { facts.families }
  claim result.all_distinct(family => family)

  if @topics is some(chosen) { topics.families_of(chosen) } else { facts.families }
}
