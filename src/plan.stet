// What a teacher has chosen to drill, and how much. Nothing here reads the database.
import json { Json }
import sql { Row }
import ./facts { Family }
import ./topics { Topics }

pub type PerDay = Int where 1 <= it <= 66
pub type TimeLimit = Int where it >= 1

// What's in force. With no `families_per_day`, there's no daily number.
pub data Plan is Row { topics: Topics?, families_per_day: PerDay?, time_limit_ms: TimeLimit }

// In teaching order.
pub fn Plan.families(self) -> List<Family> {
  claim every family: Family {
    result.has(family) == (@topics is not some(chosen) or chosen.any(topic => topic.has(family)))
  } by {
    facts.each_family_is_listed_once(family)
  }

  claim result.all_distinct(family => family)
  claim if @topics is none { result == facts.families }
  claim if @topics is some(chosen) { result == topics.families_of(chosen) }

  if @topics is some(chosen) { topics.families_of(chosen) } else { facts.families }
}

// What's chosen for one student. Where a field is none, their class's applies.
pub data OwnPlan is Row { topics: Topics?, families_per_day: PerDay?, time_limit_ms: TimeLimit? }
pub OwnPlan is Json { writes_null = true }

pub fn OwnPlan.in_force(self, class: Plan) -> Plan {
  claim result.topics == if @topics is none { class.topics } else { @topics }
  claim result.families_per_day
    == if @families_per_day is none { class.families_per_day } else { @families_per_day }
  claim result.time_limit_ms == if @time_limit_ms is some(own) { own } else { class.time_limit_ms }

  Plan {
    topics: @topics else class.topics,
    families_per_day: @families_per_day else class.families_per_day,
    time_limit_ms: @time_limit_ms else class.time_limit_ms,
  }
}
