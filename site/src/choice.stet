// The keys that the plan allows, and the one that's being looked at.
import ./rules/ranking { ranked_shifts }
import ./session

pub live choir = session.plan.choir()
pub live ranked = ranked_shifts(@choir)
