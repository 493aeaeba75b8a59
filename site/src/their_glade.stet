// The glade that the latest link brought, which is the same in every tab.
import storage
import ./plan { Plan, read_saved }

live saved_plan = storage.slot("dew.theirs", "")

pub live plan = read_saved(@saved_plan.value)
pub live has_arrived = @saved_plan.value != ""

// Whether it will outlast a reload, which it won't if the browser's storage was full.
pub live is_saved = not @saved_plan.has_failed

pub fn replace_with(newer: Plan) { @saved_plan.set(newer.code()) }
