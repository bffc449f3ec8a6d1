// The plan that's being worked on, which is kept in the browser.
import storage
import ../rules/example
import ../rules/survey { Survey }

live store = storage.slot("plan", example.yard())

pub live plan = @store.value
pub live survey = Survey(@plan)
