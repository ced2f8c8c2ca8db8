// The shot that's open, which is saved in the browser, and what follows from it.
import storage
import ../rules/examples { Example }
import ../rules/report { Report, assess }

live store = storage.slot("shot", Example.chase.shot())

pub live shot = @store.value
pub live outcome = assess(@shot)
pub live report: Report? = if @outcome is :listed(listed) { listed } else { none }
