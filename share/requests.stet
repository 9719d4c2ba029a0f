// Telling a new request from another try.
import ./ids { random_id }

// After lost replies, Stet takes a call with the same arguments for another try, and doesn't save
// it again. So a mutation that can be wanted twice takes a request's id, which it never reads.
pub type RequestId = Int

// Call this for each press, or once as a dialog opens, so that trying again there is the same call.
pub fn new_request() -> RequestId { random_id() }
