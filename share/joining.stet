// A bank's faults are confidential, so nobody creates their own account. A lead invites each
// person.
pub const anyone_may_join = false
