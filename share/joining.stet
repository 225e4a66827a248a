// Whether people can create their own accounts. Every account is a volunteer's, and may change what
// visitors are told, so a coordinator has to invite each one.
pub const anyone_may_join = false
