// Whether people can create their own accounts. They can't, since a chemist with a second account
// could answer a set twice. An admin invites each of them.
pub const anyone_may_join = false
