// Whether people can create their own accounts. If not, staff have to invite each of them.
// This is a studio's own server with no quota, so main.stet claims that nobody signs up.
pub const anyone_may_join = false
