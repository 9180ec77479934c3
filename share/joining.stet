// Whether people can create their own accounts. Whoever has one sees the whole team's board, so a
// lead has to invite each of them.
pub const anyone_may_join = false
