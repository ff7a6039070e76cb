// Each account has one role, which is saved as its rank (`user.role`). An export that takes `Staff`
// in place of `User` refuses anyone who isn't a host.

pub type Role = member | host

pub table Role.rank(self) -> Int {
  :member => 0
  :host   => 1
}
