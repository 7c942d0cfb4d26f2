// Each account has one role, which is saved as its rank. access.stet says what each may do, since a
// higher role doesn't include a lower one. An export that takes `Staff` is for the lab chief alone.

pub table Role | title: Str {
  engineer     | "Site engineer"
  technician   | "Technician"
  chief        | "Lab chief"
}

// The gap is for roles that are added later, since a saved rank can't change its meaning.
pub table Role.rank(self) -> Int {
  :engineer   => 0
  :technician => 1
  :chief      => 5
}

pub fn with_rank(rank: Int) -> Role {
  if rank >= Role.chief.rank() { return :chief }
  if rank >= Role.technician.rank() { :technician } else { :engineer }
}
