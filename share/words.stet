// Phrases that the server's messages and the page both use.

pub fn cubes(count: Int) -> Text { count.with_noun("cube", "cubes") }

pub fn spare_cubes(count: Int) -> Text { count.with_noun("spare cube", "spare cubes") }

// What a refusal says that a pour has. `spare` is negative if the pour is short.
pub fn too_few_spares(spare: Int) -> Text {
  if spare > 0 { "only {spare_cubes(spare)}" } else { "no spare cubes" }
}

pub fn days(count: Int) -> Text { count.with_noun("day", "days") }

pub fn pour_mark(number: Int) -> Text { "P-{number.zero_pad(3)}" }

pub fn certificate_mark(number: Int) -> Text { "C-{number.zero_pad(3)}" }

pub const void_notice = "This pour has been voided."

pub fn signed_notice(certificate: Int) -> Text {
  mark = certificate_mark(certificate)
  "This pour is signed, as {mark}, so it can't change unless the lab chief reopens it."
}

// As in "28-day test" or "3-day early test".
pub fn test_name(age: Int, is_early: Bool) -> Text {
  if is_early { "{age}-day early test" } else { "{age}-day test" }
}
