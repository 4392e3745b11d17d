// The programs in test/ aren't tests to the compiler, so they use this in place of `expect`.

pub fn confirm(is_right: Bool, what: Str) {
  if not is_right { panic("wrong: {what}") }
}
