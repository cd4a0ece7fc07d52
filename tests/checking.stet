// How the programs in test/ and slow/ report a wrong answer, since only a test can use `expect`.

pub fn check(title: Str, is_right: Bool) {
  if not is_right { panic("wrong answer: {title}") }
}
