// Why a command stopped, which main turns into a message and an exit code.

// Each case holds the message for the user.
pub type Failure = bad_input(Text) | write_failed(Text)

// A file was read, but what it holds is refused.
pub fn bad_file<E: Shown>(name: Str, problem: E) -> Failure { :bad_input("{name}: {problem}") }
