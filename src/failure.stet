// Why a command stops early.

// Each case holds the message for the user. What goes wrong with an input becomes a `bad_input` on
// the spot, so an io.Error that reaches `main` is about an output.
pub type Failure = bad_input(Text) | bad_usage(Text)
