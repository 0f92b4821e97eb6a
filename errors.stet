// The ways in which a machine's calls fail.

pub module

// A definition or a request was refused, and nothing was run. `subject` names what was refused.
pub data Invalid { subject: Text, mistake: Mistake }

pub type Mistake =
  | duplicate_name(Text)
  | unknown_type(Text)
  | wrong_count(expected: Int, found: Int)
  | too_large

Invalid is Shown {
  fn text(self) -> Text { "{@subject}: {@mistake}" }
}

Mistake is Shown {
  fn text(self) -> Text {
    match self {
      :duplicate_name(name) => "the name {name} is already in use"
      :unknown_type(name) => "there's no type named {name}"
      :wrong_count(expected, found) =>
        "expected {expected.with_noun("argument")}, but found {found}"
      :too_large => "a value would take 2^32 words or more"
    }
  }
}
