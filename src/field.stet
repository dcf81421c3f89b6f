// The three texts that the agent works with.

pub table Field | title: Str | placeholder: Str {
  message       | "Message"  | "Paste the customer's message here."
  account       | "Account"  | "The names on file, one to a line."
  reply         | "Reply"    | "Write your reply here."
}

// Returns the field that's `steps` further on, going round.
pub fn Field.step(self, steps: Int) -> Field {
  Field.all[(Int(self) + steps).floor_mod(Field.all.size)]
}
