// The three texts that the agent works with.

// `whereabouts` is how an explanation refers to the text.
pub table Field | title: Str | whereabouts: Str  | placeholder: Str {
  message       | "Message"  | "in your message" | "Paste the customer's message here."
  account       | "Account"  | "on your account" | "The names on file, one to a line."
  reply         | "Reply"    | "in this reply"   | "Write your reply here."
}

// Returns the field that's `steps` further on, going round.
pub fn Field.step(self, steps: Int) -> Field {
  Field.all[(Int(self) + steps).floor_mod(Field.all.size)]
}
