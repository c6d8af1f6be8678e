// Why the broker won't carry out a well-formed command. protocol.Mistake has the other errors.

pub table Refusal    | code: Str {
  not_subscribed     | "not-subscribed"
  wrong_area         | "wrong-area"
  too_many_pins      | "too-many-pins"
  not_pinned         | "not-pinned"
  too_many_mutes     | "too-many-mutes"
  not_muted          | "not-muted"
  already_subscribed | "already-subscribed"
  no_such_name       | "no-such-name"
  name_taken         | "name-taken"
  too_many_names     | "too-many-names"
  not_named          | "not-named"
  full               | "full"
}
