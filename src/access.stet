// Who may see and do what. Queries and mutations ask these functions, or take `Staff`, and don't
// test the user themselves.
part of state

pub fn State.name_of(self, user_id: Str) -> Text { @names.get(user_id) else "" }
