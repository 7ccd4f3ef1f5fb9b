import ./entry { Id }

pub fn id(text: Str) -> Id { Id.parse(text) else panic("a test's id is valid") }
