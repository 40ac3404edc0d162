// Phrases that several screens use.

pub fn count_explanations(count: Int) -> Text { count.with_noun("explanation", "explanations") }
