// Phrases that several screens use.
import ../../share/explanations { Explanation }
import ../../share/settings { Lists }

pub fn count_explanations(count: Int) -> Text { count.with_noun("explanation", "explanations") }

pub fn describe_explanation(lists: Lists, explanation: Explanation) -> Text {
  lists.describe(explanation.ids(), " + ")
}
