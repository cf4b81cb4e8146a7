// Makes the lists that tests compare.

import muting { Report }

// Both ends are included.
pub fn numbers_from(first: Int, last: Int) -> List<Int> {
  List.filled_by(last - first + 1, at => first + at)
}

pub fn messages_of<Message: Copy + Owned>(report: Report<Message>) -> List<Message> {
  report.processed.map(envelope => envelope.message)
}
