// What the tests of several modules share.

pub type FewNodes = Int where 1 <= it <= 4
pub type SmallBudget = Int where 0 <= it <= 400
pub type BudgetForAFilter = Int where 50 <= it <= 200  // 50 bytes buy the smallest message.

pub fn at(seconds: Int) -> Moment { Moment.from_seconds(seconds) }

// For a history's upload, this names a node once for each piece that goes on it.
pub fn on(node: Int, pieces: Size) -> Text { " {node}".repeat(pieces) }

// A history's lines in which Ann reopens her draft at this hour of every round, and withdraws it
// again in the evening.
pub fn busy_days(days: Size, hour: Int) -> Text {
  List.filled_by(days, i => "{i + 1}d{hour}h reopen ann\n{i + 1}d20h withdraw ann\n").join("")
}
