// Topics that a facilitator has merged, so that their votes count together.

pub const group_capacity = 20

// The topics' numbers, oldest first. The first one leads the group.
pub data Group { topics: List<Int> }
  where 2 <= topics.size <= group_capacity and is_oldest_first(topics)

pub fn is_oldest_first(topics: [Int]) -> Bool {
  every later in 0..topics.size {
    every earlier in 0..later { topics[earlier] < topics[later] }
  }
}
