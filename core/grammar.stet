// Replacement rules whose symbols have been numbered from 0.

pub type Id = u32

pub type Grammar { pub readonly rules: List<List<Id>> }
  where rules.size <= u32.max_value(), rules.all(rule => rule.all(child => child < rules.size))

pub fn Grammar.new(take rules: List<List<Id>>) -> Grammar {
  require rules.size <= u32.max_value()
  require rules.all(rule => rule.all(child => child < rules.size))
  claim result.rules == old rules

  Grammar { rules }
}

// The same rules, except that the chosen symbols are replaced by nothing.
pub fn Grammar.erasing(self, is_erased: fn(Int) -> Bool) -> Grammar {
  claim result.rules.size == @rules.size
  claim every symbol, rule in result.rules {
    if is_erased(symbol) { rule.size == 0 } else { rule == @rules[symbol] }
  }

  Grammar {
    rules: List.filled_by(@rules.size, symbol => if is_erased(symbol) {
      []
    } else {
      @rules[symbol]
    }),
  }
}
