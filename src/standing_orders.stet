// The committee's own quorum and thresholds.
import ./floor { Kind }
import ./voting { Quorum, Threshold }

pub type Rule = quorum(Quorum) | motions(category: Text, Threshold) | amendments(Threshold)

pub data StandingOrders {
  quorum: Quorum = :of_members(voting.majority),
  by_category: Map<Text, Threshold> = Map(),
  amendments: Threshold = Threshold {},
}

pub fn StandingOrders.adopt(edit self, rule: Rule) {
  match rule {
    :quorum(quorum) => @quorum = quorum
    :motions(category, threshold) => @by_category[category] = threshold
    :amendments(threshold) => @amendments = threshold
  }
}

// A motion whose category has no threshold is treated as an ordinary one.
pub fn StandingOrders.threshold(self, kind: Kind) -> Threshold {
  :motion(category) = kind else return @amendments
  @by_category.get(category) else @by_category.get("") else Threshold {}
}

pub fn StandingOrders.unknown_category(self, kind: Kind) -> Text? {
  :motion(category) = kind else return none
  if category.is_empty() or @by_category.has(category) { none } else { category }
}
