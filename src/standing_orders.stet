// The committee's own quorum and thresholds.
import ./floor { Kind }
import ./procedure { Verb }
import ./voting { Quorum, Threshold }

pub type Rule =
  | quorum(Quorum)
  | motions(category: Text, Threshold)
  | motions_to(Verb, Threshold)
  | amendments(Threshold)

pub data StandingOrders {
  quorum: Quorum = :of_members(voting.majority),
  by_category: Map<Text, Threshold> = Map(),
  by_verb: Map<Verb, Threshold> = Map(),
  amendments: Threshold = Threshold {},
}

// `after` has this rule in place of any other of its kind, and nothing else differs.
pub spec fn is_adopted(before: StandingOrders, rule: Rule, after: StandingOrders) -> Bool {
  after.quorum == (if rule is :quorum(stated) { stated } else { before.quorum })
    and after.amendments == (if rule is :amendments(stated) { stated } else { before.amendments })
    and every category: Text {
      if rule is :motions(named, stated) and named == category {
        after.by_category.get(category) == stated
      } else {
        after.by_category.get(category) == before.by_category.get(category)
      }
    }
    and every verb: Verb {
      if rule is :motions_to(named, stated) and named == verb {
        after.by_verb.get(verb) == stated
      } else {
        after.by_verb.get(verb) == before.by_verb.get(verb)
      }
    }
}

pub fn StandingOrders.adopt(edit self, rule: Rule) {
  claim is_adopted(old self, rule, self)

  match rule {
    :quorum(quorum) => @quorum = quorum
    :motions(category, threshold) => @by_category[category] = threshold
    :motions_to(verb, threshold) => @by_verb[verb] = threshold
    :amendments(threshold) => @amendments = threshold
  }
}

// A motion whose category has no threshold is treated as an ordinary one.
pub fn StandingOrders.threshold(self, kind: Kind) -> Threshold {
  claim match kind {
    :motion(category) if @by_category.has(category) => result == @by_category[category]
    :procedural(moved) if @by_verb.has(moved.verb) => result == @by_verb[moved.verb]
    :procedural(_) if @by_category.has("procedural") => result == @by_category["procedural"]
    :motion(_) | :procedural(_) if @by_category.has("") => result == @by_category[""]
    :motion(_) | :procedural(_) => voting.is_simple_majority(result)
    :amendment(_) | :void_amendment => result == @amendments
  }

  stated = match kind {
    :motion(category) => @by_category.get(category)
    :procedural(moved) => @by_verb.get(moved.verb) else @by_category.get("procedural")
    :amendment(_) | :void_amendment => return @amendments
  }

  stated else @by_category.get("") else Threshold {}
}

pub fn StandingOrders.unknown_category(self, kind: Kind) -> Text? {
  :motion(category) = kind else return none
  if category.is_empty() or @by_category.has(category) { none } else { category }
}
