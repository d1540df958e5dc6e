// How much of an amount belongs to each owner, and the arithmetic on that.
part of owners

// `nobody` names the department at which the trail ends, and says why it can't be the owner.
pub type Owner = department(Text) | nobody(Text, Absence)

pub fn Owner.sort_key(self) -> (Str, Int) {
  match self {
    :department(name) => (name, 0)
    :nobody(name, absence) => (name, 1 + Int(absence))
  }
}

// How much of one amount belongs to each owner.
pub type Portions = Map<Owner, Money>

pub spec fn portion_of(portions: Portions, owner: Owner) -> Money { portions.get(owner) else 0 }

pub spec fn unowned_total(portions: Portions) -> Money {
  portions.entry_list()
    .filter(portion => portion.key is :nobody(_, _))
    .sum(portion => portion.value)
}

pub spec fn has_only(portions: Portions, name: Text, amount: Money) -> Bool {
  every owner: Owner {
    portion_of(portions, owner) == if owner == :department(name) { amount } else { 0 }
  }
}

pub spec fn is_all_for(portions: Portions, name: Text, amount: Money) -> Bool {
  portions.size == 1 and portions.get(:department(name)) == amount
}

// Says that `taker` has gained all that had no owner, and that no other department is affected.
pub spec fn has_taken(taker: Text, before: Portions, after: Portions) -> Bool {
  not has_ownerless(after) and every name: Text {
    portion_of(after, :department(name))
      == portion_of(before, :department(name))
        + if name == taker { unowned_total(before) } else { 0 }
  }
}

pub fn add(edit totals: Portions, more: Portions) {
  claim totals.values().sum() == (old totals).values().sum() + more.values().sum()
  claim every owner: Owner {
    totals.has(owner) == ((old totals).has(owner) or more.has(owner))
  }

  claim every owner: Owner {
    (totals.get(owner) else 0) == ((old totals).get(owner) else 0) + (more.get(owner) else 0)
  }

  for owner, amount in more { totals.get_or_insert(owner, 0) += amount }
}

pub fn has_ownerless(portions: Portions) -> Bool {
  claim result
    == any name: Text, absence: Absence { portion_of(portions, :nobody(name, absence)) != 0 }

  portions.any((owner, part) => owner is :nobody(_, _) and part != 0)
}

pub fn has_owned(portions: Portions) -> Bool {
  claim result == any name: Text { portion_of(portions, :department(name)) != 0 }
  claim result or unowned_total(portions) == portions.values().sum()

  portions.any((owner, part) => owner is :department(_) and part != 0)
}

pub data OwnerlessPart { traced_to: Str, reason: Absence, amount: Money }

// Returns the nonzero portions that have no owner, by name and then by reason.
pub fn ownerless_parts(portions: Portions) -> List<OwnerlessPart> {
  claim result.sum(part => part.amount) == unowned_total(portions)
  claim every part in result {
    part.amount != 0 and portions.get(:nobody(part.traced_to, part.reason)) == part.amount
  }

  claim every name: Text, reason: Absence {
    amount_traced(result, name, reason) == portion_of(portions, :nobody(name, reason))
  }

  var parts = List<OwnerlessPart>()
  for owner, amount in portions {
    invariant every part in parts {
      part.amount != 0 and portions.get(:nobody(part.traced_to, part.reason)) == part.amount
    }

    invariant parts.sum(part => part.amount)
        + _rest.entry_list()
          .filter(portion => portion.key is :nobody(_, _))
          .sum(portion => portion.value)
      == unowned_total(portions)
    invariant every name: Text, reason: Absence {
      amount_traced(parts, name, reason)
        == if _rest.has(:nobody(name, reason)) {
          0
        } else {
          portion_of(portions, :nobody(name, reason))
        }
    }

    if owner is :nobody(traced_to, reason) and amount != 0 {
      parts.push(OwnerlessPart { traced_to, reason, amount })
    }
  }

  parts.sort_by(part => (part.traced_to, Int(part.reason)))
  parts
}

pub spec fn amount_traced(parts: [OwnerlessPart], name: Text, reason: Absence) -> Money {
  parts.filter(part => part.traced_to == name and part.reason == reason).sum(part => part.amount)
}

// Gives every ownerless portion to the department `name`.
fn with_owner(portions: Portions, name: Text) -> Portions {
  claim has_taken(name, portions, result)
  claim result.values().sum() == portions.values().sum()
  claim every owner: Owner {
    if result.has(owner) {
      owner == :department(name) or (owner is :department(_) and portions.has(owner))
    }
  }

  claim every whole: Money {
    if every _, part in portions { money.has_sign_of(part, whole) } {
      every _, part in result { money.has_sign_of(part, whole) }
    }
  }

  var owned = Map<Owner, Money>()
  for owner, part in portions {
    invariant every other: Text {
      to_come = _rest.entry_list()
        .filter(portion => portion.key is :nobody(_, _))
        .sum(portion => portion.value)
      kept = if _rest.has(:department(other)) {
        0
      } else {
        portion_of(portions, :department(other))
      }

      portion_of(owned, :department(other))
        == kept + if other == name { unowned_total(portions) - to_come } else { 0 }
    }

    taker: Owner = if owner is :nobody(_, _) { :department(name) } else { owner }
    owned.get_or_insert(taker, 0) += part
  }

  owned
}

// An owner's portion as a sum over the entries.
pub spec fn sum_for(entries: [MapEntry<Owner, Money>], owner: Owner) -> Money {
  entries.filter(entry => entry.key == owner).sum(entry => entry.value)
}

pub proof fn sum_is_portion(portions: Portions, owner: Owner) {
  claim sum_for(portions.entry_list(), owner) == portion_of(portions, owner)
}
