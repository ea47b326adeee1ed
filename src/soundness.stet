// What a family's records have to be like to be accepted. Only claims use this, to say just when
// checks.stet refuses them. It deliberately shares no logic with that code.
import time { Date }
import ./names { Name }
import ./recorded
import ./records { Plan, Records }

pub spec fn is_sound(supplied: Records) -> Bool {
  has_sound_names(supplied)
    and covers_nobody_before_birth(supplied)
    and has_nobody_join_before_birth(supplied)
    and has_no_esrd_before_birth(supplied)
    and has_sound_medicare(supplied)
    and has_sound_age_limits(supplied)
    and has_no_child_in_own_care(supplied)
    and leaves_out_no_stepparent(supplied)
}

pub spec fn have_different_names(plans: [Plan]) -> Bool {
  every j in 0..plans.size {
    every i in 0..j { plans[i].name != plans[j].name }
  }
}

pub spec fn mentions(supplied: Records, name: Name) -> Bool {
  (any plan in supplied.plans {
    plan.holder == name or any coverage in plan.covers { coverage.member == name }
  })
    or (any link in supplied.relationships { link.person == name or link.of == name })
    or (any custody in supplied.custody { custody.child == name or custody.household.has(name) })
    or any order in supplied.court_orders { order.child == name or order.responsible.has(name) }
}

pub spec fn has_sound_names(supplied: Records) -> Bool {
  have_different_names(supplied.plans)
    and supplied.people.all_distinct(person => person.name)
    and every name: Name {
      if mentions(supplied, name) {
        any person in supplied.people { person.name == name }
      }
    }
}

pub spec fn covers_nobody_before_birth(supplied: Records) -> Bool {
  every plan in supplied.plans {
    every coverage in plan.covers {
      every person in supplied.people {
        if person.name == coverage.member and person.born is some(born) { born <= coverage.from }
      }
    }
  }
}

pub spec fn has_nobody_join_before_birth(supplied: Records) -> Bool {
  every plan in supplied.plans {
    every person in supplied.people {
      if person.name == plan.holder
          and person.born is some(born)
          and plan.held_since is some(joined) {
        born <= joined
      }
    }
  }
}

pub spec fn has_no_esrd_before_birth(supplied: Records) -> Bool {
  every plan in supplied.plans {
    every person in supplied.people {
      if person.name == plan.holder and person.born is some(born) {
        every record in plan.entitlement {
          if record.reason == :esrd and record.from is some(from) { born <= from }
        }
      }
    }
  }
}

pub spec fn has_sound_age_limits(supplied: Records) -> Bool {
  every plan in supplied.plans {
    every coverage in plan.covers { recorded.has_sound_limit(supplied.people, coverage) }
  }
}

// Whether a Medicare plan is always the member's own, and their only one.
pub spec fn has_sound_medicare(supplied: Records) -> Bool {
  every at, plan in supplied.plans {
    if plan.kind == :medicare {
      (every coverage in plan.covers { coverage.member == plan.holder })
        and every other in supplied.plans[..at] {
          other.kind != :medicare or other.holder != plan.holder
        }
    }
  }
}

pub spec fn has_no_child_in_own_care(supplied: Records) -> Bool {
  (every order in supplied.court_orders {
    every person in order.responsible { person != order.child }
  })
    and every custody in supplied.custody {
      if custody.arrangement == :sole_custody {
        any person in custody.household { person != custody.child }
      }
    }
}

pub spec fn leaves_out_no_stepparent(supplied: Records) -> Bool {
  opaque
  every custody in supplied.custody {
    every holder: Name {
      every day: Date {
        not recorded.leaves_out_stepparent(custody, supplied, holder, day)
      }
    }
  }
}
