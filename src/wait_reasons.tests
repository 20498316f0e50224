// Island 0 waits, and its partner is island 1.
const quiet = Facts {
  partner: 1,
  is_partner_behind: false,
  may_be_resting: false,
  missing: [],
  lock: none,
}

const held = Lock { region: 0, holder: :reader }
const crowded = Lock { region: 0, holder: none }

test "a holder comes before the partner, and the partner before a lock that changes hands" {
  behind = Facts { ..quiet, is_partner_behind: true }
  expect choose(Facts { ..behind, lock: held }) == [:lock(held)]
  expect choose(Facts { ..behind, lock: crowded }) == [:behind(1)]
  expect choose(Facts { ..quiet, lock: crowded }) == [:lock(crowded)]
  expect choose(quiet) == []
}

test "missing neighbors follow the main reason, and a missing partner is named once" {
  facts = Facts { ..quiet, missing: [2, 1] }
  expect choose(Facts { ..facts, lock: held }) == [:lock(held), :missing(2), :missing(1)]
  expect choose(Facts { ..facts, lock: crowded }) == [:missing(1), :missing(2)]
}

test "nobody is blamed for the lock on a missing neighbor's region" {
  (id, lock) = (each(1, 2), each(held, crowded))
  expect choose(Facts { ..quiet, missing: [id], lock: Lock { ..lock, region: id } })
    == [:missing(id)]
}

test "a partner that may be resting is only named along with a missing neighbor" {
  facts = Facts { ..quiet, is_partner_behind: true, may_be_resting: true }
  expect choose(Facts { ..facts, lock: each(none, some(crowded)) }) == []
  expect choose(Facts { ..facts, missing: [2] }) == [:behind(1), :missing(2)]
}
