// The budgets and what has been charged to them. Every decision about a release is made here, and
// none of them sees a file's name.

import json { Json }

pub type Millionths = Int where it >= 0
pub type Spending = Int where it >= 1

// What a result file's header says.
pub data Release { dataset: Text, query: Text, seed: Text, spending: Spending }

// A release is charged once for each of these.
pub data Identity { dataset: Text, query: Text, seed: Text }

pub fn Release.identity(self) -> Identity {
  Identity { dataset: @dataset, query: @query, seed: @seed }
}

pub table Verdict | is_published: Bool {
  charged         | true
  duplicate       | true   // It's an exact copy of a file that was charged.
  conflict        | false  // Its query and seed were charged, but for other contents.
  over_budget     | false
  unknown_dataset | false
  waiting         | false  // It's over budget, but its dataset is on the wait list.
}

// What became of a release. `total` and `budget` are its dataset's, afterward.
pub data Ruling { verdict: Verdict, charge: Millionths, total: Millionths, budget: Millionths }

pub Release is Json
pub Ruling is Json

data Key { query: Text, seed: Text }
data Charge { amount: Spending, sha256: Text }

type Account { budget: Millionths = 0, total: Millionths = 0, charges: Map<Key, Charge> = Map() }
  // A dataset's total charge never exceeds its budget, and is the exact sum of its charges.
  claim @total <= @budget
  claim @total == @charges.values().sum(charge => charge.amount)

pub type Book { accounts: Map<Text, Account> = Map() }

pub fn Book.new() -> Book { Book {} }
pub fn Book.datasets(self) -> List<Text> { @accounts.keys() }
pub fn Book.budget(self, dataset: Str) -> Millionths? { @accounts.get(dataset)?.budget }
pub fn Book.total(self, dataset: Str) -> Millionths { @accounts.get(dataset)?.total else 0 }

// The digest of the file that paid for this dataset, query and seed, if one has.
pub spec fn Book.paid_by(self, dataset: Text, query: Text, seed: Text) -> Text? {
  account = try @accounts.get(dataset)
  charge = try account.charges.get(Key { query, seed })
  charge.sha256
}

pub fn Book.has_charged(self, release: Release) -> Bool {
  claim result == (@paid_by(release.dataset, release.query, release.seed) is not none)

  account = @accounts.get(release.dataset) else return false
  account.charges.has(Key { query: release.query, seed: release.seed })
}

// A charge can't be undone, so a budget can't go below the total.
pub fn Book.allowed_budget(self, dataset: Str, wanted: Millionths) -> Millionths {
  max(wanted, @total(dataset))
}

pub fn Book.set_budget(edit self, dataset: Text, wanted: Millionths) {
  claim @budget(dataset) == max(wanted, (old self).total(dataset))
  claim every other: Text {
    other == dataset or @budget(other) == (old self).budget(other)
  }

  // No change of budget refunds or forgets a charge.
  claim every name: Text { @total(name) == (old self).total(name) }
  claim every name: Text, query: Text, seed: Text {
    @paid_by(name, query, seed) == (old self).paid_by(name, query, seed)
  }

  budget = @allowed_budget(dataset, wanted)
  edit account = @accounts.get_or_insert(dataset, Account {})
  account.budget = budget
}

// Rules on a release whose whole file has this digest, and charges it if it's new and fits the
// budget. `may_wait` says whether its dataset is on the wait list.
pub fn Book.submit(edit self, release: Release, sha256: Text, may_wait: Bool = false) -> Ruling {
  spec dataset = release.dataset
  spec payer = (old self).paid_by(dataset, release.query, release.seed)
  spec fits = (old self).budget(dataset) is some(limit)
    and (old self).total(dataset) + release.spending <= limit

  // A release is charged exactly when it's new and fits, and then in full.
  claim (result.verdict is :charged) == (payer is none and fits)
  claim result.charge == if result.verdict is :charged { release.spending } else { 0 }
  claim @total(dataset) == (old self).total(dataset) + result.charge
  claim result.total == @total(dataset) and result.budget == (@budget(dataset) else 0)

  // An exact copy is published even when the budget is used up.
  claim (result.verdict is :duplicate) == (payer == sha256)
  claim (result.verdict is :conflict) == (payer is some(digest) and digest != sha256)
  claim (result.verdict is :unknown_dataset) == ((old self).budget(dataset) is none)

  // It waits just where it would be over budget.
  claim (result.verdict is :waiting)
    == (may_wait and payer is none and (old self).budget(dataset) is not none and not fits)

  // The harms: nothing is published that wasn't paid for, and nothing is paid for in vain.
  claim if result.verdict.is_published {
    @paid_by(dataset, release.query, release.seed) == sha256
  } else {
    result.charge == 0 and identical(self, old self)
  }

  // It forgets no charge, marks no other release as paid, and changes no budget or other total.
  claim every name: Text, query: Text, seed: Text {
    @paid_by(name, query, seed) == (old self).paid_by(name, query, seed)
      or (result.verdict is :charged
        and name == dataset
        and query == release.query
        and seed == release.seed)
  }

  claim every name: Text { @budget(name) == (old self).budget(name) }
  claim every other: Text { other == dataset or @total(other) == (old self).total(other) }

  ruling = @rule_on(release, sha256, may_wait)
  if ruling.verdict is :charged {
    edit account = @accounts[release.dataset]
    key = Key { query: release.query, seed: release.seed }
    account.charges[key] = Charge { amount: release.spending, sha256 }
    account.total += release.spending
  }

  ruling
}

// The ruling that a release would get. Without a digest, it isn't taken for a copy of any file.
pub fn Book.rule_on(self, release: Release, sha256: Text?, may_wait: Bool) -> Ruling {
  account = @accounts.get(release.dataset)
    else return Ruling { verdict: :unknown_dataset, charge: 0, total: 0, budget: 0 }

  if account.charges.get(Key { query: release.query, seed: release.seed }) is some(earlier) {
    return account.ruling(if earlier.sha256 == sha256 { :duplicate } else { :conflict }, 0)
  }

  if release.spending > account.budget - account.total {
    return account.ruling(if may_wait { :waiting } else { :over_budget }, 0)
  }

  account.ruling(:charged, release.spending)
}

fn Account.ruling(self, verdict: Verdict, charge: Millionths) -> Ruling {
  Ruling { verdict, charge, total: @total + charge, budget: @budget }
}
