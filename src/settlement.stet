// Decides how much of each billed night to pay. Whatever isn't paid is disputed.
import time { Date, YearMonth }
import server/store
import ./commission { Due, Ruling }
import ./ledger { Ledger, Paid }
import ./register { Booking }
import ./statement { LineAmount }

pub type RoomNight = (Text, Date)

// Commission that was paid for a room night, on that month's statement or by conceding one of its
// disputes.
pub data Charge { stay: Text, month: YearMonth }

pub type Charges = store.Table<RoomNight, Charge>

pub data StayNight { stay: Text, room: Text, date: Date, ruling: Ruling }

// What an amount is billed for. A date is `unregistered` if the line's stay doesn't include it, and
// `unlinked` if the line has no stay. A line that's `reversed` bills nothing.
pub type Subject = night(StayNight) | unregistered(Date) | unlinked(Date) | not_a_night | reversed

// A part of a statement's line. Lines are numbered from 1.
pub data Entry { line: Size, subject: Subject, billed: LineAmount }

// `paid_in` is the statement that paid for this night already, which may be the same one, or may
// have paid for it in another of the booking's rooms. `ignored` is the part of `accepted` that
// would have been disputed, but was let go.
pub data Item {
  entry: Entry,
  accepted: LineAmount,
  paid_in: YearMonth? = none,
  ignored: LineAmount = 0,
}

pub fn Item.is_disputed(self) -> Bool { @accepted != @entry.billed }

// The room night that this item pays commission on.
pub fn Item.pays_for(self) -> RoomNight? {
  // The claims below count on this missing no payment.
  claim if @entry.subject is :night(night) and @accepted > 0 {
    result == some((night.room, night.date))
  }

  claim if @accepted <= 0 { result is none }

  if @accepted > 0 and @entry.subject is :night(night) { (night.room, night.date) } else { none }
}

// A statement's items so far, and what they pay for.
pub type Settlement { pub readonly items: List<Item> = [], pub readonly paid: Paid = Paid {} }

pub fn Settlement.new() -> Settlement { Settlement {} }

pub fn Settlement.settle(edit self, entries: [Entry], month: YearMonth, ledger: Ledger) {
  proved require @is_sound(ledger)
  claim @is_sound(ledger)
  claim @entries() == (old self).entries() + entries

  for done, entry in entries {
    invariant @is_sound(ledger)
    invariant @entries() == (old self).entries() + entries[..done]

    item = settle_one(entry, month, ledger, @paid)
    prove if entry.subject is :night(night) {
      is_over_quota(night, @items, ledger)
        == (ledger.quota(night) is some(quota) and @paid.rooms_left(quota, night.date) <= 0)
    }

    prove every i in 0..@items.size { (@items + [item])[..i] == @items[..i] }
    prove (@items + [item])[..@items.size] == @items
    @paid.add(item, ledger)
    @items.push(item)
  }
}

pub fn settle_one(entry: Entry, month: YearMonth, ledger: Ledger, paid: Paid) -> Item {
  if entry.billed <= 0 or entry.subject is :reversed {
    return Item { entry, accepted: entry.billed }
  }

  :night(night) = entry.subject else return Item { entry, accepted: 0 }
  :due(due) = night.ruling else return Item { entry, accepted: 0 }
  if paid_already(night, month, ledger, paid) is some(paid_in) {
    return Item { entry, accepted: 0, paid_in }
  }

  Item { entry, accepted: payable(entry.billed, due) }
}

// The statement that has paid for the night, in its own room or another of its booking's.
pub fn paid_already(night: StayNight, month: YearMonth, ledger: Ledger, paid: Paid) -> YearMonth? {
  if ledger.charges.get((night.room, night.date)) is some(charge) { return charge.month }
  if paid.nights.has((night.room, night.date)) { return month }
  quota = try ledger.quota(night)
  if paid.rooms_left(quota, night.date) <= 0 { quota.paid_in } else { none }
}

fn payable(billed: LineAmount, due: Due) -> LineAmount {
  if billed <= due.commission + due.tolerance { billed } else { due.commission }
}

// The rest is what the claims say of entries and items.

pub spec fn Item.makes_charge(self, night: RoomNight, stay: Str) -> Bool {
  @accepted > 0
    and @entry.subject is :night(paid)
    and (paid.room, paid.date) == night
    and paid.stay == stay
}

// Nothing is paid but commission that's due, a charge that's credited back and what's let go.
// That's only ever on a night that's over and carries commission.
pub spec fn Item.pays_only_what_is_due(self) -> Bool {
  if @entry.billed <= 0 or @entry.subject is :reversed {
    return @accepted == @entry.billed and @ignored == 0
  }

  0 <= @ignored <= @accepted <= @entry.billed
    and (@accepted == @ignored
      or (@entry.subject is :night(night)
        and night.ruling is :due(due)
        and @accepted - @ignored <= due.commission + due.tolerance))
    and (@ignored == 0
      or (@entry.subject is :night(night) and night.ruling is :due(_) | :no_rate(_)))
}

pub spec fn pays_each_night_once(items: [Item], charges: Charges) -> Bool {
  every i in 0..items.size {
    if items[i].pays_for() is some(night) {
      charges.row(night) is none and every j in 0..i { items[j].pays_for() != some(night) }
    }
  }
}

pub spec fn Item.draws_on(self, booking: Booking, date: Date, ledger: Ledger) -> Bool {
  @accepted > 0
    and @entry.subject is :night(night)
    and night.date == date
    and ledger.quota(night) is some(quota)
    and quota.booking == booking
}

// After these items, the night's booking has been paid for as many rooms as carry commission.
pub spec fn is_over_quota(night: StayNight, earlier: [Item], ledger: Ledger) -> Bool {
  ledger.quota(night) is some(quota)
    and earlier.count(item => item.draws_on(quota.booking, night.date, ledger)) >= quota.rooms_left
}

pub spec fn keeps_to_quotas(items: [Item], ledger: Ledger) -> Bool {
  every i in 0..items.size {
    if items[i].accepted > 0 and items[i].entry.subject is :night(night) {
      not is_over_quota(night, items[..i], ledger)
    }
  }
}

// Commission that's billed and due is withheld only if the night has been paid for already.
pub spec fn withholds_nothing_due(items: [Item], ledger: Ledger) -> Bool {
  every i in 0..items.size {
    if items[i].entry.subject is :night(night) and night.ruling is :due(due) {
      items[i].accepted >= min(items[i].entry.billed, due.commission)
        or ledger.charges.row((night.room, night.date)) is not none
        or is_over_quota(night, items[..i], ledger)
        or any j in 0..i { items[j].pays_for() == some((night.room, night.date)) }
    }
  }
}

// It asks for no more than the contract allows, on a night that no earlier statement paid for.
pub spec fn Entry.is_payable(self, ledger: Ledger) -> Bool {
  @billed <= 0
    or @subject is :reversed
    or (@subject is :night(night)
      and night.ruling is :due(due)
      and @billed <= due.commission + due.tolerance
      and ledger.is_clear(night))
}

// None of the item is disputed, unless this statement has already paid for its room night.
pub spec fn is_paid_in_full(items: [Item], at: Int) -> Bool {
  0 <= at < items.size
    and (items[at].accepted == items[at].entry.billed
      or (items[at].entry.subject is :night(night)
        and any j in 0..at { items[j].pays_for() == some((night.room, night.date)) }))
}

pub spec fn keep_to_ledger(items: [Item], ledger: Ledger) -> Bool {
  pays_each_night_once(items, ledger.charges)
    and keeps_to_quotas(items, ledger)
    and withholds_nothing_due(items, ledger)
}

pub spec fn draws(items: [Item], booking: Booking, date: Date, ledger: Ledger) -> Int {
  items.count(item => item.draws_on(booking, date, ledger))
}

// It has just what these items pay for.
pub spec fn is_paid_by(paid: Paid, items: [Item], ledger: Ledger) -> Bool {
  (every night: RoomNight {
    paid.nights.has(night) == any j in 0..items.size { items[j].pays_for() == some(night) }
  })
    and every booking: Booking {
      every date: Date {
        (paid.rooms.get((booking, date)) else 0) == draws(items, booking, date, ledger)
      }
    }
}

pub spec fn Settlement.entries(self) -> [Entry] { @items.map(item => item.entry) }

// It pays what's due and no more, and nothing has been let go.
pub spec fn Settlement.is_sound(self, ledger: Ledger) -> Bool {
  is_paid_by(@paid, @items, ledger)
    and keep_to_ledger(@items, ledger)
    and (every item in @items { item.pays_only_what_is_due() and item.ignored == 0 })
    and every at, item in @items {
      if item.entry.is_payable(ledger) { is_paid_in_full(@items, at) }
    }
}
