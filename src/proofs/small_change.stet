// The lemmas behind the claims in small_change.stet, and the terms that only its proofs use.
part of small_change

// Paying more on one item adds at most that item to the count before each position.
proof fn draws_after_payment(
  items: [Item],
  at: Int,
  item: Item,
  end: Int,
  booking: Booking,
  date: Date,
  ledger: Ledger,
) {
  require 0 <= at < items.size, 0 <= end < items.size

  spec after = items.with_item_at(at, item)
  spec added =
    Int(item.draws_on(booking, date, ledger)) - Int(items[at].draws_on(booking, date, ledger))
  claim draws(after[..end], booking, date, ledger)
    == draws(items[..end], booking, date, ledger) + if at < end { added } else { 0 }
  claim draws(after[..end], booking, date, ledger) + Int(after[end].draws_on(booking, date, ledger))
    <= draws(items, booking, date, ledger) + added
}

// An item may be paid more if it's paid already, or if all the items leave its night unpaid.
proof fn payment_keeps_to_ledger(items: [Item], at: Int, item: Item, ledger: Ledger) {
  require 0 <= at < items.size,
    item.entry == items[at].entry,
    item.accepted > items[at].accepted >= 0
  require ledger.has_one_quota_per_booking(), keep_to_ledger(items, ledger)
  require items[at].accepted > 0 or not is_barred(item.entry.subject, items, ledger)

  claim keep_to_ledger(items.with_item_at(at, item), ledger)

  after = items.with_item_at(at, item)
  prove settlement.pays_each_night_once(after, ledger.charges)
  prove every i in 0..items.size {
    if items[i].entry.subject is :night(night) {
      (not settlement.is_over_quota(night, items[..i], ledger)
          or settlement.is_over_quota(night, after[..i], ledger))
        and (after[i].accepted <= 0 or not settlement.is_over_quota(night, after[..i], ledger))
    }
  } by {
    if items[i].entry.subject is :night(night) and ledger.quota(night) is some(quota) {
      draws_after_payment(items, at, item, i, quota.booking, night.date, ledger)
    }
  }
}
