// Lemmas about what releasing does to a list of shares.

part of ledger

proof fn freed_shares_count_for_nothing(shares: [Share]) {
  claim have_same_total(counted(not_freed(shares)), counted(shares))

  if shares.last() is some(last) {
    earlier = shares[..shares.size - 1]
    freed_shares_count_for_nothing(earlier)
    prove counted(shares) == counted(earlier) + [last.counted()]
    if not last.is_freed() {
      prove counted(not_freed(shares)) == counted(not_freed(earlier)) + [last.counted()]
    }
  }
}

proof fn reserved_shares_stay(shares: [Share], reserved: Int) {
  require 0 <= reserved <= shares.size
  require every index, share in shares { (share.present is not none) == (index < reserved) }

  spec kept = not_freed(shares)

  claim reserved <= kept.size and identical(kept[..reserved], shares[..reserved])
  claim every index, share in kept { (share.present is not none) == (index < reserved) }

  prove identical(shares, shares[..reserved] + shares[reserved..])
  prove identical(not_freed(shares[..reserved]), shares[..reserved])
}
