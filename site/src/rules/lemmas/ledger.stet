part of ledger

pub proof fn bundling_chains(
  first: Ledger,
  second: Ledger,
  third: Ledger,
  offer: OfferId,
  size: Size,
) {
  require second.has_only_bundled(first, offer, size)
    and third.has_only_bundled(second, offer, size)
  claim third.has_only_bundled(first, offer, size)
}
