// Keeps two blocks from sharing an address. The database's constraint `blocks_do_not_overlap` does
// that when requests race, but it can't say which block is in the way, so a query finds that.
//
// A database from before the constraint may have blocks inside other blocks. Those are marked
// `is_nested`, and the constraint skips them. Nobody can take their addresses, since the constraint
// does cover the outermost block around them.
part of store

// Returns the prefix of a block that shares an address with `prefix`. If several do, one that has
// exactly that prefix comes first.
fn find_overlap(edit tx: Tx, prefix: Net, apart_from: Int? = none) -> Net? {
  tx.one<Net>("""
    select prefix from {access.all_blocks()}
    where prefix::cidr && {prefix}::text::cidr and id is distinct from {apart_from}
    order by prefix = {prefix} desc, id limit 1
    """)
}

// Says that the block with `other` keeps one from having `prefix`.
fn addresses_taken(prefix: Net, other: Net) -> error.Error {
  if other == prefix {
    return error.conflict("a block has that prefix", code: "prefix_taken")
  }

  // The message is logged too, which is harmless for a prefix.
  error.conflict(error.any_text("that overlaps the block {other}"), code: "overlaps")
}

// Call this once block `id` has moved away from the prefix `was`. That block, and those that lay
// inside it, may now have no block around them. This unmarks each such block, so that the
// constraint covers its addresses.
fn refresh_nesting(edit tx: Tx, id: Int, was: Net) {
  tx.execute("""
    update {access.writable_blocks()} set is_nested = false
    where is_nested and (id = {id} or prefix::cidr <<= {was}::text::cidr)
      and not exists (
        select from (select prefix from {access.all_blocks()}) wider
        where wider.prefix::cidr >> block.prefix::cidr)
    """)
}
