// The only way to add or change a block.
import addr { Net }
import error
import json
import server/db { Tx }
import server/db_group
import ./access
import ./block { Block, Delegation }
import ./records { Records }

// Adds a block that has no holders yet, and returns its id. Delegate it in the same transaction.
pub fn add_block(edit tx: Tx, prefix: Net, first: Records) -> Int {
  tx.execute_one<Int>("""
    insert into {access.all_blocks()} (prefix, version, records)
    values ({prefix}, 0, {json.AsText(first)})
    on conflict (prefix) do nothing returning id
    """)
    else fail error.conflict("a block has that prefix", code: "prefix_taken")
}

pub fn next_proposal_id(edit tx: Tx) -> Int { db_group.next_id(edit tx, "pending_proposal (id)") }

// Locks the block and lets `change` edit it. Returns what that returns, and the block as it's now
// stored. Fails with 404 if there's no such block.
pub fn update_block<T: Owned>(
  edit tx: Tx,
  id: Int,
  change: pure fn(edit Block) -> T fails error.Error,
) -> (T, Block) {
  empty = Block { delegation: Delegation { version: 0, records: json.AsText(Records {}) } }
  db_group.update(edit tx, db_group.key(["{id}"]), empty, tables, _ => true, change)
}

fn tables(edit group: Block, edit stored: db_group.Tables) {
  stored.required_row("block (id)", edit group.delegation)
  stored.rows("contact (block_id, id)", edit group.contacts)
  stored.rows("pending_proposal (block_id, id)", edit group.proposals)
}
