// Who is calling, and which rows they may reach.

import json { Json }
import keys
import sql { Row }
import server/auth
import server/http { MaybeStaff, SignedIn, Staff }
import server/tables
import ./block { ContactIds, Status }
import ./records { Records }

// ## Callers
// A holder's account stands for one organization. Operators are the library's `Staff`.

// In order of rank, since the library knows a role by its number.
pub type Role = holder | operator
pub Role is Json
pub Role is Row

// The first migration adds this account, which is an operator's.
pub const admin_id = 1

data TokenOwner is Row { id: Int, role: Role }

// The admin's token is a setting. Every other is stored, as its hash.
pub fn sign_in(request: http.SignInRequest, admin_token: keys.Key) -> auth.SignIn<Text> {
  proof = auth.verify_key("ADMIN_TOKEN", request.bearer(), admin_token) catch e {
    return auth.key_unavailable(e)
  }

  if proof is not none {
    return auth.by_proof_lookup(proof, _ => :found("{admin_id}", Int(Role.operator)))
  }

  auth.by_hash(request.bearer(), hash => {
    owner = Accounts.whole().find_by_token<TokenOwner>("token_hash", hash) else return :unknown
    :found("{owner.id}", Int(owner.role))
  })
}

pub fn account_id(caller: SignedIn<Text>) -> Int {
  caller.id.to_int() else panic("sign_in names each caller by their account's id")
}

// ## Tables

pub type Accounts {}

Accounts is tables.OfMember {
  name = "account"
  member_column = "id"
}

pub fn accounts(operator: Staff<Text>) -> sql.Writable<Accounts, sql.Everyone> {
  Accounts.whole().for_staff(operator)
}

pub type Blocks {}
Blocks is tables.Shared { name = "block" }

pub type Contacts {}
Contacts is tables.Shared { name = "contact" }

pub type PendingProposals {}
PendingProposals is tables.Shared { name = "pending_proposal" }

pub type EndedProposals {}
EndedProposals is tables.Shared { name = "ended_proposal" }

pub data ProposalView is Json, Row {
  id: Int,
  block_id: Int,
  proposer_id: Int,
  proposed_at: Moment,
  version: Int,
  records: json.AsText<Records>,
  asked: ContactIds,
  approved: ContactIds,
  status: Status,
}

const proposal_columns: Sql =
  "id, block_id, proposer_id, proposed_at, version, records, asked, approved, status"

pub fn held_blocks(holder: SignedIn<Text>) -> sql.Rows<Blocks> {
  Blocks.rows().read_only().where("""
    id in (select contact.block_id from {Contacts.rows()}
           where contact.holder_id = {account_id(holder)})
    """)
}

// Operators see every block, and a holder those that they hold now.
pub fn visible_blocks(user: MaybeStaff<Text>) -> sql.Rows<Blocks> {
  if user.staff is none { held_blocks(user.caller) } else { Blocks.rows().read_only() }
}

pub fn visible_pending(user: MaybeStaff<Text>) -> sql.Rows<PendingProposals> {
  all_pending().where("block_id in (select block.id from {visible_blocks(user)})")
}

pub fn visible_proposals(user: MaybeStaff<Text>) -> sql.Rows<ProposalView> {
  all_proposals().where("block_id in (select block.id from {visible_blocks(user)})")
}

// These are for code that has no caller, or has already checked that theirs may see the block.
pub fn all_blocks() -> sql.Rows<Blocks> { Blocks.rows().read_only() }
pub fn all_contacts() -> sql.Rows<Contacts> { Contacts.rows().read_only() }
pub fn all_pending() -> sql.Rows<PendingProposals> { PendingProposals.rows().read_only() }
pub fn all_ended() -> sql.Rows<EndedProposals> { EndedProposals.rows().read_only() }

pub fn all_proposals() -> sql.Rows<ProposalView> {
  """
    select {proposal_columns} from {all_pending()}
    union all select {proposal_columns} from {all_ended()}
    """
}

// package.stet lets only store.stet call these.
pub fn writable_blocks() -> sql.Writable<Blocks, sql.Everyone> { Blocks.rows() }
pub fn writable_ended() -> sql.Writable<EndedProposals, sql.Everyone> { EndedProposals.rows() }

// package.stet allows this only in codes.stet and review_content.stet, which name holders to a
// contact.
pub fn all_accounts() -> sql.Rows<Accounts> { Accounts.whole().shared().read_only() }
