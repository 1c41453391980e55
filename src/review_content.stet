// What a contact may see of a proposal, once they have entered a code for it.
import addr { Net }
import sql { Row }
import server/db { Tx }
import ./access
import ./block
import ./codes { ContactRow, ProposalRow }
import ./email { Email }
import ./records { Records }

// Only `find` makes one. It has no contact's address, so no page can give one away.
pub check Review { pub id: Int, pub prefix: Net, pub stage: Stage }

pub type Stage = pending(Pending) | applied | rejected | lapsed

pub data Pending {
  proposer: Text,
  proposed_at: Moment,
  current: Records,
  proposed: Records,
  tallies: List<Tally>,
  own_approval: Approval,
}

// How many of a holder's contacts were asked, and how many of those have approved.
pub data Tally is Row { holder: Text, asked: Int, approved: Int }

pub type Approval = awaited | given | not_asked

// Fails with 403 unless the code would be valid for an answer.
pub fn find(id: Int, email: Email, code: Str) -> Review {
  // The code was made for this proposal, and for a contact who had this address, at the same
  // version, when the proposal was read.
  claim if succeeds {
    result.id == id
      and any Tx.one<ProposalRow>(_, _) returned some(stored) {
        stored.contact.email == email
          and stored.prefix == result.prefix
          and codes.was_accepted(
            block.Recipient {
              proposal_id: id,
              contact_id: stored.contact.id,
              address_version: stored.contact.address_version,
            },
            code,
          )
      }
  }

  by = codes.confirm(id, email, code).recipient
  db.snapshot(tx => {
    stored = tx.one<ProposalRow>(codes.select_proposal(access.all_proposals(), by))
      else fail block.bad_code()

    // The address may have changed since the code was checked.
    if stored.contact
        != ContactRow { id: by.contact_id, email, address_version: by.address_version } {
      fail block.bad_code()
    }

    Review { id, prefix: stored.prefix, stage: stage_of(edit tx, stored) }
  })
}

fn stage_of(edit tx: Tx, stored: ProposalRow) -> Stage {
  match stored.status {
    :pending => :pending(Pending {
      proposer: stored.proposer,
      proposed_at: stored.proposed_at,
      current: stored.current.value,
      proposed: stored.proposed.value,
      tallies: tallies_of(edit tx, stored),
      own_approval: approval_of(stored),
    })
    :applied => :applied
    :rejected => :rejected
    :lapsed => :lapsed
  }
}

// A pending proposal asks someone from each holder, and nobody who has been removed.
fn tallies_of(edit tx: Tx, stored: ProposalRow) -> List<Tally> {
  tx.all<Tally>("""
    select account.name as holder, count(*) as asked,
      count(*) filter (where contact.id = any({stored.approved.value})) as approved
    from {access.all_contacts()} join {access.all_accounts()} on account.id = contact.holder_id
    where contact.id = any({stored.asked.value})
    group by account.id, account.name order by account.id
    """)
}

fn approval_of(stored: ProposalRow) -> Approval {
  if not stored.asked.value.has(stored.contact.id) { return :not_asked }
  if stored.approved.value.has(stored.contact.id) { :given } else { :awaited }
}
