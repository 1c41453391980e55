// The words of each mail.
import addr { Net }
import json
import ./records { Records }

pub data Letter { subject: Text, text: Text }

// What a contact needs to know to decide on a proposal.
pub data Question {
  proposal_id: Int,
  prefix: Net,
  proposer: Text,
  current: Records,
  proposed: Records,
  is_approval_needed: Bool,
}

pub fn code_letter(
  question: Question,
  desk_url: Str,
  email: Str,
  code: Str,
  lifetime: Duration,
) -> Letter {
  url = "{desk_url}/proposals/{question.proposal_id}"
  stake = if question.is_approval_needed {
    "It won't apply unless you and the block's other contacts approve it."
  } else {
    "It doesn't wait for your approval, since you were listed later, but you can reject it."
  }

  difference = records.difference(question.current, question.proposed)
  Letter {
    subject: "Proposal {question.proposal_id} to change {question.prefix}",
    text: """
      {question.proposer} has proposed a change to {question.prefix}.
      {stake}

      {describe_changes("removed", difference.removed)}

      {describe_changes("added", difference.added)}

      The block now has:
      {describe(question.current)}

      After the change, it would have:
      {describe(question.proposed)}

      Your code: {code}

      It's only for this proposal, and lasts {lifetime.seconds() / 3600} hours. Don't pass it on.
      You can review the proposal and answer it in a browser, at:
        {url}/review

      To answer, send {json.object().put("email", email).put("code", code).finish()} to one of these:
        POST {url}/approve
        POST {url}/reject

      For a new code, send {json.object().put("email", email).finish()} to:
        POST {url}/codes
      """,
  }
}

pub fn applied_letter(proposal_id: Int, prefix: Net, applied: Records) -> Letter {
  Letter {
    subject: "Proposal {proposal_id} to change {prefix} has applied",
    text: """
      Every contact who was asked has approved proposal {proposal_id}, so it gave {prefix}:
      {describe(applied)}
      """,
  }
}

pub fn removal_letter(prefix: Net) -> Letter {
  Letter {
    subject: "This address is no longer a contact for {prefix}",
    text: "An operator has taken this address off the contacts of {prefix}.",
  }
}

pub fn correction_letter(was: Net, now: Net) -> Letter {
  Letter {
    subject: "The block {was} is now {now}",
    text: """
      An operator has corrected the block's prefix from {was} to {now}.
      Any pending proposals for the block have lapsed.
      """,
  }
}

fn describe(whole: Records) -> Text { indent(whole.lines_in_full()) }

fn describe_changes(verb: Str, changed: Records) -> Text {
  lines = changed.lines()
  if lines.is_empty() { "Nothing would be {verb}." } else { "Would be {verb}:\n{indent(lines)}" }
}

fn indent(lines: [Text]) -> Text { lines.map(line => "  {line}").join("\n") }
