// The words and markup of each page.
import markup
import time
import server/http
import server/page
import ./answers { Answer }
import ./records
import ./review_content { Approval, Pending, Review }

const style: Html = embed "style.html"

// What came of the form that was sent.
pub type Banner =
  | code_requested
  | approved
  | applied
  | rejected
  | bad_address
  | bad_code
  | not_asked
  | too_late
  | failed(status: u16)

fn describe(banner: Banner) -> (u16, Str) {
  match banner {
    :code_requested => (
      200,
      """
        If that's a contact's address and the proposal is pending, a new code is on its way. A contact
        is sent at most five an hour.
        """,
    )
    :approved => (200, "Your approval has been recorded.")
    :applied => (200, "Every contact who was asked has approved, so the change has applied.")
    :rejected => (200, "The proposal is rejected, which ends it for everyone.")
    :bad_address => (400, "That isn't an email address. Check it, and try again.")
    :bad_code => (
      403,
      """
        That code isn't valid for this address and proposal, so nothing was done. Check them, or ask
        for a new code.
        """,
    )
    :not_asked => (409, "Your approval wasn't recorded, since you were listed after the proposal.")
    :too_late => (409, "Your answer changed nothing, since the proposal had already ended.")
    :failed(429) => (429, "The desk has had too many requests. Wait a minute, and try again.")
    :failed(status) if status < 500 => (status, "That was refused, and nothing was done.")
    :failed(status) => (
      status,
      """
        Something went wrong at the desk, so what you sent may not have been recorded. It's safe to
        send it again.
        """,
    )
  }
}

// Asks for an address and a code. `typed` is the address that was last sent.
pub fn form(id: Int, typed: Str, banner: Banner?) -> http.Response {
  // The action is relative, since the desk's public address may have a path. The address isn't of
  // type "email", since a browser would refuse some that the desk accepts. Enter presses the first
  // button.
  respond("Review proposal {id}", banner, """
    <p>Enter the address that the proposal was mailed to, and the code from that mail.</p>
    <form method="post" action="review">
      <label for="email">Email address</label>
      <input id="email" name="email" value="{typed}" required inputmode="email"
        autocomplete="email" autocapitalize="none" spellcheck="false">
      <label for="code">Code</label>
      <input id="code" name="code" autocomplete="off" autocapitalize="none" spellcheck="false">
      <div class="buttons">
        <button name="button" value="show" class="main">Show the proposal</button>
        <button name="button" value="new_code">Mail me a new code</button>
      </div>
    </form>
    """)
}

// `entered` is what the reader gave to see it, which the buttons send again.
pub fn proposal(shown: Review, entered: Answer, banner: Banner?) -> http.Response {
  content: Html = match shown.stage {
    :pending(pending) => details(pending, entered)
    :applied => "<p>This proposal has applied.</p>"
    :rejected => "<p>This proposal was rejected, and will never apply.</p>"
    :lapsed => "<p>This proposal has lapsed, and will never apply. The block's delegation, prefix or contacts changed first.</p>"
  }

  respond("Proposal {shown.id} to change {shown.prefix}", banner, content)
}

fn details(pending: Pending, entered: Answer) -> Html {
  difference = records.difference(pending.current, pending.proposed)
  (date, clock) = (time.date(pending.proposed_at), time.time_of_day(pending.proposed_at))
  whole = pending.proposed.lines_in_full().map(line => item("{line}"))
  var tallies = List<Html>()
  for tally in pending.tallies {
    tallies.push("""
      <tr><th scope="row"><bdi>{tally.holder}</bdi></th> <td>{tally.approved} of {tally.asked}</td></tr>
      """)
  }

  """
    <p>Proposed by <bdi>{pending.proposer}</bdi> on {date} at {clock.hour.zero_pad(2)}:{clock.minute.zero_pad(2)} UTC.</p>
    <p><a href="#answer">Skip to your answer</a></p>
    <h2>The difference</h2>
    {changes("removed", difference.removed.lines().map(line => item("<del>{line}</del>")))}
    {changes("added", difference.added.lines().map(line => item("<ins>{line}</ins>")))}
    <h2>All that the block would have</h2>
    <ul>{whole}</ul>
    <h2>Approvals</h2>
    <table>{tallies}</table>
    <h2 id="answer">Your answer</h2>
    {answer_form(pending.own_approval, entered)}
    """
}

fn answer_form(own: Approval, entered: Answer) -> Html {
  approve: Html = if own == :awaited {
    """
      <button name="button" value="approve" class="main">Approve</button>
      """
  } else {
    ""
  }

  """
    <p>{describe_approval(own)}</p>
    <p><strong>Rejecting ends the proposal for everyone,</strong> and can't be undone.</p>
    <form method="post" action="review">
      <input type="hidden" name="email" value="{Text(entered.email)}">
      <input type="hidden" name="code" value="{entered.code}">
      <div class="buttons">
        {approve}
        <button name="button" value="reject" class="danger">Reject</button>
      </div>
    </form>
    """
}

fn item(content: Html) -> Html { "<li>{content}</li>\n" }

fn changes(verb: Literal, items: [Html]) -> Html {
  if items.is_empty() { return "<p>Nothing would be {verb}.</p>" }
  """
    <h3>Would be {verb}</h3>
    <ul class="{verb}">{items}</ul>
    """
}

table describe_approval(approval: Approval) -> Str {
  :awaited   => "Your approval isn't in yet, and the proposal is waiting for it."
  :given     => "You have approved this proposal, so your approval is in."
  :not_asked => "This proposal doesn't wait for your approval, since you were listed later."
}

fn respond(title: Str, banner: Banner?, content: Html) -> http.Response {
  (status, words) = banner.map(describe) else (u16(200), "")
  role = if status == 200 { "status" } else { "alert" }
  message: Html = if banner is not none {
    """
      <p class="notice" role="{role}">{words}</p>
      """
  } else {
    ""
  }

  document: Html = """
    <!doctype html>
    <html lang="en">
    <head>
      <meta charset="utf-8">
      <meta name="viewport" content="width=device-width, initial-scale=1">
      <title>{title}</title>
      {style}
    </head>
    <body>
      <header>Joint Block Change Desk</header>
      <main>
        <h1>{title}</h1>
        {message}
        {content}
      </main>
    </body>
    </html>
    """

  page.html(status, document)
    .header("cache-control", "no-store")
    .header("x-frame-options", "DENY")
    .header("content-security-policy", policy)
}

const policy: Str = "default-src 'none'; script-src 'none'; style-src 'unsafe-inline'; form-action 'self'; frame-ancestors 'none'"
