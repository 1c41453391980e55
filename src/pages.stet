// The words and markup of each page.
import markup
import server/http
import server/page

const style: Html = embed "style.html"

// What came of the form that was sent.
pub table Notice | status: u16 | words: Str {
  code_requested | 200         | "If that address is a contact's and the proposal is pending, a new code is on its way, unless five have been sent in the last hour."
  bad_address    | 400         | "That isn't an email address. Check it, and try again."
}

// Asks for an address and a code. `typed` is the address that was last sent.
pub fn form(id: Int, typed: Str, notice: Notice?) -> http.Response {
  // The action is relative, since the desk's public address may have a path. The address isn't of
  // type "email", since a browser would refuse some that the desk accepts.
  respond("Review proposal {id}", notice, """
    <form method="post" action="review">
      <label for="email">Email address</label>
      <input id="email" name="email" value="{typed}" required inputmode="email"
        autocomplete="email" autocapitalize="none" spellcheck="false">
      <div class="buttons">
        <button name="button" value="new_code">Mail me a new code</button>
      </div>
    </form>
    """)
}

fn respond(title: Str, notice: Notice?, content: Html) -> http.Response {
  status = notice?.status else 200
  role = if status == 200 { "status" } else { "alert" }
  banner: Html = if notice is some(given) {
    """
      <p class="notice" role="{role}">{given.words}</p>
      """
  } else {
    ""
  }

  document: Html = """
    <!doctype html>
    <html lang="en">
    <head>
      <meta charset="utf-8">
      <meta name="viewport" content="width=device-width, initial-scale=1">
      <title>{title}</title>
      {style}
    </head>
    <body>
      <header>Joint Block Change Desk</header>
      <main>
        <h1>{title}</h1>
        {banner}
        {content}
      </main>
    </body>
    </html>
    """

  page.html(status, document)
    .header("cache-control", "no-store")
    .header("x-frame-options", "DENY")
    .header("content-security-policy", policy)
}

const policy: Str = "default-src 'none'; script-src 'none'; style-src 'unsafe-inline'; form-action 'self'; frame-ancestors 'none'"
