// The routes by which a contact reviews and answers a proposal in a browser.
import error
import server/http { Anyone }
import server/verbs { Verbs }
import ./answers { Answers }
import ./email { Email }
import ./pages
import ./review

// Every form is posted to the link's own address, so a browser that reopens a page gets the first.
pub fn add_routes(edit router: http.Router<Text>) {
  router.read("GET /proposals/:id/review", open_link)
  router.with(http.Options { sensitive: true }, group => {
    group.write("POST /proposals/:id/review", submit)
  })
}

fn open_link(_: Anyone, id: Int) -> http.Response { pages.form(id, "", none) }

type Button = show | new_code
data Sent is http.Form { email: Text = "", code: Text = "", button: Button = :show }

fn submit(caller: Anyone<Answers>, request: http.Request, id: Int, sent: Sent) -> http.Response {
  // A phone's keyboard often adds a space.
  email = Email.read(sent.email.trim()) else return pages.form(id, sent.email, :bad_address)

  match sent.button {
    :show => {
      found = review.find(id, email, sent.code) catch error.Error { status: 403, .. } {
        return pages.form(id, sent.email, :bad_code)
      }

      pages.proposal(found, none)
    }
    :new_code => {
      answers.send_new_code(caller, request, id, answers.CodeWanted { email })
      pages.form(id, sent.email, :code_requested)
    }
  }
}
