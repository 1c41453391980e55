// The routes by which a contact reviews and answers a proposal in a browser.
import server/http { Anyone }
import server/verbs { Verbs }
import ./answers { Answers }
import ./email { Email }
import ./pages

// Every form is posted to the link's own address, so a browser that reopens a page gets the first.
pub fn add_routes(edit router: http.Router<Text>) {
  router.read("GET /proposals/:id/review", open_link)
  router.write("POST /proposals/:id/review", submit)
}

fn open_link(_: Anyone, id: Int) -> http.Response { pages.form(id, "", none) }

type Button = new_code
data Sent is http.Form { email: Text = "", button: Button }

fn submit(caller: Anyone<Answers>, request: http.Request, id: Int, sent: Sent) -> http.Response {
  // A phone's keyboard often adds a space.
  email = Email.read(sent.email.trim()) else return pages.form(id, sent.email, :bad_address)

  answers.send_new_code(caller, request, id, answers.CodeWanted { email })
  pages.form(id, sent.email, :code_requested)
}
