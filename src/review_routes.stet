// The routes by which a contact reviews and answers a proposal in a browser.
import error
import server/http { Anyone }
import server/verbs { Verbs }
import ./answers { Answer, Answers }
import ./codes
import ./email { Email }
import ./pages { Banner }
import ./review_content
import ./store

// Every form is posted to the link's own address, so a browser that reopens a page gets the first.
pub fn add_routes(edit router: http.Router<Text>) {
  router.read("GET /proposals/:id/review", open_link)

  router.with(http.Options { cpu: store.cpu_limit, sensitive: true }, group => {
    group.write("POST /proposals/:id/review", submit)
  })
}

// A refusal that the handlers below didn't make, such as the limit's, is a page too. Every other
// route's is JSON.
pub fn errors(request: http.Request, failure: error.Error) -> http.Response {
  if request.route() == "/proposals/:id/review"
      and request.path.split('/').get(2) is some(number)
      and number.to_int() is some(id) {
    return pages.form(id, "", :failed(failure.status))
  }

  http.json_errors(request, failure)
}

// Mail scanners open links, so this can't reach the database or the relay.
fn open_link(_: Anyone, id: Int) -> http.Response uses nothing { pages.form(id, "", none) }

type Button = show | new_code | approve | reject
data Sent is http.Form { email: Text = "", code: Text = "", button: Button = :show }

// The buttons call the JSON routes' handlers, so they're judged by the same rules.
fn submit(caller: Anyone<Answers>, request: http.Request, id: Int, sent: Sent) -> http.Response {
  // Only "Approve" and "Reject" change a block, each with its own verdict, for the form's address
  // and code.
  claim before store.update(_, _, cause) {
    Email.read(sent.email.trim()) is some(email)
      and sent.button is :approve | :reject
      and answers.is_from(
        cause,
        id,
        Answer { email, code: sent.code },
        if sent.button == :approve { :approve } else { :reject },
      )
  }

  claim if sent.button != :new_code { codes.request never called }

  // A proposal is shown only as it was just found for that address and code.
  claim before pages.proposal(shown, _, _) {
    any review_content.find(given_id, email, code) returned found {
      found == shown
        and given_id == id
        and Email.read(sent.email.trim()) == email
        and code == sent.code
    }
  }

  // A phone's keyboard often adds a space.
  email = Email.read(sent.email.trim()) else return pages.form(id, sent.email, :bad_address)
  answer = Answer { email, code: sent.code }

  banner: Banner? = match sent.button {
    :show => none
    :new_code => {
      answers.send_new_code(caller, request, id, answers.CodeWanted { email })
      return pages.form(id, sent.email, :code_requested)
    }
    :approve => banner_of(() => answers.approve(caller, id, answer))
    :reject => banner_of(() => answers.reject(caller, id, answer))
  }

  if banner == :bad_code { return pages.form(id, sent.email, banner) }

  // An answer stands, even if its code has just stopped being valid.
  found = review_content.find(id, email, sent.code) catch error.Error { code: "bad_code", .. } {
    return pages.form(id, sent.email, banner else :bad_code)
  }

  pages.proposal(found, answer, banner)
}

fn banner_of(send: fn() -> answers.Outcome fails error.Error) -> Banner {
  outcome = send() catch e {
    match e.code {
      "bad_code" => return :bad_code
      "not_asked" => return :not_asked
      "applied" | "rejected" | "lapsed" => return :too_late
      else => fail e
    }
  }

  match outcome.status {
    :pending => :approved
    :applied => :applied
    :rejected => :rejected
    :lapsed => panic("an answer to a proposal that has lapsed is refused")
  }
}
