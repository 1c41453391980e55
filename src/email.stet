// A contact's email address.
import smtp

// In lower case, so that one address can't be listed twice under two spellings.
pub type Email = distinct Text

pub Email is Shown, FromText {
  misfit = "must be an email address"

  fn text(self) -> Text { Text(self) }

  fn read(text: Str) -> Email? {
    // An address that's accepted can be mailed, and reads back from the database as it was saved.
    claim if result is some(email) {
      smtp.Address.parse(Text(email)) is not none and Text(email).lower_ascii() == Text(email)
    }

    Email((try smtp.Address.parse(text.lower_ascii())).as_str())
  }
}
