// A contact's email address.
import smtp

// In lower case, so that one address can't be listed twice under two spellings.
pub type Email = distinct Text

pub Email is Shown, FromText {
  misfit = "must be an email address"

  fn text(self) -> Text { Text(self) }

  fn read(text: Str) -> Email? { Email((try smtp.Address.parse(text)).as_str().lower_ascii()) }
}
