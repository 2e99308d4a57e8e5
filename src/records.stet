// The rows that the server saves. A form shows the message that follows each `where`.
import email { Email }
import ../share/money { Amount }

pub type Name = Text
  where not it.is_blank() and it.char_count() <= 100, "Enter a name of up to 100 characters."

// `limit` is how much of their work the illustrator will have started and not been paid for.
pub data Client { name: Name, email: Email?, limit: Amount }
