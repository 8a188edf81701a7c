// A case, as the clerk records it.

// A form shows the message that follows each `where`.
pub type CaseNumber = Text
  where not it.is_blank() and it.char_count() <= 40, "Enter a case number of up to 40 characters."

pub type CaseTitle = Text
  where not it.is_blank() and it.char_count() <= 200, "Enter a title of up to 200 characters."

pub data Caption { number: CaseNumber, title: CaseTitle }

pub data Case { caption: Caption }
