// A challenge, as it's saved. A form shows the message that follows each `where`.
import time

pub type Title = Text
  where not it.is_blank() and it.char_count() <= 80, "Enter a name of up to 80 characters."

pub type Blurb = Text where it.char_count() <= 500, "Keep the description to 500 characters."

pub data Details { title: Title, blurb: Blurb = "", first_day: time.Date, last_day: time.Date }

pub type Stage = draft | open | closed

pub data Challenge { details: Details, stage: Stage = :draft }
  where details.first_day <= details.last_day
