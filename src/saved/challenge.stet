// A challenge, as it's saved. A form shows the message that follows each `where`.
import time

pub type Title = Text
  where not it.is_blank() and it.char_count() <= 80, "Enter a name of up to 80 characters."

pub type Blurb = Text where it.char_count() <= 500, "Keep the description to 500 characters."

pub data Details { title: Title, blurb: Blurb = "", first_day: time.Date, last_day: time.Date }

pub type Stage = draft | open | closed

pub const max_prompts = 50

pub type PromptText = Text
  where not it.is_blank() and it.char_count() <= 100, "Enter a prompt of up to 100 characters."

pub type Hint = Text where it.char_count() <= 200, "Keep the hint to 200 characters."

pub data Prompt { key id: Int, text: PromptText, hint: Hint = "" }

pub data Challenge {
  details: Details,
  stage: Stage = :draft,
  prompts: List<Prompt> = [],  // in the card's order
  last_prompt_id: Int = 0,     // so that a removed prompt's id is never used again

  // Their user ids, as of its last closing. It's empty if an earlier release closed it, and so
  // everyone there keeps their place.
  librarians_at_close: List<Text> = [],
} where details.first_day <= details.last_day and prompts.size <= max_prompts

pub fn Challenge.prompt(self, id: Int) -> Prompt? {
  @prompts.first_where(prompt => prompt.id == id)
}
