// How the page says that a name won't do.
import ../rules/nicknames { Refusal, most_characters }

pub fn explain(why: Refusal) -> Text {
  match why {
    :blank => "A name needs at least one character that isn’t a space."
    :too_long => "That’s too long. A name can have up to {most_characters} characters."
    :like_a_packets_plant => "That name is kept for one of Gran’s packets and its plants."
    :like_the_pages_words => "The page uses those words itself, so they can’t be a kernel’s name."
    :taken(name) => "Another kernel is already called {name}."
  }
}
