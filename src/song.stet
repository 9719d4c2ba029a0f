// A song, as the arranger has described it.
import ../share/bars { Bar }
import ../share/occasions { Occasion }

pub type Title = Text
  where not it.is_blank() and it.char_count() <= 100, "Enter a title of up to 100 characters."

pub type Composer = Text where it.char_count() <= 100, "Keep the name to 100 characters."

pub data Details {
  title: Title,
  composer: Composer = "",
  occasion: Occasion = :any_time,
  bar_count: Bar,
}

pub data Song { details: Details }
