// A checklist, as it's saved. A form shows the message that follows each `where`.
import ../../share/limits { largest_maximum, smallest_maximum }

pub type ChecklistName = Text
  where not it.is_blank() and it.char_count() <= 60, "Enter a name of up to 60 characters."

pub type MaxLines = Int
  where smallest_maximum <= it <= largest_maximum, "Choose a number from 3 to 30."

pub data Checklist { name: ChecklistName, max_lines: MaxLines }
