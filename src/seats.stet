// Where a trainee sits: at one end of a numbered lift.
import unicode

pub const max_number = 9_999

// The number of a lift or a chair.
pub type Number = Int where 0 <= it <= max_number

pub type End = bottom | top

pub fn End.other(self) -> End {
  claim result != self

  match self {
    :bottom => :top
    :top => :bottom
  }
}

pub data Seat { lift: Number, end: End }

pub fn Seat.opposite(self) -> Seat { Seat { lift: @lift, end: @end.other() } }

// Stands for a trainee's connection, which outlasts a swap. `home` is their end whenever the lift
// has had an even number of swaps, so it needn't be the one that they joined at.
pub data Link { lift: Number, home: End }

// A trainee's name is shown to others, so it can't hold anything that would pass for a message.
pub type Name = Text where is_name(it)

fn is_name(text: Str) -> Bool {
  1 <= text.size <= 64
    and text.chars.all(c => unicode.is_letter(c) or c.is_digit() or c is '-' | '_')
}
