// Where a trainee sits, which a swap changes, and who they are, which it doesn't.
import unicode

pub const max_number = 9_999

// The number of a lift or a chair.
pub type Number = Int where 0 <= it <= max_number

pub type End = bottom | top

pub fn End.other(self) -> End {
  claim result != self

  match self {
    :bottom => :top
    :top => :bottom
  }
}

pub data Seat { lift: Number, end: End }

pub fn Seat.opposite(self) -> Seat { Seat { lift: @lift, end: @end.other() } }

// One of the pair of trainees on a lift.
pub type Member = first | second

pub fn Member.other(self) -> Member {
  claim result != self

  match self {
    :first => :second
    :second => :first
  }
}

// How the relay knows a trainee, from joining to leaving. A newcomer gets the id that goes with the
// empty seat. Only `Seating` knows which id is in which seat.
pub data TraineeId { lift: Number, member: Member }

pub fn TraineeId.partner(self) -> TraineeId { TraineeId { lift: @lift, member: @member.other() } }

// A trainee's name is shown to others, so it can't hold anything that would pass for a message.
pub type Name = Text where is_name(it)

fn is_name(text: Str) -> Bool {
  1 <= text.size <= 64
    and text.chars.all(c => unicode.is_letter(c) or c.is_digit() or c is '-' | '_')
}
