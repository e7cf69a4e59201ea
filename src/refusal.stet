// Why a line was refused. The client gets ERR, the case's name and the advice.
pub table Refusal | advice: Str {
  join_first      | "begin with JOIN lift bottom|top name"
  unknown         | "there's no such command"
  taken           | "someone is already at that station"
}

pub fn Refusal.line(self) -> Text { "ERR {@name} {@advice}" }
