// Each trainee's score, which follows their name from lift to lift. relay/scoring_rules.stet says
// what adds to it.
import shared_state { Queue, Table, Visitor }
import ./seats { Name }

const max_names = 1_000

// The things that a score counts, in the order that they're reported.
pub type Mark = agreed | slips | caught | missed | false_alarms

pub type Scores {
  counts: Table<Name, Map<Mark, Int>> = Table(),
  names: Queue<Name> = Queue(),  // In the order that they first joined.
  is_full: Bool = false,         // A name has gone unscored.
}

pub fn Scores.new() -> Scores { Scores {} }

pub fn Scores.visit_tables(edit self, edit visitor: Visitor) {
  @counts.visit(edit visitor)
  @names.visit(edit visitor)
}

pub fn Scores.count(self, name: Name, mark: Mark) -> Int {
  score = @counts.get(name) else return 0
  score.get(mark) else 0
}

// Whether these could be those scores at a later time.
pub spec fn Scores.follows(self, earlier: Scores) -> Bool {
  every name: Name {
    every mark: Mark { @count(name, mark) >= earlier.count(name, mark) }
  }
}

pub fn Scores.enroll(edit self, name: Name) {
  claim @follows(old self)

  if @counts.has(name) { return }
  if @names.size() >= max_names {
    @is_full = true
    return
  }

  @counts.put(name, Map())
  @names.push_back(name)
}

// This does nothing for a name that came too late to be scored.
pub fn Scores.add(edit self, name: Name, mark: Mark) {
  claim @follows(old self)
  claim every other: Name {
    every kind: Mark {
      is_added = other == name and kind == mark and (old @counts).has(name)
      @count(other, kind) == (old self).count(other, kind) + if is_added { 1 } else { 0 }
    }
  }

  edit score = @counts.get_to_edit(name) else return
  score.get_or_insert(mark, 0) += 1
}

// Returns a line with the number of trainees, and then one for each.
pub fn Scores.report(self) -> Text {
  var text = "SCORES {@names.size()}{if @is_full { " full" } else { "" }}"
  @names.each(name => {
    text.add("\nSCORE {name}")
    for mark in Mark.all { text.add(" {mark.name}={@count(name, mark)}") }
  })

  text
}
