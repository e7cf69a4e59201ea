// Which negations apply to a message's action.
part of reading

// README.md's rule, for the claims: a negation is in the action's clause, and is right before the
// action, right after it, or last in that clause.
spec fn belongs_to(spoken: [Word], negation: Token, action: Token) -> Bool {
  is_last = negation.end >= spoken.size or spoken[negation.end].clause != action.clause
  negation.clause == action.clause
    and (negation.end == action.first or action.end == negation.first or is_last)
}

// There may be a negation on each side of the action, as in "ne ralentissez pas", but two on one
// side could cancel.
fn Message.is_negated(self) -> Bool {
  // A message with no negation isn't refused, and nor is one whose only negation is in its place.
  claim if not @tokens.any(token => token.term is some(:negation)) { succeeds }
  claim if @tokens.filter(token => token.term is some(:negation)) is [negation]
      and @tokens.filter(token => token.action() is not none) is [action]
      and action.term is some(:action(_)) {
    succeeds == belongs_to(@words, negation, action)
  }

  // What `read` claims of negations comes from these two.
  claim if succeeds {
    every negation in @tokens {
      if negation.term is some(:negation) {
        result and any action in @tokens {
          action.action() is not none and belongs_to(@words, negation, action)
        }
      }
    }
  }

  claim if succeeds and not result and @tokens.any(token => token.term is some(:not_stop)) {
    @tokens.any(token => token.term is some(:action(_)))
  }

  negations = @tokens.filter(token => token.term is some(:negation))
  actions = @tokens.filter(token => token.action() is not none)
  if negations.is_empty() { return actions.all(token => token.term is some(:not_stop)) }

  [action] = actions else fail Refusal.loose_negation
  before = negations.count(negation => negation.first < action.first)
  is_plain = action.term is not some(:not_stop)
    and negations.all(negation => @is_in_place(negation, action))
    and before <= 1
    and negations.size - before <= 1
  if not is_plain { fail Refusal.loose_negation }
  true
}

// A negation counts right before the action, right after it, or as the last word of its clause.
// Anywhere else it may belong to something else, as in "No, slow down" and "slow lift 3 no rush".
fn Message.is_in_place(self, negation: Token, action: Token) -> Bool {
  ends_clause = @words.get(negation.end)?.clause != negation.clause
  negation.clause == action.clause
    and (negation.end == action.first or negation.first == action.end or ends_clause)
}

// Whether this only may be a negation. It may be part of a longer word, as in "non-skiers", or an
// ordinary word of the speaker's or the action's language, as in "Kind in Not helfen".
fn Message.is_doubtful_negation(self, token: Token) -> Bool {
  if token.term is not some(:negation) { return false }
  if @has_hyphen_before(token.first) or @has_hyphen_before(token.end) { return true }

  in_use = [@language]
    + @tokens.filter(other => other.action() is not none).flat_map(action => @languages_of(action))
  not @languages_of(token).any(its => in_use.has(its))
}

// Whether a hyphen joins the word at that position to the one before it.
fn Message.has_hyphen_before(self, at: Size) -> Bool {
  0 < at < @words.size
    and words.visible(@text, @words[at - 1].to, @words[at].from).char_list() is [c]
    and words.is_hyphen(c)
}

fn Message.languages_of(self, token: Token) -> List<Language> {
  @table.languages_of(@words[token.first..token.end], token.term else return [])
}
