// What each signed-in instructor has yet to be sent.
import shared_state { Queue, Table, Tx, Visitor }
import tasks

// An instructor's next line isn't read while more than this of their answers is unsent.
const max_answers_size = 1 << 20
const feed_changed = tasks.Notify.new()

// Each connection has a feed of its own, even if two share a token.
pub type FeedId = Int

pub type Feed {
  texts: Queue<Frozen<Text>> = Queue(),  // Adding one doesn't copy those that are waiting.
  answers_size: Int = 0,
  pub readonly is_last: Bool = false,  // The connection ends after these texts.
}

fn Feed.visit_tables(edit self, edit visitor: Visitor) { @texts.visit(edit visitor) }

pub fn Feed.joined(self) -> Text {
  var whole = ""
  @texts.each(text => whole.add(text.value))
  whole
}

pub type Feeds { last_id: FeedId = 0, feeds: Table<FeedId, Feed> = Table() }

pub fn Feeds.new() -> Feeds { Feeds {} }

pub fn Feeds.visit_tables(edit self, edit visitor: Visitor) {
  @feeds.visit_with_rows(edit visitor, Feed.visit_tables)
}

// This is woken whenever the feed changes.
pub fn signal(id: FeedId) -> tasks.Notify { feed_changed.derive(id) }

pub fn Feeds.open(edit self) -> FeedId {
  @last_id += 1
  @feeds.put(@last_id, Feed {})
  @last_id
}

pub fn Feeds.is_open(self, id: FeedId) -> Bool { @feeds.has(id) }

// Has the connection end once what's queued has been sent.
pub fn Feeds.finish(edit self, edit tx: Tx, id: FeedId) {
  edit feed = @feeds.get_to_edit(id) else return
  feed.is_last = true
  tx.wake_all(signal(id))
}

pub fn Feeds.close(edit self, edit tx: Tx, id: FeedId) {
  @feeds.remove(id)
  tx.wake_all(signal(id))
}

// An answer is queued whole, however many lines it has.
pub fn Feeds.answer(edit self, edit tx: Tx, id: FeedId, answer: Str) {
  edit feed = @feeds.get_to_edit(id) else return
  if feed.is_last { return }
  feed.texts.push_back(Frozen.of("{answer}\n"))
  feed.answers_size += answer.size
  tx.wake_all(signal(id))
}

pub fn Feeds.has_room_for_answer(self, id: FeedId) -> Bool {
  feed = @feeds.get(id) else return true
  feed.is_last or feed.answers_size <= max_answers_size
}

pub fn Feeds.has_output(self, id: FeedId) -> Bool {
  feed = @feeds.at(id)
  feed.is_last or not feed.texts.is_empty()
}

pub fn Feeds.take_output(edit self, edit tx: Tx, id: FeedId) -> Feed {
  tx.wake_all(signal(id))
  replace(edit @feeds.at_to_edit(id), Feed {})
}
