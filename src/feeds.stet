// Which lifts each signed-in instructor watches, and what each has yet to be sent.
import shared_state { Queue, Table, Tx, Visitor }
import tasks
import ./seats { Number }

// A watcher who falls further behind is disconnected. The allowance for each lift is more than one
// stop can cause there, so that a stop of every lift doesn't drop a watcher who is keeping up.
const max_shown_size = 256 << 10
const allowance_per_lift = 16 << 10

// An instructor's next line isn't read while more than this of their answers is unsent.
const max_answers_size = 1 << 20
const piece_size = 64 << 10
const feed_changed = tasks.Notify.new()

// Each connection has a feed of its own, even if two share a token.
pub type FeedId = Int

pub type Feed {
  texts: Queue<Frozen<Text>> = Queue(),  // Adding one doesn't copy those that are waiting.
  answers_size: Int = 0,
  shown_size: Int = 0,
  lifts_watched: Int = 0,
  pub readonly is_last: Bool = false,  // The connection ends after these texts.
}

fn Feed.visit_tables(edit self, edit visitor: Visitor) { @texts.visit(edit visitor) }

// Takes the text for one write. Until then, a line is shared by all who watch its lift.
pub fn Feed.take_piece(edit self) -> Text? {
  var piece = ""
  while piece.size < piece_size and @texts.pop_front() is some(text) { piece.add(text.value) }
  if piece.is_empty() { none } else { piece }
}

pub type Feeds {
  last_id: FeedId = 0,
  feeds: Table<FeedId, Feed> = Table(),
  watchers: Table<Number, Set<FeedId>> = Table(),
}

pub fn Feeds.new() -> Feeds { Feeds {} }

pub fn Feeds.visit_tables(edit self, edit visitor: Visitor) {
  @feeds.visit_with_rows(edit visitor, Feed.visit_tables)
  @watchers.visit(edit visitor)
}

// This is woken whenever the feed changes.
pub fn signal(id: FeedId) -> tasks.Notify { feed_changed.derive(id) }

pub fn Feeds.open(edit self) -> FeedId {
  @last_id += 1
  @feeds.put(@last_id, Feed {})
  @last_id
}

pub fn Feeds.is_open(self, id: FeedId) -> Bool { @feeds.has(id) }

// Has the connection end once what's queued has been sent.
pub fn Feeds.finish(edit self, edit tx: Tx, id: FeedId) {
  edit feed = @feeds.get_to_edit(id) else return
  feed.is_last = true
  tx.wake_all(signal(id))
}

pub fn Feeds.close(edit self, edit tx: Tx, id: FeedId) {
  for lift in @watchers.keys_where((_, ids) => ids.has(id)) { @unwatch(id, lift) }
  @feeds.remove(id)
  tx.wake_all(signal(id))
}

// An answer is queued whole, however many lines it has.
pub fn Feeds.answer(edit self, edit tx: Tx, id: FeedId, answer: Str) {
  edit feed = @feeds.get_to_edit(id) else return
  if feed.is_last { return }
  feed.texts.push_back(Frozen.of("{answer}\n"))
  feed.answers_size += answer.size
  tx.wake_all(signal(id))
}

pub fn Feeds.has_room_for_answer(self, id: FeedId) -> Bool {
  feed = @feeds.get(id) else return true
  feed.is_last or feed.answers_size <= max_answers_size
}

pub fn Feeds.has_output(self, id: FeedId) -> Bool {
  feed = @feeds.at(id)
  feed.is_last or not feed.texts.is_empty()
}

pub fn Feeds.take_output(edit self, edit tx: Tx, id: FeedId) -> Feed {
  tx.wake_all(signal(id))
  edit feed = @feeds.at_to_edit(id)
  replace(edit feed, Feed { lifts_watched: feed.lifts_watched, is_last: feed.is_last })
}

// ## Watching

pub fn Feeds.watch(edit self, id: FeedId, lift: Number) {
  edit feed = @feeds.get_to_edit(id) else return
  if @watchers.get_or_insert(lift, Set()).add(id) { feed.lifts_watched += 1 }
}

pub fn Feeds.unwatch(edit self, id: FeedId, lift: Number) {
  edit ids = @watchers.get_to_edit(lift) else return
  if not ids.has(id) { return }
  ids.swap_remove(id)
  if ids.is_empty() { @watchers.remove(lift) }
  @feeds.at_to_edit(id).lifts_watched -= 1
}

// Queues a line for each of the lift's watchers. It's only put together if there are any.
pub fn Feeds.show(edit self, edit tx: Tx, lift: Number, line: fn() -> Text) {
  ids = @watchers.get(lift) else return
  text = Frozen.of("{line()}\n")
  for id in ids {
    @feeds.at_to_edit(id).show(text)
    tx.wake_all(signal(id))
  }
}

fn Feed.show(edit self, text: Frozen<Text>) {
  if @is_last { return }
  @shown_size += text.value.size
  @is_last = @shown_size > max_shown_size + @lifts_watched * allowance_per_lift
  @texts.push_back(if @is_last { Frozen.of("BYE you fell too far behind\n") } else { text })
}
