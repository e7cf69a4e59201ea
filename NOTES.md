# Notes

## Rules that must always hold
These are about the lines that the relay reads, and the phrases that it finds in them. README.md's limits say what it can miss.

1. An instruction is confirmed only when the other station says back the action, lift, chair and negation that were first sent. Its sender can never confirm it, even after a swap.
2. A garbled number is never agreed on, and a stop is never garbled.
3. My stop is never refused, whether I'm a trainee or an instructor, and waits for nobody to say it back. After it, nothing that was unconfirmed for that lift can ever be confirmed.
4. A stopped lift doesn't run again until an all-clear for its latest stop stands from each trainee, and from each end. One that was taken back never helps, however we swap.
5. Once I've said "not clear" or "do not start", other than in a say-back that's passed on, my lift doesn't run until I give a new all-clear, even if it was running.
6. A negation that's out of place is refused, unless its line stops the lift. It's never applied to the action, and never dropped.
7. No negation or stop word of the supplied table is lost because of the language that I joined in.
8. An all-clear, a start or a say-back with a word that the table lacks never helps to start a lift.
9. A number in words is never confirmed if it runs on, which means that the table lacks the word straight after it in its clause.
10. Only an instructor can garble, review, watch, see scores or use the instructor's stop. An instructor can't clear or start a lift.
11. The review credits whoever caught a garble first, and never a receiver who has repeated it. No drill is both caught and missed from one station.
12. No count in a score ever goes down.
13. A watcher who stays connected misses no line. Watching changes nothing for trainees, even if the watcher stalls or leaves: the same lines, the same credit, and no stop held up.
14. Nobody changes ends unless both have asked since their lift's latest stop or swap.
15. Across a swap, I get every line that's meant for me, once and in order, and none that's meant only for my partner.

## Other rules

### Connections
- A refused first line closes the connection. A later one doesn't.
- Instructions and all-clears are refused while the other station is empty. Stops aren't.
- An instructor's lines are carried out in order, so their stop doesn't overtake their earlier commands.

### Stops and warnings
- After a command, only the table's exact phrases for "do not stop" keep a stop word from being a stop. So `SAY No! Stop!` and `SAY Lift 3 nicht abstellen` are stops, and so is a say-back with a stop word.
- A stop's `MEANS` line gives its first chair, unless that number runs on, or another follows in its clause, as in `chair 20 or 21`. It never gives a later chair instead. The same goes for a warning that stops a lift.
- An instructor's line that begins with the word `STOP` is a stop even if the table lacks that word. A well-formed `GARBLE`, `REVIEW`, `WATCH` or `SCORES` is never one, whatever the table holds.
- "Do not stop" is refused while the lift is stopped, as a move is.
- Neither an all-clear nor an offer to swap expires with time. A stop of a lift that's already stopped ends an offer, but a warning that only withdraws an all-clear doesn't.

### Refusals
- A message with several faults is refused for the first of these: it's unreadable, is a question, has no action or two, has a number that's neither the lift's nor the chair's or that runs on, has two chairs or a chair with no number, has a negation that doesn't count, or has two lifts.
- A message is refused if it has two negations on one side of the action, or has a negation and gives the action twice.
- `unknown_word` comes after `not_open` and the refusals for how a message is worded. It comes before the others that depend on the lift, such as `stale` and `not_clear`. It's only for a `CLEAR` that means all-clear, and a `SAY` or a `BACK` that means start.
- Up to 20 instructions can wait on one lift.

### Words
- Every language's phrases are understood from everyone, except number words, and a foreign negation with an action of another language. Where two languages that are both foreign to the speaker share a phrase, a negation wins.
- A number isn't the lift's or the chair's if punctuation comes before it and more words follow in its clause, as in `Stop the lift! 2 people fell`. The exceptions are `#`, `№`, `°`, `:` and the period after a phrase of several words, such as `Lift Nr.`.
- A hyphen or an apostrophe inside a word doesn't end a clause. Any usual stand-in for an apostrophe counts as one, such as ‘, ʼ or ′.
- A hyphen only joins a negation to a word or a number if there's no space beside it, and a dash doesn't. One inside the negation's own phrase, as in `don-t` or `ne-pas`, does no harm.
- A negation still counts with any punctuation for its apostrophe, as in `don;t` or `don' t`. With a stop word, that's a stop.
- A negation inside a longer phrase of the table, such as "no problem", is part of that phrase. It still makes a warning, so an all-clear or a said-back start that has one is refused with `loose_negation`, or stops a running lift.
- An invisible character, such as a text-direction mark, changes nothing in the words of a message, and doesn't count as a space. One beside a command can undo the command, as README.md's limits say.
- A stop or a warning counts even in an unreadable line, if its own words are whole. What's unreadable is passed on as �.
- What follows ESC may be a key's or the next word's. It's read in the way that gives a stop, or else a negation, or else another phrase. So Escape and then `salt` is taken for Alt-S and the stop `alt`.

### Drills and scores
- A garble swaps a number's last two digits, or else changes it by one.
- The receiver catches a garble by asking again or saying the right number, before repeating it. A refused say-back doesn't count as repeating it. The sender catches it by objecting or canceling while the verdict is held. Otherwise the relay does, and at once if the say-back has a slip of its own.
- While a verdict is held, the receiver's `BACK` isn't passed on, so a warning in it counts. On a stopped lift it's still answered with `WAIT`, even if it has just canceled that start.
- An instruction's drill and held verdict stay with its sender and receiver across a swap.
- A lift keeps its latest 100 drills for review, and drops none that's still open.
- A say-back is both a slip and a catch if it puts the garbled number right and gets something else wrong.
- A `JOIN` that's refused gives its name no score.

### Watching
- Watching a lift doesn't count as joining it. A watch belongs to one connection, and not to the instructor's name.
- A watcher is sent `TOLD` when the line is queued for the station, so one that's leaving may never read it. `STOPPED` comes after the `TOLD` lines of that stop.
