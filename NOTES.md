# Notes

## Open questions
1. **Should a number in words count when a harmless word and then an unknown one follow it?** By the ticket's rule it does, so that `chair twelve on the ramp` works. But accents don't matter, so Italian's `e` ("and") is the table's `è` ("is"), and `seggiola cento e ventuno` (121) is chair 100. Taking `è` out of the table would mend that, and would have `seggiovia 3 è libera` refused as an all-clear.

## Rules that must always hold
1. An instruction is confirmed only when the other station says back the action, lift, chair and negation that were first sent. Its sender can never confirm it, even after a swap.
2. A garbled number is never agreed on, and a stop is never garbled.
3. My stop is never refused, whether I'm a trainee or an instructor, and waits for nobody to say it back.
4. After a stop, nothing that was unconfirmed for that lift can ever be confirmed.
5. A stopped lift doesn't run again until both stations have given an all-clear since the latest stop. That means one that still stands from each trainee, and from each end.
6. Only an instructor can garble, review, watch, see scores or use the instructor's stop, and the review credits whoever caught the mistake first. A receiver who has repeated a garble never gets the credit for it.
7. Once I've said "not clear" or "do not start", other than in a say-back that's passed on, my lift doesn't run until I give a new all-clear, even if it was running.
8. A negation that's out of place is refused, unless its line stops the lift. It's never applied to the action, and never dropped.
9. An all-clear, a start or a say-back with a word that the table lacks never helps to start a lift.
10. An instructor can't clear or start a lift.
11. Watching changes nothing for trainees, even if the watcher stalls or leaves: the same lines, the same credit, and no stop held up.
12. A watcher who stays connected misses no line.
13. No count in a score ever goes down, and no drill is both caught and missed from one station.
14. Nobody changes ends unless both have asked since their lift's latest stop or swap.
15. Across a swap, I get every line that's meant for me, once and in order, and none that's meant only for my partner.
16. No negation or stop word of the supplied table is lost because of the language that I joined in.
17. An all-clear that was taken back never helps to start a lift, however we swap.
18. A number in words that runs on into a word that the table lacks is never confirmed.

## Other rules
- A stop always stops the speaker's own lift, and also any other that it names. A wrong number in a panic shouldn't leave the speaker's lift running.
- Only "lift N" names another lift, and the speaker isn't told which others stopped.
- A stop word that's misspelled, backspaced over or not in UTF-8 is no stop.
- An instructor's `STOP 3` or `STOP lift 3` stops that lift, if anyone has ever joined it. Any other line of theirs with a stop word, in any language, stops every lift that anyone has joined.
- An instructor's line that begins with the word `STOP` is a stop even if the table lacks that word. A well-formed `GARBLE`, `REVIEW`, `WATCH` or `SCORES` is never one, whatever the table holds.
- An instructor's lines are carried out in order, so their stop doesn't overtake their earlier commands.
- Watching a lift doesn't count as joining it. A watch belongs to one connection, and not to the instructor's name.
- A watcher is sent `TOLD` when the line is queued for the station, so one that's leaving may never read it. `STOPPED` comes after the `TOLD` lines of that stop.
- Only a say-back that's passed on is scored, and only an `AGAIN` that's answered with `HEAR`. A say-back can be both a slip and a catch, if it puts the garbled number right and gets something else wrong.
- Scores follow the exact name, for the first 1,000 names to be seated. A `JOIN` that's refused doesn't count.
- A dead link is left to TCP keepalive, so it takes minutes to stop its lift and free its seat.
- A stop's `MEANS` line gives its first chair, unless another number follows in that clause, as in `chair 20 or 21`, or it's a number in words that doesn't count. It never gives a later chair instead.
- After a command, "do not stop" isn't a stop, but only in the exact words that the phrase table lists for it. Any other line with a stop word is a stop, such as `SAY No! Stop!` and `SAY Lift 3 nicht abstellen`.
- A line that would get `ERR usage` has no command, so any stop word in it is a stop, as in `BACK do not stop lift 3`.
- When the receiver repeats a garbled number faithfully, the relay holds its verdict for ten seconds, so that the sender can object first.
- While a verdict is held, the receiver's `BACK` isn't passed on, so a warning in it counts. On a stopped lift it's still answered with `WAIT`, even if it has just canceled that start.
- An all-clear is fresh if it quotes the number of the latest stop. It doesn't expire with time.
- Only an all-clear's words are checked, so a symbol, or a question with no question mark, doesn't have it refused.
- Nothing outlives the server, not even the instructor's review or the scores. Every lift begins stopped, so restarting the server can't undo a stop.
- A station that leaves or is disconnected stops its lift. That includes one that sends an overlong line, or stops reading.
- A refused first line closes the connection. A later one doesn't.
- An offer to swap doesn't expire, and only a stop or the swap ends it. A stop of a lift that's already stopped does, but a warning that only withdraws an all-clear doesn't.
- An instruction's drill and held verdict stay with its sender and receiver across a swap, as the instruction does.
- Instructions and all-clears are refused while the other station is empty. Stops aren't.
- Stops and all-clears aren't said back. A say-back with a stop word in it is a stop.
- A message is refused if it's a question, has two actions, two lifts or two chairs, has a number that's neither's, or has two negations on one side of the action. It's also refused if it has a negation and gives the action twice.
- A number isn't the lift's or the chair's if punctuation comes before it and more words follow in its clause, as in `Stop the lift! 2 people fell`. The exceptions are `#`, `№`, `°`, `:` and the period after a phrase of several words, such as `Lift Nr.`.
- A message with a stray negation gets another refusal than `loose_negation` if it's also unreadable or a question, has no action or two, has a stray number, or has a chair with no number.
- `unknown_word` comes after `not_open` and the refusals for how a message is worded, such as `loose_negation`. It comes before the others that depend on the lift, such as `stale` and `not_clear`. It's only for a `CLEAR` that means all-clear, and a `SAY` or a `BACK` that means start.
- A hyphen only joins a negation to a word or a number if there's no space beside it, and a dash doesn't. One inside the negation's own phrase, as in `don-t` or `ne-pas`, does no harm.
- A hyphen or an apostrophe inside a word doesn't end a clause. Any usual stand-in for an apostrophe counts as one, such as ‘, ʼ or ′.
- A negation still counts with any punctuation for its apostrophe, as in `don;t` or `don' t`. With a stop word, that's a stop.
- An invisible character, such as a text-direction mark, changes nothing in a trainee's words. It doesn't count as a space.
- A stop or a warning counts even in an unreadable line, if its own words are whole. What's unreadable is passed on as �.
- What follows ESC may be a key's or the next word's. It's read in the way that gives a stop, or else a negation, or else another phrase. So Escape and then `salt` is taken for Alt-S and the stop `alt`.
- Every language's phrases are understood from everyone, except number words, and a foreign negation with an action of another language. Where two languages that are both foreign to the speaker share a phrase, a negation wins.
- In a warning, the command `CLEAR` counts as a phrase for all-clear, so `CLEAR 0 no, wait` withdraws. "Do not stop" counts as a negation.
- A warning that stops a running lift is shown as any stop is: `STOP` has the words after the command, and `MEANS` has their first chair.
- A negation inside a longer phrase of the table, such as "no problem", is part of that phrase. It still makes a warning, so an all-clear or a said-back start that has one is refused with `loose_negation`, or stops a running lift. The supplied table has no such phrase, apart from "do not stop" and "Not-Aus", which is a stop.
- "Do not stop" is refused while the lift is stopped, as a move is.
- Up to 20 instructions can wait on one lift.
- A garble swaps a number's last two digits, or else changes it by one.
- The receiver catches a garble by asking again or saying the right number, before repeating it. A refused say-back doesn't count as repeating it. The sender catches it by objecting or canceling while the verdict is held. Otherwise the relay does, and at once if the say-back has a slip of its own.
- A lift keeps its latest 100 drills for review, and drops none that's still open.
