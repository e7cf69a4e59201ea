# Say It Back

A line relay on which trainee ski lift operators practice passing instructions between the bottom and top stations, each in their own language. An instruction is agreed only when the receiver has said back its action, lift, chair and negation. An instructor can have a number garbled on the way, and then review who caught it.

## Running it

    stet build
    export INSTRUCTORS=ida:$(od -An -N16 -tx1 /dev/urandom | tr -d ' ')
    tmp/main --listen 127.0.0.1:7000 --phrases phrases.csv

Trainees connect with any line client, such as `nc 127.0.0.1 7000`. INSTRUCTORS holds `name:token` pairs with commas between them, and without it nobody can sign in as an instructor. Stations don't sign in and nothing is encrypted, so keep the relay on the classroom's network. Nothing is saved.

## An exercise

`>` is what someone types, and `<` is what they're sent. Ann is at the bottom and Bea at the top.

    ann > JOIN 3 bottom en ann
    ann < JOINED 3 bottom
    ann < STOP 0 (the lift is stopped)
    bea > JOIN 3 top de bea
    bea < JOINED 3 top
    bea < STOP 0 (the lift is stopped)
    bea < PAIRED en ann
    ann < PAIRED de bea

A lift begins stopped. Each station answers the latest STOP, by its number, with an all-clear. The start is then an instruction like any other.

    ann > CLEAR 0 lift 3 all clear
    both < CLEARED 0 bottom
    bea > CLEAR 0 Lift 3 alles frei
    both < CLEARED 0 top
    ann > SAY start lift three
    ann < SENT 1 start, lift 3
    bea < HEAR 1 start lift three
    bea < MEANS 1 starten, Lift 3
    bea > BACK 1 Lift drei starten
    ann < SAIDBACK 1 Lift drei starten
    ann < MEANS 1 start, lift 3
    ann < CONFIRMED 1 start, lift 3
    bea < CONFIRMED 1 starten, Lift 3
    both < RUNNING 3

Ida, the instructor, garbles a chair number. Bea repeats what she heard, and Ann has ten seconds to notice before the relay does.

    ida > TEACH her-token
    ida < TEACHING ida
    ida > GARBLE 3 chair
    ida < GARBLING 3 chair
    ann > SAY please slow lift 3 for chair 12
    ann < SENT 2 slow, lift 3, chair 12
    bea < HEAR 2 please slow lift 3 for chair 21
    bea < MEANS 2 langsam, Lift 3, Sessel 21
    bea > BACK 2 Lift 3 langsam, Sessel 21
    bea < WAIT 2
    ann < SAIDBACK 2 Lift 3 langsam, Sessel 21
    ann < MEANS 2 slow, lift 3, chair 21
    ann > WRONG 2
    both < GARBLED 2 chair 12 arrived as 21, caught by ann
    both < DIFFERS 2 chair: sent 12, said back 21
    bea < HEAR 2 please slow lift 3 for chair 12
    bea < MEANS 2 langsam, Lift 3, Sessel 12
    ida > REVIEW 3
    ida < REVIEW 3 drills=1 receiver=0 sender=1 relay=0 nobody=0 open=0
    ida < DRILL 2 sender ann to bea: chair 12 arrived as 21, caught by ann

While the verdict is held, Bea's `AGAIN 2` or `BACK 2` gets only `WAIT 2` again. Nothing is passed on, the ten seconds don't start over, and only Ann or the relay can get the credit. Stops, warnings and refusals work as at any other time.

A stop needs no command. Without one, any stop word is a stop, even in `the brakes don't stop`. The same goes for a line that would get `ERR usage`, such as `back up, the brakes don't stop`. To tell your partner not to stop, send `SAY do not stop lift 3`.

    bea > Halt!
    both < STOP 3 bea: Halt!
    ann < MEANS 3 stop, lift 3
    bea < MEANS 3 stopp, Lift 3
    both < CANCELED 2

## Commands

Lines are UTF-8, of 1,024 bytes at most. An instruction, say-back or all-clear with other bytes in it, or with an arrow or control key, is refused with `ERR unreadable`. A stop or a warning still counts, even if it's typed straight after Escape, or an arrow, Alt or function key. A refusal is `ERR code advice`, and `BYE reason` means that the relay is closing the connection.

| Who | Line | What it does |
|-|-|-|
| A trainee, first | `JOIN lift bottom\|top language name` | Takes a station. Lifts and chairs are numbered 0 to 9999 |
| A station | `SAY words` | Sends an instruction, which has to name the station's lift |
| | anything with a stop word | Stops the lift, and cancels its unconfirmed instructions |
| | `CLEAR n words` | Answers stop n with an all-clear |
| | anything like "not clear" or "do not start" | Takes that all-clear back, or stops a running lift, as below |
| | `SWAP` | Offers to change ends, or accepts the partner's offer |
| The receiver | `BACK n words` | Says instruction n back. After `DIFFERS`, try again |
| | `AGAIN n` | Asks to hear it again, which catches a garble that they haven't repeated |
| The sender | `WRONG n` | Objects to a say-back that has had no verdict |
| | `CANCEL n` | Calls the instruction off |
| An instructor, first | `TEACH token` | Signs in |
| An instructor | `GARBLE lift chair\|lift\|off` | Garbles that number in the lift's next instruction that has one |
| | `REVIEW lift` | Lists the lift's drills, and who caught each |
| | `WATCH lift`, `WATCH lift off` | Begins or ends watching a lift |
| | `SCORES` | Lists each trainee's score |
| | `STOP lift` | Stops that lift |
| | anything else with a stop word | Stops every lift |

## Swapping ends

    ann > SWAP
    both < SWAPPING ann
    bea > SWAP
    ann < SWAPPED 3 top
    bea < SWAPPED 3 bottom

The exercise goes on while an offer stands, and any stop of the lift ends the offer, with no extra line. A swap isn't a stop, and takes no message number: a running lift runs on, and a stopped one stays stopped. `SWAP` is refused if the other station is empty, or if anything comes after it, unless that stops the lift.

Each trainee keeps their name, language, score and all-clear. They also stay the sender or the receiver of each waiting instruction, so nobody can say back their own. An instructor's garble order and watches stay with the lift, and a watcher sees the second `SWAP` at the old end and each `SWAPPED` at the new one.

A restart needs a standing all-clear from each trainee, and one from each end. So if Ann clears the bottom, they swap, and Bea clears the bottom too, a start gets `ERR not_clear` until the top has been cleared. If both ends were cleared before the swap, nothing more is needed. But a warning from either trainee then takes back both: their own, and the one for the end where they now are.

## Watching

    ida > WATCH 3
    ida < WATCHING 3 running bottom=ann top=bea
    ida < TYPED 3 bottom ann SAY slow lift 3
    ida < TOLD 3 bottom ann SENT 2 slow, lift 3
    ida < TOLD 3 top bea HEAR 2 slow lift 3
    ida < TOLD 3 top bea MEANS 2 langsam, Lift 3
    ida < GONE 3 top bea
    ida < TOLD 3 bottom ann LEFT bea

A watcher gets `TYPED` for each nonblank line from a seated trainee, even a refused one, `TOLD` for each line that a station is sent except `BYE`, and `GONE` when a station's connection ends. Each station's lines come in order, a `TYPED` or `GONE` comes before the lines that it causes, and none splits an answer of several lines. Nobody need have joined the lift yet. An instructor can watch many lifts, and many can watch one. Trainees aren't told.

## An instructor's stop

    ida > STOP 3
    ida < STOPPED 3
    both < STOP 4 instructor ida: STOP 3
    ann < MEANS 4 stop, lift 3
    bea < MEANS 4 stopp, Lift 3

Only `STOP 3` or `STOP lift 3`, in any letter case, stops just one lift. Any other line with a stop word, in any of the table's languages, stops every lift that anyone has ever joined, and gets `STOPPED all`. So does a `STOP` for a lift that nobody has joined. Only its two stations can restart a lift.

## Scores

`SCORES` gives the number of trainees, and then a line for each, in the order that they first joined.

    ida > SCORES
    ida < SCORES 2
    ida < SCORE ann agreed=0 slips=0 caught=1 missed=0 false_alarms=0
    ida < SCORE bea agreed=1 slips=0 caught=0 missed=1 false_alarms=0

| Count | What it counts |
|-|-|
| `agreed` | Their say-backs that were confirmed |
| `slips` | Their say-backs that meant neither what was sent nor what they last heard for that instruction |
| `caught` | Drills credited to them, as receiver or sender |
| `missed` | Drills that they said back without earning the credit, or in which, as sender, they let the ten seconds run out. Each misses a drill once at most, and a later stop doesn't undo that |
| `false_alarms` | Instructions that weren't garbled, but that they asked to hear again before any say-back. Each counts once |

Only a say-back that's passed on counts, and a refused `AGAIN` doesn't.

## Negations

A negation counts only where it's right before the action's phrase, right after it, or the last word of the action's clause, which ends at punctuation or at the end of the line. So `do not slow lift 3`, `ne ralentissez pas le télésiège 3` and `Verlangsamen Sie Lift 3 nicht, danke` are negated. An instruction, say-back or all-clear with a negation anywhere else, such as `slow lift 3 no rush` or `No, slow lift 3`, is refused with `ERR loose_negation`.

So is one whose negation may really be another word:

- **A hyphen joins it to another word,** as in `unload non-skiers`, `Not-Entladen` or `nouveau-né`.
- **The speaker's language lacks it, and it has no language in common with the action's phrase.** So a German trainee's `Kind in Not helfen` is refused, while their `do not load` and `nicht load` are negated.

Such a negation still makes a warning. Neither rule applies to a stop, or to the table's phrases for "do not stop".

A sentence can still fool these rules: `ralentissez le télésiège 3 au pas` ("to a walking pace") and `slow lift 3 the bar is down but the footrest is not` are both taken for "not slow". So read the `SENT` line, which says what the relay understood, and `CANCEL` the instruction if that's wrong.

## Numbers in words

A number in words counts only if it's followed by punctuation that ends its clause, by the end of the line, or by a phrase of the table that isn't a number. So `slow lift three for chair twelve` is understood, while `Sessel hundert einundzwanzig` and `check the chair one more time` are refused with `ERR loose_number`. A stop is never refused, but its `MEANS` leaves such a chair out.

That rule doesn't apply to digits, so `chair 2 more times` is chair 2. Nor does it apply to the lifts that a stop names, since a needless stop is better than a missed one. So `stop the lift one moment` also stops lift 1.

A harmless word ends a number even if it was meant as part of it. `chair twenty for`, with a slip for "four", is chair 20. `seggiola cento e ventuno` is chair 100, since the table has `è` and accents don't matter.

## Unknown words

An all-clear, a start, or a say-back that means start is refused if it has a word that's neither a number nor part of a phrase of the table. The advice names the first such word. Nothing changes, and the partner is sent nothing.

    ann > CLEAR 0 lift 3 almost clear
    ann < ERR unknown_word the relay can't tell what 'almost' means here

Harmless words, such as "please", "thanks", "is", "on" and "for", are in the table under `ignore`. Any other message, including "do not start", has its unknown words passed over, unless one comes right after a number in words. So `nobody should load lift 3` is taken for "load".

## Warnings

A warning is any line that has a negation and a phrase for start or all-clear. The two can be anywhere in the line, which needs no command, and it doesn't matter what else is wrong with it.

While the lift is stopped, a warning takes back every all-clear that the speaker gave, and every one that was given at the end where they now are. If it takes any back, both get `WITHDRAWN` once for each end where one of those was given, bottom first, and every waiting start is canceled. The line then gets its usual answer, which may be a refusal.

    ann > not clear
    both < WITHDRAWN 0 bottom
    both < CANCELED 1
    ann < ERR unknown send SAY, BACK, CLEAR, AGAIN, WRONG, CANCEL or SWAP, or just stop

While the lift is running, a warning is a stop of the speaker's own lift, and of no other. It gets no other answer.

    ann > not clear
    both < STOP 2 ann: not clear
    ann < MEANS 2 stop, lift 3
    bea < MEANS 2 stopp, Lift 3

A line with a stop is just a stop, and a say-back that's passed on as `SAIDBACK` is only compared.

## The phrase table

[phrases.csv](phrases.csv) has English, German, French and Italian. Have someone who knows your resort's words go over it, since a word that it lacks is usually passed over, even a negation or a stop. The first column is a meaning, and each other column is a language. A cell holds phrases with `|` between them, and the relay itself uses the first. Case and accents don't matter, and words need spaces or punctuation between them.

| Meaning | Its phrases |
|-|-|
| `stop`, `clear`, `start` | The three actions that the relay has rules for |
| `not stop` | The only phrases in which a stop word isn't a stop, and then only after a command |
| `not` | Negations |
| `lift`, `chair` | What comes right before each number |
| `move NAME`, `task NAME` | Any other actions. A move is refused while the lift is stopped |
| a number | That number in words. These cells may be empty |
| `ignore` | Words that mean nothing here: harmless ones, and those that only mean something in another language. They're allowed in an all-clear or a start, so list none that expresses doubt, delay or a condition. These cells may be empty |

The rows down to `chair` are required.

Where two languages share a word, the speaker's own meaning wins, so a negation or a stop word that's listed with another meaning is lost from that language's speakers. The supplied table has no such word. The price is that an innocent French `dont` or `mai` is taken for a negation, and a German `alt` stops the lift.

Keep negations out of the phrases for other things than a stop. With `lift no` as a phrase for lift, `lift no 3 all clear` would be a warning, and be refused as an all-clear.

## Limits

- **A misspelled stop is no stop.** Nor is one that's backspaced over, isn't in UTF-8, or uses a word that the table lacks. If you aren't sent `STOP`, the lift hasn't stopped.
- **An Alt key that types a letter is just that letter.** Some terminals send `â` for Alt-B, and not ESC and `b`. A `stop` straight after that is misspelled.
- **An instructor's overlong line stops nothing.** A line of over 1,024 bytes is never read, even if it has a stop word, and only ends its connection. A trainee who sends one leaves, which stops their own lift, and watchers see `GONE` but not the line.
- **Only "lift N" names another lift.** `stop lift 1 and 2`, `stop lifts 1 and 2` and `arrêtez le télésiège n°2` leave lift 2 running, and `stop lift twenty-one` stops lift 20 and not 21. Your own lift always stops, but you aren't told which others did.
- **Only an all-clear's words are checked.** A symbol or a question with no question mark goes unnoticed, so `CLEAR 0 lift 3 clear ❌` and `CLEAR 0 is lift 3 clear` are all-clears.
- **A watcher has to keep reading.** One who falls behind by more than 256 KB, plus 16 KB for each lift that they watch, is sent `BYE` and disconnected. One whose link takes nothing for ten seconds is just disconnected. No line before that is skipped, and until then their own stops pass at once. The exception is that an instructor's next line waits while over 1 MB of their answers is still to be sent.
- **Scores go by name, and end with the server.** They follow the exact name across lifts and reconnections, so namesakes share one, and `Bea` isn't `bea`. They're kept whether or not anyone watches, and include drills that the review has dropped.
- **Only the first 1,000 names are scored.** Later ones practice as usual, and once there is one, the first line is `SCORES 1000 full`.
- **A dead link takes minutes to notice.** It's left to TCP keepalive, which takes 100 to 200 seconds on an idle link. Until then the lift runs on, and the seat stays taken.

## What's proved, and what's tested

The rules below are proved for any phrase table, except where they say "only tested". They all share three gaps:

- **They're about what the relay understood, which may not be what was meant.** Finding the commands, phrases and numbers in a line is only tested, so a stop, a negation or part of a number can be missed. For example, `nobody should load lift 3` is taken for "load", and `seggiola cento e ventuno` for chair 100. [REVIEWS.md](REVIEWS.md) has more cases, though some of those have since been fixed.
- **"Sent" means queued for that station.** Delivering the line is only tested, and a station that's too far behind is disconnected instead.
- **A panic isn't ruled out.** It undoes that line's changes and ends its connection.

**Agreement**
- A lift keeps each instruction as the sender gave it, whatever the receiver hears. Its words and its sender don't change while it waits, even across a swap, and one that has ended never comes back.
- An instruction is confirmed only while it's waiting, and only if the other station says back the original's action, lift, chair and negation. Once such a say-back is compared, it always confirms. Which ones are turned away before that, for their wording or because the verdict is held, is only tested.
- A garble always picks a different number, so repeating that number confirms nothing. Putting it into the lines that the receiver hears is only tested.
- Both stations are sent `CONFIRMED` when the lift confirms, and `RUNNING` when that starts the lift. Neither is sent except in answer to a say-back that's confirmed.
- The parts that are picked out as different are exactly those that differ. Their wording is only tested.

**Stops**
- A line with a stop phrase is a stop, unless it has both a well-formed command and a "do not stop". Those lines are only tested, and so is finding the lifts that a stop names.
- A stop is never refused or garbled. It stops the speaker's lift and each named lift that anyone has joined, and changes no other. Each is left with nothing waiting and no all-clear, and its stations are sent `STOP`. The text after `STOP`, and the `MEANS` and `CANCELED` lines, are only tested.
- An instructor's line with a stop word in any language is never refused, and unless it's a well-formed command it stops every lift that anyone has joined. The command `STOP n` stops just that lift, or all of them if nobody has joined it. Each is left as after any stop. An instructor can't clear or start a lift.
- A station whose connection ends leaves the seat that it then holds, which stops the lift and sends `STOP` to the other station.

**Restarts and warnings**
- A lift starts only when a start is said back. It runs only while an all-clear for its latest stop stands from each trainee, and from each end.
- An all-clear counts only for the trainee who gave it and the end where they gave it. One that was taken back never returns, however they swap.
- A line is a warning exactly when it has a negation (or "do not stop") together with a phrase for start, a phrase for all-clear or the command `CLEAR`.
- Unless it's passed on as a say-back, a warning leaves the lift stopped, with no start waiting. It stays so until the speaker gives a new all-clear, whichever end they move to, or until someone who takes their place does. It also leaves no all-clear for the end where it was said. The `WITHDRAWN` lines are only tested.
- When a warning stops a running lift, both stations are sent `STOP`. No other lift changes, unless the line is also an ordinary stop. That the line gets no other answer is only tested.
- A warning is never accepted as an all-clear, and never confirms a start. That holds because the relay checks each all-clear and said-back start for a warning, and refuses it.
- No all-clear counts, and no start is sent or confirmed, unless each of its words has a digit or is part of a phrase of the table. Which word the refusal names is only tested, and so is that harmless words are accepted.

**Swaps**
- Two trainees change ends only when one asks while the other's offer stands. Only a trainee's own `SWAP` makes an offer, and each stop or swap of their lift ends it. That every well-formed `SWAP` is acted on is only tested.
- A swap neither stops nor starts the lift, takes no message number, ends no instruction and moves nobody on another lift. Both trainees are sent `SWAPPING` for an offer, and `SWAPPED` for a swap. The text after those words is only tested.
- Each trainee's name, language and undelivered lines go with them, and those lines stay ahead of any new one. That they then get each line once, and none of their partner's, is only tested: in races, with a backlog, and by comparing random exercises with and without swaps.

**Negations**
- A message is only understood if each negation in it is in its place, and then the action is negated. Without a negation or a "do not stop", it never is.
- No negation that's found is passed over, unless it's part of a longer phrase. That the supplied table has no such phrase but "do not stop" and "Not-Aus" is only tested. Another language's negation isn't found if the speaker's own language lists that word with another meaning. That the supplied table loses no negation or stop word in that way is only tested, for each of them in each language.
- If a message gives its action once, a single negation in the right place isn't refused as out of place. A pair, as in "ne … pas", is only tested. So is which negations are then refused for a hyphen or for their language.

**Numbers in words**
- A message is only understood if each number in words that's found in it ends its clause, or comes right before a phrase of the table that isn't a number. So none that runs on into an unknown word is sent or confirmed. That the others are accepted is only tested, and so is a stop's chair.

**Drills**
- Nothing is garbled without an order for that lift.
- A trainee is only credited for a line from their own station, and the sender only after the garble has been said back. When the time runs out, only the relay is. Once a say-back that repeats the garble has been passed on, the receiver can't get the credit. A drill's credit never moves once it's given. Which other lines earn it, the `WAIT` lines, the ten seconds and the review's text are only tested.

**Instructors, watching and scores**
- Only a connection whose token was accepted can garble, review, watch, see scores or use the instructor's stop. Checking the token is only tested.
- All that's proved here holds whoever is watching, and whether a line is queued for a station depends only on that station's own backlog. That a whole exercise gives the same lines and credit when it's watched is only tested. So is what a watcher is sent, and that a stalled one holds up no stop.
- No count in a score ever goes down.
- No drill is both caught and missed from one station. A catch or a miss is only scored at the moment that a drill comes to have it, for that trainee, and once.
- No slip is scored for repeating a garble that hasn't been revealed, and no false alarm for asking about a garbled instruction. That everything is counted that should be is only tested, and so is the limit on names.

The rest is only tested. That includes loading the table, decoding a line's bytes, splitting it into words and clauses, picking out its action, and accepting a good instruction. The tests try a negation in every place near an action, every stop phrase after every command, each phrase of a stop or a warning after every Alt key, and stray bytes and invisible characters in every place in a message. They try every history of up to six all-clears, warnings and swaps. They also compare long random exercises and their reviews and scores with a plain model, race stops against say-backs and swaps, and run the built relay with 200 lifts at once, under an instructor who watches and stops them all.
