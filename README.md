# Say It Back

Say It Back is a line relay on which trainee ski lift operators practice passing instructions between the bottom and top stations, each in their own language. It teaches three habits:

- An instruction is agreed only when the receiver has said back its action, lift, chair and negation.
- A stop passes at once, and cancels every unconfirmed instruction for that lift.
- A restart needs a fresh all-clear from both stations.

An instructor can have a number garbled on the way, and then review who caught it. For a first class, read as far as the end of [Limits](#limits).

## A first exercise

Build the relay, and start it on your own machine.

    stet build
    export INSTRUCTORS=ida:0123456789abcdef0123456789abcdef
    tmp/main --listen 127.0.0.1:7000 --phrases phrases.csv

Open three more terminals, and run a line client such as `nc 127.0.0.1 7000` in each. They're for Ann at the bottom of lift 3, Bea at the top, and Ida, the instructor. Below, each types what follows `>`, and is sent what follows `<`. `both` means Ann and Bea.

    ann > JOIN 3 bottom en ann
    ann < JOINED 3 bottom
    ann < STOP 0 (the lift is stopped)
    bea > JOIN 3 top de bea
    bea < JOINED 3 top
    bea < STOP 0 (the lift is stopped)
    bea < PAIRED en ann
    ann < PAIRED de bea

A lift begins stopped. Each station answers the latest `STOP`, by its number, with an all-clear. The start is then an instruction like any other, so Bea has to say it back.

    ann > CLEAR 0 lift 3 all clear
    both < CLEARED 0 bottom
    bea > CLEAR 0 Lift 3 alles frei
    both < CLEARED 0 top
    ann > SAY start lift three
    ann < SENT 1 start, lift 3
    bea < HEAR 1 start lift three
    bea < MEANS 1 starten, Lift 3
    bea > BACK 1 Lift drei starten
    ann < SAIDBACK 1 Lift drei starten
    ann < MEANS 1 start, lift 3
    ann < CONFIRMED 1 start, lift 3
    bea < CONFIRMED 1 starten, Lift 3
    both < RUNNING 3

Ida signs in and has a chair number garbled. When Bea repeats what she heard, the relay holds its verdict for ten seconds, so that Ann can notice first. Type Ann's `WRONG 2` within that time.

    ida > TEACH 0123456789abcdef0123456789abcdef
    ida < TEACHING ida
    ida > GARBLE 3 chair
    ida < GARBLING 3 chair
    ann > SAY please slow lift 3 for chair 12
    ann < SENT 2 slow, lift 3, chair 12
    bea < HEAR 2 please slow lift 3 for chair 21
    bea < MEANS 2 langsam, Lift 3, Sessel 21
    bea > BACK 2 Lift 3 langsam, Sessel 21
    bea < WAIT 2
    ann < SAIDBACK 2 Lift 3 langsam, Sessel 21
    ann < MEANS 2 slow, lift 3, chair 21
    ann > WRONG 2
    both < GARBLED 2 chair 12 arrived as 21, caught by ann
    both < DIFFERS 2 chair: sent 12, said back 21
    bea < HEAR 2 please slow lift 3 for chair 12
    bea < MEANS 2 langsam, Lift 3, Sessel 12

A stop needs no command, and nobody says it back.

    bea > Halt!
    both < STOP 3 bea: Halt!
    ann < MEANS 3 stop, lift 3
    bea < MEANS 3 stopp, Lift 3
    both < CANCELED 2

Afterward, Ida sees who caught the garble, and how each trainee did.

    ida > REVIEW 3
    ida < REVIEW 3 drills=1 receiver=0 sender=1 relay=0 nobody=0 open=0
    ida < DRILL 2 sender ann to bea: chair 12 arrived as 21, caught by ann
    ida > SCORES
    ida < SCORES 2
    ida < SCORE ann agreed=0 slips=0 caught=1 missed=0 false_alarms=0
    ida < SCORE bea agreed=1 slips=0 caught=0 missed=1 false_alarms=0

## Running a class

Anyone who has read this page knows the token above, so make your own. These lines print what Ida has to type, and let other machines connect.

    token=$(od -An -N16 -tx1 /dev/urandom | tr -d ' \n')
    echo "TEACH $token"
    INSTRUCTORS=ida:$token tmp/main --listen 0.0.0.0:7000 --phrases phrases.csv

INSTRUCTORS holds `name:token` pairs with commas between them, and without it nobody can sign in as an instructor. Keep the relay on the classroom's network, and have someone who knows your resort's words go over [the phrase table](#the-phrase-table).

Tell the trainees two things. If they aren't sent `STOP`, the lift hasn't stopped. And the `SENT` line says what the relay understood, so they should read it, and `CANCEL` the instruction if it's wrong.

## Commands

| Who | Line | What it does |
|-|-|-|
| A trainee, first | `JOIN lift bottom\|top language name` | Takes a station |
| A station | `SAY words` | Sends an instruction, which has to name the station's lift |
| | a line with a stop word | Stops the lift, and cancels its unconfirmed instructions |
| | `CLEAR n words` | Answers stop n with an all-clear, which isn't said back |
| | a line with "not clear" or "do not start" | Takes that all-clear back, or stops a running lift |
| | `SWAP` | Offers to change ends, or accepts the partner's offer |
| The receiver | `BACK n words` | Says instruction n back, and can be tried again after `DIFFERS` |
| | `AGAIN n` | Asks to hear it again, which catches a garble that they haven't repeated |
| The sender | `WRONG n` | Objects to a say-back that has had no verdict |
| | `CANCEL n` | Calls the instruction off |
| An instructor, first | `TEACH token` | Signs in |
| An instructor | `GARBLE lift chair\|lift\|off` | Garbles that number in the lift's next instruction that has one |
| | `REVIEW lift` | Lists the lift's drills, and who caught each |
| | `WATCH lift`, `WATCH lift off` | Begins or ends watching a lift |
| | `SCORES` | Lists each trainee's score |
| | `STOP lift` | Stops that lift |
| | any other line with a stop word | Stops every lift |

Lifts and chairs are numbered 0 to 9999. Lines are UTF-8, of 1,024 bytes at most. A refusal is `ERR code advice`, and `BYE reason` means that the relay is closing the connection.

## Limits

**A stop or a warning can be missed.**
- A stop word doesn't count if it's misspelled, backspaced over, not in UTF-8 or missing from the table.
- `SAY if you don't stop lift 3 he will fall` is no stop, since it's taken for "do not stop". `not cleared` and `wait, not ready` are no warnings, since the table lacks "cleared" and "ready".
- Only "lift N" names another lift. `stop lift 1 and 2`, `stop lifts 1 and 2` and `arrêtez le télésiège n°2` leave lift 2 running, and `stop lift twenty-one` stops lift 20 and not 21. Your own lift always stops, but you aren't told which others did.
- A line with no newline is dropped, even if it's an instructor's stop.
- A line of over 1,024 bytes is never read, and ends its connection. A trainee's lift then stops because they've left, but an instructor's overlong stop stops nothing.

**A message can be misread.**
- Most unknown words are passed over, so `nobody should load lift 3` is taken for "load".
- A negation can be taken for the action's when it isn't. Both `ralentissez le télésiège 3 au pas` ("to a walking pace") and `slow lift 3 the bar is down but the footrest is not` are taken for "not slow".
- Words count across languages, so an innocent French `dont` or `mai` is taken for a negation, and a German `alt` stops the lift.
- A number can be taken for a lift's or a chair's when it isn't. `chair 2 more times` is chair 2, and `stop the lift one moment` also stops lift 1.
- A harmless word ends a number even if it was meant as part of it. `chair twenty for` is chair 20, and `seggiola cento e ventuno` (121) is chair 100, since the table has `è` and accents don't matter.
- Only an all-clear's words are checked, so `CLEAR 0 lift 3 clear ❌` and `CLEAR 0 is lift 3 clear` are all-clears.
- A later message doesn't cancel one that it contradicts. So an earlier "do not start" can be confirmed on a lift that then runs, once both stations have cleared it.

**Some characters get in the way.**
- A zero-width space or a byte-order mark beside a command undoes the command. The line is then refused, unless it stops the lift, as even `SAY do not stop lift 3` would.
- Capitals for the Turkish dotless i don't match. With `kapatın` as a stop word, `KAPATIN` is no stop.
- Some terminals send a letter for an Alt key, such as `â` for Alt-B. A `stop` straight after that is misspelled.

**Connections can fail or be abused.**
- Stations don't sign in, and nothing is encrypted. A stranger's flood of stops can disconnect a trainee who is on a slow link.
- A dead link is left to TCP, which notices in 100 to 200 seconds if nobody is talking. It takes far longer while the partner is talking, and one took 16 minutes. Until then the lift runs on, and the seat stays taken.
- A watcher has to keep reading. One who falls behind by more than 256 KB, plus 16 KB for each lift that they watch, is sent `BYE` and disconnected. One whose link takes nothing for ten seconds is just disconnected. Until then their own stops pass at once, unless over 1 MB of their answers is still to be sent.

**Little is kept.**
- Nothing outlives the server, not even reviews or scores. When it starts again, every lift is stopped.
- Scores go by the exact name, so namesakes share one, and `Bea` isn't `bea`.
- Only the first 1,000 names are scored. Later ones practice as usual, and `SCORES` then begins with `SCORES 1000 full`.

## The rules in detail

[NOTES.md](NOTES.md) has the finer points.

### Stops

A trainee's stop stops their own lift, and any other that it names. A station that leaves or is disconnected also stops its lift, and one that stops reading is disconnected.

Without a command, any stop word is a stop, even in `the brakes don't stop`. The same goes for a line that would get `ERR usage`, such as `back up, the brakes don't stop`. To tell your partner not to stop, send `SAY do not stop lift 3`.

An instructor's `STOP 3` or `STOP lift 3`, in any letter case, stops just that lift and gets `STOPPED 3`. Any other line with a stop word, in any of the table's languages, stops every lift that anyone has ever joined, and gets `STOPPED all`. So does a `STOP` for a lift that nobody has joined. Only its two stations can restart a lift.

### Warnings

A warning is any line that has a negation and a phrase for start or all-clear. The two can be anywhere in the line, which needs no command, and it doesn't matter what else is wrong with it. "Do not stop" counts as a negation, and the command `CLEAR` as a phrase for all-clear, so `CLEAR 0 no, wait` is a warning. But a line with a stop is just a stop, and a say-back that's passed on as `SAIDBACK` is only compared.

While the lift is stopped, a warning takes back every all-clear that the speaker gave, and every one that was given at the end where they now are. Both stations get `WITHDRAWN` for each end where one of those was given, bottom first, and every waiting start is canceled. The line then gets its usual answer, which may be a refusal.

While the lift is running, a warning is a stop of the speaker's own lift, and of no other. It gets no other answer.

### How a message is read

**A negation** counts only where it's right before the action's phrase, right after it, or the last word of the action's clause, which ends at punctuation or at the end of the line. So `do not slow lift 3`, `ne ralentissez pas le télésiège 3` and `Verlangsamen Sie Lift 3 nicht, danke` are negated. A message with a negation anywhere else, such as `slow lift 3 no rush`, is refused with `ERR loose_negation`.

So is one whose negation may really be another word. Either a hyphen joins it to a word, as in `unload non-skiers`, or it's in neither the speaker's language nor one that has the action's phrase, as in a German trainee's `Kind in Not helfen`. Such a negation still makes a warning, and spoils neither a stop nor a "do not stop".

**A number in words** counts only if it ends its clause, or comes right before a phrase of the table that isn't a number. So `slow lift three for chair twelve` is understood, while `Sessel hundert einundzwanzig` is refused with `ERR loose_number`. That rule doesn't apply to digits, or to the lifts that a stop names, since a needless stop is better than a missed one.

**An unknown word** is one that's neither a number nor part of a phrase of the table. An all-clear, a start or a said-back start that has one, such as `CLEAR 0 lift 3 almost clear`, is refused with `ERR unknown_word`, which names the first. Harmless words such as "please" are in the table. Any other message, including "do not start", has its unknown words passed over.

**Stray bytes and control keys** have a message refused with `ERR unreadable`. A stop or a warning still counts, even if it's typed straight after Escape, or another key that sends ESC.

### Drills and scores

While a verdict is held, the receiver's `AGAIN` or `BACK` for that instruction gets only `WAIT` again. Nothing is passed on, the ten seconds don't start over, and only the sender or the relay can get the credit. Stops, warnings and refusals work as at any other time.

`SCORES` lists the trainees in the order that they first joined. A score follows its name across lifts and reconnections, and includes drills that the review has dropped. Only a say-back that's passed on counts, and only an `AGAIN` that's answered with `HEAR`.

| Count | What it counts |
|-|-|
| `agreed` | Their say-backs that were confirmed |
| `slips` | Their say-backs that meant neither what was sent nor what they last heard for that instruction |
| `caught` | Drills credited to them, as receiver or sender |
| `missed` | Drills that they said back without earning the credit, or in which, as sender, they let the ten seconds run out. Each misses a drill once at most, and a later stop doesn't undo that |
| `false_alarms` | Instructions that weren't garbled, but that they asked to hear again before any say-back. Each counts once |

### Swapping ends

When one trainee sends `SWAP`, both get `SWAPPING`, and the exercise goes on. When the other sends it too, each gets `SWAPPED` with their new end. Any stop of the lift ends the offer, with no extra line. A swap neither stops nor starts the lift, and takes no message number. `SWAP` is refused if the other station is empty, or if anything comes after it, unless that stops the lift.

Each trainee keeps their name, language, score and all-clear, and stays the sender or the receiver of each waiting instruction. An instructor's garble order and watches stay with the lift.

A restart needs a standing all-clear from each trainee, and one from each end. So if Ann clears the bottom, they swap, and Bea clears the bottom too, a start gets `ERR not_clear` until the top has been cleared. If both ends were cleared before the swap, nothing more is needed, but a warning from either trainee then takes back both all-clears.

### Watching

`WATCH 3` gets an answer such as `WATCHING 3 running bottom=ann top=bea`. The watcher then gets `TYPED` for each nonblank line from a trainee, `TOLD` for each line that a station is sent except `BYE`, and `GONE` when a station's connection ends. Each names the trainee and where they are at that moment, as in `TYPED 3 bottom ann SAY slow lift 3`.

Each station's lines come in order, a `TYPED` or `GONE` comes before the lines that it causes, and none splits an answer of several lines. Nobody need have joined the lift yet. An instructor can watch many lifts, and many can watch one. Trainees aren't told.

## The phrase table

[phrases.csv](phrases.csv) has English, German, French and Italian. The first column is a meaning, and each other column is a language. A cell holds phrases with `|` between them, and the relay itself uses the first. Accents don't matter, and nor does case, apart from the Turkish dotless i. Words need spaces or punctuation between them. The rows down to `chair` are required.

| Meaning | Its phrases |
|-|-|
| `stop`, `clear`, `start` | The three actions that the relay has rules for |
| `not stop` | The only phrases in which a stop word isn't a stop, and then only after a command |
| `not` | Negations |
| `lift`, `chair` | What comes right before each number |
| `move NAME`, `task NAME` | Any other actions. A move is refused while the lift is stopped |
| a number | That number in words. These cells may be empty |
| `ignore` | Words that mean nothing here: harmless ones, and those that only mean something in another language. They're allowed in an all-clear or a start, so list none that expresses doubt, delay or a condition. These cells may be empty |

Where two languages share a word, the speaker's own meaning wins, so a negation or a stop word that's listed with another meaning is lost from that language's speakers. The supplied table has no such word.

Keep negations out of the phrases for other things than a stop. With `lift no` as a phrase for lift, `lift no 3 all clear` would be a warning, and be refused as an all-clear.

## What's proved, and what's tested

`stet prove` checks the proofs, and `stet test --scripts` runs the tests. The proofs hold for any phrase table, but they all share three gaps:

- **They're about what the relay understood, which may not be what was meant.** Finding the commands, phrases and numbers in a line is only tested, so a stop, a negation or part of a number can be missed. [Limits](#limits) gives the known cases.
- **"Sent" means queued for that station.** Delivering the line is only tested, and a station that's too far behind is disconnected instead.
- **A panic isn't ruled out.** It undoes that line's changes and ends its connection.

### Proved

**Agreement.** A lift keeps each instruction as its sender gave it, whatever the receiver hears, and one that has ended never comes back. A say-back that's compared confirms a waiting instruction exactly when the other trainee has repeated its action, lift, chair and negation. Otherwise just the parts that differ are picked out. Both stations are sent `CONFIRMED` when it confirms, and `RUNNING` when that starts the lift, and neither is sent at any other time.

**Stops.** A line with a stop phrase is a stop, unless it has both a well-formed command and a "do not stop". A stop is never refused or garbled. It stops the speaker's lift and each named lift that anyone has joined, and changes no other. Each is left with nothing waiting and no all-clear, and its stations are sent `STOP`. A station whose connection ends also stops its lift. An instructor's line with a stop word is never refused, and unless it's a well-formed command it stops every lift that anyone has joined. `STOP n` stops just that lift, or all of them if nobody has joined it.

**Restarts.** A lift starts only when a start is said back, and runs only while an all-clear for its latest stop stands from each trainee and from each end. One that was taken back never returns, however they swap. No all-clear counts, and no start is sent or confirmed, unless each of its words has a digit or is part of a phrase of the table.

**Warnings.** A line is a warning exactly when it has the two parts that [Warnings](#warnings) gives. Unless it's passed on as a say-back, it leaves the lift stopped, with no start waiting and no all-clear for the end where it was said. The lift stays stopped until the speaker, or someone who takes their place, gives a new all-clear. If it was running, both stations are sent `STOP`, and no other lift changes unless the line is also an ordinary stop. A warning is never accepted as an all-clear and never confirms a start, because the relay checks each of those for one.

**Swaps.** Two trainees change ends only when one sends `SWAP` while the other's offer stands, and each stop or swap ends the offer. Both are sent `SWAPPING` or `SWAPPED`. A swap neither stops nor starts the lift, takes no message number, ends no instruction and moves nobody on another lift. Each trainee keeps their name, language, instructions, all-clears and undelivered lines.

**Negations and numbers.** A message is only understood if each negation that's found in it is in its place, and then the action is negated. Without a negation or a "do not stop", it never is. No negation that's found is passed over, unless it's part of a longer phrase. If the action is given once, a single negation in the right place isn't refused as out of place. No message is understood if a number in words has an unknown word straight after it in its clause.

**Drills.** Nothing is garbled without an order for that lift. A garble always picks a different number, so repeating it confirms nothing. A trainee is only credited for their own line, the sender only after the garble has been said back, and the receiver never once their repeat of it has been passed on. When the time runs out, only the relay is credited. The credit never moves once it's given.

**Scores.** No count ever goes down. A catch or a miss is scored at most once, for the trainee who has just earned it, and no drill is both caught and missed from one station. No slip is scored for repeating a garble that hasn't been revealed, and no false alarm for asking about a garbled instruction.

**Instructors.** Only a connection whose token was accepted can garble, review, watch, see scores or use the instructor's stop. An instructor can't clear or start a lift. All that's proved holds whoever is watching, and whether a line is queued for a station depends only on that station's own backlog.

### Only tested

Everything else is only tested, including these:

- **Reading a line.** That covers loading the table, decoding bytes, splitting words and clauses, picking out the action, and finding a stop's lifts and chair. So it's only tested that a good message is accepted, which refusal a bad one gets, when "do not stop" is no stop, and that the supplied table loses or hides no negation or stop word.
- **Say-backs and drills.** It's only tested which say-backs are turned away before they're compared, that the garbled number is put into what the receiver hears, which lines earn the credit, and that a verdict is held for ten seconds.
- **The relay's lines.** Most of their text is only tested, and so are the `MEANS`, `CANCELED`, `WITHDRAWN` and `WAIT` lines, and the review.
- **Swaps.** It's only tested that every well-formed `SWAP` is acted on, and that each trainee then gets each of their lines once, and none of their partner's.
- **Watching.** It's only tested what a watcher is sent, that a stalled one holds up no stop, and that an exercise gives the same lines and credit when it's watched.
- **Tokens and scores.** Checking a token is only tested. So are the limit on names, and that everything is counted that should be.

The tests try a negation in every place near an action, every stop phrase after every command and Alt key, and stray characters in every place in a message. They try every history of up to six all-clears, warnings and swaps, compare long random exercises with a plain model, and race stops against say-backs and swaps. They also play the first exercise on this page, and run the built relay with 200 lifts at once.
