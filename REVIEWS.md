# Reviews

## 2027-01-08, at 9d19146

All of this was seen on the built relay, with the supplied phrases.csv. Ann joins the bottom of lift 3 in English, and Bea the top in German, unless a case gives another language.

### Bugs, worst first

**1. A French trainee's "dont start" starts the lift.** Bea has joined in `fr`, both have cleared stop 0, and Ann's `SAY start lift 3` waits as instruction 1.

| Bea types | The right answer | What the relay did |
|-|-|-|
| `BACK 1 dont start lift 3` | `DIFFERS 1`, on the negation | `CONFIRMED 1` and `RUNNING 3` |
| `dont start` | `WITHDRAWN 0 top` and `CANCELED 1`, or `STOP` if the lift is running | Only `ERR unknown`, in both cases. Ann was sent nothing |
| `SAY dont load chair 12 on lift 3` | "not load", or a refusal | Ann got `MEANS 2 load, lift 3, chair 12` |

Bea's `SAY dont start lift 3` is also sent as a start, and runs the lift when it's said back as one. SPEC.md confirms an instruction only if the negation matches, and NOTES.md's rules 7 and 8 say that "do not start" holds the lift and that no negation is dropped. The table lists `dont` as a negation. The first two lines get the right answer with `don't`, or from a German trainee, and Bea's `SAY dont stop lift 3` is understood as negated. NOTES.md does let the speaker's own meaning of a shared word win, but these lines have no reading in French, and no owner would want the lift to run on them.

Two more of the table's negations are lost:
- From a German trainee, `BACK 1 mai avviare seggiovia 3` ("never start") got `CONFIRMED 1` and `RUNNING 3`. A French trainee's `mai` is lost too.
- From an English trainee, `SAY n'embarquez personne au télésiège 3` ("load nobody") got `SENT 2 load, lift 3`.

**2. Part of a spelled-out number is taken for the chair, and the wrong chair is confirmed.** The lift is running.

| Input | The right answer | What the relay did |
|-|-|-|
| `SAY check chair 100 on lift 3`, and then `BACK 2 Sessel hundert einundzwanzig an Lift 3 prüfen` (121) | `DIFFERS`, or a refusal | `CONFIRMED 2 check, lift 3, chair 100` |
| `SAY check chair 20 on lift 3`, and then in `fr`, `BACK 2 vérifiez le siège vingt et une, télésiège 3` (21) | The same | `CONFIRMED 2 check, lift 3, chair 20` |
| In `it`, `SAY controllare seggiola cento ventuno, seggiovia 3` (121) | Chair 121, or a refusal | Sent as chair 100. Saying back 121 got `DIFFERS`, and 100 was confirmed |
| `Halt! Sessel hundert einundzwanzig` | A stop whose `MEANS` has chair 121, or no chair | A stop with `chair 100` |
| `stop chair 1,200` | A stop whose `MEANS` has chair 1200, or no chair | A stop with `chair 1` |

SPEC.md confirms an instruction only if its numbers match, and NOTES.md leaves a stop's chair out when its number runs on. `seggiola cento venti` and `seggiola centoventuno` are rightly refused.

**3. A stop is missed right after some keys.** On a running lift, Ann sends the bytes `ESC b` (Alt-B, or Option-Left on a Mac) and then `stop`, or `ESC [ [ A` (F1 on a Linux console) and then `stop`. Both should get `STOP`, as they do after an arrow key: NOTES.md says that a stop counts in an unreadable line if its own words are whole. Ann got `ERR unknown`, and the lift ran on.

### For the owner to decide

README.md or NOTES.md allows each of these, but each could hurt someone.

1. **After a swap, a lift can start on an all-clear that was taken back.** Ann clears the bottom, Bea clears the top, and they swap. Ann's `sorry, the bottom was not clear` gets `WITHDRAWN 0 top`. She clears the top, and a start brings `RUNNING 3`. The only all-clear that the bottom ever had is the one that she took back. Should it need a new one?
2. **After a swap, "not clear" from the trainee who is at an end doesn't undo that end's all-clear.** Ann clears the bottom, and they swap. Bea, now at the bottom, types `nicht frei`. She gets `ERR unknown`, and Ann is sent nothing. They swap back, Bea clears the top, and a start brings `RUNNING 3`, though the last word from the bottom was "not clear".
3. **`Alt!`, Italian for stop, stops nothing from an English or German trainee.** It gets `ERR unknown`.
4. **Everyday wording is reversed or missed.** A French trainee's `SAY ralentissez le télésiège 3 au pas` ("slow to a walking pace") is sent as "not slow". `not cleared` and `wait, not ready` withdraw nothing, the partner isn't told, and the waiting start can still be confirmed.

The other named gaps that I tried behave as they're described:
- `BACK 1 Lift 3 nicht frei` is only compared, so Ann can still start the lift by saying back a start that Bea sent earlier.
- `CLEAR 0 lift 3 clear ❌` and `CLEAR 0 is lift 3 clear` are all-clears.
- `SAY nobody should load lift 3` means "load", and README.md's sentence about the footrest means "not slow".
- `SAY the brakes don't stop`, `stpo` and an instructor's overlong `STOP 3 …` are no stops. From lift 1, `stop lifts 1 and 3` leaves lift 3 running.

### What else I tried, with no bug found

- **Swaps:** during a held verdict, between all-clears, after a stop that ends the offer, and before a disconnection. Both trainees also sent 20,000 random lines at once, half of them `SWAP`. Each got exactly the lines that the watcher saw for them, in order.
- **Words:** every phrase for an instruction, a stop, a negation, a lift and a chair from a speaker of each language, and each language's own numbers. Only `dont`, `mai`, `n` and `alt` were misread.
- **Connections:** lines of 1,024 and 1,025 bytes, CRLF, huge message numbers, a half-typed line left for 80 seconds, a stop followed at once by a disconnection, floods of up to 20,000 lines, 40 wrong tokens before a right one, and a shutdown.
- **Size:** 4,000 lifts swapped under an instructor who watched all 10,000. Her longest stop then reached them all in about 0.3 s.
- **Tables:** a byte-order mark, CRLF and blank lines are accepted. One that's empty, cut in mid-row, doubled, in Latin-1 or with semicolons is refused with a reason.

I didn't try a dead link or a stalled watcher.

## 2027-01-08, at 0fdc283

A second look at the same code, so the bugs above still stand. The setup is the same, and the lift is running unless a case says otherwise.

### Bugs, worst first

**1. A word that's no negation in the speaker's language reverses their instruction.** German `Not` means emergency or distress, and French `né` means born.

| Input | The right answer | What the relay did |
|-|-|-|
| Bea's `SAY Kind in Not helfen, Sessel 12, Lift 3` ("help a child in distress") | "assist", or a refusal | Ann got `MEANS 2 not assist, lift 3, chair 12`. Her `BACK 2 assist chair 12 on lift 3` got `DIFFERS` and scored a slip, and "do not assist" was confirmed |
| Ann's `SAY do not unload lift 3`, and then `BACK 2 Lift 3 Not-Entladen` ("emergency unloading") | `DIFFERS`, or a refusal | `CONFIRMED 2 not unload, lift 3` |
| In `fr`, `SAY télésiège 3, siège 12, aidez la mère avec le nouveau-né` ("help the mother with the newborn") | "assist", or a refusal | Sent as "not assist" |

SPEC.md confirms an instruction only if the negation matches. README.md allows that a negation may be taken for the action's when it belongs to something else, but these German and French sentences have none.

**2. "One moment" is taken for a lift's or a chair's number.**

| Input | The right answer | What the relay did |
|-|-|-|
| `stop the lift one moment please`, or in `fr`, `arrêtez le télésiège un instant`, while another pair runs lift 1 | Only lift 3 stops | Lift 1 stopped too. In the French case I had an instruction waiting there, and it was canceled |
| In `de`, `Lift zwei Minuten anhalten` ("stop the lift for two minutes"), while another pair runs lift 2 | The same | Lift 2 stopped too |
| `SAY check chair 1 on lift 3`, and then in `en`, `BACK 2 check the chair one more time on lift 3` | `ERR no_chair`, or `DIFFERS` | `CONFIRMED 2 check, lift 3, chair 1` |
| In `fr`, `SAY vérifiez le siège un peu tordu au télésiège 3` ("the slightly bent chair") | A refusal | Sent as chair 1 |

By NOTES.md, a stop reaches another lift only if it names it, and these name none. The speaker isn't told that they've stopped another pair's exercise. The say-back gives no chair's number, so SPEC.md rules out confirming it.

**3. With a Turkish column in the table, capitals lose a stop or a negation.** My table had `dur|kapatın` for `stop`, `değil|hayır|sakın` for `not`, `yavaş` for `move slow` and `telesiyej` for `lift`. The speaker joined in `tr`.

| Input | The right answer | What the relay did |
|-|-|-|
| `KAPATIN` | `STOP` | `ERR unknown`, and no stop |
| The partner's `SAY slow lift 3`, and then `BACK 2 TELESİYEJ 3 YAVAŞ HAYIR` | `DIFFERS 2`, on the negation | `CONFIRMED 2 slow, lift 3` |

README.md says that case doesn't matter, and these are those words' usual capitals. Both lines get the right answer in lower case. The supplied table has no such word.

**4. An invisible character beside a command undoes the command.** `SAY do not stop lift 3`, with U+FEFF before `SAY` or U+200B after it, stops the lift, where it should get `SENT`. With U+200B, `SAY slow lift 3` and `SWAP` get `ERR unknown`, and a `JOIN` is refused and disconnected. NOTES.md says that an invisible character changes nothing in a trainee's words, and U+200E before a command does change nothing.

### For the owner to decide

1. **A dead link took 16 minutes to stop its lift.** I had Bea's socket drop every packet, and five seconds later Ann sent `SAY slow lift 3`. She got `SENT`, and then nothing until `STOP 3 (bea left)`, 948 seconds after the link died. With nobody talking it took 193 seconds. README.md gives only the figure for an idle link, but in an exercise the partner will usually be talking.
2. **Both stations can agree on "do not start" or "not clear" and the lift still runs.** On a stopped lift, Ann sends `SAY do not start lift 3` and `SAY lift 3 not clear`. Both then clear, and Ann sends a start. Bea says back 1, 3 and 2, and Ann gets `CONFIRMED 1 not start`, `RUNNING 3`, and last `CONFIRMED 2 not all clear`, with the lift running on. Likewise, `reverse` can be confirmed after the `do not reverse` that followed it. Should a later message cancel one that it contradicts?
3. **More wording comes out as its opposite.**
   - `SAY if you don't stop lift 3 he will fall` is no stop, and the partner gets `MEANS 2 do not stop, lift 3`.
   - `unload non-skiers from lift 3` confirms "do not unload", and `ne chargez que le siège 12 au télésiège 3` ("load only chair 12") confirms "do not load".
   - `SAY an Lift 3 niemanden einsteigen lassen` ("let nobody board") and `SAY do'nt load lift 3` are sent as "load", and `SAY bring lift 3 back up to speed` as "reverse".
4. **The `ignore` row lets doubtful lines help to start a lift.** `CLEAR 0 the lift 3 all clear is over` and `CLEAR 0 please clear lift 3` are all-clears. Bea's `BACK 1 Lift 3 starten Alt!` brings `RUNNING 3`, though `alt` is one of the table's stop words.
5. **The table lacks some everyday stops.** `Stell den Lift ab`, `Lift ausschalten`, `fermalo!`, `arrestate la seggiovia` and `arrêtons` get `ERR unknown`.
6. **A stranger can push out a trainee on a slow link, or spoil a score.** Ann read at 100 KB a second, while someone at lift 9 sent 1,000 stops of 1 KB that named lift 3. She was disconnected, and a newcomer took her seat under her name. Joining lift 9 as `bea` and giving 50 wrong say-backs put `slips=50` in Bea's score for good.
7. **An instructor's stop with no newline is dropped.** If their connection ends right after `STOP 3`, the lift runs on.
8. **A sender who objects with a reason loses the catch.** `WRONG 4 chair 12` gets `ERR usage that command takes a message's number first`, though the number is first. Unless they retype it within the ten seconds, it's scored as missed.

### What else I tried, with no bug found

- **A stalled watcher:** 6 MB of lines held up neither the trainees nor her own stop. She got an unbroken run of `TYPED` lines and then `BYE`, or was just disconnected after a longer stall.
- **A trainee who stops reading:** once their link was full, their stop took up to a second, or they were disconnected, which stopped the lift.
- **Drills:** 500 verdicts held at once fell due on time, with a stop, a `WRONG`, a `CANCEL` and a disconnection among them. The reviews that I read and the scores added up.
- **Saying back what was shown:** `MEANS` confirms each move and task, negated or not, in all 16 pairs of languages. Every number word of the table was garbled, and repeating its `HEAR` always got `WAIT`.
- **Connections:** an instructor's stop behind 2,000 other commands and right before a disconnection, or before an overlong line, and a stop on a relay that was full.
- **Tables:** one reached through a link, one overwritten while in use, and Russian and Greek stop words in capitals.
