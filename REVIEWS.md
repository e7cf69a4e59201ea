# Reviews

## 2027-01-08, at 9d19146

All of this was seen on the built relay, with the supplied phrases.csv. Ann joins the bottom of lift 3 in English, and Bea the top in German, unless a case gives another language.

### Bugs, worst first

**1. A French trainee's "dont start" starts the lift.** Bea has joined in `fr`, both have cleared stop 0, and Ann's `SAY start lift 3` waits as instruction 1.

| Bea types | The right answer | What the relay did |
|-|-|-|
| `BACK 1 dont start lift 3` | `DIFFERS 1`, on the negation | `CONFIRMED 1` and `RUNNING 3` |
| `dont start` | `WITHDRAWN 0 top` and `CANCELED 1`, or `STOP` if the lift is running | Only `ERR unknown`, in both cases. Ann was sent nothing |
| `SAY dont load chair 12 on lift 3` | "not load", or a refusal | Ann got `MEANS 2 load, lift 3, chair 12` |

Bea's `SAY dont start lift 3` is also sent as a start, and runs the lift when it's said back as one. SPEC.md confirms an instruction only if the negation matches, and NOTES.md's rules 7 and 8 say that "do not start" holds the lift and that no negation is dropped. The table lists `dont` as a negation. The first two lines get the right answer with `don't`, or from a German trainee, and Bea's `SAY dont stop lift 3` is understood as negated. NOTES.md does let the speaker's own meaning of a shared word win, but these lines have no reading in French, and no owner would want the lift to run on them.

Two more of the table's negations are lost:
- From a German trainee, `BACK 1 mai avviare seggiovia 3` ("never start") got `CONFIRMED 1` and `RUNNING 3`. A French trainee's `mai` is lost too.
- From an English trainee, `SAY n'embarquez personne au télésiège 3` ("load nobody") got `SENT 2 load, lift 3`.

**2. Part of a spelled-out number is taken for the chair, and the wrong chair is confirmed.** The lift is running.

| Input | The right answer | What the relay did |
|-|-|-|
| `SAY check chair 100 on lift 3`, and then `BACK 2 Sessel hundert einundzwanzig an Lift 3 prüfen` (121) | `DIFFERS`, or a refusal | `CONFIRMED 2 check, lift 3, chair 100` |
| `SAY check chair 20 on lift 3`, and then in `fr`, `BACK 2 vérifiez le siège vingt et une, télésiège 3` (21) | The same | `CONFIRMED 2 check, lift 3, chair 20` |
| In `it`, `SAY controllare seggiola cento ventuno, seggiovia 3` (121) | Chair 121, or a refusal | Sent as chair 100. Saying back 121 got `DIFFERS`, and 100 was confirmed |
| `Halt! Sessel hundert einundzwanzig` | A stop whose `MEANS` has chair 121, or no chair | A stop with `chair 100` |
| `stop chair 1,200` | A stop whose `MEANS` has chair 1200, or no chair | A stop with `chair 1` |

SPEC.md confirms an instruction only if its numbers match, and NOTES.md leaves a stop's chair out when its number runs on. `seggiola cento venti` and `seggiola centoventuno` are rightly refused.

**3. A stop is missed right after some keys.** On a running lift, Ann sends the bytes `ESC b` (Alt-B, or Option-Left on a Mac) and then `stop`, or `ESC [ [ A` (F1 on a Linux console) and then `stop`. Both should get `STOP`, as they do after an arrow key: NOTES.md says that a stop counts in an unreadable line if its own words are whole. Ann got `ERR unknown`, and the lift ran on.

### For the owner to decide

README.md or NOTES.md allows each of these, but each could hurt someone.

1. **After a swap, a lift can start on an all-clear that was taken back.** Ann clears the bottom, Bea clears the top, and they swap. Ann's `sorry, the bottom was not clear` gets `WITHDRAWN 0 top`. She clears the top, and a start brings `RUNNING 3`. The only all-clear that the bottom ever had is the one that she took back. Should it need a new one?
2. **After a swap, "not clear" from the trainee who is at an end doesn't undo that end's all-clear.** Ann clears the bottom, and they swap. Bea, now at the bottom, types `nicht frei`. She gets `ERR unknown`, and Ann is sent nothing. They swap back, Bea clears the top, and a start brings `RUNNING 3`, though the last word from the bottom was "not clear".
3. **`Alt!`, Italian for stop, stops nothing from an English or German trainee.** It gets `ERR unknown`.
4. **Everyday wording is reversed or missed.** A French trainee's `SAY ralentissez le télésiège 3 au pas` ("slow to a walking pace") is sent as "not slow". `not cleared` and `wait, not ready` withdraw nothing, the partner isn't told, and the waiting start can still be confirmed.

The other named gaps that I tried behave as they're described:
- `BACK 1 Lift 3 nicht frei` is only compared, so Ann can still start the lift by saying back a start that Bea sent earlier.
- `CLEAR 0 lift 3 clear ❌` and `CLEAR 0 is lift 3 clear` are all-clears.
- `SAY nobody should load lift 3` means "load", and README.md's sentence about the footrest means "not slow".
- `SAY the brakes don't stop`, `stpo` and an instructor's overlong `STOP 3 …` are no stops. From lift 1, `stop lifts 1 and 3` leaves lift 3 running.

### What else I tried, with no bug found

- **Swaps:** during a held verdict, between all-clears, after a stop that ends the offer, and before a disconnection. Both trainees also sent 20,000 random lines at once, half of them `SWAP`. Each got exactly the lines that the watcher saw for them, in order.
- **Words:** every phrase for an instruction, a stop, a negation, a lift and a chair from a speaker of each language, and each language's own numbers. Only `dont`, `mai`, `n` and `alt` were misread.
- **Connections:** lines of 1,024 and 1,025 bytes, CRLF, huge message numbers, a half-typed line left for 80 seconds, a stop followed at once by a disconnection, floods of up to 20,000 lines, 40 wrong tokens before a right one, and a shutdown.
- **Size:** 4,000 lifts swapped under an instructor who watched all 10,000. Her longest stop then reached them all in about 0.3 s.
- **Tables:** a byte-order mark, CRLF and blank lines are accepted. One that's empty, cut in mid-row, doubled, in Latin-1 or with semicolons is refused with a reason.

I didn't try a dead link or a stalled watcher.
