# Notes

## Open questions
SPEC.md is silent on these. Each has the answer that the program gives today.

- **Whose lift does a stop stop?** Always the speaker's own, and also any other that it names. A wrong number in a panic shouldn't leave the speaker's lift running.
- **Is "do not stop" a stop?** No, but only in the exact words that the phrase table lists for it. Any other line with a stop word is a stop, such as "No! Stop!".
- **How can a trainee catch a garble, if the relay points out every difference?** When the receiver repeats a garbled number faithfully, the relay holds its verdict for ten seconds, so that the sender can object first.
- **What makes an all-clear fresh?** It quotes the number of the latest stop. It doesn't expire with time.
- **Should anything outlive the server?** Nothing does, not even the instructor's review. Every lift begins stopped, so restarting the server can't undo a stop.

## Rules that must always hold
1. An instruction is confirmed only when the other station says back the action, lift, chair and negation that were first sent.
2. A garbled number is never agreed on, and a stop is never garbled.
3. My stop is never refused, and waits for nobody to say it back.
4. After a stop, nothing that was unconfirmed for that lift can ever be confirmed.
5. A stopped lift doesn't run again until both stations have given an all-clear since the latest stop.
6. Only an instructor can garble or review, and the review credits whoever caught the mistake first.
