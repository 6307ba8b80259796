# Reviews

## 2027-01-09, at 7df5483

**No bug found.**

### What I tried
- The built game in a terminal: held keys, keys in a burst, a paste, unused keys, Ctrl-Z and `fg`,
  resizing during a creak and a dialog, ending the day during a creak, replaying, the last mansion
  number and then `n`, bad options, and no terminal at all.
- Mansions 0 to 99,999, which is all that a random start can give. Each is built, and its rival's
  day played, with no panic. Each has three gold pieces, none hollow, and every room is in reach.
- 819,000 random moves in mansions 0 to 9,999, with props, stacks, winches and `c`. After each, and
  during the tumble, every `!`, `£`, `#` and both kinds of dust were just where they belong, and no
  line was cut off. `c` always matched the arrows. The faint dust held after a tap, a put-down and
  a gather, and "You can stand here" was always true.

### Known gaps, for the owner to decide
README.md or NOTES.md names each of these, so none counts as a bug. Each can cost a player something.

1. **`c` walks into the dust during a creak.** Mansion 0, `lllpc`: she's hurt, and the day is over.
   Other moves would have saved her. The held-key guard doesn't apply, since `c` isn't the key that
   started the creak, so a player who types `pc` from habit never sees the warning. In mansions 0 to
   999, 12,770 of the 31,070 possible first pries start a creak, and in 5,408 of those `c` hurts her
   though she had a way to stay safe. Should `c` be refused when its first step is into `:   :`?
2. **A warning may leave no escape.** Mansion 476, `llllp`, or mansion 227, `llllklllp`: the creak
   shows, but every line of play ends with her hurt, short of giving up the day. That's so for 62 of
   those 12,770 pries. Tapping first in 227 says only that weight would shift onto untapped pieces.
3. **One pause defeats the held-key guard.** Mansion 45, `lllllkhhhhp`, and hold `c`. She stays at the
   creak while the repeats are steady. After one gap of 350 ms, as a slow connection could cause, or
   with a first repeat after 2.1 s, she steps into the dust and is hurt.
4. **`q` throws the day away without asking,** and it's next to `w` on the keyboard. Mansion 62,
   `llklllkhpcq`: the program exits at 8:51, with £70 on the cart. `e` does ask first.
5. **`c` stops at a creak,** where its ticket has her walk all the way. Mansion 53, `llkhpc`: she
   stops after one step. This is the open question in NOTES.md. Rule 3 needs the stop, so I'd keep it.
