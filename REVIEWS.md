# Reviews

## 2027-01-09, second review, at 7326c3a

**One bug, in the picture. None found in the rules or the money.**

### Bug: on a 16-colour terminal, the roofs can't be seen
- **Input:** `env -u COLORTERM TERM=xterm tmp/main --mansion 62`, and Enter. `TERM=screen` and
  `TERM=linux` do the same.
- **Right answer:** every standing piece can be seen, as it can with 256 colours, true colour or
  `NO_COLOR`. README.md asks only for a UTF-8 terminal of 80 by 24. A roof is salvage, and at a
  weight of 8 it's twice as heavy as a beam, so she has to see it to choose her order of removal.
- **What it did:** all 12 roofs are blue on blue, which is also the colour of the sky around them.
  So each looks like open sky, and shows only by the dark room under it. Every wall and beam is red
  on red, so they merge into solid blocks with no outline. After 540 waits (17:00) the lower sky is
  that red too, and the body of the cart and the lower floors' outer walls vanish into it. The
  marks, the dust, the numbers and the salvager can still be seen.

### What I tried
- 3,000 days (449,000 keys), half of them in mansions drawn from the whole range of numbers, against
  a second model of the rules. Its player taps, props, stacks, winches and dodges collapses: 550
  days ran to dusk, there were 2,964 crashes, and the best cart was £2,825. After each key, the
  clock, the sums, "Exit", every chalked number, each message, refusal and forecast, and the final
  reckoning all matched. It left `c` and the dust to the last review.
- 60,000 mansions above 99,999. None panics, each has three gold pieces that bear weight, and the
  rival is always back before dusk, with £65 to £2,840.
- The built game under seven values of `TERM`, with the other encoding of the arrows, at sizes from
  1 by 1 to 1,000 by 500, and with its input or output redirected. A hang-up ends it, and four kinds
  of signal each put the terminal back. It's idle after a crash, and stays under 4 MB over 1,800
  mansions in a row.

### More known gaps, for the owner to decide
These follow the five below. README.md or NOTES.md allows each, so none counts as a bug.

6. **"End the day?" warns of stacks, but not of props.** Mansion 9, `llpdblpce`: it says "You'll
   drive off with what's on the cart", which is £30, and names the £130 stack. After `y` her profit
   is -£10, for a prop that's two steps away. Should it give the deposits too?
7. **A winch can put a haul out of reach for good, with no warning.** Mansion 38,
   `llpllklllkhhhhhhpw`: £80 lands beyond a hole in the first floor, and the screen says only "You
   winch your haul down by rope." The hole is in the picture, but one key loses the haul.
8. **Pressing again and then holding defeats the held-key guard,** even on a steady connection.
   Mansion 45, `lllllkhhhhpc`, then `c` again 0.8 s later, held, with its first repeat after 500 ms:
   the press is ignored, but the repeat steps into the dust, and she's hurt.

## 2027-01-09, at 7df5483

**No bug found.**

### What I tried
- The built game in a terminal: held keys, keys in a burst, a paste, unused keys, Ctrl-Z and `fg`,
  resizing during a creak and a dialog, ending the day during a creak, replaying, the last mansion
  number and then `n`, bad options, and no terminal at all.
- Mansions 0 to 99,999, which is all that a random start can give. Each is built, and its rival's
  day played, with no panic. Each has three gold pieces, none hollow, and every room is in reach.
- 819,000 random moves in mansions 0 to 9,999, with props, stacks, winches and `c`. After each, and
  during the tumble, every `!`, `£`, `#` and both kinds of dust were just where they belong, and no
  line was cut off. `c` always matched the arrows. The faint dust held after a tap, a put-down and
  a gather, and "You can stand here" was always true.

### Known gaps, for the owner to decide
README.md or NOTES.md names each of these, so none counts as a bug. Each can cost a player something.

1. **`c` walks into the dust during a creak.** Mansion 0, `lllpc`: she's hurt, and the day is over.
   Other moves would have saved her. The held-key guard doesn't apply, since `c` isn't the key that
   started the creak, so a player who types `pc` from habit never sees the warning. In mansions 0 to
   999, 12,770 of the 31,070 possible first pries start a creak, and in 5,408 of those `c` hurts her
   though she had a way to stay safe. Should `c` be refused when its first step is into `:   :`?
2. **A warning may leave no escape.** Mansion 476, `llllp`, or mansion 227, `llllklllp`: the creak
   shows, but every line of play ends with her hurt, short of giving up the day. That's so for 62 of
   those 12,770 pries. Tapping first in 227 says only that weight would shift onto untapped pieces.
3. **One pause defeats the held-key guard.** Mansion 45, `lllllkhhhhp`, and hold `c`. She stays at the
   creak while the repeats are steady. After one gap of 350 ms, as a slow connection could cause, or
   with a first repeat after 2.1 s, she steps into the dust and is hurt.
4. **`q` throws the day away without asking,** and it's next to `w` on the keyboard. Mansion 62,
   `llklllkhpcq`: the program exits at 8:51, with £70 on the cart. `e` does ask first.
5. **`c` stops at a creak,** where its ticket has her walk all the way. Mansion 53, `llkhpc`: she
   stops after one step. This is the open question in NOTES.md. Rule 3 needs the stop, so I'd keep it.
