# Stay on the Line

A game for the terminal. You are Walter, a modem, sending a love letter to Mabel down a terrible telephone line. Bands of noise scroll toward your tone, and every dodge has to be requested and acknowledged on the tone that's about to fail. Dodge late, and she may move without you. The call ends with the text that arrived and the time that it took.

    stet build
    tmp/main              # dials a random line
    tmp/main --line 42    # a line, from 0 to 9999, always has the same noise and letter

It needs a window of at least 72 by 22.

| Key | What it does |
|-|-|
| ↑ ↓, or w s | Aim at another pitch |
| ← →, or a d | Aim narrower or wider. A tone carries 4, 12 or 20 letters at a time |
| Space or Enter | Announce the move. It takes 0.8 seconds, so do it before the noise reaches `┊` |
| p | Pause |
| q | Hang up, and then quit |
| r, n | After a call, redial the same line or try the next one |

Blue hiss `░` jams a wide tone, amber hum `▒` jams a medium one too, and red crackle `▓` jams them all. A modem that hears nothing for 2.5 seconds goes back to the meeting pitch, `♥`. Under a minute is a good time.

## What's proved
For any noise and any moves:
- What Mabel has received is an exact beginning of the letter. Retries double nothing, nothing is taken back, and every piece that gets through is kept.
- A call counts as delivered just when she has the whole letter.
- Her tone changes when a request gets through, to the tone that it asks for. After 25 ticks of silence in a row, which are 2.5 seconds, she's on the meeting tone. Nothing else moves her.
- The same goes for your tone, with her acknowledgement in place of the request.

"Gets through" means that a signal ends its crossing ungarbled, on the tone that the listener is on. That noise earlier in the crossing garbles it, and that nothing else does, is only tested.

## What's only tested
- The modems find each other again once the line is quiet, and a dodge that's announced in time works.
- The noise that's drawn is the noise that strikes.
- On the lines that were tried, the letter arrives even if nobody steers, and steering is much faster.
- The screens, the keys, the clock, and the text and time that are printed when you leave.

Indexes and arithmetic that the compiler can't prove safe are checked at run time.

## The code
In src/, tone, noise and bands describe the line. protocol, near and far are the modems, and call joins them and has most of the claims. game adds the player. view, scope, link and report draw it.
