# Stay on the Line

A game for the terminal. You are Walter, a modem, sending a love letter to Mabel down a terrible telephone line. Bands of noise scroll toward your tone, and every dodge has to be requested and acknowledged on the tone that's about to fail. Dodge late, and she may move without you. The call ends with the text that arrived and the time that it took.

    stet build
    tmp/main                      # dials a random line
    tmp/main --line 42            # a line, from 0 to 9999, always has the same noise and letter
    tmp/main --letter mine.txt    # sends your own letter in place of the line's

It needs a window of at least 72 by 22. Keys must come from the terminal, so with standard input piped or redirected, it says so and exits with 1.

| Key | What it does |
|-|-|
| ↑ ↓, or w s | Aim at another pitch |
| ← →, or a d | Aim narrower or wider. A tone carries 4, 12 or 20 letters at a time |
| Space or Enter | Announce the move. Do it before the noise reaches `┊` |
| p | Pause |
| q | Hang up, and then quit |
| r, n | After a single call, redial the same line or try the next one |
| w | On the title screen, open your week |
| n | After a week's call, go back to the week's screen |

A capital does what its small letter does, so Caps Lock may be on.

Blue hiss `░` jams a wide tone, amber hum `▒` jams a medium one too, and red crackle `▓` jams them all. A modem that hears nothing for 2.5 seconds goes back to the meeting pitch, `♥`. Under a minute is a good time.

`┊` is the deadline for a dodge, which takes 0.8 seconds. While an earlier request is out, a new one waits up to 0.8 seconds for it, so the marker moves out by that much when you aim elsewhere. It turns red and says "too late to announce" when your countdown is too short or the modems are split. You can still try.

If the terminal stops taking output, as over a frozen ssh link, the clock stops, and after a second the call goes on hold. Press p once the picture is back. The game can't tell until whatever buffers the output on its way to you is full.

## A letter of your own
Write a letter, start the game with `--letter FILE`, and hand the keyboard to the person that it's for. The title screen says how many letters it has, and shows none of it. Every single call sends it, on any line, and after r and n too. The week keeps its own five letters.

The file is UTF-8. It's read once, at the start, and never changed. One byte-order mark at its very start is dropped. CR LF becomes a line break, a tab becomes a space, and spaces and line breaks at the very end are dropped. What's left may have 1 to 2,000 letters, where each Unicode code point or line break counts as one.

A file is refused if it can't be read, isn't a plain file, is over a megabyte, isn't UTF-8, is the week's save or is a link out of the save's folder, or if the letter is empty, is too long or has any other control character. Then the game doesn't open, one line on standard error says why, and the exit status is 1.

A taller window shows more lines of the letter as it arrives. In a small one, short lines can pass unseen. If the ending has no room for it all, it shows the end, and q prints the whole text.

## A week of calls
Press `w` on the title screen for five nights, Monday to Friday, with a letter each and one phone card. The card holds 7 minutes. Dialing costs 5 seconds, then the credit runs down with the call's clock, and at zero you're cut off. If you hang up, Mabel keeps what she has, and your next call goes on from there, on the next line.

Deliver Friday's letter to win. Otherwise you've lost once you have 5 seconds or less between calls. Your best week is the win that left the most credit.

From Tuesday, an aunt picks up the extension. For 4 seconds she's crackle on every pitch but a gap, which is at 2600 Hz and 1000 Hz by turns.

| Night | She picks up every | Her gap fits |
|-|-|-|
| Tuesday | 20 seconds | a medium tone |
| Wednesday | 15 seconds | a medium tone |
| Thursday | 15 seconds | a narrow tone |
| Friday | 10 seconds | a narrow tone |

The week and your best are saved in `~/.stay-on-the-line/week.json`, at each new week, dial and call's end. `w` returns to that week, whatever `--line` says. Remove the file to start afresh. A single call saves nothing.

The game doesn't follow a link that's in `~/.stay-on-the-line` and leads out of it, whether it's the save or your letter. To keep the save elsewhere, link the whole folder instead. For a letter, name the file that the link leads to. The game explains such a link only by its usual paths. A letter that reaches one in a roundabout way gets "access is denied" and a "Limits" line, and if the save's SUB is a link out, `.stay-on-the-line/SUB/FILE` is refused from any working folder.

Only one copy of the game has the week open, from its `w` until it ends. Another can play single calls meanwhile.

## What's proved
A tone is a pitch and a width, and the meeting tone is the narrow one at `♥`. The modems are *together* when they're on the same tone. Time passes in ticks of 0.1 seconds. A signal takes four ticks to cross the line, so a request and its answer take 0.8 seconds, a *round trip*. A signal *gets through* if it arrives ungarbled, on the tone that the listener is on. Your *countdown* is the time until silence sends you back to the meeting tone.

For any noise and any moves:
- What Mabel has received is an exact beginning of the letter. Retries double nothing, nothing is taken back, and she keeps just the pieces that get through.
- A call counts as delivered just when she has the whole letter.
- A tick that finds the terminal behind or stalled costs no credit and changes nothing that she has. It puts the call on hold just if it finds a stall. Finding those, and ignoring keys that would end the hold, are only tested.
- When a request gets through, she moves to the tone that it asks for. After 2.5 seconds of silence, she's on the meeting tone. Nothing else moves her.
- The same goes for your tone, with her acknowledgement in place of the request.
- Every request is for your latest announcement when it goes out, and every acknowledgement answers the last request that she heard. So each modem is always on the meeting tone, or on one that you announced and she heard.
- No announcement is ignored. Your modem goes on wanting that tone until it's there, with no signal crossing that could move either of you elsewhere. Only a later announcement undoes that, or your countdown taking you off another tone.
- A signal is garbled if noise jams its tone at any tick of its crossing, and only then. A request may also talk over a message of yours, which is then lost.

For a dodge, at any point in a call:
- A request is acknowledged within its round trip if it's in time, as NOTES.md defines that, and only then.
- With no earlier request out, a dodge works in 0.8 seconds if the modems are together, your tone stays clear that long, and your countdown lasts that long.
- With an earlier request out, one for a different tone waits for that round trip to end, and then goes out, unless your countdown has taken you off another tone. It works in each of these cases:
  - The earlier one is in time, your countdown covers the wait, and the tone that it asked for is clear for 0.8 seconds after the wait.
  - The earlier one was garbled on its way out, the modems are together, and no acknowledgement is crossing. Your countdown covers the wait and 0.8 seconds more, and your own tone is clear for those 0.8 seconds.
- The marker `┊` is 0.8 to 1.6 seconds ahead. If it gives no warning, a new move has both modems on its tone by then, so long as no noise up to it jams your tone or the one that's already being asked for. Taking a move back counts as a new move. Repeating one doesn't, nor does announcing your own tone with nothing to take back.
- If the marker warns, a new move won't get you there by then, whatever the noise. That leaves out a move to your own tone or the meeting tone.
- The modems are never lost for good. If noise leaves alone whichever tone you're on, and you announce nothing new, then within 6.4 seconds they're together, and more of the letter has arrived or all of it has.

For any week:
- The credit is 7 minutes, less 5 seconds for each dial and the time of the calls, and is never below zero. A call's time counts for its own night. The clock stands still while a call is paused, and announcing and hanging up cost nothing.
- A call sends tonight's letter. If it ends short of delivery, the next call starts with just the text that it left. No call changes another night's progress.
- You're cut off just when the credit is zero and the letter isn't complete. A single call is never cut off.
- The week is won just when Friday's letter is delivered. Otherwise it's lost just when you have 5 seconds or less between calls.
- A win that beats your best replaces it, and nothing else in play does.
- Each dial uses the next line. A new week keeps that next line, and your best.
- The text that a week is saved as reads back as the same week. `w` writes a save only if it has found none.

For a letter of your own:
- It's loaded at most once, before the game opens. If it is, the first call sends just that letter, and so does each redial and each call on the next line. That `--letter` does load the file that you name, and turns it into the right letter, is only tested.
- A week's call never sends it.
- Nothing changes a file but saving the week, and making and locking its folder. That those never touch your letter's file is only tested.

The proofs stop at those rules. These gaps apply to all of them:
- What each key does, what the screen shows, and finding and writing the save at the right moments are only tested.
- They take the noise as given, and share some numbers with the code, which are only tested: which noise jams which width, how far a width reaches, which letter each night has, and the lengths of a tick, a crossing and the silence.
- They don't rule out a crash. Indexes and arithmetic that the compiler can't prove safe are checked as the game runs.

## What's only tested
- The noise that strikes is the line's noise for that tick, or the aunt's, and every column of the picture shows its own tick's. A path stops at the first noise that jams it, and its dots hide none that would jam a tone that you're on, aim at or have announced, or a signal that's crossing.
- The marker moves out by just the wait. It's drawn where the proof has it, with the right color and caption, and the aim's dots and tag follow it.
- Only Space and Enter announce a move.
- How many letters each width carries.
- If the status line isn't red or screeching, a dodge on clear tones works.
- On the lines that were tried, the letter arrives even if nobody steers, and steering is much faster.
- The status shows a split just when the tones differ and no answer is about to mend that. In a jam, it counts down just when you'd be moved.
- The tags, the legend, the countdown that's shown, the newest text in the live panel, the other screens and keys, the clock, Mabel's answer, the random choice of a line, and the text and time that are shown when a call ends or you leave.
- The aunt's times, her gap and her tag. On the lines that were tried, careful steering wins a week, and none loses it.
- The week's screens and keys, and that they hand the week on from each call to the next. Drawn weeks, with quits and kills, are compared with a plain ledger, which is how "coming back changes nothing" is checked from end to end.
- Saving after Ctrl-C, SIGTERM or a closed terminal, on a slow or full disk, and after a signal while the terminal has stalled. Refusing a damaged save, or one that's a link out of its folder.
- A stall holds the call until you go on, whatever you type in it, and a terminal that's only slow causes no hold.
- Only one copy has the week open, and none undoes another's save. Drawn runs of three copies include kills, and a folder that's removed or can't be made.
- Which files `--letter` refuses, and what it says. Your letter on the title screen, the wire and the ending. That a week's save is the same with or without it.

## The code
In src/, tone, noise and bands describe the line. protocol, near and far are the modems, and call joins them and has most of the claims. deadline places the marker, and decides when it warns. dodge and recovery hold the proofs about dodging and meeting again, and the game doesn't run them. game adds the player. letters, night and aunt describe the five nights, week has the card and the week's rules, and save keeps it in a file. own_letter reads your letter, and both it and save read through plain_file, once symlinks has found no link out of the save's folder. app joins a week's calls, and decides when to save. view, week_view, scope, link and report draw it, and output queues what they draw, so that the terminal can't block the game.
