# Stay on the Line

Stay on the Line is a game for the terminal about warning someone before it's too late. You are Walter, a modem, sending a love letter to Mabel down a terrible telephone line. Bands of noise scroll toward your tone, and you have to agree every dodge with her over the very tone that's about to fail. The aim is to get the whole letter through as quickly as you can.

Build it and play, in a window of at least 72 columns by 22 rows:

    stet build
    tmp/main

That picks one of 10,000 lines at random. To choose one from 0 to 9999, run `tmp/main --line 42`. A line always has the same noise and the same letter. Keys must come from the terminal, so if standard input is piped or redirected, the game says so and exits with 1.

## How to play a call
1. Press Space to dial. Both modems start on the meeting pitch, `♥`, and the letter begins to arrive.
2. Watch the noise come in from the right. Blue hiss `░` jams a wide tone, amber hum `▒` jams a medium one too, and red crackle `▓` jams them all.
3. Aim at a clear pitch with ↑ and ↓. If there's room, widen your aim with →. A narrow tone carries 4 letters at a time, a medium one 12 and a wide one 20.
4. Press Space to announce the move, before the noise reaches the marker `┊`. Your request and Mabel's answer take 0.8 seconds, and both use the tone that you're leaving.
5. Keep dodging until she has the last letter. The call ends with the text that arrived and the time that it took. Under a minute is a good time.

If you dodge late, her answer may be lost, and then she moves without you. A modem that hears nothing for 2.5 seconds goes back to `♥`, so you'll find each other there.

While one request is out, a new one waits up to 0.8 seconds for it, so the marker moves out by that much when you aim elsewhere. It turns red and says "too late to announce" when you're split from Mabel, or about to be sent back to `♥`. You can still try.

| Key | What it does |
|-|-|
| ↑ ↓, or w s | Aim at another pitch. |
| ← →, or a d | Aim narrower or wider. |
| Space or Enter | Dial, announce a move, or go on from a hold. |
| p | Put the call on hold, or go on. |
| q | Hang up, and then quit. |
| r, n | After a single call, redial the same line or try the next one. |
| w | On the title screen, open your week. |
| n | After a week's call, go back to the week's screen. |

A capital does what its small letter does, so Caps Lock may be on.

If the terminal stops taking output, as over a frozen ssh link, the clock stops. After a second that counts as a *stall*, and the call goes on hold. Press p once the picture is back. The game can't tell until whatever buffers the output on its way to you is full.

## A letter of your own
Write a letter, start the game with it, and hand the keyboard to the person that it's for:

    echo "Mabel, be mine. W." > tmp/mine.txt
    tmp/main --letter tmp/mine.txt

The title screen says how many letters it has, and shows none of it. Every single call sends it, on any line, and after r and n too. The week has its own five letters.

The file is UTF-8. It's read once, at the start, and never changed. One byte-order mark at its very start is dropped. CR LF becomes a line break, a tab becomes a space, and spaces and line breaks at the very end are dropped. What's left may have 1 to 2,000 letters, where each Unicode code point or line break counts as one.

A file is refused if it can't be read, isn't a plain file, is over a megabyte, isn't UTF-8, is the week's save or is a link out of the save's folder. So is a letter that's empty, is too long or has any other control character. Then the game doesn't open, one line on standard error names the file and says why, and the exit status is 1.

A taller window shows more lines of the letter as it arrives. In a small one, short lines can pass unseen. If the ending has no room for it all, it shows the end, and q prints the whole text.

## A week of calls
Press `w` on the title screen for five nights, Monday to Friday, with a letter each and one phone card. The card holds 7 minutes. Dialing costs 5 seconds, then the credit runs down with the call's clock, and at zero you're cut off. If you hang up, Mabel keeps what she has, and your next call goes on from there, on the next line. A night lasts until its letter is delivered.

Deliver Friday's letter to win. Otherwise you've lost once you have 5 seconds or less between calls. Your best week is the win that left the most credit.

From Tuesday, an aunt picks up the extension. For 4 seconds she's crackle on every pitch but a gap, which is at 2600 Hz and 1000 Hz by turns.

| Night | She picks up every | Her gap fits |
|-|-|-|
| Tuesday | 20 seconds | a medium tone |
| Wednesday | 15 seconds | a medium tone |
| Thursday | 15 seconds | a narrow tone |
| Friday | 10 seconds | a narrow tone |

### The save
The week and your best are saved in `~/.stay-on-the-line/week.json`, at each new week, dial and call's end. `w` returns to that week, whatever `--line` says. Remove the file to start afresh. A single call saves nothing.

Only one copy of the game has the week open, from its `w` until it ends. Another can play single calls meanwhile.

The game doesn't follow a link that's in `~/.stay-on-the-line` and leads out of it, whether it's the save or your letter. To keep the save elsewhere, link the whole folder instead. For a letter, name the file that the link leads to.

It explains such a link only by its usual paths, so a letter that reaches one in a roundabout way gets "access is denied" and a "Limits" line. And if SUB is such a link, `.stay-on-the-line/SUB/FILE` is refused from any working folder.

## What's proved
`stet prove` checks these promises for any noise and any moves:
- **The letter is exact.** What Mabel has is always an exact beginning of the letter. Retries double nothing, and nothing is taken back. A call counts as delivered just when she has it all.
- **Mabel moves only for a reason.** She moves when a request gets through, to the tone that it asks for. After 2.5 seconds of silence, she's back on the meeting tone. Nothing else moves her. The same goes for you, with her answer in place of the request.
- **A dodge in time works.** Suppose that you're both on the same tone, with no earlier request out. Then a dodge moves you both in 0.8 seconds, so long as your tone stays clear and your countdown lasts that long.
- **You're never lost for good.** If noise leaves alone whichever tone you're on, and you announce nothing new, then within 6.4 seconds you're together again, and more of the letter has arrived or all of it has.
- **The card adds up.** A week's credit is 7 minutes, less 5 seconds for each dial and the time of the calls, and is never below zero.

A *tone* is a pitch and a width, and the meeting tone is the narrow one at `♥`. A signal *gets through* if it arrives ungarbled, on the tone that the listener is on. Your *countdown* is the time until silence sends you back to the meeting tone. Time passes in *ticks* of 0.1 seconds, and a signal takes four of them to cross the line.

Every proof on this page has these limits:
- It's about the game's rules. What each key does, what the screen shows, and finding and writing the save at the right moments are only tested.
- It takes the noise as given, and shares some facts with the code that are only tested. Those are which noise jams which width, how far a width reaches, which letter each night has, and the lengths of a tick, a crossing and the silence.
- It doesn't rule out a crash. Whatever the compiler can't prove safe is checked as the game runs.

### The finer points
These are proved about the modems:
- A signal is garbled just when noise jams its tone during its crossing, though a request may also talk over a message of yours. Mabel keeps just the pieces of the letter that get through.
- Each modem is always on the meeting tone, or on one that you announced and she heard.
- No announcement is ignored. Your modem goes on wanting that tone until it's there, unless you announce another or your countdown takes you off another tone.
- Her answer reaches you within 0.8 seconds of a request going out just when that request is in time. NOTES.md defines that, and gives the two cases in which a second dodge is proved to work behind an earlier one.
- The marker `┊` is 0.8 to 1.6 seconds ahead. If it gives no warning, a new move has you both on its tone by then, so long as no noise up to it jams your tone or the one that's already being asked for. Taking a move back counts as a new move, but repeating one doesn't.
- If the marker warns, a new move won't get you there by then, unless perhaps it's to your own tone or the meeting tone.

These are proved about the clock and the week:
- The clock stands still on hold, and announcing and hanging up cost nothing. A tick that finds the terminal behind or stalled costs no credit and no letter, and it puts the call on hold just if it finds a stall.
- A week's call sends tonight's letter, and its time and text count for that night alone. If it ends short of delivery, the next call starts with just the text that it left.
- You're cut off just when the credit is zero and the letter isn't complete. A single call is never cut off.
- The week is won just when Friday's letter is delivered. Otherwise it's lost just when you have 5 seconds or less between calls. Only a better win replaces your best.
- Each dial uses the next line. A new week keeps that next line, and your best.
- The text that a week is saved as reads back as the same week. `w` writes a save only if it has found none.

These are proved about a letter of your own:
- It's loaded at most once, before the game opens. If it is, the first single call sends just that letter, and so does each redial and each call on the next line. A week's call never sends it.
- Nothing changes a file but saving the week, and making and locking its folder.

## What's only tested
`stet test --scripts` tries the rest on chosen and random examples, some of them in the built program on a real terminal.
- **The noise is what you see.** Each column of the picture shows the noise that will strike on its tick, and no dot hides noise that would jam one of your tones. The aunt keeps to her times and her gap.
- **The screens tell the truth.** The marker is drawn where the proof has it. If the status line isn't red or screeching, a dodge on clear tones works. The status shows splits and countdowns when it should. An ending gives the text that arrived and the time, and hides no text without saying so.
- **The keys do what the table says.** Only Space and Enter announce a move.
- **Steering pays.** Each width carries its number of letters. On the lines that were tried, the letter arrives even if nobody steers, but careful steering is much faster. A careful player wins a week, and one who never steers loses it.
- **A week carries over.** Random weeks, with quits and kills, agree with a plain ledger, so coming back changes nothing.
- **Your progress is saved.** That's tried after Ctrl-C, a signal or a closed terminal, on a slow or full disk, and in a stall. `w` refuses a save that's damaged, or is a link out of its folder.
- **Copies don't clash.** Only one has the week open, and none undoes another's save, even if one is killed, or the folder is removed or can't be made.
- **Interruptions cost little.** The game notices a stall, and holds the call until you go on afterward. A terminal that's only slow causes no hold. A window that's too small holds the call, and Ctrl-Z stops its clock.
- **Your letter is the one that you wrote.** `--letter` reads the file that you name, and tidies or refuses it as this page says. Saving never touches that file, and the save is the same with or without it.

## The code
The modules are in src/. NOTES.md has the rules that they keep.

| Modules | What they do |
|-|-|
| tone, noise, bands | They describe the line and its noise. |
| protocol, near, far | They are the two modems, and what they say to each other. |
| call | It joins the modems over the line, and has most of the claims. |
| deadline | It places the marker, and decides when it warns. |
| dodge, recovery | They prove that dodges work and that the modems meet again. The game doesn't run them. |
| letters, night, aunt, week | They describe the five nights, the card and the week's rules. |
| game | It's one call as the player meets it, with an aim, holds and an end. |
| app | It knows which screen is up, and decides when to save. |
| view | It picks title_view, week_view, call_view or ending_view, each of which has one screen and its keys. |
| scope, link, report | They make the picture of the line, the wire and its status, and the words about a finished call. |
| keys, widgets, palette | They hold what the screens share. |
| output | It queues what's drawn, so that the terminal can't block the game, and notices a stall. |
| save | It opens and saves the week. save_file has the format, and folder_lock and known_weeks keep copies apart. |
| own_letter | It reads your letter, or refuses it. |
| plain_file, symlinks | They keep the game from reading a pipe, a huge file or a link out of the save's folder. |
| main | It reads the options, runs the screen and prints the last call. |

A module's tests are in the .tests file of its name. command_line, copies and ledger test the game as a whole. The tests share their helpers through samples, playing, player, machine and screen_text, and their home folder through save_file.fakes. The scripts in test/ run the built program.
